# Notes

## Open questions
- **Can repeating one step spoil another?** Cleaning again may well undo a sterilization. The brief doesn't link steps, so the app doesn't. Anyone can reject the spoiled step by hand.
- **Does a changed life apply to work that's already done?** We took the safer answer both ways. A shorter life applies at once, and a longer one only from the next completion.
- **Can a loading that was recorded by mistake be undone?** Not today. The page asks first, and the record is then permanent.
- **Who should hand out accounts?** Supervisors can invite operators. The app tells people apart by their accounts, so it can't stop a supervisor who invites a second address of their own from verifying their own work.

## Rules that always hold
### Who may see and do what
- Nobody sees or changes anything without an account, and accounts are by invitation.
- An **operator** sees every dryer, its history and its loadings. They record their own work, verify a colleague's, reject a completion, and record a loading.
- A **supervisor** also adds dryers, writes their checklists, and plans, moves and cancels loadings. They invite and disable operators.
- An **admin** also gives out roles.
- Only supervisors and admins see email addresses.

### Steps
- Nobody verifies their own step, whatever their role.
- Repeating a step needs a new verification.
- Nobody signs in someone else's name, or for another time than the present.
- Work can't be recorded before it's finished.
- A completion never lasts longer than the life that its step had when it was recorded.
- A completion that has been rejected never counts again.

### Loading
- Loading is recorded only while every step on the checklist is verified and unexpired, judged at the moment the button is pressed.
- A dryer with an empty checklist can't be loaded.
- A loading uses up its preparations, and work from before it can't count toward the next one.
- A loading's record and a dryer's history are never changed or removed.
- Every change to a dryer is in its history.
