# Notes

## Open questions
- **Can repeating one step spoil another?** Cleaning again may well undo a sterilization. The brief doesn't link steps, so the app doesn't. Anyone can reject the spoiled step by hand.

## Rules that always hold
### Who may see and do what
- Nobody sees or changes anything without an account, and accounts are by invitation.
- An **operator** sees every dryer, its history and its loadings. They record their own work, verify a colleague's, reject a completion, and record a loading.
- A **supervisor** also adds dryers, writes their checklists, and plans, moves and cancels loadings. They invite and disable operators.
- An **admin** also gives out roles.
- Only supervisors and admins see email addresses.
- No invitation gives an account a name that another account has.

### Steps
- Nobody verifies their own step, whatever their role.
- Repeating a step needs a new verification.
- Nobody signs for someone else's account, or for another time than the present.
- Work can't be recorded before it's finished.
- A verification stays until its work is rejected or repeated, its step is removed, or the dryer is loaded.
- The steps of a checklist have different ids, and every completion belongs to one of them.
- A completion never lasts longer than the life that its step had when it was recorded.
- Work keeps the name and the procedure that its step had when it was recorded.
- A completion that has been rejected never counts again. The step has to be recorded and verified afresh, though the new entry may give the same finishing time.

### Loading
- Loading is recorded only while every step on the checklist is verified and unexpired, judged at the moment the button is pressed.
- A dryer with an empty checklist can't be loaded.
- A loading ends its plan and uses up its preparations, and work from before it can't count toward the next one.
- A loading's record and a dryer's history are never changed or removed.
- Every change to a dryer is in its history.
- Every rejection and removal before a dryer's latest loading is on exactly one record: that of the first loading after it.

## Other rules that you'd notice
- A life runs from when the work was finished, and not from its verification. At the very moment that it ends, the step has expired.
- The moment of a press is when it reaches the server. It's also refused if the plan or a step has changed since it was on the screen.
- A changed life applies to work that's already done. A shorter one applies at once, and a longer one never gives work more than the life that it was recorded with. So undoing a mistaken shortening gives the work its first life back.
- An operator may give an earlier finishing time, and the verifier and the loading's record then show when it was entered. It's refused if the work would already have expired, or if it's no later than the unrejected work that it replaces.
- Anyone may reject work, with a reason, even their own, or after it's verified or has expired. That's also how a wrong entry is corrected.
- Rejected work may be entered again, by anyone and with the same finishing time, and gets its step's present life. Any other account may verify the new entry, even whoever made the rejected one.
- A verifier's dialog warns of every rejection of that step since the dryer's last loading, with the same facts as the record, even after repeats or a new name. It never has another step's, even one that had the same name. A rejection from a release that didn't save its step is only on the record and in the loading's dialog.
- Expired work can't be verified.
- Setting the server's clock back voids no work. Expired work gets its life again, and work that's dated in the future counts once that time comes. README.md says what to do after correcting the clock.
- An earlier finishing time has to be after the dryer's last loading, and after every other that isn't dated in the future. Those only differ once the server's clock has been set back. Work that's finished just now is always taken.
- A dryer has one planned loading at a time, in the next 366 days, and needs one to be loaded. It can be loaded before or after the planned time.
- A record's "Rejections and removals" lists that dryer's since its previous loading, or since it was added, in the order that they happened, whatever the clock said. A rejection has the step's name as it was signed for, who did the work and when it was finished, and who rejected it, when and why. A removal, of a step with or without work, has its name, who removed it and when. With nothing to list, it says "None". Records from earlier releases have it too.
- The dialog that confirms a loading has the same list. Nothing on it holds a loading back, even if it grows while the dialog is open.
- A loading can't be undone. The page asks first.
- Once the planned time has passed, the advice is for loading now.
- Steps belong to the dryer. They can be done with nothing planned, and they outlast a plan that's changed or called off.
- The slider only changes your own screen, until a supervisor makes its time the plan.
- Hints on when to start assume that steps can be done side by side, and that none is under way. They leave no time for verifying.
- Editing a step's name or procedure keeps its work. The board, the verifier and the loading's record then show what it was done as. Work from a release that didn't save this is shown under its step's wording.
- A supervisor may remove a step alone, even one that was just rejected, and that discards its work. Dryers can be renamed, but not removed.
- No two dryers, and no two steps of one dryer, have the same name. Capitals and extra spaces make no difference.
- An invitation under another account's name is refused on that field, with "Someone else has that name.", and sends no mail. Capitals and extra spaces make no difference, but accents and look-alike letters do. Invited and disabled accounts hold their names, and withdrawing an invitation frees one. An address can be invited again under its own name, unless another account has it too.
- Accounts that already share a name keep working, and an admin who's added by the server's settings may have any name.
- The app tells people apart by their accounts, so it can't stop a supervisor who invites a second address of their own, under another name, from verifying their own work. Invitations and roles aren't in any history.
- A signature doesn't ask for the password, so on a shared terminal people have to sign out.
- The board goes by the server's clock. Offline, it counts on from the last time that it was told. Setting the device's clock back doesn't stop that, but setting it forward looks like sleep, so steps are shown to expire early until it reconnects.
- Times are shown and entered in the device's time zone. When summer time ends, a time in the hour that comes twice is taken as the first.
