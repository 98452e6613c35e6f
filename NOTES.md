# Notes
There are no open questions about the spec. README.md explains the words that are used here.

## Rules that always hold
### Who may see and do what
- Nobody sees or changes anything without an account, and accounts are by invitation.
- An **operator** sees every dryer, its history and its loadings. They record and correct their own work, verify a colleague's, reject an entry, and record a loading.
- A **supervisor** also adds dryers, writes their checklists, and plans, moves and cancels loadings. They invite and disable operators.
- An **admin** also gives out roles.
- Only supervisors and admins see email addresses.
- No invitation gives an account a name that another account has.

### Entries
- Nobody verifies their own step, whatever their role.
- Repeating a step needs a new verification.
- Nobody signs for someone else's account, or for another time than the present.
- Work can't be recorded before it's finished.
- A verification stays until its work is rejected or repeated, its step is removed, or the dryer is loaded.
- The steps of a checklist have different ids, and every entry belongs to one of them.
- An entry keeps the name and the procedure that its step had when it was recorded, and never lasts longer than the life that the step had then.
- An entry that has been rejected never counts again. Anyone may enter the work afresh, even with the same finishing time, and it gets its step's present life. The new entry needs its own verification, which any other account may give, even whoever made the rejected one.

### Corrections
- Only whoever made an entry can correct it, and never once it's verified or rejected.
- A verification is for the very time and note that the verifier saw.
- A correction changes only the finishing time and the note. It's the same entry, made by the same person at the same moment, and it keeps the time and note that it first had.
- No correction moves an entry back to or before the last work by a colleague that it replaced, directly or through its maker's own repeats, even if that had expired. It's refused with "This step is already recorded for that time or later." A rejection or a loading since that work lifts this. An entry from a release that didn't save that work's time isn't held to it, and nor are its maker's own repeats of it.

### Links
- A step only follows steps of its own checklist, and never itself, even through others. So a step that another must follow can't be removed.
- Work is in sequence if every step that it must follow has unrejected work that was finished strictly earlier, and is itself in sequence. That work may be unverified or expired.
- Work that's out of sequence can't be verified. Recording is never refused for sequence.

### Advice
- Once the marked steps are done in sequence and as advised, and everything is verified, the dryer is ready at the loading.
- The forecast promises only time that following the advice can give, and it includes the loading. So while the work can't be finished in time, the board and the list of dryers have no forecast or bar for it. They say "Not before today 3:30 PM, unless the work is under way", with the time in the board's warning.

### Loadings
- A loading is recorded only while every step on the checklist is verified and unexpired, and was finished later than each step that it must follow. That's judged at the moment the button is pressed.
- A dryer with an empty checklist can't be loaded.
- A loading ends its plan and uses up its preparations, and work from before it can't count toward the next one.
- A loading's record shows all that was signed for, on paper and on screen.
- A loading's record and a dryer's history are never changed or removed.
- Every change to a dryer is in its history.
- Every rejection, and every removal of a step or a link, before a dryer's latest loading is on exactly one record: that of the first loading after it.

## Other rules that you'd notice
### Accounts
- An invitation under another account's name is refused on that field, with "Someone else has that name." Capitals and extra spaces make no difference, but accents and look-alike letters do. Invited and disabled accounts hold their names, and withdrawing an invitation frees one. An address can be invited again under its own name, unless another account has it too.
- The app tells people apart by their accounts, so it can't stop a supervisor who invites a second address of their own, under another name, from verifying their own work. Invitations and roles aren't in any history.
- A signature doesn't ask for the password, so on a shared terminal people have to sign out.

### Dryers and checklists
- Dryers can be renamed. In the names of dryers and steps too, capitals and extra spaces make no difference.
- A changed life applies to work that's already done. A shorter one applies at once, and undoing a mistaken shortening gives the work its first life back.
- Editing a step's name or procedure keeps its work. The board, the verifier and the loading's record then show what it was done as. Work from a release that didn't save this is shown under its step's wording.
- A supervisor may remove a step alone, even one that was just rejected, and that discards its work.
- A supervisor ticks what a step "Must follow" when adding or editing it. A circle is refused with "That would make a step follow itself." Links are shown in the checklist's order, and the history and a record keep the names that it had then.

### Recording and rejecting
- An operator may give an earlier finishing time, and the verifier and the loading's record then show when it was entered. Work that's finished just now is always taken, even once the server's clock has been set back.
- A rejection needs a reason. People may reject their own work, and work that's verified or has expired. That's also how a wrong entry is put right once it's verified, or by someone else.
- A verifier's dialog warns of every rejection of that step since the dryer's last loading, with the same facts as the record, even after repeats or a new name. It never has another step's, even one that had the same name. A rejection from a release that didn't save its step is only on the record and in the loading's dialog.

### Correcting
- "Correct" is offered even if the entry is expired, out of sequence or dated in the future. The new time may be earlier or later, even before its maker's own replaced work. Life, sequence and advice then go by it.
- A time that's left alone, or changed and changed back, isn't judged again. So expired work stays expired when its note is corrected.
- The board, the dialogs for verifying and rejecting, and the loading's record label an entry "Corrected", even if it was changed back. All but the board give its first time and note. A correction isn't under "Rejections and removals".
- A press to verify, reject, repeat or correct an entry is stopped if it has been corrected since it was shown.

### Sequence
- Sequence is judged from the entries and links as they stand, so correcting either can make work count again, with its verification.
- Work that isn't in sequence shows "Out of sequence", and names the steps at fault among those that it directly follows, unless it's rejected, expired or dated in the future. It counts as "to repeat", and is in no window of "valid together".
- The dialog for recording names every other step whose unrejected work, even if it has expired, is in sequence and wouldn't be if this were finished now. It warns of each marked step that this one directly follows, going by the loading time on the screen, or the present if nothing is planned.

### Plans
- A dryer has one planned loading at a time, and needs one to be loaded. It can be loaded before or after the planned time.
- Steps belong to the dryer. They can be done with nothing planned, and they outlast a plan that's changed or called off.
- The slider only changes your own screen, until a supervisor makes its time the plan.
- "Make this the plan" opens with the slider's time, which then counts as typed, whatever the clock or the slider does. A colleague's change stops the next press, to show it, and the time and the reason are kept. If they moved the loading, the supervisor chooses which time to keep. Like any typed time, it's no longer a change once a colleague saves that very time, so it follows if they then move the loading again.

### Advice and hints
- A marked step's advice names the marked steps that it directly follows, and the list of dryers puts it after them. On a checklist with links, the legend calls a marked step's bar "Has to be repeated", since it may well outlast the loading.
- Hints on when to start assume that linked steps are done in turn and others side by side, and that none is under way. A step with no duration takes no time, and has no hint.
- A step's earliest start waits for the earliest finish of each marked step that it follows. Its latest start, and the end of its "When to finish it" bar, leave time for the longest chain after it. If the earliest is after the latest, the hint says that loading would be delayed.
- The warning that work can't be finished in time goes by the longest chain of marked steps, and counts steps that expire meanwhile. If that calls for a step whose life is no longer than the longest chain after it, no time will do. The app then says so of each such step, in place of that warning, every hint on starting and the forecast.

### Loadings and records
- A loading can't be undone, so the page asks first. The press is refused if the plan or a step has changed since it was on the screen.
- A record's "Rejections and removals" lists that dryer's since its previous loading, or since it was added, in the order that they happened, whatever the clock said. With nothing to list, it says "None".
  - A rejection has the step's name as it was signed for, who did the work and when it was finished, and who rejected it, when and why.
  - A removal, of a step with or without work, has its name, who removed it and when. Removing a step that follows others lists just the removal.
  - Taking a link away has both steps' names as that edit left them, who did it and when. Links that one edit takes away are listed together.
- The dialog that confirms a loading has the same list. Nothing on it holds a loading back, even if it grows while the dialog is open.

### Clocks and times
- When the server's clock is set back, expired work gets its life again, and work that's dated in the future counts once that time comes.
- The board goes by the server's clock. Offline, it counts on from the last time that it was told. Setting the device's clock back doesn't stop that, but setting it forward looks like sleep, so steps are shown to expire early until it reconnects.
- Times are shown and entered in the device's time zone. When summer time ends, a time in the hour that comes twice is taken as the first.
- A finishing time or a loading time that's left alone, or changed and changed back, stays exactly as it was, with its seconds and in its own hour. In "Make this the plan", that's so of the slider's time, and otherwise of the planned one.

### Long text
- Long text wraps, even inside a word. Every name, batch, procedure, note and reason can be read in full on the record, in the history, and in the dialogs for verifying and loading. None makes a screen or a dialog wider than a phone.
