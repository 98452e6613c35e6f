# Reviews

## 2027-01-09, of 5b41539
Three bugs were found, all on the page. None loses saved data, and no proved rule was seen to break.

### What was tried
- **The built server:** a stranger, an operator making a supervisor's calls, times in the years 1 and 9999, and a restart after `kill -9`. A correction raced a verification 300 times, and two loadings raced a rejection 50 times. Just one call won each race.
- **Chromium:** records of up to 300 steps and with long text, on screen and printed to A4, and the slider on 100 steps that each follow all the earlier ones.
- **Scenes:** corrections under an open dialog, with and without a connection; two supervisors editing one plan or step; typing that's left behind; odd lives and names; both changes of summer time; and the gaps that README.md and NOTES.md name.

### Bugs
**1. One long link drops whole columns from the printed record, with no warning.**
- **Input.** Give Filter check the procedure `https://docs.example.com/sites/Quality/Shared%20Documents/Standard%20Operating%20Procedures/Lyophiliser/Approved/SOP_LY_112_Vent_Filter_Integrity_Test_rev7.pdf`, which is 159 of the 500 characters allowed. Add a second step, Steam. Ann records and corrects both, and Steam's note ends up as "Probe 3 read low". Bo verifies both and loads. Print the record on A4 from Chromium.
- **Right answer.** The paper has every step's verifier, expiry and note, and "Corrected" with the first values. It's the copy for the batch's file, and NOTES.md says that the record has the mark and those values.
- **What it did.** It printed just Step and Done. Verified, Valid until and Note are missing for both steps, so the sheet names no verifier and shows no reading or correction. It still looks whole, and ends with "Rejections and removals: None".
- Shorter links do part of this. With one of 98 characters in a procedure and one of 65 in a note, a third step's "Held at 121.4 °C for 32 minutes, but probe 3 read low" lost its last word, and each "It first said" was cut short.

**2. On screen, the record cuts off a long word in a step's name, procedure or note.**
- **Input.** Load with the procedure `SOP_LY_108_Chamber_Leak_Test_Procedure_rev12` on one step, and the note `3.12/3.10/3.11/3.09/3.13/3.08/3.10/2.41` on another. Open the record in a window that's 1366 pixels wide.
- **Right answer.** Both can be read in full, since they're what was signed for.
- **What it did.** It shows `SOP_LY_108_Chamber_Leak_Test_Pr`, with no sign of the cut, and `3.12/3.10/3.11/3.09/3.13/3.08/3.…`, which hides the one low reading. There's no tooltip. That procedure and note do print in full. A step's name with a word of 44 letters is also cut on screen.

**3. When summer time ends, a time that's changed and changed back moves by an hour.**
- **Input.** On a device in New York, at the second 1:20 AM of 2027-11-07 (06:20:02 UTC), Ann records Filter check as finished just now. She opens Correct, changes 1:20 to 1:15 and back to 1:20, and saves.
- **Right answer.** Nothing changes. NOTES.md says that a time that's "changed and changed back before saving" isn't judged again and keeps its seconds, and that saving with nothing changed does nothing.
- **What it did.** It saved a correction to 05:20:00 UTC, so the work expires an hour early. The history says "Finished Nov 7, 2027, 1:20 AM, with no note → Finished Nov 7, 2027, 1:20 AM, with no note". This may follow from NOTES.md's other rule, that such a time is taken as the first, but the two rules can't both hold here. Correcting only the note does keep the time.

### For the owner to decide
Each of these was seen, and the notes or the claims allow it. They use the ticket's Lyo 1.
1. **Should a record list the work that a repeat replaced?** A repeat and a correction now do what used to take a rejection, and the record then says "Rejections and removals: None". Only the history has the earlier entry.
   - Ann's Filter check, at 7:30, has the note "FAILED". She repeats it at 7:31 with "3.1 bar", and corrects that to 7:30. The record says that it first said 7:31 and "3.1 bar".
   - Bo repeats Ann's 7:30 entry and corrects his to 7:30. Ann then verifies what was her own work.
2. **Should names that look the same be refused?** "Bo" with a zero-width space after it is taken beside "Bo", and so is a name with a soft hyphen. Sam invited a second address of his own that way and verified his own step, and the board said "Done by Sam" and "Verified by Bo". No history has the invitation.
3. **Should the hour that comes twice be asked about?** Steam was finished at the first 1:50 AM, and Clean 20 minutes later, at the second 1:10. Entered as 1:10, Clean is saved an hour early, and Steam counts as in sequence. The board doesn't say which hour it means, so a slip of one hour from 1:30 AM also reads "1:30 AM".
4. **Should the forecast start no sooner than the work can be done?** In the ticket's case 8, with a slip of 4 hours, it says "Possible between today 12:00 PM and today 8:00 PM", though the work can't be finished before 3:30 PM. The ticket asks for those words.
5. **Should "Not before" be shown for a dryer that's ready now?** If Clean expires at 11:00 and the plan is for 12:00, the list of dryers says both "Ready to load" and "Not before today 5:30 PM, unless the work is under way".
6. **Should a hint's first time be a minute later?** For a loading at 8:00 PM, a Leak test says "Start between today 10:30 AM and today 6:30 PM". Started at 10:30 and entered as finished at 12:00, it has to be repeated. The line above the hint does say "finish after today 12:00 PM".
7. **Should a record show that a life was lengthened?** Sam changed Filter check from 4 hours to 40, and it was entered again a minute later than before. The dryer was loaded after the 4 hours were up, with nothing under "Rejections and removals".
8. **Should rejecting a step void the verifications of those that follow it?** Once a rejected Clean is entered again with the same time and verified, Steam and Leak test count again, and the dryer loads. The record does list the rejection.
9. **Should sequence allow for how long a step takes?** Clean, Steam and Leak test were entered as finished at 8:00, 8:01 and 8:02, and the dryer loaded, though Steam takes 5 hours.
10. **Should the server notice that its clock was set back?** After it went back an hour, a Filter check that had expired counted again, and the dryer loaded.
11. **May a correction be later than its entry?** At 9:10, an entry made at 9:00 can't be corrected to 9:05. This is NOTES.md's open question.
12. **Should a checklist's size have a limit?** One of 500 steps, each with a procedure and a note of 500 Chinese characters, can be written and verified, but its loading is refused with "the request is too large". One of 300 steps with short text loads.

## 2027-01-09, of 9c92013
This looked where the review above didn't. The code is the same, so that review's three bugs are still open. Two more were found, both small and both on the page. No saved data was lost, and no proved rule was seen to break.

### What was tried
- **Stored data:** a log that's cut short, emptied, removed, changed by one bit, reached through a link or replaced while in use, and two servers on one folder. The link worked, and the rest were refused with a clear message. With 2,000 loadings, a restart took a tenth of a second, and paging through a history gave each of its 4,004 lines once.
- **Accounts:** an address in other capitals, inviting again above one's rank, a disabled invitation's link, two admins disabling each other at once, and ADMIN_EMAIL set to an operator's address.
- **A shared terminal, in Chromium:** signing out in another tab, being disabled or demoted under an open dialog, the next person signing in, and typing that's left on a dryer whose checklist was copied.
- **Input, in Chromium:** real keys in the time fields, lives such as "1,5" and "1.500" in three languages, markup in a note, double taps on Verify and Repeat, and steps that are moved or renamed under an open dialog.
- **Screens:** phones and tablets, five time zones, plain HTTP on a local network, eight windows at once, 42 dryers of up to 30 steps, searching and sorting the loadings, and printing in dark mode and with long names of people.
- **Not tried:** backing up and restoring, since the toolchain here couldn't make out/backup.

### Bugs
**1. "Make this the plan" loses its new time if a colleague corrects the batch, and then closes as if it had saved.**
- **Input.** B-1041 is planned for 12:00 PM. Sam sets the slider to 4 hours later and presses "Make this the plan", so his dialog has 4:00 PM. Another supervisor changes only the batch, to B-1042. Sam presses Save.
- **Right answer.** The loading moves to 4:00 PM, or Sam is told that his time was dropped. Nobody else touched the time, and NOTES.md says that this is how a supervisor makes the slider's time the plan.
- **What it did.** The field went back to 12:00 PM with no mark, and Save closed the dialog with no message. The plan stayed at 12:00 PM, so everyone's advice was still for that time.
- If Sam has typed a reason, his first press is stopped, but only Batch is marked as changed. His second closes the dialog, and saves neither 4:00 PM nor the reason.
- The field also moves with nobody else there. Opened at 11:59 AM with a slip of 1 hour, it says 1:00 PM. Left alone for 70 seconds, it says 1:15 PM, and that's what Save stores.

**2. On a phone, a long word in a dryer's name pushes the verifier's dialog off the screen.**
- **Input.** Name a dryer `Gefriertrocknungsanlage_Reinraum_Nord_Linie_2`, which is 45 of the 80 characters allowed. Ann records a step with the note `3.12/3.10/3.11/3.09/3.13/3.08/3.10/2.41`. A colleague opens Verify in Chromium, as a phone that's 390 pixels wide.
- **Right answer.** The dialog fits and shows the whole note, as it does on a dryer named Lyo 1. A verification is for the note that the verifier saw.
- **What it did.** The board became 576 pixels wide. The dialog opened with the low last reading beyond the screen's edge, while "I verify" was in view. The bar with Dryers and Loadings was off the screen too.
- Even on Lyo 1, the step `Sterilfilterintegritätsprüfung_Belüftungsfilter_LY112` runs out of that dialog's title, so its number only shows if the dialog is scrolled sideways.

### For the owner to decide
Each of these was seen, and the notes or the claims allow it. They're numbered on from the questions above.

13. **Should the forecast end no later than the advice allows?** README.md says that it can begin too early, but it can also end too late. Give Lyo 1's Clean a life of 8 hours and Filter check one of 24, with nothing done and a loading at 8:00 PM. The board says "Possible between today 12:00 PM and tomorrow 4:00 AM, if steps are done as advised". But as advised, Clean is finished by 1:30 PM, and expires by 9:30 PM. So it promises room for a slip of 8 hours, where there's an hour and a half.
14. **Should a problem that's reported just after a loading reach its record?** Ann was typing "Filter is wet" in Reject when Bo loaded. Her dialog closed, and a notice quoted her words to her alone. There's then no work to reject, and no way to add a remark to the record or the history.
15. **Should planning a batch that's already been loaded give a warning?** B-1041 was planned and loaded twice on Lyo 1, nine minutes apart. It has two permanent records.
16. **Should a search for a dryer find only that dryer's loadings?** Lyo 2 had 500 of the 2,000, and "Lyo 2" found 885, since any batch with a 2 in it matches too.
17. **Should a reason be kept when the plan doesn't change?** Sam opened Change, typed only the reason "QA hold", and saved. The field says "It goes in the history", and the dialog closed as usual, but no line was added.
18. **Should a supervisor be able to enable an operator whom an admin disabled?** Sam did that for Bo, and no history has either change.
