# All Ready at Once

A preparation checklist for freeze dryers, in which completed steps expire. A supervisor lists each dryer's steps, how long they stay valid, and which must follow which. Operators record them, and may correct their own entry until a colleague verifies or rejects it. The board draws their remaining lives against the planned loading, and as that slips it says which steps to repeat and the earliest useful time. A loading can be recorded only while everything is verified, unexpired and in sequence, and it leaves a record to print.

    ADMIN_NAME=Ada ADMIN_EMAIL=ada@example.com ADMIN_PASSWORD=a-long-password stet run --watch

Open http://127.0.0.1:8081, sign in, add a dryer and write its checklist. Then invite a colleague under People, since you can't verify your own work. `stet run` prints their link in place of mailing it. That and the tests need Node 22.15 or later.

NOTES.md has the open questions, who may do what, and the rules. It's no validated electronic batch record: a signature is only the account that was signed in.

**Sequence goes only by finishing times.** The app doesn't know when work began, so steaming that was started during the cleaning is in sequence, so long as it was finished later.

## What's proved
`stet prove` shows the rules below. They share these limits.
- They're about what's saved and worked out. **What a screen or a printed record shows isn't proved.**
- They're about what's entered, and can't show who really did the work, or when. "Someone else" means another account.
- They trust the store to save the data, the sign-in to say who is calling and in what role, and the server's clock. If that's set back, work can count after it has really expired.

### Of every call that changes the data
These also hold for any call that's added later.

**Loading**
- A loading is saved only if the checklist has steps, and each is verified by someone else and unexpired when the press reaches the server. Each must also have been finished later than every step that it must follow. The checklist is taken as it is at that moment.
- The saved record is a true copy of those steps and their work. A loading uses up the work and ends its plan, so a plan is loaded once.

**Recording and verifying**
- A signature has the caller's account, that account's name and the present time.
- An entry keeps the name and the procedure that its step had when it was recorded, and never counts for longer than the life that the step had then.
- Work that has expired, or lies in the future, can't be recorded or verified.
- Work is only verified while it's in sequence, and verifying it changes nothing in its entry.
- An entry keeps its first verifier until it's rejected. A rejected entry is never verified.
- A repeat is a new entry, which is signed by whoever makes it and starts out unverified. Otherwise an entry is only removed by a loading or with its step, which it never outlives.
- Work that's entered with an earlier finishing time is later than its dryer's last loading, and than any other loading that isn't dated in the future. It's also later than the work that it replaces, unless that was rejected.

**Correcting**
- Only whoever made an entry changes its time or its note, and never once it's verified or rejected. It stays unverified, with the same signature, life, step name and procedure.
- A corrected entry keeps its first time and note beside the present ones. No other entry is marked that way.
- No correction moves work into the future, to a time from which it would have expired, or back past a loading. The note of expired work can still be corrected.
- No correction moves an entry back to or before the last unrejected work by someone else that it replaced, directly or through its maker's own repeats. This doesn't cover work that was replaced under an earlier release.

Anyone may replace an entry by repeating its step. After a rejection or a correction, the new entry can have the same finishing time as the old, so it doesn't show that the work was done again.

**Checklists, plans and names**
- Only a supervisor or an admin changes a checklist or a plan, except that a loading ends its plan. A time that's planned is in the next 366 days, and no dryer is removed.
- Only a supervisor or an admin sets someone else's name.
- No account is given a name that another has, except an admin who's added by the server's settings. Accounts that already share one keep it. Which spellings count as the same is only tested, and two names can look the same and still count as different.

**History**
- Records and history are never changed, and each change to a dryer adds a line to its history.
- The line for an entry, a correction, a verification or a rejection has a true copy of the work. A correction's also has the old time and note, and a rejection's has the reason and which step it was for.
- A step that's removed gets a line with its name, and a link that's taken away gets one with both names. The step's name in a line about work, and what the other lines say, are only tested.

### Of single calls and functions
These are in share/ and src/. That the rest of the app uses them rightly is only tested.

**What's taken and refused**
- The check before a loading passes whenever there are steps, and all are verified, unexpired and in sequence. The check before a verification passes for any colleague while the work is unverified, unexpired and in sequence.
- A verification is only taken for the very entry, time and note that the verifier's page sent. That the page sends what they saw, and stops their press if that has changed, is only tested.
- A correction that's taken saves the time and note that were sent. One that changes neither saves nothing.
- The check on who may correct passes exactly for the maker of an entry that's neither verified nor rejected. The check on a corrected time passes exactly if that time has come, leaves the work unexpired, is no later than the entry was made, and is later than the colleague's work that it replaced. A time from before a loading is refused separately.
- Unrejected work is in sequence exactly when each step that it must follow has unrejected work that was finished strictly earlier, and is itself in sequence.

**Rejections and removals**
- Each rejection, and each removal of a step or a link, is listed for the dryer's first loading after it, even one that's still to come, and for no other. The list has true copies, each once, in the history's order. Work that was repeated without being rejected isn't listed.

**Windows and advice**
- Once all the steps are verified, the window in which they're valid together is exactly when the check before a loading passes.
- A step is marked to be done unless it has unrejected work that's unexpired both now and at the loading, is in sequence, and follows no marked step. One that isn't marked will count at the loading, once a colleague has verified it.
- A verified repeat that's finished by the loading is unexpired then exactly if it was finished after its advised time. At that very time is too early.
- If each marked step is finished in sequence, after its advised time and by the loading, the others keep their work, and everything is verified, the dryer is ready at the loading.
- The forecast ("Possible between…") begins when the last marked step would be finished, if each were started as early as is useful, from now on and after those that it follows. It ends at the first expiry, if each were finished as late as the chain after it allows, and the others kept their work.
- Unless the work is too late or no time will do, the forecast includes the loading. For any time in it, the marked steps can be done in turn from now on, so that every step is finished and unexpired then. As in the hints, that leaves no time for verifying, or for the instant by which work has to be after its advised time and after the work that it follows.
- The time to allow after a step is what the longest chain of steps that follow it takes.
- The "Not before" time is the first, from the loading on, by which each step that would be marked for that time could be finished if it were started now, and the chain after it too. The work is found to be too late exactly when that's after the loading. It allows no time for verifying.
- With no links, sequence stops no loading, each step's status and mark go by its own work, and no time is allowed after it.

The hints on when to start, the bars, and the warning that a step doesn't last long enough for those that follow it are only tested. The advice and the forecast are proved for the years 1970 to 9999, and for a loading time that hasn't passed. The page takes an overdue loading to be due now.

## What's checked as it runs
- That nobody verifies their own entry, and that work isn't finished after it's signed, even once it's corrected, are part of the saved types, and are checked whenever one is made.
- The steps of a checklist have different ids. Adding a step checks that its id is new, and it's proved that no other call can break this.
- That links make no circle, and only lead to steps of their checklist, is checked on every call that changes one. It's proved that no circle or stray link passes that check.
- A dryer's last loading is proved to be the one with the greatest id. That a new loading's id is the greatest is checked on every call.
- "Before" and "after" a loading go by ids too. That a new line of history follows every loading of its dryer, and a new loading every line, is checked on every call.
- The rule on names lets off an admin who's naming their own new account. That the settings' change is one of those is checked when it's made.
- A new release won't start on saved data in which two steps of a checklist share an id, links make a circle or lead nowhere, or a completion has no step. The other rules don't look at data that's already saved.

## What's only tested
`stet test --thorough --scripts` covers these.
- Signing in, who may call what, and that an operator can't learn an email address.
- That whole calls are taken when they should be. src/model.tests compares the server with a plain model on generated work.
- That records and the loading's dialog show those lists of rejections and removals, and that a verifier is warned of just their step's. src/setbacks_model.tests compares them with a plain model on generated histories.
- Which steps are named as at fault, as waited for, or as spoiled by a repeat, when to start each, when no time will do, and that links with no circle are taken. src/advice_model.tests compares those with a plain model on generated checklists, follows the hints to a ready dryer, and compares when it's ready with the forecast.
- That a corrected entry is marked on the board, for its verifier and on the record, and that a time that's left alone, or changed and changed back, stays exactly as it was, even when summer time ends.
- That "Not before" takes the forecast's place while the work can't be finished in time.
- That links survive renaming, moving and copying, and that the checklist, the history and records show them.
- That an invitation under a free name is taken, and that one that's refused sends no mail.
- That earlier releases' data opens, with its shared names, no links and no corrections, and that its records get their lists. src/data_before_rejection_lists/ and src/data_before_links/ have samples.
- That no two dryers, or steps of one dryer, have the same name.
- That the longest texts are whole on a record and in the dialogs for verifying and loading, and fit a phone. Paper is tested by its styles and its width, and not split into sheets.
- The figures, lists and bars on the screens, and the hints on when to start.
- That "Make this the plan" keeps its time and reason. src/plan_editor.tests draws what happens while it's open.
- Out-of-date screens, people acting at once, lost replies, crashes and restarts.
- That the board offers a correction, a verification or a rejection just when the server would take it, and that nobody records a step under a wording that their screen hasn't shown.
- A server whose clock is set back, and a device whose clock is wrong or is changed while the board is open.
- That a screen goes by the present however it was reached, even by Back with no connection.

## Where things are
- share/ has the arithmetic of lives, sequence, windows and advice, which the server and the page both use. Start at preparation.stet.
- src/ is the server. state.stet has the data and names the rules, which rules.stet spells out. No table is private, since everyone at the site may read them all.
- site/ is the page. src/screens.tests says how to take pictures of it.

The page uses Stet's look, data_table, sortable, dialog, menus, toasts, avatar and icons. It leaves out tabs, since a dryer's sections are links with addresses, and relative_time, which goes by the device's clock. The timeline is drawn by hand, as there's no part for charts, and it picks its own scale in place of zoomable. Rejections and removals are a numbered list and not a data_table, since the two have different facts, and have to fit in a dialog. "Must follow" is plain checkboxes and not combobox's MultiSelect, since the owner asked for ticks, and a checklist is short enough to show whole.

## Putting it online
Stet's pages are experimental. After changing a saved type, run `stet accept`.

Keep the server's clock right, since every life is measured by it. **After correcting the clock, reject or repeat every step.** Setting it back voids no work, so a dryer could otherwise be loaded on work that has really expired.

For a hosting service, run `stet release --verify --target x86_64-linux-gnu` and then `stet deploy docker`, which adds a Dockerfile and out/backup. Ship everything in out/, and give it these settings. `stet doc DEPLOY BACKUPS` has the rest.
- HOST=0.0.0.0 serves other machines, and PORT is 8080 by default. HOSTS lists the names that people call it by, separated by commas, such as notes.example.com or a router's nas.lan or nas.fritz.box. The server refuses any other, apart from an address or a local name such as localhost.
- STET_BEHIND_PROXY=https says that a proxy in front of it handles TLS. With no proxy, as on a local network, set it to `none`. Passwords and cookies then travel unencrypted.
- DATA is the folder that it saves in, which has to be on a disk that lasts. After the first start, set DATA_THERE=1, so that it won't start empty if that disk is missing. Back it up with `out/backup --from FOLDER --to NEW_FOLDER`, and never with cp.
- ADMIN_EMAIL and ADMIN_PASSWORD add an admin, who signs as ADMIN_NAME. Any admin can demote or disable another. Use an address that's yours, since its mail can reset the password. If no admin can sign in, a new address adds another.
- SMTP is the mail relay's HOST:PORT, and SMTP_LOGIN is user:password@HOST if it needs a login. MAIL_FROM is the sender's address, and SITE_URL is where a mail's links lead.
