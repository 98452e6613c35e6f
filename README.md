# All Ready at Once

Before a medicine freeze dryer is loaded, operators clean it, test it for leaks and check its filters, and each of those only stays valid for a while. This web app keeps that checklist. It shows when everything will be valid together, and if the loading slips, it says which steps to repeat and the earliest useful time. It records a loading only while every step is verified, unexpired and in sequence, and that leaves a record to print.

## Try it
You need Stet, and Node 22.15 or later. Start the server from this folder.

    ADMIN_NAME=Ada ADMIN_EMAIL=ada@example.com ADMIN_PASSWORD=a-long-password stet run

1. **Sign in.** Open http://127.0.0.1:8080, and sign in as `ada@example.com` with the password `a-long-password`.
2. **Invite a colleague,** since nobody can verify their own work. Under People, press "Invite someone", enter `Bo` and `bo@example.com`, and press "Invite". In place of mailing Bo a link, the server prints it in the terminal. It's the line with `/reset#` in it.
3. **Write a checklist.** Under Dryers, press "Add a dryer", name it `Lyo 1`, and press "Add". Press "Add a step", enter `Leak test`, which stays valid for `8` hours, and press "Add".
4. **Plan a loading.** Under Readiness, press "Plan a loading", enter the batch `B-1041` and a time about an hour from now, and press "Plan it". The board says "Not ready to load".
5. **Record the work.** Press "Record" beside Leak test, enter the note `0.008 mbar`, and press "I did this step". The step is now "Unverified".
6. **Become Bo.** Open his link in a private window, so that Ada stays signed in. Enter the password `another-password`, and press "Set password". Press "Sign in with it", and sign in as `bo@example.com`.
7. **Verify the work.** As Bo, open Lyo 1, press "Verify", and press "I verify this step". The board says "Ready to load". If you drag "What if loading slips?" to 8 hours, it says to repeat Leak test.
8. **Load the dryer.** Press "Record loading", and then "Load now". The record, "Loading of B-1041", says that Ada did the leak test and Bo verified it. You can print it, and find it again under Loadings.

Ctrl-C stops the server. It keeps its data in data/, so remove that folder to start afresh.

## The words that it uses
- A **step** is one preparation on a dryer's checklist, which a supervisor writes.
- A step's **life** is how long it stays valid. It runs from when the work was finished, and not from its verification. At the very moment that it ends, the work has expired.
- An **entry** is one person's word that they did a step, with its finishing time and a note. It's signed with their account and the server's time. A **repeat** is a new entry that replaces it.
- A colleague **verifies** an entry, and anyone may **reject** it. Until either happens, its maker may **correct** its time or its note.
- A **link** says that one step must follow another. Work is **in sequence** if it was finished later than the work that it must follow, and that work is in sequence too.
- The **board** is a dryer's Readiness screen. It draws each life against the **plan**, which is the next batch and its loading time.
- A step is **marked** when the board advises doing it, or doing it again, before the loading. Its **advised time** is the one that it has to be finished after, and its **hint** says when to start it.
- The **forecast**, "Possible between…", is when everything can be valid together if the marked steps are done as advised.
- A loading's **record** is a permanent copy of the steps and their entries. A dryer's **history** has a line for everything that has happened to it.

NOTES.md says who may do what, and has the other rules.

## What it doesn't do
- It's no validated electronic batch record, since a signature is only the account that was signed in.
- Sequence goes only by finishing times. The app doesn't know when work began, so steaming that was started during the cleaning is in sequence, so long as it was finished later.
- Anyone may replace an entry by repeating its step. After a rejection or a correction, the new entry can have the same finishing time as the old, so it doesn't show that the work was done again.
- A checklist of 500 steps with the longest texts is too large to load.
- A problem that's reported after a loading can't be added to its record.
- A record doesn't say that a step's life was lengthened.

## What's proved, and what's only tested
In short, it's proved that a loading is saved only while every step is verified by someone else, unexpired and in sequence, and that no record or line of history is ever changed. It's also proved that doing the marked steps in sequence and as advised has the dryer ready, once everything is verified. Signing in, the hints, and **all that a screen or a printed record shows are only tested.**

The rest of this section goes by subject, and each list says how sure it is.
- **Proved of every change** means that `stet prove` shows it for every call that changes the data, including any that's added later.
- **Proved of one function** means that it's shown for that call or function. That the rest of the app uses it rightly is only tested.
- **Checked as it runs** means that the server refuses whatever would break it.
- **Only tested** means that `stet test --thorough --scripts` tries it on examples.

The proofs are about what's entered, and can't show who really did the work, or when. "Someone else" means another account. They trust the store to save the data, the sign-in to say who is calling and in what role, and the server's clock. If that's set back, work can count after it has really expired.

### Loading
Proved of every change:
- A loading is saved only if the checklist has steps, and each is verified by someone else and unexpired when the press reaches the server. Each must also have been finished later than every step that it must follow. The checklist is taken as it is at that moment.
- The saved record is a true copy of those steps and their work.
- A loading uses up the work and ends its plan, so a plan is loaded once.

Proved of one function:
- The check before a loading passes whenever there are steps, and all are verified, unexpired and in sequence.
- Once all the steps are verified, the window in which they're valid together is exactly when that check passes.
- A dryer's last loading is the one with the greatest id.

Checked as it runs:
- A new loading's id is its dryer's greatest.

### Recording and verifying
Proved of every change:
- A signature has the caller's account, that account's name and the present time.
- An entry keeps the name and the procedure that its step had when it was recorded, and never counts for longer than the life that the step had then.
- Work that has expired, or lies in the future, can't be recorded or verified.
- Work is only verified while it's in sequence, and verifying it changes nothing in its entry.
- An entry keeps its first verifier until it's rejected. A rejected entry is never verified.
- A repeat is signed by whoever makes it, and starts out unverified. Otherwise an entry is only removed by a loading or with its step, which it never outlives.
- Work that's entered with an earlier finishing time is later than its dryer's last loading, and than any other loading that isn't dated in the future. It's also later than the work that it replaces, unless that was rejected.

Proved of one function:
- The check before a verification passes for any colleague while the work is unverified, unexpired and in sequence.
- A verification is only taken for the very entry, time and note that the verifier's page sent.

Checked as it runs:
- Nobody verifies their own entry, and work isn't finished after it's signed, even once it's corrected. Both are part of the saved types.

Only tested:
- The page sends what the verifier saw, and stops their press if that has changed. Nobody records a step under a wording that their screen hasn't shown.
- The board offers a correction, a verification or a rejection just when the server would take it.
- Whole calls are taken when they should be. src/model.tests compares the server with a plain model on generated work.

### Correcting
Proved of every change:
- Only whoever made an entry changes its time or its note, and never once it's verified or rejected. It stays unverified, with the same signature, life, step name and procedure.
- A corrected entry keeps its first time and note beside the present ones, and no other entry has those.
- No correction moves work into the future, to a time from which it would have expired, or back past a loading. The note of expired work can still be corrected.
- No correction moves an entry back to or before the last unrejected work by someone else that it replaced, directly or through its maker's own repeats. This doesn't cover work that was replaced under an earlier release.

Proved of one function:
- A correction that's taken saves the time and note that were sent. One that changes neither saves nothing.
- The check on who may correct passes exactly for the maker of an entry that's neither verified nor rejected.
- The check on a corrected time passes exactly if that time has come, leaves the work unexpired, is no later than the entry was made, and is later than the colleague's work that it replaced. A time from before a loading is refused separately.

Only tested:
- The board, the verifier's dialog and the record label such an entry "Corrected".
- A time that's left alone, or changed and changed back, stays exactly as it was, even when summer time ends.

### Checklists, links and plans
Proved of every change:
- Only a supervisor or an admin changes a checklist or a plan, except that a loading ends its plan.
- A time that's planned is in the next 366 days, and no dryer is removed.

Proved of one function:
- Unrejected work is in sequence exactly when each step that it must follow has unrejected work that was finished strictly earlier, and is itself in sequence.
- With no links, sequence stops no loading, each step's status and mark go by its own work, and no time is allowed after it.

Checked as it runs:
- A new step's id isn't already on its checklist. It's proved that no other call can give two steps one id.
- Links make no circle, and only lead to steps of their checklist. It's proved that no circle or stray link passes that check.

Only tested:
- Links with no circle are taken. They survive renaming, moving and copying, and the checklist, the history and records show them.
- No two dryers, or steps of one dryer, have the same name.
- "Make this the plan" keeps its time and reason. src/plan_editor.tests draws what happens while it's open.

### Advice and the forecast
These proofs cover the years 1970 to 9999, and a loading time that hasn't passed. The page takes an overdue loading to be due now.

Proved of one function, about the marked steps:
- A step is marked unless it has unrejected work that's unexpired both now and at the loading, is in sequence, and follows no marked step. One that isn't marked will count at the loading, once a colleague has verified it.
- A verified repeat that's finished by the loading is unexpired then exactly if it was finished after its advised time. At that very time is too early.
- If each marked step is finished in sequence, after its advised time and by the loading, the others keep their work, and everything is verified, the dryer is ready at the loading.

Proved of one function, about whether there's time:
- The time to allow after a step is what the longest chain of steps that follow it takes.
- The "Not before" time is the first, from the loading on, by which each step that would be marked for that time could be finished if it were started now, and the chain after it too.
- The work is found to be in time exactly when that's the loading itself, and each marked step lasts longer than the chain after it.
- The forecast begins when the last marked step would be finished, if each were started as early as is useful, from now on and after those that it follows. It ends at the first expiry, if each were finished as late as the chain after it allows, and the others kept their work.
- There's only a forecast while the work is in time, and it includes the loading. For any time in it, the marked steps can be done in turn from now on, so that every step is finished and unexpired then.

None of those times, and no hint, allows for verifying. Nor does the forecast allow for the instant by which work has to be after its advised time and after the work that it follows.

Only tested:
- The right steps are named as at fault, as waited for, or as spoiled by a repeat, and the hints are right. Work that isn't in time is rightly found to be either too late or hopeless, which means that a step doesn't last long enough for those that follow it. src/advice_model.tests compares those with a plain model on generated checklists, follows the hints to a ready dryer, and compares when it's ready with the forecast.
- "Not before" takes the forecast's place while the work can't be finished in time.

### History, rejections and removals
Proved of every change:
- Records and history are never changed, and each change to a dryer adds a line to its history.
- The line for an entry, a correction, a verification or a rejection has a true copy of the work. A correction's also has the old time and note, and a rejection's has the reason and which step it was for.
- A step that's removed gets a line with its name, and a link that's taken away gets one with both names.

Proved of one function:
- Each rejection, and each removal of a step or a link, is listed for the dryer's first loading after it, even one that's still to come, and for no other. The list has true copies, each once, in the history's order. Work that was repeated without being rejected isn't listed.

Checked as it runs:
- "Before" and "after" a loading go by ids. A new line's id follows every loading of its dryer, and a new loading's follows every line.

Only tested:
- A line about work has the right name for its step, and the other lines say the right things.
- Records and the loading's dialog show those lists, and a verifier is warned of just their step's rejections. src/setbacks_model.tests compares them with a plain model on generated histories.

### Accounts and names
Proved of every change:
- Only a supervisor or an admin sets someone else's name.
- No account is given a name that another has, except an admin who's added by the server's settings. Accounts that already share one keep it.

Checked as it runs:
- That exception is for an admin who's naming their own new account, and the settings' change has to be one of those.

Only tested:
- People can sign in, each role may make just its own calls, and an operator can't learn an email address.
- The right spellings count as the same name. Two names can look the same and still count as different.
- An invitation under a free name is taken, and one that's refused sends no mail.

### Screens, clocks and saved data
Checked as it runs:
- A new release won't start on saved data in which two steps of a checklist share an id, links make a circle or lead nowhere, or an entry has no step. The other rules don't look at data that's already saved.

Only tested:
- The figures, lists and bars on the screens are right, and the example above works.
- The longest texts are whole on a record and in the dialogs for verifying and loading, and fit a phone. Paper is tested by its styles and its width, and isn't split into sheets.
- The app copes with out-of-date screens, people acting at once, lost replies, crashes and restarts.
- It copes with a server whose clock is set back, and a device whose clock is wrong or is changed while the board is open. A screen goes by the present however it was reached, even by Back with no connection.
- Earlier releases' data opens, with its shared names, no links and no corrections, and its records get their lists. src/earlier_data.tests has two samples.

## Where things are
- share/ has the arithmetic that the server and the page both use. Start at preparation.stet, where an entry is called `Work`. The advice begins in advice.stet, and outlook.stet decides whether the work is in time, too late or hopeless.
- src/ is the server. state.stet has the data and names the rules, which rules.stet spells out. No table is private, since everyone at the site may read them all.
- site/ is the page. `stet run --watch` serves it at http://127.0.0.1:8081 and rebuilds it as you edit. src/screens.tests says how to take pictures of it.

The page uses Stet's look, data_table, sortable, dialog, menus, toasts, avatar and icons. It leaves out tabs, since a dryer's sections are links with addresses, and relative_time, which goes by the device's clock. The timeline is drawn by hand, as there's no part for charts, and it picks its own scale in place of zoomable. Rejections and removals are a numbered list and not a data_table, since the two have different facts, and have to fit in a dialog. "Must follow" is plain checkboxes and not combobox's MultiSelect, since the owner asked for ticks, and a checklist is short enough to show whole.

## Putting it online
Stet's pages are experimental. After changing a saved type, run `stet accept`.

Keep the server's clock right, since every life is measured by it. **After correcting the clock, reject or repeat every step.** Setting it back voids no work, so a dryer could otherwise be loaded on work that has really expired.

For a hosting service, run `stet release --verify --target x86_64-linux-gnu` and then `stet deploy docker`, which adds a Dockerfile and out/backup. Ship everything in out/, and give it these settings. `stet doc DEPLOY BACKUPS` has the rest.
- HOST=0.0.0.0 serves other machines, and PORT is 8080 by default. HOSTS lists the names that people call it by, separated by commas, such as notes.example.com or a router's nas.lan or nas.fritz.box. The server refuses any other, apart from an address or a local name such as localhost.
- STET_BEHIND_PROXY=https says that a proxy in front of it handles TLS. With no proxy, as on a local network, set it to `none`. Passwords and cookies then travel unencrypted.
- DATA is the folder that it saves in, which has to be on a disk that lasts. After the first start, set DATA_THERE=1, so that it won't start empty if that disk is missing. Back it up with `out/backup --from FOLDER --to NEW_FOLDER`, and never with cp.
- ADMIN_EMAIL and ADMIN_PASSWORD add an admin, who signs as ADMIN_NAME. Any admin can demote or disable another. Use an address that's yours, since its mail can reset the password. If no admin can sign in, a new address adds another.
- SMTP is the mail relay's HOST:PORT, and SMTP_LOGIN is user:password@HOST if it needs a login. MAIL_FROM is the sender's address, and SITE_URL is where a mail's links lead.
