# All Ready at Once

A preparation checklist for freeze dryers, in which completed steps expire. A supervisor lists each dryer's steps and how long they stay valid. Operators record them, and a colleague verifies each one. The board draws their remaining lives against the planned loading, and as that slips it says which steps to repeat and the earliest useful time. A loading can be recorded only while everything is verified and unexpired, and it leaves a record to print.

    ADMIN_NAME=Ada ADMIN_EMAIL=ada@example.com ADMIN_PASSWORD=a-long-password stet run --watch

Open http://127.0.0.1:8081, sign in, add a dryer and write its checklist. Then invite a colleague under People, since you can't verify your own work. `stet run` prints their link in place of mailing it. That and the tests need Node 22.15 or later.

NOTES.md has the open questions, who may do what, and the rules. It's no validated electronic batch record: a signature is only the account that was signed in.

## What's proved
`stet prove` shows these for every call that changes the data, including any that's added later. The proofs take the store's word for what it saves, and the server's clock for the time.
- A loading is saved only if the checklist has steps, and each is verified by someone else and unexpired when the press reaches the server. Its record is a true copy of them, and they're then used up.
- Nobody signs in another's name or for another time, and a repeat starts out unverified.
- No step counts for longer than the life it had when it was recorded.
- A rejected entry can only be replaced by a new entry, which is signed by whoever makes it and starts out unverified. It may give the same finishing time, so this doesn't show that the work was done again.
- Work isn't dated back to before the last loading. Finding that loading is only tested.
- Only a supervisor or an admin changes a checklist or a plan, except that a loading ends its plan.
- Records and history are never changed, and each change to a dryer adds a line to its history. What the line says is only tested.

These are proved of the functions that decide, in share/ and src/. That the calls and screens use them rightly is only tested.
- The check before a loading passes whenever everything is verified and unexpired.
- Once all the steps are verified, the window in which they're valid together is exactly when that check passes.
- A verified step that isn't marked for repeating will count at the loading, and one that counts now and then isn't marked.
- A verified repeat that's finished by the loading counts if it was finished after the advised time, and not otherwise.

That nobody verifies their own step, and that work isn't dated in the future, are part of the saved types, and are checked whenever one is made.

## What's only tested
`stet test --thorough --scripts` covers signing in and who may call what, the figures, lists and bars on the screens, the forecast window and the hints on when to start, out-of-date screens, people acting at once, lost replies, crashes and restarts. The board goes by the server's clock, but no test gives a device a wrong one.

## Where things are
- share/ has the arithmetic of lives, windows and advice, which the server and the page both use. Start at preparation.stet.
- src/ is the server. state.stet has the data and names the rules, which rules.stet spells out. No table is private, since everyone at the site may read them all.
- site/ is the page. src/screens.tests says how to take pictures of it.

The page uses Stet's look, data_table, sortable, dialog, menus, toasts, avatar and icons. It leaves out tabs, since a dryer's sections are links with addresses, and relative_time, which goes by the device's clock. The timeline is drawn by hand, as there's no part for charts, and it picks its own scale in place of zoomable.

## Putting it online
Stet's pages are experimental. Keep the server's clock right, since every life is measured by it. After changing a saved type, run `stet accept`.

For a hosting service, run `stet release --verify --target x86_64-linux-gnu` and then `stet deploy docker`, which adds a Dockerfile and out/backup. Ship everything in out/, and give it these settings. `stet doc DEPLOY BACKUPS` has the rest.
- HOST=0.0.0.0 serves other machines, and PORT is 8080 by default. HOSTS lists the names that people call it by, separated by commas, such as notes.example.com or a router's nas.lan or nas.fritz.box. The server refuses any other, apart from an address or a local name such as localhost.
- STET_BEHIND_PROXY=https says that a proxy in front of it handles TLS. With no proxy, as on a local network, set it to `none`. Passwords and cookies then travel unencrypted.
- DATA is the folder that it saves in, which has to be on a disk that lasts. After the first start, set DATA_THERE=1, so that it won't start empty if that disk is missing. Back it up with `out/backup --from FOLDER --to NEW_FOLDER`, and never with cp.
- ADMIN_EMAIL and ADMIN_PASSWORD add an admin, who signs as ADMIN_NAME. Any admin can demote or disable another. Use an address that's yours, since its mail can reset the password. If no admin can sign in, a new address adds another.
- SMTP is the mail relay's HOST:PORT, and SMTP_LOGIN is user:password@HOST if it needs a login. MAIL_FROM is the sender's address, and SITE_URL is where a mail's links lead.
