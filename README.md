# Scent Trials

Double blind box searches for a dog class. A handler who knows where the scent is can cue their dog without meaning to, so here the app draws each hiding place, and only a helper sees it.

1. An **instructor** plans a session, sets its standard, and gives the class its code.
2. For each search they pick a **helper**. The app draws one box, or none, and the helper sets out the row.
3. Each **handler** runs their dog, and locks in a box or an all clear. The helper's own dogs sit out.
4. The instructor closes the session. Everyone in it then sees the finds, misses and false alerts, who passed, and whether a dog favors a box.

Each person uses their own phone, and the pages follow the class as it goes. NOTES.md has the rules, and what was decided where SPEC.md is silent.

## Starting it
    ADMIN_EMAIL=you@example.com ADMIN_PASSWORD=a-long-password stet run --watch

Open http://127.0.0.1:8081 and sign in as that admin, who can plan sessions and make others instructors under People. The server also starts with no settings, but then has no instructor. Anyone can create an account, with a code that's mailed to them, which `stet run` prints. That and the tests need Node 22.15 or later.

    stet prove --thorough
    stet test --thorough --scripts
    stet accept    # after a change to the saved types

## What's proved
For every mutation, including any that's added later:
- Nobody who is on record as having seen a search's layout has a call in it, and that record is never erased.
- A call is made by the dog's handler while the search is running. It's never changed or removed, and nor is the dog's entry.
- A layout never changes. Nor do the boxes, the odds or the standard, once a search is drawn.
- Only its instructor plans, draws for or closes a session. Once it's closed, its searches and calls stay as they are.

For the functions that decide:
- Only two functions can open a saved layout or call, and both refuse anyone outside the session. Until it's closed, a layout goes only to someone on record as having seen it, and a call only to its handler.
- A handler who may make a call gets past the access check. That the call is then saved as they gave it is only tested.
- Given a dog's runs, it passes just when they meet the standard on both kinds of search. One that always alerts, or never does, can't pass. Gathering those runs is only tested.
- The scent is drawn in a box of the row.
- A box is only called a favorite if it had at least three false alerts. Spotting a favorite is only tested.

The proofs take Stet's store on trust.

## What's only tested
- That nothing else gives a layout or a call away. src/secrecy.tests plays a scene twice, changing only the secret, and compares what the handlers, the instructor and others are sent.
- That one class can't see or change another's sessions.
- That the draw has the promised odds, which is counted over every roll for every plan.
- The habits, the advice on how many searches to run, and everything on the page. The report's figures are compared with a class that was worked out by hand.
- Calls that race, arrive late, lose their reply or meet a crash.

The app can't tell if someone peeks at the boxes, shares a screen or uses a second account, or if the helper sets the wrong box. Whoever runs the server can read its data.

## The code
- share/ has the rules of the sport as plain functions: the draw, the scoring and the habits.
- src/ is the server. Start with state.stet for the data, rules.stet for what every change has to keep, and access.stet for who may see and do what.
- site/ is the page, which starts in site/src/app.stet.
- Instructors can see everyone's email address, and invite or disable members. Admins give roles, and can demote or disable each other.

The page uses Stet's look, data table, dialogs, toasts, avatars and icons. It leaves out the combobox and menus, since a plain select is enough to pick a helper from one class, and tabs, so that a report reads and prints as one page. Stet has no part for charts, so those are drawn by hand.

## Putting it online
Stet's pages are experimental, and `stet doc KNOWN.pages` lists their known bugs.

For a hosting service, run `stet release --verify --target x86_64-linux-gnu` and then `stet deploy docker`, which adds a Dockerfile and out/backup. Ship everything in out/, and give it these settings. `stet doc DEPLOY BACKUPS` has the rest.
- HOST=0.0.0.0 serves other machines, and PORT is 8080 by default. HOSTS lists the names that people call it by, separated by commas, such as notes.example.com or a router's nas.lan or nas.fritz.box. The server refuses any other, apart from an address or a local name such as localhost.
- STET_BEHIND_PROXY=https says that a proxy in front of it handles TLS. With no proxy, as on a local network, set it to `none`. Passwords and cookies then travel unencrypted.
- DATA is the folder that it saves in, which has to be on a disk that lasts. After the first start, set DATA_THERE=1, so that it won't start empty if that disk is missing. Back it up with `out/backup --from FOLDER --to NEW_FOLDER`, and never with cp.
- ADMIN_EMAIL and ADMIN_PASSWORD add an admin. Use an address that's yours, since its mail can reset the password. If no admin can sign in, a new address adds another.
- SMTP is the mail relay's HOST:PORT, and SMTP_LOGIN is user:password@HOST if it needs a login. MAIL_FROM is the sender's address, and SITE_URL is where a mail's links lead.
