# Scent Trials

Scent Trials runs double blind box searches for a dog class. A handler who knows where the scent is can cue their dog without meaning to. So for each search the app draws a *layout*, which is one box with the scent or none at all, and shows it only to a *helper*. The helper sets out the row of boxes, and their own dogs sit out. The other dogs run the row in turn, and each *handler* locks in a *call*, which is a box or an all clear.

When the *instructor* closes the session, everyone in it sees the finds, misses and false alerts, who passed, and whether a dog has a habit such as favoring one box. A dog passes only by meeting the instructor's standard on both the scented searches and the empty ones. Each person uses their own phone, and the pages follow the class as it goes.

## Running your first search
You need Stet, and Node 22.15 or later. Start the server in this folder, and leave it running:

    ADMIN_EMAIL=you@example.com ADMIN_PASSWORD=a-long-password stet run --watch

You'll play three people at http://127.0.0.1:8081. Give each their own browser or browser profile, or take turns in one by signing out.

1. **The instructor plans a session.** Sign in as you@example.com, with the password above. Press *Plan a session*, give it the title "Birch" and today's date, and press *Create session*. The page shows a class code.
2. **Hal and Ann join.** For each, press *Create an account*, give the name, an address such as hal@example.com and a password such as a-long-password, and press *Join*. The server prints the mail with their code in your terminal. Type that code, and press *Join* again. Then type the class code, and press *Join session*.
3. **Ann enters her dog.** She presses *Add a dog*, names it "Juniper", and presses *Add and enter*.
4. **The instructor draws a search.** Choose Hal as the helper, and press *Draw search 1*.
5. **Hal sets the boxes.** He presses *Show me the layout*, and sees either a box, as in "Scent in box 4", or "All boxes empty". He then presses *The boxes are ready*.
6. **Ann makes her call.** Say that Juniper shows no interest. Ann presses *No alert: all clear*, and then *Lock in all clear for Juniper*. She isn't told whether that was right.
7. **The instructor ends the session.** Press *Finish search 1*, *Close the session* and *Close it*.

Everyone's page now turns into the report. Juniper has one right clear if the boxes were empty, and one miss if they weren't. Her result is "Too few searches", since the usual standard asks for four scented searches and two empty ones. A real class repeats steps 4 to 6, finishing each search, about eleven times.

In a real class, these come up too:
- If a dog should have run and has no call, the instructor *marks* it as they finish the search. *Excused* doesn't count, and *No call* counts as wrong.
- If the helper is called away, the instructor can hand the search to someone else, even while the dogs are running.
- One meeting is seldom enough to judge a dog, so the instructor can plan the next, with the same people and standard. Up to 12 sessions make a *course*, whose report judges each dog as if the closed ones were one.
- Under *People*, instructors see everyone's email address and invite members. Admins are instructors who also give roles and disable or enable accounts, including each other's. The two settings above add the first admin, and without them the server has no instructor.

NOTES.md has the rules in full.

## What's proved
**Searches are fair.** The first six hold for every request that changes the saved data, including any that's added later.
- Nobody who is on record as having seen a layout has a call in that search, whether from before they looked or after.
- A layout never changes. Nor do the boxes, the odds or the standard, once a search is drawn.
- Only a dog's handler makes its call, while the search is running. A call or a mark is never changed or removed, and a dog with a call or a no call stays in the session under its name.
- When a running search is finished, each entered dog has either a call or a mark, unless its handler saw the layout. While it runs, no dog is entered, and no handler withdraws a dog that should run.
- Only a session's instructor draws, changes the helper, marks dogs and closes it, and its searches, calls and marks then stay as they are. An instructor who has seen a layout can't finish its search before the boxes are ready.
- A course's sessions have one instructor and one standard. A course only gains a session as that's planned, and only loses its latest, if that's deleted before any draw.
- A draw saves the layout that one random number gives, and a call or a mark is saved as it was given.
- A valid request to enter a dog, change the helper, look for the first time, call or finish is never refused. An instructor who is in their session and has seen a layout can always end its search with nobody's help.
- Only an admin disables or enables an account.

**Secrets are kept.**
- While a session is open, nothing that a person can ask about dogs, sessions, searches, courses or reports depends on a layout that they haven't looked at, or on what someone else called. Nor does the reply when they change the helper, look, say that the boxes are ready, call, finish, close or edit a dog. This doesn't hide who has made a call, or the marks, from the people in the session.
- Someone who isn't in a session is refused whatever they ask about it. A course tells a person only of the layouts, calls and marks of closed sessions that they're in.

**Results are worked out correctly.**
- Everyone in a closed session gets its report. That has each layout and who saw it, and each entered dog once, with all its calls and marks. A handler's "So far" is sent each dog's part by the same rule.
- In a session, a course or its own record, a dog passes just when its saved calls meet the standard on both kinds of search, with each no call counted as wrong. A course counts each call in its closed sessions once.
- A dog that always alerts, or never does, can't pass. One that passes with a no call would have passed with any call in its place.
- A dog's record goes only to its owner, and has every closed session that it was entered in, and their courses.
- A dog favors a box if it made five or more calls, all on that box, and at least two were false. Otherwise, it's never found to favor a box where it had fewer than three false alerts.

The proofs stop at what the server's functions return, and say nothing of a request that panics. They take Stet's store, sign-in and random numbers on trust. Data from another release is only tested for the rules in src/invariants.stet, as the server starts. The proofs of secrecy cover just the requests that src/secrecy.stet lists. They don't cover how long a reply takes, or the random number on its way to the store.

## What's only tested
- Everything on the page is only tested. That includes its totals and scores, the names of dogs that share one, the advice on how many searches to run, and fitting a phone.
- The odds of a draw are tested, by trying every possible number with every plan.
- Spotting any other habit, or lingering odor, is tested. So is the choice between "Not yet" and "Too few searches".
- The other requests are tested to accept what's valid, to give no secret away, and to keep one class out of another's business. That includes needing the class code to join, keeping an instructor in their session, and showing a helper the saved layout.
- Requests that race each other, arrive late, lose their reply or meet a crash are tested, and so is data from before the app had marks.

That only an instructor can set someone else's name is checked on every change, and isn't proved.

## What the app trusts
- It trusts the instructor's marks, even after they've seen the layout and even for their own dog. So one who can't drop a search can still start it and excuse the dogs. The report shows how often each dog was excused.
- Until a dog has a call or a no call, the instructor can keep it out of a search by removing its handler, and that isn't counted.
- It trusts a helper not to tell, since an instructor who was told a layout could drop its search.
- It trusts a helper who takes over. If their dog has yet to run, they can look in place of calling, and it then sits out with no mark. That's counted beside its verdict, and doesn't change it.
- It trusts the names that people give themselves and their dogs. It can't tell if someone peeks at the boxes, shares a screen or uses a second account, or if the helper sets the wrong box.
- Whoever runs the server can read its data.

## Working on it
The server is in src/, the page is in site/, and the rules of the sport are in share/. AGENTS.md says where to find things. A change has to pass these, and the tests of layout need Chromium:

    stet prove --thorough
    stet test --thorough --scripts

The page uses Stet's look, data table, dialogs, toasts, avatars and icons. It leaves out the combobox and menus, since a plain select is enough to pick a helper from one class, and tabs, so that a report reads and prints as one page. A course's report has a card for each dog and no table, since each has its own chart and list of sessions. Stet has no part for charts, so those are drawn by hand.

## Putting it online
Stet's pages are experimental, and `stet doc KNOWN.pages` lists their known bugs.

For a hosting service, run `stet release --verify --target x86_64-linux-gnu` and then `stet deploy docker`, which adds a Dockerfile and out/backup. Ship everything in out/, and give it these settings. `stet doc DEPLOY BACKUPS` has the rest.
- HOST=0.0.0.0 serves other machines, and PORT is 8080 by default. HOSTS lists the names that people call it by, separated by commas, such as notes.example.com or a router's nas.lan or nas.fritz.box. The server refuses any other, apart from an address or a local name such as localhost.
- STET_BEHIND_PROXY=https says that a proxy in front of it handles TLS. With no proxy, as on a local network, set it to `none`. Passwords and cookies then travel unencrypted.
- DATA is the folder that it saves in, which has to be on a disk that lasts. After the first start, set DATA_THERE=1, so that it won't start empty if that disk is missing. Back it up with `out/backup --from FOLDER --to NEW_FOLDER`, and never with cp.
- ADMIN_EMAIL and ADMIN_PASSWORD add an admin. Use an address that's yours, since its mail can reset the password. If no admin can sign in, a new address adds another.
- SMTP is the mail relay's HOST:PORT, and SMTP_LOGIN is user:password@HOST if it needs a login. MAIL_FROM is the sender's address, and SITE_URL is where a mail's links lead.
