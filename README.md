# Scent Trials

Double blind box searches for a dog class. A handler who knows where the scent is can cue their dog without meaning to, so here the app draws each hiding place, and only a helper sees it.

1. An **instructor** plans a session, sets its standard, and gives the class its code.
2. For each search they pick a **helper**. The app draws one box, or none, and the helper sets out the row. If they're called away, even while the dogs are running, anyone who hasn't made a call in that search can take over.
3. Each **handler** runs their dog, and locks in a box or an all clear. The helper's own dogs sit out.
4. The instructor finishes the search, and marks each dog that was due in it and has no call. **Excused** doesn't count, and **No call** counts as wrong.
5. The instructor closes the session. Everyone in it then sees the finds, misses, false alerts and marks, how often each dog sat out, who passed, and whether a dog favors a box.
6. One meeting is seldom enough to judge a dog, so the instructor can plan the next, with the same people and standard. Up to 12 make a **course**, whose report judges each dog as if the closed ones were one session.

Each person uses their own phone, and the pages follow the class as it goes. NOTES.md has the rules, and what was decided where SPEC.md is silent.

## Starting it
    ADMIN_EMAIL=you@example.com ADMIN_PASSWORD=a-long-password stet run --watch

Open http://127.0.0.1:8081 and sign in as that admin, who can plan sessions and make others instructors under People. The server also starts with no settings, but then has no instructor. Anyone can create an account, with a code that's mailed to them, which `stet run` prints. That and the tests need Node 22.15 or later, and the tests of layout need Chromium.

    stet prove --thorough
    stet test --thorough --scripts
    stet accept    # after a change to the saved types

## What's proved
A dog is *due* in a running search if it's entered and its handler hasn't seen the layout.

**The saved data.** These hold for every mutation, including any that's added later. Each change is also checked against them before it's saved.
- Nobody who is on record as having seen a search's layout has a call in it, whether made before they looked or after, and that record is never erased.
- Nobody who is on record as having seen a layout finishes its search before the boxes are ready.
- A search has one helper. Only the session's instructor changes them, and only before it's finished. That changes nothing else about the search.
- A call is made by the dog's handler while the search is running. It's never changed or removed, and its dog stays in the session and keeps its name.
- When a running search is finished, each dog that's due in it has either a call or a mark, and never both. A handler can't take a due dog out beforehand, though the instructor can remove someone else's.
- No dog is entered while a search is running.
- Only the session's instructor gives a mark, to a due dog, as they finish the search. It's never changed or removed, and a dog with a no call stays in the session and keeps its name.
- A layout is added just when its search is, by the instructor, while the session is open. It never changes. Nor do the boxes, the odds or the standard, once a search is drawn.
- A layout or a call never names a box that isn't in the row.
- A session's searches are numbered from 1 with no gaps. Only the latest can be under way, and none is once the session is closed.
- Only its instructor plans, draws for or closes a session. Once it's closed, its searches, calls and marks stay as they are.
- A course's sessions have the same instructor, boxes, odds and standard, and only the latest can be open. It lists 2 to 12, once each, and the store's index keeps a session out of a second course.
- A course only gains a session at its end, as that's planned, and only loses its latest, as that's deleted. It ends if just one is left. Only its instructor changes its title, and its list of sessions stays the same when they do.
- Nobody is put in a session by someone else, unless it's just being planned and they were in the one that it follows.

**Planning, entering, drawing, helping, calling and marking.**
- Everyone who was in a session is in the next when that's planned.
- Changing a course's title changes nothing else that the app has saved.
- A dog is entered just when its owner asks, they're in the open session, and no search is running.
- A draw takes one random number, and saves the layout that this gives under the session's plan. The odds are only tested, by trying every possible number with every plan.
- A change of helper is taken just when the open session's instructor asks, the search is drawn and isn't finished, and the new helper is in the session and has no call in that search. Nothing else changes, so the layout stays and a running search goes on.
- Someone who hasn't seen a layout can look just when they're its helper, in the open session, the search isn't finished, and they have no call in it.
- A call is taken just when the dog's handler is in the open session, the search is running, they haven't seen its layout, the dog has no call in it yet, and any box is in the row. It's saved as they gave it.
- A finish is taken just when the open session's instructor asks, the search has been drawn, they give a mark for each due dog that has no call, and either they haven't seen its layout or its boxes are no longer being set. Those marks are saved as they gave them.
- An instructor who is in their open session and has seen a layout can always end its search by themselves: by taking over as helper, saying that the boxes are ready and excusing the dogs, or just the last if it's running.

**Accounts.** Only an admin can disable or enable an account. The compiler checks that just one mutation does either.

**Secrets.** Someone in a session may know a layout if they're on record as having seen it, and a call if it's their own. Once it's closed, they may know them all. These proofs don't hide who has made a call, or a session's marks from the people in it.
- They can open just those. That a helper is then shown the saved layout, and a handler their own saved call, is only tested while the session is open.
- No reply or refusal from a query about dogs, sessions, searches, courses or reports depends on any other layout or call. Nor does one from changing the helper, looking, saying that the boxes are ready, calling, finishing with any marks, closing or editing a dog.
- Someone who isn't in a session is refused every query about it, and it isn't in their list. That it takes the class code to join is only tested.
- A course's report, and a dog's record of its courses, use layouts, calls and marks only from closed sessions that the person is in. They don't even tell whether a call was made in any other.
- The compiler checks that only two functions open a saved layout or call, that they're only reached through seven of those queries, and that no index holds one. It also checks that only the draw, the call and the rules make one, since `==` would confirm a guess. It can't stop code from comparing two saved ones with each other.

The proofs of secrecy cover the exports that src/secrecy.stet lists, and not one that's added later. They don't cover how long a reply takes, or the roll on its way from the die to the store.

**Results.**
- Everyone in a closed session gets its report. That has each search's saved layout and who saw it, and each entered dog once, with every one of its saved calls and marks beside that search's layout.
- For "So far", a handler is sent each of their entered dogs' parts in every finished search, by the same rule as the report: its call, its mark, "Sat out", "Not entered" or "Didn't run". That the two pages then say the same is only tested, on generated sessions.
- In the report, on a dog's own page and in its record, a dog passes just when those calls meet the session's standard on both kinds of search, with every no call counted as wrong. A dog that passes with a no call would have passed with any call in its place. One that always alerts, or never does, can't pass. Whether a dog that doesn't pass is told "Not yet" or "Too few searches" is only tested.
- A dog's record goes only to its owner. It has every closed session that the dog was entered in and no open one, and its scores are counted from the saved calls and no calls.
- A course's report goes to just the people in its sessions, and lists just the sessions that they're in, in order. It has a dog, once, just when that was entered in a closed session and the person is in every closed one that it was entered in.
- In that report and in its record, a dog passes a course just when all its saved calls and no calls in the course's closed sessions, each counted once, meet the standard on both kinds of search. The report has those calls session by session. The record goes only to the owner, has every course in which the dog was entered in a closed session, and counts its scores from the same calls.
- A dog favors a box if it made five calls or more, all were alerts there, and at least two were false. Otherwise, it's never said to favor a box where it had fewer than three false alerts. Spotting any other favorite, and showing one, is only tested.

The proofs stop at what the server's functions return, and say nothing of a request that panics. They take Stet's store, its sign-in and its random numbers on trust. When the server starts, it tests data from another release only for the rules in src/invariants.stet. Those are the ones that the proofs of secrecy and results rest on.

## What's only checked as it runs
- That only an instructor can set someone else's name. A change that breaks this isn't saved.

## What's only tested
- That the other mutations, the account queries and the server around them give no layout or call away. src/secrecy.tests plays each of five scenes twice, changing only the secret, and compares what every route sends to those who may not know it. Two stop during the first search. Two go on past a finished one, with earlier helpers, a helper who was replaced before looking, one who takes over while the dogs are running, someone who left and came back, and a dog that has a closed session of the same course in its record. The fifth hides a course's closed session from someone who came before it, and someone who came after.
- That one class can't change another's sessions in any way that the rules above leave open, or see its dogs.
- That the mutations other than an entry, a change of helper, a first look, a call and a finish accept a valid request, and that a course's title is saved as it was typed.
- That a handler who can't take their dog out can't leave either, and that an instructor can't delete a disabled invitation.
- That data from before there were marks keeps its results and counts in a course, and that a search which was running then needs them.
- That a closed session keeps its verdicts, though it has searches that its instructor looked at and dropped.
- That an instructor is in all their sessions, and an owner in all their dog's, so that a course shows them those dogs.
- The habits, the advice on how many searches to run in a session or a course, the warning at the close, and everything on the page. That includes the page's totals of finds, misses, false alerts and marks, which are compared with a class that was worked out by hand.
- That a dog's row and its card account for each search that it ran, was marked in or sat out. That's tried on generated sessions.
- That dogs which share a name are told apart, on the screens of a session and in a refused finish.
- That the screens of a session and a course fit a phone, however long the names are.
- Calls that race each other, the finish or the close, arrive late, lose their reply or meet a crash. Also an entry that races a search's start or finish, a new helper's look that races their own call, an instructor's look that races their own finish, and two requests to plan the same next session.

An instructor who has seen a layout can't drop its search, but can start it and excuse the dogs. The app still trusts those excuses, like any mark, even if the dog is their own, and the report shows how often each dog was excused. It also trusts a helper not to tell, since an instructor who was told a layout could drop its search. Until a dog has a call or a no call, the instructor can take it out of a search by removing its handler, which isn't counted. A helper who takes over is trusted too: if their dog is still due, they can look in place of calling, and it then sits out with no mark. That's counted beside its verdict, and doesn't change it. The app also trusts the names that people give themselves and their dogs. It can't tell if someone peeks at the boxes, shares a screen or uses a second account, or if the helper sets the wrong box. Whoever runs the server can read its data.

## The code
- share/ has the rules of the sport as plain functions: the draw, the scoring and the habits.
- src/ is the server. Start with state.stet for the data, rules.stet and invariants.stet for what every change has to keep, and access.stet for who may see and do what. saved.stet and secrecy.stet are only for proofs.
- site/ is the page, which starts in site/src/app.stet.
- Instructors can see everyone's email address, and invite members. Admins give roles, disable and enable accounts, and can demote or disable each other.

The page uses Stet's look, data table, dialogs, toasts, avatars and icons. It leaves out the combobox and menus, since a plain select is enough to pick a helper from one class, and tabs, so that a report reads and prints as one page. A course's report has a card for each dog and no table, since each has its own chart and list of sessions. Stet has no part for charts, so those are drawn by hand.

## Putting it online
Stet's pages are experimental, and `stet doc KNOWN.pages` lists their known bugs.

For a hosting service, run `stet release --verify --target x86_64-linux-gnu` and then `stet deploy docker`, which adds a Dockerfile and out/backup. Ship everything in out/, and give it these settings. `stet doc DEPLOY BACKUPS` has the rest.
- HOST=0.0.0.0 serves other machines, and PORT is 8080 by default. HOSTS lists the names that people call it by, separated by commas, such as notes.example.com or a router's nas.lan or nas.fritz.box. The server refuses any other, apart from an address or a local name such as localhost.
- STET_BEHIND_PROXY=https says that a proxy in front of it handles TLS. With no proxy, as on a local network, set it to `none`. Passwords and cookies then travel unencrypted.
- DATA is the folder that it saves in, which has to be on a disk that lasts. After the first start, set DATA_THERE=1, so that it won't start empty if that disk is missing. Back it up with `out/backup --from FOLDER --to NEW_FOLDER`, and never with cp.
- ADMIN_EMAIL and ADMIN_PASSWORD add an admin. Use an address that's yours, since its mail can reset the password. If no admin can sign in, a new address adds another.
- SMTP is the mail relay's HOST:PORT, and SMTP_LOGIN is user:password@HOST if it needs a login. MAIL_FROM is the sender's address, and SITE_URL is where a mail's links lead.
