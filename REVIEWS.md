# Reviews

## 2027-01-09, at 2b4a901
One small bug, in a label. I found no wrong score, leak, panic or lost data.

### What I tried
- About 50,000 random requests to the built server, from six people in 16 courses, with a `kill -9` in each course and four requests at once for each next session. Who was refused, each session's report and each course's verdicts matched a separate model.
- The page in Chromium and in scenes: double taps, dialogs left open while the class moved on, a helper's list that changed under the instructor, a restart mid-search, lost replies, two tabs changing one title, and far-apart time zones.
- Odd text and dates: emoji, markup, right-to-left and padded names, titles of Unicode spaces and of 80 and 81 characters, and the year 275760.
- A course of 12 sessions, with 60 searches each and 72 dogs. Its report took 0.14 s on the server, and the page's totals matched my own count.
- The two cut-offs, against exact fractions. A favored box was always right, in up to 15 false alerts of each kind. The Close warning differs only at a chance of about exactly half, after 55 searches or more.

### Bugs
1. **"So far" says "Didn't run" for a search that the dog wasn't entered in.** No score is affected.
   - Input: search 1 runs, Ann calls for Juniper, and it's finished. Bo then enters Moss, and opens the session.
   - Right answer: "Moss: Not entered". NOTES.md, under Marks, keeps "Didn't run" for a search that was finished before its boxes were ready or before there were marks, and says that it's told apart from "Not entered".
   - What it did: Bo's "So far" says "Moss: Didn't run". After the close, the report says "Not entered: Moss" of the same search.

### For the owner to decide
1. **Should a helper who takes over get to choose whether their dog's search counts?** Until the finish, they can call if the dog was sure, or look if it wasn't. Looking makes it "Sat out", even if the instructor has already picked No call in the Finish dialog. A handler can do this only when they're handed a search, but an instructor can hand any search to themselves. Ines called for Rex in 6 searches of 16, and in the other ten took over, looked and handed it back. Rex got Passed, with 100%, 0 no calls and 0 excused. Only the list of searches shows the ten. She could have excused him anyway, but that's counted beside the verdict. Sit-outs could be counted there too.
2. **Should a helper who takes over be told to "Take away any earlier scent"?** With the dogs running and the scent already in box 4, the new helper gets the words for setting a fresh row. One who takes them literally could empty the box, and the app can't tell.
3. **Should two dogs with one name be told apart?** Ann and Bo each entered a Bella. The advice on closing lists "Bella ran 1" twice, and the report's list of searches says "Sat out: Bella", with no handler. The Finish dialog, the table and the cards do name the handler.
4. **Should "The boxes aren't ready, so no dog will run it, and it counts against nobody" go away once they are?** I left that dialog open while the helper started the search and both dogs called. It said the same, "Finish it" was taken, and both calls counted. If a dog is still due, the finish is refused.
5. **The open question in NOTES.md stands.** Someone who has called is refused as helper, as it says, so a search in which everyone else has called can't be handed over.

## 2027-01-09, a second review, at 75706ea
I found no new bug. The code hasn't changed since the review above, so its bug and its questions stand.

### What I tried
- Accounts: inviting someone who has joined or who outranks the inviter, joining with an invited or a taken address, an expired invitation, a demoted or disabled instructor, and ADMIN_EMAIL set to a member's address. Two admins demoted each other at once 200 times, and one was always left.
- The built server's data: written by the first version (cbeba3e), killed mid-search and upgraded; an older version and a second server started on it; a journal that was cut short, emptied, removed or had one bit changed; and writes that began to fail mid-class. It kept every call that it had accepted, or refused to start. The exception was a journal whose end I cut off after a kill, where it started and warned of the loss.
- 2,400 real draws over 20 restarts. They fitted the odds, and no two sessions began alike. In a class of 80 who signed up from one address and ran 60 searches, the class list and the searches each took about 1 ms to fetch.
- A shared phone, in Chromium: the helper uncovers the layout and signs out, and a handler presses Back and signs in. Nothing of the layout was shown or left in storage.
- The page: a call made offline or from a screen that was a search behind, a helper's phone that slept or lost its signal, a tap just as "Lock in" moved under the finger, a second join link in one tab, bad addresses and numbers, being removed and rejoining, 20 dogs on My dogs, and a tab left open for two days.
- The report: sorted, printed on A4, in dark mode, with 8 boxes on a screen 320 pixels wide, and in German, Persian, Thai and Arabic browsers.
- Not tried: a backup and a restore, since `stet deploy docker` needs a tool that this copy of Stet lacks.

### For the owner to decide
NOTES.md allows the first three.
1. **Should someone be able to close a session whose instructor has gone?** After two searches, an admin disabled Ines, which took one press with no warning about her open session. The handlers still saw "Waiting for ines to draw search 3", and couldn't leave. The admin joined by the code, and was refused the close. So the class never gets its results unless Ines comes back.
2. **Should an instructor who has looked be able to drop a search?** It lets them choose the layouts that are run, which rule 3 is there to stop. Ines helped with ten searches, and dropped the four whose scent wasn't in box 2. Both dogs passed with "Followed the scent, with no sign of a habit", though neither had been tried on any other box. Only the list of searches shows it, as "No dog ran it · seen by ines".
3. **Should an instructor be able to get rid of a stranger who has made a call?** Eve joined with the code, entered a dog and called once. She couldn't be removed, even after an admin disabled her. Her dog was due in the next search, and that couldn't be finished without a mark for it. She was then carried into the course's next session, where she can be removed.
4. **Should an instructor be told that an account is disabled?** In that next session, the page suggested Eve as the helper, the draw was taken, and the page waited for her to look. Neither the class list nor an instructor's People screen says that she can't sign in.
5. **Should someone whose invitation has expired be able to join like anyone else?** Eight days after Ann was invited, her link was refused, "Get a new link" sent no mail, and "Create an account" told her to ask to be invited again. Had nobody invited her, she could have joined by herself.
6. **Should a report's table print every dog?** With 60 dogs, its print view has only the 25 rows that are on the screen.
