# Reviews

## 2027-01-09, at 2b4a901
One small bug, in a label. I found no wrong score, leak, panic or lost data.

### What I tried
- About 50,000 random requests to the built server, from six people in 16 courses, with a `kill -9` in each course and four requests at once for each next session. Who was refused, each session's report and each course's verdicts matched a separate model.
- The page in Chromium and in scenes: double taps, dialogs left open while the class moved on, a helper's list that changed under the instructor, a restart mid-search, lost replies, two tabs changing one title, and far-apart time zones.
- Odd text and dates: emoji, markup, right-to-left and padded names, titles of Unicode spaces and of 80 and 81 characters, and the year 275760.
- A course of 12 sessions, with 60 searches each and 72 dogs. Its report took 0.14 s on the server, and the page's totals matched my own count.
- The two cut-offs, against exact fractions. A favored box was always right, in up to 15 false alerts of each kind. The Close warning differs only at a chance of about exactly half, after 55 searches or more.

### Bugs
1. **"So far" says "Didn't run" for a search that the dog wasn't entered in.** No score is affected.
   - Input: search 1 runs, Ann calls for Juniper, and it's finished. Bo then enters Moss, and opens the session.
   - Right answer: "Moss: Not entered". NOTES.md, under Marks, keeps "Didn't run" for a search that was finished before its boxes were ready or before there were marks, and says that it's told apart from "Not entered".
   - What it did: Bo's "So far" says "Moss: Didn't run". After the close, the report says "Not entered: Moss" of the same search.

### For the owner to decide
1. **Should a helper who takes over get to choose whether their dog's search counts?** Until the finish, they can call if the dog was sure, or look if it wasn't. Looking makes it "Sat out", even if the instructor has already picked No call in the Finish dialog. A handler can do this only when they're handed a search, but an instructor can hand any search to themselves. Ines called for Rex in 6 searches of 16, and in the other ten took over, looked and handed it back. Rex got Passed, with 100%, 0 no calls and 0 excused. Only the list of searches shows the ten. She could have excused him anyway, but that's counted beside the verdict. Sit-outs could be counted there too.
2. **Should a helper who takes over be told to "Take away any earlier scent"?** With the dogs running and the scent already in box 4, the new helper gets the words for setting a fresh row. One who takes them literally could empty the box, and the app can't tell.
3. **Should two dogs with one name be told apart?** Ann and Bo each entered a Bella. The advice on closing lists "Bella ran 1" twice, and the report's list of searches says "Sat out: Bella", with no handler. The Finish dialog, the table and the cards do name the handler.
4. **Should "The boxes aren't ready, so no dog will run it, and it counts against nobody" go away once they are?** I left that dialog open while the helper started the search and both dogs called. It said the same, "Finish it" was taken, and both calls counted. If a dog is still due, the finish is refused.
5. **The open question in NOTES.md stands.** Someone who has called is refused as helper, as it says, so a search in which everyone else has called can't be handed over.
