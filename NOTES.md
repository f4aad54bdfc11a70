# Notes

## Open questions
The brief leaves these open. Each says what the app does today.

- **Do the dogs share a search?** Yes. One layout is drawn, and each dog runs it in turn. So a
  helper's own dogs sit that search out, and the class can take turns at helping.
- **Should a session be sure to have some empty searches?** It isn't. With a fixed number of them,
  someone who had seen the earlier layouts could work out the last. Each is drawn afresh instead,
  and the instructor is shown the chance that enough of both kinds have come up.
- **Does a search that a dog didn't run count against it?** No, since dogs arrive late and need
  rests. The report shows which ones it didn't run, and the standard has a least number of each kind.
  But a handler can keep quiet whenever their dog is unsure, so one that ran 6 of 16 can pass with
  100%. The instructor could instead have to excuse each search that a dog misses.
- **What is an alert on the wrong box of a scented search?** One false alert, and not a miss too.
  It counts against the dog on the scented searches.
- **Can a search be struck out if the helper made a mistake?** Not once a dog has a call in it,
  since that would undo the call. Before then, the instructor finishes it and draws another.
- **Who is "everyone" when a session closes?** Everyone in that session, and nobody else.
- **May an instructor who has seen a layout drop its search?** Yes. So one who helps can keep drawing
  until they like the layout, or end a search before a dog has run it. The report shows each such
  search and who saw it. Instructors could instead be barred from helping.
- **Should a dog that goes to one box every time always be said to favor it?** It isn't, since only
  false alerts count. With three boxes and six searches, it's missed a quarter of the time or more.
  With the usual plan it's hardly ever missed. Every alert could count instead.
- **May a dog be renamed once it has a call?** No, even to mend a slip, since swapping two names
  would move a pass. Each report could instead keep the name that the dog ran under.
- **May a person take any name, at any time?** Yes, and old reports show it. So a helper who takes a
  handler's name makes it look as if that handler saw the layout. Reports could keep the old name.
- **Should the instructor approve who takes part?** They don't. Anyone with the code can enter dogs,
  or one dog under two names to get two calls. Once they've made a call, they can't be removed.
- **Should one instructor be able to disable another's handlers?** They can, even during a session.
  It could be left to admins.

## Rules that always hold
1. Whoever saw a search's layout never handles a dog in it.
2. Until a session is closed, a layout is shown only to a helper of that search who asked to see it.
   That goes for the instructor and for admins too.
3. The app draws each layout, and nobody can choose it or change it.
4. A call is final. Nobody can change or remove it, take its dog out of the session, or rename its dog.
5. Only a dog's own handler makes its call, once in each search, while that search is running.
6. Until a session is closed, nobody sees another handler's call, or learns whether a call was right.
7. A dog passes only by meeting the standard on both the scented searches and the empty ones.
8. The row of boxes, the odds and the standard can't change once a search has been drawn.
9. Only an instructor plans a session, and only its own instructor runs it and closes it.
10. A closed session stays closed, and its searches and calls stay as they were.
11. Only the people in a session can see it.
12. A session has one search at a time, and can't be closed until that's finished.
13. A call is saved as its handler gave it, and is an all clear or a box in the row.
14. A closed session's report has every call, each beside its own search's layout.

## Who may do what
- **Anyone with an account** keeps a list of their dogs, and joins a session with its class code.
- **A handler** is anyone in a session who has entered a dog. They record that dog's calls.
- **A helper** is whoever the instructor picks for one search. They look at its layout, set out the
  boxes, and say when those are ready.
- **An instructor** plans sessions. In their own, they draw and finish searches, pick helpers, remove
  people and close the session. They may help or handle too, under the same rules as anyone else.
- **An admin** is an instructor who also gives out roles, and sees no more of a session than others do.

## Other rules
- The instructor can pick another helper until the boxes are ready. If the first had looked, their
  dogs still sit out.
- A dog favors a box if at least three of its false alerts were there, and the chance that luck would
  put that many on that box, times the number of boxes, is at most one in ten. Finds don't count, so
  following the scent is never taken for a habit. The class as a whole is judged in the same way, if
  two or more dogs each had a false alert there.
- A dog that never gave an all clear, in two or more empty searches, is said to alert every time. One
  that gave nothing else, in three or more scented ones, is said never to alert.
- A habit is reported beside the verdict, and doesn't change it.
- A share is never rounded up to meet the standard, so two out of three doesn't meet 67%.
- A dog that ran too few searches of either kind gets "Too few searches", which isn't a pass. If it
  ran enough of the other kind and fell short on those, it gets "Not yet".
- People can join and enter dogs until the session is closed, whatever its date. A session can't be
  given a date that has passed, allowing a day for time zones.
- Someone who has made a call, or is helping with the present search, can't leave or be removed.
  Someone who was removed can join again, unless the instructor changes the class code.
- A session can be deleted until its first search is drawn, and a dog until it's entered in a session.
- A dog can be renamed until its first call, and its breed can be changed at any time. One person's
  dogs need different names.
- An instructor who loses the role can still finish the sessions that they planned. Nobody can take
  a session over, so one whose instructor is disabled stays open until they're enabled again.
- A row has 3 to 8 boxes, a session has up to 60 searches, and a person has up to 20 dogs.
