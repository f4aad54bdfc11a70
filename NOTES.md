# Notes

## Open questions
None.

## Rules that always hold
1. Whoever saw a search's layout never handles a dog in it, either before they look or after.
2. Until a session is closed, a layout is shown only to a helper of that search who asked to see it.
   That goes for the instructor and for admins too.
3. The app draws each layout, and nobody can choose it or change it.
4. A call is final, and so is a no call. Nobody can change or remove one, take its dog out of the
   session, or rename its dog. An excuse can't be changed or removed either.
5. Only a dog's own handler makes its call, once in each search, while that search is running.
6. Until a session is closed, nobody sees another handler's call, or learns whether a call was right.
   Marking tells nobody anything about a layout or a call.
7. A dog passes just when it meets the standard on both the scented searches and the empty ones, with
   every no call counted as wrong.
8. The row of boxes, the odds and the standard can't change once a search has been drawn.
9. Only an instructor plans a session, and only its own instructor runs it and closes it.
10. A closed session stays closed, and its searches, calls and marks stay as they were.
11. Only the people in a session can see it.
12. A session has one search at a time, and can't be closed until that's finished.
13. A call is saved as its handler gave it, and is an all clear or a box in the row.
14. A closed session's report has every call and no call, each beside its own search's layout.
15. A dog is **due** in a running search if it's entered and its handler hasn't seen the layout. When
    a running search is finished, each due dog has exactly one of a call, an excuse or a no call.
16. Only a session's instructor gives a mark, and only to a due dog, as they finish that search.
17. While a dog is due, its handler can't withdraw it or leave.
18. Only an admin disables or enables an account.
19. No dog is entered while a search is running.
20. A dog passes a course just when all its calls and no calls in the course's closed sessions, each
    counted once, meet the standard on both kinds of search.
21. A course tells nobody anything about the layouts, calls or marks of a session that they aren't
    in, and gives away no layout or call of an open one.
22. All of a course's sessions have the same instructor, boxes, odds and standard, and only the latest
    can be open.
23. A course has 2 to 12 sessions, and a session is in one course at most. A session only leaves by
    being deleted, or by being the last one left, which ends the course.
24. A search has one helper at a time. Only its session's instructor changes them, and only before
    it's finished.
25. Changing the helper never changes the layout, or stops a running search.
26. Only a course's instructor changes its title, and that changes nothing else about it.
27. An instructor who has seen a layout can't finish its search before the boxes are ready, whoever is
    the helper. They can always bring that search to an end without anyone else.
28. "So far" and the report say the same of a dog's part in each finished search.
29. Someone who has made a call in a search can't take over as its helper.

## Who may do what
- **Anyone with an account** keeps a list of their dogs, and joins a session with its class code.
- **A handler** is anyone in a session who has entered a dog. They record that dog's calls.
- **A helper** is whoever the instructor picks for one search. They look at its layout, set out the
  boxes, say when those are ready, and put the row straight after each dog.
- **An instructor** invites people and plans sessions. In their own, they draw and finish searches,
  mark dogs, pick helpers, remove people, close the session and plan the next. They may help or
  handle too, under the same rules as anyone else. They may mark dogs after seeing the layout, and
  may mark their own, but can't drop a search whose layout they've seen.
- **An admin** is an instructor who also gives out roles, disables and enables accounts, and can
  delete an invitation that has been disabled. They see no more of a session than others do.

## Changing the helper
- The instructor can pick another helper until the search is finished, any number of times. If it's
  running, handlers go on calling, and nobody says again that the boxes are ready.
- Until the new helper has looked, the class is told who has taken over, and their dogs are still
  due. Once they have, their dogs sit out, even if they're replaced in turn.
- Someone who has made a call in the search, for any of their dogs, isn't offered and is refused. So
  if everyone else has called, there's nobody to hand it to.
- A new helper may still call before they look. They then can't look, and the class is told that the
  search needs another helper.
- While a search is running, the words under the layout tell any helper that the row is already set,
  and to keep it as shown. Only before the boxes are ready are they told to take away earlier scent.
- The earlier helper loses the panel, and can leave under the usual rules.
- "So far" names a search's last helper, even one who never looked. The report lists everyone who saw
  its layout, once each, in the order that they looked.

## Marks
- A finish that leaves a due dog with no call and no mark is refused, and names it. A mark for any
  other dog is ignored, so a call that's saved first stands. Finishing a search again changes nothing.
- An excused search doesn't count. A no call is a search of its layout's kind that the dog got wrong,
  so it also counts toward the least number of that kind. It's neither a miss nor a false alert.
- A search that's finished before its boxes are ready has no marks, and counts against nobody. Nor
  does a missing call in a search that was finished before the app had marks. Both show as "Didn't
  run", which is told apart from "Excused", "No call", "Sat out" and "Not entered".
- A handler sees their own dog's mark at once, and the class sees every mark at the close. Before
  then, the instructor sees how many no calls each dog has. That number is no secret from the class.
- A dog that has only been excused can be withdrawn, which takes it out of the report. Its excuses
  come back if it's entered again.
- The instructor may remove a handler whose dog is due. The dog is then no longer entered, so it gets
  no mark, and if it's entered again later, the report says "Not entered" for that search.
- The searches in which a dog sat out are counted wherever its excuses are, and don't affect its
  verdict. That's each one whose layout its handler saw, even if it was then dropped, or the dog was
  only entered later.
- A dog's card leaves out a count that's zero, of no calls, excuses or searches that it sat out.

## Courses
- Only a closed session can be followed, by its own instructor, who must still have the role. In a
  course, it has to be the latest. The first time, they give the course a title.
- The course's instructor can change its title from its report at any time, even if they've lost the
  role. It has 1 to 80 characters, and can't be blank.
- The next session has its own title, date, place and class code. Its date needn't be after the last
  one's. It takes the boxes, the odds and the standard, which can't be edited even before a draw.
- Everyone who was in the last session is in the next, in the same order, with no dog entered.
- Anyone in one of a course's sessions can open its report, which lists just the sessions that
  they're in, in the order planned.
- The report judges each dog as if the course's closed sessions were one, by the same verdicts and
  habit rules, so a later session can undo a pass. An open session adds nothing, and nor do the
  excuses of a dog that was withdrawn. The warning about lingering odor stays with each session.
- A person sees a dog only if they're in every closed session of the course that it was entered in,
  and the totals cover only those dogs. So a dog can go from their report when a session closes.
- A dog's record has each course in which it was entered in a closed session, above the sessions.
- The advice on closing also gives each dog's chance of having had enough of both kinds over the
  course. Closed sessions count as they really were, and the open one by the odds alone. It says 100%
  only if the closed ones were enough. The Close dialog warns only of the session's dogs whose chance
  over the course is under half.

## Other rules
- The dogs share a search: one layout is drawn, and each runs it in turn.
- Each search is drawn afresh, so a session isn't sure to have empty ones. With a fixed number of
  them, someone who had seen the earlier layouts could work out the last. The instructor is shown the
  chance that each dog has had enough of both kinds.
- An alert on the wrong box of a scented search is one false alert, and not a miss too. It counts
  against the dog on the scented searches.
- A search can't be struck out. If the helper makes a mistake, the instructor finishes it, excusing
  the dogs that haven't run, and draws another. Any calls in it stand.
- An instructor who hasn't seen a layout may drop its search, even if the helper has. One who has seen
  it is told why they can't when they press Finish, and that they can start it and excuse the dogs.
- A dog favors a box if at least three of its false alerts were there, and the chance that luck would
  put that many on that box, times the number of boxes, is at most one in ten. Finds don't count, so
  following the scent is never taken for a habit. The class as a whole is judged in the same way, if
  two or more dogs each had a false alert there.
- A dog also favors a box if it made at least five calls, all were alerts on that box, and at least
  two were false. That doesn't apply to the class.
- A dog that never gave an all clear, in two or more empty searches, is said to alert every time. One
  that gave nothing else, in three or more scented ones, is said never to alert.
- Habits are judged on calls alone. They're reported beside the verdict, and don't change it.
- A share is never rounded up to meet the standard, so two out of three doesn't meet 67%.
- A dog that had too few searches of either kind gets "Too few searches", which isn't a pass. If it
  had enough of the other kind and fell short on those, it gets "Not yet".
- People can join until the session is closed, whatever its date. They can enter dogs between searches
  and while the boxes are being set. While a search is running, the page tells them to wait.
- A session can't be given a date that has passed, allowing a day for time zones.
- Anyone with the code can join and enter dogs, with no approval from the instructor.
- Someone whose dog has a call or a no call, or who is helping with the present search, can't leave
  or be removed. Someone who was removed can join again, unless the instructor changes the class code.
- A session can be deleted until its first search is drawn, and a dog until it's entered in a session.
- A dog can be renamed until its first call or no call, and its breed can be changed at any time.
  One person's dogs need different names.
- Dogs entered in one session that share a name, whatever its capitals, are each shown as "Bella (Ann)"
  wherever the class's dogs are named without their handlers. A row, a card or a page that gives the
  handler keeps the plain name, and so does what a handler is shown of just their own dogs. Nothing
  more is done if the handlers share a name too.
- A person can take any name at any time, and old reports show the one that they have now.
- An instructor who loses the role can still finish the sessions that they planned. Nobody can take
  a session over, so one whose instructor is disabled stays open until they're enabled again.
- A row has 3 to 8 boxes, a session has up to 60 searches, and a person has up to 20 dogs.
