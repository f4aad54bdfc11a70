# Notes

## Rules that always hold
A dog is **due** in a running search if it's entered and its handler hasn't seen the layout.

1. Whoever saw a search's layout never handles a dog in it, either before they look or after.
2. Until a session is closed, a layout is shown only to a helper of that search who asked to see it,
   and nobody sees another handler's call or learns whether a call was right. That goes for the
   instructor and for admins too, and marking gives nothing away.
3. The app draws each layout, and nobody can choose it or change it. The row of boxes, the odds and
   the standard can't change once a search has been drawn.
4. Only a dog's own handler makes its call, once in each search, while that search is running. It's
   an all clear or a box in the row, and is saved as they gave it.
5. A call or a mark is final. A dog that has a call or a no call can't be renamed, or taken out of
   the session.
6. When a running search is finished, each due dog has exactly one of a call, an excuse or a no call.
   Only the instructor gives those marks, as they finish it, and only to due dogs. Until then, no
   dog is entered, and a due dog's handler can't withdraw it or leave.
7. A search has one helper at a time. Only the instructor changes them, only before it's finished,
   and never to someone who has made a call in it, for any of their dogs. That never changes the
   layout, or stops a running search.
8. An instructor who has seen a layout can't finish its search before the boxes are ready, whoever is
   the helper. They can always bring that search to an end without anyone else.
9. Only an instructor plans a session, and only its own instructor runs it and closes it. Only the
   people in a session can see it.
10. A session has one search at a time, and can't be closed until that's finished. It then stays
    closed, and its searches, calls and marks stay as they were.
11. A closed session's report has every call and no call, each beside its own search's layout. It
    says the same of a dog's part in each search as "So far" did.
12. A dog passes just when it meets the standard on both the scented searches and the empty ones, with
    every no call counted as wrong. A course judges it in that way on all its calls and no calls in
    the course's closed sessions, each counted once.
13. A course tells nobody anything about the layouts, calls or marks of a session that they aren't
    in, and gives away no layout or call of an open one.
14. A course has 2 to 12 sessions, with the same instructor, boxes, odds and standard, and only the
    latest can be open. A session is in one course at most, and only leaves by being deleted, or by
    being the last one left, which ends the course.
15. Only a course's instructor changes its title, and that changes nothing else about it.
16. Only an admin disables or enables an account.

## People and dogs
- Anyone with the class code can join and enter dogs, with no approval, until the session is closed,
  whatever its date. While a search is running, the page tells them to wait before entering a dog.
- An instructor may help or handle too, under the same rules as anyone else.
- Someone whose dog has a call or a no call, or who is helping with the present search, can't leave
  or be removed. Someone who was removed can join again, unless the instructor changes the class code.
- The instructor may remove a handler whose dog is due. That dog gets no mark, and if it's entered
  again later, the report says "Not entered" for that search.
- A dog that has only been excused can be withdrawn, which takes it out of the report and its
  excuses out of the course. They come back if it's entered again.
- A person has up to 20 dogs, which need different names. A dog's breed can be changed at any time,
  and it can be deleted until it's entered in a session.
- Dogs entered in one session that share a name, whatever its capitals, are each shown as "Bella (Ann)"
  wherever the class's dogs are named without their handlers. A row, a card or a page that gives the
  handler keeps the plain name, and so does what a handler is shown of just their own dogs. Nothing
  more is done if the handlers share a name too.
- A person can take any name at any time, and old reports show the one that they have now.
- An instructor who loses the role can still finish the sessions that they planned. Nobody can take
  a session over, so one whose instructor is disabled stays open until they're enabled again.
- Only an admin can delete an invitation that has been disabled.

## Sessions and searches
- A row has 3 to 8 boxes, and a session has up to 60 searches. It can be deleted until the first is
  drawn, and can't be given a date that has passed, allowing a day for time zones.
- Each search is drawn afresh, so a session isn't sure to have empty ones. With a fixed number of
  them, someone who had seen the earlier layouts could work out the last. The instructor is shown the
  chance that each dog has had enough of both kinds.
- A search can't be struck out. If the helper makes a mistake, the instructor finishes it, excusing
  the dogs that haven't run, and draws another. Any calls in it stand.
- An instructor who hasn't seen a layout may drop its search, by finishing it before the boxes are
  ready, even if the helper has looked. One who has seen it is told why they can't when they press
  Finish, and that they can start it and excuse the dogs.
- The helper can be changed any number of times, and the page offers just those who may take over, so
  there may be nobody. The earlier helper loses the panel.
- Until a new helper has looked, the class is told who has taken over, and their dogs are still due.
  If they call first, they can't look, and the class is told that the search needs another helper.
- While a search is running, the words under the layout tell any helper that the row is already set,
  and to keep it as shown. Only before the boxes are ready are they told to take away earlier scent.
- "So far" names a search's last helper, even one who never looked. The report lists everyone who saw
  its layout, once each, in the order that they looked.
- A finish that leaves a due dog with no call and no mark is refused, and names it. A mark for any
  other dog is ignored, so a call that's saved first stands. Finishing a search again changes nothing.
- A handler sees their own dog's mark at once, and the class sees every mark at the close. Before
  then, the instructor sees how many no calls each dog has. That number is no secret from the class.

## Scores and habits
- An alert on the wrong box of a scented search is one false alert, and not a miss too. It counts
  against the dog on the scented searches.
- A no call counts toward the least number of its layout's kind of search. It's neither a miss nor a
  false alert.
- A dropped search has no marks, and counts against nobody. Nor does a missing call in a search that
  was finished before the app had marks. Both show as "Didn't run", which is told apart from
  "Excused", "No call", "Sat out" and "Not entered".
- The searches in which a dog sat out are counted wherever its excuses are, and don't affect its
  verdict. That's each one whose layout its handler saw, even if it was then dropped, or the dog was
  only entered later. A dog's card leaves out a count of those, or of a mark, that's zero.
- A share is never rounded up to meet the standard, so two out of three doesn't meet 67%.
- A dog that had too few searches of either kind gets "Too few searches", which isn't a pass. If it
  had enough of the other kind and fell short on those, it gets "Not yet".
- Habits are judged on calls alone. They're reported beside the verdict, and don't change it.
- A dog favors a box if at least three of its false alerts were there, and the chance that luck would
  put that many on that box, times the number of boxes, is at most one in ten. Finds don't count, so
  following the scent is never taken for a habit. The class is warned of lingering odor by the same
  test on all its calls, if two or more dogs each had a false alert there.
- A dog also favors a box if it made at least five calls, all were alerts on that box, and at least
  two were false. That doesn't apply to the class.
- A dog that never gave an all clear, in two or more empty searches, is said to alert every time. One
  that gave nothing else, in three or more scented ones, is said never to alert.

## Courses
- Only a closed session can be followed, by its own instructor, who must still have the role. In a
  course, it has to be the latest. The first time, they give the course a title.
- That title has 1 to 80 characters, and can't be blank. The instructor can change it from the
  course's report at any time, even if they've lost the role.
- The next session has its own title, date, place and class code, and its date needn't be after the
  last one's. Everyone who was in the last is in it, in the same order, with no dog entered.
- Anyone in one of a course's sessions can open its report, which lists just the sessions that
  they're in, in the order planned.
- A person sees a dog only if they're in every closed session of the course that it was entered in,
  and the totals cover only those dogs. So a dog can go from their report when a session closes.
- Habits are pooled as scores are, and a later session can undo a pass. The warning about lingering
  odor is only given for a session.
- A dog's record has each course in which it was entered in a closed session, above the sessions.
- The advice on closing also gives each dog's chance of having had enough of both kinds over the
  course. Closed sessions count as they really were, and the open one by the odds alone. It says 100%
  only if the closed ones were enough. The Close dialog warns only of the session's dogs whose chance
  over the course is under half.
