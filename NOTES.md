# Notes

## Open questions
Each says what the app does today.

- **May the instructor remove a handler whose dog is due?** Yes, unless one of their dogs has a call
  or a no call. The dog is then no longer entered, so it gets no mark, and if it's entered again
  later, the report says "Not entered" for that search. Removal could instead wait for the finish.
- **May a handler choose which search their dog starts with?** Yes. A dog isn't due until it's
  entered, and can be entered while a search is running. So a handler can wait for a search that
  their dog is sure of, though it's due in every one after that. Entries could instead close while
  a search is running.

## Rules that always hold
1. Whoever saw a search's layout never handles a dog in it.
2. Until a session is closed, a layout is shown only to a helper of that search who asked to see it.
   That goes for the instructor and for admins too.
3. The app draws each layout, and nobody can choose it or change it.
4. A call is final, and so is a no call. Nobody can change or remove one, take its dog out of the
   session, or rename its dog. An excuse can't be changed or removed either.
5. Only a dog's own handler makes its call, once in each search, while that search is running.
6. Until a session is closed, nobody sees another handler's call, or learns whether a call was right.
   Marking tells nobody anything about a layout or a call.
7. A dog passes just when it meets the standard on both the scented searches and the empty ones, with
   every no call counted as wrong.
8. The row of boxes, the odds and the standard can't change once a search has been drawn.
9. Only an instructor plans a session, and only its own instructor runs it and closes it.
10. A closed session stays closed, and its searches, calls and marks stay as they were.
11. Only the people in a session can see it.
12. A session has one search at a time, and can't be closed until that's finished.
13. A call is saved as its handler gave it, and is an all clear or a box in the row.
14. A closed session's report has every call and no call, each beside its own search's layout.
15. A dog is **due** in a running search if it's entered and its handler hasn't seen the layout. When
    a running search is finished, each due dog has exactly one of a call, an excuse or a no call.
16. Only a session's instructor gives a mark, and only to a due dog, as they finish that search.
17. While a dog is due, its handler can't withdraw it or leave.
18. Only an admin disables or enables an account.

## Who may do what
- **Anyone with an account** keeps a list of their dogs, and joins a session with its class code.
- **A handler** is anyone in a session who has entered a dog. They record that dog's calls.
- **A helper** is whoever the instructor picks for one search. They look at its layout, set out the
  boxes, and say when those are ready.
- **An instructor** invites people and plans sessions. In their own, they draw and finish searches,
  mark dogs, pick helpers, remove people and close the session. They may help or handle too, under
  the same rules as anyone else. They may mark dogs after seeing the layout, and may mark their own.
- **An admin** is an instructor who also gives out roles, disables and enables accounts, and can
  delete an invitation that has been disabled. They see no more of a session than others do.

## Marks
- A finish that leaves a due dog with no call and no mark is refused, and names it. A mark for any
  other dog is ignored, so a call that's saved first stands. Finishing a search again changes nothing.
- An excused search doesn't count. A no call is a search of its layout's kind that the dog got wrong,
  so it also counts toward the least number of that kind. It's neither a miss nor a false alert.
- A search that's finished before its boxes are ready has no marks, and counts against nobody. Nor
  does a missing call in a search that was finished before the app had marks. Both show as "Didn't
  run", which is told apart from "Excused", "No call", "Sat out" and "Not entered".
- A handler sees their own dog's mark at once, and the class sees every mark at the close. Before
  then, the instructor sees how many no calls each dog has. That number is no secret from the class.
- A dog that has only been excused can be withdrawn, which takes it out of the report. Its excuses
  come back if it's entered again.

## Other rules
- The dogs share a search: one layout is drawn, and each runs it in turn.
- Each search is drawn afresh, so a session isn't sure to have empty ones. With a fixed number of
  them, someone who had seen the earlier layouts could work out the last. The instructor is shown the
  chance that each dog has had enough of both kinds.
- An alert on the wrong box of a scented search is one false alert, and not a miss too. It counts
  against the dog on the scented searches.
- A search can't be struck out. If the helper makes a mistake, the instructor finishes it, excusing
  the dogs that haven't run, and draws another. Any calls in it stand.
- An instructor who has seen a layout may still drop its search. The report shows it, and who saw it.
- The instructor can pick another helper until the boxes are ready. If the first had looked, their
  dogs still sit out.
- A dog favors a box if at least three of its false alerts were there, and the chance that luck would
  put that many on that box, times the number of boxes, is at most one in ten. Finds don't count, so
  following the scent is never taken for a habit. The class as a whole is judged in the same way, if
  two or more dogs each had a false alert there.
- A dog also favors a box if it made at least five calls, all were alerts on that box, and at least
  two were false. That doesn't apply to the class.
- A dog that never gave an all clear, in two or more empty searches, is said to alert every time. One
  that gave nothing else, in three or more scented ones, is said never to alert.
- Habits are judged on calls alone. They're reported beside the verdict, and don't change it.
- A share is never rounded up to meet the standard, so two out of three doesn't meet 67%.
- A dog that had too few searches of either kind gets "Too few searches", which isn't a pass. If it
  had enough of the other kind and fell short on those, it gets "Not yet".
- People can join and enter dogs until the session is closed, whatever its date. A session can't be
  given a date that has passed, allowing a day for time zones.
- Anyone with the code can join and enter dogs, with no approval from the instructor.
- Someone whose dog has a call or a no call, or who is helping with the present search, can't leave
  or be removed. Someone who was removed can join again, unless the instructor changes the class code.
- A session can be deleted until its first search is drawn, and a dog until it's entered in a session.
- A dog can be renamed until its first call or no call, and its breed can be changed at any time.
  One person's dogs need different names.
- A person can take any name at any time, and old reports show the one that they have now.
- An instructor who loses the role can still finish the sessions that they planned. Nobody can take
  a session over, so one whose instructor is disabled stays open until they're enabled again.
- A row has 3 to 8 boxes, a session has up to 60 searches, and a person has up to 20 dogs.
