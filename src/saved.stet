// The saved rows, as claims read them. These are never built, so they can look inside any layout or
// call. They share no code with access.stet, searches.stet or reports.stet, which they judge.
import server/private_rows
import ../share/results {
  CourseResult, DogResult, Part, Report, RevealedSearch, RevealedTurn, SessionResult,
}
import ../share/scoring { Verdict }
import ../share/trial { Call, Layout, Mark, Run }
import ./invariants
import ./state { Course, State }

pub spec fn layout(db: State, id: Str, number: Int) -> Layout? {
  stored = try db.layouts.row((id, number))
  try stored.read(private_rows.read_as(stored.owner))
}

pub spec fn call(db: State, id: Str, dog_id: Str, number: Int) -> Call? {
  stored = try db.runs.row((id, dog_id, number))
  try stored.read(private_rows.read_as(stored.owner))
}

pub spec fn is_in_session(db: State, user_id: Str, id: Str) -> Bool {
  db.sessions.row(id) is not none and db.attendance.row((id, user_id)) is not none
}

pub spec fn is_closed(db: State, id: Str) -> Bool { db.sessions.row(id)?.is_closed == true }

// The user is in the open session, and this search of it has been drawn and isn't finished.
pub spec fn is_under_way_for(db: State, user_id: Str, id: Str, number: Int) -> Bool {
  is_in_session(db, user_id, id)
    and not is_closed(db, id)
    and db.searches.row((id, number)) is some(search)
    and search.stage != :finished
}

// Whether the person has a call in the search, for any dog that they've entered.
pub spec fn has_called(db: State, id: Str, number: Int, person_id: Str) -> Bool {
  any dog_id: Text {
    db.entries.row((id, dog_id))?.handler_id == person_id
      and db.runs.row((id, dog_id, number)) is not none
  }
}

// ## What a report has to say

// It has every search's layout, and one true result for each dog that's entered.
pub spec fn is_true_report(db: State, id: Str, report: Report) -> Bool {
  db.sessions.row(id)?.search_count == report.searches.size
    and (every i, search in report.searches {
      search.number == i + 1 and is_true_search(db, id, search)
    })
    and (every shown in report.dogs { is_true_result(db, id, shown) })
    and (every i in 0..report.dogs.size {
      every j in 0..i { report.dogs[i].dog_id != report.dogs[j].dog_id }
    })
    and every dog_id: Text {
      if db.entries.row((id, dog_id)) is not none {
        any shown in report.dogs { shown.dog_id == dog_id }
      }
    }
}

pub spec fn is_true_search(db: State, id: Str, shown: RevealedSearch) -> Bool {
  layout(db, id, shown.number) == shown.layout
    and db.searches.row((id, shown.number)) is some(search)
    and shown.seen_by.size == search.seen_by.size
    and every i, person_id in search.seen_by {
      shown.seen_by[i] == (db.names.row(person_id) else "")
    }
}

// It's that dog's, and has each search in order, with its own layout and the dog's call or mark.
pub spec fn is_true_result(db: State, id: Str, shown: DogResult) -> Bool {
  db.sessions.row(id) is some(session)
    and db.entries.row((id, shown.dog_id)) is some(entry)
    and db.dogs.row(shown.dog_id)?.name == shown.dog
    and shown.turns.size == session.search_count
    and (every i, turn in shown.turns {
      turn.number == i + 1 and is_true_turn(db, id, shown.dog_id, entry.handler_id, turn)
    })
    and shown.turns.filter_map(turn => turn.run())
      == runs(db, id, shown.dog_id, session.search_count)
    and shown.turns.filter_map(turn => turn.no_call())
      == no_calls(db, id, shown.dog_id, session.search_count)
    and (shown.verdict == :passed) == scoring.meets_standard(
      runs(db, id, shown.dog_id, session.search_count),
      no_calls(db, id, shown.dog_id, session.search_count),
      session.plan.standard,
    )
}

pub spec fn is_true_turn(
  db: State,
  id: Str,
  dog_id: Str,
  handler_id: Str,
  turn: RevealedTurn,
) -> Bool {
  layout(db, id, turn.number) == turn.layout
    and is_true_part(db, id, dog_id, handler_id, turn.number, turn.part)
}

// Just one part fits, so the report and "So far", which both claim this, can't disagree.
pub spec fn is_true_part(
  db: State,
  id: Str,
  dog_id: Str,
  handler_id: Str,
  number: Int,
  part: Part,
) -> Bool {
  has_seen = db.searches.row((id, number)) is some(search) and search.seen_by.has(handler_id)
  is_marked = db.searches.row((id, number))?.is_marked == true
  (made, mark) = (call(db, id, dog_id, number), db.marks.row((id, dog_id, number)))
  match part {
    :ran(shown) => made == shown
    :marked(shown) => made is none and mark == shown
    :sat_out => made is none and mark is none and has_seen
    :not_entered => made is none and mark is none and not has_seen and is_marked
    :did_not_run => made is none and mark is none and not has_seen and not is_marked
  }
}

// The dog's saved calls in the first `count` searches, each beside its own search's layout.
pub spec fn runs(db: State, id: Str, dog_id: Str, count: Size) -> List<Run> {
  if count == 0 { return [] }
  earlier = runs(db, id, dog_id, count - 1)
  if layout(db, id, count) is some(drawn) and call(db, id, dog_id, count) is some(made) {
    earlier + [Run { layout: drawn, call: made }]
  } else {
    earlier
  }
}

// The layouts of the first `count` searches in which the dog has no call, and is marked so.
pub spec fn no_calls(db: State, id: Str, dog_id: Str, count: Size) -> List<Layout> {
  if count == 0 { return [] }
  earlier = no_calls(db, id, dog_id, count - 1)
  if layout(db, id, count) is some(drawn)
      and call(db, id, dog_id, count) is none
      and db.marks.row((id, dog_id, count)) == Mark.no_call {
    earlier + [drawn]
  } else {
    earlier
  }
}

pub proof fn true_turns_have_saved_runs(
  db: State,
  id: Str,
  dog_id: Str,
  handler_id: Str,
  turns: [RevealedTurn],
) {
  require every i, turn in turns {
    turn.number == i + 1 and is_true_turn(db, id, dog_id, handler_id, turn)
  }

  claim turns.filter_map(turn => turn.run()) == runs(db, id, dog_id, turns.size)
  claim turns.filter_map(turn => turn.no_call()) == no_calls(db, id, dog_id, turns.size)

  if turns.size > 0 {
    true_turns_have_saved_runs(db, id, dog_id, handler_id, turns[..turns.size - 1])
  }
}

// ## What a course's report has to say

pub spec fn is_in_course(db: State, user_id: Str, course_id: Str) -> Bool {
  db.courses.row(course_id) is some(course)
    and any id in course.session_ids { db.attendance.row((id, user_id)) is not none }
}

pub spec fn counts_for(db: State, id: Str, dog_id: Str) -> Bool {
  is_closed(db, id) and db.entries.row((id, dog_id)) is not none
}

// The dog was entered in a closed session of the course, and the user is in each such session.
pub spec fn is_shown(db: State, user_id: Str, course: Course, dog_id: Str) -> Bool {
  (any id in course.session_ids { counts_for(db, id, dog_id) }) and every id in course.session_ids {
    if counts_for(db, id, dog_id) { db.attendance.row((id, user_id)) is not none }
  }
}

// These two don't ask where the dog was entered, so a session can't be skipped by mistake.
pub spec fn course_runs(db: State, course: Course, dog_id: Str) -> List<Run> {
  course.session_ids.flat_map(id => runs(db, id, dog_id, revealed_count(db, id)))
}

pub spec fn course_no_calls(db: State, course: Course, dog_id: Str) -> List<Layout> {
  course.session_ids.flat_map(id => no_calls(db, id, dog_id, revealed_count(db, id)))
}

// An open session has no searches to count yet.
pub spec fn revealed_count(db: State, id: Str) -> Size {
  if db.sessions.row(id) is some(session) and session.is_closed { session.search_count } else { 0 }
}

// It's a pass just if the dog meets the standard, whichever of the sessions that's read from.
pub spec fn is_true_course_verdict(
  db: State,
  course: Course,
  dog_id: Str,
  verdict: Verdict,
) -> Bool {
  every id in course.session_ids {
    db.sessions.row(id) is some(session)
      and (verdict == :passed) == scoring.meets_standard(
        course_runs(db, course, dog_id),
        course_no_calls(db, course, dog_id),
        session.plan.standard,
      )
  }
}

// It has the dog's true result in each session that counts, and those hold all that it's judged on.
pub spec fn is_true_course_result(db: State, course: Course, shown: CourseResult) -> Bool {
  shown.sessions.map(part => part.session_id)
      == course.session_ids.filter(id => counts_for(db, id, shown.dog_id))
    and (every part in shown.sessions {
      part.result.dog_id == shown.dog_id and is_true_result(db, part.session_id, part.result)
    })
    and results.runs_in(results.pooled_turns(shown.sessions))
      == course_runs(db, course, shown.dog_id)
    and results.no_calls_in(results.pooled_turns(shown.sessions))
      == course_no_calls(db, course, shown.dog_id)
    and is_true_course_verdict(db, course, shown.dog_id, shown.verdict)
}

pub proof fn absent_dogs_have_no_score(db: State, id: Str, dog_id: Str, count: Size) {
  require invariants.all_hold(db)
  claim if db.entries.row((id, dog_id)) is none {
    runs(db, id, dog_id, count).is_empty() and no_calls(db, id, dog_id, count).is_empty()
  }

  if count > 0 { absent_dogs_have_no_score(db, id, dog_id, count - 1) }
}

// The pooled turns have just the sessions' own calls and no calls, in order.
proof fn pooling_keeps_each_score(parts: [SessionResult]) {
  spec pooled = parts.flat_map(part => part.result.turns)
  claim pooled.filter_map(turn => turn.run())
    == parts.flat_map(part => part.result.turns.filter_map(turn => turn.run()))
  claim pooled.filter_map(turn => turn.no_call())
    == parts.flat_map(part => part.result.turns.filter_map(turn => turn.no_call()))

  if parts.size > 0 { pooling_keeps_each_score(parts[..parts.size - 1]) }
}

pub proof fn true_parts_have_saved_runs(
  db: State,
  course: Course,
  dog_id: Str,
  parts: [SessionResult],
) {
  spec ids = course.session_ids.filter(id => counts_for(db, id, dog_id))

  require invariants.all_hold(db) and parts.size == ids.size
  require every i, part in parts {
    part.result.dog_id == dog_id and is_true_result(db, ids[i], part.result)
  }

  claim results.runs_in(results.pooled_turns(parts)) == course_runs(db, course, dog_id)
  claim results.no_calls_in(results.pooled_turns(parts)) == course_no_calls(db, course, dog_id)

  prove every id in course.session_ids {
    counts_for(db, id, dog_id)
      or (runs(db, id, dog_id, revealed_count(db, id)).is_empty()
        and no_calls(db, id, dog_id, revealed_count(db, id)).is_empty())
  } by {
    absent_dogs_have_no_score(db, id, dog_id, revealed_count(db, id))
  }

  pooling_keeps_each_score(parts)
  filter_flat_map(
    course.session_ids,
    id => counts_for(db, id, dog_id),
    id => runs(db, id, dog_id, revealed_count(db, id)),
  )
  filter_flat_map(
    course.session_ids,
    id => counts_for(db, id, dog_id),
    id => no_calls(db, id, dog_id, revealed_count(db, id)),
  )
  flat_map_same(
    parts,
    part => part.result.turns.filter_map(turn => turn.run()),
    ids,
    id => runs(db, id, dog_id, revealed_count(db, id)),
  )
  flat_map_same(
    parts,
    part => part.result.turns.filter_map(turn => turn.no_call()),
    ids,
    id => no_calls(db, id, dog_id, revealed_count(db, id)),
  )
}
