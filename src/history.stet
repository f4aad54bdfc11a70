// A dog's results over all its sessions and courses, for its owner.
import time
import server/backend { User }
import ../share/habits { Habit }
import ../share/results { RevealedTurn }
import ../share/scoring { Scores, Verdict }
import ../share/trial { BoxCount, Layout, Run }
import ./access
import ./courses
import ./invariants
import ./reports
import ./saved
import ./state { State }

// How a dog did, in a session or a course.
pub data Summary { verdict: Verdict, scores: Scores, habits: List<Habit> }

fn summarize(turns: [RevealedTurn], verdict: Verdict, boxes: BoxCount) -> Summary {
  claim result.verdict == verdict
  claim are_true_scores(result.scores, results.runs_in(turns), results.no_calls_in(turns))

  Summary {
    verdict,
    scores: results.scores_in(turns),
    habits: habits.habits_in(results.runs_in(turns), boxes),
  }
}

spec fn are_true_scores(scores: Scores, runs: [Run], no_calls: [Layout]) -> Bool {
  scores.scented.searches
      == runs.count(run => run.layout is :scent_in(_))
        + no_calls.count(layout => layout is :scent_in(_))
    and scores.scented.right
      == runs.count(run => run.layout is :scent_in(hide) and run.call == :alert(hide))
    and scores.empty.searches
      == runs.count(run => run.layout is :all_empty)
        + no_calls.count(layout => layout is :all_empty)
    and scores.empty.right == runs.count(run => run.layout is :all_empty and run.call is :clear)
}

// ## Sessions

pub data PastResult { key session_id: Text, title: Text, date: time.Date, summary: Summary }

// The latest session comes first, and those that are still open are left out.
export query of_dog(user: User, db: State, dog_id: Text) -> List<PastResult> {
  claim if invariants.all_hold(db) and closed_sessions(db, user, dog_id) returns _ { succeeds }
  claim if succeeds { db.dogs.row(dog_id)?.owner_id == user.id }
  claim if succeeds {
    every past in result { is_true_to_record(db, dog_id, past) }
  }

  // No bad day is left off the record.
  claim if succeeds {
    every id: Text {
      if db.entries.row((id, dog_id)) is not none and saved.is_closed(db, id) {
        any past in result { past.session_id == id }
      }
    }
  }

  closed = closed_sessions(db, user, dog_id)
  closed.map(id => past_result(db, user, id, dog_id)).sorted_by(past => past.date).reversed()
}

pub fn closed_sessions(db: State, user: User, dog_id: Str) -> List<Text> {
  claim if succeeds { db.dogs.row(dog_id)?.owner_id == user.id }
  claim if succeeds {
    every id: Text {
      result.has(id) == (db.entries.row((id, dog_id)) is not none and saved.is_closed(db, id))
    }
  }

  claim if succeeds {
    every id in result { saved.is_in_session(db, user.id, id) }
  }

  session_ids = access.sessions_entered(db, user, dog_id)
  session_ids.filter(id => access.session(db, user, id).is_closed)
}

pub fn past_result(db: State, user: User, id: Str, dog_id: Str) -> PastResult {
  claim if invariants.all_hold(db)
      and saved.is_closed(db, id)
      and db.entries.row((id, dog_id)) is not none {
    succeeds == saved.is_in_session(db, user.id, id)
  }

  claim if succeeds {
    result.session_id == id and is_true_to_record(db, dog_id, result)
  }

  session = access.session(db, user, id)
  judged = reports.result_of(db, user, id, dog_id)

  // These are what the verdict was given for.
  prove results.runs_in(judged.turns) == saved.runs(db, id, dog_id, session.search_count)
  prove results.no_calls_in(judged.turns) == saved.no_calls(db, id, dog_id, session.search_count)
  PastResult {
    session_id: id,
    title: session.details.title,
    date: session.details.date,
    summary: summarize(judged.turns, judged.verdict, session.plan.boxes),
  }
}

// The session is closed, and the pass and the scores are those of the dog's saved calls and marks.
spec fn is_true_to_record(db: State, dog_id: Str, past: PastResult) -> Bool {
  session = db.sessions.row(past.session_id) else return false
  runs = saved.runs(db, past.session_id, dog_id, session.search_count)
  no_calls = saved.no_calls(db, past.session_id, dog_id, session.search_count)
  session.is_closed
    and (past.summary.verdict == :passed)
      == scoring.meets_standard(runs, no_calls, session.plan.standard)
    and are_true_scores(past.summary.scores, runs, no_calls)
}

// ## Courses

pub data CourseSoFar { key course_id: Text, title: Text, summary: Summary }

// Each course in which the dog was entered in a closed session, with the latest first.
export query courses_of_dog(user: User, db: State, dog_id: Text) -> List<CourseSoFar> {
  claim if invariants.all_hold(db) and closed_sessions(db, user, dog_id) returns _ { succeeds }
  claim if succeeds { db.dogs.row(dog_id)?.owner_id == user.id }
  claim if succeeds and invariants.all_hold(db) {
    every so_far in result { is_true_to_course(db, dog_id, so_far) }
  }

  // No bad course is left off the record.
  claim if succeeds {
    every id: Text {
      if saved.counts_for(db, id, dog_id) and db.course_of(id) is some((course_id, _)) {
        any so_far in result { so_far.course_id == course_id }
      }
    }
  }

  course_ids(db, user, dog_id).map(course_id => course_so_far(db, user, course_id, dog_id))
}

// Sessions' ids are in the order that they were planned.
pub fn course_ids(db: State, user: User, dog_id: Str) -> List<Text> {
  claim if succeeds {
    every course_id in result { saved.is_in_course(db, user.id, course_id) }
  }

  claim if succeeds {
    every id: Text {
      if saved.counts_for(db, id, dog_id) {
        saved.is_in_session(db, user.id, id)
          and if db.course_of(id) is some((course_id, _)) { result.has(course_id) }
      }
    }
  }

  closed = closed_sessions(db, user, dog_id).reversed()
  prove every id in closed {
    if db.course_of(id) is some((course_id, _)) { saved.is_in_course(db, user.id, course_id) }
  }

  ids = closed.filter_map(id => db.course_of(id)?.0)
  prove every course_id in ids { saved.is_in_course(db, user.id, course_id) }
  prove every id in closed {
    if db.course_of(id) is some((course_id, _)) { ids.has(course_id) }
  }

  Set.of(ids).into_list()
}

pub fn course_so_far(db: State, user: User, course_id: Str, dog_id: Str) -> CourseSoFar {
  spec is_in_them_all = every id: Text {
    if saved.counts_for(db, id, dog_id) { saved.is_in_session(db, user.id, id) }
  }

  claim if invariants.all_hold(db) and is_in_them_all {
    succeeds == saved.is_in_course(db, user.id, course_id)
  }

  claim if succeeds { result.course_id == course_id }
  claim if succeeds and invariants.all_hold(db) { is_true_to_course(db, dog_id, result) }

  course = access.course(db, user, course_id)
  judged = courses.result_of(db, user, course, dog_id)
  turns = results.pooled_turns(judged.sessions)

  // These are what the verdict was given for.
  prove if invariants.all_hold(db) {
    saved.is_true_course_verdict(db, course, dog_id, judged.verdict)
      and results.runs_in(turns) == saved.course_runs(db, course, dog_id)
      and results.no_calls_in(turns) == saved.course_no_calls(db, course, dog_id)
  }

  CourseSoFar {
    course_id,
    title: course.title,
    summary: summarize(turns, judged.verdict, courses.plan_of(db, course).boxes),
  }
}

spec fn is_true_to_course(db: State, dog_id: Str, so_far: CourseSoFar) -> Bool {
  course = db.courses.row(so_far.course_id) else return false
  runs = saved.course_runs(db, course, dog_id)
  no_calls = saved.course_no_calls(db, course, dog_id)
  saved.is_true_course_verdict(db, course, dog_id, so_far.summary.verdict)
    and are_true_scores(so_far.summary.scores, runs, no_calls)
}
