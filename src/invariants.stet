// What's true of all the saved rows. Each spec function states one fact, for proofs. The functions
// below it test the rows that a change touched, or at a start, when `before` is empty, every row.
// `State.invariants` in state.stet proves that each fact holds after a start and after every
// change.
import ./state { Course, Search, Session, State }

pub spec fn all_hold(db: State) -> Bool {
  every_search_is_counted(db)
    and only_latest_search_is_under_way(db)
    and every_call_is_blind(db)
    and every_call_has_its_dog(db)
    and every_mark_stands_alone(db)
    and every_course_is_uniform(db)
}

pub proof fn all_hold_for_a_new_server() { claim all_hold(State {}) }

// ## A session has searches 1 to `search_count`, each with its layout, and no others

pub spec fn every_search_is_counted(db: State) -> Bool {
  every id: Text {
    every number: Int {
      is_counted = db.sessions.row(id) is some(session) and 1 <= number <= session.search_count
      (db.searches.row((id, number)) is not none) == is_counted
        and (not is_counted or db.layouts.row((id, number))?.owner == id)
    }
  }
}

pub fn searches_match_count(before: State, after: State) -> Bool {
  are_counted = after.searches.all_changes(before.searches, (key, old_search, new_search) => {
    if old_search is not none { return new_search is not none }
    1 <= key.1 <= count_of(after.sessions.get(key.0)) and after.layouts.get(key)?.owner == key.0
  })

  are_counted and after.sessions.all_changes(before.sessions, (id, old_session, new_session) => {
    (old_count, count) = (count_of(old_session), count_of(new_session))
    count >= old_count and has_searches(after, id, old_count, count)
  })
}

fn has_searches(db: State, id: Str, above: Size, through: Size) -> Bool {
  claim result == every number in above + 1..=through { db.searches.row((id, number)) is not none }

  for number in above + 1..=through {
    if not db.searches.has((id, number)) { return false }
  }

  true
}

fn count_of(session: Session?) -> Size { session?.search_count else 0 }

// ## One search at a time, and no closing until it's finished

pub spec fn only_latest_search_is_under_way(db: State) -> Bool {
  every id: Text {
    every number: Int {
      if db.searches.row((id, number)) is some(search) and search.stage != :finished {
        db.sessions.row(id) is some(session)
          and 1 <= number == session.search_count
          and not session.is_closed
      }
    }
  }
}

pub fn searches_take_turns(before: State, after: State) -> Bool {
  begin_in_turn = after.searches.all_changes(before.searches, (key, old_search, new_search) => {
    is_under_way(old_search)
      or not is_under_way(new_search)
      or has_turn(after.sessions.get(key.0), key.1)
  })

  begin_in_turn and after.sessions.all_changes(before.sessions, (id, old_session, new_session) => {
    latest = count_of(old_session)
    not has_turn(old_session, latest)
      or has_turn(new_session, latest)
      or not is_under_way(after.searches.get((id, latest)))
  })
}

fn is_under_way(search: Search?) -> Bool { search is some(found) and found.stage != :finished }

fn has_turn(session: Session?, number: Int) -> Bool {
  session is some(found) and 1 <= number == found.search_count and not found.is_closed
}

// ## Whoever saw a search's layout never handles a dog in it

pub spec fn every_call_is_blind(db: State) -> Bool {
  every id: Text {
    every dog_id: Text {
      every number: Int {
        if db.runs.row((id, dog_id, number)) is some(run) {
          db.searches.row((id, number)) is some(search)
            and search.stage != :being_set
            and not search.seen_by.has(run.owner)
        }
      }
    }
  }
}

pub fn calls_are_blind(before: State, after: State) -> Bool {
  after.runs.all_changes(before.runs, (key, _, new_run) => {
    run = new_run else return true
    after.searches.get((key.0, key.2)) is some(search)
      and search.stage != :being_set
      and not search.seen_by.has(run.owner)
  })
}

// This finds a person's calls by their entries, so it rests on `every_call_has_its_dog`.
pub fn callers_never_look(before: State, after: State) -> Bool {
  after.searches.all_changes(before.searches, (key, old_search, new_search) => {
    (id, number) = key
    was = old_search else return true
    if was.stage == :being_set { return true }
    search = new_search else return false
    search.stage != :being_set and after.entries.all().under(id).to_list().all(((team, entry)) => {
      was.seen_by.has(entry.handler_id)
        or not search.seen_by.has(entry.handler_id)
        or not after.runs.has((id, team.1, number))
    })
  })
}

// ## Every call has a dog to be reported under

pub spec fn every_call_has_its_dog(db: State) -> Bool {
  every id: Text {
    every dog_id: Text {
      (db.entries.row((id, dog_id)) is none or db.dogs.row(dog_id) is not none)
        and every number: Int {
          if db.runs.row((id, dog_id, number)) is some(run) {
            db.entries.row((id, dog_id))?.handler_id == run.owner
          }
        }
    }
  }
}

// It's `rules.calls_are_final` that stops an entry from going once it has a call.
pub fn calls_keep_their_dogs(before: State, after: State) -> Bool {
  are_entered = after.runs.all_changes(before.runs, (key, _, new_run) => {
    run = new_run else return true
    after.entries.get((key.0, key.1))?.handler_id == run.owner
  })

  are_entered
    and after.entries.all_changes(before.entries, (key, _, entry) => {
      entry is none or after.dogs.has(key.1)
    })
    and after.dogs.all_changes(before.dogs, (dog_id, _, dog) => {
      dog is not none or after.entries.count_by(it => it.dog, dog_id) == 0
    })
}

// ## A mark is in a finished search, in place of a call, and a no call's dog is entered

pub spec fn every_mark_stands_alone(db: State) -> Bool {
  every id: Text {
    every dog_id: Text {
      every number: Int {
        if db.marks.row((id, dog_id, number)) is some(mark) {
          db.searches.row((id, number))?.stage == :finished
            and db.runs.row((id, dog_id, number)) is none
            and (mark == :excused or db.entries.row((id, dog_id)) is not none)
        }
      }
    }
  }
}

// Afterward, rules.stet stops the search from running again, and a no call's dog from going.
pub fn marks_stand_alone(before: State, after: State) -> Bool {
  after.marks.all_changes(before.marks, (key, _, new_mark) => {
    mark = new_mark else return true
    after.searches.get((key.0, key.2))?.stage == :finished
      and not after.runs.has(key)
      and (mark == :excused or after.entries.has((key.0, key.1)))
  })
}

// ## A course lists each session once. They share an instructor and a plan, and only the latest is open

pub spec fn every_course_is_uniform(db: State) -> Bool {
  every course_id: Text {
    if db.courses.row(course_id) is some(course) { is_uniform(db, course) }
  }
}

pub spec fn is_uniform(db: State, course: Course) -> Bool {
  first = db.sessions.row(course.session_ids[0]) else return false
  every i, id in course.session_ids {
    db.sessions.row(id) is some(session)
      and session.instructor_id == first.instructor_id
      and session.plan == first.plan
      and (session.is_closed or i == course.session_ids.size - 1)
      and every j in 0..i { course.session_ids[j] != id }
  }
}

pub fn courses_stay_uniform(before: State, after: State) -> Bool {
  after.courses.all_changes(before.courses, (id, _, _) => stays_uniform(before, after, id))
    and after.sessions.all_changes(before.sessions, (session_id, _, _) => {
      (id, _) = after.course_of(session_id) else return true
      stays_uniform(before, after, id)
    })
}

// A proof starts from any rows at all, so this lets off a course that was already wrong. At a
// start, there's no such course.
fn stays_uniform(before: State, after: State, id: Str) -> Bool {
  course = after.courses.get(id) else return true
  has_uniform_sessions(after, course)
    or (before.courses.get(id) is some(was) and not has_uniform_sessions(before, was))
}

fn has_uniform_sessions(db: State, course: Course) -> Bool {
  claim result == is_uniform(db, course)

  first = db.sessions.get(course.session_ids[0]) else return false
  for i, id in course.session_ids {
    session = db.sessions.get(id) else return false
    if session.instructor_id != first.instructor_id or session.plan != first.plan { return false }
    if not session.is_closed and i < course.session_ids.size - 1 { return false }
    if course.session_ids[..i].has(id) { return false }
  }

  true
}
