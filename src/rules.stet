// The rules that every change has to follow. Each function says whether one change keeps a rule,
// and `State.rules` in state.stet names them. They look only at the rows that changed.
import server/private_rows { Private }
import server/saved_state { Tx }
import ../share/trial { BoxNumber, Call, Layout }
import ./roles { Role }
import ./state { Course, Search, State }

// ## People, dogs and sessions

pub fn names_are_own(before: State, after: State, tx: Tx) -> Bool {
  tx.role >= Role.instructor.rank()
    or after.names.all_changes(before.names, (person_id, _, _) => person_id == tx.user_id)
}

pub fn dogs_are_own(before: State, after: State, tx: Tx) -> Bool {
  after.dogs.all_old_rows(before.dogs, dog => dog.owner_id == tx.user_id)
    and after.dogs.all_new_values(before.dogs, dog => dog.owner_id, id => id == tx.user_id)
}

pub fn sessions_are_own(before: State, after: State, tx: Tx) -> Bool {
  after.sessions.all_old_rows(before.sessions, session => session.instructor_id == tx.user_id)
    and after.sessions.all_new_values(
      before.sessions,
      session => session.instructor_id,
      id => id == tx.user_id and tx.role >= Role.instructor.rank(),
    )
}

// The lock is the session's count of searches, so a draw has to raise that, and nothing lowers it.
pub fn plans_are_fixed_once_drawn(before: State, after: State) -> Bool {
  is_counted = after.searches.all_changes(before.searches, (key, old_search, _) => {
    old_search is not none or (after.sessions.get(key.0)?.search_count else 0) > 0
  })

  is_counted and after.sessions.all_changes(before.sessions, (_, old_session, new_session) => {
    was = old_session else return true
    was.search_count == 0
      or (new_session is some(session)
        and session.plan == was.plan
        and session.search_count >= was.search_count)
  })
}

pub fn closed_sessions_are_fixed(before: State, after: State) -> Bool {
  after.sessions.all_old_rows(before.sessions, session => not session.is_closed)
    and after.attendance.all_changes(before.attendance, (key, _, _) => not is_closed(before, key.0))
    and after.entries.all_changes(before.entries, (key, _, _) => not is_closed(before, key.0))
    and after.searches.all_changes(before.searches, (key, _, _) => not is_closed(before, key.0))
    and after.runs.all_changes(before.runs, (key, _, _) => not is_closed(before, key.0))
    and after.marks.all_changes(before.marks, (key, _, _) => not is_closed(before, key.0))
}

fn is_closed(db: State, id: Str) -> Bool { db.sessions.get(id)?.is_closed == true }

pub fn attendance_is_own(before: State, after: State, tx: Tx) -> Bool {
  after.attendance.all_changes(before.attendance, (key, _, joined_at) => {
    key.1 == tx.user_id
      or (joined_at is none and before.sessions.get(key.0)?.instructor_id == tx.user_id)
      or is_carried_over(before, after, key.0, key.1)
  })
}

// The session is just being planned, and the person was in the one that it follows.
fn is_carried_over(before: State, after: State, id: Str, person_id: Str) -> Bool {
  (_, course) = after.course_of(id) else return false
  followed_id = course.session_ids[course.session_ids.size - 2]
  not before.sessions.has(id) and before.attendance.has((followed_id, person_id))
}

pub fn entries_are_own(before: State, after: State, tx: Tx) -> Bool {
  after.entries.all_changes(before.entries, (key, _, new_entry) => {
    entry = new_entry else return true
    entry.handler_id == tx.user_id
      and after.dogs.get(key.1)?.owner_id == tx.user_id
      and after.attendance.has((key.0, tx.user_id))
  })
}

// ## Searches and calls

// Neither a search nor a layout is added without the other. A layout that came later could be
// chosen to suit the calls.
pub fn layouts_come_with_searches(before: State, after: State, tx: Tx) -> Bool {
  has_layouts = after.searches.all_changes(before.searches, (key, old_search, _) => {
    old_search is not none or after.layouts.has(key)
  })

  has_layouts and after.layouts.all_changes(before.layouts, (key, _, layout) => {
    session = before.sessions.get(key.0) else return false
    session.instructor_id == tx.user_id
      and not session.is_closed
      and not before.searches.has(key)
      and after.searches.has(key)
      and layout?.owner == key.0
  })
}

pub fn searches_go_in_order(before: State, after: State, tx: Tx) -> Bool {
  after.searches.all_changes(before.searches, (key, old_search, new_search) => {
    search = new_search else return false
    is_instructor = before.sessions.get(key.0)?.instructor_id == tx.user_id
    was = old_search
      else return is_instructor
        and search.stage == :being_set
        and search.seen_by.is_empty()
        and not search.is_marked

    (is_instructor and is_instructors_step(was, search))
      or (was.helper_id == tx.user_id and is_helpers_step(was, search))
  })
}

// An instructor finishes a search, or changes its helper. Neither alters who has seen it.
fn is_instructors_step(was: Search, search: Search) -> Bool {
  finished = Search { ..was, stage: :finished, is_marked: was.stage == :running }
  handed_over = Search { ..was, helper_id: search.helper_id }
  was.stage != :finished and (search == finished or search == handed_over)
}

// A helper looks at the layout, and then starts the search, unless it's already running.
fn is_helpers_step(was: Search, search: Search) -> Bool {
  if was.stage == :finished { return false }
  if was.seen_by.has(was.helper_id) { return search == Search { ..was, stage: :running } }
  var looked = copy was
  looked.seen_by.push(was.helper_id)
  search == looked
}

// A search that never runs counts against nobody, so someone who could drop one that they had seen
// could choose the layouts that are run.
pub fn drops_are_blind(before: State, after: State, tx: Tx) -> Bool {
  after.searches.all_changes(before.searches, (_, old_search, new_search) => {
    was = old_search else return true
    is_dropped = was.stage == :being_set and new_search?.stage == :finished
    not is_dropped or not was.seen_by.has(tx.user_id)
  })
}

// Taking a dog out of the session would take its calls and no calls out of the report, so that
// counts too.
pub fn calls_are_final(before: State, after: State) -> Bool {
  after.runs.all_old_rows(before.runs, _ => false)
    and after.marks.all_old_rows(before.marks, _ => false)
    and after.entries.all_changes(before.entries, (key, old_entry, _) => {
      old_entry is none or has_no_score(after, key)
    })
}

// People know a dog by its name, so a new name would hand its calls, and its pass, to another dog.
pub fn names_stay_with_calls(before: State, after: State) -> Bool {
  after.dogs.all_changes(before.dogs, (dog_id, old_dog, new_dog) => {
    was = old_dog else return true
    entries = after.entries.all_with_key(it => it.dog, dog_id).keys()
    new_dog?.name == was.name or entries.all(key => has_no_score(after, key))
  })
}

fn has_no_score(db: State, entry: (Text, Text)) -> Bool {
  db.runs.count_under(entry) == 0 and db.marks.count_by(it => it.no_calls, entry) == 0
}

pub fn calls_are_own(before: State, after: State, tx: Tx) -> Bool {
  after.runs.all_changes(before.runs, (key, _, run) => {
    (id, dog_id, number) = key
    run?.owner == tx.user_id
      and after.entries.get((id, dog_id))?.handler_id == tx.user_id
      and after.searches.get((id, number))?.stage == :running
  })
}

// A rule may not open a private row, so this compares each with the values that it may have.
pub fn boxes_are_in_row(before: State, after: State) -> Bool {
  layouts_fit = after.layouts.all_changes(before.layouts, (key, _, new_layout) => {
    stored = new_layout else return true
    stored == Private(stored.owner, Layout.all_empty)
      or any_box(after, key.0, box => stored == Private(stored.owner, Layout.scent_in(box)))
  })

  layouts_fit and after.runs.all_changes(before.runs, (key, _, new_run) => {
    stored = new_run else return true
    stored == Private(stored.owner, Call.clear)
      or any_box(after, key.0, box => stored == Private(stored.owner, Call.alert(box)))
  })
}

fn any_box(db: State, id: Str, is_wanted: fn(BoxNumber) -> Bool) -> Bool {
  session = db.sessions.get(id) else return false
  for box in 1..=session.plan.boxes {
    if is_wanted(box) { return true }
  }

  false
}

// ## Dogs that are due
// A handler who could drop a search, by keeping quiet or by going, could pick the ones that count.

// It's `invariants.marks_stand_alone` that stops a dog from having both.
pub fn due_dogs_are_accounted_for(before: State, after: State) -> Bool {
  after.searches.all_changes(before.searches, (key, old_search, new_search) => {
    (id, number) = key
    was = old_search else return true
    new_search?.stage != :finished
      or after.entries.all().under(id).to_list().all(((team, entry)) => {
        turn = (id, team.1, number)
        not was.is_due_for(entry.handler_id) or after.runs.has(turn) or after.marks.has(turn)
      })
  })
}

pub fn marks_come_with_finish(before: State, after: State, tx: Tx) -> Bool {
  after.marks.all_changes(before.marks, (key, _, _) => {
    (id, dog_id, number) = key
    before.sessions.get(id)?.instructor_id == tx.user_id
      and before.searches.get((id, number)) is some(was)
      and after.entries.get((id, dog_id)) is some(entry)
      and was.is_due_for(entry.handler_id)
      and after.searches.get((id, number))?.stage == :finished
  })
}

// The instructor may remove someone else's, since they could as well excuse it.
pub fn due_dogs_stay(before: State, after: State, tx: Tx) -> Bool {
  after.entries.all_changes(before.entries, (key, old_entry, _) => {
    entry = old_entry else return true
    session = before.sessions.get(key.0) else return true
    latest = before.searches.get((key.0, session.search_count)) else return true
    session.search_count == 0
      or not latest.is_due_for(entry.handler_id)
      or (session.instructor_id == tx.user_id and entry.handler_id != tx.user_id)
  })
}

// Nor can a handler wait for a search that suits their dog, and start with that.
pub fn entries_wait_for_finish(before: State, after: State) -> Bool {
  after.entries.all_changes(before.entries, (key, _, new_entry) => {
    session = after.sessions.get(key.0) else return true
    new_entry is none or after.searches.get((key.0, session.search_count))?.stage != :running
  })
}

// ## Courses

// Otherwise a bad day could be dropped from a course, or a good one brought in. Only its instructor
// can plan or delete that session, by `sessions_are_own`.
pub fn courses_change_at_the_end(before: State, after: State) -> Bool {
  after.courses.all_changes(before.courses, (_, old_course, new_course) => {
    old_course?.session_ids == new_course?.session_ids
      or gains_session(before, old_course, after, new_course)
      or gains_session(after, new_course, before, old_course)
  })
}

pub fn course_titles_are_own(before: State, after: State, tx: Tx) -> Bool {
  after.courses.all_changes(before.courses, (_, old_course, new_course) => {
    was = old_course else return true
    course = new_course else return true
    course.title == was.title or before.sessions.get(was.latest_id())?.instructor_id == tx.user_id
  })
}

// Whether `longer` is `shorter` and then a session that only its own State has. None stands for a
// session that's on its own.
fn gains_session(without: State, shorter: Course?, within: State, longer: Course?) -> Bool {
  course = longer else return false
  earlier_ids = course.session_ids[..course.session_ids.size - 1]
  has_same_start = match shorter {
    some(start) => start.title == course.title and start.session_ids == earlier_ids
    none => earlier_ids.size == 1
  }

  has_same_start
    and within.sessions.has(course.latest_id())
    and not without.sessions.has(course.latest_id())
}
