// Who may see and do what. Queries and mutations ask these functions, and don't test the user
// themselves.
import calls
import server/backend { User }
import server/private_rows
import ../share/trial { Call, Layout, max_sessions_in_course }
import ./courses
import ./lineup
import ./roles { Role }
import ./runs
import ./saved
import ./state { Course, Dog, Search, Session, State }

// ## Dogs

pub fn own_dog(db: State, user: User, id: Str) -> Dog {
  if db.dogs.get(id) is some(dog) and dog.owner_id == user.id { return dog }
  fail calls.not_found("That dog isn't on your list.")
}

// The user's dogs and their ids, in the order that they were added.
pub fn own_dogs(db: State, user: User) -> List<(Text, Dog)> {
  db.dogs.all_with_key(it => it.owner, user.id).to_list()
}

pub fn sessions_entered(db: State, user: User, dog_id: Str) -> List<Text> {
  claim if succeeds { db.dogs.row(dog_id)?.owner_id == user.id }
  claim if succeeds {
    every id: Text { result.has(id) == (db.entries.row((id, dog_id)) is not none) }
  }

  _ = own_dog(db, user, dog_id)
  db.entries.all_with_key(it => it.dog, dog_id).keys().map(key => key.0)
}

// ## Sessions

pub fn own_session_ids(db: State, user: User) -> List<Text> {
  db.attendance.all_with_key(it => it.person, user.id).keys().map(key => key.0)
}

// A stranger gets the same answer whether or not the session exists.
pub fn session(db: State, user: User, id: Str) -> Session {
  if db.sessions.get(id) is some(found) and db.attendance.has((id, user.id)) { return found }
  fail calls.not_found("You aren't in that session, or it has been deleted.")
}

pub fn open_session(db: State, user: User, id: Str) -> Session {
  found = session(db, user, id)
  check_is_open(found)
  found
}

pub fn session_to_run(db: State, user: User, id: Str) -> Session {
  found = open_session(db, user, id)
  if not is_instructor_of(user, found) {
    fail calls.forbidden("Only this session's instructor can do that.")
  }

  found
}

pub fn check_is_open(found: Session) {
  if found.is_closed { fail calls.invalid("That session has been closed.") }
}

pub fn is_instructor_of(user: User, found: Session) -> Bool { found.instructor_id == user.id }

// Only the instructor hands out the code, and it's no use once the session is closed.
pub fn class_code(user: User, found: Session) -> Text? {
  if is_instructor_of(user, found) and not found.is_closed { found.code } else { none }
}

// ## Courses

// A stranger gets the same answer whether or not the course exists.
pub fn course(db: State, user: User, course_id: Str) -> Course {
  claim succeeds == saved.is_in_course(db, user.id, course_id)
  claim if succeeds {
    db.courses.row(course_id) is some(found) and identical(found, result)
  }

  if db.courses.get(course_id) is some(found)
      and not own_session_ids_in(db, user, found).is_empty() {
    return found
  }

  fail calls.not_found("You aren't in that course, or it's no longer a course.")
}

pub fn course_to_rename(db: State, user: User, course_id: Str) -> Course {
  found = course(db, user, course_id)
  if db.sessions.get(found.latest_id())?.instructor_id != user.id {
    fail calls.forbidden("Only this course's instructor can change its title.")
  }

  found
}

// In the order planned.
pub fn own_session_ids_in(db: State, user: User, found: Course) -> List<Text> {
  found.session_ids.filter(id => db.attendance.has((id, user.id)))
}

// A dog's course result would tell of every session that counts for it, so it's only shown to
// someone who was in them all.
pub fn dog_ids_shown(db: State, user: User, found: Course) -> List<Text> {
  claim every dog_id: Text {
    result.has(dog_id) == saved.is_shown(db, user.id, found, dog_id)
  }

  claim every i in 0..result.size {
    every j in 0..i { result[i] != result[j] }
  }

  entered = found.session_ids.flat_map(id => lineup.entered_dog_ids(db, id))
  Set.of(entered).into_list().filter(dog_id => is_shown(db, user, found, dog_id))
}

fn is_shown(db: State, user: User, found: Course, dog_id: Str) -> Bool {
  claim result == saved.is_shown(db, user.id, found, dog_id)

  counted = courses.counted_session_ids(db, found, dog_id)
  not counted.is_empty() and counted.all(id => db.attendance.has((id, user.id)))
}

// Returns why the user can't plan the session that follows this one, or none if they can.
pub fn following_refusal(db: State, user: User, id: Str) -> Text? {
  found = session(db, user, id)
  if not is_instructor_of(user, found) or user.role < Role.instructor.rank() {
    return "Only this session's instructor can plan the next."
  }

  if not found.is_closed { return "Close this session before you plan the next." }
  (_, course) = try db.course_of(id)
  if course.latest_id() != id { return "The next session has already been planned." }
  if course.session_ids.size == max_sessions_in_course {
    return "A course has up to {max_sessions_in_course} sessions."
  }

  none
}

// ## The class

// Returns why the user can't take someone out of a session, or none if they can. The class list
// asks this too, so the page offers only what the server would allow.
pub fn removal_refusal(db: State, user: User, id: Str, person_id: Str) -> Str? {
  found = session(db, user, id)
  if person_id != user.id and not is_instructor_of(user, found) {
    return "Only this session's instructor can remove someone else."
  }

  if person_id == found.instructor_id { return "An instructor can't leave their own session." }
  dog_ids = lineup.dog_ids_of(db, id, person_id)
  if dog_ids.any(dog_id => runs.is_bound(db, id, dog_id)) {
    return "A handler whose dog has a call or a no call stays in the session, since those are final."
  }

  if person_id == user.id and not dog_ids.is_empty() and has_dogs_due(db, user, id) {
    return "A handler whose dog is due in a search stays until that's finished."
  }

  if db.searches.get((id, found.search_count)) is some(latest)
      and latest.helper_id == person_id
      and latest.stage != :finished {
    return "A helper stays in the session until their search is finished."
  }

  none
}

// Returns why the user can't withdraw a dog that they've entered, or none if they can.
pub fn withdrawal_refusal(db: State, user: User, id: Str, dog_id: Str) -> Str? {
  if runs.call_count(db, id, dog_id) > 0 {
    return "That dog has a call in this session, and a call is final."
  }

  if runs.no_call_count(db, id, dog_id) > 0 {
    return "That dog has a no call in this session, which is as final as a call."
  }

  if has_dogs_due(db, user, id) {
    return "That dog is due in a search, and stays until that's finished."
  }

  none
}

// Whether any dogs that the user has entered are due in a search.
fn has_dogs_due(db: State, user: User, id: Str) -> Bool {
  db.sessions.get(id) is some(found)
    and db.searches.get((id, found.search_count)) is some(latest)
    and latest.is_due_for(user.id)
}

pub fn check_handles(db: State, user: User, id: Str, dog_id: Str) {
  if db.entries.get((id, dog_id))?.handler_id != user.id {
    fail calls.forbidden("You haven't entered that dog in this session.")
  }
}

// ## Searches

pub fn search(db: State, user: User, id: Str, number: Int) -> Search {
  _ = session(db, user, id)
  db.searches.get((id, number)) else fail calls.not_found("That search hasn't been drawn.")
}

// The user has to be its helper now, whether it's being set or already running.
pub fn search_to_help(db: State, user: User, id: Str, number: Int) -> Search {
  _ = open_session(db, user, id)
  found = search(db, user, id, number)
  if found.helper_id != user.id {
    fail calls.forbidden("You aren't the helper for search {number}.")
  }

  found
}

// Returns why the user can't finish a search before its boxes are ready, or none if nothing that
// they've seen stops them. Otherwise, they could choose the layouts that are run.
pub fn drop_refusal(user: User, found: Search) -> Str? {
  if found.stage != :being_set or not found.seen_by.has(user.id) { return none }
  "You've seen the layout, so you can't finish this search before its boxes are ready. Start it, taking over as helper if you need to, and then excuse the dogs. That's counted beside each verdict."
}

// Someone who has called can't help, since the layout would tell them whether they were right.
pub fn has_called_in(db: State, id: Str, number: Int, person_id: Str) -> Bool {
  claim result == saved.has_called(db, id, number, person_id)

  lineup.dog_ids_of(db, id, person_id).any(dog_id => db.runs.has((id, dog_id, number)))
}

// This is the only way to read a layout, as main.stet claims.
pub fn layout(db: State, user: User, id: Str, number: Int) -> Layout {
  // The user is in the session, and either it's closed or they're on record as having seen this.
  claim succeeds
    == (saved.is_in_session(db, user.id, id)
      and db.searches.row((id, number)) is some(drawn)
      and (saved.is_closed(db, id) or drawn.seen_by.has(user.id)))

  claim if succeeds { saved.layout(db, id, number) == result }

  has_looked = search(db, user, id, number).seen_by.has(user.id)
  if not has_looked and not session(db, user, id).is_closed {
    fail calls.forbidden("Only its helper sees a layout before the session is closed.")
  }

  stored = db.layouts.get((id, number)) else panic("a search is saved with its layout")
  stored.read(private_rows.read_as(id)) else panic("a layout belongs to its session")
}

// ## Calls

// This is the only way to read a call. It's none if there isn't one, or if it's still a secret.
pub fn call(db: State, user: User, id: Str, dog_id: Str, number: Int) -> Call? {
  claim succeeds == saved.is_in_session(db, user.id, id)

  // An open session gives up only the user's own calls, and a closed one gives up every call.
  spec is_open_to_user =
    saved.is_closed(db, id) or db.runs.row((id, dog_id, number))?.owner == user.id
  claim if succeeds {
    if is_open_to_user { result == saved.call(db, id, dog_id, number) } else { result is none }
  }

  is_closed = session(db, user, id).is_closed
  stored = try db.runs.get((id, dog_id, number))
  reader = private_rows.read_as(if is_closed { stored.owner } else { user.id })
  copy try stored.read(reader)
}

pub spec fn may_call(db: State, user_id: Str, id: Str, number: Int, dog_id: Str) -> Bool {
  db.attendance.row((id, user_id)) is not none
    and db.sessions.row(id)?.is_closed == false
    and db.entries.row((id, dog_id))?.handler_id == user_id
    and db.searches.row((id, number)) is some(drawn)
    and drawn.stage == :running
    and not drawn.seen_by.has(user_id)
    and db.runs.row((id, dog_id, number)) is none
}

pub fn check_may_call(db: State, user: User, id: Str, number: Int, dog_id: Str) {
  // The rules would all hold if every call were refused, so this claims just when one is allowed.
  claim succeeds == may_call(db, user.id, id, number, dog_id)

  _ = open_session(db, user, id)
  check_handles(db, user, id, dog_id)
  found = search(db, user, id, number)
  if found.seen_by.has(user.id) {
    fail calls.forbidden("You saw the layout of search {number}, so you can't handle a dog in it.")
  }

  if db.runs.has((id, dog_id, number)) {
    fail calls.invalid(
      "This dog's call in search {number} has already been made, and a call is final."
    )
  }

  match found.stage {
    :being_set => fail calls.invalid("The boxes aren't ready yet.")
    :running => {}
    :finished => fail calls.invalid("Search {number} is finished, so that call wasn't recorded.")
  }
}
