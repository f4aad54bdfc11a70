// Who may see and do what. Queries and mutations get their rows from these functions, and don't
// test the user themselves.
import calls
import server/backend { User }
import ./state { Dog, Session, State }

// ## Dogs

pub fn own_dog(db: State, user: User, id: Str) -> Dog {
  if db.dogs.get(id) is some(dog) and dog.owner_id == user.id { return dog }
  fail calls.not_found("That dog isn't on your list.")
}

// The user's dogs and their ids, in the order that they were added.
pub fn own_dogs(db: State, user: User) -> List<(Text, Dog)> {
  db.dogs.all_with_key(it => it.owner, user.id).to_list()
}

// ## Sessions

pub fn own_session_ids(db: State, user: User) -> List<Text> {
  db.attendance.all_with_key(it => it.person, user.id).keys().map(key => key.0)
}

// A stranger gets the same answer whether or not the session exists.
pub fn session(db: State, user: User, id: Str) -> Session {
  if db.sessions.get(id) is some(found) and db.attendance.has((id, user.id)) { return found }
  fail calls.not_found("You aren't in that session, or it has been deleted.")
}

pub fn is_instructor_of(user: User, found: Session) -> Bool { found.instructor_id == user.id }

// Only the instructor hands out the code, and it's no use once the session is closed.
pub fn class_code(user: User, found: Session) -> Text? {
  if is_instructor_of(user, found) and not found.is_closed { found.code } else { none }
}
