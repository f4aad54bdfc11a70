// Who is in a session, and which dogs they've entered.
import calls
import server/backend { After, Tx, User }
import ./access
import ./account
import ./class_codes
import ./lineup { Team }
import ./runs
import ./saved
import ./state { Entry, Session, State }

pub data EnteredDog {
  key id: Text,
  name: Text,
  label: Text,  // This is its Team's.
  call_count: Size,
  no_call_count: Size,
  may_withdraw: Bool,
}

pub data Attendee {
  key id: Text,
  name: Text,
  is_me: Bool,
  is_instructor: Bool,
  may_remove: Bool,
  dogs: List<EnteredDog>,
}

// The instructor comes first, as the first to have joined.
export query list(user: User, db: State, id: Text) -> List<Attendee> {
  claim succeeds == saved.is_in_session(db, user.id, id)

  teams = lineup.teams(db, user, id)
  attendee_ids(db, user, id).map(person_id => attendee(db, user, id, person_id, teams))
}

// In the order that they joined.
pub fn attendee_ids(db: State, user: User, id: Str) -> List<Text> {
  claim succeeds == saved.is_in_session(db, user.id, id)

  _ = access.session(db, user, id)
  attendance = db.attendance.all().under(id).to_list()
  attendance.sorted_by(((_, joined_at)) => joined_at).map(((key, _)) => key.1)
}

pub fn attendee(db: State, user: User, id: Str, person_id: Str, teams: [Team]) -> Attendee {
  claim succeeds == saved.is_in_session(db, user.id, id)

  Attendee {
    id: person_id,
    name: account.name_of(db, person_id),
    is_me: person_id == user.id,
    is_instructor: person_id == access.session(db, user, id).instructor_id,
    may_remove: access.removal_refusal(db, user, id, person_id) is none,
    dogs: teams.filter(team => team.handler_id == person_id).map(team => EnteredDog {
      id: team.dog_id,
      name: team.dog,
      label: team.label,
      call_count: runs.call_count(db, id, team.dog_id),
      no_call_count: runs.no_call_count(db, id, team.dog_id),
      may_withdraw: person_id == user.id
        and access.withdrawal_refusal(db, user, id, team.dog_id) is none,
    }),
  }
}

// Returns the session's id. Someone who is already in it is just led back there.
export mutation join(user: User, edit db: State, edit tx: Tx, code: Text) -> Text {
  (id, session) = db.sessions.find(it => it.code, class_codes.from_typed(code))
    else fail calls.invalid("No session has that code. Check it with your instructor.")

  if db.attendance.has((id, user.id)) { return id }
  access.check_is_open(session)
  db.attendance.insert((id, user.id), tx.now)
  id
}

// Someone leaves, or their instructor removes them. Any layout that they saw stays on record, in
// case they come back.
export mutation remove(user: User, edit db: State, id: Text, person_id: Text) {
  _ = access.open_session(db, user, id)
  if access.removal_refusal(db, user, id, person_id) is some(reason) {
    fail calls.forbidden(reason)
  }

  remove_entries(edit db, id, lineup.dog_ids_of(db, id, person_id))
  db.attendance.remove((id, person_id))
}

// For when the code has reached someone who shouldn't have it.
export mutation change_code(_: User, id: Text) -> After<NewCode, ()> {
  After(NewCode { id, code: class_codes.random_code() })
}

data NewCode { id: Text, code: Text }

NewCode is backend.Change {
  fn save(self, user: User, edit db: State, edit _tx: Tx) {
    db.sessions.put(@id, Session { ..access.session_to_run(db, user, @id), code: @code })
  }
}

export mutation enter_dog(user: User, edit db: State, id: Text, dog_id: Text) {
  // A dog is entered just when its owner asks, in an open session where no search is running.
  spec is_running = (old db).sessions.row(id) is some(found)
    and (old db).searches.row((id, found.search_count))?.stage == :running
  claim succeeds
    == (saved.is_in_session(old db, user.id, id)
      and not saved.is_closed(old db, id)
      and (old db).dogs.row(dog_id)?.owner_id == user.id
      and (not is_running or (old db).entries.row((id, dog_id)) is not none))
  claim if succeeds { db.entries.row((id, dog_id)) is not none }

  latest = access.open_session(db, user, id).search_count
  _ = access.own_dog(db, user, dog_id)
  if db.entries.has((id, dog_id)) { return }
  if db.searches.get((id, latest))?.stage == :running {
    fail calls.invalid(
      "Search {latest} is running. Wait for it to finish, and then enter your dog."
    )
  }

  db.entries.insert((id, dog_id), Entry { handler_id: user.id })
}

export mutation withdraw_dog(user: User, edit db: State, id: Text, dog_id: Text) {
  _ = access.open_session(db, user, id)
  access.check_handles(db, user, id, dog_id)
  if access.withdrawal_refusal(db, user, id, dog_id) is some(reason) { fail calls.invalid(reason) }
  remove_entries(edit db, id, [dog_id])
}

// Every dog that's taken out of a session goes by this.
pub fn remove_entries(edit db: State, id: Str, dog_ids: [Text]) {
  spec entries_before = db.entries
  for dog_id in dog_ids {
    // The only entries to have changed are those that have gone, which weren't bound.
    invariant every session_id: Text {
      every dog: Text {
        db.entries.row((session_id, dog)) == entries_before.row((session_id, dog))
          or (session_id == id
            and db.entries.row((session_id, dog)) is none
            and (any listed in dog_ids { listed == dog })
            and not runs.is_bound(db, id, dog))
      }
    }

    // No caller lets such a dog get this far. But a delete knows only that no search was drawn, and
    // the proof of `rules.calls_are_final` starts from any rows at all, so it needs this test.
    if runs.is_bound(db, id, dog_id) { panic("a dog with a call or a no call stays entered") }
    db.entries.remove((id, dog_id))
  }
}
