// The rules that every change has to follow. Each function says whether one change keeps a rule,
// and `State.rules` in state.stet names them. They look only at the rows that changed.
import server/saved_state { Tx }
import ./roles { Role }
import ./state { State }

pub fn names_are_own(before: State, after: State, tx: Tx) -> Bool {
  tx.role >= Role.instructor.rank()
    or after.names.all_changes(before.names, (person_id, _, _) => person_id == tx.user_id)
}

pub fn dogs_are_own(before: State, after: State, tx: Tx) -> Bool {
  after.dogs.all_old_rows(before.dogs, dog => dog.owner_id == tx.user_id)
    and after.dogs.all_new_values(before.dogs, dog => dog.owner_id, id => id == tx.user_id)
}

pub fn sessions_are_own(before: State, after: State, tx: Tx) -> Bool {
  after.sessions.all_old_rows(before.sessions, session => session.instructor_id == tx.user_id)
    and after.sessions.all_new_values(
      before.sessions,
      session => session.instructor_id,
      id => id == tx.user_id and tx.role >= Role.instructor.rank(),
    )
}

pub fn entries_are_own(before: State, after: State, tx: Tx) -> Bool {
  after.entries.all_changes(before.entries, (key, _, new_entry) => {
    entry = new_entry else return true
    entry.handler_id == tx.user_id
      and after.dogs.get(key.1)?.owner_id == tx.user_id
      and after.attendance.has((key.0, tx.user_id))
  })
}
