// The rules that every change has to follow. Each function says whether one change keeps a rule,
// and `State.rules` in state.stet names them. They look only at the rows that changed.
import server/saved_state { Tx }
import ./roles { Role }
import ./state { Search, State }

pub fn names_are_own(before: State, after: State, tx: Tx) -> Bool {
  tx.role >= Role.instructor.rank()
    or after.names.all_changes(before.names, (person_id, _, _) => person_id == tx.user_id)
}

pub fn dogs_are_own(before: State, after: State, tx: Tx) -> Bool {
  after.dogs.all_old_rows(before.dogs, dog => dog.owner_id == tx.user_id)
    and after.dogs.all_new_values(before.dogs, dog => dog.owner_id, id => id == tx.user_id)
}

pub fn sessions_are_own(before: State, after: State, tx: Tx) -> Bool {
  after.sessions.all_old_rows(before.sessions, session => session.instructor_id == tx.user_id)
    and after.sessions.all_new_values(
      before.sessions,
      session => session.instructor_id,
      id => id == tx.user_id and tx.role >= Role.instructor.rank(),
    )
}

pub fn entries_are_own(before: State, after: State, tx: Tx) -> Bool {
  after.entries.all_changes(before.entries, (key, _, new_entry) => {
    entry = new_entry else return true
    entry.handler_id == tx.user_id
      and after.dogs.get(key.1)?.owner_id == tx.user_id
      and after.attendance.has((key.0, tx.user_id))
  })
}

pub fn searches_go_in_order(before: State, after: State, tx: Tx) -> Bool {
  after.searches.all_changes(before.searches, (key, old_search, new_search) => {
    search = new_search else return false
    is_instructor = before.sessions.get(key.0)?.instructor_id == tx.user_id
    was = old_search
      else return is_instructor and search.stage == :being_set and search.seen_by.is_empty()

    (is_instructor and is_instructors_step(was, search))
      or (was.helper_id == tx.user_id and is_helpers_step(was, search))
  })
}

// An instructor finishes a search, or changes its helper. Neither alters who has seen it.
fn is_instructors_step(was: Search, search: Search) -> Bool {
  search == Search { ..was, stage: :finished }
    or (was.stage == :being_set and search == Search { ..was, helper_id: search.helper_id })
}

// A helper looks at the layout, and then starts the search.
fn is_helpers_step(was: Search, search: Search) -> Bool {
  if was.stage != :being_set { return false }
  if was.seen_by.has(was.helper_id) { return search == Search { ..was, stage: :running } }
  var looked = copy was
  looked.seen_by.push(was.helper_id)
  search == looked
}
