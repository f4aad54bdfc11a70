// Proves that an instructor who can't drop a search is never stuck with it. With nobody else's
// help, they can take it over, start it and excuse the dogs. Nothing calls this.
import server/backend { User }
import ../share/trial { Mark }
import ./access
import ./invariants
import ./saved
import ./searches
import ./state { State }

pub fn instructor_can_end_seen_search(
  user: User,
  edit db: State,
  id: Text,
  number: Int,
  excuses: Map<Text, Mark>,
) {
  proved require invariants.all_hold(db) and saved.is_under_way_for(db, user.id, id, number)
  proved require db.sessions.row(id)?.instructor_id == user.id
  proved require db.searches.row((id, number)) is some(search) and search.seen_by.has(user.id)
  proved require every dog_id: Text {
    db.entries.row((id, dog_id)) is none or excuses.get(dog_id) == Mark.excused
  }

  claim succeeds and db.searches.row((id, number))?.stage == :finished

  if access.search(db, user, id, number).stage is :being_set {
    searches.change_helper(user, edit db, id, number, user.id)
    searches.mark_ready(user, edit db, id, number)
  }

  searches.finish(user, edit db, id, number, excuses)
}
