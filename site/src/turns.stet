// What the page works out from the turns of the search that's under way.
import ../../src/progress { Progress }

// Someone who has called in the search can't see its layout, so they can't help with it.
pub fn has_called(search: Progress, person_id: Str) -> Bool {
  search.turns.any(turn => turn.team.handler_id == person_id and turn.status is :called)
}
