// How far a session's searches have got. Nothing here depends on a layout, and until the session is
// closed, nothing depends on what someone else called.
import server/backend { User }
import ../share/results { Part }
import ../share/trial { Call }
import ./access
import ./account
import ./invariants
import ./lineup { Team }
import ./reports
import ./saved
import ./state { Search, Stage, State }

pub type TurnStatus = waiting | called | sitting_out

// One dog's part in a search. Its `call` is there for its own handler, and for everyone once the
// session is closed. `my_part` is only for its handler, once the search is finished.
pub data Turn { team: Team, status: TurnStatus, is_mine: Bool, call: Call?, my_part: Part? }

pub data Progress {
  key number: Int,
  stage: Stage,
  helper_id: Text,
  helper: Text,
  am_helper: Bool,
  has_helper_looked: Bool,
  drop_refusal: Text?,
  turns: List<Turn>,
}

// The newest search comes first. The whole class's turns are only listed for that one, and the
// earlier ones have just the user's own.
export query list(user: User, db: State, id: Text) -> List<Progress> {
  // Everyone in the session gets each of its searches.
  claim if invariants.all_hold(db) { succeeds == saved.is_in_session(db, user.id, id) }
  claim if succeeds {
    db.sessions.row(id)?.search_count == result.size and every age, shown in result {
      shown.number == result.size - age
        and db.searches.row((id, shown.number))?.stage == shown.stage
    }
  }

  // Each finished one has the true part of every dog that the user has entered.
  claim if succeeds and invariants.all_hold(db) {
    every shown in result {
      every dog_id: Text {
        if db.entries.row((id, dog_id))?.handler_id == user.id {
          any turn in shown.turns { turn.team.dog_id == dog_id }
        }
      }
    }
  }

  claim if succeeds and invariants.all_hold(db) {
    every shown in result { has_true_parts(db, user.id, id, shown) }
  }

  count = access.session(db, user, id).search_count
  teams = lineup.teams(db, user, id)
  my_teams = teams.filter(team => team.handler_id == user.id)
  numbers = List.filled_by(count, age => count - age)

  // So nothing below is refused.
  prove if invariants.all_hold(db) {
    every number in numbers { db.searches.row((id, number)) is not none }
  }

  numbers.map(
    number => progress(db, user, id, number, if number == count { teams } else { my_teams })
  )
}

pub fn progress(db: State, user: User, id: Str, number: Int, teams: [Team]) -> Progress {
  claim if succeeds {
    result.turns.size == teams.size and every i, team in teams { result.turns[i].team == team }
  }

  claim if succeeds
      and invariants.all_hold(db)
      and every team in teams { lineup.is_entered(db, id, team) } {
    has_true_parts(db, user.id, id, result)
  }

  search = access.search(db, user, id, number)
  Progress {
    number,
    stage: search.stage,
    helper_id: search.helper_id,
    helper: account.name_of(db, search.helper_id),
    am_helper: search.helper_id == user.id,
    has_helper_looked: search.seen_by.has(search.helper_id),
    drop_refusal: access.drop_refusal(user, search).map(reason => Text(reason)),
    turns: teams.map(team => Turn {
      team,
      status: status_of(search, team, has_called: db.runs.has((id, team.dog_id, number))),
      is_mine: team.handler_id == user.id,
      call: access.call(db, user, id, team.dog_id, number),
      my_part: if team.handler_id == user.id and search.stage is :finished {
        reports.part_in(db, user, id, team, number)
      } else {
        none
      },
    }),
  }
}

// A turn has a part just if it's the user's own dog's, in a finished search.
spec fn has_true_parts(db: State, user_id: Str, id: Str, shown: Progress) -> Bool {
  is_finished = db.searches.row((id, shown.number))?.stage == :finished
  every turn in shown.turns {
    is_own = db.entries.row((id, turn.team.dog_id))?.handler_id == user_id
    match turn.my_part {
      some(part) => is_finished
        and is_own
        and saved.is_true_part(db, id, turn.team.dog_id, user_id, shown.number, part)
      none => not (is_finished and is_own)
    }
  }
}

fn status_of(search: Search, team: Team, has_called: Bool) -> TurnStatus {
  if has_called { return :called }
  if search.seen_by.has(team.handler_id) { :sitting_out } else { :waiting }
}
