// How far a session's searches have got. Nothing here depends on a layout or on someone else's
// call.
import server/backend { User }
import ../share/results { Part }
import ../share/trial { Call }
import ./access { Team }
import ./account
import ./namesakes
import ./reports
import ./state { Search, Stage, State }

pub type TurnStatus = waiting | called | sitting_out

// One dog's part in a search. `label` tells it from the others that are listed with it. `my_call`
// and `my_part` are only there for its own handler, who gets the second once the search is
// finished.
pub data Turn {
  team: Team,
  label: Text,
  status: TurnStatus,
  is_mine: Bool,
  my_call: Call?,
  my_part: Part?,
}

pub data Progress {
  key number: Int,
  stage: Stage,
  helper_id: Text,
  helper: Text,
  am_helper: Bool,
  has_helper_looked: Bool,
  drop_refusal: Text?,
  turns: List<Turn>,
}

// The newest search comes first. The whole class's turns are only listed for that one, and the
// earlier ones have just the user's own.
export query list(user: User, db: State, id: Text) -> List<Progress> {
  count = access.session(db, user, id).search_count
  teams = access.teams(db, user, id)
  my_teams = teams.filter(team => team.handler_id == user.id)
  numbers = List.filled_by(count, age => count - age)
  numbers.map(
    number => progress(db, user, id, number, if number == count { teams } else { my_teams })
  )
}

pub fn progress(db: State, user: User, id: Str, number: Int, teams: [Team]) -> Progress {
  search = access.search(db, user, id, number)
  labels = namesakes.labels(teams)
  Progress {
    number,
    stage: search.stage,
    helper_id: search.helper_id,
    helper: account.name_of(db, search.helper_id),
    am_helper: search.helper_id == user.id,
    has_helper_looked: search.seen_by.has(search.helper_id),
    drop_refusal: access.drop_refusal(user, search).map(reason => Text(reason)),
    turns: teams.map(team => Turn {
      team,
      label: labels[team.dog_id],
      status: status_of(search, team, has_called: db.runs.has((id, team.dog_id, number))),
      is_mine: team.handler_id == user.id,
      my_call: access.call(db, user, id, team.dog_id, number),
      my_part: if team.handler_id == user.id and search.stage is :finished {
        reports.part_in(db, user, id, team, number)
      } else {
        none
      },
    }),
  }
}

fn status_of(search: Search, team: Team, has_called: Bool) -> TurnStatus {
  if has_called { return :called }
  if search.seen_by.has(team.handler_id) { :sitting_out } else { :waiting }
}
