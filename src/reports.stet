// Closing a session, and the report that this reveals.
import calls
import server/backend { User }
import ../share/results { DogResult, Part, Report, RevealedSearch, RevealedTurn }
import ./access
import ./account
import ./invariants
import ./lineup { Team }
import ./saved
import ./searches
import ./state { Session, State }

export mutation close(user: User, edit db: State, id: Text) {
  session = access.session_to_run(db, user, id)
  if session.search_count == 0 { fail calls.invalid("No search has been drawn yet.") }
  searches.check_none_is_under_way(db, id, session)
  db.sessions.put(id, Session { ..session, is_closed: true })
}

// This is none until the session is closed.
export query for_session(user: User, db: State, id: Text) -> Report? {
  // Everyone in the session gets its report, once it's closed.
  claim if invariants.all_hold(db) { succeeds == saved.is_in_session(db, user.id, id) }
  claim if succeeds { (result is not none) == saved.is_closed(db, id) }
  claim if succeeds and result is some(report) { saved.is_true_report(db, id, report) }

  // A wrong call that was left out could pass a dog, so none is, whatever its dog or its number.
  claim if succeeds and result is some(report) and invariants.all_hold(db) {
    every dog_id: Text {
      every number: Int {
        if saved.call(db, id, dog_id, number) is some(call) {
          any dog in report.dogs {
            dog.dog_id == dog_id and dog.turns.get(number - 1)?.part == Part.ran(call)
          }
        }
      }
    }
  }

  // Nor is a no call.
  claim if succeeds and result is some(report) and invariants.all_hold(db) {
    every dog_id: Text {
      every number: Int {
        if db.marks.row((id, dog_id, number)) is some(:no_call) {
          any dog in report.dogs {
            dog.dog_id == dog_id and dog.turns.get(number - 1)?.part == Part.marked(:no_call)
          }
        }
      }
    }
  }

  session = access.session(db, user, id)
  if not session.is_closed { return none }

  // So nothing below is refused.
  prove if invariants.all_hold(db) {
    every i in 0..session.search_count { db.searches.row((id, i + 1)) is not none }
  }

  Report {
    searches: List.filled_by(session.search_count, i => revealed_search(db, user, id, i + 1)),
    dogs: lineup.teams(db, user, id).map(team => dog_result(db, user, id, team)),
  }
}

export query for_dog(user: User, db: State, id: Text, dog_id: Text) -> DogResult {
  claim if invariants.all_hold(db) {
    succeeds
      == (saved.is_in_session(db, user.id, id)
        and saved.is_closed(db, id)
        and db.entries.row((id, dog_id)) is not none)
  }

  claim if succeeds {
    result.dog_id == dog_id and saved.is_true_result(db, id, result)
  }

  result_of(db, user, id, dog_id)
}

pub fn result_of(db: State, user: User, id: Str, dog_id: Str) -> DogResult {
  claim if invariants.all_hold(db) {
    succeeds == (saved.is_in_session(db, user.id, id) and saved.counts_for(db, id, dog_id))
  }

  claim if succeeds {
    result.dog_id == dog_id and saved.is_true_result(db, id, result)
  }

  if not access.session(db, user, id).is_closed {
    fail calls.forbidden("The results stay hidden until the instructor closes the session.")
  }

  dog_result(db, user, id, lineup.team(db, user, id, dog_id))
}

fn revealed_search(db: State, user: User, id: Str, number: Int) -> RevealedSearch {
  RevealedSearch {
    number,
    layout: access.layout(db, user, id, number),
    seen_by: access.search(db, user, id, number).seen_by
      .map(person_id => account.name_of(db, person_id)),
  }
}

pub fn dog_result(db: State, user: User, id: Str, team: Team) -> DogResult {
  spec is_judged = saved.is_closed(db, id) and lineup.is_entered(db, id, team)
  claim if is_judged and invariants.all_hold(db) {
    succeeds == saved.is_in_session(db, user.id, id)
  }

  claim if is_judged and succeeds {
    result.dog_id == team.dog_id and saved.is_true_result(db, id, result)
  }

  session = access.session(db, user, id)
  turns = List.filled_by(session.search_count, i => RevealedTurn {
    number: i + 1,
    layout: access.layout(db, user, id, i + 1),
    part: part_in(db, user, id, team, i + 1),
  })

  proof if is_judged {
    saved.true_turns_have_saved_runs(db, id, team.dog_id, team.handler_id, turns)
  }

  DogResult {
    dog_id: team.dog_id,
    dog: team.dog,
    label: team.label,
    breed: team.breed,
    handler: team.handler,
    is_mine: team.handler_id == user.id,
    verdict: results.verdict_on(turns, session.plan.standard),
    turns,
  }
}

// A handler is shown this of their own dog before the close, too.
pub fn part_in(db: State, user: User, id: Str, team: Team, number: Int) -> Part {
  if access.call(db, user, id, team.dog_id, number) is some(call) { return :ran(call) }
  if db.marks.get((id, team.dog_id, number)) is some(mark) { return :marked(mark) }
  search = access.search(db, user, id, number)
  if search.seen_by.has(team.handler_id) { return :sat_out }
  if search.is_marked { :not_entered } else { :did_not_run }
}
