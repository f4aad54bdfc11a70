// A dog's results over all its sessions, for its owner.
import time
import server/backend { User }
import ../share/habits { Habit }
import ../share/results
import ../share/scoring { Score, Verdict }
import ./access
import ./reports
import ./state { State }

pub data PastResult {
  key session_id: Text,
  title: Text,
  date: time.Date,
  verdict: Verdict,
  scented: Score,
  empty: Score,
  habits: List<Habit>,
}

// The latest session comes first, and those that are still open are left out.
export query of_dog(user: User, db: State, dog_id: Text) -> List<PastResult> {
  session_ids = access.sessions_entered(db, user, dog_id)
  closed = session_ids.filter(id => access.session(db, user, id).is_closed)
  closed.map(id => past_result(db, user, id, dog_id)).sorted_by(past => past.date).reversed()
}

fn past_result(db: State, user: User, id: Str, dog_id: Str) -> PastResult {
  session = access.session(db, user, id)
  judged = reports.result_of(db, user, id, dog_id)
  runs = results.runs_in(judged.turns)
  PastResult {
    session_id: id,
    title: session.details.title,
    date: session.details.date,
    verdict: judged.verdict,
    scented: scoring.scented_score(runs),
    empty: scoring.empty_score(runs),
    habits: habits.habits_in(runs, session.plan.boxes),
  }
}
