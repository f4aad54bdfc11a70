// Data that was saved before the app had marks. It's read with no marks, and each search has its
// default for `is_marked`.
import calls
import server/backend { fake_user }
import server/private_rows { Private }
import ../share/results
import ../share/scoring { Score, runs_of }
import ../share/trial { Layout, Mark, usual_plan }
import ./courses
import ./history
import ./reports
import ./searches
import ./state { Course, Dog, Entry, Search, Session, Stage, State }
import ./testing/class { setup_for }

// Ines's session has a search for each stage. Cy has entered Pip, who has no calls yet.
fn older_state(stages: [Stage], is_closed: Bool) -> State {
  var db = State {}
  db.sessions.insert("s", Session {
    instructor_id: "ines",
    details: setup_for("Birch").details,
    plan: usual_plan,
    code: "CODE",
    search_count: stages.size,
    is_closed,
  })

  for person in ["ines", "cy"] { db.attendance.insert(("s", person), Moment.epoch()) }
  db.dogs.insert("pip", Dog { owner_id: "cy", name: "Pip", breed: "" })
  db.entries.insert(("s", "pip"), Entry { handler_id: "cy" })
  for i, stage in stages {
    db.searches.insert(("s", i + 1), Search { helper_id: "ines", seen_by: ["ines"], stage })
    db.layouts.insert(("s", i + 1), Private("s", Layout.scent_in(1)))
  }

  db
}

test "a dog that passed on 6 searches of 16 before there were marks still passes" {
  var db = older_state(List.filled(16, Stage.finished), is_closed: true)
  for i, run in runs_of("1>1 2>2 3>3 4>4 0>0 0>0") {
    db.layouts.put(("s", i + 1), Private("s", run.layout))
    db.runs.insert(("s", "pip", i + 1), Private("cy", run.call))
  }

  pip = reports.for_dog(fake_user("cy"), db, "s", "pip")
  expect pip.verdict is :passed and pip.turns[6..].all(turn => turn.part is :did_not_run)
  expect history.of_dog(fake_user("cy"), db, "pip")[0].summary.verdict is :passed
}

test "a closed session keeps its verdicts, though its instructor dropped searches that she'd seen" {
  var db = older_state(List.filled(8, Stage.finished), is_closed: true)
  for i, run in runs_of("2>2 2>2 2>2 2>2 0>0 0>0") {
    _ = db.searches.update(("s", i + 1), search => { search.is_marked = true })
    db.layouts.put(("s", i + 1), Private("s", run.layout))
    db.runs.insert(("s", "pip", i + 1), Private("cy", run.call))
  }

  pip = reports.for_dog(fake_user("cy"), db, "s", "pip")
  expect pip.verdict is :passed and pip.turns[6..].all(turn => turn.part is :did_not_run)
}

test "an older session's calls count in a course, and the searches that a dog didn't run don't" {
  var db = older_state(List.filled(16, Stage.finished), is_closed: true)
  for i, run in runs_of("1>1 2>2 3>3 4>4 0>0 0>0") {
    db.layouts.put(("s", i + 1), Private("s", run.layout))
    db.runs.insert(("s", "pip", i + 1), Private("cy", run.call))
  }

  details = setup_for("Sunday").details
  db.sessions.insert("t", Session { instructor_id: "ines", details, plan: usual_plan, code: "T" })
  db.courses.insert("c", Course { title: "Spring", session_ids: ["s", "t"] })
  [pip] = courses.report(fake_user("cy"), db, "c").dogs else panic("there's one")
  expect pip.verdict is :passed
  turns = results.pooled_turns(pip.sessions)
  expect results.runs_in(turns).size == 6 and results.no_calls_in(turns) == []
}

test "an older search counts against nobody, and one that's still running needs its marks" {
  var db = older_state([:finished, :running], is_closed: false)
  (ines, cy, no_call) =
    (fake_user("ines"), fake_user("cy"), Map.of(["pip"], id => (Text(id), Mark.no_call)))
  searches.finish(ines, edit db, "s", 1, no_call)
  expect searches.finish(ines, edit db, "s", 2, Map()) fails calls.CallError(e)
    and e.message == "Choose Excused or No call for Pip."
  searches.finish(ines, edit db, "s", 2, no_call)
  reports.close(ines, edit db, "s")
  expect reports.for_dog(cy, db, "s", "pip").turns.map(turn => turn.part)
    == [:did_not_run, :marked(:no_call)]
  expect history.of_dog(cy, db, "pip")[0].summary.scores.scented == Score { right: 0, searches: 1 }
}
