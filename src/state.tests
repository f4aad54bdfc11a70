// These tests break each rule in `State.rules` on purpose. The mutations never do, so nothing else
// would notice if a rule were weakened or removed.
import ../share/trial { usual_plan }
import ./sessions { setup_for }

fn dog_of(owner_id: Str) -> Dog { Dog { owner_id, name: "Rex", breed: "" } }

fn session_of(instructor_id: Str) -> Session {
  Session { instructor_id, details: setup_for("Birch").details, plan: usual_plan, code: "CODE" }
}

// Ann has a dog, and is in a session that Ines has planned.
fn sample_state() -> State {
  var sample = State {}
  sample.dogs.insert("rex", dog_of("ann"))
  sample.sessions.insert("s", session_of("ines"))
  sample.attendance.insert(("s", "ann"), Moment.epoch())
  sample
}

// Returns the name of the first rule that the edit breaks, or none if it's allowed.
fn broken_rule(before: State, user_id: Str, make_edit: fn(edit State)) -> Text? {
  role = if user_id == "ines" { Role.instructor } else { Role.member }
  var after = copy before, tx = saved_state.fake_tx(user_id, Moment.epoch(), role.rank())
  make_edit(edit after)
  saved_state.run_rules(before, after, edit tx)
  tx.broken_rule.map(error => Text(error.text()))
}

test "only an instructor can set someone else's name" {
  expect broken_rule(State {}, each("ann", "ines"), db => db.names.put("ann", "Ann")) is none
  expect broken_rule(State {}, "bo", db => db.names.put("ann", "Ann"))
    == "only an instructor can set someone else's name"
}

test "only its owner adds, edits or removes a dog" {
  (before, rule) = (sample_state(), "only its owner adds, edits or removes a dog")
  expect broken_rule(before, "ann", db => db.dogs.remove("rex")) is none
  expect broken_rule(before, "bo", db => db.dogs.remove("rex")) == rule
  expect broken_rule(before, "bo", db => db.dogs.put("rex", dog_of("bo"))) == rule
  expect broken_rule(before, "bo", db => db.dogs.put("new", dog_of("ann"))) == rule
}

test "only its instructor plans or changes a session" {
  (before, rule) = (sample_state(), "only its instructor plans or changes a session")
  expect broken_rule(State {}, "ines", db => db.sessions.put("s", session_of("ines"))) is none
  expect broken_rule(State {}, "ann", db => db.sessions.put("s", session_of("ann"))) == rule
  expect broken_rule(before, "ines", db => db.sessions.put("s", session_of("ann"))) == rule
  expect broken_rule(before, "ann", db => db.sessions.remove("s")) == rule
}

test "only its owner enters a dog, in a session they're in" {
  (before, rule) = (sample_state(), "only its owner enters a dog, in a session they're in")
  (anns, bos) = (Entry { handler_id: "ann" }, Entry { handler_id: "bo" })
  expect broken_rule(before, "ann", db => db.entries.put(("s", "rex"), anns)) is none
  expect broken_rule(before, "ann", db => db.entries.put(("s", "rex"), bos)) == rule
  expect broken_rule(before, "ann", db => db.entries.put(("s", "pip"), anns)) == rule
  expect broken_rule(before, "ann", db => db.entries.put(("other", "rex"), anns)) == rule
}
