// These tests break each rule in `State.rules` on purpose. The mutations never do, so nothing else
// would notice if a rule were weakened or removed.
import ../share/trial { BoxNumber, usual_plan }
import ./testing/class { setup_for }

fn dog_of(owner_id: Str) -> Dog { Dog { owner_id, name: "Rex", breed: "" } }

fn session_of(instructor_id: Str) -> Session {
  Session { instructor_id, details: setup_for("Birch").details, plan: usual_plan, code: "CODE" }
}

// Ann has a dog, and is in a session that Ines has planned.
fn sample_state() -> State {
  var sample = State {}
  sample.dogs.insert("rex", dog_of("ann"))
  sample.sessions.insert("s", session_of("ines"))
  sample.attendance.insert(("s", "ann"), Moment.epoch())
  sample
}

// Returns the name of the first rule that the edit breaks, or none if it's allowed.
fn broken_rule(before: State, user_id: Str, make_edit: fn(edit State)) -> Text? {
  role = if user_id == "ines" { Role.instructor } else { Role.member }
  var after = copy before, tx = saved_state.fake_tx(user_id, Moment.epoch(), role.rank())
  make_edit(edit after)
  saved_state.run_rules(before, after, edit tx)
  tx.broken_rule.map(error => Text(error.text()))
}

test "only an instructor can set someone else's name" {
  expect broken_rule(State {}, each("ann", "ines"), db => db.names.put("ann", "Ann")) is none
  expect broken_rule(State {}, "bo", db => db.names.put("ann", "Ann"))
    == "only an instructor can set someone else's name"
}

test "only its owner adds, edits or removes a dog" {
  (before, rule) = (sample_state(), "only its owner adds, edits or removes a dog")
  expect broken_rule(before, "ann", db => db.dogs.remove("rex")) is none
  expect broken_rule(before, "bo", db => db.dogs.remove("rex")) == rule
  expect broken_rule(before, "bo", db => db.dogs.put("rex", dog_of("bo"))) == rule
  expect broken_rule(before, "bo", db => db.dogs.put("new", dog_of("ann"))) == rule
}

test "only its instructor plans or changes a session" {
  (before, rule) = (sample_state(), "only its instructor plans or changes a session")
  expect broken_rule(State {}, "ines", db => db.sessions.put("s", session_of("ines"))) is none
  expect broken_rule(State {}, "ann", db => db.sessions.put("s", session_of("ann"))) == rule
  expect broken_rule(before, "ines", db => db.sessions.put("s", session_of("ann"))) == rule
  expect broken_rule(before, "ann", db => db.sessions.remove("s")) == rule
}

test "people join by themselves or with their course, and only the instructor removes them" {
  (before, now) = (sample_state(), Moment.epoch())
  rule = "people join by themselves or with their course, and only the instructor removes them"
  expect broken_rule(before, "bo", db => db.attendance.put(("s", "bo"), now)) is none
  expect broken_rule(before, "ines", db => db.attendance.put(("s", "bo"), now)) == rule
  expect broken_rule(before, each("ann", "ines"), db => db.attendance.remove(("s", "ann"))) is none
  expect broken_rule(before, "bo", db => db.attendance.remove(("s", "ann"))) == rule
}

test "only its owner enters a dog, in a session they're in" {
  (before, rule) = (sample_state(), "only its owner enters a dog, in a session they're in")
  (anns, bos) = (Entry { handler_id: "ann" }, Entry { handler_id: "bo" })
  expect broken_rule(before, "ann", db => db.entries.put(("s", "rex"), anns)) is none
  expect broken_rule(before, "ann", db => db.entries.put(("s", "rex"), bos)) == rule
  expect broken_rule(before, "ann", db => db.entries.put(("s", "pip"), anns)) == rule
  expect broken_rule(before, "ann", db => db.entries.put(("other", "rex"), anns)) == rule
}

// The sample, with a first search that Hal helps with.
fn with_search(stage: Stage, seen_by: List<Text>) -> State {
  var sample = sample_state()
  sample.sessions.put("s", Session { ..session_of("ines"), search_count: 1 })
  sample.entries.insert(("s", "rex"), Entry { handler_id: "ann" })
  sample.searches.insert(("s", 1), Search { helper_id: "hal", seen_by, stage })
  sample.layouts.insert(("s", 1), Private("s", Layout.all_empty))
  sample
}

test "a layout never changes" {
  (before, rule) = (with_search(:being_set, []), "a layout never changes")
  expect broken_rule(before, "ines", db => db.layouts.remove(("s", 1))) == rule
  expect broken_rule(
    before,
    "ines",
    db => db.layouts.put(("s", 1), Private("s", Layout.scent_in(1))),
  ) == rule
}

fn set_count(edit db: State, count: Size) {
  _ = db.sessions.update("s", session => { session.search_count = count })
}

fn close_session(edit db: State) {
  _ = db.sessions.update("s", session => { session.is_closed = true })
}

// Makes the edits that a draw does.
fn draw_search(edit db: State, number: Size) {
  set_count(edit db, number)
  db.searches.put(("s", number), Search { helper_id: "hal" })
  db.layouts.put(("s", number), Private("s", Layout.all_empty))
}

test "an open session's instructor adds a layout with its search" {
  (before, rule) = (sample_state(), "an open session's instructor adds a layout with its search")
  layout = Private("s", Layout.all_empty)
  expect broken_rule(before, "ines", db => draw_search(edit db, 1)) is none
  expect broken_rule(before, "ines", db => db.layouts.put(("s", 1), layout)) == rule
  expect broken_rule(before, "ines", db => {
    draw_search(edit db, 1)
    db.layouts.remove(("s", 1))
  }) == rule

  expect broken_rule(before, "ines", db => {
    draw_search(edit db, 1)
    db.layouts.put(("s", 1), Private("another session", Layout.all_empty))
  }) == rule

  var waiting = with_search(:running, ["hal"])
  waiting.layouts.remove(("s", 1))
  expect broken_rule(waiting, "ines", db => db.layouts.put(("s", 1), layout)) == rule
}

// Other rules refuse these draws first, so this asks the rule itself.
test "nobody else adds a layout, and nor does the instructor once the session is closed" {
  (user_id, is_closed) = (each("ines", "ann"), each(false, true))
  var before = sample_state()
  before.sessions.put("s", Session { ..session_of("ines"), is_closed })
  var after = copy before
  draw_search(edit after, 1)
  tx = saved_state.fake_tx(user_id, Moment.epoch(), Role.instructor.rank())
  expect rule.layouts_come_with_searches(before, after, tx) == (user_id == "ines" and not is_closed)
}

fn may_step(
  before: State,
  user_id: Str,
  helper_id: Str,
  stage: Stage,
  seen_by: List<Text>,
) -> Bool {
  search = Search { helper_id, seen_by, stage }
  broken_rule(before, user_id, db => db.searches.put(("s", 1), search)) is none
}

test "each step of a search is taken in turn, by the right person" {
  var undrawn = with_search(:being_set, [])
  undrawn.searches.remove(("s", 1))
  expect may_step(undrawn, "ines", "hal", :being_set, [])
  expect not may_step(undrawn, "hal", "hal", :being_set, [])
  expect not may_step(undrawn, "ines", "hal", :being_set, ["ines"])

  drawn = with_search(:being_set, [])
  expect may_step(drawn, "hal", "hal", :being_set, ["hal"])
  expect not may_step(drawn, "ann", "hal", :being_set, ["ann"])
  expect not may_step(drawn, "hal", "hal", :running, [])

  seen = with_search(:being_set, ["hal"])
  expect may_step(seen, "ines", "bo", :being_set, ["hal"])
  expect not may_step(seen, each("ines", "hal"), "hal", :being_set, [])
  expect broken_rule(seen, "ines", db => db.searches.remove(("s", 1))) is not none

  // A running search isn't finished without being marked.
  expect may_step(seen, "ines", "hal", :finished, ["hal"])
  expect not may_step(with_search(:running, ["ann"]), "ines", "hal", :finished, ["ann"])

  expect not may_step(with_search(:finished, ["hal"]), each("ines", "hal"), "hal", :running, [
    "hal",
  ])
}

test "only the instructor changes the helper, before the finish, and changes nothing else" {
  running = with_search(:running, ["hal"])
  expect may_step(running, "ines", "ann", :running, ["hal"])
  expect not may_step(running, each("hal", "ann"), "ann", :running, ["hal"])
  expect not may_step(running, "ines", "ann", :being_set, ["hal"])
  expect not may_step(running, "ines", "ann", :running, [])
  expect not may_step(running, "ines", "ann", :running, ["hal", "ann"])
  expect not may_step(with_search(:finished, ["hal"]), "ines", "ann", :finished, ["hal"])
}

test "a helper who has taken over looks once, before the finish, and is listed last" {
  running = with_search(:running, ["bo"])
  expect may_step(running, "hal", "hal", :running, ["bo", "hal"])
  expect not may_step(running, each("ines", "bo"), "hal", :running, ["bo", "hal"])
  expect not may_step(running, "hal", "hal", :running, ["hal", "bo"])
  expect not may_step(with_search(:running, ["hal"]), "hal", "hal", :running, ["hal", "hal"])
  expect not may_step(with_search(:finished, ["bo"]), "hal", "hal", :finished, ["bo", "hal"])
}

test "whoever saw a layout doesn't finish its search before it runs" {
  rule = "whoever saw a layout doesn't finish its search before it runs"
  seen_by: List<Text> = each(["ines"], ["ines", "hal"], ["hal", "ines"])
  (seen, unseen) = (with_search(:being_set, seen_by), with_search(:being_set, ["hal"]))
  expect broken_rule(seen, "ines", db => finish_search(edit db, none)) == rule
  expect broken_rule(unseen, "ines", db => finish_search(edit db, none)) is none
  running = with_search(:running, seen_by)
  expect broken_rule(running, "ines", db => finish_search(edit db, Mark.excused)) is none
}

fn call_for_rex(edit db: State, handler_id: Str, call: Call = :clear) {
  db.runs.put(("s", "rex", 1), Private(handler_id, call))
}

test "a call is final" {
  var before = with_search(:running, ["hal"])
  expect broken_rule(before, "ines", db => db.entries.remove(("s", "rex"))) is none
  call_for_rex(edit before, "ann")
  rule = "a call or a mark is final"
  expect broken_rule(before, "ann", db => call_for_rex(edit db, "ann", :alert(1))) == rule
  expect broken_rule(before, "ines", db => db.runs.remove(("s", "rex", 1))) == rule
  expect broken_rule(before, each("ann", "ines"), db => db.entries.remove(("s", "rex"))) == rule
}

test "a dog that has a call keeps its name" {
  var before = with_search(:running, ["hal"])
  (renamed, with_breed) =
    (Dog { ..dog_of("ann"), name: "Pip" }, Dog { ..dog_of("ann"), breed: "Beagle" })
  expect broken_rule(before, "ann", db => db.dogs.put("rex", renamed)) is none
  call_for_rex(edit before, "ann")
  expect broken_rule(before, "ann", db => db.dogs.put("rex", with_breed)) is none
  expect broken_rule(before, "ann", db => db.dogs.put("rex", renamed))
    == "a dog that has a call or a no call keeps its name"
}

test "only a dog's handler calls, while the search is running" {
  (running, finished) = (with_search(:running, ["hal"]), with_search(:finished, ["hal"]))
  rule = "only a dog's handler calls, while the search is running"
  expect broken_rule(running, "ann", db => call_for_rex(edit db, "ann")) is none
  expect broken_rule(running, "bo", db => call_for_rex(edit db, each("ann", "bo"))) == rule
  expect broken_rule(finished, "ann", db => call_for_rex(edit db, "ann")) == rule
}

test "a layout or a call names only a box in the row" {
  box: BoxNumber = each(1, 6, 7, 8)
  rule: Text? = if box <= 6 { none } else { "a layout or a call names only a box in the row" }
  running = with_search(:running, ["hal"])
  expect broken_rule(running, "ann", db => call_for_rex(edit db, "ann", :alert(box))) == rule
  expect broken_rule(sample_state(), "ines", db => {
    draw_search(edit db, 1)
    db.layouts.put(("s", 1), Private("s", Layout.scent_in(box)))
  }) == rule
}

test "whoever saw a layout handles no dog in that search" {
  expect broken_rule(
    with_search(:running, ["ann", "hal"]),
    "ann",
    db => call_for_rex(edit db, "ann"),
  ) == "whoever saw a layout handles no dog in that search"
}

test "nobody is shown a layout after making a call in it" {
  var before = with_search(:running, ["hal"])
  handed_over = Search { helper_id: "ann", seen_by: ["hal"], stage: :running }
  before.searches.put(("s", 1), handed_over)
  looked = Search { ..handed_over, seen_by: ["hal", "ann"] }
  expect broken_rule(before, "ann", db => db.searches.put(("s", 1), looked)) is none
  call_for_rex(edit before, "ann")
  expect broken_rule(before, "ann", db => db.searches.put(("s", 1), looked))
    == "nobody is shown a layout after making a call in it"
}

test "a plan is fixed once a search is drawn" {
  var easier = session_of("ines")
  easier.plan.standard.empty.percent = 1
  expect broken_rule(sample_state(), "ines", db => db.sessions.put("s", easier)) is none

  (before, rule) = (with_search(:running, ["hal"]), "a plan is fixed once a search is drawn")
  easier.search_count = 1
  expect broken_rule(before, "ines", db => db.sessions.put("s", easier)) == rule
  expect broken_rule(before, "ines", db => db.sessions.put("s", session_of("ines"))) == rule
  expect broken_rule(before, "ines", db => db.sessions.remove("s")) == rule
  uncounted = Search { helper_id: "hal" }
  expect broken_rule(sample_state(), "ines", db => db.searches.put(("s", 1), uncounted)) == rule
}

test "a closed session never changes" {
  var before = with_search(:running, ["hal"])
  open = Session { ..session_of("ines"), search_count: 1 }
  before.sessions.put("s", Session { ..open, is_closed: true })
  (rule, next) = ("a closed session never changes", Search { helper_id: "hal" })
  expect broken_rule(before, "ines", db => db.sessions.put("s", open)) == rule
  expect broken_rule(before, "ines", db => db.searches.put(("s", 2), next)) == rule
  expect broken_rule(before, "ann", db => call_for_rex(edit db, "ann")) == rule
  expect broken_rule(before, "ines", db => db.marks.put(("s", "rex", 1), :no_call)) == rule
  expect broken_rule(before, "ann", db => db.entries.remove(("s", "rex"))) == rule
  expect broken_rule(before, "bo", db => db.attendance.put(("s", "bo"), Moment.epoch())) == rule
}

test "a session has just the searches that it counts" {
  (before, rule) = (with_search(:finished, []), "a session has just the searches that it counts")
  expect broken_rule(before, "ines", db => draw_search(edit db, 2)) is none
  expect broken_rule(before, "ines", db => draw_search(edit db, 3)) == rule
  expect broken_rule(before, "ines", db => set_count(edit db, 2)) == rule
  expect broken_rule(before, "ines", db => {
    draw_search(edit db, each(0, 2))
    set_count(edit db, 1)
  }) == rule
}

test "a search is finished before the next, or the close" {
  stage = each(Stage.being_set, Stage.running, Stage.finished)
  before = with_search(stage, ["hal"])
  rule: Text? = if stage is :finished {
    none
  } else {
    "a search is finished before the next, or the close"
  }

  expect broken_rule(before, "ines", db => draw_search(edit db, 2)) == rule
  expect broken_rule(before, "ines", db => close_session(edit db)) == rule
}

test "one change can't draw two searches, or draw one and close" {
  (before, rule) = (sample_state(), "a search is finished before the next, or the close")
  expect broken_rule(before, "ines", db => {
    draw_search(edit db, 1)
    if each(true, false) { draw_search(edit db, 2) } else { close_session(edit db) }
  }) == rule
}

test "a call's dog is entered, and an entered dog exists" {
  var before = with_search(:running, ["hal"])
  expect broken_rule(before, "ann", db => db.dogs.remove("rex"))
    == "a call's dog is entered, and an entered dog exists"

  // A start tests every row in this way.
  call_for_rex(edit before, "ann")
  expect invariants.calls_keep_their_dogs(State {}, before)
  match each(0, 1, 2) {
    0 => before.entries.remove(("s", "rex"))
    1 => before.entries.put(("s", "rex"), Entry { handler_id: "bo" })
    else => before.dogs.remove("rex")
  }

  expect not invariants.calls_keep_their_dogs(State {}, before)
}

// Makes the edits that finishing the first search does, with this mark for Rex.
fn finish_search(edit db: State, mark: Mark?) {
  _ = db.searches.update(("s", 1), search => {
    search.is_marked = search.stage is :running
    search.stage = :finished
  })

  if mark is some(given) { db.marks.put(("s", "rex", 1), given) }
}

test "a finish leaves each due dog with either a call or a mark" {
  var running = with_search(:running, ["hal"])
  (mark, rule) =
    (each(Mark.excused, Mark.no_call), "a finish leaves each due dog with either a call or a mark")
  expect broken_rule(running, "ines", db => finish_search(edit db, mark)) is none
  expect broken_rule(running, "ines", db => finish_search(edit db, none)) == rule
  call_for_rex(edit running, "ann")
  expect broken_rule(running, "ines", db => finish_search(edit db, none)) is none
  expect broken_rule(running, "ines", db => finish_search(edit db, mark))
    == "a mark is in a finished search, in place of a call"

  not_due = each(with_search(:running, ["ann", "hal"]), with_search(:being_set, ["hal"]))
  expect broken_rule(not_due, "ines", db => finish_search(edit db, none)) is none
}

test "a handler can't take out a dog that's due" {
  var running = with_search(:running, ["hal"])
  rule = "a handler can't take out a dog that's due"
  expect broken_rule(running, each("ann", "bo"), db => db.entries.remove(("s", "rex"))) == rule
  expect broken_rule(running, "ines", db => db.entries.remove(("s", "rex"))) is none
  running.entries.put(("s", "rex"), Entry { handler_id: "ines" })
  expect broken_rule(running, "ines", db => db.entries.remove(("s", "rex"))) == rule

  not_due = each(with_search(:running, ["ann", "hal"]), with_search(:being_set, ["hal"]))
  expect broken_rule(not_due, "ann", db => db.entries.remove(("s", "rex"))) is none
}

test "no dog is entered while a search is running" {
  stage = each(Stage.being_set, Stage.running, Stage.finished)
  var before = with_search(stage, ["hal"])
  before.entries.remove(("s", "rex"))
  rule: Text? = if stage is :running { "no dog is entered while a search is running" } else { none }
  entry = Entry { handler_id: "ann" }
  expect broken_rule(before, "ann", db => db.entries.put(("s", "rex"), entry)) == rule
}

test "only the instructor marks a dog, as they finish a search that it's due in" {
  (running, mark) = (with_search(:running, ["hal"]), each(Mark.excused, Mark.no_call))
  broken = "only the instructor marks a dog, as they finish a search that it's due in"
  expect broken_rule(running, "ines", db => db.marks.put(("s", "rex", 1), mark)) == broken
  expect broken_rule(running, "ines", db => {
    finish_search(edit db, mark)
    db.marks.put(("s", "not entered", 1), mark)
  }) == broken

  finished = with_search(:finished, ["hal"])
  expect broken_rule(finished, "ines", db => db.marks.put(("s", "rex", 1), mark)) == broken
  not_due = each(with_search(:running, ["ann", "hal"]), with_search(:being_set, ["hal"]))
  expect broken_rule(not_due, "ines", db => finish_search(edit db, mark)) == broken

  // Another rule refuses this finish first, so this asks the rule itself.
  var after = copy running
  finish_search(edit after, mark)
  tx = saved_state.fake_tx("ann", Moment.epoch(), Role.admin.rank())
  expect not rule.marks_come_with_finish(running, after, tx)
}

test "a mark is final, and a no call binds its dog as a call does" {
  (mark, other) = each((Mark.excused, Mark.no_call), (Mark.no_call, Mark.excused))
  var before = with_search(:running, ["hal"])
  finish_search(edit before, mark)
  is_final = "a call or a mark is final"
  expect broken_rule(before, "ines", db => db.marks.put(("s", "rex", 1), other)) == is_final
  expect broken_rule(before, "ines", db => db.marks.remove(("s", "rex", 1))) == is_final

  withdrawing = broken_rule(before, each("ann", "ines"), db => db.entries.remove(("s", "rex")))
  renaming =
    broken_rule(before, "ann", db => db.dogs.put("rex", Dog { ..dog_of("ann"), name: "Pip" }))
  if mark is :no_call {
    expect withdrawing == is_final
    expect renaming == "a dog that has a call or a no call keeps its name"
  } else {
    expect withdrawing is none and renaming is none
  }
}

// Other rules refuse these first, so this tests every row as a start does.
test "a mark is in a finished search, in place of a call" {
  var saved = with_search(:running, ["hal"])
  finish_search(edit saved, Mark.no_call)
  expect invariants.marks_stand_alone(State {}, saved)
  match each(0, 1, 2) {
    0 => saved.entries.remove(("s", "rex"))
    1 => saved.searches.put(("s", 1), Search { helper_id: "hal", stage: :running })
    else => call_for_rex(edit saved, "ann")
  }

  expect not invariants.marks_stand_alone(State {}, saved)
}

// The sample's session is closed, and so is another.
fn with_closed_sessions() -> State {
  var sample = sample_state()
  close_session(edit sample)
  sample.sessions.insert("other", Session { ..session_of("ines"), code: "OTHER", is_closed: true })
  sample
}

fn set_course(edit db: State, session_ids: CourseSessionIds) {
  db.courses.put("c", Course { title: "Spring", session_ids })
}

// Makes the edits that planning the next session does, apart from its people.
fn follow(edit db: State, session_ids: CourseSessionIds) {
  id = session_ids[session_ids.size - 1]
  db.sessions.put(id, Session { ..session_of("ines"), code: id })
  set_course(edit db, session_ids)
}

test "only those who were in a session are carried into the next, as it's planned" {
  var before = with_closed_sessions()
  rule = "people join by themselves or with their course, and only the instructor removes them"
  person_id = each("ann", "bo")
  expect broken_rule(before, "ines", db => {
    follow(edit db, ["s", "t"])
    db.attendance.put(("t", person_id), Moment.epoch())
  }) == if person_id == "ann" { none } else { some(Text(rule)) }

  follow(edit before, ["s", "t"])
  expect broken_rule(before, "ines", db => db.attendance.put(("t", "ann"), Moment.epoch())) == rule
}

test "a session joins a course as it's planned, and leaves as it's deleted" {
  var before = with_closed_sessions()
  rule = "a session joins a course as it's planned, and leaves as it's deleted"
  expect broken_rule(before, "ines", db => follow(edit db, ["s", "t"])) is none
  expect broken_rule(before, "ines", db => set_course(edit db, ["s", "other"])) == rule
  expect broken_rule(before, "ines", db => follow(edit db, ["s", "other", "t"])) == rule

  set_course(edit before, ["s", "other"])
  expect broken_rule(before, "ines", db => db.courses.remove("c")) == rule
  expect broken_rule(before, "ines", db => follow(edit db, ["other", "s", "t"])) == rule
  expect broken_rule(before, "ines", db => follow(edit db, ["s", "t"])) == rule

  follow(edit before, ["s", "other", "t"])
  expect broken_rule(before, "ines", db => set_course(edit db, ["s", "other"])) == rule
  is_kept = each(true, false)
  expect broken_rule(before, "ines", db => {
    db.sessions.remove("t")
    if is_kept { set_course(edit db, ["s", "other"]) } else { db.courses.remove("c") }
  }) == if is_kept { none } else { some(Text(rule)) }
}

test "only its instructor changes a course's title, and its sessions stay as they were" {
  var before = with_closed_sessions()
  set_course(edit before, ["s", "other"])
  renamed = Course { title: "Summer", session_ids: ["s", "other"] }
  expect broken_rule(before, "ines", db => db.courses.put("c", renamed)) is none
  expect broken_rule(before, "ann", db => db.courses.put("c", renamed))
    == "only its instructor changes a course's title"

  rule = "a session joins a course as it's planned, and leaves as it's deleted"
  reordered = Course { ..renamed, session_ids: ["other", "s"] }
  expect broken_rule(before, "ines", db => db.courses.put("c", reordered)) == rule
  expect broken_rule(before, "ines", db => {
    follow(edit db, ["s", "other", "t"])
    _ = db.courses.update("c", course => { course.title = "Summer" })
  }) == rule
}

test "a course has one instructor and plan, and only its latest is open" {
  rule = "a course has one instructor and plan, and only its latest is open"
  expect broken_rule(sample_state(), "ines", db => follow(edit db, ["s", "t"])) == rule
  var before = with_closed_sessions()
  follow(edit before, ["s", "t"])
  expect broken_rule(before, "ines", db => db.sessions.remove("t")) == rule
  expect broken_rule(before, "ines", db => {
    _ = db.sessions.update("t", session => { session.plan.boxes = 3 })
  }) == rule

  // A start tests every row in this way.
  expect invariants.courses_stay_uniform(State {}, before)
  if each(true, false) {
    _ = before.sessions.update("t", session => { session.instructor_id = "ivo" })
  } else {
    set_course(edit before, ["s", "s", "t"])
  }

  expect not invariants.courses_stay_uniform(State {}, before)
}
