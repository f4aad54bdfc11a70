// A class for scenes to act on, with a helper for each request that its people make.
import calls { Edit, Seen }
import test_tabs { BrowserTab }
import time
import server/scenarios { TestClient }
import ../../share/draw
import ../../share/results { Report }
import ../../share/scoring { Scores }
import ../../share/trial { Call, Layout, Mark, Plan, usual_plan }
import ../account { joined }
import ../dogs { Profile }
import ../people { invited }
import ../progress { Progress }
import ../reports
import ../roster
import ../runs
import ../searches
import ../sessions { NextSetup, Overview, Setup }
import ../state { Details, Title }

// Someone who is in a session. `dog` is the id of the dog that they've entered, or "" for none.
pub data Classmate { client: TestClient, id: Text, dog: Text }

pub data Class { id: Text, code: Text, plan: Plan, instructor: Classmate }

// ## Planning

// A scene starts on Monday 2027-03-01.
pub fn setup_for(title: Str, date: Str = "2027-03-06", plan: Plan = usual_plan) -> Setup {
  day = time.Date.parse(date) else panic("that isn't a date")
  Setup { details: Details { title, date: day, place: "The barn" }, plan }
}

// The instructor is Ines.
pub fn planned_class(plan: Plan = usual_plan) -> Class {
  (ines, ines_id) = invited("ines", :instructor)
  class_of(Classmate { client: ines, id: ines_id, dog: "" }, "Birch", plan)
}

pub fn class_of(instructor: Classmate, title: Str, plan: Plan = usual_plan) -> Class {
  id = instructor.client.send(Server.sessions.create(setup_for(title, plan: plan)))
  code = instructor.client.send(Server.sessions.one(id)).class_code else panic("it's open")
  Class { id, code, plan, instructor }
}

pub fn next_setup(title: Str, course_title: Title? = "Spring") -> NextSetup {
  NextSetup { details: setup_for(title, "2027-03-07").details, course_title }
}

// Plans the session that follows this one, in the course called Spring.
pub fn Class.plan_next(self, title: Str) -> Class {
  id = @instructor.client.send(Server.sessions.plan_next(@id, next_setup(title)))
  code = @instructor.client.send(Server.sessions.one(id)).class_code else panic("it's open")
  Class { ..self, id, code }
}

pub fn Class.delete(self) {
  @instructor.client.send(Server.sessions.delete(Seen.of(@overview())))
}

// ## People and dogs

pub fn Class.with_member(self, name: Str) -> Classmate {
  client = joined(name)
  _ = client.send(Server.roster.join(@code))
  attendees = client.send(Server.roster.list(@id))
  me = attendees.first_where(person => person.is_me) else panic("they've just joined")
  Classmate { client, id: me.id, dog: "" }
}

pub fn Class.with_handler(self, name: Str, dog_name: Str) -> Classmate {
  member = @with_member(name)
  Classmate { ..member, dog: @enter(member, dog_name) }
}

pub fn add_dog(owner: TestClient, name: Str, breed: Str = "") -> Text {
  owner.send(Server.dogs.add(Profile { name, breed }))
}

pub fn rename_dog(owner: TestClient, id: Str, name: Str) {
  dog = owner.send(Server.dogs.mine()).first_where(it => it.id == id) else panic("it's theirs")
  _ = owner.send(Server.dogs.update(id, Edit.of(dog.profile, Profile { ..dog.profile, name })))
}

pub fn Class.enter(self, handler: Classmate, dog_name: Str, breed: Str = "") -> Text {
  dog_id = add_dog(handler.client, dog_name, breed: breed)
  handler.client.send(Server.roster.enter_dog(@id, dog_id))
  dog_id
}

// Someone from another session, or who has left this one, joins with the dog that they had.
pub fn Class.bring(self, handler: Classmate) {
  _ = handler.client.send(Server.roster.join(@code))
  handler.client.send(Server.roster.enter_dog(@id, handler.dog))
}

pub fn Class.withdraw(self, handler: Classmate) {
  handler.client.send(Server.roster.withdraw_dog(@id, handler.dog))
}

pub fn Class.leave(self, person: Classmate) {
  person.client.send(Server.roster.remove(@id, person.id))
}

pub fn Class.remove(self, person: Classmate) {
  @instructor.client.send(Server.roster.remove(@id, person.id))
}

// ## Searches

// Makes the server's next draw come out as `layout`, so that a test can work out its answers by
// hand.
pub fn Class.load_die(self, layout: Layout) {
  var roll = 0
  while draw.layout_for(@plan, roll) != layout { roll += 1 }
  Random.below.answer_next(roll)
}

pub fn Class.draw(self, number: Int, helper: Classmate, layout: Layout) {
  @load_die(layout)
  @instructor.client.send(Server.searches.draw_next(@id, number, helper.id))
}

pub fn Class.hand_over(self, number: Int, helper: Classmate) {
  @instructor.client.send(Server.searches.change_helper(@id, number, helper.id))
}

pub fn Class.look(self, number: Int, helper: Classmate) {
  helper.client.send(Server.searches.look(@id, number))
}

pub fn Class.mark_ready(self, number: Int, helper: Classmate) {
  helper.client.send(Server.searches.mark_ready(@id, number))
}

pub fn Class.set_boxes(self, number: Int, helper: Classmate) {
  @look(number, helper)
  @mark_ready(number, helper)
}

// Draws a search, and has its helper get it ready for the dogs.
pub fn Class.start(self, number: Int, helper: Classmate, layout: Layout) {
  @draw(number, helper, layout)
  @set_boxes(number, helper)
}

pub fn Class.call(self, number: Int, handler: Classmate, call: Call) {
  handler.client.send(Server.runs.make_call(@id, number, handler.dog, call))
}

pub fn Class.finish(self, number: Int, excused: [Classmate] = [], no_call: [Classmate] = []) {
  var marks = Map<Text, Mark>()
  for handler in excused { marks[handler.dog] = :excused }
  for handler in no_call { marks[handler.dog] = :no_call }
  @instructor.client.send(Server.searches.finish(@id, number, marks))
}

pub fn Class.close(self) { @instructor.client.send(Server.reports.close(@id)) }

// Closes a session in which no dog has run.
pub fn Class.close_unused(self) {
  @draw(1, @instructor, :all_empty)
  @finish(1)
  @close()
}

// ## What the class is shown
// These ask as the instructor, unless they're given someone.

pub fn Class.tab_for(self, person: Classmate) -> BrowserTab {
  person.client.open_tab("/sessions/{@id}")
}

pub fn Class.overview(self) -> Overview { @instructor.client.send(Server.sessions.one(@id)) }

pub fn Class.course_id(self) -> Text? { @overview().course?.id }

pub fn Class.latest(self) -> Progress { @instructor.client.send(Server.progress.list(@id))[0] }

pub fn Class.layout_for(self, number: Int, person: Classmate) -> Layout {
  person.client.send(Server.searches.layout(@id, number))
}

// Closes the session, and returns its report.
pub fn Class.closing_report(self) -> Report {
  @close()
  @instructor.client.send(Server.reports.for_session(@id)) else panic("it's closed")
}

// The score on the scented searches, and then the one on the empty ones.
pub fn scores_as_text(scores: Scores) -> Text {
  Scores { scented, empty } = scores
  "{scented.right} of {scented.searches}, {empty.right} of {empty.searches}"
}
