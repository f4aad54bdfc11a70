// Helpers for scenes that need a whole class.
import test_tabs { BrowserTab }
import server/scenarios { TestClient }
import ../share/trial { Plan, usual_plan }
import ./account { joined }
import ./dogs { add_dog }
import ./people { invited }
import ./roster
import ./sessions { setup_for }

// Someone who is in a session. `dog` is the id of the dog that they've entered, or "" for none.
pub data Classmate { client: TestClient, id: Text, dog: Text }

pub data Class { id: Text, code: Text, instructor: Classmate }

// The instructor is Ines.
pub fn planned_class(plan: Plan = usual_plan) -> Class {
  (ines, ines_id) = invited("ines", :instructor)
  id = ines.send(Server.sessions.create(setup_for("Birch", plan: plan)))
  code = ines.send(Server.sessions.one(id)).class_code else panic("an instructor gets the code")
  Class { id, code, instructor: Classmate { client: ines, id: ines_id, dog: "" } }
}

pub fn Class.with_member(self, name: Str) -> Classmate {
  client = joined(name)
  _ = client.send(Server.roster.join(@code))
  attendees = client.send(Server.roster.list(@id))
  me = attendees.first_where(person => person.is_me) else panic("they've just joined")
  Classmate { client, id: me.id, dog: "" }
}

pub fn Class.with_handler(self, name: Str, dog_name: Str) -> Classmate {
  member = @with_member(name)
  Classmate { ..member, dog: @enter(member, dog_name) }
}

pub fn Class.enter(self, handler: Classmate, dog_name: Str) -> Text {
  dog_id = add_dog(handler.client, dog_name)
  handler.client.send(Server.roster.enter_dog(@id, dog_id))
  dog_id
}

pub fn Class.tab_for(self, person: Classmate) -> BrowserTab {
  person.client.open_tab("/sessions/{@id}")
}
