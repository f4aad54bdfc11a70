// The dogs that are entered in a session, and who handles them.
import calls
import unicode
import server/backend { User }
import ./access
import ./account
import ./saved
import ./state { Entry, State }

// A dog that's entered in a session, and its handler. `label` is what the dog is called where its
// handler isn't shown. That's its name, or "Bella (Ann)" if it's listed with another Bella.
pub data Team {
  key dog_id: Text,
  dog: Text,
  label: Text,
  breed: Text,
  handler_id: Text,
  handler: Text,
}

pub spec fn is_entered(db: State, id: Str, team: Team) -> Bool {
  db.entries.row((id, team.dog_id))?.handler_id == team.handler_id
    and db.dogs.row(team.dog_id)?.name == team.dog
}

pub fn teams(db: State, user: User, id: Str) -> List<Team> {
  claim succeeds == saved.is_in_session(db, user.id, id)

  // These are all of the dogs that are entered, once each, and no others.
  claim if succeeds {
    every team in result { is_entered(db, id, team) }
  }

  claim if succeeds {
    every i in 0..result.size {
      every j in 0..i { result[i].dog_id != result[j].dog_id }
    }
  }

  claim if succeeds {
    every dog_id: Text {
      if db.entries.row((id, dog_id)) is not none {
        any team in result { team.dog_id == dog_id }
      }
    }
  }

  // Each has a label of its own.
  claim if succeeds {
    every team in result {
      team.label == team.dog or team.label == "{team.dog} ({team.handler})"
    }
  }

  _ = access.session(db, user, id)
  entries = db.entries.all().under(id).to_list()
  listed = entries.map(((key, entry)) => team_for(db, key.1, entry))
  shared = shared_names(listed)
  listed.map(team => Team { ..team, label: label_for(team, shared) })
}

// The key of each name that two or more of these dogs have.
fn shared_names(listed: [Team]) -> Set<Text> {
  var seen = Set<Text>(), shared = Set<Text>()
  for team in listed {
    key = unicode.name_key(team.dog)
    if not seen.add(key) { shared.add(key) }
  }

  shared
}

fn label_for(team: Team, shared: Set<Text>) -> Text {
  if shared.has(unicode.name_key(team.dog)) { "{team.dog} ({team.handler})" } else { team.dog }
}

// One dog by itself has no others to be told from, so its label is its name.
pub fn team(db: State, user: User, id: Str, dog_id: Str) -> Team {
  _ = access.session(db, user, id)
  entry = db.entries.get((id, dog_id)) else fail calls.not_found("That dog wasn't in this session.")
  team_for(db, dog_id, entry)
}

fn team_for(db: State, dog_id: Str, entry: Entry) -> Team {
  dog = db.dogs.get(dog_id) else panic("a dog that's entered is never removed")
  handler = account.name_of(db, entry.handler_id)
  Team {
    dog_id,
    dog: dog.name,
    label: dog.name,
    breed: dog.breed,
    handler_id: entry.handler_id,
    handler,
  }
}

pub fn entered_dog_ids(db: State, id: Str) -> List<Text> {
  claim every dog_id: Text {
    result.has(dog_id) == (db.entries.row((id, dog_id)) is not none)
  }

  db.entries.all().under(id).keys().map(key => key.1)
}

pub fn dog_ids_of(db: State, id: Str, handler_id: Str) -> List<Text> {
  claim every dog_id in result { db.entries.row((id, dog_id))?.handler_id == handler_id }
  claim every dog_id: Text {
    if db.entries.row((id, dog_id))?.handler_id == handler_id { result.has(dog_id) }
  }

  entries = db.entries.all().under(id).to_list()
  entries.filter(((_, entry)) => entry.handler_id == handler_id).map(((key, _)) => key.1)
}
