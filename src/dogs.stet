// Each person's own list of dogs.
import calls { Edit, Seen }
import unicode
import server/backend { Tx, User }
import ./access
import ./runs
import ./state { Breed, Dog, DogName, State }

const max_dogs = 20

pub data Profile { name: DogName, breed: Breed }
pub data OwnDog { key id: Text, profile: Profile }

fn shown(id: Str, dog: Dog) -> OwnDog {
  OwnDog { id, profile: Profile { name: dog.name, breed: dog.breed } }
}

export query mine(user: User, db: State) -> List<OwnDog> {
  access.own_dogs(db, user).map(((id, dog)) => shown(id, dog))
}

export mutation add(user: User, edit db: State, edit tx: Tx, profile: Profile) -> Text {
  if access.own_dogs(db, user).size >= max_dogs {
    fail calls.invalid("You can list up to {max_dogs} dogs.")
  }

  id = tx.new_id()
  check_name_is_free(db, user, id, profile.name)
  db.dogs.insert(id, Dog { owner_id: user.id, name: profile.name, breed: profile.breed })
  id
}

export mutation update(user: User, edit db: State, id: Text, change: Edit<Profile>) -> Profile {
  dog = access.own_dog(db, user, id)
  profile = change.over(shown(id, dog).profile)
  if profile.name != dog.name and is_bound(db, id) {
    fail calls.invalid(
      "{dog.name} has a call or a no call on record under that name, so it can't be changed."
    )
  }

  check_name_is_free(db, user, id, profile.name)
  db.dogs.put(id, Dog { ..dog, name: profile.name, breed: profile.breed })
  profile
}

export mutation remove(user: User, edit db: State, seen: Seen<OwnDog>) {
  id = seen.value.id
  dog = access.own_dog(db, user, id)
  seen.check_unchanged(shown(id, dog))
  if db.entries.count_by(it => it.dog, id) > 0 {
    fail calls.invalid("{dog.name} is entered in a session, and so can't be removed.")
  }

  db.dogs.remove(id)
}

fn is_bound(db: State, dog_id: Str) -> Bool {
  entries = db.entries.all_with_key(it => it.dog, dog_id).keys()
  entries.any(key => runs.is_bound(db, key.0, dog_id))
}

// A call is final, so a handler has to be able to tell which of their dogs it's for.
fn check_name_is_free(db: State, user: User, dog_id: Str, name: Str) {
  for (id, dog) in access.own_dogs(db, user) {
    if id != dog_id and unicode.name_key(dog.name) == unicode.name_key(name) {
      fail calls.invalid("You already have a dog called {dog.name}.")
    }
  }
}
