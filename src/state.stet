// What the server saves, and the rules that it follows. Rows are held in memory, and each change is
// synced to a log on disk before the reply is sent.
import server/members
import server/saved_state
import server/store
import ./roles { Role }

// A form shows the message that follows each `where`.
pub type UserName = Text
  where not it.is_blank() and it.char_count() <= 100, "Enter a name of up to 100 characters."

pub type DogName = Text
  where not it.is_blank() and it.char_count() <= 30, "Enter a name of up to 30 characters."

pub type Breed = Text where it.char_count() <= 40, "Keep the breed to 40 characters."

pub data Dog { owner_id: Text, name: DogName, breed: Breed }

pub data DogIndexes { owner: store.Index<Text> }

pub DogIndexes is store.Indexes<Text, Dog> {
  fn add_keys(edit self, _id: Text, dog: Dog) { @owner.add(dog.owner_id) }
}

pub type State {
  // By user id. Show these to others, and not email addresses.
  pub names: store.Table<Text, UserName> = store.Table(),
  pub dogs: store.Table<Text, Dog, store.InMemory, DogIndexes> = store.Table(),  // by id
}

pub State is store.Tables

pub const database = saved_state.Database<State>.new()

// Users sign in with an email address that they've shown is theirs. Their session is in a cookie.
pub const store_options: saved_state.Options = saved_state.Options {
  members: members.Options {
    token_transport: :cookie,
    names: :confirmed_emails,
    // So that an admin who leaves can be removed by another. Any admin can then demote or disable
    // the rest, so say that in your README.
    top_role: Role.admin.rank(),
  },
}

pub State is saved_state.Stored {
  keeps_members = true
  keeps_jobs = true
  staff_role = Role.instructor.rank()  // The lowest rank for an export that takes `Staff`.

  // This runs after every change, whichever mutation, job or sign-up made it. If a rule is broken,
  // nothing is saved. `stet prove` shows that no mutation breaks one that has a `proved require`.
  fn rules(before: State, after: State, edit tx: saved_state.Tx) {
    // A new table won't compile until it's listed here.
    State { names, dogs } = after

    only_own_name = names.all_changes(before.names, (member_id, _, _) => member_id == tx.user_id)
    tx.guard_rule(
      "only an instructor can set someone else's name",
      only_own_name or tx.role >= Role.instructor.rank(),
    )

    only_own_dogs = dogs.all_old_rows(before.dogs, dog => dog.owner_id == tx.user_id)
      and dogs.all_new_values(before.dogs, dog => dog.owner_id, id => id == tx.user_id)
    kept_dogs = tx.keeps_rule("only its owner adds, edits or removes a dog", only_own_dogs)
    proved require kept_dogs
  }
}
