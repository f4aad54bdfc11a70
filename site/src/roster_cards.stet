// Who is in a session, and where a handler enters their dogs.
import avatar { Avatar }
import icons { Icon }
import locale
import router
import widgets/dialog
import ../../src/dogs { OwnDog, Profile }
import ../../src/roster { Attendee, EnteredDog }
import ./dog_fields { NewDogFields }

pub view ClassCard(session_id: Text, attendees: List<Attendee>) {
  <div class="card stack">
    <h2>"The class"</h2>
    <ul class="list attendees">
      for person in attendees { <AttendeeRow session_id={session_id} person={person}/> }
    </ul>
  </div>
}

view AttendeeRow(session_id: Text, person: Attendee) {
  action leave() {
    skip if running

    if await dialog.confirm("Leave this session?", accept: "Leave it", is_destructive: true) {
      await Server.roster.remove(session_id, person.id)
      router.replace("/")
    }
  }

  action remove() {
    skip if running

    detail = "They can join again, unless you change the class code."
    if await dialog.confirm(
      "Remove {person.name}?",
      detail: detail,
      accept: "Remove",
      is_destructive: true,
    ) {
      await Server.roster.remove(session_id, person.id)
    }
  }

  <li>
    <Avatar name={person.name}/>
    <div>
      <span>
        {person.name} if person.is_me { " (you)" }
      </span>
      <small>{describe(person)}</small>
    </div>
    if person.may_remove and person.is_me {
      <button class="ghost small" on.click={leave()}>"Leave"</button>
    } else if person.may_remove {
      <button class="ghost icon" aria-label="Remove {person.name}" on.click={remove()}>
        <Icon name={icons.x}/>
      </button>
    }
  </li>
}

fn describe(person: Attendee) -> Text {
  dogs = locale.list(person.dogs.map(dog => dog.name))
  match (person.is_instructor, person.dogs.is_empty()) {
    (true, true) => "Instructor"
    (true, false) => "Instructor, with {dogs}"
    (false, true) => "No dog entered"
    (false, false) => "With {dogs}"
  }
}

pub view MyDogsCard(
  session_id: Text,
  my_dogs: List<OwnDog>,
  entered: List<EnteredDog>,
  is_running: Bool,
) {
  var is_adding = false
  live has_dog_to_enter = @is_adding or entered.is_empty() or entered.size < my_dogs.size

  action add_and_enter(profile: Profile) {
    skip if running

    dog_id = await Server.dogs.add(profile)

    // The dog is on the list now, even if a search has just started and its entry is refused.
    @is_adding = false
    await Server.roster.enter_dog(session_id, dog_id)
  }

  <div class="card stack">
    <h2>"Your dogs"</h2>
    if is_running and @has_dog_to_enter {
      <p class="muted">
        "A search is running. Wait for it to finish, and then you can enter a dog."
      </p>
    } else if entered.is_empty() {
      <p class="muted">"Enter a dog to handle it here. You can help without one."</p>
    }
    if not my_dogs.is_empty() {
      <ul class="list">
        for dog in my_dogs {
          <MyDogRow
            session_id={session_id}
            dog={dog}
            entry={entered.first_where(it => it.id == dog.id)}
            is_running={is_running}
          />
        }
      </ul>
    }
    if @is_adding {
      <form on.submit={add_and_enter(form)}>
        <NewDogFields/>
        <footer>
          <button type="button" on.click={@is_adding = false}>"Cancel"</button>
          <button class="primary" disabled={is_running}>"Add and enter"</button>
        </footer>
      </form>
    } else {
      <div>
        <button class="small" on.click={@is_adding = true}>
          <Icon name={icons.plus}/>"Add a dog"
        </button>
      </div>
    }
  </div>
}

view MyDogRow(session_id: Text, dog: OwnDog, entry: EnteredDog?, is_running: Bool) {
  live name = dog.profile.name

  <li>
    <div>
      {@name} <small>
        if entry is none { "Not entered" } else { "Entered" }
      </small>
    </div>
    if entry is none {
      <button
        class="small primary"
        aria-label="Enter {@name}"
        disabled={is_running}
        on.click={await Server.roster.enter_dog(session_id, dog.id)}
      >
        "Enter"
      </button>
    } else if entry?.may_withdraw == true {
      <button
        class="small ghost"
        aria-label="Withdraw {@name}"
        on.click={await Server.roster.withdraw_dog(session_id, dog.id)}
      >
        "Withdraw"
      </button>
    }
  </li>
}
