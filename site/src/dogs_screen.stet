// A person's own dogs, and how each has done.
import calls
import editing { Draft }
import icons { Icon }
import locale
import widgets/dialog
import ../../src/dogs { OwnDog }
import ../../src/history { CourseSoFar, PastResult, Summary }
import ./dog_fields { NewDogFields }
import ./frame { Field, Shell }
import ./result_parts { VerdictBadge }
import ./wording { describe_scores, name_of_habit }

view DogsScreen() at "/dogs" in Shell {
  live my_dogs = await Server.dogs.mine()

  <title>"My dogs"</title>
  <h1>"My dogs"</h1>
  <div class="with-aside">
    <div class="stack">
      if @my_dogs.is_empty() {
        <p class="empty">"Add a dog, and you can enter it in any session that you join."</p>
      }
      for dog in @my_dogs { <DogCard dog={dog}/> }
    </div>
    <form
      class="card"
      on.submit={
        _ = await Server.dogs.add(form)
        form.reset()
      }
    >
      <h2>"Add a dog"</h2>
      <NewDogFields/>
      <button class="primary">"Add dog"</button>
    </form>
  </div>
}

view DogCard(dog: OwnDog) {
  live name = dog.profile.name
  live decision = calls.deciding_on(dog)
  live past = Server.history.of_dog(dog.id)
  live courses = Server.history.courses_of_dog(dog.id)
  var is_editing = false

  <article class="card stack dog">
    if @is_editing {
      <DogEditor dog={dog} on.close={@is_editing = false}/>
    } else {
      <header class="row">
        <hgroup><h2>{@name}</h2><p class="muted">{dog.profile.breed}</p></hgroup>
        <button class="ghost icon end" aria-label="Edit {@name}" on.click={@is_editing = true}>
          <Icon name={icons.pencil}/>
        </button>
        <button
          class="ghost icon"
          aria-label="Remove {@name}"
          on.click={
            if await dialog.confirm("Remove {@name}?", accept: "Remove", is_destructive: true) {
              await Server.dogs.remove(@decision.seen)
            }
          }
        >
          <Icon name={icons.trash}/>
        </button>
      </header>
    }
    if @past is some(past) and @courses is some(courses) {
      <History dog_id={dog.id} past={past} courses={courses}/>
    }
  </article>
}

view History(dog_id: Text, past: List<PastResult>, courses: List<CourseSoFar>) {
  if past.is_empty() {
    <p class="muted">"No results yet. They show here when a session is closed."</p>
    return
  }
  <ul class="list history">
    for course in courses {
      <li>
        <div>
          <a href="/courses/{course.course_id}">{course.title}</a>
          <small>"Whole course · {describe_scores(course.summary.scores)}"</small>
        </div>
        <Badges summary={course.summary}/>
      </li>
    }
    for result in past {
      <li>
        <div>
          <a href="/sessions/{result.session_id}/dogs/{dog_id}">{result.title}</a>
          <small>"{locale.date(result.date)} · {describe_scores(result.summary.scores)}"</small>
        </div>
        <Badges summary={result.summary}/>
      </li>
    }
  </ul>
}

view Badges(summary: Summary) {
  for i, habit in summary.habits key i { <span class="badge danger">{name_of_habit(habit)}</span> }
  <VerdictBadge verdict={summary.verdict}/>
}

view DogEditor(dog: OwnDog, on.close) {
  var draft = Draft.of(dog.profile)

  <form
    edits={edit @draft}
    key={dog.id}
    on.submit={
      await Server.dogs.update(dog.id, form)
      on.close()
    }
  >
    <div class="fields">
      <Field label="Name" value={edit @draft.name} required autofocus/>
      <Field label="Breed" value={edit @draft.breed}/>
    </div>
    <footer>
      <button type="button" on.click={on.close()}>"Cancel"</button>
      <button class="primary">"Save"</button>
    </footer>
  </form>
}
