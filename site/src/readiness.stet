// Helps an instructor decide how many searches to run. Counting the empty ones would give away the
// layouts, so an open session goes by the odds alone.
import ../../share/draw { Tally }
import ../../share/results { CourseResult }
import ../../share/trial { Plan }
import ../../src/courses
import ../../src/roster { EnteredDog }

pub view LengthAdvice(plan: Plan) {
  live advised = draw.advised_searches(plan)

  <p class="alert advice" class.primary={@advised is not none} class.warning={@advised is none}>
    if @advised is some(count) {
      "Allow about {count} searches for each dog. Nine times in ten, that gives it enough of both kinds to be judged."
    } else {
      "Even {trial.max_searches} searches may not give a dog enough of both kinds. Ask for fewer, or change the odds."
    }
  </p>
}

// `course_id` is none for a session that's on its own.
pub view Readiness(plan: Plan, dogs: List<EnteredDog>, course_id: Text?) {
  <Chances heading="Has each dog had enough of both kinds?" plan={plan} judged={[]} dogs={dogs}>
    view note(dog, _) {
      " ran {dog.call_count}"
      if dog.no_call_count > 0 {
        ", and had {dog.no_call_count.with_noun("no call", "no calls")}"
      }
    }
  </Chances>
  if course_id is some(id) { <OverCourse course_id={id} plan={plan} dogs={dogs}/> }
}

view OverCourse(course_id: Text, plan: Plan, dogs: List<EnteredDog>) {
  live report = Server.courses.report(course_id)

  judged = @report?.dogs else return

  <Chances
    class="over-course"
    heading="And over the whole course?"
    plan={plan}
    judged={judged}
    dogs={dogs}
  >
    view note(_, known) {
      " had {known.scented} scented and {known.empty} empty before"
    }
  </Chances>
}

// Each dog's chance, on top of its searches in `judged`. That's empty for a session by itself.
view Chances(
  heading: Str,
  plan: Plan,
  judged: List<CourseResult>,
  dogs: List<EnteredDog>,
  note: view(EnteredDog, Tally),
  ...div,
) {
  <div class="stack readiness" ...>
    <h3>{heading}</h3>
    <ul>
      for dog in dogs {
        known = known_searches(judged, dog.id)
        percent = percent_ready(plan, known, dog)
        <li>
          <span><b>{dog.label}</b>note(dog, known)</span>
          <progress max="100" value={percent} aria-hidden="true"></progress>
          <span class="number">"{percent}% likely"</span>
        </li>
      }
    </ul>
  </div>
}

// The labels of the dogs that probably can't be judged yet. `judged` is empty outside a course.
pub fn likely_short(plan: Plan, judged: [CourseResult], dogs: [EnteredDog]) -> List<Text> {
  dogs
    .filter(dog => chance_ready(plan, known_searches(judged, dog.id), dog) < 0.5)
    .map(dog => dog.label)
}

// The searches that count for a dog in the course's closed sessions.
fn known_searches(judged: [CourseResult], dog_id: Str) -> Tally {
  sessions = judged.first_where(it => it.dog_id == dog_id)?.sessions else []
  scores = results.scores_in(results.pooled_turns(sessions))
  Tally { scented: scores.scented.searches, empty: scores.empty.searches }
}

fn chance_ready(plan: Plan, known: Tally, dog: EnteredDog) -> F64 {
  draw.chance_of_enough_after(plan, known, dog.call_count + dog.no_call_count)
}

// What's left to the odds is never certain, so only the known searches can make this 100.
fn percent_ready(plan: Plan, known: Tally, dog: EnteredDog) -> Int {
  if known.is_enough(plan.standard) { return 100 }
  (chance_ready(plan, known, dog) * 100.0).round().to_int_clamped(0, 99)
}
