// Helps an instructor decide how many searches to run. Counting the empty ones would give away the
// layouts, so this goes by the odds alone.
import ../../share/draw
import ../../share/trial { Plan }
import ../../src/roster { EnteredDog }

pub view LengthAdvice(plan: Plan) {
  live advised = draw.advised_searches(plan)

  <p class="alert advice" class.primary={@advised is not none} class.warning={@advised is none}>
    if @advised is some(count) {
      "Allow about {count} searches for each dog. Nine times in ten, that gives it enough of both kinds to be judged."
    } else {
      "Even {trial.max_searches} searches may not give a dog enough of both kinds. Ask for fewer, or change the odds."
    }
  </p>
}

pub view Readiness(plan: Plan, dogs: List<EnteredDog>) {
  <div class="stack readiness">
    <h3>"Has each dog had enough of both kinds?"</h3>
    <ul>
      for dog in dogs {
        percent = percent_ready(plan, dog)
        <li>
          <span>
            <b>{dog.name}</b>
            " ran {dog.run_count}"
            if dog.no_call_count > 0 {
              ", and had {dog.no_call_count.with_noun("no call", "no calls")}"
            }
          </span>
          <progress max="100" value={percent} aria-hidden="true"></progress>
          <span class="number">"{percent}% likely"</span>
        </li>
      }
    </ul>
  </div>
}

fn chance_ready(plan: Plan, dog: EnteredDog) -> F64 {
  draw.chance_of_enough(plan, dog.run_count + dog.no_call_count)
}

// It's never certain, so this stops short of 100.
fn percent_ready(plan: Plan, dog: EnteredDog) -> Int {
  (chance_ready(plan, dog) * 100.0).round().to_int_clamped(0, 99)
}

pub fn likely_short(plan: Plan, dogs: [EnteredDog]) -> List<Text> {
  dogs.filter(dog => chance_ready(plan, dog) < 0.5).map(dog => dog.name)
}
