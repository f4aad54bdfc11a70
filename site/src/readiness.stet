// Helps an instructor decide how many searches to run. Counting the empty ones would give away the
// layouts, so an open session goes by the odds alone.
import ../../share/draw { Tally }
import ../../share/results { CourseResult }
import ../../share/scoring
import ../../share/trial { Plan }
import ../../src/courses
import ../../src/roster { EnteredDog }

pub view LengthAdvice(plan: Plan) {
  live advised = draw.advised_searches(plan)

  <p class="alert advice" class.primary={@advised is not none} class.warning={@advised is none}>
    if @advised is some(count) {
      "Allow about {count} searches for each dog. Nine times in ten, that gives it enough of both kinds to be judged."
    } else {
      "Even {trial.max_searches} searches may not give a dog enough of both kinds. Ask for fewer, or change the odds."
    }
  </p>
}

pub view Readiness(plan: Plan, dogs: List<EnteredDog>) {
  <div class="stack readiness">
    <h3>"Has each dog had enough of both kinds?"</h3>
    <ul>
      for dog in dogs {
        <li>
          <span>
            <b>{dog.label}</b>
            " ran {dog.run_count}"
            if dog.no_call_count > 0 {
              ", and had {dog.no_call_count.with_noun("no call", "no calls")}"
            }
          </span>
          <Likelihood percent={as_percent(chance_ready(plan, dog))}/>
        </li>
      }
    </ul>
  </div>
}

pub view CourseReadiness(course_id: Text, plan: Plan, dogs: List<EnteredDog>) {
  live report = Server.courses.report(course_id)

  judged = @report?.dogs else return

  <div class="stack readiness over-course">
    <h3>"And over the whole course?"</h3>
    <ul>
      for dog in dogs {
        known = known_searches(judged, dog.id)
        <li>
          <span>
            <b>{dog.label}</b>" had {known.scented} scented and {known.empty} empty before"
          </span>
          <Likelihood percent={percent_over_course(plan, known, dog)}/>
        </li>
      }
    </ul>
  </div>
}

view Likelihood(percent: Int) {
  <progress max="100" value={percent} aria-hidden="true"></progress>
  <span class="number">"{percent}% likely"</span>
}

// The searches that count for a dog in the course's closed sessions.
fn known_searches(judged: [CourseResult], dog_id: Str) -> Tally {
  sessions = judged.first_where(it => it.dog_id == dog_id)?.sessions else []
  scores = results.scores_in(results.pooled_turns(sessions))
  Tally { scented: scores.scented.searches, empty: scores.empty.searches }
}

fn percent_over_course(plan: Plan, known: Tally, dog: EnteredDog) -> Int {
  if known.is_enough(plan.standard) { return 100 }
  as_percent(chance_over_course(plan, known, dog))
}

fn chance_over_course(plan: Plan, known: Tally, dog: EnteredDog) -> F64 {
  draw.chance_of_enough_after(plan, known, dog.run_count + dog.no_call_count)
}

fn chance_ready(plan: Plan, dog: EnteredDog) -> F64 {
  draw.chance_of_enough(plan, dog.run_count + dog.no_call_count)
}

// What's left to the odds is never certain, so this stops short of 100.
fn as_percent(chance: F64) -> Int { (chance * 100.0).round().to_int_clamped(0, 99) }

// The labels of the dogs that probably can't be judged yet. `judged` is empty outside a course.
pub fn likely_short(plan: Plan, judged: [CourseResult], dogs: [EnteredDog]) -> List<Text> {
  dogs
    .filter(dog => chance_over_course(plan, known_searches(judged, dog.id), dog) < 0.5)
    .map(dog => dog.label)
}
