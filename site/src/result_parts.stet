// The parts that show dogs' results on several screens.
import ../../share/results { DogResult }
import ../../share/scoring { Outcome, Verdict }
import ../../share/trial { Run }
import ./wording { describe_team }

pub view VerdictBadge(verdict: Verdict) {
  <span
    class="badge verdict"
    class.success={verdict is :passed}
    class.warning={verdict is :not_yet}
  >
    {verdict.label}
  </span>
}

// `verdicts` has one for each dog, and `runs` are all of theirs. Any children are further figures.
pub view Totals(verdicts: List<Verdict>, runs: List<Run>, children: view()) {
  <dl class="stats">
    <div>
      <dt>"Dogs passed"</dt>
      <dd>"{verdicts.count(verdict => verdict is :passed)} of {verdicts.size}"</dd>
    </div>
    children()
    <OutcomeCounts runs={runs}/>
  </dl>
}

// These go in a <dl>.
pub view OutcomeCounts(runs: List<Run>) {
  for outcome in Outcome.all {
    <div><dt>{outcome.plural}</dt><dd>{scoring.count_of(runs, outcome)}</dd></div>
  }
}

// In a course, the verdict isn't that of any one session's result.
pub view DogCardHeader(result: DogResult, verdict: Verdict) {
  <header class="row">
    <hgroup><h3>{result.dog}</h3><p class="muted">{describe_team(result)}</p></hgroup>
    <VerdictBadge verdict={verdict}/>
  </header>
}

// The key that cards are sorted by. A handler looks for their own dogs first.
pub fn own_dogs_first(result: DogResult) -> (Bool, Str) { (not result.is_mine, result.dog[..]) }
