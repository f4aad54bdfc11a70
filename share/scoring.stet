// Judges a dog against the instructor's standard. Its `runs` are the searches that it has a call
// in, and `no_calls` has the layout of each one in which it was marked No call.
import ./trial { Layout, Requirement, Run, Standard }

pub table Outcome | label: Str    | plural: Str {
  find            | "Find"        | "Finds"
  right_clear     | "Right clear" | "Right clears"
  miss            | "Miss"        | "Misses"
  false_alert     | "False alert" | "False alerts"
}

pub fn outcome(run: Run) -> Outcome {
  match (run.layout, run.call) {
    (:scent_in(hide), :alert(box)) => if box == hide { :find } else { :false_alert }
    (:scent_in(_), :clear) => :miss
    (:all_empty, :alert(_)) => :false_alert
    (:all_empty, :clear) => :right_clear
  }
}

pub fn count_of(runs: [Run], wanted: Outcome) -> Size { runs.count(run => outcome(run) == wanted) }

// How many searches of one kind count for a dog, and how many of those it got right.
pub data Score { right: Size, searches: Size }

pub data Scores { scented: Score, empty: Score }

pub fn scores(runs: [Run], no_calls: [Layout]) -> Scores {
  empty = runs.count(run => run.layout == :all_empty) + no_calls.count(it => it == :all_empty)
  scented = runs.count(run => run.layout != :all_empty) + no_calls.count(it => it != :all_empty)
  Scores {
    scented: Score { right: count_of(runs, :find), searches: scented },
    empty: Score { right: count_of(runs, :right_clear), searches: empty },
  }
}

// This rounds down, so a score that falls short never looks as if it met the standard.
pub fn Score.percent(self) -> Int? {
  if @searches == 0 { none } else { @right * 100 / @searches }
}

pub type Standing = met | too_few | fell_short

pub fn Score.standing(self, required: Requirement) -> Standing {
  if @searches < required.searches { return :too_few }
  if @right * 100 >= required.percent * @searches { :met } else { :fell_short }
}

pub table Verdict | label: Str {
  passed          | "Passed"
  not_yet         | "Not yet"
  too_few         | "Too few searches"
}

pub spec fn meets_standard(runs: [Run], no_calls: [Layout], standard: Standard) -> Bool {
  scented =
    runs.count(run => run.layout is :scent_in(_)) + no_calls.count(layout => layout is :scent_in(_))
  finds = runs.count(run => run.layout is :scent_in(hide) and run.call == :alert(hide))
  empty =
    runs.count(run => run.layout is :all_empty) + no_calls.count(layout => layout is :all_empty)
  right_clears = runs.count(run => run.layout is :all_empty and run.call is :clear)
  scented >= standard.scented.searches
    and finds * 100 >= standard.scented.percent * scented
    and empty >= standard.empty.searches
    and right_clears * 100 >= standard.empty.percent * empty
}

pub fn verdict(runs: [Run], no_calls: [Layout], standard: Standard) -> Verdict {
  // A dog passes just when it meets the standard on both kinds of search.
  claim (result == :passed) == meets_standard(runs, no_calls, standard)

  // However lax the standard, a dog can't pass by always alerting, or by never alerting.
  claim if runs.all(run => run.call is :alert(_)) { result != :passed }
  claim if runs.all(run => run.call is :clear) { result != :passed }

  // A dog that made no mistake is never told that it fell short.
  spec is_faultless = runs.all(run => match run.layout {
    :scent_in(hide) => run.call == :alert(hide)
    :all_empty => run.call is :clear
  })

  claim if is_faultless and no_calls.is_empty() { result != :not_yet }

  Scores { scented, empty } = scores(runs, no_calls)
  overall(scented.standing(standard.scented), empty.standing(standard.empty))
}

// A handler gains nothing by keeping quiet. If a dog passes with a no call, it would have passed
// with any call in its place.
pub proof fn keeping_quiet_never_pays(
  runs: [Run],
  no_calls: [Layout],
  run: Run,
  standard: Standard,
) {
  claim if meets_standard(runs, no_calls + [run.layout], standard) {
    meets_standard(runs + [run], no_calls, standard)
  }
}

table overall(on_scented: Standing, on_empty: Standing) -> Verdict {
  :met        | :met        => :passed
  :fell_short | _           => :not_yet
  _           | :fell_short => :not_yet
  _           | _           => :too_few
}
