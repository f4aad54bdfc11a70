// How one dog did: its scores against the standard, and whether it followed the scent or a habit.
import ../../share/habits { Habit }
import ../../share/results { RevealedTurn }
import ../../share/scoring { Verdict }
import ../../share/trial { BoxCount, Plan, Run }
import ./charts { AlertChart, Meter }

pub view DogSummary(plan: Plan, turns: List<RevealedTurn>, verdict: Verdict) {
  live runs = results.runs_in(turns)
  live scores = results.scores_in(turns)
  live absences = absence_counts(turns)

  if not @absences.is_empty() { <p class="muted mark-counts">{@absences.join(" · ")}</p> }
  <p class="reading">{reading(@runs, plan.boxes, verdict)}</p>
  <Meter label="Scented searches" score={@scores.scented} required={plan.standard.scented}/>
  <Meter label="Empty searches" score={@scores.empty} required={plan.standard.empty}/>
  <AlertChart boxes={plan.boxes} runs={@runs} favored={habits.favored_boxes(@runs, plan.boxes)}/>
}

fn absence_counts(turns: [RevealedTurn]) -> List<Text> {
  no_calls = results.count_of(turns, :marked(:no_call))
  excused = results.count_of(turns, :marked(:excused))
  sat_out = results.count_of(turns, :sat_out)
  var counts = List<Text>()
  if no_calls > 0 { counts.push(no_calls.with_noun("no call", "no calls")) }
  if excused > 0 { counts.push("{excused} excused") }
  if sat_out > 0 { counts.push("{sat_out} sat out") }
  counts
}

fn reading(runs: [Run], boxes: BoxCount, verdict: Verdict) -> Text {
  if runs.is_empty() { return "Didn't run any searches." }
  found = habits.habits_in(runs, boxes)
  if not found.is_empty() { return found.map(habit => explain(habit, runs)).join(" ") }
  match verdict {
    :passed => "Followed the scent, with no sign of a habit."
    :not_yet => "Fell short of the standard, but no habit stands out."
    :too_few => "No habit stands out, but there weren't enough searches to judge."
  }
}

fn explain(habit: Habit, runs: [Run]) -> Text {
  match habit {
    :favors(box) => {
      (here, total) = (habits.false_alerts_at(runs, box), scoring.count_of(runs, :false_alert))
      "Favors box {box}: {here} of {total} false alerts were there."
    }
    :always_alerts => "Alerted in every search, even the empty ones."
    :never_alerts => "Never alerted, even when the scent was there."
  }
}
