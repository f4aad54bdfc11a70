// The drawings in a report.
import ../../share/habits
import ../../share/scoring { Score }
import ../../share/trial { BoxCount, BoxNumber, Requirement, Run }
import ./boxes { Carton }

// A score as a bar, with a mark where the standard is.
pub view Meter(label: Str, score: Score, required: Requirement) {
  live standing = score.standing(required)

  <div class="meter {@standing.name}">
    <p class="row">
      <span>{label}</span>
      <b class="end">
        if score.percent() is some(percent) {
          "{score.right} of {score.searches} ({percent}%)"
        } else {
          "None run"
        }
      </b>
    </p>
    <div class="track" aria-hidden="true">
      <span class="fill" style.width="{score.percent() else 0}%"></span>
      <span class="mark" style.left="{required.percent}%"></span>
    </div>
    <small>
      match @standing {
        :met => "Meets the {required.percent}% standard"
        :fell_short => "Under the {required.percent}% standard"
        :too_few => "Needs at least {required.searches.with_noun("search", "searches")}"
      }
    </small>
  </div>
}

// How many finds and false alerts there were at each box in the row.
pub view AlertChart(boxes: BoxCount, runs: List<Run>, favored: List<BoxNumber>) {
  live tallest = tallest_bar(runs, boxes)

  <figure>
    <ol class="chart">
      for box in 1..=boxes {
        (finds, false_alerts) = (habits.finds_at(runs, box), habits.false_alerts_at(runs, box))
        <li
          class.favored={favored.has(box)}
          aria-label="Box {box}: {finds.with_noun("find", "finds")}, {false_alerts.with_noun("false alert", "false alerts")}"
        >
          <div class="bars">
            <Bar class="finds" count={finds} tallest={@tallest}/>
            <Bar class="false-alerts" count={false_alerts} tallest={@tallest}/>
          </div>
          <Carton number={box} is_small={true}/>
        </li>
      }
    </ol>
    <figcaption class="row">
      <span class="legend finds">"Finds"</span>
      <span class="legend false-alerts">"False alerts"</span>
    </figcaption>
  </figure>
}

// The scale goes up to at least four, so that a single alert doesn't look like a pile.
fn tallest_bar(runs: [Run], boxes: BoxCount) -> Int {
  var tallest = 4
  for box in 1..=boxes {
    tallest = max(tallest, max(habits.finds_at(runs, box), habits.false_alerts_at(runs, box)))
  }

  tallest
}

view Bar(count: Int, tallest: Int, ...span) {
  <span class.none={count == 0} style.height="{count * 100 / tallest}%" ...><b>{count}</b></span>
}
