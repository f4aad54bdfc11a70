// A closed session's results, for the whole class.
import locale
import ../../share/habits { Odor }
import ../../share/results { DogResult, Part, Report, RevealedSearch }
import ../../share/scoring
import ../../share/trial { BoxCount, Plan, Run }
import ./boxes { LayoutPicture }
import ./charts { AlertChart }
import ./dog_summary { DogSummary }
import ./result_parts { DogCardHeader, Totals, own_dogs_first }
import ./results_table { ResultsTable }
import ./session_parts { StandardCard }
import ./wording { describe_layout, name_of_part }

pub view ClassReport(session_id: Text, plan: Plan, report: Report) {
  live runs_by_dog = report.dogs.map(dog => results.runs_in(dog.turns))
  live runs = @runs_by_dog.flat_map(of_dog => of_dog)
  live odors = habits.lingering_odors(@runs_by_dog, plan.boxes)
  live empty = report.searches.count(search => search.layout is :all_empty)

  <Totals verdicts={report.dogs.map(dog => dog.verdict)} runs={@runs}>
    <div>
      <dt>"Searches"</dt>
      <dd>{report.searches.size}</dd>
      <dd>"{report.searches.size - @empty} scented, {@empty} empty"</dd>
    </div>
  </Totals>
  <ResultsTable session_id={session_id} boxes={plan.boxes} dogs={report.dogs}/>
  if not report.dogs.is_empty() {
    <section>
      <h2>"Scent or habit?"</h2>
      <div class="dog-cards">
        for result in report.dogs.sorted_by(dog => own_dogs_first(dog)) {
          <DogCard session_id={session_id} plan={plan} result={result}/>
        }
      </div>
    </section>
  }
  <section>
    <h2>"Search by search"</h2>
    <div class="with-aside">
      <ul class="list searches">
        for search in report.searches {
          <SearchRow boxes={plan.boxes} report={report} search={search}/>
        }
      </ul>
      <aside class="stack">
        <WholeClassCard boxes={plan.boxes} runs={@runs} odors={@odors}/>
        <StandardCard plan={plan}/>
      </aside>
    </div>
  </section>
}

view DogCard(session_id: Text, plan: Plan, result: DogResult) {
  <article class="card stack dog-card">
    <DogCardHeader result={result} verdict={result.verdict}/>
    <DogSummary plan={plan} turns={result.turns} verdict={result.verdict}/>
    <a href="/sessions/{session_id}/dogs/{result.dog_id}">"See {result.dog}'s searches"</a>
  </article>
}

view WholeClassCard(boxes: BoxCount, runs: List<Run>, odors: List<Odor>) {
  <div class="card stack whole-class">
    <h2>"The whole class"</h2>
    for odor in odors {
      <p>
        "Box {odor.box} drew {habits.false_alerts_at(runs, odor.box)} false alerts, from {odor.dogs} dogs. Check it for lingering odor."
      </p>
    }
    if odors.is_empty() { <p>"No box stands out across the class."</p> }
    <AlertChart boxes={boxes} runs={runs} favored={odors.map(odor => odor.box)}/>
  </div>
}

// The reasons why a dog can lack a call in a search that others ran.
const absences: List<Part> = [:marked(:no_call), :marked(:excused), :sat_out, :not_entered]

view SearchRow(boxes: Int, report: Report, search: RevealedSearch) {
  live runs = report.runs_of_search(search.number)
  live right = @runs.count(run => scoring.outcome(run) is :find | :right_clear)
  live counted = @runs.size + report.dogs_with(search.number, :marked(:no_call)).size

  <li>
    <div>
      <span>"{search.number}. {describe_layout(search.layout)}"</span>
      <small>
        if @counted == 0 { "No dog ran it" } else { "{@right} of {@counted} right" }
        if not search.seen_by.is_empty() { " · seen by {locale.list(search.seen_by)}" }
      </small>
      for i, part in absences key i {
        dogs = report.dogs_with(search.number, part)
        if not dogs.is_empty() {
          <p class="muted absent">"{name_of_part(part)}: {locale.list(dogs)}"</p>
        }
      }
    </div>
    <LayoutPicture boxes={boxes} layout={search.layout} is_small={true}/>
  </li>
}
