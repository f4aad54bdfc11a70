// A closed session's results, for the whole class.
import locale
import ../../share/results { Report, RevealedSearch }
import ../../share/scoring { Outcome }
import ../../share/trial { Plan, Run }
import ./boxes { LayoutPicture, describe_layout }
import ./results_table { ResultsTable }
import ./session_parts { StandardCard }

pub view ClassReport(plan: Plan, report: Report) {
  live runs = report.dogs.flat_map(dog => results.runs_in(dog.turns))

  <Totals report={report} runs={@runs}/>
  <ResultsTable boxes={plan.boxes} dogs={report.dogs}/>
  <section>
    <h2>"Search by search"</h2>
    <div class="with-aside">
      <ul class="list searches">
        for search in report.searches {
          <SearchRow
            boxes={plan.boxes}
            search={search}
            runs={report.runs_of_search(search.number)}
          />
        }
      </ul>
      <aside class="stack"><StandardCard plan={plan}/></aside>
    </div>
  </section>
}

view Totals(report: Report, runs: List<Run>) {
  live passed = report.dogs.count(dog => dog.verdict is :passed)
  live empty = report.searches.count(search => search.layout is :all_empty)

  <dl class="stats">
    <div><dt>"Dogs passed"</dt><dd>"{@passed} of {report.dogs.size}"</dd></div>
    <div>
      <dt>"Searches"</dt>
      <dd>{report.searches.size}</dd>
      <dd>"{report.searches.size - @empty} scented, {@empty} empty"</dd>
    </div>
    for outcome in Outcome.all {
      <div><dt>{outcome.plural}</dt><dd>{scoring.count_of(runs, outcome)}</dd></div>
    }
  </dl>
}

view SearchRow(boxes: Int, search: RevealedSearch, runs: List<Run>) {
  live right = runs.count(run => scoring.outcome(run) is :find | :right_clear)

  <li>
    <div>
      <span>"{search.number}. {describe_layout(search.layout)}"</span>
      <small>
        if runs.is_empty() { "No dog ran it" } else { "{@right} of {runs.size} right" }
        if not search.seen_by.is_empty() { " · seen by {locale.list(search.seen_by)}" }
      </small>
    </div>
    <LayoutPicture boxes={boxes} layout={search.layout} is_small={true}/>
  </li>
}
