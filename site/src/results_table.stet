// A line for each dog in a closed session.
import fields
import extra/data_table
import ../../share/habits { Habit }
import ../../share/results { DogResult }
import ../../share/scoring { Verdict }
import ../../share/trial { BoxCount }
import ./result_parts { VerdictBadge }
import ./wording { name_of_habit }

pub data ResultRow {
  dog_id: Text,
  dog: Text,
  handler: Text,
  verdict: Verdict,
  no_calls: Int,
  excused: Int,
  sat_out: Int,
  finds: Int,
  right_clears: Int,
  misses: Int,
  false_alerts: Int,
  habit: Text,
}

pub ResultRow is fields.Fields

fn row_for(result: DogResult, boxes: BoxCount) -> ResultRow {
  runs = results.runs_in(result.turns)
  found = habits.habits_in(runs, boxes)
  ResultRow {
    dog_id: result.dog_id,
    dog: result.dog,
    handler: result.handler,
    verdict: result.verdict,
    no_calls: results.count_of(result.turns, :marked(:no_call)),
    excused: results.count_of(result.turns, :marked(:excused)),
    sat_out: results.count_of(result.turns, :sat_out),
    finds: scoring.count_of(runs, :find),
    right_clears: scoring.count_of(runs, :right_clear),
    misses: scoring.count_of(runs, :miss),
    false_alerts: scoring.count_of(runs, :false_alert),
    habit: if found.is_empty() { "None seen" } else { found.map(name_of_habit).join("; ") },
  }
}

pub view ResultsTable(session_id: Text, boxes: BoxCount, dogs: List<DogResult>) {
  live columns = [
    data_table.column("dog", "Dog"),
    data_table.column("handler", "Handler"),
    data_table.column("verdict", "Result", cell_class: "card-top"),
    data_table.column("no_calls", "No calls"),
    data_table.column("excused", "Excused"),
    data_table.column("sat_out", "Sat out"),
    data_table.column("finds", "Finds"),
    data_table.column("right_clears", "Right clears"),
    data_table.column("misses", "Misses"),
    data_table.column("false_alerts", "False alerts"),
    data_table.column("habit", "Habit", cell_class: "wrap"),
  ]
  live rows = dogs.map(result => row_for(result, boxes))
  live table = data_table.table(@rows, row => row.dog_id, @columns, default_sort: "dog")

  <data_table.Table table={@table} label="Results" empty="No dog was entered in this session.">
    view cell(row, field) {
      match field {
        "dog" => <a class="row-link" href="/sessions/{session_id}/dogs/{row.dog_id}">{row.dog}</a>
        "verdict" => <VerdictBadge verdict={row.verdict}/>
        else => "{@table.cell_text(row, field)}"
      }
    }
  </data_table.Table>
  if @table.page_count > 1 { <data_table.Footer table={@table}/> }
}
