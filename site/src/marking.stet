// Where an instructor marks the dogs that have no call, to finish a running search.
import widgets/dialog
import ../../share/trial { Mark }
import ../../src/progress { Turn }
import ../../src/searches

// `waiting` follows the class, so a dog's row goes when its call comes in. No mark is chosen to
// begin with, since either one could decide a pass.
pub view MarkingDialog(session_id: Text, number: Int, waiting: List<Turn>, on.close) {
  var marks = Map<Text, Mark>()

  <dialog.AlertDialog aria-label="Finish search {number}?" on.close={on.close()}>
    <form on.submit={await Server.searches.finish(session_id, number, @marks)}>
      <h2>"Finish search {number}?"</h2>
      if waiting.is_empty() {
        <p>"No dog is left to mark."</p>
      } else {
        <p class="muted">
          "Mark each dog that has no call. An excused search doesn't count, and a no call counts as wrong. Marks are final."
        </p>
        <ul class="list marking">
          for turn in waiting key turn.team.dog_id {
            team = turn.team
            <li>
              <div><b>{team.dog}</b><small>"With {team.handler}"</small></div>
              <span class="choices">
                for mark in Mark.all {
                  <button
                    type="button"
                    aria-label="{mark.label}: {team.label}"
                    aria-pressed={@marks.get(team.dog_id) == mark}
                    on.click={@marks[team.dog_id] = mark}
                  >
                    {mark.label}
                  </button>
                }
              </span>
            </li>
          }
        </ul>
      }
      <footer>
        <button type="button" on.click={on.close()}>"Cancel"</button>
        <button class="primary">"Finish it"</button>
      </footer>
    </form>
  </dialog.AlertDialog>
}
