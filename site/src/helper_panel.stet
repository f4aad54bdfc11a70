// What the helper of a search sees. It's the only place that a layout shows while a session is
// open.
import icons { Icon }
import locale
import widgets/dialog
import ../../share/trial { Layout }
import ../../src/progress { Progress }
import ../../src/searches
import ../../src/state { Stage }
import ./boxes { LayoutPicture }
import ./turns { has_called }
import ./wording { describe_layout }

// The layout starts out covered, even after a reload, in case someone is looking over their
// shoulder.
pub view HelperPanel(session_id: Text, boxes: Int, search: Progress) {
  var is_uncovered = false

  action uncover() {
    skip if running

    if not search.has_helper_looked {
      if not await agrees_to_sit_out(search) { return }
      await Server.searches.look(session_id, search.number)
    }

    @is_uncovered = true
  }

  action mark_ready() {
    skip if running

    @is_uncovered = false
    await Server.searches.mark_ready(session_id, search.number)
  }

  <div class="helper stack">
    <p class="eyebrow"><Icon name={icons.lock}/>"For your eyes only"</p>
    if has_called(search, search.helper_id) {
      <h3>"You can't help with this one"</h3>
      <p>
        "You've made a call in it, so you can't see the layout. Ask the instructor to pick another helper."
      </p>
    } else if @is_uncovered {
      <SecretLayout
        session_id={session_id}
        boxes={boxes}
        number={search.number}
        stage={search.stage}
      />
      <div class="row">
        if search.stage is :being_set {
          <button class="primary" on.click={mark_ready()}>"The boxes are ready"</button>
        }
        <button on.click={@is_uncovered = false}><Icon name={icons.eye_off}/>"Cover it"</button>
      </div>
    } else {
      if search.stage is :being_set {
        <h3>"You're the helper"</h3>
        <p>"Wait until the handlers are out of sight, and then see how to set the boxes."</p>
      } else if not search.has_helper_looked {
        <h3>"You've taken over as helper"</h3>
        <p>
          "The dogs are running. See the layout where no handler can, and put the row straight after each dog."
        </p>
      } else {
        <h3>"Now keep out of sight"</h3>
        <p>"You know the answer, so the dogs and their handlers shouldn't see or hear you."</p>
      }
      <div>
        <button
          class.primary={search.stage is :being_set or not search.has_helper_looked}
          on.click={uncover()}
        >
          <Icon name={icons.eye}/>
          "Show me the layout"
        </button>
      </div>
    }
  </div>
}

fn agrees_to_sit_out(search: Progress) -> Bool {
  my_dogs = search.turns.filter(turn => turn.is_mine).map(turn => turn.team.dog)
  if my_dogs.is_empty() { return true }
  await dialog.confirm(
    "Look at the layout?",
    detail: "Once you've seen it, you can't handle {locale.list(my_dogs, :disjunction)} in search {search.number}.",
    accept: "Show me",
  )
}

view SecretLayout(session_id: Text, boxes: Int, number: Int, stage: Stage) {
  live layout = Server.searches.layout(session_id, number)

  if @layout is some(drawn) {
    <h3>{describe_layout(drawn)}</h3>
    <LayoutPicture boxes={boxes} layout={drawn}/>
    <p>{advice_for(stage, drawn)}</p>
  } else {
    <p role="status">{@layout.failure?.message else "Fetching the layout…"}</p>
  }
}

table advice_for(stage: Stage, layout: Layout) -> Str {
  :being_set | :scent_in(_) => "Take away any earlier scent, and handle every box alike, so that this one doesn't stand out."
  :being_set | :all_empty   => "Take away any earlier scent. Handle the boxes and take your usual time, so that nobody can tell."
  _          | _            => "The row is already set. Keep it as shown, and put it straight after each dog."
}
