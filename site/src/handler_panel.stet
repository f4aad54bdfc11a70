// Where a handler records what their dog told them.
import icons { Icon }
import ../../share/trial { Call }
import ../../src/progress { Progress, Turn }
import ../../src/runs
import ./boxes { BoxRow, Carton }
import ./wording { describe_call, name_of_part }

pub view HandlerPanel(session_id: Text, boxes: Int, number: Int, turn: Turn) {
  <div class="turn stack" role="group" aria-label="{turn.team.dog}'s call">
    if turn.call is some(call) {
      <p class="locked" role="status">
        <Icon name={icons.lock}/>
        <span>
          <b>"{turn.team.dog}: {describe_call(call)}"</b>
          <small>"That's final. Keep it to yourself until the session is closed."</small>
        </span>
      </p>
    } else if turn.status is :sitting_out {
      <p class="muted">"{turn.team.dog} sits this one out, since you've seen the layout."</p>
    } else {
      <CallPicker session_id={session_id} boxes={boxes} number={number} turn={turn}/>
    }
  </div>
}

// A call takes two presses, since it can't be taken back and the other hand is holding a leash.
view CallPicker(session_id: Text, boxes: Int, number: Int, turn: Turn) {
  live dog = turn.team.dog
  var chosen: Call? = none

  <h3>"What did {@dog} tell you?"</h3>
  <BoxRow>
    for box in 1..=boxes {
      call = Call.alert(box)
      <button
        class="plain"
        aria-label="Box {box} for {@dog}"
        aria-pressed={@chosen == call}
        on.click={@chosen = call}
      >
        <Carton number={box} is_called={@chosen == call}/>
      </button>
    }
  </BoxRow>
  <button
    class="all-clear"
    aria-label="All clear for {@dog}"
    aria-pressed={@chosen == Call.clear}
    on.click={@chosen = Call.clear}
  >
    "No alert: all clear"
  </button>
  if @chosen is some(call) {
    <button
      class="primary confirm-call"
      on.click={await Server.runs.make_call(session_id, number, turn.team.dog_id, call)}
    >
      <Icon name={icons.lock}/>
      "Lock in {describe_call(call).lower_ascii()} for {@dog}"
    </button>
    <p class="muted">"A call is final."</p>
  } else {
    <p class="muted">"The scent may be in any box, or in none."</p>
  }
}

pub view MyMarks(turns: List<Turn>) {
  for turn in turns key turn.team.dog_id {
    some(:marked(mark)) = turn.my_part else continue
    <p class="alert my-mark" class.warning={mark is :no_call} role="status">
      match mark {
        :excused => "{turn.team.dog} was excused, so this search doesn't count."
        :no_call => "{turn.team.dog} was marked No call, which counts as wrong."
      }
    </p>
  }
}

// A handler's own calls and marks are all that they may know of the earlier searches.
pub view EarlierSearches(searches: List<Progress>) {
  <div class="card stack">
    <h2>"So far"</h2>
    <p class="muted">"The layouts stay hidden until the session is closed."</p>
    <ul class="earlier">
      for search in searches {
        <li>
          <b>"Search {search.number}"</b>
          <small>"{search.helper} helped"</small>
          for turn in search.turns key turn.team.dog_id {
            part = turn.my_part else continue
            <span class="badge" class.warning={part is :marked(:no_call)}>
              "{turn.team.dog}: {name_of_part(part)}"
            </span>
          }
        </li>
      }
    </ul>
  </div>
}
