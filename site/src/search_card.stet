// The search that's under way, or the pause between two.
import ../../src/progress { Progress, Turn, TurnStatus }
import ../../src/roster { Attendee }
import ../../src/sessions { Overview }
import ./handler_panel { HandlerPanel, MyMarks }
import ./helper_panel { HelperPanel }
import ./instructor_controls { CloseButton, DrawForm, SearchControls }
import ./readiness { LengthAdvice, Readiness }
import ./turns { has_called }

pub view SearchCard(session: Overview, attendees: List<Attendee>, search: Progress) {
  live boxes = session.setup.plan.boxes

  <div class="card stack search">
    <header class="row">
      <h2>"Search {search.number}"</h2>
      if search.stage is :running {
        <span class="badge success end">"Dogs are running"</span>
      } else {
        <span class="badge warning end">"Setting the boxes"</span>
      }
    </header>
    if search.am_helper {
      <HelperPanel session_id={session.id} boxes={@boxes} search={search}/>
    } else if search.stage is :being_set {
      <p role="status" class="notice">
        if search.has_helper_looked {
          "{search.helper} is setting the boxes. Keep away from the row until they're ready."
        } else {
          "{search.helper} is the helper, and hasn't looked at the layout yet. Keep away from the row."
        }
      </p>
    } else if not search.has_helper_looked {
      <p role="status" class="notice">
        if has_called(search, search.helper_id) {
          "{search.helper} took over as helper, but has made a call and can't look at the layout. This search needs another helper."
        } else {
          "{search.helper} has taken over as helper, and hasn't looked at the layout yet."
        }
      </p>
    }
    if search.stage is :running {
      for turn in search.turns if turn.is_mine key turn.team.dog_id {
        <HandlerPanel session_id={session.id} boxes={@boxes} number={search.number} turn={turn}/>
      }
      <TurnList turns={search.turns}/>
    }
    if session.is_mine {
      <SearchControls session_id={session.id} attendees={attendees} search={search}/>
    }
  </div>
}

view TurnList(turns: List<Turn>) {
  live called = turns.count(turn => turn.status is :called)
  live expected = turns.count(turn => turn.status != :sitting_out)

  <div class="stack turns">
    <p class="muted" role="status">"{@called} of {@expected.with_noun("call", "calls")} made"</p>
    <ul>
      for turn in turns key turn.team.dog_id {
        <li class={turn.status.name}>
          <b>{turn.team.label}</b>
          <small>{describe_status(turn.status)}</small>
        </li>
      }
    </ul>
  </div>
}

table describe_status(status: TurnStatus) -> Str {
  :waiting     => "Still to run"
  :called      => "Call made"
  :sitting_out => "Sitting out"
}

pub view PauseCard(session: Overview, attendees: List<Attendee>, earlier: List<Progress>) {
  live plan = session.setup.plan
  live dogs = attendees.flat_map(person => person.dogs)

  <div class="card stack search">
    <h2>
      if earlier.is_empty() {
        "Before the first search"
      } else {
        "Search {earlier.size} is finished"
      }
    </h2>
    if earlier.first() is some(latest) { <MyMarks turns={latest.turns}/> }
    if session.is_mine {
      <p class="muted">"Pick a helper, and the app draws a layout that only they will see."</p>
      <DrawForm session_id={session.id} attendees={attendees} earlier={earlier}/>
      if earlier.is_empty() {
        <LengthAdvice plan={@plan}/>
      } else {
        <div class="stack closing">
          if not @dogs.is_empty() {
            <Readiness plan={@plan} dogs={@dogs} course_id={session.course?.id}/>
          }
          <div>
            <CloseButton session={session} dogs={@dogs}/>
          </div>
        </div>
      }
    } else {
      <p role="status" class="notice">
        "Waiting for {session.instructor} to draw search {earlier.size + 1}. This page moves on by itself."
      </p>
    }
  </div>
}
