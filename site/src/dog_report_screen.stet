// One dog's searches in a closed session, each with its layout and the call.
import icons { Icon }
import ../../share/results { RevealedTurn }
import ../../share/scoring
import ../../share/trial { Plan }
import ../../src/reports
import ../../src/sessions
import ./boxes { LayoutPicture }
import ./dog_summary { DogSummary }
import ./frame { Shell }
import ./result_parts { VerdictBadge }
import ./wording { describe_call, describe_layout, describe_team, name_of_part }

view DogReportScreen(id: Text, dog_id: Text) at "/sessions/{id}/dogs/{dog_id}" in Shell {
  live session = await Server.sessions.one(id)
  live result = await Server.reports.for_dog(id, dog_id)
  live plan = @session.setup.plan

  <title>"{@result.dog} in {@session.setup.details.title}"</title>
  <a class="back" href="/sessions/{id}">
    <Icon name={icons.arrow_left}/>{@session.setup.details.title}
  </a>
  <header>
    <hgroup><h1>{@result.dog}</h1><p>{describe_team(@result)}</p></hgroup>
  </header>
  <div class="with-aside summary-first">
    <ol class="list revealed">
      for turn in @result.turns { <TurnRow plan={@plan} turn={turn}/> }
    </ol>
    <aside class="card stack">
      <header class="row"><h2>"Result"</h2><VerdictBadge verdict={@result.verdict}/></header>
      <DogSummary plan={@plan} turns={@result.turns} verdict={@result.verdict}/>
    </aside>
  </div>
}

view TurnRow(plan: Plan, turn: RevealedTurn) {
  live run = turn.run()

  <li class.skipped={@run is none}>
    <div>
      <span>"{turn.number}. {describe_layout(turn.layout)}"</span>
      <small>
        match turn.part {
          :ran(call) => "Called {describe_call(call).lower_ascii()}"
          :marked(:no_call) => "Counts as wrong"
          :sat_out => "The handler saw the layout"
          :marked(:excused) | :not_entered | :did_not_run => "Doesn't count"
        }
      </small>
    </div>
    <LayoutPicture
      boxes={plan.boxes}
      layout={turn.layout}
      call={@run?.call else :clear}
      is_small={true}
    />
    if @run is some(made) {
      outcome = scoring.outcome(made)
      <span
        class="badge"
        class.success={outcome is :find | :right_clear}
        class.warning={outcome is :miss}
        class.danger={outcome is :false_alert}
      >
        {outcome.label}
      </span>
    } else {
      <span class="badge" class.warning={turn.part is :marked(:no_call)}>
        {name_of_part(turn.part)}
      </span>
    }
  </li>
}
