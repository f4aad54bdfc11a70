// A course's report: the sessions that a person is in, and each dog that they may see.
import editing { Draft }
import icons { Icon }
import ../../share/results { CourseResult, DogResult }
import ../../share/trial { Plan }
import ../../src/courses { CourseReport }
import ../../src/sessions { Overview }
import ./dog_summary { DogSummary }
import ./frame { Field, Shell }
import ./result_parts { DogCardHeader, OutcomeCounts, Totals, VerdictBadge, own_dogs_first }
import ./session_parts { SessionLink, StandardCard }
import ./wording { describe_scores }

view CourseScreen(id: Text) at "/courses/{id}" in Shell {
  live report = await Server.courses.report(id)
  live runs = @report.dogs.flat_map(dog => results.runs_in(results.pooled_turns(dog.sessions)))
  var is_renaming = false

  <title>{@report.title}</title>
  <header>
    <hgroup>
      <h1>{@report.title}</h1>
      <p>
        "Each dog is judged over this course's closed sessions. You see a dog if you're in all of those that it was entered in."
      </p>
    </hgroup>
    if @report.sessions.any(session => session.is_mine) and not @is_renaming {
      <button class="ghost" aria-label="Change title" on.click={@is_renaming = true}>
        <Icon name={icons.pencil}/>
        <span class="wide-only">"Change title"</span>
      </button>
    }
  </header>
  if @is_renaming {
    <TitleEditor id={id} report={@report} on.close={@is_renaming = false}/>
  }
  if @report.dogs.is_empty() {
    <p class="empty">"There are no dogs to show you."</p>
  } else {
    <Totals verdicts={@report.dogs.map(dog => dog.verdict)} runs={@runs}/>
    <div class="course-dogs">
      for dog in @report.dogs.sorted_by(it => own_dogs_first(it.sessions[0].result)) {
        <DogCard plan={@report.plan} sessions={@report.sessions} dog={dog}/>
      }
    </div>
  }
  <section>
    <h2>"Your sessions"</h2>
    <div class="with-aside">
      <div class="stack">
        for session in @report.sessions { <SessionLink session={session}/> }
      </div>
      <StandardCard plan={@report.plan}/>
    </div>
  </section>
}

view TitleEditor(id: Text, report: CourseReport, on.close) {
  var draft = Draft.of(report.title)

  <form
    class="card slim"
    edits={edit @draft}
    key={id}
    on.submit={
      await Server.courses.rename(id, form)
      on.close()
    }
  >
    <Field label="Course title" value={edit @draft} required autofocus/>
    <footer>
      <button type="button" on.click={on.close()}>"Cancel"</button>
      <button class="primary">"Save"</button>
    </footer>
  </form>
}

view DogCard(plan: Plan, sessions: List<Overview>, dog: CourseResult) {
  live turns = results.pooled_turns(dog.sessions)

  <article class="card stack course-dog">
    <DogCardHeader result={dog.sessions[0].result} verdict={dog.verdict}/>
    <dl class="outcomes"><OutcomeCounts runs={results.runs_in(@turns)}/></dl>
    <DogSummary plan={plan} turns={@turns} verdict={dog.verdict}/>
    <ul class="list by-session">
      for part in dog.sessions {
        session = sessions.first_where(it => it.id == part.session_id)
          else panic("a dog is only shown to someone who is in all its sessions")
        <SessionRow session={session} result={part.result}/>
      }
    </ul>
  </article>
}

view SessionRow(session: Overview, result: DogResult) {
  live title = session.setup.details.title

  <li>
    <div>
      <a
        href="/sessions/{session.id}/dogs/{result.dog_id}"
        aria-label="{result.dog}'s searches in {@title}"
      >
        {@title}
      </a>
      <small>{describe_scores(results.scores_in(result.turns))}</small>
    </div>
    <VerdictBadge verdict={result.verdict}/>
  </li>
}
