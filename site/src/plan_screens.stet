// Where an instructor plans a session, or changes one.
import calls
import editing { Draft }
import router
import widgets/dialog
import ../../share/trial { Plan, Requirement, usual_plan }
import ../../src/account
import ../../src/sessions { NextSetup, Overview, Setup }
import ../../src/state { Details }
import ./frame { Field, Shell }
import ./readiness { LengthAdvice }
import ./session_parts { StandardCard }

view NewSessionScreen() at "/plan" in Shell {
  live is_instructor = await Server.account.is_instructor()

  <title>"Plan a session"</title>
  <h1>"Plan a session"</h1>
  if @is_instructor {
    <NewSessionForm/>
  } else {
    <p class="empty">"Only an instructor can plan a session. An admin can make you one."</p>
  }
}

view NewSessionForm() {
  var draft = Draft<Setup>.blank().preset((edit setup) => setup.plan.set(usual_plan))

  <form
    class="setup"
    edits={edit @draft}
    key={1}
    on.submit={
      id = await Server.sessions.create(form)
      router.push("/sessions/{id}")
    }
  >
    <DetailFields details={edit @draft.details}/>
    <PlanFields plan={edit @draft.plan}/>
    <footer>
      <button type="button" on.click={router.push("/")}>"Cancel"</button>
      <button class="primary">"Create session"</button>
    </footer>
  </form>
}

view NextSessionScreen(id: Text) at "/sessions/{id}/next" in Shell {
  live last = await Server.sessions.one(id)

  <title>"Plan the next session"</title>
  <h1>"Plan the next session"</h1>
  if @last.may_plan_next {
    <NextSessionForm last={@last}/>
  } else {
    <p class="empty">
      "Only its instructor can follow a session, once it's closed, and only once. A course has up to {trial.max_sessions_in_course} sessions."
    </p>
  }
}

view NextSessionForm(last: Overview) {
  var draft = Draft<NextSetup>.blank()

  <form
    class="setup"
    edits={edit @draft}
    key={last.id}
    on.submit={
      id = await Server.sessions.plan_next(last.id, form)
      router.push("/sessions/{id}")
    }
  >
    <div class="card stack">
      <h2>{last.course?.title else "The course"}</h2>
      <p class="muted">
        "Everyone who was in {last.setup.details.title} will be in this session too, and can enter their dogs. It has the same boxes, odds and standard, so that each dog can be judged over the whole course."
      </p>
      if last.course is none {
        <Field label="Course title" value={edit @draft.course_title} required/>
      }
    </div>
    <DetailFields details={edit @draft.details}/>
    <StandardCard plan={last.setup.plan}/>
    <footer>
      <button type="button" on.click={router.push("/sessions/{last.id}")}>"Cancel"</button>
      <button class="primary">"Create session"</button>
    </footer>
  </form>
}

view EditSessionScreen(id: Text) at "/sessions/{id}/edit" in Shell {
  live session = await Server.sessions.one(id)

  <title>"Edit {@session.setup.details.title}"</title>
  <h1>"Edit the session"</h1>
  if @session.is_mine and not @session.is_closed {
    <SessionEditor session={@session}/>
  } else {
    <p class="empty">"Only its instructor can edit a session, and only while it's open."</p>
  }
}

view SessionEditor(session: Overview) {
  live decision = calls.deciding_on(session)
  live is_started = session.search_count > 0
  var draft = Draft.of(session.setup)

  // The plan's fields go once a search is drawn, so whatever was typed in them has to go too.
  task drop_plan_edits {
    restart on @is_started

    if @is_started { @draft.plan.set(session.setup.plan) }
  }

  action delete() {
    skip if running

    question = "Delete {session.setup.details.title}?"
    detail = "It goes from the list of everyone who has joined."
    if await dialog.confirm(question, detail: detail, accept: "Delete", is_destructive: true) {
      await Server.sessions.delete(@decision.seen)
      router.replace("/")
    }
  }

  <form
    class="setup"
    edits={edit @draft}
    key={session.id}
    on.submit={
      await Server.sessions.update(session.id, form)
      router.push("/sessions/{session.id}")
    }
  >
    <DetailFields details={edit @draft.details}/>
    if @is_started or session.course is not none {
      <StandardCard plan={session.setup.plan}/>
    } else {
      <PlanFields plan={edit @draft.plan}/>
    }
    <footer>
      if not @is_started {
        <button type="button" class="ghost danger delete" on.click={delete()}>
          "Delete session"
        </button>
      }
      <button type="button" on.click={router.push("/sessions/{session.id}")}>"Cancel"</button>
      <button class="primary">"Save"</button>
    </footer>
  </form>
}

view DetailFields(edit details: Draft<Details>) {
  <div class="card stack">
    <h2>"The class"</h2>
    <Field label="Title" value={edit @details.title} required/>
    <div class="fields">
      <Field label="Date" type="date" value={edit @details.date} required/>
      <Field label="Place (optional)" value={edit @details.place}/>
    </div>
  </div>
}

view PlanFields(edit plan: Draft<Plan>) {
  <div class="card stack">
    <h2>"The searches"</h2>
    <div class="fields">
      <label>
        "Boxes in the row"
        <select value={edit @plan.boxes}>
          for count in 3..=8 { <option value={count}>"{count} boxes"</option> }
        </select>
      </label>
      <label>
        "Empty searches"
        <select value={edit @plan.empty_one_in}>
          for one_in in 2..=5 { <option value={one_in}>"About 1 in {one_in}"</option> }
        </select>
      </label>
    </div>
  </div>
  <div class="card stack">
    <h2>"The standard"</h2>
    <p class="muted">
      "A dog has to meet it on both kinds of search. It's fixed once you draw the first one, and so are the boxes and the odds."
    </p>
    <RequirementFields kind="scented" share="Finds" required={edit @plan.standard.scented}/>
    <RequirementFields kind="empty" share="Right clears" required={edit @plan.standard.empty}/>
    if @plan.value() is some(typed) { <LengthAdvice plan={typed}/> }
  </div>
}

view RequirementFields(kind: Str, share: Str, edit required: Draft<Requirement>) {
  <div class="fields">
    <Field label="{share} needed (%)" type="number" value={edit @required.percent} required/>
    <Field label="Fewest {kind} searches" type="number" value={edit @required.searches} required/>
  </div>
}
