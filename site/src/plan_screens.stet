// Where an instructor plans a session.
import editing { Draft }
import router
import ../../share/trial { Plan, Requirement, usual_plan }
import ../../src/account
import ../../src/sessions { Setup }
import ./frame { Field, Shell }
import ./readiness { LengthAdvice }

view NewSessionScreen() at "/plan" in Shell {
  live is_instructor = await Server.account.is_instructor()

  <title>"Plan a session"</title>
  <h1>"Plan a session"</h1>
  if @is_instructor {
    <NewSessionForm/>
  } else {
    <p class="empty">"Only an instructor can plan a session. An admin can make you one."</p>
  }
}

view NewSessionForm() {
  var draft = Draft<Setup>.blank().preset((edit setup) => setup.plan.set(usual_plan))

  <form
    class="setup"
    edits={edit @draft}
    key={1}
    on.submit={
      id = await Server.sessions.create(form)
      router.push("/sessions/{id}")
    }
  >
    <DetailFields setup={edit @draft}/>
    <PlanFields plan={edit @draft.plan}/>
    <footer>
      <button type="button" on.click={router.push("/")}>"Cancel"</button>
      <button class="primary">"Create session"</button>
    </footer>
  </form>
}

view DetailFields(edit setup: Draft<Setup>) {
  <div class="card stack">
    <h2>"The class"</h2>
    <Field label="Title" value={edit @setup.details.title} required/>
    <div class="fields">
      <Field label="Date" type="date" value={edit @setup.details.date} required/>
      <Field label="Place (optional)" value={edit @setup.details.place}/>
    </div>
  </div>
}

view PlanFields(edit plan: Draft<Plan>) {
  <div class="card stack">
    <h2>"The searches"</h2>
    <div class="fields">
      <label>
        "Boxes in the row"
        <select value={edit @plan.boxes}>
          for count in 3..=8 { <option value={count}>"{count} boxes"</option> }
        </select>
      </label>
      <label>
        "Empty searches"
        <select value={edit @plan.empty_one_in}>
          for one_in in 2..=5 { <option value={one_in}>"About 1 in {one_in}"</option> }
        </select>
      </label>
    </div>
  </div>
  <div class="card stack">
    <h2>"The standard"</h2>
    <p class="muted">
      "A dog has to meet it on both kinds of search. It's fixed once you draw the first one, and so are the boxes and the odds."
    </p>
    <RequirementFields kind="scented" share="Finds" required={edit @plan.standard.scented}/>
    <RequirementFields kind="empty" share="Right clears" required={edit @plan.standard.empty}/>
    if @plan.value() is some(typed) { <LengthAdvice plan={typed}/> }
  </div>
}

view RequirementFields(kind: Str, share: Str, edit required: Draft<Requirement>) {
  <div class="fields">
    <Field label="{share} needed (%)" type="number" value={edit @required.percent} required/>
    <Field label="Fewest {kind} searches" type="number" value={edit @required.searches} required/>
  </div>
}
