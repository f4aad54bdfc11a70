// The buttons with which an instructor moves a session on.
import icons { Icon }
import locale
import widgets/dialog
import ../../src/courses
import ../../src/progress { Progress }
import ../../src/reports
import ../../src/roster { Attendee, EnteredDog }
import ../../src/searches
import ../../src/sessions { Overview }
import ./marking { MarkingDialog }
import ./readiness
import ./turns { has_called }

pub view DrawForm(session_id: Text, attendees: List<Attendee>, earlier: List<Progress>) {
  live number = earlier.size + 1

  // allow(unchecked-edit): The helper is only a suggestion, and a draw replaces nothing.
  <form
    class="row picker"
    key={@number}
    on.submit={await Server.searches.draw_next(session_id, @number, form)}
  >
    <HelperSelect label="Helper" choices={in_helping_order(attendees, earlier)}/>
    <button class="primary"><Icon name={icons.dices}/>"Draw search {@number}"</button>
  </form>
}

// Someone with no dog costs the class nothing. Otherwise, people take turns.
fn in_helping_order(attendees: [Attendee], earlier: [Progress]) -> List<Attendee> {
  attendees.sorted_by(
    person => (
      not person.dogs.is_empty(),
      earlier.count(search => search.helper_id == person.id),
      person.is_instructor,
    )
  )
}

view HelperSelect(label: Str, choices: List<Attendee>) {
  <label>
    {label}
    <select name="helper_id">
      for person in choices {
        <option value={person.id}>{describe_choice(person)}</option>
      }
    </select>
  </label>
}

fn describe_choice(person: Attendee) -> Text {
  if person.dogs.is_empty() { return person.name }
  "{person.name} ({locale.list(person.dogs.map(dog => dog.name))} would sit out)"
}

pub view SearchControls(session_id: Text, attendees: List<Attendee>, search: Progress) {
  live choices =
    attendees.filter(person => person.id != search.helper_id and not has_called(search, person.id))
  live waiting = search.turns.filter(turn => turn.status is :waiting)
  live is_complete = search.stage is :running and @waiting.is_empty()
  var is_changing = false
  var is_marking = false
  var was_refused = false

  action finish() {
    skip if running

    @was_refused = search.drop_refusal is not none
    if @was_refused { return }
    number = search.number
    if not @waiting.is_empty() {
      if search.stage is :running {
        @is_marking = true
        return
      }

      detail = "The boxes aren't ready, so no dog will run it, and it counts against nobody."
      if not await dialog.confirm("Finish search {number}?", detail: detail, accept: "Finish it") {
        return
      }
    }

    await Server.searches.finish(session_id, number, Map())
  }

  if @was_refused and search.drop_refusal is some(reason) {
    <p class="alert warning" role="alert">{reason}</p>
  }
  if @is_changing and not @choices.is_empty() {
    // allow(unchecked-edit): The field lists the other people, and never shows the saved helper.
    <form
      class="row picker"
      on.submit={
        await Server.searches.change_helper(session_id, search.number, form)
        @is_changing = false
      }
    >
      <HelperSelect label="New helper" choices={@choices}/>
      <button>"Hand it over"</button>
      <button type="button" class="ghost" on.click={@is_changing = false}>"Cancel"</button>
    </form>
  } else {
    <div class="row">
      <button class.primary={@is_complete} on.click={finish()}>
        "Finish search {search.number}"
      </button>
      if not @choices.is_empty() {
        <button class="ghost" on.click={@is_changing = true}>"Change helper"</button>
      }
    </div>
  }
  if @is_marking {
    <MarkingDialog
      session_id={session_id}
      number={search.number}
      waiting={@waiting}
      on.close={@is_marking = false}
    />
  }
}

pub view CloseButton(session: Overview, dogs: List<EnteredDog>) {
  action close() {
    skip if running

    // The advice beside the button may not have come yet, so this asks for itself.
    judged = match session.course {
      some(course) => (await Server.courses.report(course.id)).dogs
      none => []
    }

    likely_short = readiness.likely_short(session.setup.plan, judged, dogs)
    var detail =
      "Everyone in it will see the layouts, the calls and who passed. It can't be reopened."
    if not likely_short.is_empty() {
      detail.add(" There have probably been too few searches to judge {locale.list(likely_short)}.")
    }

    if await dialog.confirm("Close the session?", detail: detail, accept: "Close it") {
      await Server.reports.close(session.id)
    }
  }

  <button on.click={close()}><Icon name={icons.flag}/>"Close the session"</button>
}
