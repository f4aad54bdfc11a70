// The parts that describe a session on several screens.
import locale
import ../../share/trial { Plan, Requirement }
import ../../src/sessions { Overview }

view SessionStatus(session: Overview) {
  if session.is_closed {
    <span class="badge">"Closed"</span>
  } else if session.search_count == 0 {
    <span class="badge primary">"Not started"</span>
  } else {
    <span class="badge success">"Under way"</span>
  }
}

pub view SessionHeading(session: Overview) {
  live details = session.setup.details

  <title>{@details.title}</title>
  <hgroup>
    <h1>{@details.title}</h1>
    <p>
      {locale.date(@details.date, :full)}
      if not @details.place.is_blank() { " · {@details.place}" }
      " · with {session.instructor}"
    </p>
  </hgroup>
}

pub view StandardCard(plan: Plan) {
  <div class="card stack standard">
    <h2>"The standard"</h2>
    <p>"To pass, a dog has to do both:"</p>
    <ul>
      <li><Demand verb="Find" kind="scented" required={plan.standard.scented}/></li>
      <li><Demand verb="Clear" kind="empty" required={plan.standard.empty}/></li>
    </ul>
    <p class="muted">
      "There are {plan.boxes} boxes. Each search has a 1 in {plan.empty_one_in} chance of being empty, whatever came before it."
    </p>
  </div>
}

view Demand(verb: Str, kind: Str, required: Requirement) {
  <b>"{verb} {required.percent}%"</b>
  " of its {kind} searches, and run at least {required.searches}."
}

pub view SessionLink(session: Overview) {
  live details = session.setup.details

  <a class="card link-card session" href="/sessions/{session.id}" aria-label={@details.title}>
    <span class="date">
      <small>{locale.month_name(@details.date.month, short: true)}</small>
      <b>{@details.date.day}</b>
      <small>{@details.date.year}</small>
    </span>
    <div>
      <h3>{@details.title}</h3>
      <p class="muted">
        if session.is_mine { "Your class" } else { "With {session.instructor}" }
        if not @details.place.is_blank() { " · {@details.place}" }
      </p>
      <SessionStatus session={session}/>
    </div>
  </a>
}
