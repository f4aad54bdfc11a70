// One session, as the people in it see it. It turns into the report when the instructor closes it.
import icons { Icon }
import ../../src/dogs { OwnDog }
import ../../src/progress { Progress }
import ../../src/reports
import ../../src/roster { Attendee }
import ../../src/sessions { Overview }
import ./frame { Shell }
import ./handler_panel { EarlierSearches }
import ./joining { ClassCodeCard }
import ./report { ClassReport }
import ./roster_cards { ClassCard, MyDogsCard }
import ./search_card { PauseCard, SearchCard }
import ./session_parts { SessionHeading, StandardCard }

view SessionScreen(id: Text) at "/sessions/{id}" in Shell {
  live session = await Server.sessions.one(id)
  live attendees = await Server.roster.list(id)
  live my_dogs = await Server.dogs.mine()
  live searches = await Server.progress.list(id)
  live revealed = await Server.reports.for_session(id)

  <header>
    <SessionHeading session={@session}/>
    if @session.is_mine and not @session.is_closed {
      <a class="button ghost" href="/sessions/{id}/edit" aria-label="Edit">
        <Icon name={icons.pencil}/>
        <span class="wide-only">"Edit"</span>
      </a>
    }
  </header>
  if @session.course is not none or @session.may_plan_next { <CourseLinks session={@session}/> }
  if @revealed is some(report) {
    <ClassReport session_id={id} plan={@session.setup.plan} report={report}/>
  } else {
    <OpenSession session={@session} attendees={@attendees} my_dogs={@my_dogs} searches={@searches}/>
  }
}

view CourseLinks(session: Overview) {
  <div class="row">
    if session.course is some(course) {
      <p class="in-course">
        "Part of the course " <a href="/courses/{course.id}">{course.title}</a>
      </p>
    }
    if session.may_plan_next {
      <a class="button" href="/sessions/{session.id}/next">
        <Icon name={icons.plus}/>"Plan the next session"
      </a>
    }
  </div>
}

view OpenSession(
  session: Overview,
  attendees: List<Attendee>,
  my_dogs: List<OwnDog>,
  searches: List<Progress>,
) {
  live finished = searches.filter(search => search.stage is :finished)
  live entered = attendees.first_where(person => person.is_me)?.dogs else []
  live is_running = searches.first()?.stage == :running

  <div class="with-aside">
    <div class="stack">
      if searches.first() is some(search) and search.stage != :finished {
        <SearchCard key={search.number} session={session} attendees={attendees} search={search}/>
      } else {
        <PauseCard session={session} attendees={attendees} earlier={searches}/>
      }
      <MyDogsCard
        session_id={session.id}
        my_dogs={my_dogs}
        entered={@entered}
        is_running={@is_running}
      />
      if not @finished.is_empty() { <EarlierSearches searches={@finished}/> }
    </div>
    <aside class="stack">
      if session.class_code is some(code) { <ClassCodeCard session_id={session.id} code={code}/> }
      <StandardCard plan={session.setup.plan}/>
      <ClassCard session_id={session.id} attendees={attendees}/>
    </aside>
  </div>
}
