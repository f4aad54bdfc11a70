// The first screen lists the sessions that a person is in.
import icons { Icon }
import ../../src/account
import ../../src/sessions { CourseName, Overview }
import ./frame { Shell }
import ./joining { JoinCard }
import ./session_parts { SessionLink }

view Home() at "/" in Shell {
  live my_sessions = await Server.sessions.mine()
  live is_instructor = await Server.account.is_instructor()
  live open = @my_sessions.filter(session => not session.is_closed)
  live closed = @my_sessions.filter(session => session.is_closed).reversed()
  live courses = courses_of(@my_sessions)

  <title>"Sessions"</title>
  <header>
    <h1>"Sessions"</h1>
    if @is_instructor {
      <a class="button primary" href="/plan"><Icon name={icons.plus}/>"Plan a session"</a>
    }
  </header>
  <div class="with-aside">
    <div class="stack">
      if @open.is_empty() {
        <p class="empty">
          if @is_instructor {
            "You have no open sessions. Plan one, and give your class its code."
          } else {
            "You have no open sessions. Ask your instructor for the class code."
          }
        </p>
      }
      for session in @open { <SessionLink session={session}/> }
    </div>
    <JoinCard/>
  </div>
  if not @courses.is_empty() {
    <section>
      <h2>"Courses"</h2>
      <div class="results">
        for course in @courses {
          <a class="card link-card course" href="/courses/{course.id}">
            <Icon name={icons.graduation_cap}/><h3>{course.title}</h3>
          </a>
        }
      </div>
    </section>
  }
  if not @closed.is_empty() {
    <section>
      <h2>"Results"</h2>
      <div class="results">
        for session in @closed { <SessionLink session={session}/> }
      </div>
    </section>
  }
}

// The one with the latest session comes first.
fn courses_of(sessions: [Overview]) -> List<CourseName> {
  Set.of(sessions.reversed().filter_map(session => session.course)).into_list()
}
