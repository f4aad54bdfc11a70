// A course's report, which judges each dog as if the closed sessions were one.
import server/backend { User }
import ../share/results { CourseResult, SessionResult }
import ../share/scoring
import ../share/trial { Plan }
import ./access
import ./reports
import ./sessions { Overview }
import ./state { Course, State }

// It has just the sessions that the user is in, and the dogs that they may see.
pub data CourseReport {
  title: Text,
  plan: Plan,
  sessions: List<Overview>,
  dogs: List<CourseResult>,
}

export query report(user: User, db: State, id: Text) -> CourseReport {
  course = access.course(db, user, id)
  CourseReport {
    title: course.title,
    plan: plan_of(db, course),
    sessions: access.own_session_ids_in(db, user, course)
      .map(session_id => sessions.overview(db, user, session_id)),
    dogs: access.dog_ids_shown(db, user, course).map(dog_id => result_of(db, user, course, dog_id)),
  }
}

// This is made of the sessions' own results, so it's refused unless the user may see each of those.
pub fn result_of(db: State, user: User, course: Course, dog_id: Str) -> CourseResult {
  counted = access.counted_session_ids(db, course, dog_id)
    .map(id => SessionResult { session_id: id, result: reports.result_of(db, user, id, dog_id) })

  (runs, no_calls) = (results.runs_over(counted), results.no_calls_over(counted))
  verdict = scoring.verdict(runs, no_calls, plan_of(db, course).standard)
  CourseResult { dog_id, sessions: counted, verdict }
}

pub fn plan_of(db: State, course: Course) -> Plan {
  db.sessions.get(course.session_ids[0])?.plan else panic("a course's sessions all exist")
}
