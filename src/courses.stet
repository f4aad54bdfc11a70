// A course's title, and its report, which judges each dog as if the closed sessions were one.
import calls { Edit }
import server/backend { User }
import ../share/results { CourseResult, SessionResult }
import ../share/trial { Plan }
import ./access
import ./invariants
import ./reports
import ./saved
import ./sessions { Overview }
import ./state { Course, State, Title }

export mutation rename(user: User, edit db: State, id: Text, change: Edit<Title>) -> Title {
  // Nothing changes but this course's title.
  claim if succeeds {
    (old db).courses.row(id) is some(was) and db.courses.row(id) == Course { ..was, title: result }
  }

  claim db.courses.differs_only_at((old db).courses, id)
  claim identical(db, State { ..old db, courses: db.courses })

  course = access.course_to_rename(db, user, id)
  title = change.over(course.title)
  db.courses.put(id, Course { ..course, title })
  title
}

// It has just the sessions that the user is in, and the dogs that they may see.
pub data CourseReport {
  title: Title,
  plan: Plan,
  sessions: List<Overview>,
  dogs: List<CourseResult>,
}

export query report(user: User, db: State, id: Text) -> CourseReport {
  // Everyone in one of its sessions gets it, with just the sessions that they're in.
  claim if invariants.all_hold(db) { succeeds == saved.is_in_course(db, user.id, id) }
  claim if succeeds and db.courses.row(id) is some(course) {
    result.sessions.map(session => session.id) == course.session_ids.filter(
      session_id => db.attendance.row((session_id, user.id)) is not none
    )
  }

  // It has each dog that they may see, once, with its true result.
  claim if succeeds and db.courses.row(id) is some(course) {
    every dog_id: Text {
      saved.is_shown(db, user.id, course, dog_id) == any dog in result.dogs { dog.dog_id == dog_id }
    }
  }

  claim if succeeds {
    every i in 0..result.dogs.size {
      every j in 0..i { result.dogs[i].dog_id != result.dogs[j].dog_id }
    }
  }

  claim if succeeds and invariants.all_hold(db) and db.courses.row(id) is some(course) {
    every dog in result.dogs { saved.is_true_course_result(db, course, dog) }
  }

  course = access.course(db, user, id)
  CourseReport {
    title: course.title,
    plan: plan_of(db, course),
    sessions: access.own_session_ids_in(db, user, course)
      .map(session_id => sessions.overview(db, user, session_id)),
    dogs: access.dog_ids_shown(db, user, course).map(dog_id => result_of(db, user, course, dog_id)),
  }
}

// This is made of the sessions' own results, so it's refused unless the user may see each of those.
pub fn result_of(db: State, user: User, course: Course, dog_id: Str) -> CourseResult {
  spec is_in_them_all = every id in course.session_ids {
    if saved.counts_for(db, id, dog_id) { saved.is_in_session(db, user.id, id) }
  }

  claim if invariants.all_hold(db) { succeeds == is_in_them_all }
  claim if succeeds { result.dog_id == dog_id }
  claim if succeeds and invariants.all_hold(db) and invariants.is_uniform(db, course) {
    saved.is_true_course_result(db, course, result)
  }

  counted = counted_session_ids(db, course, dog_id)
    .map(id => SessionResult { session_id: id, result: reports.result_of(db, user, id, dog_id) })

  // The sessions that were left out have nothing to add.
  proof if invariants.all_hold(db) {
    saved.true_parts_have_saved_runs(db, course, dog_id, counted)
  }

  verdict = results.verdict_on(results.pooled_turns(counted), plan_of(db, course).standard)
  CourseResult { dog_id, sessions: counted, verdict }
}

// The sessions that count for a dog, which are the closed ones that it was entered in.
pub fn counted_session_ids(db: State, course: Course, dog_id: Str) -> List<Text> {
  claim result == course.session_ids.filter(id => saved.counts_for(db, id, dog_id))

  course.session_ids.filter(
    id => db.sessions.get(id)?.is_closed == true and db.entries.has((id, dog_id))
  )
}

pub fn plan_of(db: State, course: Course) -> Plan {
  db.sessions.get(course.session_ids[0])?.plan else panic("a course's sessions all exist")
}
