// Lemmas for secrecy.stet. Each says that a function returns the same in two states that look
// alike. A list is shown to agree item by item.
part of secrecy

proof fn same_teams(a: State, b: State, user: User, id: Text) {
  require look_alike(a, b, user)
  claim if lineup.teams(a, user, id) returns x and lineup.teams(b, user, id) returns y {
    identical(x, y)
  }
}

proof fn same_teams_to_mark(a: State, b: State, user: User, id: Text, number: Int) {
  require look_alike(a, b, user)
  claim if searches.teams_to_mark(a, user, id, number) returns x
      and searches.teams_to_mark(b, user, id, number) returns y {
    identical(x, y)
  }

  same_teams(a, b, user, id)
}

proof fn same_dogs_are_bound(a: State, b: State, user: User, dog_id: Text) {
  require look_alike(a, b, user)
  claim every id: Text { runs.is_bound(a, id, dog_id) == runs.is_bound(b, id, dog_id) }
}

proof fn same_attendee(a: State, b: State, user: User, id: Text, person_id: Text, teams: [Team]) {
  require look_alike(a, b, user)
  claim if roster.attendee(a, user, id, person_id, teams) returns x
      and roster.attendee(b, user, id, person_id, teams) returns y {
    identical(x, y)
  }
}

proof fn same_class_list(a: State, b: State, user: User, id: Text) {
  require look_alike(a, b, user)
  claim if roster.list(user, a, id) returns x and roster.list(user, b, id) returns y {
    identical(x, y)
  }

  if roster.list(user, a, id) returns x and roster.list(user, b, id) returns y {
    teams = lineup.teams(a, user, id)
    ids = roster.attendee_ids(a, user, id)
    prove every i in 0..ids.size { identical(x[i], y[i]) } by {
      same_attendee(a, b, user, id, ids[i], teams)
    }
  }
}

proof fn same_progress(a: State, b: State, user: User, id: Text, number: Int, teams: [Team]) {
  require look_alike(a, b, user)
  claim if progress.progress(a, user, id, number, teams) returns x
      and progress.progress(b, user, id, number, teams) returns y {
    identical(x, y)
  }
}

proof fn same_progress_list(a: State, b: State, user: User, id: Text) {
  require look_alike(a, b, user)
  claim if progress.list(user, a, id) returns x and progress.list(user, b, id) returns y {
    identical(x, y)
  }

  if progress.list(user, a, id) returns x and progress.list(user, b, id) returns y {
    teams = lineup.teams(a, user, id)
    mine = teams.filter(team => team.handler_id == user.id)
    prove every i in 0..x.size { identical(x[i], y[i]) } by {
      same_progress(a, b, user, id, x.size - i, if i == 0 { teams } else { mine })
    }
  }
}

proof fn same_dog_result(a: State, b: State, user: User, id: Text, team: Team) {
  require share_closed_sessions(a, b, user)
    and saved.is_closed(a, id)
    and lineup.is_entered(a, id, team)
  claim if reports.dog_result(a, user, id, team) returns x
      and reports.dog_result(b, user, id, team) returns y {
    identical(x, y)
  }

  if reports.dog_result(a, user, id, team) returns x
      and reports.dog_result(b, user, id, team) returns y {
    prove saved.is_in_session(a, user.id, id)
    prove identical(x.turns, y.turns)
  }
}

proof fn same_report(a: State, b: State, user: User, id: Text) {
  require look_alike(a, b, user)
  claim if reports.for_session(user, a, id) returns x
      and reports.for_session(user, b, id) returns y {
    identical(x, y)
  }

  if reports.for_session(user, a, id) returns some(x)
      and reports.for_session(user, b, id) returns some(y) {
    prove saved.is_closed(a, id) and saved.is_in_session(a, user.id, id)
    prove every i in 0..x.searches.size { identical(x.searches[i].seen_by, y.searches[i].seen_by) }
    teams = lineup.teams(a, user, id)
    prove x.dogs.size == y.dogs.size
    prove every i in 0..teams.size { identical(x.dogs[i], y.dogs[i]) } by {
      same_dog_result(a, b, user, id, teams[i])
    }
  }
}

proof fn same_dog_report(a: State, b: State, user: User, id: Text, dog_id: Text) {
  require share_closed_sessions(a, b, user)
  claim if reports.result_of(a, user, id, dog_id) returns x
      and reports.result_of(b, user, id, dog_id) returns y {
    identical(x, y)
  }

  if reports.result_of(a, user, id, dog_id) returns _
      and reports.result_of(b, user, id, dog_id) returns _ {
    prove saved.is_closed(a, id) and saved.is_in_session(a, user.id, id)
    same_dog_result(a, b, user, id, lineup.team(a, user, id, dog_id))
  }
}

proof fn same_past_result(a: State, b: State, user: User, id: Text, dog_id: Text) {
  require look_alike(a, b, user)
  claim if history.past_result(a, user, id, dog_id) returns x
      and history.past_result(b, user, id, dog_id) returns y {
    identical(x, y)
  }

  same_dog_report(a, b, user, id, dog_id)
}

proof fn same_record(a: State, b: State, user: User, dog_id: Text) {
  require look_alike(a, b, user)
  claim if history.of_dog(user, a, dog_id) returns x and history.of_dog(user, b, dog_id) returns y {
    identical(x, y)
  }

  if history.of_dog(user, a, dog_id) returns _ and history.of_dog(user, b, dog_id) returns _ {
    ids = history.closed_sessions(a, user, dog_id)
    prove identical(ids, history.closed_sessions(b, user, dog_id))
    prove every id in ids {
      identical(history.past_result(a, user, id, dog_id), history.past_result(b, user, id, dog_id))
    } by {
      same_past_result(a, b, user, id, dog_id)
    }

    prove identical(
      ids.map(id => history.past_result(a, user, id, dog_id)),
      ids.map(id => history.past_result(b, user, id, dog_id)),
    )
  }
}

proof fn same_course_result(a: State, b: State, user: User, course: Course, dog_id: Text) {
  require share_closed_sessions(a, b, user)
  claim if courses.result_of(a, user, course, dog_id) returns x
      and courses.result_of(b, user, course, dog_id) returns y {
    identical(x, y)
  }

  if courses.result_of(a, user, course, dog_id) returns x
      and courses.result_of(b, user, course, dog_id) returns y {
    ids = courses.counted_session_ids(a, course, dog_id)
    prove identical(ids, courses.counted_session_ids(b, course, dog_id))
    prove every i in 0..ids.size { identical(x.sessions[i], y.sessions[i]) } by {
      same_dog_report(a, b, user, ids[i], dog_id)
    }

    prove identical(x.sessions, y.sessions)
  }
}

proof fn same_course_report(a: State, b: State, user: User, id: Text) {
  require share_closed_sessions(a, b, user)
  claim if courses.report(user, a, id) returns x and courses.report(user, b, id) returns y {
    identical(x, y)
  }

  if courses.report(user, a, id) returns x and courses.report(user, b, id) returns y {
    course = access.course(a, user, id)
    dog_ids = access.dog_ids_shown(a, user, course)
    prove identical(dog_ids, access.dog_ids_shown(b, user, course))
    prove every i in 0..dog_ids.size { identical(x.dogs[i], y.dogs[i]) } by {
      same_course_result(a, b, user, course, dog_ids[i])
    }

    prove identical(x.sessions, y.sessions)
  }
}

proof fn same_course_so_far(a: State, b: State, user: User, course_id: Text, dog_id: Text) {
  require share_closed_sessions(a, b, user)
  claim if history.course_so_far(a, user, course_id, dog_id) returns x
      and history.course_so_far(b, user, course_id, dog_id) returns y {
    identical(x, y)
  }

  if a.courses.row(course_id) is some(course) { same_course_result(a, b, user, course, dog_id) }
}

proof fn same_course_record(a: State, b: State, user: User, dog_id: Text) {
  require share_closed_sessions(a, b, user)
  claim if history.courses_of_dog(user, a, dog_id) returns x
      and history.courses_of_dog(user, b, dog_id) returns y {
    identical(x, y)
  }

  if history.courses_of_dog(user, a, dog_id) returns x
      and history.courses_of_dog(user, b, dog_id) returns y {
    ids = history.course_ids(a, user, dog_id)
    prove identical(ids, history.course_ids(b, user, dog_id))
    prove every i in 0..ids.size { identical(x[i], y[i]) } by {
      same_course_so_far(a, b, user, ids[i], dog_id)
    }
  }
}
