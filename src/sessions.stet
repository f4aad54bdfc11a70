// Planning a session, and what everyone in it may know about it.
import calls { Edit, Seen }
import time
import server/backend { After, Now, Staff, Tx, User }
import ../share/trial { Plan }
import ./access
import ./account
import ./class_codes
import ./lineup
import ./roster
import ./state { AttendanceTable, Course, Details, Session, State, Title }

// What an instructor fills in.
pub data Setup { details: Details, plan: Plan }

pub data CourseName { key id: Text, title: Text }

pub data Overview {
  key id: Text,
  setup: Setup,
  instructor: Text,
  is_mine: Bool,  // Whether the user is its instructor.
  class_code: Text?,
  search_count: Int,
  is_closed: Bool,
  course: CourseName?,
  may_plan_next: Bool,
}

pub fn overview(db: State, user: User, id: Str) -> Overview {
  session = access.session(db, user, id)
  Overview {
    id,
    setup: Setup { details: session.details, plan: session.plan },
    instructor: account.name_of(db, session.instructor_id),
    is_mine: access.is_instructor_of(user, session),
    class_code: access.class_code(user, session).map(code => class_codes.for_display(code)),
    search_count: session.search_count,
    is_closed: session.is_closed,
    course: db.course_of(id)
      .map(((course_id, course)) => CourseName { id: course_id, title: course.title }),
    may_plan_next: access.following_refusal(db, user, id) is none,
  }
}

export query one(user: User, db: State, id: Text) -> Overview { overview(db, user, id) }

// The earliest comes first.
export query mine(user: User, db: State) -> List<Overview> {
  claim if succeeds {
    every shown in result { db.attendance.row((shown.id, user.id)) is not none }
  }

  sessions = access.own_session_ids(db, user).map(id => overview(db, user, id))
  sessions.sorted_by(session => session.setup.details.date)
}

// Returns the new session's id. A transaction can't draw random numbers, so its code comes first.
export mutation create(_: Staff, setup: Setup) -> After<NewSession, Text> {
  After(NewSession { setup, code: class_codes.random_code() })
}

data NewSession { setup: Setup, code: Text }

NewSession is backend.Change {
  fn save(self, _: Staff, edit db: State, edit tx: Tx) -> Text {
    check_is_not_past(@setup.details.date, tx.now)
    id = tx.new_id()
    db.sessions.insert(id, Session {
      instructor_id: tx.user_id,
      details: @setup.details,
      plan: @setup.plan,
      code: @code,
    })

    db.attendance.put((id, tx.user_id), tx.now)
    id
  }
}

// `course_title` is only read if the two sessions make a new course.
pub data NextSetup { details: Details, course_title: Title? }

// Plans the session that follows this one, and returns its id.
export mutation plan_next(_: User, id: Text, setup: NextSetup) -> After<NextSession, Text> {
  After(NextSession { last_id: id, setup, code: class_codes.random_code() })
}

data NextSession { last_id: Text, setup: NextSetup, code: Text }

NextSession is backend.Change {
  fn save(self, user: User, edit db: State, edit tx: Tx) -> Text {
    // Nobody who was in the last session is left out. The rules let in no others.
    claim if succeeds {
      every person_id: Text {
        if (old db).attendance.row((@last_id, person_id)) is not none {
          db.attendance.row((result, person_id)) is not none
        }
      }
    }

    if access.following_refusal(db, user, @last_id) is some(reason) { fail calls.forbidden(reason) }

    check_is_not_past(@setup.details.date, tx.now)
    last = access.session(db, user, @last_id)
    id = tx.new_id()
    db.sessions.insert(id, Session {
      instructor_id: last.instructor_id,
      details: @setup.details,
      plan: last.plan,
      code: @code,
    })

    if db.course_of(@last_id) is some((course_id, course)) {
      db.courses.put(course_id, Course { ..course, session_ids: course.session_ids + [id] })
    } else {
      title = @setup.course_title else fail calls.invalid("Give the course a title.")
      db.courses.insert(tx.new_id(), Course { title, session_ids: [@last_id, id] })
    }

    carry_over(edit db.attendance, @last_id, id)
    id
  }
}

// Each person keeps the time that they first joined, so the class list stays in the same order.
fn carry_over(edit attendance: AttendanceTable, last_id: Str, id: Str) {
  spec was = old attendance
  claim every person_id: Text {
    was.row((last_id, person_id)) is none or attendance.row((id, person_id)) is not none
  }

  claim has_only_carried(attendance, was, last_id, id)

  rows = attendance.all().under(last_id).to_list()
  for done, (key, joined_at) in rows {
    invariant has_only_carried(attendance, was, last_id, id)
    invariant every i in 0..done { attendance.row((id, rows[i].0.1)) is not none }

    attendance.put((id, key.1), joined_at)
  }
}

spec fn has_only_carried(
  table: AttendanceTable,
  was: AttendanceTable,
  last_id: Str,
  id: Str,
) -> Bool {
  table.has_same_origin(was) and every key: (Text, Text) {
    table.row(key) == was.row(key) or (key.0 == id and was.row((last_id, key.1)) is not none)
  }
}

export mutation update(
  user: User,
  edit db: State,
  now: Now,
  id: Text,
  change: Edit<Setup>,
) -> Setup {
  session = access.session_to_run(db, user, id)
  setup = change.over(Setup { details: session.details, plan: session.plan })
  if setup.plan != session.plan and session.search_count > 0 {
    fail calls.invalid("The boxes, the odds and the standard are fixed once a search is drawn.")
  }

  if setup.plan != session.plan and db.course_of(id) is not none {
    fail calls.invalid("The boxes, the odds and the standard are the same for a whole course.")
  }

  if setup.details.date != session.details.date { check_is_not_past(setup.details.date, now) }
  db.sessions.put(id, Session { ..session, details: setup.details, plan: setup.plan })
  setup
}

export mutation delete(user: User, edit db: State, seen: Seen<Overview>) {
  id = seen.value.id
  if access.session_to_run(db, user, id).search_count > 0 {
    fail calls.invalid("A session can't be deleted once a search is drawn.")
  }

  seen.check_unchanged(overview(db, user, id))
  roster.remove_entries(edit db, id, lineup.entered_dog_ids(db, id))
  _ = db.attendance.remove_range(:under(id))
  take_out_of_course(edit db, id)
  db.sessions.remove(id)
}

fn take_out_of_course(edit db: State, id: Str) {
  (course_id, course) = db.course_of(id) else return
  if course.latest_id() != id { panic("only a course's latest session is open") }
  earlier_ids = course.session_ids[..course.session_ids.size - 1]
  if earlier_ids.size == 1 {
    db.courses.remove(course_id)
  } else {
    db.courses.put(course_id, Course { ..course, session_ids: earlier_ids })
  }
}

// The server doesn't know the class's time zone, where it may still be the day before.
fn check_is_not_past(date: time.Date, now: Moment) {
  if date < time.date(now - 24h) { fail calls.invalid("That date has already passed.") }
}
