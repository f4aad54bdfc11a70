// Planning a session, and what everyone in it may know about it.
import calls { Edit, Seen }
import time
import server/backend { After, Now, Staff, Tx, User }
import ../share/trial { Plan }
import ./access
import ./account
import ./class_codes
import ./roster
import ./state { Details, Session, State }

// What an instructor fills in.
pub data Setup { details: Details, plan: Plan }

pub data Overview {
  key id: Text,
  setup: Setup,
  instructor: Text,
  is_mine: Bool,  // Whether the user is its instructor.
  class_code: Text?,
  search_count: Int,
  is_closed: Bool,
}

fn overview(db: State, user: User, id: Str) -> Overview {
  session = access.session(db, user, id)
  Overview {
    id,
    setup: Setup { details: session.details, plan: session.plan },
    instructor: account.name_of(db, session.instructor_id),
    is_mine: access.is_instructor_of(user, session),
    class_code: access.class_code(user, session).map(code => class_codes.for_display(code)),
    search_count: session.search_count,
    is_closed: session.is_closed,
  }
}

export query one(user: User, db: State, id: Text) -> Overview { overview(db, user, id) }

// The earliest comes first.
export query mine(user: User, db: State) -> List<Overview> {
  claim if succeeds {
    every shown in result { db.attendance.row((shown.id, user.id)) is not none }
  }

  sessions = access.own_session_ids(db, user).map(id => overview(db, user, id))
  sessions.sorted_by(session => session.setup.details.date)
}

// Returns the new session's id. A transaction can't draw random numbers, so its code comes first.
export mutation create(_: Staff, setup: Setup) -> After<NewSession, Text> {
  After(NewSession { setup, code: class_codes.random_code() })
}

data NewSession { setup: Setup, code: Text }

NewSession is backend.Change {
  fn save(self, _: Staff, edit db: State, edit tx: Tx) -> Text {
    check_is_not_past(@setup.details.date, tx.now)
    id = tx.new_id()
    db.sessions.insert(id, Session {
      instructor_id: tx.user_id,
      details: @setup.details,
      plan: @setup.plan,
      code: @code,
    })

    db.attendance.put((id, tx.user_id), tx.now)
    id
  }
}

export mutation update(
  user: User,
  edit db: State,
  now: Now,
  id: Text,
  change: Edit<Setup>,
) -> Setup {
  session = access.session_to_run(db, user, id)
  setup = change.over(Setup { details: session.details, plan: session.plan })
  if setup.plan != session.plan and session.search_count > 0 {
    fail calls.invalid("The boxes, the odds and the standard are fixed once a search is drawn.")
  }

  if setup.details.date != session.details.date { check_is_not_past(setup.details.date, now) }
  db.sessions.put(id, Session { ..session, details: setup.details, plan: setup.plan })
  setup
}

export mutation delete(user: User, edit db: State, seen: Seen<Overview>) {
  id = seen.value.id
  if access.session_to_run(db, user, id).search_count > 0 {
    fail calls.invalid("A session can't be deleted once a search is drawn.")
  }

  seen.check_unchanged(overview(db, user, id))
  roster.withdraw(edit db, id, access.teams(db, user, id).map(team => team.dog_id))
  _ = db.attendance.remove_range(:under(id))
  db.sessions.remove(id)
}

// The server doesn't know the class's time zone, where it may still be the day before.
fn check_is_not_past(date: time.Date, now: Moment) {
  if date < time.date(now - 24h) { fail calls.invalid("That date has already passed.") }
}
