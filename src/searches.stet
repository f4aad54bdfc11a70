// A search, from the draw until it's finished. The instructor draws it and picks a helper, who
// looks at the layout, sets out the boxes and says that they're ready.
import calls
import server/backend { After, Tx, User }
import server/private_rows { Private }
import ../share/draw
import ../share/trial { Layout, Mark, max_searches }
import ./access
import ./state { Search, Session, State }

// `number` is the search that the instructor means to draw, so a screen that's behind can't draw an
// extra one. A transaction can't roll the die, so that comes first.
export mutation draw_next(_: User, id: Text, number: Int, helper_id: Text) -> After<NewSearch, ()> {
  // The roll is one throw of the whole die, and nothing that the instructor sends has a say in it.
  claim Random.below.calls.size == 1
  claim if succeeds {
    any Random.below(sides) returned roll { sides == draw.sides and result.value.roll == roll }
  }

  After(NewSearch { id, number, helper_id, roll: Random.below(draw.sides) })
}

data NewSearch { id: Text, number: Int, helper_id: Text, roll: draw.Roll }

NewSearch is backend.Change {
  fn save(self, user: User, edit db: State, edit _tx: Tx) {
    // What's saved is the layout for that roll, by the session's own plan.
    claim if succeeds {
      db.sessions.row(@id) is some(drawn_for)
        and db.layouts.row((@id, @number)) == Private(@id, draw.layout_for(drawn_for.plan, @roll))
    }

    session = access.session_to_run(db, user, @id)
    if @number != session.search_count + 1 {
      fail calls.invalid("The session has moved on since you looked. Check it, and try again.")
    }

    if @number > max_searches {
      fail calls.invalid("A session has up to {max_searches} searches.")
    }

    check_none_is_under_way(db, @id, session)
    check_can_help(db, @id, @helper_id)
    db.sessions.put(@id, Session { ..session, search_count: session.search_count + 1 })
    db.searches.insert((@id, @number), Search { helper_id: @helper_id })
    db.layouts.insert((@id, @number), Private(@id, draw.layout_for(session.plan, @roll)))
  }
}

// Whoever has already looked stays in `seen_by`.
export mutation change_helper(user: User, edit db: State, id: Text, number: Int, helper_id: Text) {
  _ = access.session_to_run(db, user, id)
  search = access.search(db, user, id, number)
  check_is_being_set(search, number)
  check_can_help(db, id, helper_id)
  db.searches.put((id, number), Search { ..search, helper_id })
}

// This doesn't return the layout. The `layout` query shows it only once this has been saved, so
// nobody can see it without that being on record.
export mutation look(user: User, edit db: State, id: Text, number: Int) {
  var search = access.search_to_set(db, user, id, number)
  if search.seen_by.has(user.id) { return }
  check_is_being_set(search, number)
  search.seen_by.push(user.id)
  db.searches.put((id, number), search)
}

export query layout(user: User, db: State, id: Text, number: Int) -> Layout {
  access.layout(db, user, id, number)
}

export mutation mark_ready(user: User, edit db: State, id: Text, number: Int) {
  search = access.search_to_set(db, user, id, number)
  check_is_being_set(search, number)
  if not search.seen_by.has(user.id) { fail calls.invalid("Look at the layout first.") }
  db.searches.put((id, number), Search { ..search, stage: :running })
}

// `marks` is by dog. Each dog that's due and has no call needs one, and the rest are ignored, since
// a call may have been saved while the instructor was choosing.
export mutation finish(user: User, edit db: State, id: Text, number: Int, marks: Map<Text, Mark>) {
  _ = access.session_to_run(db, user, id)
  search = access.search(db, user, id, number)
  if search.stage is :finished { return }
  waiting = access.teams(db, user, id).filter(team => {
    search.is_due_for(team.handler_id) and not db.runs.has((id, team.dog_id, number))
  })

  unmarked = waiting.filter(team => not marks.has(team.dog_id)).map(team => team.dog)
  if not unmarked.is_empty() {
    fail calls.invalid("Choose Excused or No call for {unmarked.join(", ")}.")
  }

  for team in waiting {
    db.marks.insert((id, team.dog_id, number), marks[team.dog_id])
  }

  is_marked = search.stage is :running
  db.searches.put((id, number), Search { ..search, stage: :finished, is_marked })
}

// There's only one row of boxes.
pub fn check_none_is_under_way(db: State, id: Str, session: Session) {
  if db.searches.get((id, session.search_count)) is some(latest) and latest.stage != :finished {
    fail calls.invalid("Finish search {session.search_count} first.")
  }
}

fn check_is_being_set(search: Search, number: Int) {
  match search.stage {
    :being_set => {}
    :running => fail calls.invalid("The boxes for search {number} have already been set.")
    :finished => fail calls.invalid("Search {number} is already finished.")
  }
}

fn check_can_help(db: State, id: Str, helper_id: Str) {
  if not db.attendance.has((id, helper_id)) {
    fail calls.invalid("That person isn't in this session. Pick another helper.")
  }
}
