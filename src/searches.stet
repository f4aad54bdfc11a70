// A search, from the draw until it's finished. The instructor draws it and picks a helper, who
// looks at the layout, sets out the boxes and says that they're ready. Another can take over.
import calls
import server/backend { After, Tx, User }
import server/private_rows { Private }
import ../share/draw
import ../share/trial { Layout, Mark, max_searches }
import ./access
import ./lineup { Team }
import ./saved
import ./state { MarkTable, Search, Session, State }

// `number` is the search that the instructor means to draw, so a screen that's behind can't draw an
// extra one. A transaction can't roll the die, so that comes first.
export mutation draw_next(_: User, id: Text, number: Int, helper_id: Text) -> After<NewSearch, ()> {
  // The roll is one throw of the whole die, and nothing that the instructor sends has a say in it.
  claim Random.below.calls.size == 1
  claim if succeeds {
    any Random.below(sides) returned roll { sides == draw.sides and result.value.roll == roll }
  }

  After(NewSearch { id, number, helper_id, roll: Random.below(draw.sides) })
}

data NewSearch { id: Text, number: Int, helper_id: Text, roll: draw.Roll }

NewSearch is backend.Change {
  fn save(self, user: User, edit db: State, edit _tx: Tx) {
    // What's saved is the layout for that roll, by the session's own plan.
    claim if succeeds {
      db.sessions.row(@id) is some(drawn_for)
        and db.layouts.row((@id, @number)) == Private(@id, draw.layout_for(drawn_for.plan, @roll))
    }

    session = access.session_to_run(db, user, @id)
    if @number != session.search_count + 1 {
      fail calls.invalid("The session has moved on since you looked. Check it, and try again.")
    }

    if @number > max_searches {
      fail calls.invalid("A session has up to {max_searches} searches.")
    }

    check_none_is_under_way(db, @id, session)
    check_can_help(db, @id, @helper_id)
    db.sessions.put(@id, Session { ..session, search_count: session.search_count + 1 })
    db.searches.insert((@id, @number), Search { helper_id: @helper_id })
    db.layouts.insert((@id, @number), Private(@id, draw.layout_for(session.plan, @roll)))
  }
}

// Whoever has already looked stays in `seen_by`.
export mutation change_helper(user: User, edit db: State, id: Text, number: Int, helper_id: Text) {
  claim succeeds
    == (saved.is_under_way_for(old db, user.id, id, number)
      and (old db).sessions.row(id)?.instructor_id == user.id
      and (old db).attendance.row((id, helper_id)) is not none
      and not saved.has_called(old db, id, number, helper_id))

  // Nothing changes but this search's helper, so it goes on as it was, with the same layout.
  claim if succeeds and (old db).searches.row((id, number)) is some(was) {
    db.searches.row((id, number)) == Search { ..was, helper_id }
  }

  claim db.searches.differs_only_at((old db).searches, (id, number))
  claim identical(db, State { ..old db, searches: db.searches })

  _ = access.session_to_run(db, user, id)
  search = access.search(db, user, id, number)
  check_is_unfinished(search, number)
  check_can_help(db, id, helper_id)
  if access.has_called_in(db, id, number, helper_id) {
    fail calls.invalid("That person has made a call in search {number}. Pick another helper.")
  }

  db.searches.put((id, number), Search { ..search, helper_id })
}

// This doesn't return the layout. The `layout` query shows it only once this has been saved, so
// nobody can see it without that being on record.
export mutation look(user: User, edit db: State, id: Text, number: Int) {
  // Whoever is the helper can look, unless it would tell them about a call of their own.
  spec was = (old db).searches.row((id, number))
  claim if was is some(unseen) and not unseen.seen_by.has(user.id) {
    succeeds
      == (saved.is_under_way_for(old db, user.id, id, number)
        and unseen.helper_id == user.id
        and not saved.has_called(old db, id, number, user.id))
  }

  claim if succeeds {
    db.searches.row((id, number)) is some(seen) and seen.seen_by.has(user.id)
  }

  var search = access.search_to_help(db, user, id, number)
  if search.seen_by.has(user.id) { return }
  check_is_unfinished(search, number)
  if access.has_called_in(db, id, number, user.id) {
    fail calls.forbidden("You've made a call in search {number}, so you can't see its layout.")
  }

  search.seen_by.push(user.id)
  db.searches.put((id, number), search)
}

export query layout(user: User, db: State, id: Text, number: Int) -> Layout {
  access.layout(db, user, id, number)
}

export mutation mark_ready(user: User, edit db: State, id: Text, number: Int) {
  search = access.search_to_help(db, user, id, number)
  check_is_unfinished(search, number)
  if search.stage is :running {
    fail calls.invalid("The boxes for search {number} have already been set.")
  }

  if not search.seen_by.has(user.id) { fail calls.invalid("Look at the layout first.") }
  db.searches.put((id, number), Search { ..search, stage: :running })
}

// `marks` is by dog. Each dog that's due and has no call needs one, and the rest are ignored, since
// a call may have been saved while the instructor was choosing.
export mutation finish(user: User, edit db: State, id: Text, number: Int, marks: Map<Text, Mark>) {
  // The rules would all hold if every finish were refused, so this claims just when one is taken.
  spec has_every_mark = every dog_id: Text {
    not needs_mark(old db, id, number, dog_id) or marks.has(dog_id)
  }

  claim succeeds
    == (saved.is_in_session(old db, user.id, id)
      and (old db).sessions.row(id) is some(session)
      and session.instructor_id == user.id
      and not session.is_closed
      and (old db).searches.row((id, number)) is some(was)
      and not (was.stage == :being_set and was.seen_by.has(user.id))
      and has_every_mark)

  // Each mark that's needed is saved as the instructor gave it.
  claim if succeeds { db.searches.row((id, number))?.stage == :finished }
  claim if succeeds {
    every dog_id: Text {
      if needs_mark(old db, id, number, dog_id) {
        db.marks.row((id, dog_id, number)) == marks.get(dog_id)
      }
    }
  }

  _ = access.session_to_run(db, user, id)
  search = access.search(db, user, id, number)
  if search.stage is :finished { return }
  if access.drop_refusal(user, search) is some(reason) { fail calls.forbidden(reason) }
  mark_each(edit db.marks, id, number, teams_to_mark(db, user, id, number), marks)
  is_marked = search.stage is :running
  db.searches.put((id, number), Search { ..search, stage: :finished, is_marked })
}

pub fn teams_to_mark(db: State, user: User, id: Str, number: Int) -> List<Team> {
  claim succeeds
    == (saved.is_in_session(db, user.id, id) and db.searches.row((id, number)) is not none)
  claim if succeeds {
    every dog_id: Text {
      needs_mark(db, id, number, dog_id) == any team in result { team.dog_id == dog_id }
    }
  }

  search = access.search(db, user, id, number)
  due = lineup.teams(db, user, id).filter(team => search.is_due_for(team.handler_id))

  // The proof of secrecy can follow a read of the calls in a `map`, but not in a `filter`.
  turns = due.map(team => (team, db.runs.has((id, team.dog_id, number))))
  turns.filter(((_, has_call)) => not has_call).map(((team, _)) => team)
}

// This is given just the marks, so what it saves can't depend on a layout or a call.
fn mark_each(edit table: MarkTable, id: Str, number: Int, teams: [Team], marks: Map<Text, Mark>) {
  claim succeeds == every team in teams { marks.has(team.dog_id) }
  claim if succeeds { has_marked(table, old table, id, number, teams, marks) }

  unmarked = teams.filter(team => not marks.has(team.dog_id)).map(team => team.label)
  if not unmarked.is_empty() {
    fail calls.invalid("Choose Excused or No call for {unmarked.join(", ")}.")
  }

  for team in teams { table.insert((id, team.dog_id, number), marks[team.dog_id]) }
}

// The table has gained these teams' marks, and nothing else has changed.
spec fn has_marked(
  table: MarkTable,
  was: MarkTable,
  id: Str,
  number: Int,
  teams: [Team],
  marks: Map<Text, Mark>,
) -> Bool {
  table.has_same_origin(was) and every key: (Text, Text, Int) {
    if key.0 == id and key.2 == number and any team in teams { team.dog_id == key.1 } {
      was.row(key) is none and table.row(key) == marks.get(key.1)
    } else {
      table.row(key) == was.row(key)
    }
  }
}

spec fn needs_mark(db: State, id: Str, number: Int, dog_id: Str) -> Bool {
  db.searches.row((id, number)) is some(search)
    and search.stage == :running
    and db.entries.row((id, dog_id)) is some(entry)
    and not search.seen_by.has(entry.handler_id)
    and db.runs.row((id, dog_id, number)) is none
}

// There's only one row of boxes.
pub fn check_none_is_under_way(db: State, id: Str, session: Session) {
  if db.searches.get((id, session.search_count)) is some(latest) and latest.stage != :finished {
    fail calls.invalid("Finish search {session.search_count} first.")
  }
}

fn check_is_unfinished(search: Search, number: Int) {
  if search.stage is :finished { fail calls.invalid("Search {number} is already finished.") }
}

fn check_can_help(db: State, id: Str, helper_id: Str) {
  if not db.attendance.has((id, helper_id)) {
    fail calls.invalid("That person isn't in this session. Pick another helper.")
  }
}
