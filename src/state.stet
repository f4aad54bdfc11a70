// What the server saves, and the rules that it follows. Rows are held in memory, and each change is
// synced to a log on disk before the reply is sent.
import time
import server/members
import server/private_rows { Private }
import server/saved_state
import server/store
import ../share/trial { Call, Layout, Mark, Plan, max_sessions_in_course }
import ./invariants
import ./roles { Role }
import ./rules as rule

// A form shows the message that follows each `where`.
pub type UserName = Text
  where not it.is_blank() and it.char_count() <= 100, "Enter a name of up to 100 characters."

pub type DogName = Text
  where not it.is_blank() and it.char_count() <= 30, "Enter a name of up to 30 characters."

pub type Breed = Text where it.char_count() <= 40, "Keep the breed to 40 characters."

pub data Dog { owner_id: Text, name: DogName, breed: Breed }

pub data DogIndexes { owner: store.Index<Text> }

pub DogIndexes is store.Indexes<Text, Dog> {
  fn add_keys(edit self, _id: Text, dog: Dog) { @owner.add(dog.owner_id) }
}

pub type Title = Text
  where not it.is_blank() and it.char_count() <= 80, "Enter a title of up to 80 characters."

pub type Place = Text where it.char_count() <= 80, "Keep the place to 80 characters."

pub data Details { title: Title, date: time.Date, place: Place }

// One meeting of a class. Its searches are numbered from 1 to `search_count`.
pub data Session {
  instructor_id: Text,
  details: Details,
  plan: Plan,
  code: Text,
  search_count: Size = 0,
  is_closed: Bool = false,
}

pub data SessionIndexes { code: store.Index<Text> }

pub SessionIndexes is store.Indexes<Text, Session> {
  fn add_keys(edit self, _id: Text, session: Session) { @code.add_unique(session.code) }
}

pub type CourseSessionIds = List<Text> where 2 <= it.size <= max_sessions_in_course

// Sessions that are judged together, in the order that they were planned.
pub data Course { title: Title, session_ids: CourseSessionIds }

pub fn Course.latest_id(self) -> Text { @session_ids[@session_ids.size - 1] }

pub data CourseIndexes { session: store.Index<Text> }

// The key is unique, so a session is in one course at most.
pub CourseIndexes is store.Indexes<Text, Course> {
  fn add_keys(edit self, _id: Text, course: Course) {
    claim every id: Text {
      @session.has(id) == ((old @session).has(id) or course.session_ids.has(id))
    }

    for session_id in course.session_ids { @session.add_unique(session_id) }
  }
}

pub data AttendanceIndexes { person: store.Index<Text> }

pub AttendanceIndexes is store.Indexes<(Text, Text), Moment> {
  fn add_keys(edit self, key: (Text, Text), _joined_at: Moment) { @person.add(key.1) }
}

pub type AttendanceTable = store.Table<(Text, Text), Moment, store.InMemory, AttendanceIndexes>

// A dog that takes part in a session. Its handler is its owner.
pub data Entry { handler_id: Text }

pub data EntryIndexes { dog: store.Index<Text> }

pub EntryIndexes is store.Indexes<(Text, Text), Entry> {
  fn add_keys(edit self, key: (Text, Text), _entry: Entry) { @dog.add(key.1) }
}

pub type Stage = being_set | running | finished

// What the whole class may know about a search. `seen_by` has the ids of those who were shown its
// layout, in the order that they looked. `is_marked` says that it was finished with a call or a
// mark for every due dog. It's false for one that never ran, or is from before marks.
pub data Search {
  helper_id: Text,
  seen_by: List<Text> = [],
  stage: Stage = :being_set,
  is_marked: Bool = false,
}

// Whether a dog that this person has entered is due in the search.
pub fn Search.is_due_for(self, handler_id: Str) -> Bool {
  @stage == :running and not @seen_by.has(handler_id)
}

// The no calls, by session and dog.
pub data MarkIndexes { no_calls: store.Index<(Text, Text)> }

pub MarkIndexes is store.Indexes<(Text, Text, Int), Mark> {
  fn add_keys(edit self, key: (Text, Text, Int), mark: Mark) {
    if mark is :no_call { @no_calls.add((key.0, key.1)) }
  }
}

pub type MarkTable = store.Table<(Text, Text, Int), Mark, store.InMemory, MarkIndexes>

pub type State {
  // By user id. Show these to others, and not email addresses.
  pub names: store.Table<Text, UserName> = store.Table(),

  // These two are by id.
  pub dogs: store.Table<Text, Dog, store.InMemory, DogIndexes> = store.Table(),
  pub sessions: store.Table<Text, Session, store.InMemory, SessionIndexes> = store.Table(),

  // When each person joined, by session and person. The instructor has a row too.
  pub attendance: AttendanceTable = store.Table(),

  // By session and dog.
  pub entries: store.Table<(Text, Text), Entry, store.InMemory, EntryIndexes> = store.Table(),

  // These two are by session and number. A layout's owner is its session.
  pub searches: store.Table<(Text, Int), Search> = store.Table(),
  pub layouts: store.Table<(Text, Int), Private<Layout>> = store.Table(),

  // Each call, by session, dog and the search's number. Its owner is the handler who made it. These
  // aren't `Run`s, which have the layout too, but the table keeps the name that it was saved under.
  pub runs: store.Table<(Text, Text, Int), Private<Call>> = store.Table(),

  // These have the same keys as the calls. An excuse stays even if its dog is withdrawn.
  pub marks: MarkTable = store.Table(),

  // By id.
  pub courses: store.Table<Text, Course, store.InMemory, CourseIndexes> = store.Table(),
}

pub State is store.Tables

// The course that a session is in, and its id.
pub fn State.course_of(self, session_id: Str) -> (Text, Course)? {
  claim if result is some((id, course)) {
    @courses.row(id) is some(found)
      and identical(found, course)
      and course.session_ids.has(session_id)
  }

  claim every id: Text {
    if @courses.row(id) is some(course) and course.session_ids.has(session_id) { result?.0 == id }
  }

  @courses.find(it => it.session, session_id)
}

pub const database = saved_state.Database<State>.new()

// Users sign in with an email address that they've shown is theirs. A cookie keeps them signed in.
pub const store_options: saved_state.Options = saved_state.Options {
  members: members.Options {
    token_transport: :cookie,
    names: :confirmed_emails,
    // Any admin can demote or disable the rest, so that one who leaves can be removed.
    top_role: Role.admin.rank(),
  },
}

pub State is saved_state.Stored {
  keeps_members = true
  keeps_jobs = true
  staff_role = Role.instructor.rank()  // The lowest rank for an export that takes `Staff`.

  // This runs after every change, whichever mutation, job or sign-up made it. If a rule is broken,
  // nothing is saved. `stet prove` shows that no mutation breaks one that has a `proved require`.
  fn rules(before: State, after: State, edit tx: saved_state.Tx) {
    // A new table won't compile until it's listed here, as a reminder to give it a rule.
    State {
      names: _,
      dogs: _,
      sessions: _,
      attendance: _,
      entries: _,
      searches: _,
      layouts: _,
      runs: _,
      marks: _,
      courses: _,
    } = after

    own_names = rule.names_are_own(before, after, tx)
    tx.guard_rule("only an instructor can set someone else's name", own_names)

    own_dogs = rule.dogs_are_own(before, after, tx)
    kept_dogs = tx.keeps_rule("only its owner adds, edits or removes a dog", own_dogs)
    proved require kept_dogs

    own_sessions = rule.sessions_are_own(before, after, tx)
    kept_sessions = tx.keeps_rule("only its instructor plans or changes a session", own_sessions)
    proved require kept_sessions

    fixed_plans = rule.plans_are_fixed_once_drawn(before, after)
    kept_plans = tx.keeps_rule("a plan is fixed once a search is drawn", fixed_plans)
    proved require kept_plans

    stays_closed = rule.closed_sessions_are_fixed(before, after)
    kept_closed = tx.keeps_rule("a closed session never changes", stays_closed)
    proved require kept_closed

    own_places = rule.attendance_is_own(before, after, tx)
    kept_places = tx.keeps_rule(
      "people join by themselves or with their course, and only the instructor removes them",
      own_places,
    )
    proved require kept_places

    own_entries = rule.entries_are_own(before, after, tx)
    kept_entries =
      tx.keeps_rule("only its owner enters a dog, in a session they're in", own_entries)
    proved require kept_entries

    fixed_layouts = after.layouts.all_old_rows(before.layouts, _ => false)
    kept_layouts = tx.keeps_rule("a layout never changes", fixed_layouts)
    proved require kept_layouts

    drawn_together = rule.layouts_come_with_searches(before, after, tx)
    kept_draws =
      tx.keeps_rule("an open session's instructor adds a layout with its search", drawn_together)
    proved require kept_draws

    in_order = rule.searches_go_in_order(before, after, tx)
    kept_order =
      tx.keeps_rule("each step of a search is taken in turn, by the right person", in_order)
    proved require kept_order

    blind_drops = rule.drops_are_blind(before, after, tx)
    kept_drops =
      tx.keeps_rule("whoever saw a layout doesn't finish its search before it runs", blind_drops)
    proved require kept_drops

    final_calls = rule.calls_are_final(before, after)
    kept_final = tx.keeps_rule("a call or a mark is final", final_calls)
    proved require kept_final

    fixed_names = rule.names_stay_with_calls(before, after)
    kept_names = tx.keeps_rule("a dog that has a call or a no call keeps its name", fixed_names)
    proved require kept_names

    own_calls = rule.calls_are_own(before, after, tx)
    kept_calls = tx.keeps_rule("only a dog's handler calls, while the search is running", own_calls)
    proved require kept_calls

    in_row = rule.boxes_are_in_row(before, after)
    kept_row = tx.keeps_rule("a layout or a call names only a box in the row", in_row)
    proved require kept_row

    accounted = rule.due_dogs_are_accounted_for(before, after)
    kept_accounts =
      tx.keeps_rule("a finish leaves each due dog with either a call or a mark", accounted)
    proved require kept_accounts

    own_marks = rule.marks_come_with_finish(before, after, tx)
    kept_marks = tx.keeps_rule(
      "only the instructor marks a dog, as they finish a search that it's due in",
      own_marks,
    )
    proved require kept_marks

    stay_entered = rule.due_dogs_stay(before, after, tx)
    kept_due = tx.keeps_rule("a handler can't take out a dog that's due", stay_entered)
    proved require kept_due

    have_waited = rule.entries_wait_for_finish(before, after)
    kept_waiting = tx.keeps_rule("no dog is entered while a search is running", have_waited)
    proved require kept_waiting

    at_end = rule.courses_change_at_the_end(before, after)
    kept_courses =
      tx.keeps_rule("a session joins a course as it's planned, and leaves as it's deleted", at_end)
    proved require kept_courses

    own_titles = rule.course_titles_are_own(before, after, tx)
    kept_titles = tx.keeps_rule("only its instructor changes a course's title", own_titles)
    proved require kept_titles
  }

  // These are about all the rows, so a new release also tests them on the data that it starts with.
  fn invariants(before: State, after: State, edit checks: saved_state.Checks) {
    counted = invariants.searches_match_count(before, after)
    kept_count = checks.keeps_rule("a session has just the searches that it counts", counted)
    proved require kept_count
    proved require if invariants.every_search_is_counted(before) and checks.have_passed() {
      invariants.every_search_is_counted(after)
    }

    in_turn = invariants.searches_take_turns(before, after)
    kept_turns = checks.keeps_rule("a search is finished before the next, or the close", in_turn)
    proved require kept_turns
    proved require if invariants.only_latest_search_is_under_way(before) and checks.have_passed() {
      invariants.only_latest_search_is_under_way(after)
    }

    blind_calls = invariants.calls_are_blind(before, after)
    kept_blind =
      checks.keeps_rule("whoever saw a layout handles no dog in that search", blind_calls)
    proved require kept_blind

    no_late_looks = invariants.callers_never_look(before, after)
    kept_looks =
      checks.keeps_rule("nobody is shown a layout after making a call in it", no_late_looks)
    proved require kept_looks

    // Those two are enough for the first to be true of every call that has ever been saved.
    proved require if invariants.every_call_is_blind(before)
        and invariants.every_call_has_its_dog(before)
        and checks.have_passed() {
      invariants.every_call_is_blind(after)
    }

    have_dogs = invariants.calls_keep_their_dogs(before, after)
    kept_dogs = checks.keeps_rule("a call's dog is entered, and an entered dog exists", have_dogs)
    proved require kept_dogs
    proved require if invariants.every_call_has_its_dog(before) and checks.have_passed() {
      invariants.every_call_has_its_dog(after)
    }

    stand_alone = invariants.marks_stand_alone(before, after)
    kept_alone =
      checks.keeps_rule("a mark is in a finished search, in place of a call", stand_alone)
    proved require kept_alone
    proved require if invariants.every_mark_stands_alone(before) and checks.have_passed() {
      invariants.every_mark_stands_alone(after)
    }

    in_step = invariants.courses_stay_uniform(before, after)
    kept_uniform = checks.keeps_rule(
      "a course has one instructor and plan, and only its latest is open",
      in_step,
    )
    proved require kept_uniform
    proved require if invariants.every_course_is_uniform(before) and checks.have_passed() {
      invariants.every_course_is_uniform(after)
    }
  }
}
