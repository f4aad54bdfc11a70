// Proves that no query, and no step of a search, gives away a layout or a call. Nothing calls this
// code.
part secrecy_lemmas

import calls { Edit }
import server/backend { User }
import server/private_rows { Private }
import ../share/trial { Call, Layout, Mark }
import ./access
import ./account
import ./courses
import ./dogs
import ./history
import ./invariants
import ./lineup { Team }
import ./progress
import ./reports
import ./roster
import ./runs
import ./saved
import ./searches
import ./sessions
import ./state { Course, State }

// ## What someone may know
// These don't call access.stet, or a mistake there would change the rule along with the code.

spec fn may_know_layout(db: State, user: User, id: Str, number: Int) -> Bool {
  has_looked = db.searches.row((id, number)) is some(search) and search.seen_by.has(user.id)
  saved.is_in_session(db, user.id, id) and (saved.is_closed(db, id) or has_looked)
}

spec fn may_know_call(db: State, user: User, id: Str, dog_id: Str, number: Int) -> Bool {
  is_own = db.runs.row((id, dog_id, number))?.owner == user.id
  saved.is_in_session(db, user.id, id) and (saved.is_closed(db, id) or is_own)
}

// The two states have the same rows, and differ only inside layouts and calls that the user may not
// know. That a call has been made, and by whom, is no secret.
pub spec fn look_alike(a: State, b: State, user: User) -> Bool {
  share_public_tables(a, b) and layouts_look_alike(a, b, user) and calls_look_alike(a, b, user)
}

spec fn share_public_tables(a: State, b: State) -> Bool {
  identical(b, State { ..a, layouts: b.layouts, runs: b.runs })
}

spec fn layouts_look_alike(a: State, b: State, user: User) -> Bool {
  every id: Text {
    every number: Int {
      a.layouts.row((id, number))?.owner == b.layouts.row((id, number))?.owner
        and (not may_know_layout(a, user, id, number)
          or saved.layout(a, id, number) == saved.layout(b, id, number))
    }
  }
}

spec fn calls_look_alike(a: State, b: State, user: User) -> Bool {
  every id: Text {
    every dog_id: Text {
      a.runs.count_in(:under((id, dog_id))) == b.runs.count_in(:under((id, dog_id)))
        and every number: Int {
          a.runs.row((id, dog_id, number))?.owner == b.runs.row((id, dog_id, number))?.owner
            and (not may_know_call(a, user, id, dog_id, number)
              or saved.call(a, id, dog_id, number) == saved.call(b, id, dog_id, number))
        }
    }
  }
}

// If `look_alike` were too strict, the proof below would say little. So these two show that it lets
// a hidden layout or call be anything at all.

pub fn any_layout_looks_alike(
  edit db: State,
  user: User,
  id: Text,
  number: Int,
  layout: Layout,
) -> ProofOnly<Bool> {
  proved require not may_know_layout(db, user, id, number)
  claim result

  stored = db.layouts.get((id, number)) else return proof_only(true)
  db.layouts.put((id, number), Private(stored.owner, layout))
  proof_only(look_alike(old db, db, user))
}

pub fn any_call_looks_alike(
  edit db: State,
  user: User,
  id: Text,
  dog_id: Text,
  number: Int,
  call: Call,
) -> ProofOnly<Bool> {
  proved require not may_know_call(db, user, id, dog_id, number)
  claim result

  stored = db.runs.get((id, dog_id, number)) else return proof_only(true)
  db.runs.put((id, dog_id, number), Private(stored.owner, call))
  proof_only(look_alike(old db, db, user))
}

// ## Queries

// Every query that takes the State, with its arguments. Add a case for each new one.
pub type Query =
  | my_name
  | my_dogs
  | my_sessions
  | session(id: Text)
  | class_list(id: Text)
  | progress_list(id: Text)
  | layout(id: Text, number: Int)
  | report(id: Text)
  | dog_report(id: Text, dog_id: Text)
  | dog_record(dog_id: Text)
  | course_report(id: Text)
  | course_record(dog_id: Text)

// In two states that look alike to the user, each query gives the same reply, or the same refusal.
pub fn no_query_tells(a: State, b: State, user: User, query: Query) -> ProofOnly<Bool>
    fails nothing {
  proved require are_possible_pair(a, b, user)
  claim result

  match query {
    :my_name => agree(a, b, db => account.my_name(user, db))
    :my_dogs => agree(a, b, db => dogs.mine(user, db))
    :my_sessions => agree(a, b, db => sessions.mine(user, db))
    :session(id) => agree(a, b, db => sessions.one(user, db, id))
    :layout(id, number) => agree(a, b, db => searches.layout(user, db, id, number))
    :class_list(id) => class_lists_agree(a, b, user, id)
    :progress_list(id) => progress_lists_agree(a, b, user, id)
    :report(id) => reports_agree(a, b, user, id)
    :dog_report(id, dog_id) => dog_reports_agree(a, b, user, id, dog_id)
    :dog_record(dog_id) => records_agree(a, b, user, dog_id)
    :course_report(id) => course_reports_agree(a, b, user, id)
    :course_record(dog_id) => course_records_agree(a, b, user, dog_id)
  }
}

spec fn are_possible_pair(a: State, b: State, user: User) -> Bool {
  look_alike(a, b, user) and invariants.all_hold(a) and invariants.all_hold(b)
}

// These five need a lemma, and are proved more quickly one at a time.

fn class_lists_agree(a: State, b: State, user: User, id: Text) -> ProofOnly<Bool> {
  proved require are_possible_pair(a, b, user)
  claim result

  proof same_class_list(a, b, user, id)
  agree(a, b, db => roster.list(user, db, id))
}

fn progress_lists_agree(a: State, b: State, user: User, id: Text) -> ProofOnly<Bool> {
  proved require are_possible_pair(a, b, user)
  claim result

  proof same_progress_list(a, b, user, id)
  agree(a, b, db => progress.list(user, db, id))
}

fn reports_agree(a: State, b: State, user: User, id: Text) -> ProofOnly<Bool> {
  proved require are_possible_pair(a, b, user)
  claim result

  proof same_report(a, b, user, id)
  agree(a, b, db => reports.for_session(user, db, id))
}

fn dog_reports_agree(a: State, b: State, user: User, id: Text, dog_id: Text) -> ProofOnly<Bool> {
  proved require are_possible_pair(a, b, user)
  claim result

  proof same_dog_report(a, b, user, id, dog_id)
  agree(a, b, db => reports.for_dog(user, db, id, dog_id))
}

fn records_agree(a: State, b: State, user: User, dog_id: Text) -> ProofOnly<Bool> {
  proved require are_possible_pair(a, b, user)
  claim result

  proof same_record(a, b, user, dog_id)
  agree(a, b, db => history.of_dog(user, db, dog_id))
}

// Someone who isn't in a session is refused every query about it, whatever their role.
pub fn strangers_are_refused(db: State, user: User, id: Text, number: Int, dog_id: Text) -> Bool
    fails nothing {
  proved require db.attendance.row((id, user.id)) is none
  claim result

  outcome(() => sessions.one(user, db, id)) is :refused(_)
    and outcome(() => roster.list(user, db, id)) is :refused(_)
    and outcome(() => progress.list(user, db, id)) is :refused(_)
    and outcome(() => searches.layout(user, db, id, number)) is :refused(_)
    and outcome(() => reports.for_session(user, db, id)) is :refused(_)
    and outcome(() => reports.for_dog(user, db, id, dog_id)) is :refused(_)
}

fn agree<T, E>(a: State, b: State, reply: fn(State) -> T fails E) -> ProofOnly<Bool> {
  (in_a, in_b) = (outcome(() => reply(a)), outcome(() => reply(b)))
  proof_only(identical(in_a, in_b))
}

// ## A course

// The user's closed sessions are the same in both states. Any other session's layouts, calls and
// marks may be anything, down to which calls there are.
spec fn share_closed_sessions(a: State, b: State, user: User) -> Bool {
  identical(b, State { ..a, layouts: b.layouts, runs: b.runs, marks: b.marks }) and every id: Text {
    if saved.is_in_session(a, user.id, id) and saved.is_closed(a, id) {
      every number: Int {
        saved.layout(a, id, number) == saved.layout(b, id, number) and every dog_id: Text {
          saved.call(a, id, dog_id, number) == saved.call(b, id, dog_id, number)
            and a.marks.row((id, dog_id, number)) == b.marks.row((id, dog_id, number))
        }
      }
    }
  }
}

// So these two say more than `no_query_tells` does, since it takes every mark to be public.

pub fn course_reports_agree(a: State, b: State, user: User, id: Text) -> ProofOnly<Bool>
    fails nothing {
  proved require share_closed_sessions(a, b, user)
    and invariants.all_hold(a)
    and invariants.all_hold(b)
  claim result

  proof same_course_report(a, b, user, id)
  agree(a, b, db => courses.report(user, db, id))
}

pub fn course_records_agree(a: State, b: State, user: User, dog_id: Text) -> ProofOnly<Bool>
    fails nothing {
  proved require share_closed_sessions(a, b, user)
    and invariants.all_hold(a)
    and invariants.all_hold(b)
  claim result

  proof same_course_record(a, b, user, dog_id)
  agree(a, b, db => history.courses_of_dog(user, db, dog_id))
}

// ## The steps of a search, and editing a dog, which asks whether it has a call

pub type Step =
  | change_helper(number: Int, helper_id: Text)
  | look(number: Int)
  | mark_ready(number: Int)
  | make_call(number: Int, dog_id: Text, call: Call)
  | finish(number: Int, marks: Map<Text, Mark>)
  | close
  | edit_dog(dog_id: Text, change: Edit<dogs.Profile>)

// In two states that look alike to the user, a step is taken in both or refused in the same words,
// and the tables that aren't secret stay the same. So making a call doesn't tell if it was right.
pub fn no_step_tells(
  edit a: State,
  edit b: State,
  user: User,
  id: Text,
  step: Step,
) -> ProofOnly<Bool> fails nothing {
  proved require look_alike(a, b, user)
  claim result

  match step {
    :change_helper(number, helper_id) =>
      act_alike(edit a, edit b, db => searches.change_helper(user, edit db, id, number, helper_id))
    :look(number) => act_alike(edit a, edit b, db => searches.look(user, edit db, id, number))
    :mark_ready(number) =>
      act_alike(edit a, edit b, db => searches.mark_ready(user, edit db, id, number))
    :make_call(number, dog_id, call) =>
      act_alike(edit a, edit b, db => runs.make_call(user, edit db, id, number, dog_id, call))
    :finish(number, marks) => finishes_alike(edit a, edit b, user, id, number, marks)
    :close => act_alike(edit a, edit b, db => reports.close(user, edit db, id))
    :edit_dog(dog_id, change) => dog_edits_alike(edit a, edit b, user, dog_id, change)
  }
}

// These two need a lemma, and are proved more quickly one at a time.

fn finishes_alike(
  edit a: State,
  edit b: State,
  user: User,
  id: Text,
  number: Int,
  marks: Map<Text, Mark>,
) -> ProofOnly<Bool> {
  proved require look_alike(a, b, user)
  claim result

  proof same_teams_to_mark(a, b, user, id, number)
  act_alike(edit a, edit b, db => searches.finish(user, edit db, id, number, marks))
}

fn dog_edits_alike(
  edit a: State,
  edit b: State,
  user: User,
  dog_id: Text,
  change: Edit<dogs.Profile>,
) -> ProofOnly<Bool> {
  proved require look_alike(a, b, user)
  claim result

  proof same_dogs_are_bound(a, b, user, dog_id)
  act_alike(edit a, edit b, db => dogs.update(user, edit db, dog_id, change))
}

fn act_alike<T, E>(
  edit a: State,
  edit b: State,
  change: fn(edit State) -> T fails E,
) -> ProofOnly<Bool> {
  (in_a, in_b) = (outcome(() => change(edit a)), outcome(() => change(edit b)))
  proof_only(identical(in_a, in_b) and share_public_tables(a, b))
}

// ## A refusal is compared too

type Outcome<T, E> = replied(T) | refused(E)

fn outcome<T, E>(reply: fn() -> T fails E) -> Outcome<T, E> {
  :replied(reply() catch refusal { return :refused(refusal) })
}
