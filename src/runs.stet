// A handler's call, which is final, as a no call is.
import calls
import server/backend { User }
import server/private_rows { Private }
import ../share/trial { Call }
import ./access
import ./saved
import ./state { State }

// The reply says nothing of whether the call was right. It names its search, so that a call from a
// screen that's behind can't land in the next one.
export mutation make_call(
  user: User,
  edit db: State,
  id: Text,
  number: Int,
  dog_id: Text,
  call: Call,
) {
  // A call is taken just when its handler may make it, and it's all clear or a box in the row.
  spec row_length = (old db).sessions.row(id)?.plan.boxes else 0
  spec is_in_row = if call is :alert(box) { box <= row_length } else { true }
  claim succeeds == (access.may_call(old db, user.id, id, number, dog_id) and is_in_row)

  // It's saved as they gave it, for that dog and that search, and no other call is touched.
  claim if succeeds { saved.call(db, id, dog_id, number) == call }
  claim db.runs.differs_only_at((old db).runs, (id, dog_id, number))

  access.check_may_call(db, user, id, number, dog_id)
  boxes = access.session(db, user, id).plan.boxes
  if call is :alert(box) and box > boxes { fail calls.invalid("There are only {boxes} boxes.") }
  db.runs.insert((id, dog_id, number), Private(user.id, call))
}

pub fn call_count(db: State, id: Str, dog_id: Str) -> Size { db.runs.count_under((id, dog_id)) }

pub fn no_call_count(db: State, id: Str, dog_id: Str) -> Size {
  db.marks.count_by(it => it.no_calls, (id, dog_id))
}

// A call or a no call keeps a dog in its session, under its name.
pub fn is_bound(db: State, id: Str, dog_id: Str) -> Bool {
  claim result or every number: Int {
    db.runs.row((id, dog_id, number)) is none
      and db.marks.row((id, dog_id, number)) is not some(:no_call)
  }

  call_count(db, id, dog_id) > 0 or no_call_count(db, id, dog_id) > 0
}
