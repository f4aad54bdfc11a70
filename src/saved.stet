// The saved layouts and calls, as claims read them. These are never built, so they can look inside
// any row. They share no code with access.stet or reports.stet, which they judge.
import server/private_rows
import ../share/trial { Call, Layout }
import ./state { State }

pub spec fn layout(db: State, id: Str, number: Int) -> Layout? {
  stored = try db.layouts.row((id, number))
  try stored.read(private_rows.read_as(stored.owner))
}

pub spec fn call(db: State, id: Str, dog_id: Str, number: Int) -> Call? {
  stored = try db.runs.row((id, dog_id, number))
  try stored.read(private_rows.read_as(stored.owner))
}

pub spec fn is_in_session(db: State, user_id: Str, id: Str) -> Bool {
  db.sessions.row(id) is not none and db.attendance.row((id, user_id)) is not none
}

pub spec fn is_closed(db: State, id: Str) -> Bool { db.sessions.row(id)?.is_closed == true }
