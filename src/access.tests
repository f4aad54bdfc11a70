import calls { Edit }
import server/access_test { Customer }
import server/scenarios { anonymous }
import server/two_worlds
import ./account { joined, signed_in }
import ./main { play }
import ./people { invited }
import ./sessions
import ./testing/class { Classmate, add_dog, class_of, planned_class, setup_for }

// This fails if one class can see or change what's another's, or a role can use what it shouldn't.
// It finds each export by itself.
test "each route keeps classes apart" with scenarios {
  set_time_limit(5m)
  access_test.run(play, set_up_class, [
    :shared("/_calls/account/join"),
    :shared("/_calls/reset/*"),
    :shared("/_calls/people/*"),  // Instructors look after the whole club's accounts.
    :shared_input("/_calls/roster/join", "code"),  // A class code works for whoever has it.
  ])
}

// The test above lets a `:shared` route send anything. This one plays a scene twice, changing only
// a secret, and fails if any route then sends an outsider something different.
test "only instructors can tell what a member's email address is" with scenarios {
  set_time_limit(5m)
  two_worlds.run(play, worlds => {
    admin = signed_in("admin")
    birch = planned_class()
    bo = birch.with_handler("bo", "Moss").client
    _ = worlds.secretly_either(
      owner: admin,
      outsiders: [bo, anonymous()],
      () => admin.post_call(Server.people.invite("Ann", "ann@example.com", :member)),
      () => admin.post_call(Server.people.invite("Ann", "amy@example.com", :member)),
    )

    // The test can't make up these calls' arguments by itself.
    for outsider in [copy bo, anonymous()] {
      _ = outsider.post_call(Server.sessions.create(setup_for("Clove")))
      _ = outsider.post_call(
        Server.sessions.update(birch.id, Edit.of(setup_for("Birch"), setup_for("Clove")))
      )
    }
  })
}

// List what a lower role may use after `except`, so that a route that's added later is refused too.
const only_for_admins = """
  /_calls/people/* except /_calls/people/list /_calls/people/invite /_calls/people/withdraw
  """

// This is called for each of two classes, on one server. If the test can't make an export work, it
// prints a line to add here.
fn set_up_class(name: Str) -> Customer {
  (signed_out, admin) = (joined("old-{name}"), signed_in("admin"))
  expect signed_out.post("/_calls/sign_out", "").status() == 204
  ((teacher, teacher_id), (leaver, leaver_id)) =
    (invited(name, :instructor), invited("left-{name}", :instructor))
  instructor = Classmate { client: teacher, id: teacher_id, dog: "" }
  _ = add_dog(instructor.client, "{name}'s own dog")
  handler = play_a_session(instructor, name)
  Customer {
    people: [copy instructor.client, copy handler.client],
    staff: [copy admin],
    refused: [
      (signed_out, "/_calls/account/my_name"),
      (copy instructor.client, only_for_admins),
      (copy handler.client, "/_calls/people/* /_calls/sessions/create /_calls/sessions/plan_next"),
    ],
    leavers: [(leaver, admin.new_call(Server.people.set_disabled(leaver_id, true)))],
  }
}

// Takes a session through every step, leaves two others open, and returns their handler.
fn play_a_session(instructor: Classmate, name: Str) -> Classmate {
  closed = class_of(instructor, "{name}'s first")
  handler = closed.with_handler("handler-{name}", "{name}'s dog")
  _ = closed.enter(instructor, "{name}'s entered dog")
  closed.draw(1, handler, :all_empty)
  closed.hand_over(1, instructor)
  closed.set_boxes(1, instructor)
  closed.call(1, handler, :clear)
  closed.finish(1)
  closed.close()

  open = class_of(instructor, "{name}'s second")
  open.bring(handler)
  _ = closed.plan_next("{name}'s next")
  handler
}
