// Planning the session that follows another, which makes a course of them.
import calls { Edit }
import tasks
import test_tabs { css }
import server/scenarios { wait }
import ../share/trial { Plan, usual_plan }
import ./account { signed_in }
import ./main { play }
import ./people { invited }
import ./roster
import ./sessions
import ./testing/class { next_setup, planned_class }
import ./testing/screens { soon_shows }

test "the next session has the last one's plan and people, its own code, and no dogs"
    with scenarios {
  play(() => {
    saturday = planned_class(Plan { ..usual_plan, boxes: 4, empty_one_in: 2 })
    (ann, bo) = (saturday.with_member("Ann"), saturday.with_member("Bo"))
    _ = saturday.with_handler("Cy", "Pip")

    // Ann was the first to have an account, and is now the last to have joined. Bo has left.
    for person in [copy ann, bo] { saturday.leave(person) }

    wait(1m)
    _ = ann.client.send(Server.roster.join(saturday.code))
    saturday.close_unused()
    sunday = saturday.plan_next("Sunday")
    shown = ann.client.send(Server.sessions.one(sunday.id))
    expect shown.setup.plan == saturday.plan and sunday.code != saturday.code
    expect shown.course?.title == "Spring" and shown.course?.id == saturday.course_id()
    class = ann.client.send(Server.roster.list(sunday.id))
    expect class.map(person => person.name) == ["ines", "Cy", "Ann"]
    expect class.all(person => person.dogs.is_empty())
  })
}

test "only a closed session is followed, and only once" with scenarios {
  play(() => {
    saturday = planned_class()
    expect saturday.plan_next("Sunday") fails e
      and e.message == "Close this session before you plan the next."
    saturday.close_unused()
    untitled = Server.sessions.plan_next(saturday.id, next_setup("Sunday", course_title: none))
    expect saturday.instructor.client.send(untitled) fails e
      and e.message == "Give the course a title."
    expect saturday.overview().may_plan_next and saturday.course_id() is none

    sunday = saturday.plan_next("Sunday")
    if each(true, false) { sunday.close_unused() }
    expect saturday.plan_next("Monday") fails e
      and e.message == "The next session has already been planned."
    expect not saturday.overview().may_plan_next
  })
}

test "the next session can't be planned for a date that has passed" with scenarios {
  play(() => {
    saturday = planned_class()
    saturday.close_unused()
    wait(240h)
    expect saturday.plan_next("Sunday") fails e and e.message == "That date has already passed."
  })
}

test "only its own instructor follows a session, and only while they have the role" with scenarios {
  play(() => {
    saturday = planned_class()
    (ann, admin, (ivo, _)) =
      (saturday.with_member("Ann"), signed_in("admin"), invited("ivo", :instructor))
    _ = ivo.send(Server.roster.join(saturday.code))
    saturday.close_unused()
    planning = Server.sessions.plan_next(saturday.id, next_setup("Sunday"))
    expect admin.send(planning) fails e and e.kind is :not_found
    admin.send(Server.people.set_role(saturday.instructor.id, :member))
    for client in [copy ann.client, ivo, copy saturday.instructor.client] {
      expect client.send(planning) fails e and e.kind is :forbidden
      expect not client.send(Server.sessions.one(saturday.id)).may_plan_next
    }
  })
}

test "a course stops at 12 sessions, and keeps its first title" with scenarios {
  set_time_limit(2m)
  play(() => {
    var latest = planned_class()
    latest.close_unused()
    for number in 2..=12 {
      setup = next_setup("Day {number}", course_title: "Course {number}")
      latest.id = latest.instructor.client.send(Server.sessions.plan_next(latest.id, setup))
      latest.close_unused()
    }

    expect latest.plan_next("Day 13") fails e and e.message == "A course has up to 12 sessions."
    expect latest.overview().course?.title == "Course 2"
  })
}

test "two requests at once make one session" with scenarios {
  play(() => {
    var last = planned_class()
    last.close_unused()
    if each(false, true) {
      last = last.plan_next("Sunday")
      last.close_unused()
    }

    ines = last.instructor.client
    count = ines.send(Server.sessions.mine()).size
    simulate(only: [], () => {
      replies = tasks.map_index(2, i => {
        ines.post_call(Server.sessions.plan_next(last.id, next_setup("Day {i}")))
      })

      expect replies.count(reply => reply.status() == 200) == 1
    })

    expect ines.send(Server.sessions.mine()).size == count + 1
  })
}

test "the next session's place can be edited, but not its plan, even before a draw" with scenarios {
  play(() => {
    saturday = planned_class()
    saturday.close_unused()
    sunday = saturday.plan_next("Sunday")
    (ines, saved) = (sunday.instructor.client, sunday.overview().setup)
    var setup = copy saved
    match each(0, 1, 2) {
      0 => setup.plan.boxes = 5
      1 => setup.plan.empty_one_in = 2
      else => setup.plan.standard.empty.percent = 10
    }

    expect ines.send(Server.sessions.update(sunday.id, Edit.of(saved, setup))) fails e
      and e.message == "The boxes, the odds and the standard are the same for a whole course."
    setup = copy saved
    setup.details.place = "The field"
    expect ines.send(Server.sessions.update(sunday.id, Edit.of(saved, setup))) == setup
  })
}

test "deleting the latest session lets the one before be followed, and may end the course"
    with scenarios {
  play(() => {
    saturday = planned_class()
    saturday.close_unused()
    saturday.plan_next("Sunday").delete()
    expect saturday.course_id() is none

    sunday = saturday.plan_next("Sunday")
    sunday.close_unused()
    sunday.plan_next("Monday").delete()
    expect sunday.course_id() is not none and sunday.course_id() == saturday.course_id()

    monday = sunday.plan_next("Monday")
    monday.draw(1, monday.instructor, :all_empty)
    expect monday.delete() fails e and e.message.ends_with("deleted once a search is drawn.")
  })
}

// ## Through the page

test "an instructor plans the next session, and a handler finds it with no code"
    with scenarios, test_tabs {
  play(() => {
    saturday = planned_class()
    ann = saturday.with_handler("Ann", "Juniper")
    desk = saturday.tab_for(saturday.instructor)
    expect not desk.is_visible("Plan the next session")
    saturday.close_unused()
    anns = saturday.tab_for(ann)
    expect not anns.is_visible("Plan the next session")
    anns.visit("/")

    expect soon_shows(desk, "Dogs passed")
    desk.click("Plan the next session")
    desk.type("Title", "Sunday")
    desk.type("Date", "2027-03-07")
    desk.click("Create session")
    expect saturday.course_id() is none
    desk.type("Course title", "Spring")
    desk.click("Create session")
    expect desk.texts(css("h1")) == ["Sunday"]
    expect saturday.overview().course?.title == "Spring"

    expect soon_shows(anns, "Sunday")
    anns.click("Sunday")
    anns.click("Enter Juniper")
    expect soon_shows(desk, "With Juniper")
    desk.visit("/sessions/{saturday.id}/next")
    expect not desk.is_visible("Create session")
  })
}

test "a later session asks for no course title, and its editor has no fields for the plan"
    with scenarios, test_tabs {
  play(() => {
    saturday = planned_class()
    saturday.close_unused()
    sunday = saturday.plan_next("Sunday")
    sunday.close_unused()
    desk = sunday.tab_for(sunday.instructor)
    desk.click("Plan the next session")
    expect desk.is_visible("Spring") and not desk.is_visible("Course title")
    desk.type("Title", "Monday")
    desk.type("Date", "2027-03-08")
    desk.click("Create session")

    desk.click("Edit")
    expect not desk.is_visible("Boxes in the row") and not desk.is_visible("Finds needed (%)")
    desk.type("Place (optional)", "The field")
    desk.click("Save")
    expect desk.texts(css("hgroup p")) == ["Monday, March 8, 2027 · The field · with ines"]
    desk.click("Edit")
    desk.click("Delete session")
    desk.click("Delete")
    expect sunday.overview().may_plan_next
  })
}
