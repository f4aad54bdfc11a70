// Each test plays a scene twice, changing only a secret. It then has the outsiders try every query
// and mutation, and fails if they're sent anything different.
import calls { Edit, Seen }
import server/scenarios { anonymous }
import server/two_worlds
import ../share/trial { Layout, Mark }
import ./account { signed_in }
import ./courses
import ./history
import ./main { play }
import ./progress
import ./reports
import ./roster
import ./runs
import ./searches
import ./sessions
import ./testing/class { Class, Classmate, class_of, next_setup, planned_class }
import ./testing/samples { Cast, cast_around }
import ./testing/scripts { play_day, play_searches }

test "no handler, instructor or admin can tell a layout, even after making a call" with scenarios {
  set_time_limit(10m)
  other_layout = each(Layout.all_empty, Layout.scent_in(5))
  two_worlds.run(play, worlds => {
    birch = planned_class()
    (ann, hal, ines) =
      (birch.with_handler("ann", "Juniper"), birch.with_member("hal"), birch.instructor)
    outsiders = [copy ann.client, copy ines.client, signed_in("admin"), anonymous()]
    birch.withdraw(Classmate { ..ann, dog: birch.enter(ann, "Pip") })
    drawing = Server.searches.draw_next(birch.id, 1, hal.id)
    _ = worlds.secretly_either(
      owner: hal.client,
      outsiders: outsiders,
      () => {
        birch.load_die(:scent_in(2))
        ines.client.post_call(drawing)
      },
      () => {
        birch.load_die(other_layout)
        ines.client.post_call(drawing)
      },
    )

    birch.set_boxes(1, hal)
    birch.call(1, ann, :alert(2))
    for outsider in outsiders {
      _ = outsider.post_call(Server.searches.layout(birch.id, 1))
      _ = outsider.post_call(Server.reports.for_dog(birch.id, ann.dog))
      _ = outsider.post_call(Server.roster.withdraw_dog(birch.id, ann.dog))
    }
  })
}

test "nobody else can tell what a handler called, even the helper" with scenarios {
  set_time_limit(10m)
  two_worlds.run(play, worlds => {
    birch = planned_class()
    (ann, bo) = (birch.with_handler("ann", "Juniper"), birch.with_handler("bo", "Moss"))
    hal = birch.with_member("hal")
    birch.start(1, hal, :scent_in(2))
    outsiders = [copy bo.client, copy hal.client, copy birch.instructor.client]
    _ = worlds.secretly_either(
      owner: ann.client,
      outsiders: outsiders,
      () => ann.client.post_call(Server.runs.make_call(birch.id, 1, ann.dog, :alert(2))),
      () => ann.client.post_call(Server.runs.make_call(birch.id, 1, ann.dog, :clear)),
    )

    birch.call(1, bo, :alert(2))
    for outsider in outsiders {
      _ = outsider.post_call(Server.roster.withdraw_dog(birch.id, ann.dog))
    }
  })
}

// ## Later in a session
// Any code can compare two saved layouts, or two of a handler's calls, with `==`. So that a reply
// that did would be caught, the secret is box 2 in one world, and so are all the others.

// Birch's first search is finished. Ann's dog has the course's closed session in its record, Bo
// helped with that search, and Cy looked at its layout and then left. Di's dog had a no call, and
// Hal hasn't done anything yet.
fn after_first_search() -> Cast {
  anise = planned_class()
  ann = anise.with_handler("Ann", "Juniper")
  play_searches(anise, [ann], "22")
  anise.close()

  birch = anise.plan_next("Birch again")
  birch.bring(ann)
  var cast = cast_around(birch, ann)
  cast.di.dog = birch.enter(cast.di, "Wren")
  birch.draw(1, cast.cy, :scent_in(2))
  birch.look(1, cast.cy)
  birch.hand_over(1, cast.bo)
  birch.leave(cast.cy)
  birch.set_boxes(1, cast.bo)
  birch.call(1, ann, :alert(2))
  birch.finish(1, no_call: [cast.di])
  birch.withdraw_and_delete_spares(ann)
  cast
}

// two_worlds learns from these how to make such calls.
fn Class.withdraw_and_delete_spares(self, handler: Classmate) {
  @withdraw(Classmate { ..handler, dog: @enter(handler, "Spare") })
  class_of(@instructor, "Spare").delete()
}

// two_worlds only tries every route when the scene is over, so this asks along the way.
fn Class.ask_about_search_2(self, people: [Classmate]) {
  course_id = @course_id() else panic("it has one")
  for person in people {
    _ = person.client.post_call(Server.searches.layout(@id, 2))
    _ = person.client.post_call(Server.progress.list(@id))
    _ = person.client.post_call(Server.reports.for_session(@id))
    _ = person.client.post_call(Server.reports.for_dog(@id, person.dog))
    _ = person.client.post_call(Server.history.of_dog(person.dog))
    _ = person.client.post_call(Server.history.courses_of_dog(person.dog))
    _ = person.client.post_call(Server.courses.report(course_id))
  }
}

fn Class.enter_two_more(self, handler: Classmate) -> List<Classmate> {
  ["Resting", "Quiet"].map(name => Classmate { ..handler, dog: @enter(handler, name) })
}

// A finish is refused, and then gives one mark of each kind, to those two dogs.
fn Class.finish_2_with_marks(self, extras: [Classmate]) {
  expect @finish(2) fails e and e.kind is :invalid
  @finish(2, excused: extras[..1], no_call: extras[1..])
}

// two_worlds can't make up these calls' arguments by itself.
fn Class.try_edits(self, people: [Classmate]) {
  for person in people {
    (overview, name) =
      (person.client.send(Server.sessions.one(@id)), person.client.send(Server.account.my_name()))
    _ = person.client.post_call(Server.roster.withdraw_dog(@id, person.dog))
    _ = person.client.post_call(
      Server.sessions.update(@id, Edit.of(overview.setup, overview.setup))
    )
    _ = person.client.post_call(Server.sessions.delete(Seen.of(overview)))
    _ = person.client.post_call(Server.sessions.plan_next(@id, next_setup("Clove")))
    _ = person.client.post_call(Server.account.rename(Edit.of(name, name)))
    course = overview.course else panic("it has one")
    _ = person.client.post_call(Server.courses.rename(course.id, Edit.of("Spring", "Spring")))
  }
}

test "a finished search's layout is kept from other helpers, past and present, and from handlers"
    with scenarios {
  set_time_limit(10m)
  two_worlds.run(play, worlds => {
    Cast { birch, ines, ann, bo, cy, di, hal } = after_first_search()
    outsiders = [ann, bo, cy, di, ines]

    // Di is picked to help, and is replaced before looking.
    drawing = Server.searches.draw_next(birch.id, 2, di.id)
    _ = worlds.secretly_either(
      owner: hal.client,
      outsiders: outsiders.map(person => copy person.client),
      () => {
        birch.load_die(:scent_in(2))
        ines.client.post_call(drawing)
      },
      () => {
        birch.load_die(:all_empty)
        ines.client.post_call(drawing)
      },
    )

    birch.ask_about_search_2(outsiders)
    birch.hand_over(2, hal)
    expect birch.look(2, di) fails e and e.kind is :forbidden
    birch.bring(cy)
    extras = birch.enter_two_more(di)
    birch.set_boxes(2, hal)

    // Bo takes over while the dogs are running, and makes his call before he asks to look.
    birch.hand_over(2, bo)
    birch.ask_about_search_2(outsiders)
    for handler in [ann, bo, cy, di] { birch.call(2, handler, :alert(2)) }
    expect birch.look(2, bo) fails e and e.kind is :forbidden
    expect birch.hand_over(2, ann) fails e and e.kind is :invalid
    birch.ask_about_search_2(outsiders)

    birch.finish_2_with_marks(extras)
    birch.ask_about_search_2(outsiders)
    birch.start(3, di, :scent_in(2))
    birch.ask_about_search_2(outsiders + [copy hal])
    birch.try_edits(outsiders)
  })
}

test "a call in a finished search is kept from helpers, past and present, and from handlers"
    with scenarios {
  set_time_limit(10m)
  two_worlds.run(play, worlds => {
    Cast { birch, ines, ann, bo, cy, di, hal } = after_first_search()
    outsiders = [bo, cy, di, hal, ines]
    birch.draw(2, di, :scent_in(2))
    birch.hand_over(2, hal)
    birch.bring(cy)
    extras = birch.enter_two_more(di)
    birch.set_boxes(2, hal)
    _ = worlds.secretly_either(
      owner: ann.client,
      outsiders: outsiders.map(person => copy person.client),
      () => ann.client.post_call(Server.runs.make_call(birch.id, 2, ann.dog, :alert(2))),
      () => ann.client.post_call(Server.runs.make_call(birch.id, 2, ann.dog, :alert(5))),
    )

    // Ines takes over and looks once the call has been made.
    expect birch.hand_over(2, ann) fails e and e.kind is :invalid
    birch.hand_over(2, ines)
    birch.look(2, ines)
    for handler in [bo, cy, di] { birch.call(2, handler, :alert(2)) }
    birch.finish_2_with_marks(extras)
    birch.ask_about_search_2(outsiders)
    birch.start(3, di, :scent_in(2))
    birch.ask_about_search_2(outsiders)
    birch.try_edits(outsiders)
  })
}

// ## A course

test "a course tells nothing of a closed session to those who are only in its others"
    with scenarios {
  set_time_limit(10m)
  two_worlds.run(play, worlds => {
    saturday = planned_class()
    (ann, cy) = (saturday.with_handler("ann", "Juniper"), saturday.with_handler("cy", "Pip"))
    saturday.withdraw_and_delete_spares(cy)
    play_day(saturday, [ann, cy], "222")
    saturday.close()
    sunday = saturday.plan_next("Sunday")
    sunday.leave(cy)

    // Di only comes on Monday, from another class.
    di = class_of(saturday.instructor, "Another").with_handler("di", "Wren")

    // Sunday's second layout differs, and Juniper has either a call or a mark in it.
    play_day(sunday, [ann], "00")
    ines = sunday.instructor
    _ = worlds.secretly_either(
      owner: ann.client,
      outsiders: [copy cy.client, copy di.client],
      () => {
        sunday.start(2, ines, :scent_in(2))
        sunday.call(2, ann, :alert(2))
        ines.client.post_call(Server.searches.finish(sunday.id, 2, Map()))
      },
      () => {
        sunday.start(2, ines, :all_empty)
        marks = Map.of([ann], handler => (copy handler.dog, Mark.no_call))
        ines.client.post_call(Server.searches.finish(sunday.id, 2, marks))
      },
    )

    sunday.close()
    monday = sunday.plan_next("Monday")
    play_day(monday, [ann, di], "222")
    monday.draw(2, di, :all_empty)
    monday.hand_over(2, ines)
    monday.finish(2)
    monday.close()
    monday.ask_about_search_2([cy, di])
    saturday.try_edits([cy])
    monday.try_edits([di])
  })
}
