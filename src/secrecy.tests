// Each test plays a scene twice, changing only a secret. It then has the outsiders try every query
// and mutation, and fails if they're sent anything different.
import server/scenarios { anonymous }
import server/two_worlds
import ../share/trial { Layout }
import ./account { signed_in }
import ./class { planned_class }
import ./main { play }
import ./reports
import ./roster
import ./runs
import ./searches

test "no handler, instructor or admin can tell a layout, even after making a call" with scenarios {
  set_time_limit(10m)
  other_layout = each(Layout.all_empty, Layout.scent_in(5))
  two_worlds.run(play, worlds => {
    birch = planned_class()
    (ann, hal, ines) =
      (birch.with_handler("ann", "Juniper"), birch.with_member("hal"), birch.instructor)
    outsiders = [copy ann.client, copy ines.client, signed_in("admin"), anonymous()]
    ann.client.send(Server.roster.withdraw_dog(birch.id, birch.enter(ann, "Pip")))
    drawing = Server.searches.draw_next(birch.id, 1, hal.id)
    _ = worlds.secretly_either(
      owner: hal.client,
      outsiders: outsiders,
      () => {
        birch.load_die(:scent_in(2))
        ines.client.post_call(drawing)
      },
      () => {
        birch.load_die(other_layout)
        ines.client.post_call(drawing)
      },
    )

    birch.set_boxes(1, hal)
    birch.call(1, ann, :alert(2))
    for outsider in outsiders {
      _ = outsider.post_call(Server.searches.layout(birch.id, 1))
      _ = outsider.post_call(Server.reports.for_dog(birch.id, ann.dog))
      _ = outsider.post_call(Server.roster.withdraw_dog(birch.id, ann.dog))
    }
  })
}

test "nobody else can tell what a handler called, even the helper" with scenarios {
  set_time_limit(10m)
  two_worlds.run(play, worlds => {
    birch = planned_class()
    (ann, bo) = (birch.with_handler("ann", "Juniper"), birch.with_handler("bo", "Moss"))
    hal = birch.with_member("hal")
    birch.start(1, hal, :scent_in(2))
    outsiders = [copy bo.client, copy hal.client, copy birch.instructor.client]
    _ = worlds.secretly_either(
      owner: ann.client,
      outsiders: outsiders,
      () => ann.client.post_call(Server.runs.make_call(birch.id, 1, ann.dog, :alert(2))),
      () => ann.client.post_call(Server.runs.make_call(birch.id, 1, ann.dog, :clear)),
    )

    birch.call(1, bo, :alert(2))
    for outsider in outsiders {
      _ = outsider.post_call(Server.roster.withdraw_dog(birch.id, ann.dog))
    }
  })
}
