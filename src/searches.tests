import server/scenarios { kill, start }
import ../share/trial { Plan, usual_plan }
import ./account { signed_in }
import ./main { play }
import ./roster
import ./sessions
import ./testing/class { planned_class }

test "only the helper sees a layout, and only after asking to" with scenarios {
  play(() => {
    birch = planned_class()
    (hal, ann, admin) = (birch.with_member("hal"), birch.with_member("ann"), signed_in("admin"))
    _ = admin.send(Server.roster.join(birch.code))
    birch.draw(1, hal, :scent_in(4))
    (looking, reading) = (Server.searches.look(birch.id, 1), Server.searches.layout(birch.id, 1))
    expect hal.client.send(reading) fails e and e.kind is :forbidden
    hal.client.send(looking)
    expect hal.client.send(reading) == :scent_in(4)

    for other in [copy ann.client, copy birch.instructor.client, admin] {
      expect other.send(looking) fails e and e.message == "You aren't the helper for search 1."
      expect other.send(Server.searches.mark_ready(birch.id, 1)) fails e and e.kind is :forbidden
      expect other.send(reading) fails e and e.kind is :forbidden
    }
  })
}

test "only the session's own instructor draws, picks the helper and finishes" with scenarios {
  play(() => {
    birch = planned_class()
    (hal, admin) = (birch.with_member("hal"), signed_in("admin"))
    _ = admin.send(Server.roster.join(birch.code))
    birch.draw(1, hal, :all_empty)
    for other in [copy hal.client, admin] {
      for call in [
        Server.searches.draw_next(birch.id, 2, hal.id),
        Server.searches.change_helper(birch.id, 1, hal.id),
        Server.searches.finish(birch.id, 1, Map()),
      ] {
        expect other.send(call) fails e
          and e.message == "Only this session's instructor can do that."
      }
    }
  })
}

test "a search's steps can't be skipped, repeated or taken out of turn" with scenarios {
  play(() => {
    birch = planned_class()
    (ines, hal, id) = (birch.instructor.client, birch.with_member("hal"), birch.id)
    expect ines.send(Server.searches.draw_next(id, 1, "nobody")) fails e
      and e.message == "That person isn't in this session. Pick another helper."
    birch.draw(1, hal, :all_empty)
    expect ines.send(Server.searches.draw_next(id, 1, hal.id)) fails e
      and e.message.starts_with("The session has moved on")
    expect ines.send(Server.searches.draw_next(id, 2, hal.id)) fails e
      and e.message == "Finish search 1 first."
    expect birch.mark_ready(1, hal) fails e and e.message == "Look at the layout first."

    birch.set_boxes(1, hal)
    expect birch.mark_ready(1, hal) fails e
      and e.message == "The boxes for search 1 have already been set."
    birch.finish(1)
    expect birch.mark_ready(1, hal) fails e and e.message == "Search 1 is already finished."
  })
}

test "the app's own draws fill every box and leave some searches empty" with scenarios {
  set_time_limit(2m)
  play(() => {
    birch = planned_class(Plan { ..usual_plan, boxes: 3 })
    ines = birch.instructor
    var drawn = Set<Layout>()
    for number in 1..=60 {
      ines.client.send(Server.searches.draw_next(birch.id, number, ines.id))
      birch.set_boxes(number, ines)
      drawn.add(birch.layout_for(number, ines))
      birch.finish(number)
    }

    expect drawn.size == 4 and drawn.has(:all_empty)
  })
}

test "a draw that's sent again after a restart keeps its layout" with scenarios {
  play(() => {
    birch = planned_class()
    (hal, same_call) =
      (birch.with_member("hal"), birch.instructor.client.with_header("idempotency-key", "k1"))
    same_call.send(Server.searches.draw_next(birch.id, 1, hal.id))
    birch.set_boxes(1, hal)
    drawn = birch.layout_for(1, hal)
    kill()
    start([])
    same_call.send(Server.searches.draw_next(birch.id, 1, hal.id))
    expect birch.layout_for(1, hal) == drawn
    expect hal.client.send(Server.sessions.one(birch.id)).search_count == 1
  })
}
