import tasks
import server/scenarios { kill, start }
import ./account { joined }
import ./class { planned_class }
import ./main { play }
import ./roster
import ./searches

const saw_it = "You saw the layout of search 1, so you can't handle a dog in it."
const is_final = "This dog's call in search 1 has already been made, and a call is final."

test "a helper's dogs sit out that search, even one entered later, and run the next"
    with scenarios {
  play(() => {
    birch = planned_class()
    (ann, bo) = (birch.with_handler("ann", "Juniper"), birch.with_handler("bo", "Moss"))
    birch.start(1, ann, :scent_in(2))
    for dog in [copy ann.dog, birch.enter(ann, "Pip")] {
      expect ann.client.send(Server.runs.make_call(birch.id, 1, dog, :alert(2))) fails e
        and e.message == saw_it
    }

    birch.call(1, bo, :alert(2))
    birch.finish(1)
    birch.start(2, bo, :all_empty)
    birch.call(2, ann, :clear)
  })
}

test "a helper who was replaced can handle only if they hadn't looked" with scenarios {
  play(() => {
    birch = planned_class()
    (ann, bo) = (birch.with_handler("ann", "Juniper"), birch.with_handler("bo", "Moss"))
    ines = birch.instructor
    birch.draw(1, ann, :scent_in(2))
    ann.client.send(Server.searches.look(birch.id, 1))
    ines.client.send(Server.searches.change_helper(birch.id, 1, bo.id))
    ines.client.send(Server.searches.change_helper(birch.id, 1, ines.id))
    birch.set_boxes(1, ines)
    expect birch.call(1, ann, :alert(2)) fails e and e.message == saw_it
    birch.call(1, bo, :alert(2))
  })
}

test "a helper who looks just as they're replaced either sees or handles, and never both"
    with scenarios {
  play(() => {
    birch = planned_class()
    (ann, ines) = (birch.with_handler("ann", "Juniper"), birch.instructor)
    birch.draw(1, ann, :scent_in(2))
    simulate(only: [], () => {
      _ = tasks.map_index(2, i => match i {
        0 => ann.client.post_call(Server.searches.look(birch.id, 1))
        else => ines.client.post_call(Server.searches.change_helper(birch.id, 1, ines.id))
      })
    })

    birch.set_boxes(1, ines)
    cannot_handle = birch.call(1, ann, :clear) fails _
    cannot_see = ann.client.send(Server.searches.layout(birch.id, 1)) fails _
    expect cannot_handle != cannot_see
  })
}

test "a call can't be made again, or erased by withdrawing the dog, even after a restart"
    with scenarios {
  play(() => {
    birch = planned_class()
    ann = birch.with_handler("ann", "Juniper")
    birch.start(1, birch.instructor, :scent_in(2))
    birch.call(1, ann, :alert(5))
    kill()
    start([])
    expect birch.call(1, ann, :alert(2)) fails e and e.message == is_final
    expect ann.client.send(Server.roster.withdraw_dog(birch.id, ann.dog)) fails e
      and e.message == "That dog has a call in this session, and a call is final."
  })
}

test "of several calls for one dog at once, exactly one is taken" with scenarios {
  play(() => {
    birch = planned_class()
    ann = birch.with_handler("ann", "Juniper")
    birch.start(1, birch.instructor, :scent_in(2))
    simulate(only: [], () => {
      replies = tasks.map_index(4, i => {
        ann.client.post_call(Server.runs.make_call(birch.id, 1, ann.dog, :alert(i + 1)))
      })

      expect replies.count(reply => reply.status() == 200) == 1
      expect replies.count(reply => reply.contains(is_final)) == 3
    })
  })
}

test "a call needs a running search, a box in the row and the dog's own handler" with scenarios {
  play(() => {
    birch = planned_class()
    (ann, ines) = (birch.with_handler("ann", "Juniper"), birch.instructor)
    expect birch.call(1, ann, :clear) fails e and e.message == "That search hasn't been drawn."
    birch.draw(1, ines, :all_empty)
    expect birch.call(1, ann, :clear) fails e and e.message == "The boxes aren't ready yet."
    birch.set_boxes(1, ines)
    expect birch.call(1, ann, :alert(7)) fails e and e.message == "There are only 6 boxes."

    for_ann = Server.runs.make_call(birch.id, 1, ann.dog, :clear)
    expect birch.with_member("bo").client.send(for_ann) fails e and e.kind is :forbidden
    expect joined("mal").send(for_ann) fails e and e.kind is :not_found

    birch.finish(1)
    birch.start(2, ines, :all_empty)
    expect birch.call(1, ann, :clear) fails e
      and e.message == "Search 1 is finished, so that call wasn't recorded."
  })
}
