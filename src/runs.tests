import tasks
import test_tabs { css }
import server/scenarios { kill, start, wait }
import ./account { joined }
import ./main { play }
import ./progress
import ./searches
import ./testing/class { planned_class }
import ./testing/screens { soon_shows }

const saw_it = "You saw the layout of search 1, so you can't handle a dog in it."
const is_final = "This dog's call in search 1 has already been made, and a call is final."

test "a helper's dogs sit out that search, even one entered later, and run the next"
    with scenarios {
  play(() => {
    birch = planned_class()
    (ann, bo) = (birch.with_handler("ann", "Juniper"), birch.with_handler("bo", "Moss"))
    birch.draw(1, ann, :scent_in(2))
    birch.look(1, ann)
    pip = birch.enter(ann, "Pip")
    birch.mark_ready(1, ann)
    for dog in [copy ann.dog, pip] {
      expect ann.client.send(Server.runs.make_call(birch.id, 1, dog, :alert(2))) fails e
        and e.message == saw_it
    }

    birch.call(1, bo, :alert(2))
    birch.finish(1)
    birch.start(2, bo, :all_empty)
    birch.call(2, ann, :clear)
  })
}

test "a helper who was replaced can handle only if they hadn't looked" with scenarios {
  play(() => {
    birch = planned_class()
    (ann, bo) = (birch.with_handler("ann", "Juniper"), birch.with_handler("bo", "Moss"))
    ines = birch.instructor
    birch.draw(1, ann, :scent_in(2))
    birch.look(1, ann)
    birch.hand_over(1, bo)
    birch.hand_over(1, ines)
    birch.set_boxes(1, ines)
    expect birch.call(1, ann, :alert(2)) fails e and e.message == saw_it
    birch.call(1, bo, :alert(2))
  })
}

test "a helper who looks just as they're replaced either sees or handles, and never both"
    with scenarios {
  play(() => {
    birch = planned_class()
    (ann, ines) = (birch.with_handler("ann", "Juniper"), birch.instructor)
    birch.draw(1, ann, :scent_in(2))
    simulate(only: [], () => {
      _ = tasks.map_index(2, i => match i {
        0 => ann.client.post_call(Server.searches.look(birch.id, 1))
        else => ines.client.post_call(Server.searches.change_helper(birch.id, 1, ines.id))
      })
    })

    birch.set_boxes(1, ines)
    cannot_handle = birch.call(1, ann, :clear) fails _
    cannot_see = birch.layout_for(1, ann) fails _
    expect cannot_handle != cannot_see
  })
}

test "a call can't be made again, or erased by withdrawing the dog, even after a restart"
    with scenarios {
  play(() => {
    birch = planned_class()
    ann = birch.with_handler("ann", "Juniper")
    birch.start(1, birch.instructor, :scent_in(2))
    birch.call(1, ann, :alert(5))
    kill()
    start([])
    expect birch.call(1, ann, :alert(2)) fails e and e.message == is_final
    expect birch.withdraw(ann) fails e
      and e.message == "That dog has a call in this session, and a call is final."
  })
}

test "of several calls for one dog at once, exactly one is taken" with scenarios {
  play(() => {
    birch = planned_class()
    ann = birch.with_handler("ann", "Juniper")
    birch.start(1, birch.instructor, :scent_in(2))
    simulate(only: [], () => {
      replies = tasks.map_index(4, i => {
        ann.client.post_call(Server.runs.make_call(birch.id, 1, ann.dog, :alert(i + 1)))
      })

      expect replies.count(reply => reply.status() == 200) == 1
      expect replies.count(reply => reply.contains(is_final)) == 3
    })
  })
}

test "a call is saved once, even if the server crashes or its disk fails" with scenarios {
  play(() => {
    birch = planned_class()
    ann = birch.with_handler("ann", "Juniper")
    birch.start(1, birch.instructor, :scent_in(2))
    same_call = ann.client.with_header("idempotency-key", "k1")
    calling = Server.runs.make_call(birch.id, 1, ann.dog, :alert(5))
    _ = simulate(() => same_call.post_call(calling))
    same_call.send(calling)
    expect ann.client.send(Server.progress.list(birch.id))[0].turns[0].call == Call.alert(5)
  })
}

test "a call needs a running search, a box in the row and the dog's own handler" with scenarios {
  play(() => {
    birch = planned_class()
    (ann, ines) = (birch.with_handler("ann", "Juniper"), birch.instructor)
    expect birch.call(1, ann, :clear) fails e and e.message == "That search hasn't been drawn."
    birch.draw(1, ines, :all_empty)
    expect birch.call(1, ann, :clear) fails e and e.message == "The boxes aren't ready yet."
    birch.set_boxes(1, ines)
    expect birch.call(1, ann, :alert(7)) fails e and e.message == "There are only 6 boxes."

    for_ann = Server.runs.make_call(birch.id, 1, ann.dog, :clear)
    expect birch.with_member("bo").client.send(for_ann) fails e and e.kind is :forbidden
    expect joined("mal").send(for_ann) fails e and e.kind is :not_found

    birch.finish(1, excused: [ann])
    birch.start(2, ines, :all_empty)
    expect birch.call(1, ann, :clear) fails e
      and e.message == "Search 1 is finished, so that call wasn't recorded."
  })
}

// ## Through the page

test "a handler calls for each of two dogs, and the class sees only that they have"
    with scenarios, test_tabs {
  play(() => {
    birch = planned_class()
    (ann, bo) = (birch.with_handler("ann", "Juniper"), birch.with_handler("bo", "Moss"))
    _ = birch.enter(ann, "Pip")
    birch.start(1, birch.instructor, :scent_in(2))
    (anns, bos) = (birch.tab_for(ann), birch.tab_for(bo))
    anns.click("Box 2 for Juniper")
    anns.click("Box 5 for Juniper")
    anns.click("Lock in box 5 for Juniper")
    anns.click("All clear for Pip")
    anns.click("Lock in all clear for Pip")
    expect anns.texts(css(".locked b")) == ["Juniper: Box 5", "Pip: All clear"]
    expect not anns.is_visible("Withdraw Pip")

    expect soon_shows(bos, "2 of 3 calls made")
    expect bos.texts(css(".turns b")) == ["Juniper", "Moss", "Pip"]
    expect bos.texts(css(".turns small")) == ["Call made", "Still to run", "Call made"]
    anns_call = `{"alert":5}`
    expect anns.received_text().contains(anns_call) and not bos.received_text().contains(anns_call)
  })
}

test "a handler sees their own earlier calls, newest first" with scenarios, test_tabs {
  play(() => {
    birch = planned_class()
    (ann, bo) = (birch.with_handler("ann", "Juniper"), birch.with_handler("bo", "Moss"))
    birch.start(1, bo, :scent_in(2))
    birch.call(1, ann, :alert(6))
    birch.finish(1)
    birch.start(2, ann, :all_empty)
    birch.finish(2, no_call: [bo])
    birch.start(3, birch.instructor, :all_empty)
    birch.call(3, bo, :clear)
    birch.finish(3, excused: [ann])
    tab = birch.tab_for(ann)
    expect tab.texts(css(".earlier small")) == ["ines helped", "ann helped", "bo helped"]
    expect tab.texts(css(".earlier .badge"))
      == ["Juniper: Excused", "Juniper: Sat out", "Juniper: Box 6"]
  })
}

test "a call is recorded with no complaint, whatever the network does" with scenarios, test_tabs {
  play(() => {
    birch = planned_class()
    ann = birch.with_handler("ann", "Juniper")
    birch.start(1, birch.instructor, :scent_in(2))
    tab = birch.tab_for(ann)
    tab.click("Box 3 for Juniper")
    tab.set_network(each(:lost_request(1), :lost_reply(1), :repeat(5s)))
    tab.click("Lock in box 3 for Juniper")
    wait(20s)
    expect tab.texts(css(".locked b")) == ["Juniper: Box 3"]
    expect not tab.screen().contains("already been made")
  })
}

test "a call that arrives late is refused, and doesn't carry over to the next search"
    with scenarios, test_tabs {
  play(() => {
    birch = planned_class()
    ann = birch.with_handler("ann", "Juniper")
    birch.start(1, birch.instructor, :scent_in(2))
    tab = birch.tab_for(ann)
    tab.click("Box 3 for Juniper")
    tab.set_network(:late_request(3s))
    tab.click("Lock in box 3 for Juniper")
    birch.finish(1, no_call: [ann])
    birch.start(2, birch.instructor, :scent_in(3))
    tab.set_network(:ok)
    wait(5s)
    expect tab.screen().contains("Search 1 is finished, so that call wasn't recorded.")
    expect soon_shows(tab, "Search 2")
    expect tab.is_visible("Box 3 for Juniper") and not tab.is_visible("Lock in box 3 for Juniper")
  })
}
