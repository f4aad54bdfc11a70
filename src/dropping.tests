// Dropping a search, which is finishing it before its boxes are ready.
import tasks
import test_tabs { css }
import server/scenarios
import ./main { play }
import ./state { Stage }
import ./testing/class { planned_class }
import ./testing/samples { Cast, full_class }
import ./testing/screens { soon_shows }

const has_seen_it = "You've seen the layout, so you can't finish this search before its boxes are ready. Start it, taking over as helper if you need to, and then excuse the dogs. That's counted beside each verdict."

test "an instructor who has looked can't drop the search, whoever helps, but can excuse the dogs"
    with scenarios, test_tabs {
  play(() => {
    Cast { birch, ines, ann, bo, cy, hal, .. } = full_class()
    birch.draw(1, ines, :scent_in(1))
    birch.look(1, ines)
    expect birch.finish(1) fails e and e.message == has_seen_it
    expect birch.latest().stage is :being_set
    birch.hand_over(1, hal)
    expect birch.finish(1, excused: [ann, bo, cy]) fails e and e.message == has_seen_it

    birch.hand_over(1, ines)
    birch.set_boxes(1, ines)
    birch.finish(1, excused: [ann, bo, cy])
    birch.close()
    expect birch.tab_for(ann).texts(css(".mark-counts")) == ["1 excused", "1 excused", "1 excused"]
  })
}

test "an instructor who hasn't looked drops a search, and nothing is excused"
    with scenarios, test_tabs {
  play(() => {
    Cast { birch, ines, ann, hal, .. } = full_class()
    birch.draw(1, hal, :scent_in(1))
    birch.look(1, hal)
    birch.finish(1)
    birch.draw(2, ines, :scent_in(3))
    birch.finish(2)
    birch.close()
    for dog in ["Juniper", "Moss", "Pip"] {
      tab = birch.tab_for(ann)
      expect tab.count(css(".mark-counts")) == 0
      tab.click("See {dog}'s searches")
      expect tab.texts(css(".revealed .badge")) == ["Didn't run", "Didn't run"]
    }
  })
}

test "an instructor who looks just as they drop the search does one or the other" with scenarios {
  play(() => {
    birch = planned_class()
    birch.draw(1, birch.instructor, :scent_in(1))
    were_taken = simulate(only: [], () => {
      tasks.map_index(2, i => match i {
        0 => birch.look(1, birch.instructor) succeeds
        else => birch.finish(1) succeeds
      })
    })

    expect were_taken[0] != were_taken[1]
    expect birch.latest().stage == if were_taken[0] { Stage.being_set } else { :finished }
  })
}

test "the page says why a drop is refused, and the instructor ends the search by themselves"
    with scenarios, test_tabs {
  play(() => {
    Cast { birch, ines, hal, .. } = full_class()
    birch.draw(1, ines, :scent_in(1))
    birch.look(1, ines)
    birch.hand_over(1, hal)
    desk = birch.tab_for(ines)
    expect not desk.is_visible(has_seen_it)
    desk.click("Finish search 1")
    expect desk.is_visible(has_seen_it) and not desk.is_visible("Finish it")

    desk.click("Change helper")
    desk.type("New helper", "ines")
    for step in ["Hand it over", "Show me the layout", "The boxes are ready"] { desk.click(step) }
    expect not desk.is_visible(has_seen_it)
    for step in [
      "Finish search 1", "Excused: Juniper", "Excused: Moss", "Excused: Pip", "Finish it",
    ] {
      desk.click(step)
    }

    expect soon_shows(desk, "Search 1 is finished")
  })
}

test "a Finish dialog that was opened before the instructor looked is refused too"
    with scenarios, test_tabs {
  play(() => {
    Cast { birch, ines, .. } = full_class()
    birch.draw(1, ines, :scent_in(1))
    desk = birch.tab_for(ines)
    desk.click("Finish search 1")
    birch.look(1, ines)
    desk.click("Finish it")
    expect desk.screen().contains(has_seen_it) and birch.latest().stage is :being_set
  })
}
