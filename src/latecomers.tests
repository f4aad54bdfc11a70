// Entering a dog once a session's searches have begun.
import tasks
import test_tabs { css }
import server/scenarios { becomes_true }
import ./main { play }
import ./roster
import ./testing/class { planned_class }
import ./testing/screens { soon_shows }
import ./testing/scripts { play_searches }

const wait_notice = "A search is running. Wait for it to finish, and then you can enter a dog."

test "a dog is entered between searches or while the boxes are set, and not while one is running"
    with scenarios, test_tabs {
  play(() => {
    birch = planned_class()
    ann = birch.with_handler("Ann", "Juniper")
    play_searches(birch, [copy ann], "11 00")
    birch.start(3, birch.instructor, :scent_in(2))
    di = birch.with_member("Di")
    expect birch.enter(di, "Wren") fails e
      and e.message == "Search 3 is running. Wait for it to finish, and then enter your dog."
    tab = birch.tab_for(di)
    expect tab.is_visible(wait_notice) and tab.is_disabled("Enter Wren")

    // Ann has no dog left to enter, and entering Juniper again changes nothing.
    expect not birch.tab_for(ann).is_visible(wait_notice)
    birch.bring(ann)

    birch.finish(3, excused: [ann])
    expect soon_shows(tab, "Search 3 is finished") and not tab.is_visible(wait_notice)
    is_entered_early = each(true, false)
    if is_entered_early { tab.click("Enter Wren") }
    birch.draw(4, birch.instructor, :all_empty)
    expect soon_shows(tab, "Setting the boxes")
    if not is_entered_early { tab.click("Enter Wren") }
    birch.set_boxes(4, birch.instructor)
    expect birch.finish(4, excused: [ann]) fails e
      and e.message == "Choose Excused or No call for Wren."
  })
}

test "a dog that's entered just as the boxes are ready is either due or refused" with scenarios {
  play(() => {
    birch = planned_class()
    ann = birch.with_handler("Ann", "Juniper")
    birch.withdraw(ann)
    birch.draw(1, birch.instructor, :all_empty)
    birch.look(1, birch.instructor)
    were_taken = simulate(only: [], () => {
      tasks.map_index(2, i => match i {
        0 => birch.mark_ready(1, birch.instructor) succeeds
        else => ann.client.send(Server.roster.enter_dog(birch.id, ann.dog)) succeeds
      })
    })

    expect were_taken[0] and (birch.finish(1) succeeds) != were_taken[1]
  })
}

test "a dog that's added just as a search starts is kept, to be entered after the finish"
    with scenarios, test_tabs {
  play(() => {
    birch = planned_class()
    tab = birch.tab_for(birch.with_member("Di"))
    tab.click("Add a dog")
    tab.type("Dog's name", "Wren")
    tab.set_network(:offline)
    tab.click("Add and enter")
    birch.start(1, birch.instructor, :all_empty)
    tab.set_network(:ok)
    expect becomes_true(30s, () => tab.screen().contains("Search 1 is running. Wait for it"))
    expect tab.is_disabled("Enter Wren")
    tab.click("Add a dog")
    expect tab.is_disabled("Add and enter")
  })
}

test "a latecomer is told which searches ran without their dog, as the report will say"
    with scenarios, test_tabs {
  play(() => {
    birch = planned_class()
    play_searches(birch, [birch.with_handler("Ann", "Juniper")], "11")
    birch.draw(2, birch.instructor, :all_empty)
    birch.finish(2)
    tab = birch.tab_for(birch.with_handler("Bo", "Moss"))
    expect tab.texts(css(".earlier .badge")) == ["Moss: Didn't run", "Moss: Not entered"]
    birch.close()
    expect soon_shows(tab, "Search by search")
    tab.click("See Moss's searches")
    expect tab.texts(css(".revealed .badge")) == ["Not entered", "Didn't run"]
  })
}
