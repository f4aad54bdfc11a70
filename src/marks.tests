// What becomes of a dog that's due in a search and has no call.
import test_tabs { css }
import server/scenarios { becomes_true }
import ./class { planned_class }
import ./main { play }
import ./progress { soon_shows }
import ./reports
import ./saturday { play_searches }

// Pip has four finds and two right clears, out of eleven scented searches and five empty ones.
const picked_searches = "11 2n 00 3n 44 0n 5n 66 1n 0n 2n 00 33 4n 0n 5n"

test "a dog doesn't pass on just the searches that its handler picked" with scenarios {
  play(() => {
    birch = planned_class()
    cy = birch.with_handler("Cy", "Pip")
    play_searches(birch, [copy cy], picked_searches.split(' ').list())
    birch.close()
    expect cy.client.send(Server.reports.for_dog(birch.id, cy.dog)).verdict == :not_yet
  })
}

test "a finish is refused while a due dog has neither a call nor a mark, and names each"
    with scenarios {
  play(() => {
    birch = planned_class()
    (ann, bo) = (birch.with_handler("Ann", "Juniper"), birch.with_handler("Bo", "Moss"))
    birch.start(1, birch.instructor, :scent_in(2))
    cy = birch.with_handler("Cy", "Pip")
    expect birch.finish(1, excused: [bo]) fails e
      and e.message == "Choose Excused or No call for Juniper, Pip."

    // The search is still running, and Moss's excuse wasn't saved.
    birch.call(1, bo, :clear)
    birch.finish(1, excused: [ann], no_call: [cy])
  })
}

// ## Through the page

test "the instructor is asked about each due dog until it has a call" with scenarios, test_tabs {
  play(() => {
    birch = planned_class()
    (ann, bo) = (birch.with_handler("Ann", "Juniper"), birch.with_handler("Bo", "Moss"))
    cy = birch.with_handler("Cy", "Pip")
    birch.start(1, bo, :scent_in(2))
    desk = birch.tab_for(birch.instructor)
    desk.click("Finish search 1")
    expect desk.texts(css(".marking li div > *")) == ["Juniper", "With Ann", "Pip", "With Cy"]
    desk.click("No call: Pip")
    birch.call(1, cy, :alert(2))
    expect becomes_true(5s, () => desk.texts(css(".marking b")) == ["Juniper"])

    desk.click("Finish it")
    expect desk.is_visible("Choose Excused or No call for Juniper.")
    desk.click("Excused: Juniper")
    desk.click("No call: Juniper")
    expect desk.texts(css(".marking [aria-pressed=true]")) == ["No call"]
    desk.click("Finish it")
    expect soon_shows(desk, "Search 1 is finished") and not desk.is_visible("Finish it")
    expect birch.call(1, ann, :clear) fails e and e.message.starts_with("Search 1 is finished")
  })
}

test "a search whose boxes aren't ready is finished with no marks" with scenarios, test_tabs {
  play(() => {
    birch = planned_class()
    birch.draw(1, birch.with_handler("Ann", "Juniper"), :all_empty)
    desk = birch.tab_for(birch.instructor)
    desk.click("Finish search 1")
    expect desk.is_visible(
      "The boxes aren't ready, so no dog will run it, and it counts against nobody."
    )
    desk.click("Finish it")
    expect soon_shows(desk, "Search 1 is finished")
  })
}
