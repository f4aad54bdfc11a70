// What becomes of a dog that's due in a search and has no call.
import server/scenarios
import ./class { planned_class }
import ./main { play }
import ./reports
import ./saturday { play_searches }

// Pip has four finds and two right clears, out of eleven scented searches and five empty ones.
const picked_searches = "11 2- 00 3- 44 0- 5- 66 1- 0- 2- 00 33 4- 0- 5-"

test "a dog doesn't pass on just the searches that its handler picked" with scenarios {
  play(() => {
    birch = planned_class()
    cy = birch.with_handler("Cy", "Pip")
    play_searches(birch, [copy cy], picked_searches.split(' ').list())
    birch.close()
    expect cy.client.send(Server.reports.for_dog(birch.id, cy.dog)).verdict == :not_yet
  })
}
