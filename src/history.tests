import test_tabs { css }
import server/scenarios
import ./class { Class }
import ./main { play }
import ./progress { soon_shows }
import ./roster
import ./saturday { play_saturday }
import ./sessions { setup_for }

test "a dog's record has its closed sessions, latest first, and only its owner sees it"
    with scenarios, test_tabs {
  play(() => {
    day = play_saturday()
    (ines, bo) = (day.birch.instructor, day.bo)
    tab = bo.client.open_tab("/dogs")
    expect tab.is_visible("No results yet. They show here when a session is closed.")
    day.birch.close()

    id = ines.client.send(Server.sessions.create(setup_for("Anise", "2027-03-13")))
    code = ines.client.send(Server.sessions.one(id)).class_code else panic("it's open")
    anise = Class { ..day.birch, id, code }
    _ = bo.client.send(Server.roster.join(code))
    bo.client.send(Server.roster.enter_dog(id, bo.dog))
    anise.start(1, ines, :scent_in(1))
    anise.call(1, bo, :alert(1))
    anise.finish(1)
    anise.close()

    expect soon_shows(tab, "Anise")
    expect tab.texts(css(".history small")) == [
      "Mar 13, 2027 · found 1 of 1 · cleared 0 of 0",
      "Mar 6, 2027 · found 2 of 5 · cleared 1 of 3",
    ]
    expect tab.texts(css(".history .badge")) == ["Too few searches", "Favors box 2", "Not yet"]
    tab.click("Birch")
    expect tab.texts(css("h1")) == ["Moss"]
    expect day.ann.client.send(Server.history.of_dog(bo.dog)) fails e and e.kind is :not_found
  })
}
