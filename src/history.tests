import test_tabs { css }
import server/scenarios
import ./main { play }
import ./sessions
import ./testing/class { Class, class_of, setup_for }
import ./testing/samples { play_saturday }
import ./testing/screens { soon_shows }
import ./testing/scripts { play_day }
import ./testing/weekend { weekend_after, whole_weekend }

test "a dog's record has its closed sessions, latest first, and only its owner sees it"
    with scenarios, test_tabs {
  play(() => {
    day = play_saturday()
    (ines, bo) = (day.birch.instructor, day.bo)
    tab = bo.client.open_tab("/dogs")
    expect tab.is_visible("No results yet. They show here when a session is closed.")
    day.birch.close()

    id = ines.client.send(Server.sessions.create(setup_for("Anise", "2027-03-13")))
    code = ines.client.send(Server.sessions.one(id)).class_code else panic("it's open")
    anise = Class { ..day.birch, id, code }
    anise.bring(bo)
    anise.start(1, ines, :scent_in(1))
    anise.call(1, bo, :alert(1))
    anise.finish(1)
    anise.close()

    expect soon_shows(tab, "Anise")
    expect tab.texts(css(".history small")) == [
      "Mar 13, 2027 · found 1 of 1 · cleared 0 of 0",
      "Mar 6, 2027 · found 2 of 5 · cleared 1 of 3",
    ]
    expect tab.texts(css(".history .badge")) == ["Too few searches", "Favors box 2", "Not yet"]
    tab.click("Birch")
    expect tab.texts(css("h1")) == ["Moss"]
    expect day.ann.client.send(Server.history.of_dog(bo.dog)) fails e and e.kind is :not_found
  })
}

test "a dog's record has its course above the sessions, and only its owner sees that"
    with scenarios, test_tabs {
  play(() => {
    weekend = weekend_after([("Ann", "Juniper")], "11 22 00 33")
    (sunday, ann) = (weekend.sunday, weekend.handlers[0])
    play_day(sunday, [ann], "44 00 55")
    tab = ann.client.open_tab("/dogs")
    expect tab.texts(css(".history small"))[0] == "Whole course · found 3 of 3 · cleared 1 of 1"

    sunday.close()
    expect soon_shows(tab, "Passed")
    expect tab.texts(css(".history a, .history small, .history .badge")) == [
      "Spring",
      "Whole course · found 5 of 5 · cleared 2 of 2",
      "Passed",
      "Sunday",
      "Mar 7, 2027 · found 2 of 2 · cleared 1 of 1",
      "Too few searches",
      "Birch",
      "Mar 6, 2027 · found 3 of 3 · cleared 1 of 1",
      "Too few searches",
    ]
    tab.click("Spring")
    expect tab.texts(css("h1")) == ["Spring"]
    expect sunday.instructor.client.send(Server.history.courses_of_dog(ann.dog)) fails e
      and e.kind is :not_found
  })
}

test "each course is on the record by itself, once the dog has a closed session in it"
    with scenarios, test_tabs {
  play(() => {
    weekend = whole_weekend([("Bo", "Moss")], "44 02 12 33", "44 02 12 33")
    (ines, bo) = (weekend.sunday.instructor, weekend.handlers[0])
    missed = class_of(ines, "Missed")
    missed.close_unused()
    later = missed.plan_next("Later")
    play_day(later, [bo], "1n")
    expect bo.client.send(Server.history.courses_of_dog(bo.dog)).size == 1

    later.close()
    expect bo.client.open_tab("/dogs").texts(css(".history small, .history .badge"))[..6] == [
      "Whole course · found 0 of 1 · cleared 0 of 0",
      "Too few searches",
      "Whole course · found 4 of 6 · cleared 0 of 2",
      "Favors box 2",
      "Alerts every time",
      "Not yet",
    ]
  })
}
