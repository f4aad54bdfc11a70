import test_tabs { css }
import server/scenarios { wait }
import ./account { joined, signed_in }
import ./dogs
import ./main { play }
import ./testing/class { planned_class, setup_for }

test "an instructor plans a session, and reads back its standard" with scenarios, test_tabs {
  play(() => {
    tab = signed_in("admin").open_tab("/")
    tab.click("Plan a session")
    tab.type("Title", "Birch")
    tab.type("Date", "2027-03-06")
    tab.type("Boxes in the row", "5 boxes")
    tab.type("Empty searches", "About 1 in 4")
    tab.type("Finds needed (%)", "0")
    tab.type("Fewest empty searches", "3")
    tab.click("Create session")
    expect tab.is_visible("Enter a percentage from 1 to 100.")

    tab.type("Finds needed (%)", "90")
    tab.click("Create session")
    expect tab.texts(css("hgroup p")) == ["Saturday, March 6, 2027 · with Admin"]
    expect tab.texts(css(".standard li")) == [
      "Find 90% of its scented searches, and run at least 4.",
      "Clear 75% of its empty searches, and run at least 3.",
    ]
    expect tab.has_text(css(".standard"), "There are 5 boxes. Each search has a 1 in 4 chance")
  })
}

test "open sessions are listed soonest first" with scenarios, test_tabs {
  play(() => {
    admin = signed_in("admin")
    for (title, date) in [
      ("Anise", "2027-04-03"), ("Birch", "2027-03-06"), ("Clove", "2027-03-13"),
    ] {
      _ = admin.send(Server.sessions.create(setup_for(title, date)))
    }

    expect admin.open_tab("/").texts(css(".session h3")) == ["Birch", "Clove", "Anise"]
  })
}

test "a session can't be planned for a date that has passed" with scenarios {
  play(() => {
    admin = signed_in("admin")
    _ = admin.send(Server.sessions.create(setup_for("Birch", "2027-02-28")))
    expect admin.send(Server.sessions.create(setup_for("Birch", "2027-02-27"))) fails e
      and e.message == "That date has already passed."
  })
}

test "a member can't plan a session, or see one that they aren't in" with scenarios, test_tabs {
  play(() => {
    (ann, id) = (joined("ann"), signed_in("admin").send(Server.sessions.create(setup_for("Birch"))))
    expect ann.send(Server.sessions.create(setup_for("Mine"))) fails e and e.kind is :forbidden
    expect ann.send(Server.sessions.one(id)) fails e and e.kind is :not_found
    tab = ann.open_tab("/")
    expect tab.is_visible("You have no open sessions. Ask your instructor for the class code.")
    expect not tab.is_visible("Plan a session")
  })
}

test "a member is shown no form for planning, editing or following a session"
    with scenarios, test_tabs {
  play(() => {
    birch = planned_class()
    tab = birch.tab_for(birch.with_handler("Ann", "Juniper"))
    for (address, reason) in [
      (Text("/plan"), "Only an instructor can plan a session."),
      ("/sessions/{birch.id}/edit", "Only its instructor can edit a session"),
      ("/sessions/{birch.id}/next", "Only its instructor can follow a session"),
    ] {
      tab.visit(address)
      expect tab.count(css("form")) == 0 and tab.texts(css("main p"))[0].starts_with(reason)
    }
  })
}

test "the form says how many searches a standard will take" with scenarios, test_tabs {
  play(() => {
    tab = signed_in("admin").open_tab("/plan")
    expect tab.has_text(css(".advice"), "Allow about 11 searches for each dog.")
    tab.type("Fewest empty searches", "30")
    expect tab.has_text(css(".advice"), "Even 60 searches may not give a dog enough")
  })
}

test "the standard can be changed until a search is drawn, and the title after that"
    with scenarios, test_tabs {
  play(() => {
    birch = planned_class()
    desk = birch.tab_for(birch.instructor)
    desk.click("Edit")
    desk.type("Finds needed (%)", "60")
    desk.click("Save")
    expect desk.has_text(css(".standard"), "Find 60%")

    // The search is drawn on another device, while the form is open.
    desk.click("Edit")
    desk.type("Finds needed (%)", "10")
    desk.type("Title", "Clove")
    birch.draw(1, birch.instructor, :all_empty)
    wait(3s)
    expect not desk.is_visible("Finds needed (%)") and not desk.is_visible("Delete session")
    desk.click("Save")
    expect desk.texts(css("h1")) == ["Clove"] and desk.has_text(css(".standard"), "Find 60%")
  })
}

test "the server refuses the edits and deletes that the page doesn't offer" with scenarios {
  play(() => {
    birch = planned_class()
    (ines, ann) = (birch.instructor.client, birch.with_member("ann").client)
    var easier = setup_for("Birch")
    easier.plan.standard.scented.percent = 10
    easing = Server.sessions.update(birch.id, Edit.of(setup_for("Birch"), easier))
    deleting = Server.sessions.delete(Seen.of(ines.send(Server.sessions.one(birch.id))))
    expect ann.send(easing) fails e and e.kind is :forbidden
    expect ann.send(deleting) fails e and e.kind is :forbidden

    birch.draw(1, birch.instructor, :all_empty)
    expect ines.send(easing) fails e and e.message.ends_with("are fixed once a search is drawn.")
    expect ines.send(deleting) fails e and e.message.ends_with("deleted once a search is drawn.")
  })
}

test "a session whose date has passed can be edited, but not moved into the past" with scenarios {
  play(() => {
    birch = planned_class()
    wait(240h)
    (ines, saved) = (birch.instructor.client, setup_for("Birch"))
    backdating = Edit.of(saved, setup_for("Birch", "2027-03-07"))
    expect ines.send(Server.sessions.update(birch.id, backdating)) fails e
      and e.message == "That date has already passed."
    _ = ines.send(Server.sessions.update(birch.id, Edit.of(saved, setup_for("Clove"))))
  })
}

test "deleting a session frees its people and their dogs" with scenarios, test_tabs {
  play(() => {
    birch = planned_class()
    ann = birch.with_handler("ann", "Juniper").client
    desk = birch.instructor.client.open_tab("/sessions/{birch.id}/edit")
    desk.click("Delete session")
    desk.click("Delete")
    expect desk.texts(css("h1")) == ["Sessions"]
    expect ann.send(Server.sessions.mine()).is_empty()
    ann.send(Server.dogs.remove(Seen.of(ann.send(Server.dogs.mine())[0])))
  })
}

test "a link to a map, given as the place, doesn't make the page wider than a phone"
    with scenarios, test_tabs {
  play(() => {
    var setup = setup_for("Birch")
    setup.details.place = "https://maps.example.com/place/Old_Barn_Training_Centre/@51.5074,0.1278"
    admin = signed_in("admin")
    id = admin.send(Server.sessions.create(setup))
    tab = admin.open_tab("/sessions/{id}")
    tab.resize(360, 740)
    expect not tab.overflows_horizontally(css("html"))
  })
}
