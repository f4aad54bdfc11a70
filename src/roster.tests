import test_tabs { css, open_tab }
import server/scenarios { becomes_true }
import ./account { join_by_form, joined }
import ./dogs
import ./main { play }
import ./testing/class { add_dog, planned_class }

test "a handler joins by the code and enters a dog, as the instructor watches"
    with scenarios, test_tabs {
  play(() => {
    birch = planned_class()
    (desk, tab) = (birch.tab_for(birch.instructor), joined("ann").open_tab("/"))
    tab.type("Class code", "2222-2222")
    tab.click("Join session")
    expect tab.is_visible("No session has that code. Check it with your instructor.")

    tab.type("Class code", desk.texts(css(".code"))[0].lower_ascii().replace("-", " "))
    tab.click("Join session")
    tab.click("Add a dog")
    tab.type("Dog's name", "Juniper")
    tab.click("Add and enter")
    expect becomes_true(5s, () => desk.is_visible("With Juniper"))
    expect tab.texts(css(".attendees div span")) == ["ines", "ann (you)"]
    expect not tab.is_visible(birch.code)

    tab.click("Withdraw Juniper")
    expect tab.texts(css(".attendees small")) == ["Instructor", "No dog entered"]
  })
}

test "a copied link has the code filled in, even for someone who has no account yet"
    with scenarios, test_tabs {
  play(() => {
    birch = planned_class()
    desk = birch.tab_for(birch.instructor)
    desk.click("Copy a link")
    expect (desk.copied() else "").ends_with("/join#{birch.code}")
    tab = open_tab("/join#{birch.code}", browser: "phone")
    join_by_form(tab, "ann")
    tab.click("Join session")
    expect tab.texts(css("h1")) == ["Birch"]
  })
}

test "only its owner enters or withdraws a dog, and only in their own session" with scenarios {
  play(() => {
    birch = planned_class()
    (ann, bo, mal) = (birch.with_handler("ann", "Juniper"), birch.with_member("bo"), joined("mal"))
    expect bo.client.send(Server.roster.enter_dog(birch.id, ann.dog)) fails e
      and e.kind is :not_found
    expect bo.client.send(Server.roster.withdraw_dog(birch.id, ann.dog)) fails e
      and e.message == "You haven't entered that dog in this session."
    expect mal.send(Server.roster.enter_dog(birch.id, add_dog(mal, "Rex"))) fails e
      and e.kind is :not_found
    expect mal.send(Server.roster.list(birch.id)) fails e and e.kind is :not_found
  })
}

test "a dog that's entered in a session stays on its owner's list" with scenarios {
  play(() => {
    ann = planned_class().with_handler("ann", "Juniper")
    seen = calls.Seen.of(ann.client.send(Server.dogs.mine())[0])
    expect ann.client.send(Server.dogs.remove(seen)) fails e
      and e.message == "Juniper is entered in a session, and so can't be removed."
  })
}

test "someone who is removed stays out once the code is changed" with scenarios, test_tabs {
  play(() => {
    birch = planned_class()
    mal = birch.with_handler("mal", "Rex")
    (desk, mals) = (birch.tab_for(birch.instructor), birch.tab_for(mal))
    desk.click("Remove mal")
    desk.click("Remove")
    desk.click("Change code")
    desk.click("Change it")
    expect desk.texts(css(".attendees div span")) == ["ines (you)"]
    expect becomes_true(5s, () => mals.screen().contains("You aren't in that session"))
    expect mal.client.send(Server.roster.join(birch.code)) fails e and e.kind is :invalid

    _ = mal.client.send(Server.roster.join(desk.texts(css(".code"))[0]))
    expect mal.client.send(Server.roster.list(birch.id))[1].dogs.is_empty()
  })
}

test "someone leaves a session" with scenarios, test_tabs {
  play(() => {
    birch = planned_class()
    tab = birch.tab_for(birch.with_handler("ann", "Juniper"))
    tab.click("Leave")
    tab.click("Leave it")
    expect tab.is_visible("You have no open sessions. Ask your instructor for the class code.")
  })
}

test "an instructor who has entered a dog can't leave, even before the first search"
    with scenarios, test_tabs {
  play(() => {
    birch = planned_class()
    ines = birch.instructor
    _ = birch.enter(ines, "Rex")
    desk = birch.tab_for(ines)
    expect desk.texts(css(".attendees small")) == ["Instructor, with Rex"]
    expect not desk.is_visible("Leave")
    expect birch.leave(ines) fails e and e.message == "An instructor can't leave their own session."
    desk.visit("/")
    expect desk.texts(css(".session .badge")) == ["Not started"]
  })
}

test "leaving and coming back doesn't undo having seen a layout" with scenarios {
  play(() => {
    birch = planned_class()
    (ann, ines) = (birch.with_handler("ann", "Juniper"), birch.instructor)
    birch.draw(1, ann, :scent_in(3))
    birch.look(1, ann)
    birch.hand_over(1, ines)
    birch.leave(ann)
    birch.bring(ann)
    birch.set_boxes(1, ines)
    expect birch.call(1, ann, :alert(3)) fails e and e.message.starts_with("You saw the layout")
  })
}

test "the server refuses each removal that the class list doesn't offer" with scenarios {
  play(() => {
    birch = planned_class()
    (ann, hal, cy) =
      (birch.with_handler("ann", "Juniper"), birch.with_member("hal"), birch.with_member("cy"))
    birch.start(1, hal, :all_empty)
    birch.call(1, ann, :alert(1))
    for asker in [copy birch.instructor, copy ann, copy hal, copy cy] {
      attendees = asker.client.send(Server.roster.list(birch.id))
      may_remove_cy = asker.id == cy.id or asker.id == birch.instructor.id
      expect attendees.map(person => person.may_remove) == [false, false, false, may_remove_cy]
      for person in attendees.filter(it => not it.may_remove) {
        expect asker.client.send(Server.roster.remove(birch.id, person.id)) fails e
          and e.kind is :forbidden
      }
    }

    expect ann.client.send(Server.roster.change_code(birch.id)) fails e and e.kind is :forbidden
  })
}
