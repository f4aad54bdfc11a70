import test_tabs { css }
import server/scenarios { becomes_true }
import ./account { joined }
import ./class { planned_class }
import ./dogs { add_dog }
import ./main { play }

test "a handler joins by the code and enters a dog, as the instructor watches"
    with scenarios, test_tabs {
  play(() => {
    birch = planned_class()
    (desk, tab) = (birch.tab_for(birch.instructor), joined("ann").open_tab("/"))
    tab.type("Class code", "2222-2222")
    tab.click("Join session")
    expect tab.is_visible("No session has that code. Check it with your instructor.")

    tab.type("Class code", desk.texts(css(".code"))[0].lower_ascii().replace("-", " "))
    tab.click("Join session")
    tab.click("Add a dog")
    tab.type("Dog's name", "Juniper")
    tab.click("Add and enter")
    expect becomes_true(5s, () => desk.is_visible("With Juniper"))
    expect tab.texts(css(".attendees div span")) == ["ines", "ann (you)"]
    expect not tab.is_visible(birch.code)

    tab.click("Withdraw Juniper")
    expect tab.texts(css(".attendees small")) == ["Instructor", "No dog entered"]
  })
}

test "a copied link has the code filled in" with scenarios, test_tabs {
  play(() => {
    birch = planned_class()
    desk = birch.tab_for(birch.instructor)
    desk.click("Copy a link")
    expect (desk.copied() else "").ends_with("/join#{birch.code}")
    tab = joined("ann").open_tab("/join#{birch.code}")
    tab.click("Join session")
    expect tab.texts(css("h1")) == ["Birch"]
  })
}

test "only its owner enters or withdraws a dog, and only in their own session" with scenarios {
  play(() => {
    birch = planned_class()
    (ann, bo, mal) = (birch.with_handler("ann", "Juniper"), birch.with_member("bo"), joined("mal"))
    expect bo.client.send(Server.roster.enter_dog(birch.id, ann.dog)) fails e
      and e.kind is :not_found
    expect bo.client.send(Server.roster.withdraw_dog(birch.id, ann.dog)) fails e
      and e.message == "You haven't entered that dog in this session."
    expect mal.send(Server.roster.enter_dog(birch.id, add_dog(mal, "Rex"))) fails e
      and e.kind is :not_found
    expect mal.send(Server.roster.list(birch.id)) fails e and e.kind is :not_found
  })
}

test "a dog that's entered in a session stays on its owner's list" with scenarios {
  play(() => {
    ann = planned_class().with_handler("ann", "Juniper")
    seen = calls.Seen.of(ann.client.send(Server.dogs.mine())[0])
    expect ann.client.send(Server.dogs.remove(seen)) fails e
      and e.message == "Juniper is entered in a session, and so can't be removed."
  })
}
