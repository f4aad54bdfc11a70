import test_tabs { css }
import server/scenarios { TestClient }
import ./account { joined }
import ./main { play }

pub fn add_dog(owner: TestClient, name: Str) -> Text {
  owner.send(Server.dogs.add(Profile { name, breed: "" }))
}

test "someone adds, renames and removes a dog" with scenarios, test_tabs {
  play(() => {
    tab = joined("ann").open_tab("/dogs")
    expect tab.is_visible("Add a dog, and you can enter it in any session that you join.")
    for name in ["Juniper", "Moss"] {
      tab.type("Dog's name", name)
      tab.click("Add dog")
    }

    tab.click("Edit Moss")
    tab.type("Name", "Mossy")
    tab.click("Save")
    expect tab.texts(css(".dog h2")) == ["Juniper", "Mossy"]
    tab.click("Remove Juniper")
    tab.click("Remove")
    expect tab.texts(css(".dog h2")) == ["Mossy"]
  })
}

test "one person's dogs need different names, and there's a limit to them" with scenarios {
  play(() => {
    (ann, bo) = (joined("ann"), joined("bo"))
    _ = (add_dog(ann, "Rex"), add_dog(bo, "Rex"))
    expect add_dog(ann, "rex") fails e and e.message == "You already have a dog called Rex."
    for number in 2..=20 { _ = add_dog(ann, "Rex {number}") }
    expect add_dog(ann, "Pip") fails e and e.message == "You can list up to 20 dogs."
  })
}
