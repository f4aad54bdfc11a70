import test_tabs { css }
import server/scenarios
import ./account { joined }
import ./main { play }
import ./reports
import ./testing/class { add_dog, planned_class, rename_dog }
import ./testing/samples { play_saturday }

test "someone adds, renames and removes a dog" with scenarios, test_tabs {
  play(() => {
    tab = joined("ann").open_tab("/dogs")
    expect tab.is_visible("Add a dog, and you can enter it in any session that you join.")
    for name in ["Juniper", "Moss"] {
      tab.type("Dog's name", name)
      tab.click("Add dog")
    }

    tab.click("Edit Moss")
    tab.type("Name", "Mossy")
    tab.click("Save")
    expect tab.texts(css(".dog h2")) == ["Juniper", "Mossy"]
    tab.click("Remove Juniper")
    tab.click("Remove")
    expect tab.texts(css(".dog h2")) == ["Mossy"]
  })
}

test "one person's dogs need different names, and there's a limit to them" with scenarios {
  play(() => {
    (ann, bo) = (joined("ann"), joined("bo"))
    _ = (add_dog(ann, "Rex"), add_dog(bo, "Rex"))
    expect add_dog(ann, "rex") fails e and e.message == "You already have a dog called Rex."
    for number in 2..=20 { _ = add_dog(ann, "Rex {number}") }
    expect add_dog(ann, "Pip") fails e and e.message == "You can list up to 20 dogs."
  })
}

test "one dog's pass can't be given to another by swapping their names" with scenarios {
  play(() => {
    day = play_saturday()
    (birch, ann) = (day.birch, day.ann)
    spare = birch.enter(ann, "Rex")
    birch.close()
    for (id, name) in [(copy ann.dog, "Other"), (copy spare, "Juniper"), (copy ann.dog, "Rex")] {
      _ = rename_dog(ann.client, id, name) succeeds
    }

    report = day.bo.client.send(Server.reports.for_session(birch.id)) else panic("it's closed")
    expect report.dogs.filter(dog => dog.verdict is :passed).map(dog => dog.dog) == ["Juniper"]
  })
}

test "a call can't be made again by giving its dog's name to another" with scenarios {
  play(() => {
    birch = planned_class()
    ann = birch.with_handler("ann", "Juniper")
    birch.start(1, birch.instructor, :scent_in(2))
    birch.call(1, ann, :alert(5))
    _ = rename_dog(ann.client, ann.dog, "Other") succeeds
    expect birch.enter(ann, "Juniper") fails e
      and e.message == "You already have a dog called Juniper."
  })
}

test "a dog's name can be changed until its first call, and its breed after that"
    with scenarios, test_tabs {
  play(() => {
    birch = planned_class()
    (ann, bo) = (birch.with_handler("ann", "Junipre"), birch.with_handler("bo", "Moss"))
    birch.start(1, birch.instructor, :scent_in(2))
    birch.call(1, bo, :clear)
    rename_dog(ann.client, ann.dog, "Juniper")
    birch.call(1, ann, :alert(5))

    tab = ann.client.open_tab("/dogs")
    tab.click("Edit Juniper")
    tab.type("Name", "June")
    tab.type("Breed", "Beagle")
    tab.click("Save")
    expect tab.is_visible(
      "Juniper has a call or a no call on record under that name, so it can't be changed."
    )
    tab.type("Name", "Juniper")
    tab.click("Save")
    expect tab.texts(css(".dog hgroup > *")) == ["Juniper", "Beagle"]
  })
}

test "on a phone, Remove stays beside Edit, however long the name and the breed are"
    with scenarios, test_tabs {
  (name, breed) = each(
    (Text("Pip"), Text("")),
    (Text("Juniper"), Text("Nova Scotia Duck Tolling Retriever")),
    ("W".repeat(30), "W".repeat(40)),
  )

  play(() => {
    ann = joined("ann")
    _ = ann.send(Server.dogs.add(Profile { name, breed }))
    tab = ann.open_tab("/dogs")
    tab.resize(360, 740)
    (editing, removing) = (tab.bounding_box("Edit {name}"), tab.bounding_box("Remove {name}"))
    expect removing.y == editing.y
    expect 0.0 <= removing.x - (editing.x + editing.width) < editing.width
    expect removing.width == removing.height and not tab.overflows_horizontally(css(".dog"))
  })
}
