// A search on the page, from the draw to the finish.
import test_tabs { css }
import server/scenarios
import ./main { play }
import ./testing/class { planned_class }
import ./testing/screens { soon_shows }

test "the instructor draws a search, and the helper sets its boxes" with scenarios, test_tabs {
  play(() => {
    birch = planned_class()
    (ann, hal) = (birch.with_handler("ann", "Juniper"), birch.with_handler("hal", "Moss"))
    (desk, anns, hals) = (birch.tab_for(birch.instructor), birch.tab_for(ann), birch.tab_for(hal))
    desk.type("Helper", "hal (Moss would sit out)")
    birch.load_die(:scent_in(4))
    desk.click("Draw search 1")
    expect soon_shows(anns, "hal is the helper, and hasn't looked")

    hals.click("Show me the layout")
    expect hals.is_visible("Once you've seen it, you can't handle Moss in search 1.")
    hals.click("Show me")
    expect hals.is_visible("Scent in box 4") and hals.texts(css(".carton.scented")) == ["4"]
    expect hals.count(css(".carton")) == 6
    expect soon_shows(anns, "hal is setting the boxes.")

    hals.click("The boxes are ready")
    expect not hals.is_visible("Scent in box 4")
    expect soon_shows(desk, "0 of 1 call made")
    expect desk.texts(css(".turns small")) == ["Still to run", "Sitting out"]
    expect hals.received_text().contains("scent_in")
    expect not desk.received_text().contains("scent_in")
    expect not anns.received_text().contains("scent_in")

    desk.click("Finish search 1")
    expect desk.texts(css(".marking b")) == ["Juniper"]
    desk.click("Excused: Juniper")
    desk.click("Finish it")
    expect soon_shows(anns, "Waiting for ines to draw search 2.")
  })
}

test "a helper who backs out hasn't seen the layout, and someone else takes over"
    with scenarios, test_tabs {
  play(() => {
    birch = planned_class()
    ann = birch.with_handler("ann", "Juniper")
    birch.draw(1, ann, :all_empty)
    (desk, anns) = (birch.tab_for(birch.instructor), birch.tab_for(ann))
    anns.click("Show me the layout")
    anns.click("Cancel")
    desk.click("Change helper")
    desk.click("Hand it over")
    desk.click("Show me the layout")
    expect desk.is_visible("All boxes empty") and desk.count(css(".carton.scented")) == 0
    desk.click("The boxes are ready")
    birch.call(1, ann, :clear)
  })
}

test "a helper can cover the layout while the dogs run, and a reload covers it too"
    with scenarios, test_tabs {
  play(() => {
    birch = planned_class()
    bo = birch.with_handler("Bo", "Moss")
    birch.start(1, bo, :scent_in(4))
    tab = birch.tab_for(bo)
    expect tab.is_visible("Now keep out of sight")
    expect tab.is_visible("Moss sits this one out, since you've seen the layout.")
    for is_reloaded in [false, true] {
      tab.click("Show me the layout")
      expect tab.is_visible("Scent in box 4") and tab.texts(css(".carton.scented")) == ["4"]
      if is_reloaded { tab.reload() } else { tab.click("Cover it") }
      expect tab.is_visible("Now keep out of sight")
      expect not tab.is_visible("Scent in box 4") and tab.count(css(".carton")) == 0
    }
  })
}

test "those with no dog are offered first as helper, and take turns" with scenarios, test_tabs {
  play(() => {
    birch = planned_class()
    (ann, hal) = (birch.with_handler("ann", "Juniper"), birch.with_member("hal"))
    desk = birch.tab_for(birch.instructor)
    expect desk.value("Helper") == hal.id
    birch.start(1, hal, :all_empty)
    birch.finish(1, excused: [ann])
    expect soon_shows(desk, "Search 1 is finished")
    expect desk.value("Helper") == birch.instructor.id
  })
}
