import test_tabs { BrowserTab, css }
import server/scenarios { becomes_true }
import ./main { play }
import ./testing/class { class_of, planned_class }
import ./testing/samples { play_saturday }
import ./testing/screens { soon_shows }
import ./testing/scripts { play_day }
import ./testing/weekend { weekend_after }

test "the instructor draws a search, and the helper sets its boxes" with scenarios, test_tabs {
  play(() => {
    birch = planned_class()
    (ann, hal) = (birch.with_handler("ann", "Juniper"), birch.with_handler("hal", "Moss"))
    (desk, anns, hals) = (birch.tab_for(birch.instructor), birch.tab_for(ann), birch.tab_for(hal))
    desk.type("Helper", "hal (Moss would sit out)")
    birch.load_die(:scent_in(4))
    desk.click("Draw search 1")
    expect soon_shows(anns, "hal is the helper, and hasn't looked")

    hals.click("Show me the layout")
    expect hals.is_visible("Once you've seen it, you can't handle Moss in search 1.")
    hals.click("Show me")
    expect hals.is_visible("Scent in box 4") and hals.texts(css(".carton.scented")) == ["4"]
    expect hals.count(css(".carton")) == 6
    expect soon_shows(anns, "hal is setting the boxes.")

    hals.click("The boxes are ready")
    expect not hals.is_visible("Scent in box 4")
    expect soon_shows(desk, "0 of 1 call made")
    expect desk.texts(css(".turns small")) == ["Still to run", "Sitting out"]
    expect hals.received_text().contains("scent_in")
    expect not desk.received_text().contains("scent_in")
    expect not anns.received_text().contains("scent_in")

    desk.click("Finish search 1")
    expect desk.texts(css(".marking b")) == ["Juniper"]
    desk.click("Excused: Juniper")
    desk.click("Finish it")
    expect soon_shows(anns, "Waiting for ines to draw search 2.")
  })
}

test "a helper who backs out hasn't seen the layout, and someone else takes over"
    with scenarios, test_tabs {
  play(() => {
    birch = planned_class()
    ann = birch.with_handler("ann", "Juniper")
    birch.draw(1, ann, :all_empty)
    (desk, anns) = (birch.tab_for(birch.instructor), birch.tab_for(ann))
    anns.click("Show me the layout")
    anns.click("Cancel")
    desk.click("Change helper")
    desk.click("Hand it over")
    desk.click("Show me the layout")
    expect desk.is_visible("All boxes empty") and desk.count(css(".carton.scented")) == 0
    desk.click("The boxes are ready")
    birch.call(1, ann, :clear)
  })
}

test "those with no dog are offered first as helper, and take turns" with scenarios, test_tabs {
  play(() => {
    birch = planned_class()
    (ann, hal) = (birch.with_handler("ann", "Juniper"), birch.with_member("hal"))
    desk = birch.tab_for(birch.instructor)
    expect desk.value("Helper") == hal.id
    birch.start(1, hal, :all_empty)
    birch.finish(1, excused: [ann])
    expect soon_shows(desk, "Search 1 is finished")
    expect desk.value("Helper") == birch.instructor.id
  })
}

test "before closing, the instructor sees each dog's chance of having had enough searches"
    with scenarios, test_tabs {
  play(() => {
    birch = play_saturday().birch
    desk = birch.tab_for(birch.instructor)
    expect desk.texts(css(".readiness span")) == [
      "Juniper ran 8", "72% likely", "Moss ran 8", "72% likely",
      "Pip ran 8", "72% likely", "Wren ran 3", "0% likely",
    ]
    desk.click("Close the session")
    expect desk.screen().contains("There have probably been too few searches to judge Wren.")
  })
}

test "in a course, the advice counts closed sessions as they were, and the open one by the odds"
    with scenarios, test_tabs {
  play(() => {
    teams = [("Ann", "Juniper"), ("Bo", "Moss"), ("Cy", "Pip")]
    weekend = weekend_after(teams, "1111 2222 3333 444- 0000 0-nn")
    (sunday, ann) = (weekend.sunday, weekend.handlers[0])
    handlers = weekend.handlers + [sunday.with_handler("Di", "Wren")]
    play_day(sunday, handlers, each("111n1 222-2", "000n0 000-0"))
    desk = sunday.tab_for(sunday.instructor)
    expect desk.texts(css(".readiness:not(.over-course) .number"))
      == List.filled(4, Text("0% likely"))
    expect desk.texts(css(".over-course span")) == [
      "Juniper had 4 scented and 1 empty before",
      "56% likely",
      "Moss had 4 scented and 2 empty before",
      "100% likely",
      "Pip had 3 scented and 2 empty before",
      "67% likely",
      "Wren had 0 scented and 0 empty before",
      "0% likely",
    ]
    expect sunday.tab_for(ann).count(css(".readiness")) == 0
  })
}

// Returns what the Close dialog says after "too few searches to judge".
fn warning_at_close(desk: BrowserTab) -> Text? {
  desk.click("Close the session")
  try desk.texts(css("dialog p"))[0].cut_text("too few searches to judge ").1
}

test "in a course, the Close dialog warns only of dogs whose chance over the course is under half"
    with scenarios, test_tabs {
  (sundays, chance, warning) =
    each(("1111", "33% likely", "Juniper and Wren."), ("1111 2222", "56% likely", "Wren."))
  play(() => {
    weekend = weekend_after([("Ann", "Juniper"), ("Bo", "Moss")], "111 222 333 444 000 0-0")
    sunday = weekend.sunday
    handlers = weekend.handlers + [sunday.with_handler("Di", "Wren")]
    play_day(sunday, handlers, sundays)
    desk = sunday.tab_for(sunday.instructor)
    expect desk.texts(css(".over-course .number")) == [chance, "100% likely", "0% likely"]
    expect warning_at_close(desk) == warning
  })
}

test "two calls draw a warning in a session on its own, but not on top of five in a course"
    with scenarios, test_tabs {
  play(() => {
    weekend = weekend_after([("Ann", "Juniper")], "11 22 33 44 00")
    (sunday, alone) = (weekend.sunday, class_of(weekend.sunday.instructor, "Clove"))
    for day in [sunday, alone] { play_day(day, weekend.handlers, "11 22") }
    expect warning_at_close(alone.tab_for(alone.instructor)) == "Juniper."
    desk = sunday.tab_for(sunday.instructor)
    expect warning_at_close(desk) is none
    desk.click("Close it")
    expect desk.is_visible("Search by search")
  })
}
