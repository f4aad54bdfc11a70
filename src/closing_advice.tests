// What an instructor is told of whether each dog has had enough searches to close the session.
import test_tabs { BrowserTab, css }
import server/scenarios
import ./main { play }
import ./testing/class { class_of, planned_class }
import ./testing/samples { play_saturday }
import ./testing/scripts { play_day, play_searches }
import ./testing/weekend { weekend_after }

test "before closing, the instructor sees each dog's chance of having had enough searches"
    with scenarios, test_tabs {
  play(() => {
    birch = play_saturday().birch
    desk = birch.tab_for(birch.instructor)
    expect desk.texts(css(".readiness span")) == [
      "Juniper ran 8", "72% likely", "Moss ran 8", "72% likely",
      "Pip ran 8", "72% likely", "Wren ran 3", "0% likely",
    ]
    desk.click("Close the session")
    expect desk.screen().contains("There have probably been too few searches to judge Wren.")
  })
}

test "a no call counts toward having had enough searches, and an excuse doesn't"
    with scenarios, test_tabs {
  play(() => {
    birch = planned_class()
    handlers = [birch.with_handler("Ann", "Juniper"), birch.with_handler("Bo", "Moss")]
    play_searches(birch, handlers, "111 222 333 444 000 000 1n- 0n-")
    expect birch.tab_for(birch.instructor).texts(css(".readiness span"))
      == ["Juniper ran 6, and had 2 no calls", "72% likely", "Moss ran 6", "33% likely"]
  })
}

test "in a course, the advice counts closed sessions as they were, and the open one by the odds"
    with scenarios, test_tabs {
  play(() => {
    teams = [("Ann", "Juniper"), ("Bo", "Moss"), ("Cy", "Pip")]
    weekend = weekend_after(teams, "1111 2222 3333 444- 0000 0-nn")
    (sunday, ann) = (weekend.sunday, weekend.handlers[0])
    handlers = weekend.handlers + [sunday.with_handler("Di", "Wren")]
    play_day(sunday, handlers, each("111n1 222-2", "000n0 000-0"))
    desk = sunday.tab_for(sunday.instructor)
    expect desk.texts(css(".readiness:not(.over-course) .number"))
      == List.filled(4, Text("0% likely"))
    expect desk.texts(css(".over-course span")) == [
      "Juniper had 4 scented and 1 empty before",
      "56% likely",
      "Moss had 4 scented and 2 empty before",
      "100% likely",
      "Pip had 3 scented and 2 empty before",
      "67% likely",
      "Wren had 0 scented and 0 empty before",
      "0% likely",
    ]
    expect sunday.tab_for(ann).count(css(".readiness")) == 0
  })
}

// Returns what the Close dialog says after "too few searches to judge".
fn warning_at_close(desk: BrowserTab) -> Text? {
  desk.click("Close the session")
  try desk.texts(css("dialog p"))[0].cut_text("too few searches to judge ").1
}

test "in a course, the Close dialog warns only of dogs whose chance over the course is under half"
    with scenarios, test_tabs {
  (sundays, chance, warning) =
    each(("1111", "33% likely", "Juniper and Wren."), ("1111 2222", "56% likely", "Wren."))
  play(() => {
    weekend = weekend_after([("Ann", "Juniper"), ("Bo", "Moss")], "111 222 333 444 000 0-0")
    sunday = weekend.sunday
    handlers = weekend.handlers + [sunday.with_handler("Di", "Wren")]
    play_day(sunday, handlers, sundays)
    desk = sunday.tab_for(sunday.instructor)
    expect desk.texts(css(".over-course .number")) == [chance, "100% likely", "0% likely"]
    expect warning_at_close(desk) == warning
  })
}

test "two calls draw a warning in a session on its own, but not on top of five in a course"
    with scenarios, test_tabs {
  play(() => {
    weekend = weekend_after([("Ann", "Juniper")], "11 22 33 44 00")
    (sunday, alone) = (weekend.sunday, class_of(weekend.sunday.instructor, "Clove"))
    for day in [sunday, alone] { play_day(day, weekend.handlers, "11 22") }
    expect warning_at_close(alone.tab_for(alone.instructor)) == "Juniper."
    desk = sunday.tab_for(sunday.instructor)
    expect warning_at_close(desk) is none
    desk.click("Close it")
    expect desk.is_visible("Search by search")
  })
}
