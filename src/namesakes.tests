// Dogs in one session that share a name.
import test_tabs { BrowserTab, css }
import server/scenarios
import ./main { play }
import ./testing/class { class_of, planned_class }
import ./testing/screens { soon_shows }
import ./testing/scripts { play_day }
import ./testing/weekend { weekend_after }

test "dogs that share a name are shown with their handlers, in just that session"
    with scenarios, test_tabs {
  play(() => {
    birch = planned_class()
    (ann, bo) = (birch.with_handler("Ann", "Bella"), birch.with_handler("Bo", "bella"))
    cy = birch.with_handler("Cy", "Pip")
    birch.start(1, birch.instructor, :all_empty)
    desk = birch.tab_for(birch.instructor)
    names: List<Text> = ["Bella (Ann)", "bella (Bo)", "Pip"]
    expect desk.texts(css(".turns b")) == names
    birch.finish(1, no_call: [ann, bo, cy])
    birch.start(2, bo, :all_empty)
    expect birch.finish(2) fails e
      and e.message == "Choose Excused or No call for Bella (Ann), Pip."
    for handler in [ann, cy] { birch.call(2, handler, :clear) }
    birch.finish(2)
    expect soon_shows(desk, "Search 2 is finished") and desk.texts(css(".readiness b")) == names
    birch.close()
    expect soon_shows(desk, "Search by search")
    expect desk.texts(css(".absent"))
      == ["No call: Bella (Ann), bella (Bo), and Pip", "Sat out: bella (Bo)"]

    clove = class_of(birch.instructor, "Clove")
    play_day(clove, [ann, cy], "111")
    expect clove.tab_for(clove.instructor).texts(css(".readiness b")) == ["Bella", "Pip"]
  })
}

// Those with the same `kind` are one name.
table Name    | typed: Str     | kind: Int {
  bella       | "Bella"        | 1
  loud_bella  | "BELLA"        | 1
  emile       | "Émile"        | 2
  small_emile | "émile"        | 2
  split_emile | "E\u{301}mile" | 2
  pip         | "Pip"          | 3
}

const handler_names: List<Text> = ["Ann", "Bo", "Cy"]

// These give the handler beside the dog. Anywhere else, a dog is named by itself.
const with_handlers = ".attendees li, .picker select, .marking li, tbody tr, .dog-card"

// Each dog is named somewhere else on the screen, and only ever by its label.
fn check_screen(tab: BrowserTab, names: [Name], labels: [Text]) {
  var rest = tab.texts(css("body"))[0]
  for part in tab.texts(css(with_handlers)) { rest = rest.replace(part, "") }
  for label in labels {
    expect rest.contains(label) and not rest.contains("{label} (")
  }

  for label in labels { rest = rest.replace(label, "") }
  for name in names { expect not rest.contains(name.typed) }
}

test "no screen or refusal names a dog in a way that fits another" (a: Name, b: Name, c: Name)
    with scenarios, test_tabs {
  set_time_limit(2m)
  names = [a, b, c]
  labels = List.filled_by(3, i => {
    is_shared = names.count(other => other.kind == names[i].kind) > 1
    if is_shared { "{names[i].typed} ({handler_names[i]})" } else { Text(names[i].typed) }
  })

  play(() => {
    weekend = weekend_after(List.filled_by(3, i => (handler_names[i][..], names[i].typed)), "1111")
    (sunday, handlers) = (weekend.sunday, weekend.handlers)
    for handler in handlers { sunday.bring(handler) }

    // Ann's dog sits out, so it may share its name with one that needs a mark.
    sunday.start(1, handlers[0], :all_empty)
    desk = sunday.tab_for(sunday.instructor)
    check_screen(desk, names, labels)
    for step in ["Finish search 1", "Finish it"] { desk.click(step) }
    expect desk.is_visible("Choose Excused or No call for {labels[1]}, {labels[2]}.")
    for step in ["Excused: {labels[1]}", "No call: {labels[2]}", "Finish it"] { desk.click(step) }

    desk.click("Close the session")
    expect desk.screen().contains("And over the whole course?")
    expect desk.screen().contains("too few searches to judge")
    check_screen(desk, names, labels)
    desk.click("Close it")
    expect desk.is_visible("Search by search")
    check_screen(desk, names, labels)
  })
}
