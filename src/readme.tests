// Follows "Running your first search" in README.md, step by step.
import test_tabs { css, open_tab }
import server/scenarios
import ./account { join_by_form, sign_in_by_form }
import ./main { play }
import ./testing/screens { soon_shows, table_rows }

test "the README's example runs as shown, from signing in to the report" with scenarios, test_tabs {
  play(() => {
    desk = open_tab("/")
    sign_in_by_form(desk, "admin", "a-password")
    desk.click("Plan a session")
    desk.type("Title", "Birch")
    desk.type("Date", "2027-03-01")
    desk.click("Create session")

    (hals, anns) = (open_tab("/", browser: "hal"), open_tab("/", browser: "ann"))
    for (tab, name) in [(hals, "Hal"), (anns, "Ann")] {
      join_by_form(tab, name)
      tab.type("Class code", desk.texts(css(".code"))[0])
      tab.click("Join session")
    }

    anns.click("Add a dog")
    anns.type("Dog's name", "Juniper")
    anns.click("Add and enter")

    expect soon_shows(desk, "With Juniper")
    desk.type("Helper", "Hal")
    desk.click("Draw search 1")

    expect soon_shows(hals, "You're the helper")
    hals.click("Show me the layout")
    is_empty = hals.is_visible("All boxes empty")
    expect is_empty != hals.screen().contains("Scent in box")
    hals.click("The boxes are ready")

    expect soon_shows(anns, "No alert: all clear")
    anns.click("All clear for Juniper")
    anns.click("Lock in all clear for Juniper")

    expect soon_shows(desk, "1 of 1 call made")
    for step in ["Finish search 1", "Close the session", "Close it"] { desk.click(step) }

    clears_and_misses = if is_empty { "1 | 0" } else { "0 | 1" }
    for tab in [desk, hals, anns] {
      expect soon_shows(tab, "Dogs passed")
      expect table_rows(tab) == [
        "Juniper | Ann | Too few searches | 0 | 0 | 0 | 0 | {clears_and_misses} | 0 | None seen",
      ]
    }
  })
}
