// Helpers that read a page.
import test_tabs { BrowserTab, css }
import server/scenarios { becomes_true }

// Waits for a page to follow what someone else has done.
pub fn soon_shows(tab: BrowserTab, text: Str) -> Bool {
  becomes_true(5s, () => tab.has_text(css("main"), text))
}

pub fn soon_lacks(tab: BrowserTab, target: Str) -> Bool {
  becomes_true(5s, () => tab.count(target) == 0)
}

// The results table, with a line for each dog.
pub fn table_rows(tab: BrowserTab) -> List<Text> {
  tab.texts(css("tbody td")).chunks(tab.count(css("thead th"))).map(cells => cells.join(" | "))
}

pub fn table_column(tab: BrowserTab, heading: Str) -> List<Text> {
  at = tab.texts(css("thead th")).find(heading) else panic("there's no such column")
  tab.texts(css("tbody td:nth-child({at + 1})"))
}

// A dog's verdict, counts of absences and scores, from its card in any report.
pub fn summary_in(tab: BrowserTab) -> Text {
  tab.texts(css(".card header .verdict, .mark-counts, .meter b")).join(" | ")
}
