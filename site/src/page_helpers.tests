import test_tabs { BrowserTab, css }

// Leaves the example for an empty fund in GBP, on the screen for its statements.
pub fn start_fund(tab: BrowserTab, name: Str = "Bakers' Scheme") {
  tab.click("Start your own fund")
  tab.type("Name of the fund", name)
  tab.type("Currency", "GBP")
  tab.click("Start")
}

// The manager's total, the custodian's, the difference, and what is and isn't explained.
pub fn sums(tab: BrowserTab) -> List<Text> { tab.texts(css("main > .sums dd")) }

// A table's rows, with a bar between cells.
pub fn rows(tab: BrowserTab, table: Str) -> List<Text> {
  width = tab.count(css("{table} thead th"))
  cells = tab.texts(css("{table} tbody tr > *"))
  cells.chunks(width).map(row => row.join(" | "))
}

// Accepts the open holding's part of one kind, such as "missing".
pub fn accept(tab: BrowserTab, kind: Str, reason: Str = "") {
  tab.type(css(".kind-{kind} input"), reason)
  tab.click(css(".kind-{kind} form button"))
}

// Accepts the example's routine explanations, and Dunmere's split, which needs a reason.
pub fn explain_november(tab: BrowserTab) {
  tab.click("Accept 7 routine explanations")
  tab.click("Dunmere Pharmaceuticals")
  accept(tab, "events", "The bank is booking it.")
  tab.click("Close")
}

pub fn sheet_sums(tab: BrowserTab) -> List<Text> { tab.texts(css(".holding .sums dd")) }

pub fn paste_rows(tab: BrowserTab, text: Str) {
  tab.type("Or paste rows from a spreadsheet, with their headings", text)
  tab.click("Read these rows")
}
