import test_tabs { BrowserTab, css, open_tab }

// Leaves the example for an empty fund in GBP, on the screen for its statements.
pub fn start_fund(tab: BrowserTab, name: Str = "Bakers' Scheme") {
  tab.click("Start your own fund")
  tab.type("Name of the fund", name)
  tab.type("Currency", "GBP")
  tab.click("Start")
}

// The manager's total, the custodian's, the difference, and what is and isn't explained.
pub fn sums(tab: BrowserTab) -> List<Text> { tab.texts(css("main > .sums dd")) }

// A table's rows, with a bar between cells.
pub fn rows(tab: BrowserTab, table: Str) -> List<Text> {
  width = tab.count(css("{table} thead th"))
  cells = tab.texts(css("{table} tbody tr > *"))
  cells.chunks(width).map(row => row.join(" | "))
}

// Accepts the open holding's part of one kind, such as "missing".
pub fn accept(tab: BrowserTab, kind: Str, reason: Str = "") {
  tab.type(css(".kind-{kind} input"), reason)
  tab.click(css(".kind-{kind} form button"))
}

pub fn accept_example_matches(tab: BrowserTab) {
  tab.click("Accept 1 match by code")
  tab.click("Match QRLY with 44817")
}

// Accepts the example's matches, its routine explanations, and Dunmere's split, which needs a
// reason.
pub fn explain_november(tab: BrowserTab) {
  accept_example_matches(tab)
  tab.click("Accept 7 routine explanations")
  tab.click("Dunmere Pharmaceuticals")
  accept(tab, "events", "The bank is booking it.")
  tab.click("Close")
}

pub fn sheet_sums(tab: BrowserTab) -> List<Text> { tab.texts(css(".holding .sums dd")) }

pub fn paste_rows(tab: BrowserTab, text: Str) {
  tab.type("Or paste rows from a spreadsheet, with their headings", text)
  tab.click("Read these rows")
}

pub fn load_rows(tab: BrowserTab, button: Str, text: Str) {
  tab.click(button)
  paste_rows(tab, text)
  tab.click(css("form.load button"))
}

// A row may stop after its price.
const list_headings = "Code,Quantity,Price,Name,Currency,Exchange rate,Value"

// Loads a list of a day in 2026, such as "31/10". It also has 100 X at £1.
pub fn load_list(tab: BrowserTab, party: Str, rows: Str, on: Str = "31/10") {
  tab.click("Statements")
  is_loaded = tab.count(css("#statement-{party} .total")) > 0
  load_rows(
    tab,
    "{if is_loaded { "Replace" } else { "Load" }} the {party}'s statement",
    "As at {on}/2026\n{list_headings}\nX,100,1\n{rows}",
  )
}

pub fn load_month(tab: BrowserTab, manager: Str, custodian: Str, on: Str = "30/11") {
  load_list(tab, "manager", manager, on: on)
  load_list(tab, "custodian", custodian, on: on)
}

pub fn load_trades(tab: BrowserTab, rows: Str) {
  tab.click("Trades and events")
  load_rows(tab, "Load trades", "Ref,Code,Quantity,Dealt,Settles\n{rows}")
}

pub fn load_events(tab: BrowserTab, rows: Str) {
  tab.click("Trades and events")
  load_rows(tab, "Load events", "Code,Date,New,Old,New code\n{rows}")
}

pub fn review_on(tab: BrowserTab, date: Str) {
  tab.click("Differences")
  tab.type("Review date", date)
}

pub fn close_month(tab: BrowserTab) {
  tab.click("Summary")
  tab.click("Close the month")
  tab.click("Close and carry forward")
}

// Opens the differences of a new fund, with a review date of 31 October 2026.
pub fn october(
  manager: Str,
  custodian: Str,
  trades: Str = "",
  events: Str = "",
  manager_on: Str = "31/10",
  custodian_on: Str = "31/10",
) -> BrowserTab {
  tab = open_tab("/")
  start_fund(tab)
  load_list(tab, "manager", manager, on: manager_on)
  load_list(tab, "custodian", custodian, on: custodian_on)
  if not trades.is_empty() { load_trades(tab, trades) }
  if not events.is_empty() { load_events(tab, events) }
  review_on(tab, "2026-10-31")
  tab
}

pub fn open_holding(tab: BrowserTab, holding: Str) {
  tab.click("Differences")
  tab.click(css("#holdings .row-link", text: holding))
}

// Each part of the open holding, with its amount and what's said of it.
pub fn explanations(tab: BrowserTab) -> List<Text> {
  tab.texts(css(".explanation h3, .explanation h3 + p"))
}

// Opens a holding, and matches it with a code.
pub fn match_with(tab: BrowserTab, holding: Str, code: Str) {
  open_holding(tab, holding)
  tab.type("Other code", code)
  tab.press_in("Other code", "enter")
}

// Each holding's name, code and reasons, and its difference.
pub fn holdings(tab: BrowserTab) -> List<Text> {
  tab.click("Differences")
  tab.texts(css("#holdings tbody tr > *")).chunks(8).map(row => "{row[0]} | {row[6]}")
}

pub fn load_pairs(tab: BrowserTab, rows: Str) {
  tab.click("Matches")
  load_rows(tab, "Load pairs", rows)
}

// What the summary lists as "open", "explained" or "cleared".
pub fn reported(tab: BrowserTab, list: Str) -> List<Text> {
  tab.click("Summary")
  tab.texts(css("#{list} h4, #{list} p"))
}

// What the trustees are told of the matches.
pub fn match_news(tab: BrowserTab) -> List<Text> {
  tab.click("Summary")
  tab.texts(css("#matched li"))
}
