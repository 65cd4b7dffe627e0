import test_tabs { BrowserTab, css, open_tab }
import ./page_helpers { accept, explain_november, paste_rows, rows, sums }

with test_tabs

fn closed_november() -> BrowserTab {
  tab = open_tab("/?holding=FENW")
  tab.type("What's being done", "Asked the bank.")
  tab.click("Close")
  explain_november(tab)
  tab.click("Summary")
  tab.click("Close the month")
  expect tab.is_visible("The summary is filed as it stands. 3 open differences go into next month.")
  tab.click("Close and carry forward")
  tab
}

test "closing a month brings its open differences forward" {
  tab = closed_november()
  expect tab.texts(css("#brought h4")) == [
    "Hartley Property Trust +£21,750.00",
    "Fenwick Stores +£21,190.00",
    "Netherby Brewery −£9,960.00",
  ]
  tab.click("Read that summary")
  expect rows(tab, "#kinds").last() == "In all | +£131,043.20 | +£32,980.00 | +£164,023.20"
}

test "next month, a trade that never settled reopens and an old difference shows its age" {
  tab = closed_november()
  tab.click("Load the example's December")

  // Brackley is 15,000 × 6.31, and Fenwick 6,500 × 3.11.
  expect rows(tab, "#holdings")[0]
    == "Brackley Foods BRCK · unsettled trade | Reopened | +£94,650.00 | – | – | – | +£94,650.00 | +£94,650.00"
  tab.click("Accept 3 routine explanations")
  expect sums(tab)[2..] == ["+£68,445.01", "−£46,419.99", "+£114,865.00"]
  tab.click("Summary")
  expect tab.texts(css("#open li")) == [
    "Brackley Foods +£94,650.00 Reopened. Purchase of 15,000 (T-2041) was due to settle on 1 Dec 2026, and isn't on the custodian's list.",
    "Fenwick Stores +£20,215.00 The custodian holds 6,500 fewer than the manager reports. Open since 30 November 2026. Asked the bank.",
  ]
  expect tab.texts(css("#cleared li")) == [
    "Hartley Property Trust was +£21,750.00",
    "Netherby Brewery was −£9,960.00 The custodian's list has 2,400 fewer shares than the recorded trades and events account for.",
  ]
}

test "a statement from the closed month is refused" {
  tab = closed_november()
  tab.click("Load the manager's statement")
  paste_rows(tab, "As at 30/11/2026\nCode,Quantity,Price\nA,1,1")
  tab.click("Load 1 line")
  expect tab.is_visible(
    "The fund is closed up to 30 November 2026, so this needs a later statement."
  )
}

test "a month that was closed by mistake can be reopened, even after a reload" {
  tab = closed_november()
  tab.visit("/summary/2026-11-30")
  tab.click("Reopen the month")
  tab.click("Differences")
  expect sums(tab)[3] == "+£131,043.20"
}

// December has been begun, and its statements have been removed again.
fn reopening_after(work: fn(BrowserTab)) -> BrowserTab {
  tab = closed_november()
  tab.click("Load the example's December")
  tab.click("Fenwick Stores")
  work(tab)
  tab.visit("/statements")
  for party in ["manager", "custodian"] { tab.click("Remove the {party}'s statement") }
  tab.visit("/summary/2026-11-30")
  tab.click("Reopen the month")
  tab
}

test "reopening a month asks before it throws away a note from the next" {
  tab = reopening_after(it => it.type("What's being done", "Asked again."))
  expect tab.is_visible("Reopen it")
  tab.press("escape")
  tab.visit("/statements")
  tab.click("Load the example's December")
  tab.click("Fenwick Stores")
  expect tab.value("What's being done") == "Asked again."
}

test "a month is reopened without asking only if the next has nothing to lose" {
  set_time_limit(120s)
  work = each("nothing", "a note", "a reason")
  tab = reopening_after(it => {
    if work == "a note" { it.type("What's being done", "Asked again.") }
    if work == "a reason" { accept(it, "missing", "Out on loan.") }
  })

  if work != "nothing" { tab.click("Reopen it") }
  expect tab.is_visible("Reconciliation of holdings at 30 November 2026")
  expect tab.is_visible("This is a draft until the month is closed.")
}

test "two tabs that close the same month close it once" {
  tabs = [open_tab("/summary"), open_tab("/summary")]
  for tab in tabs { tab.click("Close the month") }
  tabs[0].click("Close and carry forward")
  tabs[0].click("Load the example's December")
  tabs[1].click("Close and carry forward")
  tabs[1].click("Summary")
  expect tabs[1].texts(css(".months a")) == ["This month", "30 Nov 2026"]
}
