import test_tabs { BrowserTab, css, open_tab, wait }
import time { Date }
import ./page_helpers { accept, load_events, load_trades, paste_rows, sums }

with test_tabs

fn choose(tab: BrowserTab, item: Str) {
  tab.click("Fund")
  tab.click(item)
}

fn new_fund() -> BrowserTab {
  tab = open_tab("/")
  tab.click("Start your own fund")
  tab.type("Name of the fund", "Bakers' Scheme")
  tab.type("Currency", "eur")
  tab.click("Start")
  tab
}

fn load(tab: BrowserTab, party: Str, date: Date, row: Str) {
  tab.click("Load the {party}'s statement")
  paste_rows(tab, "As at {date}\nCode,Quantity,Price\n{row}")
  tab.click("Load 1 line")
}

test "a new fund needs a name and a currency, and starts empty" {
  tab = open_tab("/")
  tab.click("Start your own fund")
  tab.click("Start")
  expect tab.is_visible("Give the fund a name.")
  tab.type("Name of the fund", "Bakers' Scheme")
  tab.type("Currency", "€")
  tab.click("Start")
  expect tab.is_visible("A currency is three letters, such as GBP.")
  tab.type("Currency", "eur")
  tab.click("Start")
  expect tab.address() == "/statements" and tab.count(css(".example, .statement .total")) == 0
  tab.click("Summary")
  expect tab.is_visible("There's nothing to compare yet")
}

test "in a real fund, a timing explanation expires by itself overnight" {
  set_time_limit(120s)
  today = time.date(Clock.now())
  tab = new_fund()
  load(tab, "manager", today, "A,150,2")
  load(tab, "custodian", today, "A,100,2")
  load_trades(tab, "T1,A,50,{today},{time.date(Clock.now() + 24h)}")
  tab.click("Differences")
  tab.click("Accept 1 routine explanation")
  wait(24h)
  expect sums(tab) == ["€300.00", "€200.00", "+€100.00", "+€100.00", "€0.00"]
  wait(24h)
  expect sums(tab)[3..] == ["€0.00", "+€100.00"] and tab.is_visible("Reopened")
}

test "a split that takes a holding past the limits is reported, and can be taken back" {
  tab = new_fund()
  load(tab, "manager", Date { year: 2026, month: 3, day: 31 }, "A,5000000,2")
  load(tab, "custodian", Date { year: 2026, month: 3, day: 20 }, "A,5000000,2")
  load_events(tab, "A,25/3/26,1000000,1")
  tab.click("Differences")
  expect tab.is_visible("These lists can't be compared")
  tab.click("Undo")
  tab.click("Summary")
  expect tab.is_visible("The manager and the custodian agree about every holding.")
}

fn set_tolerance(tab: BrowserTab, percent: Str) {
  choose(tab, "Settings")
  tab.type("Tolerance, in %", percent)
  tab.click("Save")
}

test "a wider tolerance makes more explanations routine" {
  tab = open_tab("/")
  set_tolerance(tab, "5")
  expect tab.is_visible("Accept 8 routine explanations")
}

test "what a wider tolerance let through needs a reason once it's narrowed again" {
  tab = open_tab("/")
  set_tolerance(tab, "5")
  tab.click("Accept 8 routine explanations")
  expect sums(tab)[4] == "+£67,630.00"

  // Hartley's price is 4% of its value, and £21,750.00.
  set_tolerance(tab, "0.5")
  expect sums(tab)[4] == "+£89,380.00"
}

test "a real fund isn't replaced without asking, and its backup brings it back" {
  tab = new_fund()
  load(tab, "manager", Date { year: 2026, month: 3, day: 31 }, "A,150,2")
  choose(tab, "Save a backup")
  backup = tab.downloads()[0].text()
  choose(tab, "Start the example afresh")
  tab.press("escape")
  expect tab.texts(css(".brand")) == ["Bakers' Scheme"]
  choose(tab, "Start the example afresh")
  tab.click("Replace it")
  expect sums(tab)[2] == "+£164,023.20"

  choose(tab, "Restore a backup")
  tab.add_file("wrong.json", "application/json", "[1]")
  tab.drop_files(css(".drop-zone p"), ["wrong.json"])
  expect tab.is_visible("That isn't a backup from this page.")
  tab.add_file("backup.json", "application/json", backup)
  tab.drop_files(css(".drop-zone p"), ["backup.json"])
  expect tab.texts(css(".statement .total")) == ["€300.00"]
}

test "her own statement isn't thrown away without asking because it was loaded into the example" {
  tab = open_tab("/statements")
  tab.click("Remove the manager's statement")
  load(tab, "manager", Date { year: 2026, month: 11, day: 30 }, "A,150,2")
  choose(tab, "Start the example afresh")
  expect tab.is_visible("Replace it")
}

test "the example is replaced without asking only while nothing has been done to it" {
  tab = open_tab("/?holding=FENW")
  work = each("nothing", "a note", "a reason", "a setting")
  if work == "a note" { tab.type("What's being done", "Asked the bank.") }
  if work == "a reason" { accept(tab, "missing", "Out on loan.") }
  tab.click("Close")
  if work == "a setting" { set_tolerance(tab, "5") }
  choose(tab, "Start the example afresh")
  expect tab.is_visible("Replace it") == (work != "nothing")
}

test "a save that can't be read is reported" {
  tab = open_tab("/")
  tab.store(:local, "fund", "damaged")
  tab.reload()
  expect tab.has_text(css("[role=alert].alert"), "can't be read")
}

test "Today lets go of a review date that was set by hand" {
  today = time.date(Clock.now())
  tab = new_fund()
  for party in ["manager", "custodian"] { load(tab, party, time.date(Clock.now() - 240h), "A,1,2") }
  tab.click("Differences")
  tab.click("A day earlier")
  expect tab.value("Review date") == "{time.date(Clock.now() - 24h)}"
  tab.click("Today")
  expect tab.value("Review date") == "{today}" and tab.is_disabled("Today")
}

test "the summary says which way the totals differ" {
  tab = new_fund()
  load(tab, "manager", Date { year: 2026, month: 3, day: 31 }, "A,100,2")
  load(tab, "custodian", Date { year: 2026, month: 3, day: 31 }, "A,150,2")
  tab.click("Summary")
  expect tab.texts(css(".conclusion")) == [
    "The manager's total is €100.00 below the custodian's. Of 1 holding, 1 has a difference that isn't explained, worth €100.00 in all.",
  ]
}
