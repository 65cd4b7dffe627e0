// Moving a trade's settlement date.
import test_tabs { BrowserTab, css, open_tab }
import ./page_helpers {
  accept, close_month, explanations, holdings, load_list, load_month, load_pairs, load_rows,
  load_trades, october, open_holding, paste_rows, reported, review_on, rows, sums,
}

with test_tabs

const headings = "Ref,Code,Quantity,Amount,Dealt,Settles"
const dealt = "Purchase of 100 (T1) was dealt on 27 Oct 2026"
const slipped = "{dealt}, and settles on 6 Nov 2026 (first due on 3 Nov 2026)."

// The manager has 1,100 of A, of which T1 bought 100 on 27 October.
fn bought(settles: Str = "03/11", custodian: Int = 1_000) -> BrowserTab {
  tab = october("A,1100,10", "A,{custodian},10")
  tab.click("Trades and events")
  load_rows(tab, "Load trades", "{headings}\nT1,A,100,1000,27/10/2026,{settles}/2026")
  tab
}

// Moves T1 to a day in 2026, such as "11-06".
fn move(tab: BrowserTab, to: Str) {
  tab.click("Trades and events")
  tab.click("Move T1's settlement date")
  tab.type("Settlement date", "2026-{to}")
  tab.click("Move")
}

fn accept_t1(tab: BrowserTab, note: Str) {
  open_holding(tab, "A")
  accept(tab, "trades", note)
  tab.click("Close")
}

test "a trade that's moved is still explained, with its note and its first date" {
  tab = bought()
  accept_t1(tab, "Broker chased")
  move(tab, "11-06")
  expect rows(tab, "#movements")[0].contains("(T1) | 6 Nov 2026 |")
  explained: List<Text> = ["A +£1,000.00", "{slipped} Broker chased"]
  expect reported(tab, "explained") == explained
  tab.reload()
  expect reported(tab, "explained") == explained
  review_on(tab, "2026-11-05")
  expect reported(tab, "explained") == explained
  tab.click("Download CSV")
  expect tab.downloads()[0].text().contains(slipped)
  open_holding(tab, "A")
  expect explanations(tab) == ["Unsettled trade +£1,000.00", slipped]
  expect tab.is_visible("Accepted until 6 Nov 2026 (first due on 3 Nov 2026)")
  tab.click("Close")
  review_on(tab, "2026-11-07")
  expect reported(tab, "open")[1]
    == "Reopened. Purchase of 100 (T1) was due to settle on 6 Nov 2026 (first due on 3 Nov 2026), and isn't on the custodian's list."
}

test "Undo puts a moved trade back, still accepted" {
  tab = bought()
  accept_t1(tab, "Broker chased")
  move(tab, "11-06")
  tab.click("Undo")
  expect reported(tab, "explained")[1] == "{dealt}, and settles on 3 Nov 2026. Broker chased"
}

test "a backup has a trade's new date" {
  set_time_limit(120s)
  tab = bought()
  accept_t1(tab, "Broker chased")
  move(tab, "11-06")
  tab.click("Fund")
  tab.click("Save a backup")
  other = open_tab("/", browser: "another")
  other.click("Fund")
  other.click("Restore a backup")
  other.add_file("backup.json", "application/json", tab.downloads()[0].body)
  other.drop_files(css(".drop-zone p"), ["backup.json"])
  expect reported(other, "explained")[1] == "{slipped} Broker chased"
}

test "the first date outlasts a second move, and isn't given once the trade is back there" {
  tab = bought()
  move(tab, "11-06")
  move(tab, "11-10")
  expect reported(tab, "open")[1]
    == "{dealt}, and settles on 10 Nov 2026 (first due on 3 Nov 2026)."
  move(tab, "11-03")
  expect reported(tab, "open")[1] == "{dealt}, and settles on 3 Nov 2026."
}

test "a move to before the dealing, or to no date, is refused" {
  tab = bought()
  saved = tab.stored(:local, "fund")
  move(tab, "10-26")
  expect tab.is_visible("A trade can't settle before it's dealt.")
  tab.type("Settlement date", "")
  tab.click("Move")
  expect tab.is_visible("Enter the new date.") and tab.stored(:local, "fund") == saved
  tab.type("Settlement date", "2026-10-27")
  tab.click("Move")
  expect rows(tab, "#movements")[0].contains("(T1) | 27 Oct 2026 |")
}

test "the custodian's list is carried by a moved trade's new date" {
  tab = bought(settles: "30/10")
  load_list(tab, "custodian", "A,1000,10", on: "28/10")
  expect holdings(tab) == ["X X | –", "A A | –"]
  move(tab, "10-29")
  open_holding(tab, "A")
  expect tab.texts(css("#trail-custodian li"))[1]
    == "29 Oct 2026 Purchase of 100 (T1), first due on 30 Oct 2026 1,100"
  tab.click("Close")
  move(tab, "11-03")
  open_holding(tab, "A")
  expect rows(tab, "#side-by-side")[0] == "Quantity | 1,100 | 1,000 | +£1,000.00"
  expect tab.texts(css(".explanation.is-open h3")) == ["Unsettled trade +£1,000.00"]
  expect tab.count(css(".explanation")) == 1
  tab.click("Close")
  expect tab.is_visible("Accept 1 routine explanation")
}

test "the manager's trail gives the day of dealing, so it says nothing of a first date" {
  tab = bought()
  load_list(tab, "manager", "A,1000,10", on: "26/10")
  move(tab, "11-06")
  open_holding(tab, "A")
  expect tab.texts(css("#trail-manager li"))[1] == "27 Oct 2026 Purchase of 100 (T1) 1,100"
}

test "moving a trade back to the day that it settled clears its missing shares" {
  tab = bought(custodian: 1_100)
  open_holding(tab, "A")
  expect tab.texts(css(".explanation h3")) == ["Unsettled trade +£1,000.00", "Missing −£1,000.00"]
  tab.click("Close")
  move(tab, "10-30")
  tab.click("Summary")
  expect tab.is_visible("The manager and the custodian agree about every holding.")
}

test "a moved trade needs a reason if it settles more than 30 days after its dealing" {
  tab = bought()
  accept_t1(tab, "")
  move(tab, "11-26")
  expect reported(tab, "explained")[0] == "A +£1,000.00"
  move(tab, "11-27")
  expect reported(tab, "open")[0] == "A +£1,000.00"
  open_holding(tab, "A")
  accept(tab, "trades")
  expect tab.is_visible(
    "It settles more than 30 days after it was dealt, so it needs a reason in writing."
  )
}

test "a closed summary stays as it was filed when its trade is moved" {
  tab = bought()
  close_month(tab)
  move(tab, "11-06")
  tab.visit("/summary/2026-10-31")
  expect tab.texts(css("#open p")) == ["{dealt}, and settles on 3 Nov 2026."]
  load_month(tab, "A,1100,10", "A,1100,10")
  expect reported(tab, "cleared") == ["A was +£1,000.00"]
  expect tab.is_visible("The manager and the custodian agree about every holding.")
}

test "a reason that's typed goes with a moved trade, and explains nothing" {
  tab = bought()
  open_holding(tab, "A")
  tab.type("Reason", "Asking the broker")
  tab.click("Close")
  move(tab, "11-06")
  open_holding(tab, "A")
  expect tab.value("Reason") == "Asking the broker" and sums(tab)[4] == "+£1,000.00"
}

test "a move keeps what another tab has done meanwhile" {
  tab = bought()
  tab.click("Move T1's settlement date")
  tab.type("Settlement date", "2026-11-06")
  other = open_tab("/")
  accept_t1(other, "Broker chased")
  move(other, "11-10")
  tab.click("Move")
  expect reported(other, "explained")[1] == "{slipped} Broker chased"
}

const t2 = "T2,A,50,500,02/11/2026,04/11/2026"

const clash =
  "This clashes with A: Purchase of 100 (T1), on 27 Oct 2026. Remove whichever is wrong."

fn preview(tab: BrowserTab, file: Str) {
  tab.click("Trades and events")
  tab.click("Load trades")
  paste_rows(tab, "{headings}\n{file}")
}

// Each recorded trade, with its settlement date.
fn trades(tab: BrowserTab) -> List<Text> {
  tab.click("Trades and events")
  tab.texts(css("#movements tbody tr > *")).chunks(7).map(row => "{row[2]} {row[3]}")
}

test "a file moves one trade and adds another, under either of two matched codes" {
  tab = bought()
  accept_t1(tab, "Broker chased")
  load_pairs(tab, "A,B")
  file = "T1,{each("A", "B")},100,1000,27/10/2026,06/11/2026\n{t2}"
  preview(tab, file)
  expect tab.texts(css("#preview li")) == [
    "27 Oct 2026 Purchase of 100 (T1): settlement moves from 3 Nov 2026 to 6 Nov 2026 A",
    "2 Nov 2026 Purchase of 50 (T2) A",
  ]
  tab.click("Add 1 trade and move 1 date")
  expect trades(tab) == ["Purchase of 100 (T1) 6 Nov 2026", "Purchase of 50 (T2) 4 Nov 2026"]
  expect reported(tab, "explained")[1] == "{slipped} Broker chased"

  preview(tab, file)
  expect tab.is_visible("2 rows repeat what has been recorded, and won't be counted again.")
  expect tab.count(css(".problems")) == 0 and tab.is_disabled("Add 0 trades")
  tab.click("Close")
  tab.click("Undo")
  expect trades(tab) == ["Purchase of 100 (T1) 3 Nov 2026"]
}

test "a file may have nothing but a move, even one back to the first date" {
  tab = bought()
  move(tab, "11-06")
  preview(tab, "T1,A,100,1000,27/10/2026,03/11/2026")
  tab.click("Move 1 date")
  expect reported(tab, "open")[1] == "{dealt}, and settles on 3 Nov 2026."
}

test "a file that changes more than a trade's date, or gives it two, moves and adds nothing" {
  tab = bought()
  t1 = each(
    "T1,A,110,1000,27/10/2026,06/11/2026",
    "T1,A,100,1000,28/10/2026,06/11/2026",
    "T1,A,100,1001,27/10/2026,06/11/2026",
    "T1,B,100,1000,27/10/2026,06/11/2026",
    "T1,A,100,1000,27/10/2026,06/11/2026\nT1,A,100,1000,27/10/2026,09/11/2026",
  )
  preview(tab, "{t1}\n{t2}")
  expect tab.texts(css(".problems li")) == [clash] and tab.count(css("form.load")) == 0
  tab.click("Close")
  expect trades(tab) == ["Purchase of 100 (T1) 3 Nov 2026"]
}

test "entering a recorded trade again with another date is still a clash" {
  tab = bought()
  tab.click("Enter one")
  tab.click("A trade")
  for (label, text) in [
    ("Code", "A"), ("Reference", "T1"), ("Quantity", "100"), ("Amount", "1000"),
    ("Trade date", "2026-10-27"), ("Settlement date", "2026-11-06"),
  ] {
    tab.type(label, text)
  }

  tab.click("Add")
  expect tab.is_visible(clash)
}

// T1 was due on 29 October, and the custodian has 1,000 of A at 27 November.
fn short_in_november(in_october: Int) -> BrowserTab {
  tab = bought(settles: "29/10", custodian: in_october)
  close_month(tab)
  load_list(tab, "manager", "A,1100,10", on: "30/11")
  load_list(tab, "custodian", "A,1000,10", on: "27/11")
  tab
}

test "a trade that a closed month showed as booked can't be moved to after its statement" {
  set_time_limit(120s)
  tab = short_in_november(1_100)
  saved = tab.stored(:local, "fund")
  refusal = "October 2026 was closed with Purchase of 100 (T1) on the custodian's list, so it can't settle after 31 Oct 2026."
  move(tab, "11-29")
  expect tab.is_visible(refusal)
  tab.click("Close")
  preview(tab, "T1,A,100,1000,27/10/2026,29/11/2026\n{t2}")
  expect tab.texts(css(".problems li")) == [refusal] and tab.count(css("form.load")) == 0
  tab.click("Close")
  expect tab.stored(:local, "fund") == saved

  move(tab, "10-30")
  expect trades(tab) == ["Purchase of 100 (T1) 30 Oct 2026"]
  expect reported(tab, "open")
    == ["A +£1,000.00", "The custodian holds 100 fewer than the manager reports."]
}

test "a booked trade can be moved past its statement once the month has been reopened" {
  set_time_limit(120s)
  tab = october("A,1100,10", "B,1100,10", custodian_on: "30/10")
  load_pairs(tab, "A,B")
  load_trades(tab, "T1,B,100,27/10/2026,29/10/2026")
  close_month(tab)
  move(tab, "10-31")
  expect tab.is_visible(
    "October 2026 was closed with Purchase of 100 (T1) on the custodian's list, so it can't settle after 30 Oct 2026."
  )
  tab.visit("/summary/2026-10-31")
  tab.click("Reopen the month")
  move(tab, "10-31")
  expect reported(tab, "open")
    == ["A −£1,000.00", "The custodian holds 100 more than the manager reports."]
}

test "a trade that a closed month showed as overdue can be moved to after its statement" {
  tab = short_in_november(1_000)
  move(tab, "11-29")
  tab.click("Summary")
  expect tab.is_visible("The manager and the custodian agree about every holding.")
}

test "an explanation that has expired stays so when its trade is moved, until it's accepted again" {
  set_time_limit(120s)
  tab = bought()
  accept_t1(tab, "Broker chased")
  review_on(tab, "2026-11-04")
  if each(false, true) {
    move(tab, "11-06")
  } else {
    preview(tab, "T1,A,100,1000,27/10/2026,06/11/2026")
    tab.click("Move 1 date")
  }

  tab.reload()
  expect reported(tab, "open") == ["A +£1,000.00", "Reopened. {slipped}"]
  accept_t1(tab, "Due on Friday")
  expect reported(tab, "explained") == ["A +£1,000.00", "{slipped} Due on Friday"]
}

test "an explanation hasn't expired on its settlement day, so it goes with a trade that's moved then" {
  tab = bought()
  accept_t1(tab, "Broker chased")
  review_on(tab, "2026-11-03")
  move(tab, "11-06")
  expect reported(tab, "explained") == ["A +£1,000.00", "{slipped} Broker chased"]
}

// T1 was accepted, and was moved to 6 November on the day after it was due.
fn moved_once_expired() -> BrowserTab {
  tab = bought()
  accept_t1(tab, "")
  review_on(tab, "2026-11-04")
  move(tab, "11-06")
  tab
}

test "an earlier review date doesn't revive an explanation that a move found expired, but Undo does" {
  set_time_limit(120s)
  tab = moved_once_expired()
  review_on(tab, "2026-11-02")
  expect reported(tab, "open") == ["A +£1,000.00", "Reopened. {slipped}"]
  for _ in 0..2 { tab.click("Undo") }
  review_on(tab, "2026-11-02")
  expect reported(tab, "explained") == ["A +£1,000.00", "{dealt}, and settles on 3 Nov 2026."]
}

// An earlier version saved this just after the steps in `moved_once_expired`.
const moved_fund: Str = embed "saved_funds/moved-after-expiry.json"

test "an explanation that an earlier version marked as expired is still reopened" {
  tab = open_tab("/")
  tab.store(:local, "fund", moved_fund)
  tab.reload()
  review_on(tab, each("2026-11-04", "2026-11-02"))
  expect reported(tab, "open") == ["A +£1,000.00", "Reopened. {slipped}"]
}
