// What a gap is put down to, when several things fit it exactly.
import test_tabs { BrowserTab, css, open_tab }
import ./page_helpers {
  close_month, load_events, load_list, load_month, load_trades, october, reported, review_on, sums,
}

with test_tabs

const since_october = "Open since 31 October 2026."

test "last month's missing shares aren't blamed on a trade that settled, or written off unseen" {
  set_time_limit(120s)
  tab = october("A,1100,10", "A,1000,10")
  close_month(tab)
  load_month(tab, "A,1200,10", "A,1100,10")
  load_trades(tab, "T2,A,100,10/11/2026,12/11/2026")
  expect reported(tab, "open")
    == ["A +£1,000.00", "The custodian holds 100 fewer than the manager reports.", since_october]
  close_month(tab)
  load_month(tab, "A,1100,10", "A,1100,10", on: "31/12")
  expect reported(tab, "cleared")[1]
    == "The manager's list has 100 fewer shares than the recorded trades and events account for."
}

test "a trade that last month's statement should have shown replaces its missing shares" {
  tab = october("A,1100,10", "A,1000,10")
  close_month(tab)
  load_month(tab, "A,1100,10", "A,1000,10")
  load_trades(tab, "T1,A,100,27/10/2026,29/10/2026")
  expect reported(tab, "open")[1]
    == "Purchase of 100 (T1) was due to settle on 29 Oct 2026, and isn't on the custodian's list."
}

test "last month's missing shares aren't blamed on a split that both lists booked" {
  tab = october("A,2000,10", "A,1000,10")
  close_month(tab)
  load_month(tab, "A,4000,5", "A,2000,5")
  load_events(tab, "A,10/11/2026,2,1,")
  expect reported(tab, "open")
    == ["A +£10,000.00", "The custodian holds 2,000 fewer than the manager reports.", since_october]
}

test "last month's missing shares follow a merger, and aren't blamed on a later trade" {
  set_time_limit(120s)
  tab = october("A,1100,10\nB,550,20", "A,1000,10\nB,500,20")
  close_month(tab)
  load_month(tab, "B,1200,20", "B,1100,20")
  load_events(tab, "A,10/11/2026,1,2,B")
  load_trades(tab, "T2,B,100,16/11/2026,18/11/2026")
  review_on(tab, "2026-11-30")
  expect reported(tab, "open")
    == ["B +£2,000.00", "The custodian holds 100 fewer than the manager reports.", since_october]
}

test "two overdue trades are shown as overdue, and each needs a reason" {
  trades = "T1,A,100,27/10/2026,29/10/2026\nT2,A,50,27/10/2026,29/10/2026"
  tab = october("A,1150,10", "A,1000,10", trades: trades)
  expect tab.count(css("main > header button")) == 0
  overdue = "was due to settle on 29 Oct 2026, and isn't on the custodian's list."
  expect reported(tab, "open") == [
    "A +£1,500.00",
    "Purchase of 100 (T1) {overdue} +£1,000.00",
    "Purchase of 50 (T2) {overdue} +£500.00",
  ]
}

test "an overdue purchase and an overdue sale are found together" {
  trades = "T1,A,100,26/10/2026,28/10/2026\nT2,A,-40,27/10/2026,29/10/2026"
  tab = october("A,1060,10", "A,1000,10", trades: trades)
  expect reported(tab, "open") == [
    "A +£600.00",
    "Purchase of 100 (T1) was due to settle on 28 Oct 2026, and isn't on the custodian's list. +£1,000.00",
    "Sale of 40 (T2) was due to settle on 29 Oct 2026, and isn't on the custodian's list. −£400.00",
  ]
}

test "three overdue trades that were never accepted are called missing shares" {
  trades =
    "T1,A,100,26/10/2026,28/10/2026\nT2,A,50,27/10/2026,29/10/2026\nT3,A,30,27/10/2026,29/10/2026"
  tab = october("A,1180,10", "A,1000,10", trades: trades)
  expect reported(tab, "open")
    == ["A +£1,800.00", "The custodian holds 180 fewer than the manager reports."]
}

const expired = "was due to settle on 3 Nov 2026, and isn't on the custodian's list."

test "two of three accepted trades reopen" {
  trades =
    [(1, 100), (2, 50), (3, 30)].map(((n, shares)) => "T{n},A,{shares},27/10/2026,03/11/2026")
  tab = october("A,1180,10", "A,1000,10", trades: trades.join("\n"))
  tab.click("Accept 3 routine explanations")
  close_month(tab)
  load_month(tab, "A,1180,10", "A,1030,10")
  expect reported(tab, "open") == [
    "A +£1,500.00",
    "Reopened. Purchase of 100 (T1) {expired} +£1,000.00",
    "Reopened. Purchase of 50 (T2) {expired} +£500.00",
  ]
}

test "an accepted trade reopens though a split fits too, unless the late list has the old price" {
  set_time_limit(120s)
  tab = october("A,2000,10", "A,1000,10", trades: "T1,A,1000,29/10/2026,03/11/2026")
  tab.click("Accept 1 routine explanation")
  close_month(tab)
  load_month(tab, "A,4000,5", "A,2000,5")
  load_events(tab, "A,10/11/2026,2,1,")
  expect reported(tab, "open") == ["A +£10,000.00", "Reopened. Purchase of 1,000 (T1) {expired}"]
  load_list(tab, "custodian", "A,2000,10", on: "30/11")
  expect reported(tab, "open")
    == ["A £0.00", "Split of 2 for 1 on 10 Nov 2026 isn't on the custodian's list."]
}

// An earlier version saved this just after the steps in `confirmed_one_of_three`.
const confirmed_fund: Str = embed "saved_funds/confirmed-after-expiry.json"

// Four trades were accepted in October. Only the last has arrived, and she has confirmed the first.
fn confirmed_one_of_three() -> BrowserTab {
  trades = [(1, 100), (2, 50), (3, 30), (4, 7)].map(
    ((n, shares)) => "T{n},A,{shares},27/10/2026,03/11/2026"
  )
  tab = october("A,1187,10", "A,1000,10", trades: trades.join("\n"))
  tab.click("Accept 4 routine explanations")
  close_month(tab)
  load_month(tab, "A,1187,10", "A,1007,10")
  review_on(tab, "2026-11-30")
  tab.click("A")
  expect trades_standing(tab, "reopened") == ["T1", "T2", "T3"]
  tab.type(css(".explanation:first-child input"), "The bank's advice.")
  tab.click(css(".explanation:first-child form button"))
  tab
}

// The references of the open holding's trades that stand so.
fn trades_standing(tab: BrowserTab, standing: Str) -> List<Text> {
  tab.texts(css(".explanation.is-{standing} h3 + p"))
    .map(text => Text((text.cut('(').1 else "").cut(')').0))
}

test "confirming an expired trade, or withdrawing that, leaves the others reopened" {
  set_time_limit(120s)
  is_saved_earlier = each(false, true)
  tab = if is_saved_earlier { open_tab("/") } else { confirmed_one_of_three() }
  if is_saved_earlier { tab.store(:local, "fund", confirmed_fund) }
  tab.visit("/?holding=A")
  expect trades_standing(tab, "confirmed") == ["T1"]
  expect trades_standing(tab, "reopened") == ["T2", "T3"] and sums(tab)[4] == "+£800.00"
  tab.click("Withdraw")
  expect trades_standing(tab, "open") == ["T1"]
  expect trades_standing(tab, "reopened") == ["T2", "T3"] and sums(tab)[4] == "+£1,800.00"
}
