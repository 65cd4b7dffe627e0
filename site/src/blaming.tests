// What a gap is put down to, when several things fit it exactly.
import test_tabs { BrowserTab, css }
import ./page_helpers { close_month, load_events, load_list, load_trades, october }

with test_tabs

fn next_month(tab: BrowserTab, manager: Str, custodian: Str, on: Str = "30/11") {
  close_month(tab)
  load_list(tab, "manager", manager, on: on)
  load_list(tab, "custodian", custodian, on: on)
}

fn reported(tab: BrowserTab, list: Str = "open") -> List<Text> {
  tab.click("Summary")
  tab.texts(css("#{list} h4, #{list} p"))
}

const since_october = "Open since 31 October 2026."

test "last month's missing shares aren't blamed on a trade that settled, or written off unseen" {
  set_time_limit(120s)
  tab = october("A,1100,10", "A,1000,10")
  next_month(tab, "A,1200,10", "A,1100,10")
  load_trades(tab, "T2,A,100,10/11/2026,12/11/2026")
  expect reported(tab)
    == ["A +£1,000.00", "The custodian holds 100 fewer than the manager reports.", since_october]
  next_month(tab, "A,1100,10", "A,1100,10", on: "31/12")
  expect reported(tab, "cleared")[1]
    == "The manager's list has 100 fewer shares than the recorded trades and events account for."
}

test "a trade that last month's statement should have shown replaces them" {
  tab = october("A,1100,10", "A,1000,10")
  next_month(tab, "A,1100,10", "A,1000,10")
  load_trades(tab, "T1,A,100,27/10/2026,29/10/2026")
  expect reported(tab)[1]
    == "Purchase of 100 (T1) was due to settle on 29 Oct 2026, and isn't on the custodian's list."
}

test "they aren't blamed on a split that both lists booked" {
  tab = october("A,2000,10", "A,1000,10")
  next_month(tab, "A,4000,5", "A,2000,5")
  load_events(tab, "A,10/11/2026,2,1,")
  expect reported(tab)
    == ["A +£10,000.00", "The custodian holds 2,000 fewer than the manager reports.", since_october]
}

test "two overdue trades are shown as overdue, and each needs a reason" {
  trades = "T1,A,100,27/10/2026,29/10/2026\nT2,A,50,27/10/2026,29/10/2026"
  tab = october("A,1150,10", "A,1000,10", trades: trades)
  expect tab.count(css("main > header button")) == 0
  overdue = "was due to settle on 29 Oct 2026, and isn't on the custodian's list."
  expect reported(tab) == [
    "A +£1,500.00",
    "Purchase of 100 (T1) {overdue} +£1,000.00",
    "Purchase of 50 (T2) {overdue} +£500.00",
  ]
}

const expired = "was due to settle on 3 Nov 2026, and isn't on the custodian's list."

test "two of three accepted trades reopen" {
  trades =
    [(1, 100), (2, 50), (3, 30)].map(((n, shares)) => "T{n},A,{shares},27/10/2026,03/11/2026")
  tab = october("A,1180,10", "A,1000,10", trades: trades.join("\n"))
  tab.click("Accept 3 routine explanations")
  next_month(tab, "A,1180,10", "A,1030,10")
  expect reported(tab) == [
    "A +£1,500.00",
    "Reopened. Purchase of 100 (T1) {expired} +£1,000.00",
    "Reopened. Purchase of 50 (T2) {expired} +£500.00",
  ]
}

test "an accepted trade reopens though a split fits too, unless the late list has the old price" {
  set_time_limit(120s)
  tab = october("A,2000,10", "A,1000,10", trades: "T1,A,1000,29/10/2026,03/11/2026")
  tab.click("Accept 1 routine explanation")
  next_month(tab, "A,4000,5", "A,2000,5")
  load_events(tab, "A,10/11/2026,2,1,")
  expect reported(tab) == ["A +£10,000.00", "Reopened. Purchase of 1,000 (T1) {expired}"]
  load_list(tab, "custodian", "A,2000,10", on: "30/11")
  expect reported(tab)
    == ["A £0.00", "Split of 2 for 1 on 10 Nov 2026 isn't on the custodian's list."]
}
