import test_tabs { BrowserTab, css, open_tab }
import ./page_helpers {
  accept, accept_example_matches, explain_november, october, review_on, rows, sheet_sums, sums,
}

with test_tabs

fn blocks(tab: BrowserTab, standing: Str) -> Int { tab.count(css(".block.is-{standing}")) }

test "the chart has each kind's total, and draws each part to scale" {
  tab = open_tab("/")
  accept_example_matches(tab)
  expect tab.texts(css(".cause .net"))
    == ["+£64,207.38", "+£56,400.00", "+£23,791.26", "+£3,632.06", "+£4,762.50", "+£11,230.00"]

  // The chart runs from −57,400.00 to +121,607.38, which is 179,007.38 in all.
  for (code, left, width) in [
    ("INGL", "0", "32.07"), ("BRCK", "32.07", "51.79"), ("ELSW", "83.85", "16.15"),
  ] {
    style = tab.attribute(css("#cause-trades [href$={code}]"), "style") else ""
    expect style.contains("left: {left}%") and style.contains("width: {width}%")
  }

  tab.click("Netherby Brewery, −£9,960.00")
  expect tab.is_visible("The custodian holds 2,400 more than the manager reports.")
}

test "timing explanations expire one settlement date at a time" {
  tab = open_tab("/")
  explain_november(tab)
  expect tab.is_disabled("A day earlier")
  tab.click("A day later")
  expect tab.value("Review date") == "2026-12-01" and sums(tab)[4] == "+£32,980.00"

  tab.click("A day later")
  expect sums(tab)[3..] == ["+£9,435.82", "+£154,587.38"]
  expect (blocks(tab, "explained"), blocks(tab, "reopened"), blocks(tab, "open")) == (6, 2, 3)
  expect rows(tab, "#holdings")[0].contains("BRCK · unsettled trade | Reopened")
  expect tab.texts(css(".milestones li")) == [
    "27 Nov 2026 Custodian's statement",
    "30 Nov 2026 Manager's statement. Both lists are carried to here.",
    "1 Dec 2026 2 trades were due to settle",
    "2 Dec 2026 1 trade is due to settle",
  ]

  tab.type("Review date", "2026-12-03")
  expect sums(tab)[4] == "+£97,187.38"
}

test "an expired explanation can't be accepted again without saying how the trade settled" {
  tab = open_tab("/")
  explain_november(tab)
  tab.type("Review date", "2026-12-10")
  expect tab.count(css("main > header button")) == 0
  tab.click("Brackley Foods")
  expect tab.is_visible("The timing explanation has expired, so this has reopened.")
  accept(tab, "trades")
  expect sheet_sums(tab)[2] == "+£92,700.00"
  accept(tab, "trades", "The bank's advice of 1 December.")
  expect tab.is_visible("Confirmed as settled") and sheet_sums(tab)[2] == "£0.00"
}

test "a review date before the lists isn't taken" {
  tab = open_tab("/")
  tab.type("Review date", "2026-11-01")
  tab.press("tab")
  tab.focus("A day later")
  expect tab.value("Review date") == "2026-11-30"
}

fn bought_on_29_october(settles: Str) -> BrowserTab {
  october("A,1000,10", "", trades: "T1,A,1000,29/10/2026,{settles}/2026")
}

test "a trade that settles 30 days after it's dealt is routine" {
  tab = bought_on_29_october("28/11")
  tab.click("Accept 1 routine explanation")
  expect sums(tab)[4] == "£0.00"
}

test "a trade that settles 31 days after it's dealt needs a reason, and still expires" {
  tab = bought_on_29_october("29/11")
  expect tab.count(css("main > header button")) == 0
  tab.click("A")
  accept(tab, "trades")
  expect sheet_sums(tab)[2] == "+£10,000.00"
  expect tab.is_visible(
    "It settles more than 30 days after it was dealt, so it needs a reason in writing."
  )
  accept(tab, "trades", "A new issue.")
  tab.click("Close")
  review_on(tab, "2026-11-29")
  expect sums(tab)[4] == "£0.00"
  review_on(tab, "2026-11-30")
  expect sums(tab)[4] == "+£10,000.00" and rows(tab, "#holdings")[0].contains("Reopened")
}
