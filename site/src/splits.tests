// What a split or a merger does and doesn't account for.
import test_tabs { BrowserTab, css }
import ./page_helpers { accept, explanations, load_list, october, rows, sheet_sums }

with test_tabs

const two_for_one = "A,20/10/2026,2,1"

test "a split that the custodian hasn't booked is found behind a later purchase" {
  tab = october("A,2100,5", "A,1100,10", "T1,A,100,22/10/2026,26/10/2026", two_for_one)
  tab.click("A")
  expect explanations(tab) == [
    "Event not booked −£500.00",
    "Split of 2 for 1 on 20 Oct 2026 isn't on the custodian's list.",
  ]
  accept(tab, "events")
  expect sheet_sums(tab)[2] == "−£500.00"
  accept(tab, "events", "The bank is booking it.")
  expect sheet_sums(tab)[2] == "£0.00"

  tab.click("Close")
  load_list(tab, "custodian", "A,1099,10")
  tab.visit("/?holding=A")
  expect explanations(tab)[..2]
    == ["Missing +£10,010.00", "The custodian holds 1,001 fewer than the manager reports."]
}

// The custodian has 1,000 at £10 on 28 October, and they're consolidated the next day.
fn consolidated(manager: Int, trades: Str = "") -> BrowserTab {
  tab = october("A,{manager},30", "", trades, events: "A,29/10/2026,1,3")
  load_list(tab, "custodian", "A,1000,10", on: "28/10")
  tab.visit("/?holding=A")
  tab
}

test "a fraction of a share that was paid in cash is routine, and counts with the splits" {
  tab = consolidated(333)
  expect explanations(tab) == [
    "Fraction of a share −£10.00",
    "The custodian holds 0.3333 of a share more than the manager reports, after a split or merger.",
  ]
  tab.click("Close")
  expect rows(tab, "#holdings")[0].starts_with("A A · fraction of a share | Open")
  tab.click("Accept 1 routine explanation")
  tab.click("Summary")
  expect rows(tab, "#kinds")[0] == "Splits and mergers | −£10.00 | – | −£10.00"
  tab.click("Download CSV")
  expect tab.downloads()[0].text().contains(`"Fraction of a share","-0.3333","-10.00","explained"`)
}

test "rounding each trade across a consolidation leaves nothing missing" {
  tab = consolidated(400, "T1,A,100,28/10/2026,30/10/2026\nT2,A,100,28/10/2026,30/10/2026")
  expect tab.texts(css(".explanation h3")) == ["Fraction of a share £0.00"]
  tab.click("Close")
  tab.click("Accept 1 routine explanation")
  expect tab.is_visible("Agreed: 1 of 2 holdings. Explained: 1. Open: 0.")
}

test "more than a share is missing after a consolidation, fraction and all" {
  expect explanations(consolidated(332))
    == ["Missing −£40.00", "The custodian holds 1.3333 more than the manager reports."]
}

test "half a share is missing if there has been no event" {
  tab = october("A,100.5,10", "A,100,10")
  tab.click("A")
  expect explanations(tab)
    == ["Missing +£5.00", "The custodian holds 0.5 fewer than the manager reports."]
}
