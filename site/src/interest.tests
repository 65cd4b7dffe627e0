// What a stated value has beyond quantity × price × rate goes with the shares.
import test_tabs { BrowserTab, css, open_tab }
import ./page_helpers { load_rows, october, rows, sums }

with test_tabs

// This fund's October was filed with a missing gilt's interest as an explained accrual.
const filed_fund: Str = embed "saved_funds/missing-gilt.json"

fn gilt(quantity: Int, value: Int) -> Text { "G,{quantity},99,,GBP,1,{value}" }

const dollar_shares = "U,10000,184.10,,USD,0.7851,1445430"

fn trade(code: Str, quantity: Int, dealt: Str, settles: Str) -> Text {
  "T1,{code},{quantity},{dealt}/2026,{settles}/2026"
}

fn expect_agreed_at(tab: BrowserTab, total: Str) {
  expect sums(tab) == [total, total, "£0.00", "£0.00", "£0.00"]
  expect tab.is_visible("Agreed: 2 of 2 holdings. Explained: 0. Open: 0.")
}

fn parts(tab: BrowserTab, code: Str) -> List<Text> {
  tab.click(code)
  found = tab.texts(css(".explanation h3"))
  tab.click("Close")
  found
}

test "a gilt that has been sold in full is worth nothing" {
  sale = trade("G", -1_000_000, "27/10", "29/10")
  tab = october("", gilt(1_000_000, 1_005_000), sale, custodian_on: "28/10")
  expect_agreed_at(tab, "£100.00")
  tab.click("Summary")
  expect rows(tab, "#totals")[1]
    == "Custodian, 28 Oct 2026 | £1,005,100.00 | −£1,005,000.00 | £100.00"
}

test "selling part of a gilt takes that part of its interest" {
  sale = trade("G", -900_000, "27/10", "29/10")
  tab = october(gilt(100_000, 100_500), gilt(1_000_000, 1_005_000), sale, custodian_on: "28/10")
  expect_agreed_at(tab, "£100,600.00")
}

test "a list that borrows a gilt's price borrows its interest too" {
  purchase = trade("G", 1_000_000, "27/10", "29/10")
  tab = october(gilt(1_000_000, 1_005_000), "", purchase, custodian_on: "28/10")
  expect_agreed_at(tab, "£1,005,100.00")
}

test "foreign shares that have been sold leave nothing of their rounded rate behind" {
  tab = october("", dollar_shares, trade("U", -10_000, "27/10", "29/10"), custodian_on: "28/10")
  expect_agreed_at(tab, "£100.00")
}

test "an unsettled sale of a gilt is one part, with its interest" {
  row = gilt(1_000_000, 1_005_000)
  tab = october(row, row, trade("G", -1_000_000, "30/10", "2/11"), manager_on: "28/10")
  expect sums(tab)[0] == "£100.00"
  expect parts(tab, "G") == ["Unsettled trade −£1,005,000.00"]
}

test "a gilt that has gone before its sale settles is missing, though neither list has it" {
  tab = october("", "")
  tab.click("Trades and events")
  sale = "Ref,Code,Quantity,Amount,Dealt,Settles\nT1,G,-1000,994,30/10/2026,2/11/2026"
  load_rows(tab, "Load trades", sale)
  tab.click("Differences")
  expect parts(tab, "G") == ["Unsettled trade −£994.00", "Missing +£994.00"]
  tab.click("Accept 1 routine explanation")
  tab.click("Summary")
  expect tab.texts(css("#open li")) == [
    "G +£994.00 The custodian holds 1,000 fewer than the manager reports, once unsettled trades are allowed for.",
  ]
}

test "all of a missing gilt is missing, and none of it is routine" {
  tab = october(gilt(1_000_000, 994_000), "")
  expect parts(tab, "G") == ["Missing +£994,000.00"]
  expect tab.count(css("main > header button")) == 0
  expect rows(tab, "#holdings")[0]
    == "G G · missing | Open | +£990,000.00 | – | – | +£4,000.00 | +£994,000.00 | +£994,000.00"
  tab.click("Summary")
  expect rows(tab, "#kinds")[0] == "Missing holdings | – | +£994,000.00 | +£994,000.00"
}

test "a trade's interest expires with it, and only the accrual on the rest stays explained" {
  sale = trade("G", -500_000, "30/10", "2/11")
  tab = october(gilt(500_000, 502_600), gilt(1_000_000, 1_005_000), sale)
  expect parts(tab, "G") == ["Unsettled trade −£502,500.00", "Accrual or rounding +£100.00"]
  tab.click("Accept 2 routine explanations")
  tab.type("Review date", "2026-11-03")
  expect sums(tab)[3..] == ["+£100.00", "−£502,500.00"] and tab.is_visible("Reopened")
}

test "an unsettled sale of foreign shares takes the rounding of their rate with it" {
  tab = october("", dollar_shares, trade("U", -10_000, "30/10", "2/11"))
  expect parts(tab, "U") == ["Unsettled trade −£1,445,430.00"]
  tab.click("Accept 1 routine explanation")
  expect sums(tab)[4] == "£0.00"
}

test "a split that isn't booked leaves the interest as it is" {
  tab = october("A,2000,5,,GBP,1,10030", "A,1000,10,,GBP,1,10030", events: "A,20/10/2026,2,1")
  expect parts(tab, "A") == ["Event not booked £0.00"]
  tab.click("A")
  expect tab.is_visible("Split of 2 for 1 on 20 Oct 2026 isn't on the custodian's list.")
}

test "a month stays as it was filed, and is worked out afresh only if it's reopened" {
  tab = open_tab("/")
  tab.store(:local, "fund", filed_fund)
  tab.visit("/summary/2026-10-31")
  expect rows(tab, "#kinds") == [
    "Accruals and rounding | +£4,000.00 | – | +£4,000.00",
    "Missing holdings | – | +£990,000.00 | +£990,000.00",
    "In all | +£4,000.00 | +£990,000.00 | +£994,000.00",
  ]
  tab.click("Reopen the month")
  expect rows(tab, "#kinds") == [
    "Missing holdings | – | +£994,000.00 | +£994,000.00",
    "In all | – | +£994,000.00 | +£994,000.00",
  ]
}
