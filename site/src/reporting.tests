import csv
import test_tabs { BrowserTab, css, open_tab }
import ./page_helpers { accept, explain_november, rows }

with test_tabs

// Everything is accepted but Fenwick and Netherby.
fn reviewed() -> BrowserTab {
  tab = open_tab("/?holding=HART")
  accept(tab, "prices", "The bank's price is a month old.")
  tab.visit("/?holding=FENW")
  tab.type("What's being done", "=Asked the bank.")
  tab.click("Close")
  explain_november(tab)
  tab.click("Summary")
  tab
}

test "the summary's figures lead from the two statements to what's unexplained" {
  tab = reviewed()
  expect tab.texts(css(".conclusion")) == [
    "The manager's total is £164,023.20 above the custodian's. Of 17 holdings, 2 have a difference that isn't explained, worth £31,150.00 in all, or £11,230.00 when those that go opposite ways are set off.",
  ]
  expect rows(tab, "#totals") == [
    "Manager, 30 Nov 2026 | £8,509,683.71 | – | £8,509,683.71",
    "Custodian, 27 Nov 2026 | £8,282,210.51 | +£63,450.00 | £8,345,660.51",
    "Difference | +£227,473.20 | −£63,450.00 | +£164,023.20",
  ]
  expect rows(tab, "#kinds") == [
    "Unsettled trades | +£64,207.38 | – | +£64,207.38",
    "Splits and mergers | +£56,400.00 | – | +£56,400.00",
    "Prices | +£23,791.26 | – | +£23,791.26",
    "Exchange rates | +£3,632.06 | – | +£3,632.06",
    "Accruals and rounding | +£4,762.50 | – | +£4,762.50",
    "Missing holdings | – | +£11,230.00 | +£11,230.00",
    "In all | +£152,793.20 | +£11,230.00 | +£164,023.20",
  ]
}

test "the summary lists each difference with her words about it" {
  tab = reviewed()
  expect tab.texts(css("#open li")) == [
    "Fenwick Stores +£21,190.00 The custodian holds 6,500 fewer than the manager reports. =Asked the bank.",
    "Netherby Brewery −£9,960.00 The custodian holds 2,400 more than the manager reports.",
  ]
  expect tab.count(css("#explained li")) == 7
  expect tab.is_visible(
    "The manager's price is 2.148 GBP, and the custodian's is 2.061 GBP. The bank's price is a month old."
  )
}

test "a holding that's partly explained is in both lists, with that part's amount" {
  tab = open_tab("/?holding=ELSW")
  accept(tab, "trades")
  tab.visit("/summary")
  expect tab.texts(css("#explained h4")) == ["Elsworth Software +£28,907.38"]
  expect tab.texts(css("#open h4")).has("Elsworth Software +£4,249.08")
}

test "the download has a row for each part, and no note can run as a formula" {
  tab = reviewed()
  tab.click("Download CSV")
  lines = csv.rows(tab.downloads()[0].text(), ',').map(cells => cells.join("|"))
  expect lines.size == 12
  expect lines[6]
    == "FENW|Fenwick Stores|Missing|6500.0000|21190.00|open|2026-11-30|The custodian holds 6,500 fewer than the manager reports.|'=Asked the bank."
  expect lines[9].starts_with(
    "INGL|Ingleby Mining|Unsettled trade|-10000.0000|-57400.00|explained||"
  )
}
