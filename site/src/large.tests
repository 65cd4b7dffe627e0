import test_tabs { BrowserTab, css, open_tab }
import ./page_helpers { start_fund, sums }

with test_tabs

const size = 1_000

fn load(tab: BrowserTab, button: Str, headings: Str, row: fn(Int) -> Text) {
  tab.click(button)
  tab.add_file("list.csv", "text/csv", "{headings}\n{List.filled_by(size, row).join("\n")}")
  tab.drop_files(css(".drop-zone p"), ["list.csv"])
  tab.click(css("form.load button"))
}

// Each holding has 10 unsettled shares at £5, and a penny's difference in price on 1,010 shares.
test "a fund with a thousand holdings and as many trades is reconciled" {
  set_time_limit(5m)
  tab = open_tab("/")
  start_fund(tab)
  columns = "Date,Code,Quantity,Price"
  load(tab, "Load the manager's statement", columns, n => "30/11/2026,S{n},1010,5.01")
  load(tab, "Load the custodian's statement", columns, n => "30/11/2026,S{n},1000,5")
  tab.click("Trades and events")
  load(
    tab,
    "Load trades",
    "Ref,Code,Quantity,Dealt,Settles",
    n => "R{n},S{n},10,30/11/2026,2/12/2026",
  )
  tab.click("Differences")
  tab.type("Review date", "2026-11-30")
  tab.click("Accept 2,000 routine explanations")
  expect sums(tab) == ["£5,060,100.00", "£5,000,000.00", "+£60,100.00", "+£60,100.00", "£0.00"]
  expect tab.count(css("#cause-trades .block")) == 6 and tab.is_visible("995 others, +£49,750.00")

  // They're all still explained after the day that they were first due.
  tab.click("Trades and events")
  load(
    tab,
    "Load trades",
    "Ref,Code,Quantity,Dealt,Settles",
    n => "R{n},S{n},10,30/11/2026,4/12/2026",
  )
  tab.click("Differences")
  tab.type("Review date", "2026-12-04")
  expect sums(tab)[3..] == ["+£60,100.00", "£0.00"]
}

test "a thousand SEDOLs are matched with their ISINs at once" {
  set_time_limit(5m)
  tab = open_tab("/")
  start_fund(tab)
  columns = "Date,Code,Quantity,Price"
  load(tab, "Load the manager's statement", columns, n => "30/11/2026,{n + 1},1000,5")
  load(
    tab,
    "Load the custodian's statement",
    columns,
    n => "30/11/2026,GB{(n + 1).zero_pad(9)}1,1000,5",
  )
  tab.click("Differences")
  tab.click("Accept 1,000 matches by code")
  expect tab.is_visible("Agreed: 1,000 of 1,000 holdings. Explained: 0. Open: 0.")
}
