// What the trustees are told when a list has changed since shares were missing.
import test_tabs { BrowserTab, css, open_tab }
import ./page_helpers { accept, close_month, load_events, load_month, load_trades, october, sums }

with test_tabs

const filed_fund: Str = embed "saved_funds/missing-gilt.json"
const than = "than the recorded trades and events account for."

// October was closed with 400 of A missing, and the lists now agree.
fn november(rows: Str) -> BrowserTab {
  tab = october("A,1000,10", "A,600,10")
  close_month(tab)
  load_month(tab, rows, rows)
  tab
}

fn cleared(tab: BrowserTab) -> List<Text> { tab.texts(css("#cleared h4, #cleared p")) }

test "the trustees are told if the manager just drops missing shares, and that's filed" {
  tab = november("A,600,10")
  tab.click("Differences")
  expect sums(tab) == ["£6,100.00", "£6,100.00", "£0.00", "£0.00", "£0.00"]
  tab.click("Summary")
  told = ["A was +£4,000.00", "The manager's list has 400 fewer shares {than}"]
  expect cleared(tab) == told
  close_month(tab)
  load_trades(tab, "T1,A,-400,10/11/2026,12/11/2026")
  tab.visit("/summary/2026-11-30")
  expect cleared(tab) == told
}

test "if missing shares turn up, it's the custodian's list that has more, whatever was bought" {
  has_bought = each(false, true)
  tab = november(if has_bought { "A,1100,10" } else { "A,1000,10" })
  if has_bought { load_trades(tab, "T1,A,100,10/11/2026,12/11/2026") }
  tab.click("Summary")
  expect cleared(tab) == ["A was +£4,000.00", "The custodian's list has 400 more shares {than}"]
}

test "what's written off after a merger is given in the new company's shares" {
  tab = november("B,300,20")
  load_events(tab, "A,10/11/2026,1,2,B")
  tab.click("Summary")
  expect cleared(tab)[1..]
    == ["The manager's list has 200 fewer shares {than} That's in shares of B, after a merger."]
}

test "a fund that an earlier version saved is checked against the statements that it kept" {
  tab = open_tab("/")
  tab.store(:local, "fund", filed_fund)
  load_month(tab, "", "")
  tab.click("Summary")
  expect cleared(tab)[1..] == ["The manager's list has 1,000,000 fewer shares {than}"]
}

test "the trustees are told of a write-off even if the holding is still open, or had been accepted" {
  (is_accepted, manager, price, fewer) = each(
    (false, 600, "10.20", 400),
    (true, 600, "10", 400),
    (false, 700, "10.20", 300),
    (false, 1000, "10.20", 0),
  )
  tab = october("A,1000,10", "A,600,10")
  if is_accepted {
    tab.click("A")
    accept(tab, "missing", "Out on loan.")
    tab.click("Close")
  }

  close_month(tab)
  load_month(tab, "A,{manager},10", "A,600,{price}")
  tab.click("Summary")
  expect cleared(tab).is_empty()
  expect tab.texts(css("#drifts li"))
    == if fewer == 0 { [] } else { ["A The manager's list has {fewer} fewer shares {than}"] }
}
