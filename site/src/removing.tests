// Making room by removing the oldest closed month.
import test_tabs { BrowserTab, css, open_tab }
import ./page_helpers { close_month, load_month, load_trades, start_fund }

with test_tabs

const july = "/summary/2026-07-31"

// Closing forgets the purchase, so it's loaded again if it has gone.
fn load_with_july_purchase(tab: BrowserTab, on: Str, custodian: Int, others: Str = "") {
  load_month(tab, "A,1100,10\n{others}", "A,{custodian},10", on: on)
  tab.click("Trades and events")
  if tab.is_visible("Purchase of 100 (T1)") { return }
  load_trades(tab, "T1,A,100,13/07/2026,15/07/2026")
}

// July showed a purchase on both lists, and as many shares have been missing since August. `others`
// are more rows for the manager's list.
fn three_closed(others: Str = "") -> BrowserTab {
  tab = open_tab("/")
  start_fund(tab)
  for (on, custodian) in [("31/07", 1_100), ("31/08", 1_000), ("30/09", 1_000)] {
    load_with_july_purchase(tab, on, custodian, others)
    close_month(tab)
  }

  tab.visit(july)
  tab
}

fn months(tab: BrowserTab) -> List<Text> { tab.texts(css(".months a"))[1..] }

fn removable(tab: BrowserTab) -> List<Text> {
  months(tab).filter(month => {
    tab.click(month)
    tab.is_visible("Remove the month")
  })
}

test "only the oldest month can be removed, and a later one is then just as if it had been kept" {
  set_time_limit(120s)
  tab = three_closed()
  expect removable(tab) == ["31 Jul 2026"]
  tab.click("Remove the month")
  tab.click("Remove it")
  expect tab.address() == "/summary/2026-08-31"
  tab.reload()
  expect months(tab) == ["30 Sept 2026", "31 Aug 2026"] and removable(tab).is_empty()
  load_with_july_purchase(tab, "31/10", 1_000)
  tab.click("Summary")
  expect tab.texts(css("#open li")) == [
    "A +£1,000.00 The custodian holds 100 fewer than the manager reports. Open since 31 August 2026.",
  ]
}

test "removing a month asks first and offers a backup, and Undo brings the month back" {
  set_time_limit(120s)
  tab = three_closed()
  (filed, saved) = (tab.texts(css(".report")), tab.stored(:local, "fund"))
  tab.click("Remove the month")
  tab.click("Cancel")
  expect months(tab).size == 3
  tab.click("Remove the month")
  tab.click("Save a backup first")
  expect tab.downloads()[0].text() == saved
  tab.click("Remove it")
  expect months(tab).size == 2
  tab.click("Undo")
  tab.visit(july)
  expect tab.texts(css(".report")) == filed and tab.stored(:local, "fund") == saved
}

test "two tabs that remove the same month remove it once" {
  set_time_limit(120s)
  first = three_closed()
  load_with_july_purchase(first, "31/10", 1_000)
  close_month(first)
  first.visit(july)
  second = open_tab(july)
  for tab in [first, second] { tab.click("Remove the month") }
  first.click("Remove it")
  expect not second.is_visible("Remove it")
  expect months(second) == ["31 Oct 2026", "30 Sept 2026", "31 Aug 2026"]
}

// Chromium keeps this many characters of a site's keys and values.
const quota = 5 * 1_024 * 1_024

// `set_storage_full` refuses even a save that's smaller, which no browser does, so this fills
// Chromium's own store.
test "removing a month when the store is full makes room for work that couldn't be saved" {
  set_time_limit(3m)
  tab = three_closed(others: List.filled_by(10, number => "S{number},1,1").join("\n"))
  _ = tab.bounding_box(css(".report"))
  used = tab.stored_keys(:local).sum(key => key.size + (tab.stored(:local, key) else "").size)

  // The page's runtime takes a little room of its own, and the new name needs more than is left.
  tab.store(:local, "filler", "x".repeat(quota - used - 500))
  name = "Bakers ".repeat(100) + "Scheme"
  tab.click("Fund")
  tab.click("Settings")
  tab.type("Name of the fund", name)
  tab.click("Save")
  expect tab.is_visible("Save a backup now")
  tab.click("Remove the month")
  tab.click("Remove it")
  expect not tab.is_visible("Save a backup now")
  tab.reload()
  expect months(tab).size == 2 and tab.texts(css(".brand")) == [name]
  expect tab.stored_keys(:local).sorted() == ["filler", "fund"]
}
