// The trustees' summary with its print styles. A test can't divide it into sheets.
import test_tabs { BrowserTab, css, open_tab }
import ./page_helpers { load_month, load_rows, start_fund }

with test_tabs

// This is A4, less a browser's usual margins.
const paper_width = 718

fn print(tab: BrowserTab) {
  tab.resize(paper_width, 1_000)
  tab.set_printing(true)
}

test "the summary is all that's printed, and none of it is left out" {
  set_time_limit(120s)
  tab = open_tab("/summary")
  tab.click("Close the month")
  tab.click("Close and carry forward")
  tab.click("Load the example's December")
  tab.click("Accept 3 routine explanations")
  for address in ["/summary", "/summary/2026-11-30"] {
    tab.visit(address)
    on_screen = tab.texts(css(".report"))
    expect on_screen.size == 1 and tab.texts(css("body")) != on_screen
    print(tab)
    expect tab.texts(css("body")) == on_screen
    tab.set_printing(false)
  }
}

test "a warning that the fund isn't saved doesn't go to the trustees" {
  set_time_limit(120s)
  tab = open_tab("/")
  tab.set_storage_full(true)
  tab.click("Accept 7 routine explanations")
  tab.click("Summary")
  expect tab.is_visible("Save a backup now")
  print(tab)
  expect tab.texts(css("body")) == tab.texts(css(".report"))
}

test "long names and notes and the largest figures fit across the paper" {
  set_time_limit(120s)
  tab = open_tab("/")
  long_word = "W".repeat(120)
  start_fund(tab, name: long_word)
  for (party, quantity) in [("manager", 999_999_999), ("custodian", -999_999_999)] {
    list = "As at 30/11/2026\nCode,Name,Quantity,Price\nA,{long_word},{quantity},999.99"
    load_rows(tab, "Load the {party}'s statement", list)
  }

  tab.visit("/?holding=A")
  tab.type("What's being done", long_word)
  tab.click("Close")
  tab.click("Summary")
  print(tab)
  expect tab.texts(css(".follow-up")) == [long_word]
  expect tab.texts(css("#open h4 span")) == ["+£1,999,979,998,000.02"]
  expect not tab.overflows_horizontally(css("html, .report, .report li, .report th, .report td"))

  // Each row of figures stays on one line, and doesn't take the layout for a phone.
  cells = tab.bounding_boxes(css("#totals .total > *"))
  expect cells.size == 4 and cells.all(cell => cell.y == cells[0].y)
}

test "a short fund name has a line of its own, above the title" {
  set_time_limit(120s)
  tab = open_tab("/")
  start_fund(tab, name: "Ace")
  load_month(tab, "", "", on: "31/10")
  tab.click("Summary")
  if each(false, true) { print(tab) } else { tab.resize(1_280, 900) }
  [name, title, ..] = tab.bounding_boxes(css(".report > header > *")) else panic("it has both")
  expect name.y + name.height <= title.y
}
