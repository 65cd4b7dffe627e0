// Files and forms that would lose a holding, or make two into one.
import test_tabs { BrowserTab, css, open_tab }
import ./page_helpers { holdings, load_events, load_pairs, october, paste_rows, rows, start_fund }

with test_tabs

const statement = "Load the manager's statement"

// Pastes rows into a new fund, by one screen's button.
fn pasted(screen: Str, button: Str, text: Str) -> BrowserTab {
  tab = open_tab("/")
  start_fund(tab)
  tab.click(screen)
  tab.click(button)
  paste_rows(tab, text)
  tab
}

// What she's told is wrong, which leaves her nothing to load.
fn refusals(tab: BrowserTab) -> List<Text> {
  expect tab.count(css("form.load")) == 0
  tab.texts(css(".loader p.danger, .problems li"))
}

test "investments with no code are refused, and don't become one" {
  file = "ISIN,Name,Quantity,Price\n-,Cash,2000000,1\nn/a,Property fund,1000,500"
  expect refusals(pasted("Statements", statement, file))
    == ["Line 2: “Code” is empty.", "Line 3: “Code” is empty."]
}

test "a stand-in for a code matches nothing" {
  tab = pasted("Matches", "Load pairs", each("A,#N/A\nB,#N/A", "C,0\nD,0"))
  expect refusals(tab) == ["Line 1: “Other code” is empty.", "Line 2: “Other code” is empty."]
  tab.click("Close")
  tab.click("Enter a match")
  tab.type("Code", "A")
  tab.type("Other code", "-")
  tab.press_in("Other code", "enter")
  expect tab.is_visible("“Other code” is empty.")
}

test "an event with a dash for its new code is a split" {
  tab = open_tab("/")
  start_fund(tab)
  load_events(tab, "Q,10/11/2026,2,1,-")
  expect rows(tab, "#movements")[0].contains("| Q | Split of 2 for 1 |")
}

test "a fund that was saved with such a code still opens, and the code can be taken out" {
  tab = october("GONE,1000,10", "C,600,10")
  load_pairs(tab, "GONE,C")
  tab.store(:local, "fund", (tab.stored(:local, "fund") else "").replace("GONE", "N/A"))
  tab.reload()
  tab.click("Take out N/A")
  expect holdings(tab)[..2] == ["N/A N/A · missing | +£10,000.00", "C C · missing | −£6,000.00"]
}
