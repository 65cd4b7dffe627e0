// Files and forms that would lose a holding, or make two into one.
import test_tabs { BrowserTab, css, open_tab }
import ./page_helpers { holdings, load_events, load_pairs, october, paste_rows, rows, start_fund }

with test_tabs

const statement = "Load the manager's statement"

// Pastes rows into a new fund, by one screen's button.
fn pasted(screen: Str, button: Str, text: Str) -> BrowserTab {
  tab = open_tab("/")
  start_fund(tab)
  tab.click(screen)
  tab.click(button)
  paste_rows(tab, text)
  tab
}

// What she's told is wrong, which leaves her nothing to load.
fn refusals(tab: BrowserTab) -> List<Text> {
  expect tab.count(css("form.load")) == 0
  tab.texts(css(".loader p.danger, .problems li"))
}

test "investments with no code are refused, and don't become one" {
  file = "ISIN,Name,Quantity,Price\n-,Cash,2000000,1\nn/a,Property fund,1000,500"
  expect refusals(pasted("Statements", statement, file))
    == ["Line 2: “Code” is empty.", "Line 3: “Code” is empty."]
}

test "a stand-in for a code matches nothing" {
  tab = pasted("Matches", "Load pairs", each("A,#N/A\nB,#N/A", "C,0\nD,0"))
  expect refusals(tab) == ["Line 1: “Other code” is empty.", "Line 2: “Other code” is empty."]
  tab.click("Close")
  tab.click("Enter a match")
  tab.type("Code", "A")
  tab.type("Other code", "-")
  tab.press_in("Other code", "enter")
  expect tab.is_visible("“Other code” is empty.")
}

test "an event with a dash for its new code is a split" {
  tab = open_tab("/")
  start_fund(tab)
  load_events(tab, "Q,10/11/2026,2,1,-")
  expect rows(tab, "#movements")[0].contains("| Q | Split of 2 for 1 |")
}

test "a fund that was saved with a stand-in for a code still opens, and the code can be taken out" {
  tab = october("GONE,1000,10", "C,600,10")
  load_pairs(tab, "GONE,C")
  tab.store(:local, "fund", (tab.stored(:local, "fund") else "").replace("GONE", "N/A"))
  tab.reload()
  tab.click("Take out N/A")
  expect holdings(tab)[..2] == ["N/A N/A · missing | +£10,000.00", "C C · missing | −£6,000.00"]
}

fn second_headings(line: Int) -> List<Text> {
  ["Line {line}: It's a second, different row of headings. Put all of the rows under one."]
}

test "a statement with a second, different row of headings is refused" {
  uk = "As at 31/10/2026\nCode,Quantity,Price\nA,1000,10"
  tab = pasted("Statements", statement, "{uk}\nCode,Quantity,Price,Currency,Rate\nC,100,50,USD,0.8")
  expect refusals(tab) == second_headings(4)
}

const trade_headings = "Ref,Code,Quantity,Dealt,Settles"
const t1 = "T1,A,100,27/10/2026,29/10/2026"
const t2 = "T2,A,50,27/10/2026,29/10/2026"

test "a file of trades with a second, different row of headings is refused" {
  file = "{trade_headings}\n{t1}\n{trade_headings},Amount\n{t2},500"
  expect refusals(pasted("Trades and events", "Load trades", file)) == second_headings(3)
}

test "repeated headings are left out, and she's told" {
  file = "Code,Quantity,Price\nA,1000,10\nCode,Quantity,Price\nB,500,10"
  tab = pasted("Statements", statement, file)
  expect tab.is_visible("Load 2 lines") and tab.is_visible("These come to £15,000.00.")
  expect tab.is_visible("Left out as repeated headings: line 3.")

  tab.click("Close")
  tab.click("Trades and events")
  tab.click("Load trades")
  paste_rows(tab, "{trade_headings}\n{t1}\n{trade_headings}\n{t2}")
  expect tab.is_visible("Add 2 trades") and tab.is_visible("Left out as repeated headings: line 3.")

  tab.click("Close")
  tab.click("Matches")
  tab.click("Load pairs")
  paste_rows(tab, "SEDOL,ISIN\nA,B\nSEDOL,ISIN\nC,D")
  expect tab.is_visible("Make 2 matches")
  expect tab.is_visible("Left out as repeated headings: line 3.")
}

test "quotation marks that take in another row are refused" {
  (file, line) = each(
    (`Code|Quantity|Price|Sector;A|1000|10|Banks;B|500|10|";C|700|10|"`, 3),
    (`Code|Name|Quantity|Price;A|"B shares|1000|10;B|Pipes 12"|500|10`, 2),
  )
  tab = pasted("Statements", statement, file.replace("|", "\t").replace(";", "\n"))
  expect refusals(tab) == [
    "Line {line}: A quotation mark here takes in what could be another row. Remove it, or write out what a ditto mark stands for.",
  ]
}

test "a title with a number, and a name that's quoted over two lines, still load" {
  file = "Account,12345\nCode,Name,Quantity,Price\nNA,\"National Bank,\nCanada\",1000,10"
  tab = pasted("Statements", statement, file)
  expect rows(tab, "#preview")
    == ["NA | National Bank, Canada | 1,000 | 10.00 GBP | 1 | £10,000.00"]
  expect tab.count(css(".loader .alert")) == 0
}

test "every subheading's line is named, but only the first few that are priced in pence" {
  sectors = List.filled_by(7, at => "Sector {at + 1}\nS{at + 1},100,250,250")
  tab = pasted("Statements", statement, "Code,Quantity,Price,Value\n{sectors.join("\n")}")
  expect tab.is_visible("Load 7 lines") and tab.is_visible("These come to £1,750.00.")
  expect tab.texts(css(".loader .alert")) == [
    "Left out as a heading or a total: lines 2, 4, 6, 8, 10, 12, 14.",
    "The price is read as in pence or per 100, to fit the value: lines 3, 5, 7, 9, 11 and 2 more.",
  ]
}

test "a file of events may repeat its headings in capitals" {
  file = "Code,Date,New,Old\nA,10/11/2026,2,1\nCODE,DATE,NEW,OLD\nB,11/11/2026,1,10"
  tab = pasted("Trades and events", "Load events", file)
  expect tab.is_visible("Add 2 events")
  expect tab.texts(css(".loader .alert")) == ["Left out as repeated headings: line 3."]
}

test "a pair whose code is ID isn't taken for headings" {
  tab = pasted("Matches", "Load pairs", "Manager,Custodian\nA,B\nID,C")
  expect tab.is_visible("Make 2 matches") and tab.count(css(".loader .alert")) == 0
}

test "a file of pairs whose headings come after a pair is refused" {
  expect refusals(pasted("Matches", "Load pairs", "A,B\nSEDOL,ISIN\nC,D"))
    == ["Line 2: It's a row of headings, which has to come before the pairs."]
}
