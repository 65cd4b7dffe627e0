// The matches that the differences suggest.
import test_tabs { BrowserTab, css }
import ./page_helpers {
  close_month, explanations, holdings, load_month, match_news, october, rows, sums,
}

with test_tabs

const isins = "GB0002634946,12000,13.10\nGB0007980591,49000,4.02"

fn sedols(first: Str = "0263494") -> Text { "{first},12000,13.10\n0798059,50000,4.02" }

fn suggested(tab: BrowserTab) -> List<Text> {
  if tab.count(css("#suggested")) == 0 { [] } else { rows(tab, "#suggested") }
}

test "one button matches SEDOLs with their ISINs, and leaves just the real shortfall" {
  first = each("0263494", "263494")
  tab = october(sedols(first), isins)
  expect tab.is_visible("Agreed: 1 of 5 holdings. Explained: 0. Open: 4.")
  expect suggested(tab).size == 2 and sums(tab)[..2] == ["£358,300.00", "£354,280.00"]
  tab.click("Accept 2 matches by code")
  expect suggested(tab).is_empty() and sums(tab)[..2] == ["£358,300.00", "£354,280.00"]
  short = "0798059 0798059 · missing | +£4,020.00"
  expect holdings(tab) == [short, "X X | –", "{first} {first} | –"]
  tab.type(css("input[type=search]"), "GB0007980591")
  expect holdings(tab) == [short]
  tab.click("0798059")
  expect explanations(tab)[1] == "The custodian holds 1,000 fewer than the manager reports."
  tab.click("Close")
  counted: List<Text> = ["2 new matches fit by code, as a SEDOL fits its ISIN."]
  expect match_news(tab) == counted
  close_month(tab)
  load_month(tab, sedols(first), isins)
  expect holdings(tab).size == 3 and suggested(tab).is_empty() and match_news(tab).is_empty()
  tab.click("31 Oct 2026")
  expect tab.texts(css("#matched li")) == counted
}

test "accepting the matches by code passes over a code that fits two ISINs" {
  tab = october(sedols(), "{isins}\nCH0002634944,5,1")
  tab.click("Accept 1 match by code")
  expect suggested(tab) == [
    "0263494 Manager: 12,000, worth £157,200.00 | GB0002634946 Custodian: 12,000, worth £157,200.00 | By likeness | Match",
  ]
}

test "holdings with one name are suggested, and accepted singly" {
  tab = october("M,1000,10,Acme plc.", "C,600,10,ACME PLC")
  expect tab.count(css(".suggested header button")) == 0
  tab.click("Match M with C")
  expect holdings(tab)[0] == "Acme plc. M · missing | +£4,000.00"
  expect match_news(tab) == ["M (Acme plc.) was matched with C (ACME PLC)."]
}

test "a match without names needs the same quantity, a value within the tolerance and no rival" {
  (custodian, count) =
    each(("C,600,10", 0), ("C,1000,10.05", 1), ("C,1000,10.06", 0), ("C,1000,10.05\nD,1000,10", 0))
  expect suggested(october("M,1000,10", custodian)).size == count
}

test "a suggestion is refused if its events would clash" {
  tab = october("07,10,1", "7,10,1", events: "07,29/10/2026,2,1,\n7,29/10/2026,3,1,")
  tab.click("Accept 1 match by code")
  expect tab.has_text(css(".suggested .alert"), "7: Split of 3 for 1") and suggested(tab).size == 1
}
