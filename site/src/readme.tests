// The example in README.md, as it's written there.
import test_tabs { open_tab }
import ./page_helpers { holdings, load_rows, reported, review_on, start_fund, sums }

with test_tabs

const readme: Str = embed "../../README.md"

test "the example in README.md gives the figures that it shows" {
  [_, manager, _, custodian, _, trade, _] =
    readme.split_text("```\n").list() else panic("it has three things to paste")
  tab = open_tab("/")
  start_fund(tab)
  load_rows(tab, "Load the manager's statement", manager)
  load_rows(tab, "Load the custodian's statement", custodian)
  tab.click("Trades and events")
  load_rows(tab, "Load trades", trade)
  review_on(tab, "2026-10-31")
  expect sums(tab)[..3] == ["£22,525.00", "£21,250.00", "+£1,275.00"]
  expect holdings(tab) == [
    "Acme A · unsettled trade | +£1,000.00",
    "Crane C · missing | +£250.00",
    "Bolt B · price | +£25.00",
  ]
  tab.click("Accept 2 routine explanations")
  expect sums(tab)[3..] == ["+£1,025.00", "+£250.00"]
  review_on(tab, "2026-11-04")
  expect sums(tab)[4] == "+£1,250.00" and reported(tab, "open")[1].starts_with("Reopened.")
}
