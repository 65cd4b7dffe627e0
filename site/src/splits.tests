// What a split or a merger does and doesn't account for.
import test_tabs
import ./page_helpers { accept, explanations, load_list, october, sheet_sums }

with test_tabs

const two_for_one = "A,20/10/2026,2,1"

test "a split that the custodian hasn't booked is found behind a later purchase" {
  tab = october("A,2100,5", "A,1100,10", "T1,A,100,22/10/2026,26/10/2026", two_for_one)
  tab.click("A")
  expect explanations(tab) == [
    "Event not booked −£500.00",
    "Split of 2 for 1 on 20 Oct 2026 isn't on the custodian's list.",
  ]
  accept(tab, "events")
  expect sheet_sums(tab)[2] == "−£500.00"
  accept(tab, "events", "The bank is booking it.")
  expect sheet_sums(tab)[2] == "£0.00"

  tab.click("Close")
  load_list(tab, "custodian", "A,1099,10")
  tab.visit("/?holding=A")
  expect explanations(tab)[..2]
    == ["Missing +£10,010.00", "The custodian holds 1,001 fewer than the manager reports."]
}
