// A reason that has been typed, and not yet accepted.
import test_tabs { css }
import ./page_helpers { october, sheet_sums }

with test_tabs

test "a reason is still there when the holding is opened again, and explains nothing" {
  tab = october("A,1000,10", "A,600,10")
  tab.click("A")
  tab.type("Reason", "On loan")
  tab.click("Close")
  tab.click("A")
  expect tab.value("Reason") == "On loan" and sheet_sums(tab)[2] == "+£4,000.00"
  tab.click("Accept")
  expect tab.texts(css("blockquote")) == ["On loan"] and sheet_sums(tab)[2] == "£0.00"
  tab.click("Withdraw")
  expect tab.value("Reason") == ""
}
