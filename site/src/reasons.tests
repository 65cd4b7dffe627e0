// A reason that has been typed, and not yet accepted.
import test_tabs { css }
import ./page_helpers { load_list, october, sheet_sums, sums }

with test_tabs

test "a reason is still there when the holding is opened again, and explains nothing" {
  tab = october("A,1000,10", "A,600,10")
  tab.click("A")
  tab.type("Reason", "On loan")
  tab.click("Close")
  tab.click("A")
  expect tab.value("Reason") == "On loan" and sheet_sums(tab)[2] == "+£4,000.00"
  tab.click("Accept")
  expect tab.texts(css("blockquote")) == ["On loan"] and sheet_sums(tab)[2] == "£0.00"
  tab.click("Withdraw")
  expect tab.value("Reason") == ""
}

type Meanwhile =
  | nothing
  | open_another
  | accept_routine
  | load_the_same
  | change_price
  | change_quantity
  | change_and_undo
  | reload

// A and B each have 400 missing at £10, and A has a difference in price too.
test "whatever she does meanwhile, each reason stays with its own part until that changes" {
  set_time_limit(120s)
  tab = october("A,1000,10.01\nB,1000,10", "A,600,10\nB,600,10")
  tab.click("A")
  tab.type(css(".kind-missing input"), "On loan")
  tab.type(css(".kind-prices input"), "Bid and mid")
  tab.press("escape")
  meanwhile = each(Meanwhile.all)
  match meanwhile {
    :nothing => {}
    :open_another => {
      tab.click("B")
      expect tab.value("Reason") == ""
      tab.type("Reason", "In transit")
      tab.click("Close")
    }
    :accept_routine => tab.click("Accept 1 routine explanation")
    :load_the_same => load_list(tab, "custodian", "A,600,10\nB,600,10")
    :change_price => load_list(tab, "manager", "A,1000,10.02\nB,1000,10")
    :change_quantity | :change_and_undo => load_list(tab, "custodian", "A,500,10\nB,600,10")
    :reload => tab.reload()
  }

  if meanwhile == :change_and_undo { tab.click("Undo") }
  tab.click("Differences")
  expect sums(tab)[3] == if meanwhile == :accept_routine { "+£10.00" } else { "£0.00" }
  tab.click("A")
  is_gone = meanwhile is :change_quantity | :change_and_undo | :reload
  expect tab.value(css(".kind-missing input")) == if is_gone { "" } else { "On loan" }
  if meanwhile == :accept_routine { return }
  expect tab.value(css(".kind-prices input"))
    == if meanwhile is :change_price | :reload { "" } else { "Bid and mid" }
}
