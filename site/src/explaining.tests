import test_tabs { css, open_tab, wait }
import ./page_helpers { accept, rows, sheet_sums, sums }

with test_tabs

test "a holding shows its parts, and both lists' figures" {
  tab = open_tab("/")
  tab.click("Elsworth Software")
  expect tab.texts(css(".explanation h3"))
    == ["Unsettled trade +£28,907.38", "Price +£2,041.26", "Exchange rate +£2,207.82"]
  expect tab.is_visible(
    "Purchase of 200 (T-2044) was dealt on 30 Nov 2026, and settles on 1 Dec 2026."
  )
  expect tab.is_visible("The manager converts USD at 0.7874, and the custodian at 0.7851.")
  expect rows(tab, "#side-by-side") == [
    "Quantity | 5,200 | 5,000 | +£28,907.38",
    "Price | 184.60 USD | 184.10 USD | +£2,041.26",
    "Exchange rate | 0.7874 | 0.7851 | +£2,207.82",
    "Value | £755,841.01 | £722,684.55 | +£33,156.46",
  ]
}

test "a holding that agrees shows how it was carried there" {
  tab = open_tab("/?holding=KEST")
  expect tab.is_visible("The two lists agree about this holding at 30 November 2026.")
  expect tab.texts(css("#trail-manager li")) == ["30 Nov 2026 Manager's statement 35,000"]
  expect tab.texts(css("#trail-custodian li")) == [
    "27 Nov 2026 Custodian's statement 25,000",
    "30 Nov 2026 Merger of JURA into KEST, 1 for 4 35,000",
  ]
}

test "accepting a part moves just its amount, and withdrawing moves it back" {
  tab = open_tab("/?holding=ELSW")
  accept(tab, "trades")
  expect tab.is_visible("Accepted until 1 Dec 2026")
  expect sheet_sums(tab) == ["+£33,156.46", "+£28,907.38", "+£4,249.08"]
  tab.click("Withdraw")
  expect sheet_sums(tab) == ["+£33,156.46", "£0.00", "+£33,156.46"]
}

test "missing shares and a large difference in price need a reason" {
  tab = open_tab("/?holding=FENW")
  expect tab.is_visible("The custodian holds 6,500 fewer than the manager reports.")
  accept(tab, "missing", " ")
  expect tab.is_visible("No trade or event accounts for this, so it needs a reason in writing.")
  accept(tab, "missing", "Out on loan.")
  expect sheet_sums(tab) == ["+£21,190.00", "+£21,190.00", "£0.00"]
  tab.click("Close")
  tab.click("Hartley Property Trust")
  accept(tab, "prices")
  expect tab.is_visible(
    "This is more than 0.50% of the holding's value, so it needs a reason in writing."
  )
}

test "the routine explanations are accepted together, and undone together" {
  tab = open_tab("/")
  expect tab.is_disabled("Undo")
  tab.click("Accept 7 routine explanations")
  expect sums(tab)[2..] == ["+£164,023.20", "+£74,643.20", "+£89,380.00"]
  expect tab.is_visible("Agreed: 6 of 19 holdings. Explained: 5. Open: 8.")
  tab.click("Undo")
  expect sums(tab)[3] == "£0.00" and tab.is_disabled("Undo")
}

test "a note is kept even if the sheet is closed at once, and is one step to undo" {
  tab = open_tab("/?holding=FENW")
  tab.type("What's being done", "Asked")
  wait(1s)
  tab.type("What's being done", "Asked the bank.")
  tab.press("escape")
  wait(1s)
  expect open_tab("/?holding=FENW").value("What's being done") == "Asked the bank."
  tab.click("Undo")
  tab.click("Fenwick Stores")
  expect tab.value("What's being done") == ""
}

test "a note is kept even if the page is reloaded at once" {
  tab = open_tab("/?holding=FENW")
  tab.type("What's being done", "Asked the bank.")
  tab.reload()
  expect tab.value("What's being done") == "Asked the bank."
}

test "a note that's written in another tab shows here, so that it isn't written over unseen" {
  (first, second) = (open_tab("/?holding=FENW"), open_tab("/?holding=FENW"))
  first.type("What's being done", "Asked the bank.")
  wait(1s)
  expect second.value("What's being done") == "Asked the bank."
}

type Leaving = stay | close_sheet | reload | go_elsewhere | close_tab

test "however and whenever she leaves a note, every tab has it" {
  set_time_limit(120s)
  (tab, other) = (open_tab("/?holding=FENW"), open_tab("/?holding=FENW"))
  tab.type("What's being done", "Asked")
  wait(each(0ms, 399ms, 1s))
  tab.type("What's being done", "Asked the bank.")
  match each(Leaving.stay, :close_sheet, :reload, :go_elsewhere, :close_tab) {
    :stay => {}
    :close_sheet => tab.press("escape")
    :reload => tab.reload()
    :go_elsewhere => tab.visit("/summary")
    :close_tab => tab.close()
  }

  wait(1s)
  for reader in [other, open_tab("/?holding=FENW")] {
    expect reader.value("What's being done") == "Asked the bank."
  }
}

test "two tabs share one fund, and neither can undo the other's work" {
  (first, second) = (open_tab("/?holding=BRCK"), open_tab("/?holding=INGL"))
  accept(first, "trades")
  accept(second, "trades")
  first.click("Close")
  expect sums(first)[3] == "+£35,300.00" and first.is_disabled("Undo")
}

test "a double click on Accept doesn't withdraw it again" {
  tab = open_tab("/?holding=BRCK")
  _ = tab.bounding_box(css(".holding"))
  tab.double_click("Accept")
  expect tab.is_visible("Accepted until 1 Dec 2026")
}

test "accrued interest shows on the side that has it" {
  expect rows(open_tab("/?holding=TR32"), "#side-by-side")[2..] == [
    "Other | £4,762.50 | £0.00 | +£4,762.50",
    "Value | £1,491,562.50 | £1,486,800.00 | +£4,762.50",
  ]
}

test "a trade reaches the custodian's list on the day that it settles" {
  expect open_tab("/?holding=LOWT").texts(css("#trail-custodian li"))
    == ["27 Nov 2026 Custodian's statement 51,000", "30 Nov 2026 Purchase of 9,000 (T-2038) 60,000"]
}

test "the table shows what's left of a difference that's partly explained" {
  tab = open_tab("/?holding=ELSW")
  accept(tab, "trades")
  tab.click("Close")
  expect rows(tab, "#holdings")
    .any(row => row.starts_with("Elsworth") and row.ends_with("+£33,156.46 | +£4,249.08"))
}
