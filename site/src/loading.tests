import test_tabs { BrowserTab, css, open_tab }
import ./page_helpers { paste_rows, rows, sums }

with test_tabs

fn replacing_custodian() -> BrowserTab {
  tab = open_tab("/statements")
  tab.click("Replace the custodian's statement")
  tab
}

fn drop(tab: BrowserTab, name: Str, bytes: [u8]) {
  tab.add_file(name, "text/csv", bytes)
  tab.drop_files(css(".drop-zone"), [name])
}

test "each statement is shown as it was sent" {
  tab = open_tab("/statements")
  expect tab.texts(css(".statement .total")) == ["£8,509,683.71", "£8,282,210.51"]
  expect rows(tab, "#lines")[4]
    == "ELSW | Elsworth Software | 5,200 | 184.60 USD | 0.7874 | £755,841.01"
  tab.click("Custodian's list")
  expect rows(tab, "#lines")[17]
    == "TR32 | Treasury 4.25% 2032 | 1,500,000 | 0.9912 GBP | 1 | £1,486,800.00"
}

test "a dropped file is previewed, loaded and kept" {
  tab = replacing_custodian()
  drop(tab, "bank.csv", concat([
    "As at 30/11/2026\nISIN,Name,Units,Price\nALDW,Caf",
    [0xe9],
    ",100,",
    [0xa3],
    "2.50",
  ]))
  expect rows(tab, "#preview") == ["ALDW | Café | 100 | 2.50 GBP | 1 | £250.00"]
  expect tab.texts(css("#preview-total")) == ["These come to £250.00."]
  tab.click("Load 1 line")
  tab.reload()
  expect tab.is_visible("1 line at 30 November 2026, from bank.csv")
  tab.click("Differences")
  expect sums(tab)[1] == "£250.00"
}

test "a column with an unknown heading can be chosen, and a missing date is asked for" {
  tab = replacing_custodian()
  paste_rows(tab, "Code\tHow many\tPrice\nA\t10\t3")
  expect tab.texts(css(".problems li")) == ["Choose the column for “Quantity”."]
  expect tab.count(css("form.load")) == 0
  tab.type(css(".column-choices label:nth-of-type(3) select"), "How many")
  tab.click("Load 1 line")
  expect tab.is_visible("Enter the date that the statement is as at.")
  tab.type("Statement date", "2026-11-29")
  tab.click("Load 1 line")
  expect rows(tab, "#lines") == ["A |  | 10 | 3.00 GBP | 1 | £30.00"]
}

test "correcting the column for the date corrects the statement's date" {
  tab = replacing_custodian()
  paste_rows(tab, "Code,Quantity,Price,Date,Valued\nA,10,3,3/12/2026,30/11/2026")
  tab.type(css(".column-choices label:nth-of-type(8) select"), "Valued")
  tab.click("Load 1 line")
  expect tab.is_visible("1 line at 30 November 2026, from pasted rows")
}

test "the date that's offered is the chosen column's, or else the only one in the title" {
  (titles, column) = (each(0..=2), each("None", "Date", "Valued"))
  tab = replacing_custodian()
  top = ["As at 28/11/2026\n", "Printed 5/12/2026\n"][..titles].join("")
  paste_rows(tab, "{top}Code,Quantity,Price,Date,Valued\nA,10,3,3/12/2026,30/11/2026")
  tab.type(css(".column-choices label:nth-of-type(8) select"), column)
  expect tab.value("Statement date") == match column {
    "Date" => "2026-12-03"
    "Valued" => "2026-11-30"
    else => if titles == 1 { "2026-11-28" } else { "" }
  }
}

test "a file with semicolons that could be read two ways isn't loaded until she has chosen" {
  tab = replacing_custodian()
  paste_rows(tab, "Code;Quantity;Price\nA;1000;3,125\nB;200;12,500")
  expect tab.count(css("form.load")) == 0
  (choice, total) = each(
    ("Decimal comma: it's 3.125", "£5,625.00"),
    ("No decimal comma: it's 3125", "£5,625,000.00"),
  )
  tab.click(choice)
  tab.type("Statement date", "2026-11-30")
  tab.click("Load 2 lines")
  expect tab.texts(css(".statement .total"))[1] == total
}

test "one number that settles the decimal mark saves her the question" {
  tab = replacing_custodian()
  paste_rows(tab, "Code;Quantity;Price\nA;1000;3,125\nB;200;12,50")
  expect tab.texts(css("#preview-total")) == ["These come to £5,625.00."]
}

test "a workbook is turned away, and giving up changes nothing" {
  tab = replacing_custodian()
  drop(tab, "bank.xlsx", [0x50, 0x4b, 3, 4, 0, 0])
  expect tab.is_visible(
    "That isn't a text file. Save it as CSV first, or copy its rows and paste them here."
  )
  paste_rows(tab, "Code,Quantity,Price\nA,10,3")
  tab.press("escape")
  expect tab.texts(css(".statement .total"))[1] == "£8,282,210.51" and tab.is_disabled("Undo")
}

test "with a statement removed there's nothing to compare, until that's undone" {
  tab = open_tab("/statements")
  tab.click("Remove the manager's statement")
  tab.click("Differences")
  expect tab.is_visible("There's nothing to compare yet")
  tab.click("Undo")
  expect sums(tab)[0] == "£8,509,683.71"
}
