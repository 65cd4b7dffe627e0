import test_tabs { css, open_tab }
import ./page_helpers { paste_rows, rows, sums }

with test_tabs

const headings = "Reference,Code,Quantity,Trade date,Settlement date\n"

test "each trade and event says what it did to each list" {
  expect rows(open_tab("/activity"), "#movements") == [
    "16 Nov 2026 | Dunmere Pharmaceuticals DUNM | Split of 3 for 2 |  | Already on it | Should be on it | ",
    "17 Nov 2026 | Osprey Global Bond Fund OSPR | Purchase of 50,000 (T-2035) | 19 Nov 2026 | Already on it | Already on it | ",
    "26 Nov 2026 | Lowther Insurance LOWT | Purchase of 9,000 (T-2038) | 30 Nov 2026 | Already on it | Applied | ",
    "27 Nov 2026 | Brackley Foods BRCK | Purchase of 15,000 (T-2041) | 1 Dec 2026 | Already on it | Not yet settled | ",
    "30 Nov 2026 | Caldmore Engineering CALD | Split of 2 for 1 |  | Already on it | Applied | ",
    "30 Nov 2026 | Jura Telecom JURA | Merger of JURA into KEST, 1 for 4 |  | Already on it | Applied | ",
    "30 Nov 2026 | Ingleby Mining INGL | Sale of 10,000 (T-2043) | 2 Dec 2026 | Already on it | Not yet settled | ",
    "30 Nov 2026 | Elsworth Software ELSW | Purchase of 200 (T-2044) | 1 Dec 2026 | Already on it | Not yet settled | ",
  ]
}

test "a file that's loaded twice is applied once" {
  tab = open_tab("/activity")
  file = "{headings}T-9,FENW,6500,26/11/2026,30/11/2026"
  tab.click("Load trades")
  paste_rows(tab, file)
  tab.click("Add 1 trade")
  tab.click("Load trades")
  paste_rows(tab, file)
  expect tab.is_visible("1 row repeats what has been recorded, and won't be counted again.")
  expect tab.is_disabled("Add 0 trades")
  tab.click("Close")
  tab.click("Differences")
  expect sums(tab)[1..3] == ["£8,366,850.51", "+£142,833.20"]
}

test "a file of trades waits for the decimal mark, and she can change her mind" {
  tab = open_tab("/activity")
  tab.click("Load trades")
  paste_rows(tab, "{headings.replace(",", ";")}T-9;FENW;6.500;26.11.2026;30.11.2026")
  expect tab.count(css("form.load")) == 0
  tab.click("No decimal comma: it's 6.500")
  expect tab.is_visible("Purchase of 6.5 (T-9)")
  tab.click("Numbers have a decimal comma, as in 1.234,56")
  expect tab.is_visible("Purchase of 6,500 (T-9)")
}

test "a reference that comes back with other details stops the file" {
  tab = open_tab("/activity")
  tab.click("Load trades")
  paste_rows(tab, "{headings}t-2041,BRCK,16000,27/11/2026,01/12/2026")
  expect tab.texts(css(".problems li")) == [
    "This clashes with BRCK: Purchase of 15,000 (T-2041), on 27 Nov 2026. Remove whichever is wrong.",
  ]
}

test "a sale that's entered by hand explains a holding that seemed to be missing" {
  tab = open_tab("/activity")
  tab.click("Enter one")
  tab.click("A trade")
  tab.click("Add")
  expect tab.is_visible("“Reference” is empty.")
  tab.type("Code", "netherby")
  tab.click("NETH · Netherby Brewery")
  for (label, text) in [
    ("Reference", "T-9"), ("Buy or sell", "Sell"), ("Quantity", "2,400"),
    ("Trade date", "2026-11-30"), ("Settlement date", "2026-11-29"),
  ] {
    tab.type(label, text)
  }

  tab.click("Add")
  expect tab.is_visible("A trade can't settle before it's dealt.")
  tab.type("Settlement date", "2026-12-02")
  tab.click("Add")
  tab.visit("/?holding=NETH")
  expect tab.texts(css(".explanation h3")) == ["Unsettled trade −£9,960.00"]
}

test "a split can't be entered again under the day before's date" {
  tab = open_tab("/activity")
  tab.click("Enter one")
  tab.click("A split or merger")
  for (label, text) in [
    ("Code", "cald"), ("New shares", "2"), ("Old shares", "1"), ("Date", "2026-11-29"),
  ] {
    tab.type(label, text)
  }

  tab.click("Add")
  expect tab.is_visible("That has been recorded already.")
}

test "removing a split leaves its shares looking missing" {
  tab = open_tab("/activity")
  tab.click("Remove Split of 2 for 1 in CALD")
  tab.visit("/?holding=CALD")
  expect tab.texts(css(".explanation h3")) == ["Missing +£681,000.00", "Price −£681,000.00"]
}

test "a double click on Remove takes one row" {
  tab = open_tab("/activity")
  tab.resize(1280, 900)
  _ = tab.bounding_box(css("#movements"))
  tab.double_click("Remove Split of 3 for 2 in DUNM")
  expect tab.count(css("#movements tbody tr")) == 7
}

test "a merger that's entered by hand says so if it touches nothing" {
  tab = open_tab("/activity")
  for (code, date) in [("NONE", "2026-11-29"), ("ALDW", "2026-12-05")] {
    tab.click("Enter one")
    tab.click("A split or merger")
    for (label, text) in [
      ("Type", "Merger"),
      ("Code", code),
      ("New shares", "0.5"),
      ("Old shares", "1"),
      ("Date", date),
      ("New code", "NEW"),
    ] {
      tab.type(label, text)
    }

    tab.click("Add")
  }

  expect rows(tab, "#movements").filter(row => row.contains("NEW")) == [
    "29 Nov 2026 | NONE | Merger of NONE into NEW, 1 for 2 |  | Already on it | Not held | ",
    "5 Dec 2026 | Aldwick Water ALDW | Merger of ALDW into NEW, 1 for 2 |  | Too recent | Too recent | ",
  ]
}
