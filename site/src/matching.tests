// Matching a holding's codes, and taking them out again.
import test_tabs { BrowserTab, css, open_tab }
import ./page_helpers {
  accept, close_month, explanations, holdings, load_list, load_month, load_pairs, match_news,
  match_with, october, open_holding, paste_rows, review_on, rows, sums,
}

with test_tabs

const agreed = "X X | –"

fn join(tab: BrowserTab, holding: Str, code: Str) {
  match_with(tab, holding, code)
  tab.click("Close")
}

fn take_out(tab: BrowserTab, holding: Str, code: Str) {
  open_holding(tab, holding)
  tab.click("Take out {code}")
  tab.click("Close")
}

test "a code can be chosen, and the open holding becomes the manager's" {
  set_time_limit(120s)
  tab = october("M1,1000,10", "C,600,10")
  tab.click("C")
  tab.type("Other code", "m")
  tab.click(css("[role=option]", text: "M1"))
  tab.click("Match")
  expect tab.texts(css(".holding h2, .codes li")) == ["M1", "C"]
  expect explanations(tab)
    == ["Missing +£4,000.00", "The custodian holds 400 fewer than the manager reports."]
  expect tab.texts(css("#trail-custodian li")) == ["31 Oct 2026 Custodian's statement 600"]
  tab.type("Other code", " c")
  tab.click("Match")
  expect tab.is_visible("Those are one holding already.")
}

test "a match lasts through a reload, is found by either code, and can be undone" {
  tab = october("M,1000,10", "C77,600,10")
  join(tab, "M", "c 77")
  tab.type(css("input[type=search]"), "C77")
  expect holdings(tab) == ["M M · missing | +£4,000.00"]
  expect holdings(open_tab("/")).size == 2
  tab.click("Undo")
  expect holdings(tab) == ["C77 C77 · missing | −£6,000.00"]
}

test "a reason that's being typed follows its trade to the matched holding" {
  tab = october("M,1100,10", "C,1000,10", trades: "T1,C,100,30/10/2026,03/11/2026")
  tab.click("C")
  tab.type(css(".kind-trades input"), "The broker's code.")
  tab.type("Other code", "M")
  tab.press_in("Other code", "enter")
  expect tab.value(css(".kind-trades input")) == "The broker's code."
}

// The custodian's list is at 28 October.
fn carried(manager: Str, events: Str) -> BrowserTab {
  tab = october(manager, "", events: events)
  load_list(tab, "custodian", "C,1000,10", on: "28/10")
  tab
}

test "a split under both codes counts once, and taking a code out loses neither" {
  tab = carried("M,2000,5", "M,29/10/2026,2,1,\nC,30/10/2026,2,1,")
  match_with(tab, "M", "C")
  expect tab.texts(css("#trail-custodian li"))
    == ["28 Oct 2026 Custodian's statement 1,000", "29 Oct 2026 Split of 2 for 1 2,000"]
  tab.click("Close")
  expect tab.is_visible("Agreed: 2 of 2 holdings. Explained: 0. Open: 0.")
  tab.click("Trades and events")
  expect rows(tab, "#movements") == [
    "29 Oct 2026 | M | Split of 2 for 1 |  | Already on it | Applied | ",
    "30 Oct 2026 | M C | Split of 2 for 1 |  | Counted once | Counted once | ",
  ]

  take_out(tab, "M", "C")
  for (code, way) in [("M", "fewer"), ("C", "more")] {
    tab.visit("/?holding={code}")
    expect explanations(tab)[1..] == ["The custodian holds 2,000 {way} than the manager reports."]
  }

  tab.visit("/activity")
  expect rows(tab, "#movements")[1]
    == "30 Oct 2026 | C | Split of 2 for 1 |  | Already on it | Applied | "
}

test "a match is refused if two splits would clash" {
  tab = carried("M,2000,5", "M,29/10/2026,2,1,\nC,29/10/2026,3,1,")
  match_with(tab, "M", "C")
  expect tab.texts(css(".match .alert")) == [
    "These codes can't be matched, as two events would clash. M: Split of 2 for 1, on 29 Oct 2026. C: Split of 3 for 1, on 29 Oct 2026. Remove whichever is wrong.",
  ]
  expect tab.count(css(".codes")) == 0
}

test "a merger between matched codes is a split, and next month needs no more matching" {
  tab = carried("M,100,100", "C,29/10/2026,1,10,D")
  join(tab, "M", "C")
  match_with(tab, "M", "D")
  expect tab.texts(css("#trail-custodian li"))[1..] == ["29 Oct 2026 Consolidation of 1 for 10 100"]
  tab.click("Close")
  expect holdings(tab) == [agreed, "M M | –"]
  close_month(tab)
  load_month(tab, "M,100,100", "D,100,100")
  review_on(tab, "2026-11-30")
  expect holdings(tab) == [agreed, "M M | –"]
}

test "last month's two differences become one, with their age and a note" {
  held = each(600, 1000)
  tab = october("M,1000,10", "C,{held},10")
  tab.click("C")
  tab.type("What's being done", "Asked the bank")
  tab.click("Close")
  tab.click("Summary")
  filed = tab.texts(css(".report"))
  close_month(tab)
  load_month(tab, "M,1000,10", "C,{held},10")
  review_on(tab, "2026-11-30")
  join(tab, "M", "C")
  tab.click("Summary")
  expect tab.count(css(".report p.danger")) == 0
  if held == 600 {
    expect tab.count(css("#cleared")) == 0
      and tab.texts(css("#open li")) == [
        "M +£4,000.00 The custodian holds 400 fewer than the manager reports. Open since 31 October 2026. Asked the bank",
      ]
  } else {
    expect tab.texts(css("#cleared li")) == ["M was +£10,000.00", "C was −£10,000.00"]
  }

  tab.click("31 Oct 2026")
  expect tab.texts(css(".report")) == filed
}

// Accepts M's 1,000 missing shares, matches it with C, and closes October.
fn closed_with_400_missing() -> BrowserTab {
  tab = october("M,1000,10", "C,600,10")
  tab.click("M")
  accept(tab, "missing", "Out on loan.")
  tab.click("Close")
  join(tab, "M", "C")
  expect sums(tab)[3..] == ["£0.00", "+£4,000.00"]
  close_month(tab)
  tab
}

test "a code that's taken out next month leaves the difference's age behind" {
  tab = closed_with_400_missing()
  load_month(tab, "M,1000,10", "C,600,10")
  review_on(tab, "2026-11-30")
  take_out(tab, "M", "C")
  expect match_news(tab) == ["C was taken out of its match with M."]
  close_month(tab)
  expect tab.texts(css("#brought li")) == [
    "M +£10,000.00 The custodian holds 1,000 fewer than the manager reports. Open since 31 October 2026.",
    "C −£6,000.00 The custodian holds 600 more than the manager reports. Open since 30 November 2026.",
  ]
}

test "shares that are written off under matched codes are seen, though the price differs" {
  (held, said) = each((600, "400 fewer"), (700, "300 fewer"), (1000, ""))
  tab = closed_with_400_missing()
  load_month(tab, "M,{held},10", "C,600,10.20")
  review_on(tab, "2026-11-30")
  if held == 600 {
    expect holdings(tab)[0] == "M M · price · open since 31 Oct 2026 | −£120.00"
  }

  tab.click("Summary")
  told = "M The manager's list has {said} shares than the recorded trades and events account for."
  expect tab.texts(css("#drifts li")) == if said.is_empty() { [] } else { [told] }
}

test "accepted missing shares that are written off under matched codes are seen, though all agrees" {
  tab = october("M,1000,10", "C,600,10")
  match_with(tab, "M", "C")
  accept(tab, "missing", "Out on loan.")
  tab.click("Close")
  close_month(tab)
  load_month(tab, "M,600,10", "C,600,10")
  review_on(tab, "2026-11-30")
  tab.click("Summary")
  expect tab.texts(css("#drifts li")) == [
    "M The manager's list has 400 fewer shares than the recorded trades and events account for.",
  ]
}

fn listed_matches(tab: BrowserTab) -> List<Text> {
  tab.click("Matches")
  rows(tab, "#matches")
}

test "loaded pairs bring in a trade under a third code, which expires and isn't loaded twice" {
  trade = "100,30/10/2026,03/11/2026"
  tab = october("M,1100,10", "C,1000,10", trades: "T1,B,{trade}")
  load_pairs(tab, "M,C\nC,B")
  expect listed_matches(tab) == ["M | M C B"]
  expect holdings(tab) == ["M M · unsettled trade | +£1,000.00", agreed]
  tab.click("Accept 1 routine explanation")
  review_on(tab, "2026-11-03")
  expect sums(tab)[3..] == ["+£1,000.00", "£0.00"]
  review_on(tab, "2026-11-04")
  expect sums(tab)[4] == "+£1,000.00" and rows(tab, "#holdings")[0].contains("Reopened")
  tab.click("Trades and events")
  tab.click("Load trades")
  paste_rows(tab, "Ref,Code,Quantity,Dealt,Settles\nT1,M,{trade}")
  expect tab.is_visible("1 row repeats what has been recorded, and won't be counted again.")
  expect tab.count(css(".problems")) == 0 and tab.is_disabled("Add 0 trades")
}

test "a file of pairs loads none if one clashes or can't be read" {
  (row, problem) = each(("M,C", "C: Split of 3 for 1, on 29 Oct 2026"), ("M,", "Line 3"))
  tab = carried("M,2000,5", "M,29/10/2026,2,1,\nC,29/10/2026,3,1,")
  tab.click("Matches")
  tab.click("Load pairs")
  paste_rows(tab, "Code,Other code\nA,B\n{row}")
  expect tab.has_text(css(".problems"), problem) and tab.count(css("form.load")) == 0
}

test "any code can be taken out, which leaves the others together" {
  tab = october("M,1000,10", "C,600,10")
  tab.click("Matches")
  tab.click("Enter a match")
  tab.type("Code", "b")
  tab.type("Other code", "m")
  tab.press_in("Other code", "enter")
  load_pairs(tab, "M,C\nC,B")
  tab.click("Take out M")
  expect listed_matches(tab) == ["C | C B"]
}

test "a merger that clashes once a code has been taken out is marked, and isn't applied" {
  tab = carried("B,500,20", "M,29/10/2026,1,2,B\nC,29/10/2026,1,2,D")
  load_pairs(tab, "M,C\nB,D")
  tab.click("Take out D")
  expect holdings(tab) == [agreed, "B B | –"]
  tab.click("Trades and events")
  expect rows(tab, "#movements")[1].contains("C into D, 1 for 2 |  | Clashes with another")
}

test "two tabs' matches are both kept, and a backup has them" {
  first = october("M,1000,10", "C,600,10")
  second = open_tab("/")
  load_pairs(first, "M,C")
  load_pairs(second, "C,B")
  first.click("Fund")
  first.click("Save a backup")
  other = open_tab("/", browser: "another")
  other.store(:local, "fund", first.downloads()[0].text())
  expect listed_matches(other) == ["M | M C B"]
}
