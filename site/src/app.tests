import test_tabs { css, open_tab }
import ./page_helpers { accept_example_matches, match_news, rows, sums }

with test_tabs

test "a first visit shows the example, with each gap divided into effects" {
  tab = open_tab("/")
  expect tab.is_visible("Differences at 30 November 2026")
  expect tab.is_visible("Agreed: 6 of 19 holdings. Explained: 0. Open: 13.")
  accept_example_matches(tab)
  expect tab.is_visible("Agreed: 8 of 17 holdings. Explained: 0. Open: 9.")
  expect sums(tab) == ["£8,509,683.71", "£8,345,660.51", "+£164,023.20", "£0.00", "+£164,023.20"]
  expect rows(tab, "#holdings")[..10] == [
    "Brackley Foods BRCK · unsettled trade | Open | +£92,700.00 | – | – | – | +£92,700.00 | +£92,700.00",
    "Ingleby Mining INGL · unsettled trade | Open | −£57,400.00 | – | – | – | −£57,400.00 | −£57,400.00",
    "Dunmere Pharmaceuticals DUNM · event not booked | Open | +£56,400.00 | – | – | – | +£56,400.00 | +£56,400.00",
    "Elsworth Software ELSW · unsettled trade, price, exchange rate | Open | +£28,907.38 | +£2,041.26 | +£2,207.82 | – | +£33,156.46 | +£33,156.46",
    "Hartley Property Trust HART · price | Open | – | +£21,750.00 | – | – | +£21,750.00 | +£21,750.00",
    "Fenwick Stores FENW · missing | Open | +£21,190.00 | – | – | – | +£21,190.00 | +£21,190.00",
    "Netherby Brewery NETH · missing | Open | −£9,960.00 | – | – | – | −£9,960.00 | −£9,960.00",
    "Treasury 4.25% 2032 TR32 · accrual or rounding | Open | – | – | – | +£4,762.50 | +£4,762.50 | +£4,762.50",
    "Graubach Maschinen GRAU · exchange rate | Open | – | – | +£1,424.24 | – | +£1,424.24 | +£1,424.24",
    "Aldwick Water ALDW | Agreed | – | – | – | – | – | –",
  ]
}

test "the example has one match already, and suggests one of each kind" {
  tab = open_tab("/")
  expect rows(tab, "#suggested") == [
    "0731562 (Pennant Shipping) Manager: 8,000, worth £30,000.00 | GB0007315624 (Pennant Shipping Ord 25p) Custodian: 8,000, worth £30,000.00 | By code | Match",
    "QRLY (Quarley Mills plc) Manager: 5,000, worth £22,000.00 | 44817 (QUARLEY MILLS PLC) Custodian: 5,000, worth £22,000.00 | By likeness | Match",
  ]
  accept_example_matches(tab)
  expect match_news(tab) == [
    "1 new match fits by code, as a SEDOL fits its ISIN.",
    "MORI (Morioka Robotics) was matched with JP3900000005 (Morioka Robotics).",
    "QRLY (Quarley Mills plc) was matched with 44817 (QUARLEY MILLS PLC).",
  ]
}

test "an unknown address leads back" {
  tab = open_tab("/nowhere")
  tab.click("Go to the differences")
  expect tab.count(css(".sums")) == 1
}

test "nothing that's clicked or typed makes the page panic" {
  set_time_limit(5m)
  for address in ["/", "/?holding=ELSW", "/statements", "/activity", "/matches", "/summary"] {
    tab = open_tab(address, browser: address)
    tab.run_random_steps(60)
    tab.close()
  }
}

test "every screen fits a phone and a tablet" {
  set_time_limit(120s)
  tab = open_tab("/")
  tab.resize(each(390, 800), 800)
  for address in ["/", "/statements", "/activity", "/matches", "/summary"] {
    tab.visit(address)
    expect not tab.overflows_horizontally(css("html"))
  }
}
