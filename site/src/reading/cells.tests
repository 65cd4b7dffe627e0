import ../rules/figures { Money }

test "amounts are read as accountants write them" {
  for (text, amount) in [
    ("1,234.50", Money(1_234.5)), ("£12", 12), ("(7.25)", -7.25), ("-£3", -3), (".5", 0.5),
    ("1 000", 1_000), ("0.125", 0.13), ("-0.1249", -0.12),
  ] {
    expect number<Money>(text) == amount
  }

  expect number<Money>("1.234,5", has_decimal_comma: true) == 1_234.5
}

test "a doubtful number is refused" {
  for text in [
    "", "-", "12,50", "0,125", "1.234,50", "1.2.3", "1e5", "n/a", "--1", "99999999999999999999",
  ] {
    expect number<Money>(text) is none
  }
}

test "an amount reads back as it prints" (pennies: i32) {
  amount = Money.units(pennies)
  expect number<Money>("{amount}") == amount
}

test "no text makes either reader panic" (text: Text, has_decimal_comma: Bool) {
  _ = number<Money>(text, has_decimal_comma)
  _ = date_in(text)
}

test "dates are read with the day first" {
  for text in ["2026-11-03", "03/11/2026", "3.11.26", "3 November 2026", "03-NOV-26"] {
    expect date(text) == Date.of(2026, 11, 3)
  }

  for text in ["11/30/2026", "31 Nov 2026", "3 Ju 2026", "3/11", "3/11/226"] {
    expect date(text) is none
  }

  expect date_in("Valuation as at 3 November 2026") == Date.of(2026, 11, 3)
  expect date_in("As at: 03/11/2026") == Date.of(2026, 11, 3)
}
