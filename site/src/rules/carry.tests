import ./helpers {
  Dozen, Few, Happening, activity_of, day, line, listed, live_through, merger, pounds, recorded,
  split, trade,
}

fn carried(lines: [Line], party: Party, movements: [Movement]) -> Map<Text, Position> {
  var positions = carry(listed(10, lines), party, recorded(movements), day(20)).positions

  // This is only working, and many fractions give one amount. It shows in the values.
  for _, edit position in positions { position.per_share = PerShare {} }
  positions
}

fn held(quantity: Quantity, price: Price, value: Money) -> Position? {
  Position { quantity, quote: pounds(price), value }
}

test "trades and splits are applied in date order, whatever order they were recorded in" {
  movements = [trade("T2", "A", 10, 16, 18), split("A", 2, 1, 15), trade("T1", "A", 50, 11, 13)]
  for party in Party.all {
    expect carried([line("A", 100, 8)], party, movements).get("A") == held(310, 4, 1_240)
  }
}

test "what a list already shows isn't applied again" {
  movements = [split("A", 2, 1, 10), trade("T1", "A", 50, 10, 12)]
  expect carried([line("A", 100, 8)], :manager, movements).get("A") == held(100, 8, 800)
  expect carried([line("A", 100, 8)], :custodian, movements).get("A") == held(150, 8, 1_200)
}

test "a trade that settles across a split delivers the new shares" {
  movements = [trade("T1", "A", 50, 8, 12), split("A", 3, 1, 9)]
  expect carried([line("A", 300, 2)], :custodian, movements).get("A") == held(450, 2, 900)
}

test "a trade on the day of a split is already in the new shares" {
  movements = [trade("T1", "A", 50, 15, 15), split("A", 2, 1, 15)]
  expect carried([line("A", 100, 8)], :manager, movements).get("A") == held(250, 4, 1_000)
}

test "a merger moves the shares into the new company" {
  takeover = [merger("A", "B", 1, 4, 15)]
  alone = carried([line("A", 100, 8)], :manager, takeover)
  expect alone.get("A") is none and alone.get("B") == held(25, 32, 800)
  expect carried([line("A", 100, 8), line("B", 5, 30)], :manager, takeover).get("B")
    == held(30, 30, 900)
}

test "shares that a list has no price for are valued at what they cost" {
  bought = Trade {
    reference: "T1",
    code: "A",
    quantity: 40,
    amount: 130,
    dealt: day(11),
    settles: day(13),
  }

  position = carried([], :manager, [:trade(bought)]).get("A") else panic("it was bought")
  expect (position.quote.price, position.value, position.is_priced) == (3.25, 130, false)
}

test "two lines for one security are added up, and keep their accrued interest" {
  lines = [line("A", 100, 8), Line { ..line("A", 50, 8), value: 412 }]
  expect carried(lines, :manager, [trade("T1", "A", -30, 11, 13)]).get("A") == held(120, 8, 969.60)
}

fn with_interest(plain: Line, interest: Money) -> Line {
  Line { ..plain, value: plain.value + interest }
}

test "a merger moves the interest to the new shares, and a sale of those takes its portion" {
  lines = [with_interest(line("A", 100, 8), 12), with_interest(line("B", 5, 30), 3)]
  takeover = merger("A", "B", 1, 4, 15)
  expect carried(lines, :manager, [takeover]).get("B") == held(30, 30, 915)
  expect carried(lines, :manager, [takeover, trade("T1", "B", -10, 16, 18)]).get("B")
    == held(20, 30, 610)
}

test "shares that are bought back after a split or a merger have their interest again" {
  lines = [with_interest(line("A", 100, 8), 12)]
  for code in ["A", "B"] {
    movements = [
      trade("T1", "A", -100, 11, 11),
      merger("A", code, 2, 1, 12),
      trade("T2", code, 50, 13, 13),
    ]
    expect carried(lines, :manager, movements).get(code) == held(50, 4, 203)
  }
}

test "what a split rounds off the price goes with the shares" {
  movements = [split("A", 3, 1, 11), trade("T1", "A", -3_000_000, 12, 12)]
  expect carried([line("A", 3_000_000, 10)], :manager, movements).get("A")
    == held(6_000_000, 3.33333333, 20_000_000)
}

test "a value that's stated for no shares isn't multiplied by purchases, and goes with a full sale" {
  lines = [with_interest(line("A", 0, 8), 50)]
  trades = [
    trade("T1", "A", 1, 11, 11), trade("T2", "A", 99, 12, 12), trade("T3", "A", -100, 13, 13),
  ]
  expect carried(lines, :manager, trades[..2]).get("A") == held(100, 8, 850)
  expect carried(lines, :manager, trades).get("A") == held(0, 8, 0)
}

test "carrying a true list gives the true list of the later day" (
  happenings: [Happening; 8],
  party: Party,
  from: Dozen,
  days: Dozen,
) {
  activity = activity_of(happenings)
  opening = live_through(activity, from, party)
  statement = listed(from, [0, 1, 2].map(company => line("{company}", opening[company], 1)))
  positions = carry(statement, party, activity, day(from + days)).positions
  expect ["0", "1", "2"].map(code => positions.get(code)?.quantity else 0)
    == live_through(activity, from + days, party)
}

test "however a list trades, its shares keep their portion of its interest, to the nearest penny" (
  listed_shares: i8,
  interest: i16,
  trades: [i8; 4],
  sells_out_at: Few,
) {
  if listed_shares == 0 { return }
  var shares = Int(listed_shares), movements = List<Movement>()
  for at, drawn in trades {
    traded = if at == sells_out_at { -shares } else { Int(drawn) }
    if traded == 0 { continue }
    shares += traded
    movements.push(trade("T{at}", "A", Quantity(traded), 11 + at, 11 + at))
  }

  stated = with_interest(line("A", Quantity(listed_shares), 1), Money.units(interest))
  position = carried([stated], :manager, movements).get("A") else panic("it was listed")
  pennies = position.value.units - 100 * shares
  expect 2 * (pennies * listed_shares - Int(interest) * shares).abs() <= Int(listed_shares).abs()
}
