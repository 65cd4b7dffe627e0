import ./activity { Movement, Trade }
import ./figures { Price, Quantity }
import ./helpers { day, line, listed, merger, recorded, split, trade }
import ./statement { Line }

// Describes each part of each holding, when both lists are of day 60.
fn parts(
  manager: [Line],
  custodian: [Line],
  movements: [Movement],
  last_months: [Movement] = [],
) -> List<Text> {
  found = reconcile(listed(60, manager), listed(60, custodian), recorded(movements), Background {
    unsettled_last_month: recorded(last_months).trades(),
  })

  found.holdings.flat_map(holding => holding.parts.map(part => "{holding.code} {describe(part)}"))
}

fn describe(part: Part) -> Text {
  cause = match part.cause {
    :unsettled(deal) => deal.reference
    :unbooked(_, party) => "late {party.name}"
    :missing => "missing"
    :fraction => "fraction"
    :price(_, _) => "price"
    :currency(_, _) => "currency"
    :valuation => "valuation"
  }

  "{cause} {part.quantity.to_int(:down)} {part.amount}"
}

test "lists of different dates agree once they're carried" {
  activity = recorded([trade("T1", "A", 50, 9, 11), split("A", 2, 1, 12)])
  found = reconcile(listed(14, [line("A", 300, 4)]), listed(10, [line("A", 100, 8)]), activity)
  expect found.date == day(14) and found.holdings[0].parts.is_empty()
  backwards = reconcile(listed(8, [line("A", 100, 8)]), listed(14, [line("A", 300, 4)]), activity)
  expect backwards.date == day(14) and backwards.holdings[0].parts.is_empty()
}

test "an unsettled trade is told apart from shares that are missing" {
  expect parts([line("A", 170, 2)], [line("A", 100, 2)], [trade("T1", "A", 50, 60, 61)])
    == ["A T1 50 100.00", "A missing 20 40.00"]
}

test "a trade that's dealt after the common date explains nothing" {
  expect parts([line("A", 150, 2)], [line("A", 100, 2)], [trade("T1", "A", 50, 61, 63)])
    == ["A missing 50 100.00"]
}

test "lists that agree while a sale has yet to settle are short of its shares" {
  sale = Trade {
    reference: "T1",
    code: "A",
    quantity: -50,
    amount: 150,
    dealt: day(60),
    settles: day(61),
  }

  expect parts([line("A", 100, 2)], [line("A", 100, 2)], [:trade(sale)])
    == ["A T1 -50 -100.00", "A missing 50 100.00"]
  expect parts([], [], [:trade(sale)]) == ["A T1 -50 -150.00", "A missing 50 150.00"]
}

test "a holding on just one list is valued at that list's price" {
  expect parts([line("A", 10, 3)], [line("B", 5, 7)], [])
    == ["A missing 10 30.00", "B missing -5 -35.00"]
  expect parts([line("A", 10, 3)], [line("A", 0, 9)], []) == ["A missing 10 30.00"]
  expect parts([], [line("B", 5, 7)], [trade("T1", "B", -5, 59, 61)]) == ["B T1 -5 -35.00"]
}

test "a line for no shares, with no price, doesn't price the holding at nothing" {
  (empty, held) = (line("A", 0, 0), line("A", 100, 5))
  expect parts([empty, held], [held], []).is_empty()
  bought = recorded([trade("T1", "A", 100, 11, 13)])
  expect reconcile(listed(14, [held]), listed(10, [empty]), bought).holdings[0].parts.is_empty()
}

test "a split that one side overlooked accounts for its quantity and for an old price" {
  events = [split("A", 2, 1, 50)]
  expect parts([line("A", 200, 5.1)], [line("A", 100, 10)], events)
    == ["A late custodian 100 0.00", "A price 0 20.00"]
  expect parts([line("A", 200, 5)], [line("A", 100, 5)], events) == ["A late custodian 100 500.00"]
  expect parts([line("A", 100, 10)], [line("A", 200, 5)], events) == ["A late manager -100 0.00"]
}

test "an overlooked split and an unsettled trade are found together" {
  movements = [split("A", 2, 1, 58), trade("T1", "A", 10, 57, 61)]
  expect parts([line("A", 220, 5)], [line("A", 100, 10)], movements)
    == ["A late custodian 100 0.00", "A T1 20 100.00"]
}

test "an overlooked split is found when the late list has a later trade" {
  (bought, sold) = (trade("T1", "A", 100, 51, 55), trade("T1", "A", -100, 51, 55))
  doubled = split("A", 2, 1, 49)
  expect parts([line("A", 2_100, 5)], [line("A", 1_100, 10)], [doubled, bought])
    == ["A late custodian 1000 -500.00"]
  expect parts([line("A", 2_100, 5)], [line("A", 1_099, 10)], [doubled, bought])
    == ["A missing 1001 10010.00", "A price 0 -10500.00"]
  expect parts([line("A", 900, 10)], [line("A", 1_900, 5)], [doubled, sold])
    == ["A late manager -1000 -500.00"]
}

test "if a later sale leaves the late list with no shares, the split has all of the interest" {
  movements = [split("A", 2, 1, 49), trade("T1", "A", -1_000, 51, 55)]
  gilt = Line { ..line("A", 1_000, 5), value: 5_030 }
  expect parts([gilt], [], movements) == ["A late custodian 1000 5030.00"]
  expect parts([], [gilt], movements) == ["A late manager -1000 -5030.00"]
}

test "a later trade is left out of an overlooked split only if the late list has counted it" {
  movements = [split("A", 2, 1, 49), trade("T1", "A", 100, 49, 55), trade("T2", "A", 7, 59, 61)]
  expect parts([line("A", 2_107, 5)], [line("A", 1_100, 10)], movements)
    == ["A late custodian 1000 -500.00", "A T2 7 35.00"]
  expect parts([line("A", 1_107, 10)], [line("A", 2_100, 5)], movements)
    == ["A T2 7 35.00", "A late manager -1000 535.00"]
}

test "if a split fits either list, it's put down to the one that has the old price" {
  movements = [split("A", 2, 1, 60), trade("T1", "A", 300, 60, 61)]
  expect parts([line("A", 100, 2)], [line("A", -100, 1)], movements)
    == ["A T1 300 300.00", "A late manager -100 0.00"]
}

test "if a split fits either list, and only one has any shares, it's put down to that one" {
  movements = [
    split("A", 2, 1, 59), trade("T1", "A", -600, 59, 60), trade("T2", "A", -1_200, 59, 61),
  ]
  expect parts([line("A", -600, 2)], [], movements).last() == "A late manager 600 1200.00"
}

test "a split isn't blamed for shares that are priced at nothing" {
  expect parts([line("A", 200, 0)], [line("A", 100, 0)], [split("A", 2, 1, 50)])
    == ["A missing 100 0.00"]
}

test "a split isn't blamed if it's old, or doesn't fit exactly" {
  expect parts([line("A", 200, 5)], [line("A", 100, 5)], [split("A", 2, 1, 15)])
    == ["A late custodian 100 500.00"]
  expect parts([line("A", 200, 5)], [line("A", 100, 5)], [split("A", 2, 1, 14)])
    == ["A missing 100 500.00"]
  expect parts([line("A", 201, 5)], [line("A", 100, 5)], [split("A", 2, 1, 50)])
    == ["A missing 101 505.00"]
}

test "a split that carrying has applied isn't suggested a second time" {
  found = reconcile(
    listed(14, [line("A", 400, 4)]),
    listed(10, [line("A", 100, 8)]),
    recorded([split("A", 2, 1, 12)]),
  )
  expect found.holdings[0].parts.map(describe) == ["missing 200 800.00"]
}

test "a fraction is valued as missing shares are, and only in the company that a merger made" {
  (ours, theirs) = (line("B", 33, 30), Line { ..line("B", 33.5, 30), value: 1_072 })
  expect parts([ours], [theirs], [merger("A", "B", 1, 3, 50)])[0] == "B fraction 0 -16.00"
  expect parts([ours], [theirs], [merger("B", "C", 1, 3, 50)])[0] == "B missing 0 -16.00"
}

// The custodian's list is carried through a merger of A into B.
fn causes_after_merger(manager: Quantity, trades: [Movement]) -> List<Cause> {
  activity = recorded([merger("A", "B", 1, 3, 12)] + trades)
  found = reconcile(listed(14, [line("B", manager, 3)]), listed(10, [line("B", 100, 3)]), activity)
  found.holdings.flat_map(holding => holding.parts.map(part => part.cause))
}

test "a merger that's seen to bring no shares excuses no fraction" {
  expect causes_after_merger(100.5, []) == [:missing]
  expect causes_after_merger(133, [trade("T1", "A", 100, 11, 13)]) == [:fraction]
}

test "an overlooked merger accounts for both companies, but only if both fit" {
  events = [merger("A", "B", 1, 4, 50)]
  expect parts([line("B", 25, 33)], [line("A", 100, 8)], events)
    == ["B late custodian 25 825.00", "A late custodian -100 -800.00"]
  expect parts([line("B", 20, 33)], [line("A", 100, 8)], events)
    == ["B missing 20 660.00", "A missing -100 -800.00"]
}

test "the same new shares aren't counted for two events" {
  first = merger("A", "C", 1, 1, 50)
  old_shares = [line("A", 100, 8), line("B", 100, 8)]
  expect parts([line("C", 100, 8)], old_shares, [first, merger("B", "C", 1, 1, 52)])
    == ["C late custodian 100 800.00", "A missing -100 -800.00", "B late custodian -100 -800.00"]
  with_both = [line("A", 100, 8), line("C", 100, 8)]
  expect parts(with_both, [line("C", 200, 8)], [first, split("C", 2, 1, 52)])
    == ["A missing 100 800.00", "C late manager -100 -800.00"]
}

test "a merger that one list hasn't booked takes each company's interest with it" {
  (ours, theirs) =
    (Line { ..line("B", 25, 33), value: 830 }, Line { ..line("A", 100, 8), value: 804 })
  expect parts([ours], [theirs], [merger("A", "B", 1, 4, 50)])
    == ["B late custodian 25 830.00", "A late custodian -100 -804.00"]
}

test "a value that's stated for no shares is an accrual, and no part of what's missing" {
  (gilt, none_held) =
    (Line { ..line("G", 100, 1), value: 104 }, Line { ..line("G", 0, 1), value: 3 })
  expect parts([gilt], [none_held], []) == ["G missing 100 104.00", "G valuation 0 -3.00"]
  expect parts([none_held], [gilt], []) == ["G missing -100 -104.00", "G valuation 0 3.00"]
  expect parts([none_held], [], []) == ["G valuation 0 3.00"]
}

test "rounding a carried value doesn't change what the missing shares are worth" {
  gilt = Line { ..line("G", 1_000_000, 0.99), value: 1_005_000 }
  activity = recorded([trade("T1", "G", -999_999, 11, 12)])
  found = reconcile(listed(14, [gilt]), listed(10, [gilt]), activity)
  expect found.holdings[0].parts.map(describe) == ["missing 999999 1004998.99"]
}

test "a trade that failed to settle is recognised, and last month's are suspected first" {
  trades = [
    trade("T1", "A", 30, 30, 32), trade("T2", "A", 20, 31, 33), trade("T3", "A", 30, 40, 42),
  ]
  expect parts([line("A", 130, 1)], [line("A", 100, 1)], trades) == ["A T3 30 30.00"]
  expect parts([line("A", 130, 1)], [line("A", 100, 1)], trades, last_months: trades[..2])
    == ["A T1 30 30.00"]
  expect parts([line("A", 150, 1)], [line("A", 100, 1)], trades, last_months: trades[..2])
    == ["A T1 30 30.00", "A T2 20 20.00"]
}

type Few = Int where 0 <= it <= 2
type Soon = Int where 1 <= it <= 8
type Lots = Int where -2 <= it <= 2

data Deal { lots: Lots, on: Soon, takes: Few }

// What happens to one gilt, which is split once. It's counted here in the shares that it has after
// that, each of which is priced at £1. They're traded in lots of 600, so it's often sold in full.
data History { opening: Few, deals: [Deal; 3], split_on: Soon, gets: Few }

// How many of the last shares one share of this day becomes.
fn History.size_on(self, on: Int) -> Int {
  if on < @split_on { @gets + 1 } else { 1 }
}

fn History.activity(self) -> Activity {
  var movements: List<Movement> = [split("G", @gets + 1, 1, @split_on)]
  for at, deal in @deals {
    shares = Quantity(600 * deal.lots / @size_on(deal.on))
    if shares != 0 {
      movements.push(trade("T{at}", "G", shares, deal.on, deal.on + deal.takes))
    }
  }

  recorded(movements)
}

fn History.shares(self, party: Party, on: Int) -> Int {
  booked = @deals.filter(deal => deal.on + (if party == :manager { 0 } else { deal.takes }) <= on)
  600 * (@opening + booked.sum(deal => deal.lots))
}

// `interest` is the pennies that each share has beyond its price.
fn gilt_lines(shares: Int, size: Int, interest: Int) -> List<Line> {
  if shares == 0 { return [] }
  priced = line("G", Quantity(shares / size), Price(size))
  [Line { ..priced, value: Money.units(shares * (100 + interest)) }]
}

test "true lists of any two days are carried to the true value of their shares" (
  history: History,
  interest: i8,
  manager_on: Soon,
  custodian_on: Soon,
) {
  (ours, theirs) = (history.shares(:manager, manager_on), history.shares(:custodian, custodian_on))
  if ours == 0 and theirs == 0 { return }
  holding = reconcile(
    listed(manager_on, gilt_lines(ours, history.size_on(manager_on), interest)),
    listed(custodian_on, gilt_lines(theirs, history.size_on(custodian_on), interest)),
    history.activity(),
  ).holdings[0]
  on = max(manager_on, custodian_on)
  each_worth = 100 + Int(interest)
  expect holding.manager.value.units == history.shares(:manager, on) * each_worth
  expect holding.custodian.value.units == history.shares(:custodian, on) * each_worth
}

data Account { shares: Lots, price: Few }

test "two lists agree if they differ only in the order of their lines, and in an empty one" (
  accounts: [Account; 3],
  empty_at: Few,
  bought: Lots,
) {
  ours = accounts.map(account => line("A", Quantity(account.shares), Price(account.price)))
  var theirs = ours.reversed()
  theirs.insert(empty_at, line("A", 0, 0))
  movements: List<Movement> = if bought == 0 {
    []
  } else {
    [trade("T1", "A", Quantity(bought), 11, 12)]
  }

  lists =
    [ours, theirs].map(lines => carry(listed(10, lines), :manager, recorded(movements), day(14)))
  expect lists[0].positions == lists[1].positions
  expect parts(ours, theirs, []).is_empty()
}

fn pennies_of(holding: Holding, is_wanted: fn(Part) -> Bool) -> Int {
  holding.parts.filter(is_wanted).sum(part => part.amount.units)
}

test "unsettled and missing shares have their interest, and an accrual is only on the manager's" (
  drawn: History,
  ours: i8,
  theirs: i8,
  lost: Lots,
  on: Soon,
) {
  // A split would sometimes fit the lost shares exactly, and be suggested for them.
  history = History { ..drawn, gets: 0 }
  manager = history.shares(:manager, on)
  custodian = history.shares(:custodian, on) - 600 * lost
  if manager == 0 and custodian == 0 { return }
  holding = reconcile(
    listed(on, gilt_lines(manager, 1, ours)),
    listed(on, gilt_lines(custodian, 1, theirs)),
    history.activity(),
  ).holdings[0]
  interest = Int(if custodian == 0 { ours } else { theirs })
  for part in holding.parts.filter(part => part.cause != :valuation) {
    expect part.amount.units == part.quantity.to_int(:down) * (100 + interest)
  }

  expect pennies_of(holding, part => part.cause == :valuation) == manager * (ours - interest)
}

test "whichever list overlooks a split, the interest stays with the shares" (
  history: History,
  interest: i8,
  late: Party,
  days_after: Few,
) {
  on = history.split_on + days_after
  if history.shares(late, on) == 0 { return }
  found = [0, Int(interest)].map(pennies => {
    lists = Party.all.map(party => {
      size = if party == late { history.gets + 1 } else { 1 }
      listed(on, gilt_lines(history.shares(party, on), size, pennies))
    })

    reconcile(lists[0], lists[1], history.activity()).holdings[0]
  })

  expect found[1].parts.map(part => part.cause) == found[0].parts.map(part => part.cause)
  for at, part in found[1].parts {
    shares = if part.cause is :unsettled(_) { part.quantity.to_int(:down) } else { 0 }
    expect (part.amount - found[0].parts[at].amount).units == shares * interest
  }
}

// The shares that a list has booked, without those that were dealt on or after the split's day.
fn History.old_shares(self, party: Party, on: Int) -> Int {
  var earlier = copy self
  for edit deal in earlier.deals {
    if deal.on >= @split_on { deal.lots = 0 }
  }

  earlier.shares(party, on)
}

// A list that has overlooked the split has the old price, and each later trade just as it was
// dealt.
fn History.late_lines(self, late: Party, on: Int, interest: Int) -> List<Line> {
  (size, unsplit) = (@gets + 1, @old_shares(late, on))
  held = unsplit / size + @shares(late, on) - unsplit
  gilt_lines(held * size, size, interest)
}

test "an overlooked split leaves nothing missing, whatever trades follow it" (
  drawn: History,
  interest: i8,
  late: Party,
  days_after: [Soon; 2],
) {
  history = History { ..drawn, gets: max(1, drawn.gets) }
  days = days_after.map(after => history.split_on + after - 1)
  late_on = days[Int(late)]

  // Carrying delivers such a trade in new shares, though it was dealt in old ones.
  is_straddled =
    history.deals.any(deal => deal.on < history.split_on and late_on < deal.on + deal.takes)
  if late == :custodian and is_straddled { return }
  lists = Party.all.map(party => {
    on = days[Int(party)]
    listed(
      on,
      if party == late {
        history.late_lines(party, on, interest)
      } else {
        gilt_lines(history.shares(party, on), 1, interest)
      },
    )
  })

  found = reconcile(lists[0], lists[1], history.activity()).holdings.flat_map(it => it.parts)
  expect found.all(part => part.cause != :missing)
  lacking = history.old_shares(late, late_on) * history.gets / (history.gets + 1)
  expect found.filter(part => part.cause.is_split()).sum(part => part.quantity)
    == Quantity(if late == :custodian { lacking } else { -lacking })
}

test "whatever values are stated, no money is called missing unless shares are" (
  history: History,
  extras: [i16; 2],
  days: [Soon; 2],
  lost: Lots,
) {
  lists = Party.all.map(party => {
    on = days[Int(party)]
    shares = history.shares(party, on) - 600 * lost * Int(party)
    priced = line("G", Quantity(shares / history.size_on(on)), 10.00001)
    listed(on, [Line { ..priced, value: priced.value + Money.units(extras[Int(party)]) }])
  })

  holding = reconcile(lists[0], lists[1], history.activity()).holdings[0]
  expect holding.parts.all(part => part.cause != :missing or part.quantity != 0)
}
