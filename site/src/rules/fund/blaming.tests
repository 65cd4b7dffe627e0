// Which cause is chosen when a fund's trades have failed, and several things fit the gap.
import ../activity { Movement }
import ../figures { Quantity }
import ../fund { Fund }
import ../helpers { day, line, listed, merger, split, trade }
import ../review { Standing }
import ./fixtures {
  Small, accept_all, blamed, compared, fund_with, go_on, load_both, move, summary_on,
  trade_standings,
}

data Bargain { lots: Small, is_sale: Bool, has_failed: Bool }

fn Bargain.shares(self) -> Quantity {
  Quantity(if @is_sale { -10 * @lots } else { 10 * @lots })
}

// They're all dealt on March 27.
fn bargains_due(bargains: [Bargain], settles: Int) -> List<Movement> {
  List.filled_by(bargains.size, at => trade("T{at}", "A", bargains[at].shares(), 27, settles))
}

fn shares_by_standing(fund: Fund, standing: Standing) -> Quantity {
  trades = summary_on(fund, 62).verdicts_of(:trades)
  trades.filter(it => it.standing == standing).sum(it => it.part.quantity)
}

test "whichever accepted trades fail, their shares reopen, though a split may fit them too" (
  bargains: [Bargain; 12],
  has_split: Bool,
) {
  dealt = bargains.sum(it => it.shares())
  lacking = bargains.filter(it => it.has_failed).sum(it => it.shares())

  // The custodian is left with half of the manager's shares, as if it had overlooked the split.
  (ours, size) = (2 * lacking, if has_split { 2 } else { 1 })
  var fund =
    fund_with([line("A", ours, 10)], [line("A", ours - dealt, 10)], bargains_due(bargains, 34))
  fund.accept_routine(day(31))
  splits: List<Movement> = if has_split { [split("A", 2, 1, 41)] } else { [] }
  go_on(edit fund, splits, [line("A", ours * size, 5)], [line("A", lacking * size, 5)])
  expect shares_by_standing(fund, :reopened) == lacking * size
  expect blamed(fund).all(cause => cause.starts_with("T"))
}

test "whichever two trades are overdue, nothing is missing" (
  bargains: [Bargain; 7],
  first: Small,
  second: Small,
) {
  lacking = Set.of([first, second]).map(at => bargains[at - 1].shares()).sum()
  fund = fund_with([line("A", 900 + lacking, 10)], [line("A", 900, 10)], bargains_due(bargains, 29))
  expect shares_by_standing(fund, :open) == lacking and blamed(fund).size <= 2
}

fn sized(shares: [Quantity], settles: Int) -> List<Movement> {
  List.filled_by(shares.size, at => trade("T{at + 1}", "A", shares[at], 27, settles))
}

// March was closed with these purchases unsettled, and the custodian has 1,000 of A throughout.
fn bought_in_march(shares: [Quantity], are_accepted: Bool = true) -> Fund {
  ours = [line("A", 1_000 + shares.sum(), 10)]
  var fund = fund_with(ours, [line("A", 1_000, 10)], sized(shares, 34))
  if are_accepted { fund.accept_routine(day(31)) }
  fund
}

fn blamed_for(take fund: Fund, lacking: Quantity, later: [Movement] = []) -> List<Text> {
  go_on(edit fund, later, [line("A", 2 * lacking, 10)], [line("A", lacking, 10)])
  blamed(fund)
}

test "expired explanations go before an event or one trade, and those before two trades" {
  (one, doubled) = (trade("L1", "A", 150, 41, 43), split("A", 2, 1, 41))
  expect blamed_for(bought_in_march([50, 25, 15]), 150, [one, doubled]) == ["T1", "T2"]
  expect blamed_for(bought_in_march([50, 25, 15], are_accepted: false), 150, [one, doubled])
    == ["events"]
  unaccepted = bought_in_march([100, 50, 30], are_accepted: false)
  expect blamed_for(unaccepted, 150, [one]) == ["L1"]
  expect blamed_for(unaccepted, 150, [trade("L2", "A", 50, 41, 43)]) == ["T1", "T2"]
}

test "last month's missing shares go before trades whose explanations have expired" {
  var fund = bought_in_march([100, 50])
  fund.load(:custodian, listed(31, [line("A", 900, 10)]))
  expect blamed_for(fund, 100) == ["missing"]
}

test "all of the expired trades are suspected first, and then the fewest and latest" {
  expect blamed_for(bought_in_march([100, -100, 50]), 50) == ["T1", "T2", "T3"]
  expect blamed_for(bought_in_march([60, 60, 20, 40]), 60) == ["T2"]
}

test "an expired trade before the last twelve is found only with all the rest, or with one other" {
  fund = bought_in_march(List.filled_by(13, at => Quantity(2.pow(at))))
  expect blamed_for(fund, 8_191).size == 13 and blamed_for(fund, 8_190).size == 12
  expect blamed_for(fund, 3) == ["T1", "T2"] and blamed_for(fund, 7) == ["missing"]
}

test "a merger isn't suggested for one company if the other's gap has a likelier cause" {
  var fund = bought_in_march([100])
  ours = [line("A", 1_100, 10)]
  go_on(edit fund, [merger("B", "A", 1, 1, 41)], ours, [line("A", 1_000, 10), line("B", 100, 10)])
  expect blamed(fund) == ["T1", "missing"]
}

test "confirming one of several expired trades leaves the others as they were" {
  var fund = bought_in_march([100, 50, 30, 7])
  if each(false, true) { fund.close(summary_on(fund, 31)) }
  load_both(edit fund, 61, [line("A", 1_187, 10)], [line("A", 1_007, 10)])
  holding = compared(fund).holdings[0]
  for _ in 0..2 {
    fund.month.review.accept(holding, holding.parts[0], "Settled.", 0, day(61))
  }

  expect trade_standings(fund, 61) == ["confirmed", "reopened", "reopened"]

  // It's a confirmation like any other if it's then put off.
  move(edit fund, "T1", 63, today: 61)
  expect trade_standings(fund, 61) == ["reopened", "reopened", "explained"]
}

test "a trade that was only ever confirmed doesn't keep out a likelier cause" {
  var fund = fund_with([line("A", 1_100, 10)], [line("A", 1_000, 10)], sized([100], 29))
  accept_all(edit fund, "A")
  _ = fund.activity.record(trade("T2", "A", 100, 28, 30))
  expect blamed(fund) == ["T2"]
}
