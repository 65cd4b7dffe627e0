import ./helpers {
  Dozen, Few, Happening, activity_of, day, line, listed, live_through, merger, new_dates, recorded,
  split, trade,
}
import ./figures { Price, Quantity, Ratio }
import ./review { Basis, Standing }
import ./statement { Line }
import ./summary { kind_of }

// A fund with no statements yet.
fn new_fund(movements: [Movement] = []) -> Fund {
  Fund { name: "Test", currency: "GBP", activity: recorded(movements) }
}

// A fund whose two statements are at the end of March.
fn fund_with(manager: [Line], custodian: [Line], movements: [Movement] = []) -> Fund {
  var fund = new_fund(movements)
  load_both(edit fund, 31, manager, custodian)
  fund
}

fn load_both(edit fund: Fund, on: Int, manager: [Line], custodian: [Line]) {
  fund.load(:manager, listed(on, manager))
  fund.load(:custodian, listed(on, custodian))
}

fn compared(fund: Fund) -> Reconciliation { fund.reconciliation() else panic("both are loaded") }

fn summary_on(fund: Fund, today: Int) -> Summary { fund.summary(compared(fund), day(today)) }

fn statuses(summary: Summary) -> List<Text> {
  summary.findings.map(finding => "{finding.code} {finding.status().name}")
}

// At the end of March, A has a trade that settles on April 2, B is 5 short, and C agrees.
fn march() -> Fund {
  manager = [line("A", 150, 2), line("B", 15, 3), line("C", 1, 1)]
  custodian = [line("A", 100, 2), line("B", 10, 3), line("C", 1, 1)]
  var fund = fund_with(manager, custodian, [trade("T1", "A", 50, 31, 33)])
  fund.accept_routine(day(31))
  fund.month.follow_ups["B"] = "Asked the bank."
  fund
}

fn april(manager: [Line], custodian: [Line]) -> Fund {
  var fund = march()
  fund.close(summary_on(fund, 31))
  load_both(edit fund, 61, manager, custodian)
  fund
}

test "the summary separates what's explained from what's open" {
  summary = summary_on(march(), 31)
  expect (summary.difference(), summary.explained, summary.remainder) == (115, 100, 15)
  expect statuses(summary) == ["A explained", "B open"] and summary.agreed_count() == 1
  expect statuses(summary_on(march(), 34)) == ["A reopened", "B open"]
}

test "a chosen review date is used in place of today, but never one before the lists" {
  var fund = march()
  fund.month.review_date = day(2)
  expect summary_on(fund, 90).reviewed_on == day(31)
}

test "differences that cancel out are still open" {
  fund = fund_with([line("A", 200, 5)], [line("A", 100, 10)])
  summary = summary_on(fund, 31)
  expect (summary.remainder, summary.at_stake(), summary.open().size) == (0, 2_000, 1)
}

fn open_after_routine(manager: [Line], custodian: [Line], event: Movement) -> Money {
  var fund = fund_with(manager, custodian, [event])
  fund.accept_routine(day(31))
  summary_on(fund, 31).remainder
}

test "an event that isn't booked is only routine if it leaves the value much as it was" {
  two_for_one = split("A", 2, 1, 20)
  expect open_after_routine([line("A", 200, 5)], [line("A", 100, 5)], two_for_one) == 500
  expect open_after_routine([line("A", 200, 5)], [line("A", 100, 10)], two_for_one) == 0

  // The manager's price should be 32.
  takeover = merger("A", "B", 1, 4, 20)
  expect open_after_routine([line("B", 25, 320)], [line("A", 100, 8)], takeover) == 7_200
}

test "a fraction of a share needs a reason if it's over the tolerance" {
  consolidation = split("A", 1, 3, 20)
  expect open_after_routine([line("A", 100, 2)], [line("A", 100.5, 2)], consolidation) == 0
  expect open_after_routine([line("A", 99, 2)], [line("A", 99.5, 2)], consolidation) == -1
}

type Small = Int where 1 <= it <= 7

test "less than a share is routine for 45 days after an exchange, and a whole one never is" (
  gets: Small,
  gives: Small,
  held: u8,
  is_merger: Bool,
  is_carried: Bool,
) {
  (days_ago, off) = (each(-1, 0, 45, 46), each(Quantity(-1), -0.9999, -0.0001, 0.5, 1, 1.3333))
  (code, old_shares) = (if is_merger { "B" } else { "A" }, Quantity(10_000 + Int(held)))
  new_shares = Ratio { gets, gives }.new_quantity(old_shares)
  var fund = new_fund([merger("A", code, gets, gives, 60 - days_ago)])
  price = Price(gives)
  load_both(edit fund, 60, [line(code, new_shares + off, price)], [line(code, new_shares, price)])
  if is_carried and days_ago >= 0 {
    fund.load(:custodian, listed(59 - days_ago, [line("A", old_shares, Price(gets))]))
  }

  fund.accept_routine(day(60))
  open = summary_on(fund, 60).verdicts().filter(verdict => not verdict.is_explained())
  is_fraction = off.abs() < 1 and 0 <= days_ago <= 45
  expect open.map(verdict => (kind_of(verdict.part.cause).name, verdict.part.quantity))
    == if is_fraction { [] } else { [("missing", off)] }
}

test "an open difference keeps its age and its note from month to month" {
  var fund = april([line("B", 15, 4)], [line("B", 10, 4)])
  fund.close(summary_on(fund, 61))
  load_both(edit fund, 92, [line("B", 15, 4)], [line("B", 10, 4)])
  finding = summary_on(fund, 92).open()[0]
  expect (finding.open_since, finding.follow_up) == (some(day(31)), "Asked the bank.")
}

test "a difference that has gone is listed as cleared" {
  summary = summary_on(april([line("A", 150, 2)], [line("A", 150, 2)]), 61)
  expect summary.findings.is_empty() and summary.cleared.map(finding => finding.code) == ["B"]
}

test "selling as many shares as are missing doesn't clear the difference" {
  var fund = april([line("B", 10, 3)], [line("B", 10, 3)])
  _ = fund.activity.record(trade("T2", "B", -5, 61, 63))
  summary = summary_on(fund, 61)
  expect summary.cleared.is_empty() and summary.open()[0].open_since == day(31)
}

test "a trade that never settled reopens in the next month, and the one after" {
  var fund = april([line("A", 150, 3)], [line("A", 100, 3)])
  expect statuses(summary_on(fund, 61)) == ["A reopened"]
  for month_end in [92, 122] {
    fund.close(summary_on(fund, 0))
    load_both(edit fund, month_end, [line("A", 150, 3)], [line("A", 100, 3)])
    expect statuses(summary_on(fund, month_end)) == ["A reopened"]
  }
}

test "a confirmed trade reopens if the next statement still lacks it" {
  var fund = march()
  holding = compared(fund).holdings[0]
  fund.month.review.accept(holding, holding.parts[0], "They say it settled.", 0, day(40))
  fund.close(summary_on(fund, 40))
  load_both(edit fund, 61, [line("A", 150, 2)], [line("A", 100, 2)])
  expect statuses(summary_on(fund, 61)) == ["A reopened"]
}

// A has a purchase of 50 that takes 31 days to settle, and that the custodian never gets.
fn slow_march() -> Fund {
  fund_with([line("A", 150, 2)], [line("A", 100, 2)], [trade("T1", "A", 50, 31, 62)])
}

test "a slow trade that was accepted with no reason, as it once could be, is open again" {
  var fund = slow_march()
  part = compared(fund).holdings[0].parts[0]
  fund.month.review.acceptances.push(Acceptance { code: "A", part, note: "" })
  fund.accept_routine(day(31))
  expect statuses(summary_on(fund, 31)) == ["A open"]
}

test "a slow trade's reason goes into next month, whenever this one is closed" {
  var fund = slow_march()
  holding = compared(fund).holdings[0]
  fund.month.review.accept(holding, holding.parts[0], "A new issue.", 0, day(31))
  fund.close(summary_on(fund, each(31, 63)))
  load_both(edit fund, 61, [line("A", 150, 3)], [line("A", 100, 3)])
  expect statuses(summary_on(fund, 62)) == ["A explained"]
  expect statuses(summary_on(fund, 63)) == ["A reopened"]
}

// The manager has 200 of A each month, and the custodian has each of these in turn.
fn last_causes(movement: Movement, held: [Quantity]) -> List<Text> {
  var fund = new_fund([movement])
  for month, shares in held {
    load_both(edit fund, 31 + 30 * month, [line("A", 200, 5)], [line("A", shares, 5)])
    fund.close(summary_on(fund, 0))
  }

  fund.closed[held.size - 1].verdicts().map(verdict => kind_of(verdict.part.cause).name)
}

test "shares that go aren't blamed on what the custodian was seen to have booked" {
  for movement in [trade("T1", "A", 100, 18, 20), split("A", 2, 1, 20)] {
    expect last_causes(movement, [200, 100]) == ["missing"]
    expect last_causes(movement, [200, 100, 100]) == ["missing"]
  }
}

test "a fraction of a share doesn't leave a split in doubt" {
  expect last_causes(split("A", 2, 1, 20), [200.5, 100]) == ["missing"]
}

test "an old trade or split may still be blamed if the quantities have never agreed since" {
  for first in [Quantity(100), 90] {
    expect last_causes(trade("T1", "A", 100, 18, 20), [first, 100]) == ["trades"]
    expect last_causes(split("A", 2, 1, 20), [first, 100]) == ["events"]
  }
}

// Each part that has shares, by its trade's reference or else its kind.
fn blamed(fund: Fund) -> List<Text> {
  verdicts = summary_on(fund, 0).verdicts().filter(verdict => verdict.part.quantity != 0)
  verdicts.map(verdict => match verdict.part.cause {
    :unsettled(deal) => deal.reference
    else => kind_of(verdict.part.cause).name
  })
}

// Closes the month, records some more, and loads the next.
fn go_on(edit fund: Fund, movements: [Movement], manager: [Line], custodian: [Line]) {
  filed = summary_on(fund, 0)
  fund.close(filed)
  for movement in movements { _ = fund.activity.record(movement) }
  load_both(edit fund, time.days_between(day(0), filed.date) + 30, manager, custodian)
}

test "missing shares give way only to what their first statement should have shown" {
  (movement, cause) = each(
    (trade("T1", "A", 100, 27, 30), "T1"),
    (trade("T1", "A", 100, 27, 31), "missing"),
    (split("A", 2, 1, 30), "events"),
    (split("A", 2, 1, 31), "missing"),
  )
  (ours, theirs) = ([line("A", 200, 5)], [line("A", 100, 5)])
  var fund = fund_with(ours, theirs)
  fund.load(:custodian, listed(30, theirs))
  if each(false, true) { accept_all(edit fund, "A") }
  go_on(edit fund, [movement], ours, theirs)
  expect blamed(fund) == [cause]
}

test "missing shares don't give way to a later trade in any month, until the gap changes" {
  var fund = fund_with([line("A", 1_100, 10)], [line("A", 1_000, 10)])
  later = [trade("T2", "A", 100, 41, 43), trade("T3", "A", 30, 41, 43)]
  for _ in 0..3 {
    go_on(edit fund, later, [line("A", 1_230, 10)], [line("A", 1_130, 10)])
    expect blamed(fund) == ["missing"]
  }

  fund.load(:custodian, listed(121, [line("A", 1_200, 10)]))
  expect blamed(fund) == ["T3"]
}

test "missing shares don't give way to a trade that was shown beside them, even if it's moved back" {
  var fund = lacking_t1(34)
  fund.load(:manager, listed(31, [line("A", 1_200, 10)]))
  for _ in 0..2 {
    go_on(edit fund, [], [line("A", 1_200, 10)], [line("A", 1_100, 10)])
    move(edit fund, "T1", 30)
    expect blamed(fund) == ["missing"]
  }
}

test "missing shares give way to a later split if the late list still has the old price" {
  var fund = fund_with([line("A", 2_000, 10)], [line("A", 1_000, 10)])
  go_on(edit fund, [split("A", 2, 1, 41)], [line("A", 4_000, 5)], [line("A", 2_000, 10)])
  expect blamed(fund) == ["events"]
}

test "missing shares give way to a split if the manager has the old price, beside a carried list" {
  var fund = fund_with([line("A", 100, 10)], [line("A", 200, 10)])
  (price, cause) = each((Price(10), "events"), (5, "missing"))
  go_on(edit fund, [split("A", 2, 1, 56)], [line("A", 200, price)], [])
  fund.load(:custodian, listed(49, [line("A", 200, 10)]))
  expect blamed(fund) == [cause]
}

test "a list with no price for its shares doesn't make the other's an old one" {
  var fund = fund_with([line("A", 100, 10)], [])
  later = [trade("T1", "A", -100, 35, 37), split("A", 2, 1, 41), trade("T2", "A", 400, 55, 57)]
  go_on(edit fund, later, [], [line("A", 200, 5)])
  fund.load(:manager, listed(50, []))
  expect blamed(fund) == ["missing"]
}

test "missing shares stay missing under matched codes, or once they're less than a share" {
  var fund = fund_with([line("M", 1_005, 10)], [line("C", 1_000, 10)])
  go_on(edit fund, [split("C", 1, 10, 41)], [line("M", 100.5, 100)], [line("C", 100, 100)])
  fund.join([("M", "C")])
  expect blamed(fund) == ["missing"]
}

data Bargain { lots: Small, is_sale: Bool, has_failed: Bool }

fn Bargain.shares(self) -> Quantity {
  Quantity(if @is_sale { -10 * @lots } else { 10 * @lots })
}

// They're all dealt on March 27.
fn bargains_due(bargains: [Bargain], settles: Int) -> List<Movement> {
  List.filled_by(bargains.size, at => trade("T{at}", "A", bargains[at].shares(), 27, settles))
}

fn shares_by_standing(fund: Fund, standing: Standing) -> Quantity {
  trades = summary_on(fund, 62).verdicts_of(:trades)
  trades.filter(it => it.standing == standing).sum(it => it.part.quantity)
}

test "whichever accepted trades fail, their shares reopen, though a split may fit them too" (
  bargains: [Bargain; 12],
  has_split: Bool,
) {
  dealt = bargains.sum(it => it.shares())
  lacking = bargains.filter(it => it.has_failed).sum(it => it.shares())

  // The custodian is left with half of the manager's shares, as if it had overlooked the split.
  (ours, size) = (2 * lacking, if has_split { 2 } else { 1 })
  var fund =
    fund_with([line("A", ours, 10)], [line("A", ours - dealt, 10)], bargains_due(bargains, 34))
  fund.accept_routine(day(31))
  splits: List<Movement> = if has_split { [split("A", 2, 1, 41)] } else { [] }
  go_on(edit fund, splits, [line("A", ours * size, 5)], [line("A", lacking * size, 5)])
  expect shares_by_standing(fund, :reopened) == lacking * size
  expect blamed(fund).all(cause => cause.starts_with("T"))
}

test "whichever two trades are overdue, nothing is missing" (
  bargains: [Bargain; 7],
  first: Small,
  second: Small,
) {
  lacking = Set.of([first, second]).map(at => bargains[at - 1].shares()).sum()
  fund = fund_with([line("A", 900 + lacking, 10)], [line("A", 900, 10)], bargains_due(bargains, 29))
  expect shares_by_standing(fund, :open) == lacking and blamed(fund).size <= 2
}

fn sized(shares: [Quantity], settles: Int) -> List<Movement> {
  List.filled_by(shares.size, at => trade("T{at + 1}", "A", shares[at], 27, settles))
}

// March was closed with these purchases unsettled, and the custodian has 1,000 of A throughout.
fn bought_in_march(shares: [Quantity], are_accepted: Bool = true) -> Fund {
  ours = [line("A", 1_000 + shares.sum(), 10)]
  var fund = fund_with(ours, [line("A", 1_000, 10)], sized(shares, 34))
  if are_accepted { fund.accept_routine(day(31)) }
  fund
}

fn blamed_for(take fund: Fund, lacking: Quantity, later: [Movement] = []) -> List<Text> {
  go_on(edit fund, later, [line("A", 2 * lacking, 10)], [line("A", lacking, 10)])
  blamed(fund)
}

test "expired explanations go before an event or one trade, and those before two trades" {
  (one, doubled) = (trade("L1", "A", 150, 41, 43), split("A", 2, 1, 41))
  expect blamed_for(bought_in_march([50, 25, 15]), 150, [one, doubled]) == ["T1", "T2"]
  expect blamed_for(bought_in_march([50, 25, 15], are_accepted: false), 150, [one, doubled])
    == ["events"]
  unaccepted = bought_in_march([100, 50, 30], are_accepted: false)
  expect blamed_for(unaccepted, 150, [one]) == ["L1"]
  expect blamed_for(unaccepted, 150, [trade("L2", "A", 50, 41, 43)]) == ["T1", "T2"]
}

test "last month's missing shares go before trades whose explanations have expired" {
  var fund = bought_in_march([100, 50])
  fund.load(:custodian, listed(31, [line("A", 900, 10)]))
  expect blamed_for(fund, 100) == ["missing"]
}

test "all of the expired trades are suspected first, and then the fewest and latest" {
  expect blamed_for(bought_in_march([100, -100, 50]), 50) == ["T1", "T2", "T3"]
  expect blamed_for(bought_in_march([60, 60, 20, 40]), 60) == ["T2"]
}

test "an expired trade before the last twelve is found only with all the rest, or with one other" {
  fund = bought_in_march(List.filled_by(13, at => Quantity(2.pow(at))))
  expect blamed_for(fund, 8_191).size == 13 and blamed_for(fund, 8_190).size == 12
  expect blamed_for(fund, 3) == ["T1", "T2"] and blamed_for(fund, 7) == ["missing"]
}

test "a merger isn't suggested for one company if the other's gap has a likelier cause" {
  var fund = bought_in_march([100])
  ours = [line("A", 1_100, 10)]
  go_on(edit fund, [merger("B", "A", 1, 1, 41)], ours, [line("A", 1_000, 10), line("B", 100, 10)])
  expect blamed(fund) == ["T1", "missing"]
}

test "confirming one of several expired trades leaves the others as they were" {
  var fund = bought_in_march([100, 50, 30, 7])
  if each(false, true) { fund.close(summary_on(fund, 31)) }
  load_both(edit fund, 61, [line("A", 1_187, 10)], [line("A", 1_007, 10)])
  holding = compared(fund).holdings[0]
  for _ in 0..2 {
    fund.month.review.accept(holding, holding.parts[0], "Settled.", 0, day(61))
  }

  expect trade_standings(fund, 61) == ["confirmed", "reopened", "reopened"]

  // It's a confirmation like any other if it's then put off.
  move(edit fund, "T1", 63, today: 61)
  expect trade_standings(fund, 61) == ["reopened", "reopened", "explained"]
}

test "a trade that was only ever confirmed doesn't keep out a likelier cause" {
  var fund = fund_with([line("A", 1_100, 10)], [line("A", 1_000, 10)], sized([100], 29))
  accept_all(edit fund, "A")
  _ = fund.activity.record(trade("T2", "A", 100, 28, 30))
  expect blamed(fund) == ["T2"]
}

test "an open difference follows its shares through a merger" {
  var fund = april([line("D", 30, 2)], [line("D", 20, 2)])
  _ = fund.activity.record(merger("B", "D", 2, 1, 45))
  summary = summary_on(fund, 61)
  expect summary.cleared.is_empty() and summary.open()[0].open_since == day(31)
}

test "an open difference follows a merger even if a list has an empty line for the old company" {
  var fund = april([line("D", 30, 2)], [line("B", 0, 3), line("D", 20, 2)])
  _ = fund.activity.record(merger("B", "D", 2, 1, 45))
  summary = summary_on(fund, 61)
  expect summary.cleared.is_empty() and summary.open()[0].open_since == day(31)
}

test "when two differences become one, a note isn't lost to the one that has none" {
  var fund = fund_with([line("A", 30, 1), line("B", 20, 1)], [], [merger("A", "B", 1, 1, 45)])
  fund.month.follow_ups[each("A", "B")] = "Asked the bank."
  fund.close(summary_on(fund, 31))
  load_both(edit fund, 61, [line("B", 50, 1)], [])
  expect summary_on(fund, 61).open().map(finding => finding.follow_up) == ["Asked the bank."]
}

test "a difference stays with the old company while a list still has its shares" {
  var fund = april([line("D", 30, 2)], [line("B", 10, 3)])
  _ = fund.activity.record(merger("B", "D", 2, 1, 45))
  ages = summary_on(fund, 61).findings.map(finding => (finding.code, finding.open_since))
  expect ages == [("D", none), ("B", day(31))]
}

fn drifts(summary: Summary) -> List<Text> {
  summary.drifts.map(drift => {
    quantity = if drift.quantity is some(known) { "{known.to_int(:down)}" } else { "unknown" }
    "{drift.name}: {drift.party.name} {quantity} {drift.code}"
  })
}

test "each list that has changed by itself is named, if the difference was of missing shares" {
  expect drifts(summary_on(april([], []), 61)) == ["B plc: manager -15 B", "B plc: custodian -10 B"]

  // B is still open here, and only its price was open in the month before it went.
  var fund = april([line("B", 10, 4)], [line("B", 10, 3)])
  expect drifts(summary_on(fund, 61)) == ["B plc: manager -5 B"]
  fund.close(summary_on(fund, 61))
  load_both(edit fund, 92, [], [])
  expect summary_on(fund, 92).cleared.size == 1 and drifts(summary_on(fund, 92)).is_empty()
}

test "the lists are checked for missing shares that were accepted, even in a reopened month" {
  var fund = march()
  holding = compared(fund).holdings[1]
  fund.month.review.accept(holding, holding.parts[0], "Out on loan.", 0, day(31))
  fund.close(summary_on(fund, 31))
  load_both(edit fund, 122, [line("B", 17, 3)], [line("B", 17, 3)])
  _ = fund.activity.record(trade("T2", "B", 7, 40, 42))
  for _ in 0..2 {
    expect drifts(summary_on(fund, 122)) == ["B plc: manager -5 B"]
    fund.close(summary_on(fund, 122))
    fund.reopen()
  }
}

test "shares that are written off behind a merger are seen, though one list hasn't booked it" {
  var fund = april([line("D", 20, 1.5)], [line("B", 10, 3)])
  _ = fund.activity.record(merger("B", "D", 2, 1, 45))
  holding = compared(fund).holdings[1]
  fund.month.review.accept(holding, holding.parts[0], "The bank is booking it.", 0, day(61))
  expect drifts(summary_on(fund, 61))
    == ["B plc: manager -10 D", "B plc: custodian 10 B", "B plc: custodian -20 D"]
}

test "if two differences have become one, what was written off is said once" {
  var fund = fund_with([line("A", 30, 1), line("B", 20, 1)], [], [merger("A", "B", 1, 1, 45)])
  fund.close(summary_on(fund, 31))
  load_both(edit fund, 61, [], [])
  expect drifts(summary_on(fund, 61)) == ["A plc: manager -50 B"]
}

test "a last statement that can't be carried doesn't pass for one that fits" {
  var fund = april([], [])
  for on in [40, 55] { _ = fund.activity.record(split("B", 1_000_000, 1, on)) }
  expect drifts(summary_on(fund, 61)) == ["B plc: manager unknown B", "B plc: custodian unknown B"]
}

test "a closed month's statement can't be loaded again" {
  var fund = april([], [])
  expect fund.load(:manager, listed(31, [])) fails AlreadyClosed { .. }
}

test "a fund reads back as it was saved" {
  var fund = april([line("A", 150, 3)], [line("A", 100, 3)])
  _ = fund.activity.record(split("A", 2, 1, 70))
  expect json.decode<Fund>(json.encode(fund)) == fund
}

test "a month that's reopened is as it was, but it's too late once the next has begun" {
  var fund = march()
  fund.close(summary_on(fund, 31))
  fund.reopen()
  expect fund == march()
  expect not april([], []).can_reopen()
}

test "closing forgets old trades, and loading one again doesn't apply it again" {
  var fund = april([line("A", 150, 2)], [line("A", 150, 2)])
  fund.close(summary_on(fund, 61))
  load_both(edit fund, 92, [line("A", 150, 2)], [line("A", 150, 2)])
  fund.close(summary_on(fund, 92))
  expect fund.activity.record(trade("T1", "A", 50, 31, 33))
  load_both(edit fund, 122, [line("A", 150, 2)], [line("A", 150, 2)])
  expect summary_on(fund, 122).findings.is_empty()
}

test "closing keeps an old split for as long as a trade that was dealt before it is unsettled" {
  var fund = april([line("A", 300, 1)], [line("A", 200, 1)])
  _ = fund.activity.record(split("A", 2, 1, 40))
  for month_end in [92, 122, 153] {
    fund.close(summary_on(fund, 0))
    load_both(edit fund, month_end, [line("A", 300, 1)], [line("A", 200, 1)])
    expect statuses(summary_on(fund, 0)) == ["A reopened"]
  }

  load_both(edit fund, 153, [line("A", 300, 1)], [line("A", 300, 1)])
  fund.close(summary_on(fund, 0))
  expect fund.activity.movements.is_empty()
}

test "a quarter that's reopened still follows an open difference through a merger" {
  var fund = march()
  fund.close(summary_on(fund, 31))
  load_both(edit fund, 122, [line("D", 30, 2)], [line("D", 20, 2)])
  _ = fund.activity.record(merger("B", "D", 2, 1, 45))
  filed = summary_on(fund, 122)
  fund.close(filed)
  fund.reopen()
  expect summary_on(fund, 122) == filed and filed.cleared.is_empty()
}

test "a quarter that's reopened is still checked against the last, through its early trades" {
  var fund = march()
  fund.close(summary_on(fund, 31))
  load_both(edit fund, 122, [line("B", 17, 3)], [line("B", 17, 3)])
  _ = fund.activity.record(trade("T2", "B", 7, 40, 42))
  for _ in 0..2 {
    fund.close(summary_on(fund, 122))
    fund = json.decode<Fund>(json.encode(fund))
    fund.reopen()
    expect drifts(summary_on(fund, 122)) == ["B plc: manager -5 B"]
  }

  // An earlier version kept nothing of the month before.
  fund.earlier_counts = Map()
  expect summary_on(fund, 122).cleared.size == 1 and drifts(summary_on(fund, 122)).is_empty()
}

// One party's list is up to two weeks older than the other's, which may have 1.5 shares too many.
data Period { extra_months: Few, earlier: Party, weeks_earlier: Few, is_wrong: Bool }

fn load_period(edit fund: Fund, history: Activity, period: Period, last_day: Int) {
  for party in Party.all {
    on = if party == period.earlier { last_day - 7 * period.weeks_earlier } else { last_day }
    var shares = live_through(history, on, party)
    if period.is_wrong and party != period.earlier { shares[0] += 1.5 }
    fund.load(party, listed(on, [0, 1, 2].map(company => line("{company}", shares[company], 0))))
  }
}

fn accept_slow_trades(edit fund: Fund, today: Int) {
  for holding in compared(fund).holdings {
    for part in holding.parts {
      if part.cause is :unsettled(deal)
          and day(today) <= deal.settles
          and time.days_between(deal.dealt, deal.settles) > 30 {
        fund.month.review.accept(holding, part, "Agreed with the broker.", 0, day(today))
      }
    }
  }
}

// The shares that a period's wrong list has too many of, once they've been through these events.
fn surplus(period: Period?, party: Party, code: Str, events: [Event]) -> Quantity {
  if period?.is_wrong != true or period?.earlier == party { return 0 }
  var held: (Text, Quantity) = ("0", 1.5)
  for event in events {
    if event.code == held.0 { held = (event.new_code, held.1 * event.ratio.gets) }
  }

  if held.0 == code { held.1 } else { 0 }
}

test "month after month, the only thing that's left open is what a list really has wrong" (
  happenings: [Happening; 6],
  periods: [Period; 4],
) {
  history = activity_of(happenings, days_a_turn: 14)
  var fund = new_fund(history.movements), today = 0
  var last: Period? = none
  for period in periods {
    began = today
    today += 28 * (1 + period.extra_months)
    load_period(edit fund, history, period, today)
    fund.accept_routine(day(today))
    accept_slow_trades(edit fund, today)
    filed = summary_on(fund, today)
    left_open = filed.open().map(finding => {
      open = finding.verdicts.filter(verdict => not verdict.is_explained())
      (finding.code, open.map(verdict => verdict.part))
    })

    wrong: Quantity = if period.earlier == :custodian { 1.5 } else { -1.5 }
    missing = Part { cause: :missing, quantity: wrong, amount: 0 }
    expect left_open == if period.is_wrong { [("0", [missing])] } else { [] }
    was_wrong = last?.is_wrong == true
    expect filed.cleared.size == if was_wrong and not period.is_wrong { 1 } else { 0 }
    since = history.events().filter(event => day(began) < event.date <= day(today))
    for party in Party.all {
      for code in ["0", "1", "2"] {
        beyond = surplus(period, party, code, []) - surplus(last, party, code, since)
        said = filed.drifts.filter(drift => drift.party == party and drift.code == code)
        expect said.map(it => it.quantity) == if was_wrong and beyond != 0 { [beyond] } else { [] }
      }
    }

    last = period

    fund.close(filed)
    var reopened = copy fund
    reopened.reopen()
    expect summary_on(reopened, today) == filed
  }
}

// A list that has booked a split has the new price.
fn price_on(on: Int, code: Str, history: Activity) -> Price {
  var price = 6.pow(6)
  for event in history.events() {
    if event.is_split() and event.code == code and event.date <= day(on) {
      price /= event.ratio.gets
    }
  }

  Price(price)
}

// Trades are in round lots, so that one, two or a split often fit the missing shares exactly.
test "shares that stay missing are called so month after month, whatever else both lists book" (
  drawn: [Happening; 6],
  periods: [Period; 4],
  lots: Few,
) {
  happenings = drawn.map(it => match it {
    :deal(company, shares, on, takes) => Happening.deal(company, 50 * (shares % 3), on, takes)
    else => it
  })

  history = activity_of(happenings, days_a_turn: 14)
  lost = trade("Unrecorded", "0", [Quantity(-50), -100, 100][lots], 1, 1)
  true_of_custodian = recorded(history.movements + [lost])
  var fund = new_fund(history.movements), today = 7
  for month, period in periods {
    for party in Party.all {
      on = if month > 0 and party == period.earlier {
        today - 7 * period.weeks_earlier
      } else {
        today
      }

      shares = live_through(if party == :manager { history } else { true_of_custodian }, on, party)
      lines = [0, 1, 2].map(at => line("{at}", shares[at], price_on(on, "{at}", history)))
      fund.load(party, listed(on, lines))
    }

    filed = summary_on(fund, today)
    (owed, held) =
      (live_through(history, today, :custodian), live_through(true_of_custodian, today, :custodian))
    for company in 0..3 {
      verdicts = filed.findings.filter(it => it.code == "{company}").flat_map(it => it.verdicts)
      missing = verdicts.filter(it => it.part.cause == :missing).sum(it => it.part.quantity)
      expect missing == owed[company] - held[company]
    }

    fund.close(filed)
    fund.remove_month(copy fund.closed[0].date)
    fund = json.decode<Fund>(json.encode(fund))
    today += 28 * (1 + period.extra_months)
  }
}

// Closes a month for each of the custodian's quantities, and loads the trade again before each.
fn closed_months(manager: Quantity, custodian: [Quantity], removes: Bool) -> Fund {
  var fund = new_fund()
  for month, shares in custodian {
    if removes { fund.remove_month(day(31)) }
    _ = fund.activity.record(trade("T1", "A", 100, 13, 15))
    load_both(edit fund, 31 + 30 * month, [line("A", manager, 10)], [line("A", shares, 10)])
    fund.close(summary_on(fund, 0))
  }

  fund
}

test "a removed month still shows that an old trade was booked, if it did" {
  first = each(Quantity(1_100), 1_000, 990)
  fund = closed_months(1_100, [first, 1_000, 1_000, 1_000], removes: true)
  expect fund.closed
    == closed_months(1_100, [first, 1_000, 1_000, 1_000], removes: false).closed[1..]
  expect fund.closed[2].verdicts().map(verdict => kind_of(verdict.part.cause).name)
    == if first == 1_100 { ["missing"] } else { ["trades"] }
}

test "only the oldest month can be removed, and only if two would remain" {
  var fund = closed_months(1, [1, 1, 1], removes: false)
  for on in [61, 91, 31, 61] { fund.remove_month(day(on)) }
  expect fund.closed.map(summary => summary.date) == [day(61), day(91)]
}

// The custodian's list may lack one of the happenings, and may have lost some of company 0.
data Slips { lacks: Few?, lost: Few, removals: Few, is_reopened: Bool }

test "whichever months are removed, and whenever, the others come out the same" (
  happenings: [Happening; 3],
  months: [Slips; 6],
) {
  history = activity_of(happenings, days_a_turn: 14)
  var funds = List.filled(2, new_fund())
  for month, slips in months {
    today = 28 * (month + 1)
    var booked = copy history
    if slips.lacks is some(at) and history.movements.get(at) is some(lacking) {
      booked.remove(lacking)
    }

    var theirs = live_through(booked, today, :custodian)
    theirs[0] -= Quantity(50 * slips.lost)
    lists = [live_through(history, today, :manager), theirs].map(
      shares => [0, 1, 2].map(company => line("{company}", shares[company], 1))
    )

    for which, edit fund in funds {
      for movement in history.movements { _ = fund.activity.record(movement) }
      load_both(edit fund, today, lists[0], lists[1])
      fund.accept_routine(day(today))
      fund.close(summary_on(fund, today))
      for _ in 0..which * slips.removals { fund.remove_month(copy fund.closed[0].date) }
      fund = json.decode<Fund>(json.encode(fund))
      if slips.is_reopened {
        fund.reopen()
        fund.close(summary_on(fund, today))
      }
    }

    expect funds[1].closed == funds[0].closed[funds[1].removed.size..]
  }
}

test "removing a month frees nearly all of its room, whatever its holdings differ by" {
  (settles, percent_left) = each((none, 5), (some(33), 3), (some(31), 3))
  codes = List.filled_by(200, number => "S{number}")
  trades = codes.filter_map(code => trade("T{code}", code, 10, 30, try settles))
  var fund = new_fund(trades)
  for on in [31, 61, 91] {
    load_both(
      edit fund,
      on,
      codes.map(code => line(code, 110, 5)),
      codes.map(code => line(code, 100, 5)),
    )
    fund.close(summary_on(fund, 0))
  }

  without = json.encode(Fund { ..fund, closed: fund.closed[1..] }).size
  room = json.encode(fund).size - without
  fund.remove_month(day(31))
  expect 100 * (json.encode(fund).size - without) < percent_left * room
}

fn gaps(fund: Fund) -> List<Text> {
  compared(fund).holdings.map(holding => {
    gap = holding.manager.quantity - holding.custodian.quantity
    "{holding.code} {holding.name} {gap.to_int(:down)}"
  })
}

test "a holding has the manager's code and name, or else the custodian's" {
  var fund = fund_with([line("M", 10, 1)], [line("C", 6, 1), line("D", 3, 1)])
  fund.join([("C", "M"), ("Z", "D")])
  expect gaps(fund) == ["M M plc 4", "D D plc -3"]
}

test "pairs are matched whole or not at all" {
  var fund = fund_with([], [], [split("M", 2, 1, 29), split("C", 3, 1, 29)])
  expect fund.join([("A", "B"), ("M", "C")]) fails Clash { .. }
  expect fund.matches == Matches()
}

// Each of a company's three codes, such as "1b". A split may give a new code too.
fn alias(company: Str, which: Few) -> Text { "{company}{["a", "b", "c"][which]}" }

fn aliased(movement: Movement, which: Few, new: Few) -> Movement {
  match movement {
    :trade(deal) => :trade(Trade { ..deal, code: alias(deal.code, which) })
    :event(event) => :event(Event {
      ..event,
      code: alias(event.code, which),
      new_code: alias(event.new_code, new),
    })
  }
}

fn alias_pairs() -> List<Pair> {
  ["0", "1", "2"].flat_map(it => [(alias(it, 0), alias(it, 1)), (alias(it, 2), alias(it, 1))])
}

// What a summary says, without its codes' letters.
fn figures_of(summary: Summary) -> List<Text> {
  findings = (summary.findings + summary.cleared).map(finding => {
    parts = finding.verdicts.map(
      it => "{kind_of(it.part.cause).name} {it.part.quantity} {it.part.amount} {it.standing.name}"
    )
    "{finding.code.first_bytes(1)} {finding.open_since else summary.date} {parts.join(", ")}"
  })

  totals = [summary.manager, summary.custodian].map(it => "{it.stated} {it.carried}")
  totals + findings + summary.drifts.map(it => "{it.code.first_bytes(1)} {it.quantity else 0}")
}

// A party has two lines for each company, under any of its codes.
data Listing { days_early: Dozen, shares: [(u8, Few, Few); 3], price: Few }

fn load_listing(edit fund: Fund, party: Party, listing: Listing, on: Int, has_aliases: Bool) {
  var lines = List<Line>()
  for company, (shares, first, second) in listing.shares {
    for (which, quantity) in [(first, 50 * Int(shares % 4)), (second, 50)] {
      code = if has_aliases { alias("{company}", which) } else { "{company}" }
      lines.push(line(code, Quantity(quantity), Price(1 + listing.price)))
    }
  }

  fund.load(party, listed(on + 1 - listing.days_early, lines))
}

// Records everything twice. A split may be recorded as a merger into another of the company's
// codes, unless that would clash with a real merger on its day.
fn record_aliased(edit fund: Fund, history: Activity, choices: [[Few; 3]]) {
  for at, movement in history.movements {
    [first, second, new] = choices[at]
    is_alone = history.events().count(it => it.date == movement.booked_on(:manager)) <= 1
    for which in [first, second] {
      keeps_code = movement is :event(event) and event.is_split() and not is_alone
      _ = fund.activity.record(aliased(movement, which, if keeps_code { which } else { new }))
    }
  }
}

test "matched codes give what one code would, month after month, though all is recorded twice" (
  happenings: [Happening; 6],
  choices: [[Few; 3]; 6],
  months: [[Listing; 2]; 5],
) {
  history = activity_of(happenings, days_a_turn: 14)
  var plain = new_fund(history.movements)
  var fund = new_fund()
  record_aliased(edit fund, history, choices)
  for month, listings in months {
    today = 34 + 28 * month
    for at, party in Party.all {
      load_listing(edit plain, party, listings[at], today, has_aliases: false)
      load_listing(edit fund, party, listings[at], today, has_aliases: true)
    }

    if month == 0 { fund.join(alias_pairs()) }
    plain.accept_routine(day(today))
    fund.accept_routine(day(today))
    expect figures_of(summary_on(fund, today)) == figures_of(summary_on(plain, today))
    plain.close(summary_on(plain, today))
    fund.close(summary_on(fund, today))
    fund = json.decode<Fund>(json.encode(fund))
  }
}

fn accept_all(edit fund: Fund, code: Str) {
  for holding in compared(fund).holdings.filter(it => it.code == code) {
    for part in holding.parts {
      fund.month.review.accept(holding, part, "Agreed.", 0, day(31))
    }
  }
}

test "an acceptance lapses if matching or taking out changes its figures" {
  var fund = fund_with([line("M", 1_000, 10)], [line("C", 600, 10)])
  accept_all(edit fund, "M")
  fund.join([("M", "C")])
  expect statuses(summary_on(fund, 31)) == ["M open"]
  accept_all(edit fund, "M")
  fund.take_out(each("M", "C"))
  expect statuses(summary_on(fund, 31)) == ["M open", "C open"]
}

test "an acceptance holds while its figures do, whichever code they're shown under" {
  (cause, code) = (each("missing", "split"), each("A", "B"))
  movements: List<Movement> = if cause == "split" { [split("A", 2, 1, 20)] } else { [] }
  var fund = fund_with([line("A", 20, 1), line("B", 0, 1)], [line("A", 10, 1)], movements)
  accept_all(edit fund, "A")
  fund.join([("A", "B")])
  expect statuses(summary_on(fund, 31)) == ["B explained"]
  fund.take_out(code)
  expect statuses(summary_on(fund, 31)) == ["A explained"]
}

test "one holding's acceptance never passes to another with the same figures" {
  var fund = fund_with([line("A", 10, 1), line("B", 10, 1)], [])
  accept_all(edit fund, "A")
  fund.join([("A", "B")])
  if each(false, true) { fund.unload(:custodian) }
  fund.take_out("A")
  fund.load(:custodian, listed(31, []))
  expect statuses(summary_on(fund, 31)) == ["A open", "B open"]
}

fn trade_standings(fund: Fund, today: Int) -> List<Text> {
  summary_on(fund, today).verdicts_of(:trades).map(verdict => Text(verdict.standing.name))
}

test "a trade stays accepted whichever holding it's in, even if it was accepted last month" {
  var fund = fund_with([line("M", 110, 1)], [line("C", 100, 1)], [trade("T1", "B", 10, 30, 55)])
  is_matched_first = each(false, true)
  if is_matched_first { fund.join([("M", "C"), ("C", "B")]) }
  fund.accept_routine(day(31))
  if each(false, true) {
    fund.close(summary_on(fund, 31))
    load_both(edit fund, 50, [line(each("M", "C"), 110, 2)], [line("C", 100, 2)])
  }

  if not is_matched_first { fund.join([("M", "C"), ("C", "B")]) }
  expect not fund.has_new_work() and trade_standings(fund, 55) == ["explained"]
  fund.take_out(each("M", "B"))
  expect trade_standings(fund, 55) == ["explained"] and trade_standings(fund, 56) == ["reopened"]
}

test "a note from this month goes with its holding" {
  var fund = fund_with([line("M", 1_000, 10)], [line("C", 600, 10)])
  fund.month.follow_ups["C"] = "Asked the bank."
  fund.join([("M", "C")])
  expect summary_on(fund, 31).findings[0].follow_up == "Asked the bank."
  fund.month.follow_ups["M"] = ""
  expect summary_on(fund, 31).findings[0].follow_up == ""
}

// March was closed with 1,000 of M on the manager's list, and this many of C on the custodian's.
fn after_march(held: Quantity, pairs: [Pair], movements: [Movement] = []) -> Fund {
  var fund = fund_with([line("M", 1_000, 10)], [line("C", held, 10)], movements)
  fund.join(pairs)
  fund.month.follow_ups["C"] = "Asked the bank."
  fund.close(summary_on(fund, 31))
  load_both(edit fund, 61, [line("M", 1_000, 10)], [line("C", held, 10)])
  fund
}

fn ages(summary: Summary) -> List<(Text, Date?)> {
  summary.open().map(finding => (finding.code, finding.open_since))
}

test "differences under codes since matched have the oldest date, and one of their notes" {
  var fund = after_march(600, [])
  load_both(edit fund, 61, [line("N", 1_000, 10)], [line("C", 600, 10)])
  fund.close(summary_on(fund, 61))
  load_both(edit fund, 92, [line("N", 1_000, 10)], [line("C", 600, 10)])
  fund.join([("N", "C")])
  summary = summary_on(fund, 92)
  expect ages(summary) == [("N", day(31))] and summary.open()[0].follow_up == "Asked the bank."
  expect summary.cleared.is_empty() and summary.drifts.is_empty()
}

test "a difference stays with the code that it was shown under, whichever is taken out" {
  var fund = after_march(600, [("C", "M")])
  fund.take_out(each("M", "C"))
  expect ages(summary_on(fund, 61)) == [("M", day(31)), ("C", none)]
}

test "taking a code out doesn't hide what its list has written off" {
  var fund = after_march(600, [("M", "C")])
  fund.load(:custodian, listed(61, [line("C", 500, 10)]))
  fund.take_out("C")
  expect drifts(summary_on(fund, 61)) == ["C, once matched with M plc: custodian -100 C"]
}

test "what was in doubt under one code is in doubt under all, even once its month is removed" {
  (was_matched, is_removed) = (each(false, true), each(false, true))
  var fund = after_march(890, if was_matched { [("M", "C"), ("M", "B")] } else { [] })
  for on in [92, 122] {
    fund.close(summary_on(fund, 0))
    load_both(edit fund, on, [line("M", 1_000, 10)], [line("C", 890, 10)])
  }

  fund.close(summary_on(fund, 0))
  if is_removed { fund.remove_month(day(31)) }
  _ = fund.activity.record(trade("T1", "B", 100, 13, 15))
  if was_matched { fund.take_out("B") } else { fund.join([("M", "B")]) }
  code = if was_matched { "B" } else { "M" }
  load_both(edit fund, 153, [line(code, 1_000, 10)], [line(code, 900, 10)])
  expect trade_standings(fund, 153) == ["open"]
}

test "closing doesn't let an event's second record count in place of its first" {
  // The trade is in the new shares. It would be split again if the later record counted.
  movements = [split("M", 2, 1, 1), split("C", 2, 1, 10), trade("T1", "C", 100, 5, 200)]
  var fund = after_march(900, [("M", "C")], movements)
  for on in [92, 122] {
    fund.close(summary_on(fund, 0))
    load_both(edit fund, on, [line("M", 1_000, 10)], [line("C", 900, 10)])
    expect summary_on(fund, on).verdicts().map(verdict => verdict.part.quantity) == [100]
  }
}

test "a closed month stays as it was filed, until it's reopened under today's matches" {
  var fund = fund_with([line("M", 1_000, 10)], [line("C", 600, 10)])
  filed = summary_on(fund, 31)
  fund.close(filed)
  fund.join([("M", "C")])
  expect fund.closed == [filed]
  fund.reopen()
  expect gaps(fund) == ["M M plc 400"]
}

fn news(summary: Summary) -> List<Text> {
  summary.news.made.map(it => "{it.first.name} with {it.second.name}")
    + summary.news.taken_out.map(it => "{it.first.name} from {it.second.name}")
}

test "a reopened month reports what was done to the matches in it, and since" {
  var fund = after_march(600, [("M", "C")])
  expect news(fund.closed[0]) == ["M plc with C plc"] and news(summary_on(fund, 61)).is_empty()
  load_both(
    edit fund,
    61,
    [line("M", 1_000, 10), line("N", 1, 1)],
    [line("C", 600, 10), line("D", 1, 1)],
  )
  fund.join([("D", "N")])
  fund.close(summary_on(fund, 61))
  fund.take_out("C")
  fund.reopen()
  expect news(summary_on(fund, 61)) == ["N plc with D plc", "C plc from M plc"]
  fund.join([("C", "M")])
  expect news(summary_on(fund, 61)) == ["N plc with D plc"]
}

test "a code that has gone from the statements is reported with the name that its difference had" {
  var fund = after_march(600, [])
  fund.load(:manager, listed(61, [line("N", 1_000, 10)]))
  fund.join([("M", "N")])
  expect news(summary_on(fund, 61)) == ["N plc with M plc"]
}

type Letter = Int where 0 <= it <= 4
type Rematch = join(Letter, Letter) | take_out(Letter)

fn rematch_all(edit fund: Fund, acts: [Rematch]) {
  for act in acts {
    match act {
      :join(a, b) => fund.join([("{a}", "{b}")])
      :take_out(code) => fund.take_out("{code}")
    }
  }
}

test "whatever is matched or taken out, no total moves and no open difference is lost" (
  in_march: [Rematch; 3],
  in_april: [Rematch; 4],
  shares: [Few; 6],
) {
  lists = [0, 2].map(
    from => List.filled_by(3, at => line("{from + at}", Quantity(shares[from / 2 * 3 + at]), 1))
  )
  var fund = fund_with(lists[0], lists[1])
  stated = summary_on(fund, 31)
  rematch_all(edit fund, in_march)
  fund.close(summary_on(fund, 31))
  load_both(edit fund, 61, lists[0], lists[1])
  rematch_all(edit fund, in_april)
  summary = summary_on(fund, 61)
  expect (summary.manager.carried, summary.custodian.carried)
    == (stated.manager.stated, stated.custodian.stated)
  expect summary.drifts.is_empty()
  for was in fund.closed[0].open() {
    is_open = summary.open().any(it => it.codes().has(was.code) and it.open_since == day(31))
    expect is_open != summary.cleared.any(it => it.name == was.name)
  }
}

fn move(edit fund: Fund, reference: Str, to: Int, today: Int = 31) {
  fund.move_trades(new_dates([(reference, to)]), day(today))
}

// The custodian lacks T1, which was dealt on March 27 and is recorded under B, a code of A's.
fn lacking_t1(settles: Int) -> Fund {
  movements = [trade("T1", "B", 100, 27, settles)]
  var fund = fund_with([line("A", 1_100, 10)], [line("A", 1_000, 10)], movements)
  fund.join([("A", "B")])
  fund
}

fn trade_notes(fund: Fund) -> List<Text> {
  summary_on(fund, 0).verdicts_of(:trades).map(verdict => verdict.note)
}

test "an acceptance goes with its trade, and expires by the new date" {
  var fund = lacking_t1(34)
  accept_all(edit fund, "A")
  to = each(32, 37, 90)
  move(edit fund, "T1", to)
  expect trade_standings(fund, to) == ["explained"] and trade_notes(fund) == ["Agreed."]
  expect trade_standings(fund, to + 1) == ["reopened"]
}

test "a move accepts nothing, and leaves other acceptances as they were" {
  var fund = march()
  accept_all(edit fund, "B")
  _ = fund.activity.record(trade("T2", "C", 5, 31, 33))
  before = copy fund.month.review
  move(edit fund, "T2", 35)
  expect fund.month.review == before and trade_standings(fund, 31) == ["explained", "open"]
}

test "a confirmation goes with its trade, but expires if that's put off past the review date" {
  (to, on_the_day, after) = each(
    (28, "confirmed", "confirmed"),
    (31, "confirmed", "confirmed"),
    (32, "explained", "reopened"),
  )
  var fund = lacking_t1(29)
  accept_all(edit fund, "A")

  // The review date is March 31, whether that's today, her choice or the lists' date.
  (chosen, today) = each((none, 31), (some(day(31)), 90), (none, 2))
  fund.month.review_date = chosen
  move(edit fund, "T1", to, today: today)
  fund.month.review_date = none
  expect trade_standings(fund, to) == [on_the_day] and trade_standings(fund, 33) == [after]
  expect trade_notes(fund) == ["Agreed."]
}

test "a trade that's moved after closing is still accepted, next month or if this is reopened" {
  var fund = lacking_t1(34)
  accept_all(edit fund, "A")
  filed = summary_on(fund, 31)
  fund.close(filed)
  move(edit fund, "T1", 65)
  expect fund.closed == [filed]
  if each(false, true) {
    fund.reopen()
  } else {
    load_both(edit fund, 61, [line("A", 1_100, 11)], [line("A", 1_000, 11)])
  }

  expect trade_standings(fund, 65) == ["explained"] and trade_notes(fund) == ["Agreed."]
}

test "a move isn't work that reopening would drop" {
  var fund = lacking_t1(34)
  accept_all(edit fund, "A")
  move(edit fund, "T1", 36)
  fund.close(summary_on(fund, 31))
  move(edit fund, "T1", each(34, 38))
  expect not fund.has_new_work()
}

test "a move that leaves an explanation expired isn't new work, though accepting it again is" {
  var fund = lacking_t1(34)
  accept_all(edit fund, "A")
  fund.close(summary_on(fund, 31))
  move(edit fund, "T1", 65, today: 35)
  expect not fund.has_new_work()
  load_both(edit fund, 61, [line("A", 1_100, 10)], [line("A", 1_000, 10)])
  accept_all(edit fund, "A")
  expect fund.has_new_work()
}

test "an expiry outlasts an earlier review date, here or in the month before" {
  var fund = lacking_t1(34)
  accept_all(edit fund, "A")
  fund.month.review_date = day(31)
  fund.close(summary_on(fund, 31))
  to = each(32, 34, 37)
  move(edit fund, "T1", to, today: 35)
  fund.reopen()

  // To keep its date isn't to move it.
  expect trade_standings(fund, 35) == if to == 34 { ["explained"] } else { ["reopened"] }
}

// Closes April and May with the custodian still 100 short, and loads June.
fn short_until_june(edit fund: Fund, removes_march: Bool) {
  for on in [61, 92, 122] {
    fund.close(summary_on(fund, 0))
    load_both(edit fund, on, [line("A", 1_100, 10)], [line("A", 1_000, 10)])
  }

  if removes_march { fund.remove_month(day(31)) }
}

test "a month that lacked a trade never shows it as booked, wherever it's moved to" {
  var fund = lacking_t1(each(29, 34))
  accept_all(edit fund, "A")
  short_until_june(edit fund, each(false, true))
  move(edit fund, "T1", each(28, 31, 40, 100))
  expect trade_standings(fund, 122) == ["reopened"] and trade_notes(fund) == ["Agreed."]
}

test "a month that had a trade still shows it as booked, whether it's moved before or after" {
  var fund = lacking_t1(34)
  fund.load(:custodian, listed(31, [line("A", 1_100, 10)]))
  move(edit fund, "T1", 30)
  short_until_june(edit fund, each(false, true))
  move(edit fund, "T1", each(30, 28, 31))
  expect summary_on(fund, 122).verdicts().map(verdict => verdict.part.cause) == [:missing]
}

test "a trade can't be moved past the first month that showed it as booked, even a removed one" {
  var fund = lacking_t1(29)
  fund.load(:custodian, listed(30, [line("A", 1_100, 10)]))
  short_until_june(edit fund, each(false, true))
  _ = fund.activity.record(trade("T1", "B", 100, 27, 29))
  before = copy fund
  (closed_on, listed_on) = (day(31), day(30))
  booked = AlreadyBooked { trade: fund.activity.trades()[0], closed_on, listed_on }
  to = each(31, 45, 130)
  expect fund.already_booked(new_dates([("T1", to)])) == [booked]
  expect move(edit fund, "T1", to) fails AlreadyBooked { .. }
  expect fund == before
  move(edit fund, "T1", 30)
}

test "trades that were unsettled last month are still found together once one is moved" {
  trades = [trade("T1", "A", 60, 27, 34), trade("T2", "A", 40, 27, 34)]
  var fund = fund_with([line("A", 1_100, 10)], [line("A", 1_000, 10)], trades)
  fund.accept_routine(day(31))
  fund.close(summary_on(fund, 31))
  load_both(edit fund, 61, [line("A", 1_100, 10)], [line("A", 1_000, 10)])
  move(edit fund, "T1", 37)
  expect trade_standings(fund, 61) == ["reopened", "reopened"]
}

type Chore = wait(days: Dozen) | put_off(days: Dozen) | accept | close | reopen | reload

// T1 never arrives, and the review date follows the calendar.
test "whatever is moved, closed or reopened, only accepting a trade again ends its expiry" (
  chores: [Chore; 10],
) {
  var fund = lacking_t1(34), today = 31, due = 34, has_expired = false
  accept_all(edit fund, "A")
  for chore in chores {
    // If no statement has been loaded since closing, it's judged as if one had.
    var loaded = copy fund
    if fund.month.manager is none {
      today += 1
      load_both(edit loaded, today, [line("A", 1_100, 10)], [line("A", 1_000, 10)])
    }

    has_expired = has_expired or due < today
    expect trade_standings(loaded, today) == [if has_expired { "reopened" } else { "explained" }]
    match chore {
      :wait(days) => today += days
      :put_off(days) => {
        due = max(due, today) + days
        move(edit fund, "T1", due, today: today)
      }
      :accept => if today <= due {
        fund = loaded
        holding = compared(fund).holdings[0]
        fund.month.review.accept(holding, holding.parts[0], "Agreed.", 0, day(today))
        has_expired = false
      }
      :close => {
        fund = loaded
        fund.close(summary_on(fund, today))
      }
      :reopen => fund.reopen()
      :reload => fund = json.decode<Fund>(json.encode(fund))
    }
  }
}

// T1 has been overdue since March, which has been removed. She has confirmed it in June.
const earlier_version: Str = embed "../saved_funds/overdue-trade.json"

test "a trade can be moved in a fund that an earlier version saved" {
  var fund = json.decode<Fund>(earlier_version)
  expect trade_standings(fund, 122) == ["confirmed"]
  move(edit fund, "T1", 20)
  expect trade_standings(fund, 122) == ["confirmed"]
  expect json.decode<Fund>(json.encode(fund)) == fund
}

// This fund has one acceptance, which an earlier version marked as expired.
const moved_after_expiry: Str = embed "../saved_funds/moved-after-expiry.json"

test "each basis of an acceptance is read and saved as the two flags that earlier versions had" {
  (flags, basis) = each(
    (`"is_confirmed":false,"has_expired":false`, Basis.accepted),
    (`"is_confirmed":false,"has_expired":true`, :expired),
    (`"is_confirmed":true,"has_expired":false`, :confirmed),
    (`"is_confirmed":true,"has_expired":true`, :confirmed_after_timing),
  )
  saved = moved_after_expiry.trim().replace(`"is_confirmed":false,"has_expired":true`, flags)
  fund = json.decode<Fund>(saved)
  expect fund.month.review.acceptances.map(it => it.basis) == [basis]
  expect json.encode(fund) == saved
}
