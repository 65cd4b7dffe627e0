import ../figures { Price, Quantity }
import ../helpers { Dozen, Few, Happening, activity_of, day, line, listed, split, trade }
import ../summary { kind_of }
import ./fixtures {
  accept_all, compared, drifts, fund_with, load_both, new_fund, statuses, summary_on,
  trade_standings,
}

fn gaps(fund: Fund) -> List<Text> {
  compared(fund).holdings.map(holding => {
    gap = holding.manager.quantity - holding.custodian.quantity
    "{holding.code} {holding.name} {gap.to_int(:down)}"
  })
}

test "a holding has the manager's code and name, or else the custodian's" {
  var fund = fund_with([line("M", 10, 1)], [line("C", 6, 1), line("D", 3, 1)])
  fund.join([("C", "M"), ("Z", "D")])
  expect gaps(fund) == ["M M plc 4", "D D plc -3"]
}

test "pairs are matched whole or not at all" {
  var fund = fund_with([], [], [split("M", 2, 1, 29), split("C", 3, 1, 29)])
  expect fund.join([("A", "B"), ("M", "C")]) fails Clash { .. }
  expect fund.matches == Matches()
}

// Each of a company's three codes, such as "1b". A split may give a new code too.
fn alias(company: Str, which: Few) -> Text { "{company}{["a", "b", "c"][which]}" }

fn aliased(movement: Movement, which: Few, new: Few) -> Movement {
  match movement {
    :trade(deal) => :trade(Trade { ..deal, code: alias(deal.code, which) })
    :event(event) => :event(Event {
      ..event,
      code: alias(event.code, which),
      new_code: alias(event.new_code, new),
    })
  }
}

fn alias_pairs() -> List<Pair> {
  ["0", "1", "2"].flat_map(it => [(alias(it, 0), alias(it, 1)), (alias(it, 2), alias(it, 1))])
}

// What a summary says, without its codes' letters.
fn figures_of(summary: Summary) -> List<Text> {
  findings = (summary.findings + summary.cleared).map(finding => {
    parts = finding.verdicts.map(
      it => "{kind_of(it.part.cause).name} {it.part.quantity} {it.part.amount} {it.standing.name}"
    )
    "{finding.code.first_bytes(1)} {finding.open_since else summary.date} {parts.join(", ")}"
  })

  totals = [summary.manager, summary.custodian].map(it => "{it.stated} {it.carried}")
  totals + findings + summary.drifts.map(it => "{it.code.first_bytes(1)} {it.quantity else 0}")
}

// A party has two lines for each company, under any of its codes.
data Listing { days_early: Dozen, shares: [(u8, Few, Few); 3], price: Few }

fn load_listing(edit fund: Fund, party: Party, listing: Listing, on: Int, has_aliases: Bool) {
  var lines = List<Line>()
  for company, (shares, first, second) in listing.shares {
    for (which, quantity) in [(first, 50 * Int(shares % 4)), (second, 50)] {
      code = if has_aliases { alias("{company}", which) } else { "{company}" }
      lines.push(line(code, Quantity(quantity), Price(1 + listing.price)))
    }
  }

  fund.load(party, listed(on + 1 - listing.days_early, lines))
}

// Records everything twice. A split may be recorded as a merger into another of the company's
// codes, unless that would clash with a real merger on its day.
fn record_aliased(edit fund: Fund, history: Activity, choices: [[Few; 3]]) {
  for at, movement in history.movements {
    [first, second, new] = choices[at]
    is_alone = history.events().count(it => it.date == movement.booked_on(:manager)) <= 1
    for which in [first, second] {
      keeps_code = movement is :event(event) and event.is_split() and not is_alone
      _ = fund.activity.record(aliased(movement, which, if keeps_code { which } else { new }))
    }
  }
}

test "matched codes give what one code would, month after month, though all is recorded twice" (
  happenings: [Happening; 6],
  choices: [[Few; 3]; 6],
  months: [[Listing; 2]; 5],
) {
  history = activity_of(happenings, days_a_turn: 14)
  var plain = new_fund(history.movements)
  var fund = new_fund()
  record_aliased(edit fund, history, choices)
  for month, listings in months {
    today = 34 + 28 * month
    for at, party in Party.all {
      load_listing(edit plain, party, listings[at], today, has_aliases: false)
      load_listing(edit fund, party, listings[at], today, has_aliases: true)
    }

    if month == 0 { fund.join(alias_pairs()) }
    plain.accept_routine(day(today))
    fund.accept_routine(day(today))
    expect figures_of(summary_on(fund, today)) == figures_of(summary_on(plain, today))
    plain.close(summary_on(plain, today))
    fund.close(summary_on(fund, today))
    fund = json.decode<Fund>(json.encode(fund))
  }
}

test "an acceptance lapses if matching or taking out changes its figures" {
  var fund = fund_with([line("M", 1_000, 10)], [line("C", 600, 10)])
  accept_all(edit fund, "M")
  fund.join([("M", "C")])
  expect statuses(summary_on(fund, 31)) == ["M open"]
  accept_all(edit fund, "M")
  fund.take_out(each("M", "C"))
  expect statuses(summary_on(fund, 31)) == ["M open", "C open"]
}

test "an acceptance holds while its figures do, whichever code they're shown under" {
  (cause, code) = (each("missing", "split"), each("A", "B"))
  movements: List<Movement> = if cause == "split" { [split("A", 2, 1, 20)] } else { [] }
  var fund = fund_with([line("A", 20, 1), line("B", 0, 1)], [line("A", 10, 1)], movements)
  accept_all(edit fund, "A")
  fund.join([("A", "B")])
  expect statuses(summary_on(fund, 31)) == ["B explained"]
  fund.take_out(code)
  expect statuses(summary_on(fund, 31)) == ["A explained"]
}

test "one holding's acceptance never passes to another with the same figures" {
  var fund = fund_with([line("A", 10, 1), line("B", 10, 1)], [])
  accept_all(edit fund, "A")
  fund.join([("A", "B")])
  if each(false, true) { fund.unload(:custodian) }
  fund.take_out("A")
  fund.load(:custodian, listed(31, []))
  expect statuses(summary_on(fund, 31)) == ["A open", "B open"]
}

test "a trade stays accepted whichever holding it's in, even if it was accepted last month" {
  var fund = fund_with([line("M", 110, 1)], [line("C", 100, 1)], [trade("T1", "B", 10, 30, 55)])
  is_matched_first = each(false, true)
  if is_matched_first { fund.join([("M", "C"), ("C", "B")]) }
  fund.accept_routine(day(31))
  if each(false, true) {
    fund.close(summary_on(fund, 31))
    load_both(edit fund, 50, [line(each("M", "C"), 110, 2)], [line("C", 100, 2)])
  }

  if not is_matched_first { fund.join([("M", "C"), ("C", "B")]) }
  expect not fund.has_new_work() and trade_standings(fund, 55) == ["explained"]
  fund.take_out(each("M", "B"))
  expect trade_standings(fund, 55) == ["explained"] and trade_standings(fund, 56) == ["reopened"]
}

test "a note from this month goes with its holding" {
  var fund = fund_with([line("M", 1_000, 10)], [line("C", 600, 10)])
  fund.month.follow_ups["C"] = "Asked the bank."
  fund.join([("M", "C")])
  expect summary_on(fund, 31).findings[0].follow_up == "Asked the bank."
  fund.month.follow_ups["M"] = ""
  expect summary_on(fund, 31).findings[0].follow_up == ""
}

// March was closed with 1,000 of M on the manager's list, and this many of C on the custodian's.
fn after_march(held: Quantity, pairs: [Pair], movements: [Movement] = []) -> Fund {
  var fund = fund_with([line("M", 1_000, 10)], [line("C", held, 10)], movements)
  fund.join(pairs)
  fund.month.follow_ups["C"] = "Asked the bank."
  fund.close(summary_on(fund, 31))
  load_both(edit fund, 61, [line("M", 1_000, 10)], [line("C", held, 10)])
  fund
}

fn ages(summary: Summary) -> List<(Text, Date?)> {
  summary.open().map(finding => (finding.code, finding.open_since))
}

test "differences under codes since matched have the oldest date, and one of their notes" {
  var fund = after_march(600, [])
  load_both(edit fund, 61, [line("N", 1_000, 10)], [line("C", 600, 10)])
  fund.close(summary_on(fund, 61))
  load_both(edit fund, 92, [line("N", 1_000, 10)], [line("C", 600, 10)])
  fund.join([("N", "C")])
  summary = summary_on(fund, 92)
  expect ages(summary) == [("N", day(31))] and summary.open()[0].follow_up == "Asked the bank."
  expect summary.cleared.is_empty() and summary.drifts.is_empty()
}

test "a difference stays with the code that it was shown under, whichever is taken out" {
  var fund = after_march(600, [("C", "M")])
  fund.take_out(each("M", "C"))
  expect ages(summary_on(fund, 61)) == [("M", day(31)), ("C", none)]
}

test "taking a code out doesn't hide what its list has written off" {
  var fund = after_march(600, [("M", "C")])
  fund.load(:custodian, listed(61, [line("C", 500, 10)]))
  fund.take_out("C")
  expect drifts(summary_on(fund, 61)) == ["C, once matched with M plc: custodian -100 C"]
}

test "what was in doubt under one code is in doubt under all, even once its month is removed" {
  (was_matched, is_removed) = (each(false, true), each(false, true))
  var fund = after_march(890, if was_matched { [("M", "C"), ("M", "B")] } else { [] })
  for on in [92, 122] {
    fund.close(summary_on(fund, 0))
    load_both(edit fund, on, [line("M", 1_000, 10)], [line("C", 890, 10)])
  }

  fund.close(summary_on(fund, 0))
  if is_removed { fund.remove_month(day(31)) }
  _ = fund.activity.record(trade("T1", "B", 100, 13, 15))
  if was_matched { fund.take_out("B") } else { fund.join([("M", "B")]) }
  code = if was_matched { "B" } else { "M" }
  load_both(edit fund, 153, [line(code, 1_000, 10)], [line(code, 900, 10)])
  expect trade_standings(fund, 153) == ["open"]
}

test "closing doesn't let an event's second record count in place of its first" {
  // The trade is in the new shares. It would be split again if the later record counted.
  movements = [split("M", 2, 1, 1), split("C", 2, 1, 10), trade("T1", "C", 100, 5, 200)]
  var fund = after_march(900, [("M", "C")], movements)
  for on in [92, 122] {
    fund.close(summary_on(fund, 0))
    load_both(edit fund, on, [line("M", 1_000, 10)], [line("C", 900, 10)])
    expect summary_on(fund, on).verdicts().map(verdict => verdict.part.quantity) == [100]
  }
}

test "a closed month stays as it was filed, until it's reopened under today's matches" {
  var fund = fund_with([line("M", 1_000, 10)], [line("C", 600, 10)])
  filed = summary_on(fund, 31)
  fund.close(filed)
  fund.join([("M", "C")])
  expect fund.closed == [filed]
  fund.reopen()
  expect gaps(fund) == ["M M plc 400"]
}

fn news(summary: Summary) -> List<Text> {
  summary.news.made.map(it => "{it.first.name} with {it.second.name}")
    + summary.news.taken_out.map(it => "{it.first.name} from {it.second.name}")
}

test "a reopened month reports what was done to the matches in it, and since" {
  var fund = after_march(600, [("M", "C")])
  expect news(fund.closed[0]) == ["M plc with C plc"] and news(summary_on(fund, 61)).is_empty()
  load_both(
    edit fund,
    61,
    [line("M", 1_000, 10), line("N", 1, 1)],
    [line("C", 600, 10), line("D", 1, 1)],
  )
  fund.join([("D", "N")])
  fund.close(summary_on(fund, 61))
  fund.take_out("C")
  fund.reopen()
  expect news(summary_on(fund, 61)) == ["N plc with D plc", "C plc from M plc"]
  fund.join([("C", "M")])
  expect news(summary_on(fund, 61)) == ["N plc with D plc"]
}

test "a code that has gone from the statements is reported with the name that its difference had" {
  var fund = after_march(600, [])
  fund.load(:manager, listed(61, [line("N", 1_000, 10)]))
  fund.join([("M", "N")])
  expect news(summary_on(fund, 61)) == ["N plc with M plc"]
}

type Letter = Int where 0 <= it <= 4
type Rematch = join(Letter, Letter) | take_out(Letter)

fn rematch_all(edit fund: Fund, acts: [Rematch]) {
  for act in acts {
    match act {
      :join(a, b) => fund.join([("{a}", "{b}")])
      :take_out(code) => fund.take_out("{code}")
    }
  }
}

test "whatever is matched or taken out, no total moves and no open difference is lost" (
  in_march: [Rematch; 3],
  in_april: [Rematch; 4],
  shares: [Few; 6],
) {
  lists = [0, 2].map(
    from => List.filled_by(3, at => line("{from + at}", Quantity(shares[from / 2 * 3 + at]), 1))
  )
  var fund = fund_with(lists[0], lists[1])
  stated = summary_on(fund, 31)
  rematch_all(edit fund, in_march)
  fund.close(summary_on(fund, 31))
  load_both(edit fund, 61, lists[0], lists[1])
  rematch_all(edit fund, in_april)
  summary = summary_on(fund, 61)
  expect (summary.manager.carried, summary.custodian.carried)
    == (stated.manager.stated, stated.custodian.stated)
  expect summary.drifts.is_empty()
  for was in fund.closed[0].open() {
    is_open = summary.open().any(it => it.codes().has(was.code) and it.open_since == day(31))
    expect is_open != summary.cleared.any(it => it.name == was.name)
  }
}
