// Funds for the tests to start from, the steps that they share, and ways to read the results.
import time
import ../activity { Movement }
import ../fund { Fund }
import ../helpers { day, line, listed, new_dates, recorded, trade }
import ../reconcile { Reconciliation }
import ../statement { Line }
import ../summary { Summary, kind_of }

// A fund with no statements yet.
pub fn new_fund(movements: [Movement] = []) -> Fund {
  Fund { name: "Test", currency: "GBP", activity: recorded(movements) }
}

// A fund whose two statements are at the end of March.
pub fn fund_with(manager: [Line], custodian: [Line], movements: [Movement] = []) -> Fund {
  var fund = new_fund(movements)
  load_both(edit fund, 31, manager, custodian)
  fund
}

pub fn load_both(edit fund: Fund, on: Int, manager: [Line], custodian: [Line]) {
  fund.load(:manager, listed(on, manager))
  fund.load(:custodian, listed(on, custodian))
}

// At the end of March, A has a trade that settles on April 2, B is 5 short, and C agrees.
pub fn march() -> Fund {
  manager = [line("A", 150, 2), line("B", 15, 3), line("C", 1, 1)]
  custodian = [line("A", 100, 2), line("B", 10, 3), line("C", 1, 1)]
  var fund = fund_with(manager, custodian, [trade("T1", "A", 50, 31, 33)])
  fund.accept_routine(day(31))
  fund.month.follow_ups["B"] = "Asked the bank."
  fund
}

pub fn april(manager: [Line], custodian: [Line]) -> Fund {
  var fund = march()
  fund.close(summary_on(fund, 31))
  load_both(edit fund, 61, manager, custodian)
  fund
}

// The custodian lacks T1, which was dealt on March 27 and is recorded under B, a code of A's.
pub fn lacking_t1(settles: Int) -> Fund {
  movements = [trade("T1", "B", 100, 27, settles)]
  var fund = fund_with([line("A", 1_100, 10)], [line("A", 1_000, 10)], movements)
  fund.join([("A", "B")])
  fund
}

// Closes the month, records some more, and loads the next.
pub fn go_on(edit fund: Fund, movements: [Movement], manager: [Line], custodian: [Line]) {
  filed = summary_on(fund, 0)
  fund.close(filed)
  for movement in movements { _ = fund.activity.record(movement) }
  load_both(edit fund, time.days_between(day(0), filed.date) + 30, manager, custodian)
}

pub fn accept_all(edit fund: Fund, code: Str) {
  for holding in compared(fund).holdings.filter(it => it.code == code) {
    for part in holding.parts {
      fund.month.review.accept(holding, part, "Agreed.", 0, day(31))
    }
  }
}

pub fn move(edit fund: Fund, reference: Str, to: Int, today: Int = 31) {
  fund.move_trades(new_dates([(reference, to)]), day(today))
}

pub fn compared(fund: Fund) -> Reconciliation {
  fund.reconciliation() else panic("both are loaded")
}

pub fn summary_on(fund: Fund, today: Int) -> Summary { fund.summary(compared(fund), day(today)) }

pub fn statuses(summary: Summary) -> List<Text> {
  summary.findings.map(finding => "{finding.code} {finding.status().name}")
}

// Each part that has shares, by its trade's reference or else its kind.
pub fn blamed(fund: Fund) -> List<Text> {
  verdicts = summary_on(fund, 0).verdicts().filter(verdict => verdict.part.quantity != 0)
  verdicts.map(verdict => match verdict.part.cause {
    :unsettled(deal) => deal.reference
    else => kind_of(verdict.part.cause).name
  })
}

pub fn trade_standings(fund: Fund, today: Int) -> List<Text> {
  summary_on(fund, today).verdicts_of(:trades).map(verdict => Text(verdict.standing.name))
}

pub fn drifts(summary: Summary) -> List<Text> {
  summary.drifts.map(drift => {
    quantity = if drift.quantity is some(known) { "{known.to_int(:down)}" } else { "unknown" }
    "{drift.name}: {drift.party.name} {quantity} {drift.code}"
  })
}

pub type Small = Int where 1 <= it <= 7
