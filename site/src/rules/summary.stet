// What the trustees are told about one month. The page's totals come from here too, and it's kept
// as it stands when the month is closed.
import time { Date }
import ./activity { Event, Movement, Trade }
import ./figures { Money, Quantity }
import ./gap { Cause }
import ./matches { Matches }
import ./news { News }
import ./reconcile { Holding }
import ./review { Review, Tolerance, Verdict, allowance_of, explained, remainder }
import ./shortfalls { Onset, Shortfall, Shortfalls, carried_through }
import ./statement { Party }

pub table Kind | label: Str {
  trades       | "Unsettled trades"
  events       | "Splits and mergers"
  prices       | "Prices"
  rates        | "Exchange rates"
  valuation    | "Accruals and rounding"
  missing      | "Missing holdings"
}

pub table kind_of(cause: Cause) -> Kind {
  :unsettled(_)   => :trades
  :unbooked(_, _) => :events
  :fraction       => :events
  :price(_, _)    => :prices
  :currency(_, _) => :rates
  :valuation      => :valuation
  :missing        => :missing
}

pub table Status | label: Str {
  reopened       | "Reopened"
  open           | "Open"
  explained      | "Explained"
  agreed         | "Agreed"
}

// What has been decided about one holding. `open_since` is the date of the month in which it was
// first left open, if that was an earlier one. `follow_up` says what's being done about it.
// `other_codes` are those that were matched with its own. `onset` is there if the same shares were
// missing in an earlier month.
pub data Finding {
  key code: Text,
  name: Text,
  difference: Money,
  explained: Money,
  remainder: Money,
  verdicts: List<Verdict>,
  open_since: Date? = none,
  follow_up: Text = "",
  other_codes: List<Text> = [],
  onset: Onset? = none,
}

pub fn Finding.codes(self) -> List<Text> { [@code] + @other_codes }

// A holding stays open while any part does, even if its open parts cancel out in money.
pub fn Finding.is_open(self) -> Bool {
  claim result == @verdicts.any(verdict => verdict.standing is :open | :reopened)

  @verdicts.any(verdict => not verdict.is_explained())
}

pub fn Finding.status(self) -> Status {
  if @verdicts.any(verdict => verdict.standing == :reopened) { return :reopened }
  if @is_open() { return :open }
  if @verdicts.is_empty() { :agreed } else { :explained }
}

pub fn Finding.has_missing(self) -> Bool { @verdicts.any(it => it.part.cause == :missing) }

// The open parts added up without their signs, so that one can't hide another.
pub fn Finding.at_stake(self) -> Money {
  @verdicts.sum(verdict => if verdict.is_explained() { 0 } else { verdict.part.amount.abs() })
}

// `brought` is what last month left open about this holding.
pub fn judge(
  holding: Holding,
  review: Review,
  tolerance: Tolerance,
  today: Date,
  brought: read Finding?,
  follow_up: Str,
  other_codes: [Text],
) -> Finding {
  claim result.code == holding.code
  claim result.difference == holding.manager.value - holding.custodian.value
  claim result.verdicts == holding.parts.map(
    part => review.verdict(holding.code, part, allowance_of(holding, tolerance), today)
  )
  claim result.explained
    == result.verdicts.filter(it => it.is_explained()).sum(it => it.part.amount)
  claim result.explained + result.remainder == result.difference
  claim result.open_since == brought?.open_since
  claim result.follow_up == follow_up and result.other_codes == other_codes

  verdicts = review.verdicts(holding, tolerance, today)
  Finding {
    code: holding.code,
    name: holding.name,
    difference: holding.difference(),
    explained: explained(verdicts),
    remainder: remainder(verdicts),
    verdicts,
    open_since: brought?.open_since,
    follow_up,
    other_codes,
    onset: holding.onset,
  }
}

// One party's total on its statement, and after carrying.
pub data Totals { listed_on: Date, stated: Money, carried: Money }

pub fn Totals.movement(self) -> Money { @carried - @stated }

// How many more of a security one list has than its last statement, carried, would give. `quantity`
// is none if carrying that passes a limit. `name` is that of the holding that had missing shares,
// and `position` is its place among the differences that have cleared, if it's one of them.
// `merged_into` is the security's name if a merger has brought shares to it.
pub data Drift {
  position: Int?,
  name: Text = "",
  party: Party,
  code: Text,
  merged_into: Text?,
  quantity: Quantity?,
}

// `cleared` has what last month left open and this month doesn't.
pub data Summary {
  key date: Date,
  reviewed_on: Date,
  manager: Totals,
  custodian: Totals,
  explained: Money,
  remainder: Money,
  holding_count: Int,
  findings: List<Finding>,
  cleared: List<Finding>,
  drifts: List<Drift> = [],
  news: News = News {},
}

pub fn Summary.difference(self) -> Money { @manager.carried - @custodian.carried }

pub fn Summary.verdicts(self) -> List<Verdict> { @findings.flat_map(finding => finding.verdicts) }

pub fn Summary.verdicts_of(self, kind: Kind) -> List<Verdict> {
  @verdicts().filter(verdict => kind_of(verdict.part.cause) == kind)
}

pub fn Summary.at_stake(self) -> Money { @findings.sum(finding => finding.at_stake()) }

pub fn Summary.agreed_count(self) -> Int { @holding_count - @findings.size }

// Returns the open findings, with the largest first.
pub fn Summary.open(self) -> List<Finding> {
  claim is_permutation(result, @findings.filter(finding => finding.is_open()))

  @findings.filter(finding => finding.is_open()).sorted_by(finding => -finding.at_stake())
}

// Returns what's open as the next month gets it, with each finding's age filled in.
pub fn Summary.carried_forward(self) -> List<Finding> {
  claim result.map(finding => finding.code) == @open().map(finding => finding.code)
  claim result.map(finding => finding.verdicts) == @open().map(finding => finding.verdicts)

  // Each keeps her note, and its age. If it had none, it has been open since this month.
  claim every finding in @findings {
    if finding.is_open() {
      result.has(Finding { ..finding, open_since: finding.open_since else @date })
    }
  }

  @open().map(finding => Finding { ..finding, open_since: finding.open_since else @date })
}

// The trades that the custodian's list lacked, whether they were pending or overdue.
pub fn Summary.unsettled_trades(self) -> List<Trade> {
  claim every finding in @findings {
    every verdict in finding.verdicts {
      if verdict.part.cause is :unsettled(trade) { result.has(trade) }
    }
  }

  claim every trade in result {
    @findings.any(finding => finding.verdicts.any(it => it.part.cause == :unsettled(trade)))
  }

  @verdicts().filter_map(it => if it.part.cause is :unsettled(trade) { some(trade) } else { none })
}

// Returns the missing shares, accepted or not, as the events up to a later date have changed them.
pub fn Summary.shortfalls(self, matches: Matches, events: [Event], by: Date) -> Shortfalls {
  listed = @findings.filter_map(finding => {
    missing = try finding.verdicts.first_where(it => it.part.cause == :missing)
    onset = finding.onset else Onset {
      manager_on: @manager.listed_on,
      custodian_on: @custodian.listed_on,
      beside: finding.verdicts.filter_map(it => if it.part.cause is :unsettled(trade) {
        some(trade.reference)
      } else {
        none
      }),
    }

    some((Text(matches.head(finding.code)), Shortfall { quantity: missing.part.quantity, onset }))
  })

  carried_through(listed, events.filter(event => @date < event.date <= by))
}

// Whether both statements were late enough to have the movement, and nothing casts doubt on that.
// The movement is under today's matches, and doubt under one code is doubt under all.
pub spec fn Summary.shows_booked(self, movement: Movement, matches: Matches) -> Bool {
  movement.booked_on(:manager) <= @manager.listed_on
    and movement.booked_on(:custodian) <= @custodian.listed_on
    and not @findings.any(finding => finding.casts_doubt_on(movement, matches))
}

// A merger may have taken a trade's shares to another holding, and its date may have been moved.
spec fn Finding.casts_doubt_on(self, movement: Movement, matches: Matches) -> Bool {
  @verdicts.any(verdict => match verdict.part.cause {
    :unsettled(trade) => movement is :trade(other) and other.reference == trade.reference
    :unbooked(_, _) | :missing => @codes().any(code => matches.head(code) == movement.code())
    else => false
  })
}
