// Everything that's saved about a fund: the month in hand, and those that have been closed.
import json { Json }
import time { Date }
import ./activity { Activity, BeforeDealing, Clash, Event, Movement, NewDates, Trade, are_same }
import ./background { Background }
import ./bookings { Bookings }
import ./clues { max_days_unbooked }
import ./drift { drifts_of, suspects_in }
import ./figures { Money }
import ./gap { Cause, Part }
import ./matches { Matches, Pair }
import ./news { Link, News, link, news_of }
import ./reconcile { Holding, Reconciliation, common_date, names_of, reconcile }
import ./review {
  Acceptance, Review, Tolerance, Verdict, allowance_of, is_routine, is_same_part, is_slow,
}
import ./shortfalls { Shortfalls }
import ./statement { Counts, Line, Party, Statement }
import ./suggestions { Suggestions, suggest }
import ./summary { Drift, Finding, Summary, Totals, judge }

part matching
part moving
part proofs/fund

pub type Currency = Text where it.size == 3 and it.bytes.all(byte => byte is 'A'..='Z')

// `review_date` is the day that she chose for judging explanations, in place of today. The review
// is kept under the codes that the holdings are shown under, and follows them when they change.
pub data Month {
  manager: Statement? = none,
  custodian: Statement? = none,
  review: Review = Review {},
  follow_ups: Map<Text, Text> = Map(),
  review_date: Date? = none,

  // The matches that the month began with, and the codes that have been taken out since.
  opening_matches: Matches = Matches(),
  taken_out: List<Link> = [],
}

// Explanations can't be judged on a day before the one that the lists are carried to.
fn Month.reviewed_on(self, today: Date) -> Date {
  chosen = @review_date else today
  max(chosen, max(@manager?.date else chosen, @custodian?.date else chosen))
}

pub data Fund {
  name: Text,
  currency: Currency,
  tolerance: Tolerance = 0.5,
  is_example: Bool = false,
  activity: Activity = Activity(),
  matches: Matches = Matches(),
  month: Month = Month {},
  closed: List<Summary> = [],
  removed: List<Bookings> = [],

  // The working papers of the month that was closed last, in case it has to be reopened.
  last_month: Month? = none,

  // What that month's lists were checked against, if the month before it had shares missing.
  earlier_counts: Map<Party, Counts> = Map(),
}

pub Fund is Json

pub fn Fund.statement(self, party: Party) -> read Statement? {
  if party == :manager { @month.manager } else { @month.custodian }
}

// A statement belongs to a month that has been closed.
pub data AlreadyClosed { up_to: Date }

pub fn Fund.load(edit self, party: Party, take statement: Statement) {
  claim fails == ((old @closed).last() is some(last) and statement.date <= last.date)
  claim if fails { identical(self, old self) }
  claim if succeeds { @month.review == (old @month).review.under(@naming()) }
  claim if succeeds and party == :manager {
    self == Fund {
      ..old self,
      month: Month { ..old @month, manager: statement, review: @month.review },
    }
  }

  claim if succeeds and party == :custodian {
    self == Fund {
      ..old self,
      month: Month { ..old @month, custodian: statement, review: @month.review },
    }
  }

  if @closed.last() is some(last) and statement.date <= last.date {
    fail AlreadyClosed { up_to: last.date }
  }

  if party == :manager { @month.manager = statement } else { @month.custodian = statement }
  @month.review = @month.review.under(@naming())
}

pub fn Fund.unload(edit self, party: Party) {
  if party == :manager { @month.manager = none } else { @month.custodian = none }
}

// Returns none until both statements have been loaded.
pub fn Fund.reconciliation(self) -> Reconciliation? {
  claim if succeeds {
    (result is none) == (@month.manager is none or @month.custodian is none)
  }

  // It's just what it would be if every file had used one code for each security.
  claim if succeeds and @month.manager is some(manager) and @month.custodian is some(custodian) {
    result == reconcile(
      manager.under(@naming()),
      custodian.under(@naming()),
      @counted(),
      @background(max(manager.date, custodian.date)),
    )
  }

  claim if succeeds and result is some(found) { found.holdings.all_distinct(it => it.code) }

  // A list is never said to have overlooked what a closed month showed that it had booked.
  claim if succeeds and result is some(found) {
    every holding in found.holdings {
      every part in holding.parts {
        every movement in @counted().movements {
          if part.cause.blames(movement, found.date) { not @was_booked(movement, @naming()) }
        }
      }
    }
  }

  naming = @naming()
  (manager, custodian) = (try @month.manager, try @month.custodian)
  background = @background(common_date(manager, custodian))
  reconcile(manager.under(naming), custodian.under(naming), @counted(), background)
}

// `by` is the day that the lists are carried to.
fn Fund.background(self, by: Date) -> Background {
  Background {
    booked: @booked(),
    shortfalls: @shortfalls(by),
    unsettled_last_month: @unsettled_last_month(),
    once_explained: @once_explained(),
  }
}

fn Fund.shortfalls(self, by: Date) -> Shortfalls {
  last = @closed.last() else return Map()
  last.shortfalls(@naming(), @counted().events(), by)
}

fn Fund.unsettled_last_month(self) -> List<Trade> {
  naming = @naming()
  (@closed.last()?.unsettled_trades() else []).map(trade => trade.under(naming))
}

// The trades that she accepted last month, or in time in this one. Confirming one leaves it here,
// or the holding's other parts could change.
fn Fund.once_explained(self) -> List<Trade> {
  brought = if @closed.last() is some(last) { timing_explanations(last, Set()) } else { [] }
  own = @month.review.acceptances.filter(it => it.was_in_time())
  naming = @naming()
  (brought + own).filter_map(it => if it.part.cause is :unsettled(trade) {
    some(trade.under(naming))
  } else {
    none
  })
}

fn Fund.booked(self) -> Set<Movement> {
  claim every movement: Movement {
    result.has(movement)
      == (@counted().movements.has(movement) and @was_booked(movement, @naming()))
  }

  months = @bookings()
  Set.of(@counted().movements.filter(it => months.any(month => month.shows_booked(it))))
}

// What each removed or closed month shows as booked, under today's codes, with the oldest first.
fn Fund.bookings(self) -> List<Bookings> {
  claim every movement: Movement {
    result.any(month => month.shows_booked(movement)) == @was_booked(movement, @naming())
  }

  claim every movement: Movement {
    every date: Date {
      result.any(month => month.shows_booked(movement) and month.custodian_on < date)
        == @was_booked_before(date, movement, @naming())
    }
  }

  naming = @naming()
  @removed.map(month => month.under(naming)) + @closed.map(it => Bookings(it).under(naming))
}

spec fn Fund.was_booked(self, movement: Movement, matches: Matches) -> Bool {
  @closed.any(summary => summary.shows_booked(movement, matches))
    or @removed.any(month => month.vouches_for(movement, matches))
}

// Whether it was shown as booked on a custodian's statement that's earlier than the date.
spec fn Fund.was_booked_before(self, date: Date, movement: Movement, matches: Matches) -> Bool {
  @closed.any(it => it.shows_booked(movement, matches) and it.custodian.listed_on < date)
    or @removed.any(it => it.vouches_for(movement, matches) and it.custodian_on < date)
}

pub fn Fund.brought_forward(self) -> List<Finding> { @closed.last()?.carried_forward() else [] }

// A security's code after each event since the last month that has taken it off both lists.
spec fn code_after(code: Text, events: [Event], closed_on: Date, found: Reconciliation) -> Text {
  // A holding that either list still has is never taken for another.
  claim if found.holdings.any(holding => holding.code == code and not holding.is_empty()) {
    result == code
  }

  event = events.last() else return code
  before = code_after(code, events[..events.size - 1], closed_on, found)
  has_gone = found.holdings.all(holding => holding.code != before or holding.is_empty())
  if has_gone and event.code == before and closed_on < event.date <= found.date {
    event.new_code
  } else {
    before
  }
}

spec fn Fund.follows(self, was: Finding, now: Finding, found: Reconciliation) -> Bool {
  @closed.last() is some(last)
    and now == Finding { ..was, code: now.code }
    and now.code == code_after(@naming().head(was.code), @counted().events(), last.date, found)
}

// Returns what was brought forward under the codes that its shares have now, so that neither a
// match nor a merger can make an open difference look cleared.
fn Fund.brought_to(self, found: Reconciliation) -> List<Finding> {
  claim result.size == @brought_forward().size
  claim every was in @brought_forward() { result.any(now => @follows(was, now, found)) }
  claim every now in result { @brought_forward().any(was => @follows(was, now, found)) }
  claim every now in result { now.open_since is not none }
  claim every later in 0..result.size {
    every earlier in 0..later { is_as_old(result[earlier], result[later]) }
  }

  closed_on = @closed.last()?.date else return []
  naming = @naming()
  var brought = @brought_forward().map(was => Finding { ..was, code: naming.head(was.code) })
  spec before = brought
  events = @counted().events()
  for at, event in events {
    invariant every i in 0..brought.size {
      brought[i] == Finding { ..before[i], code: brought[i].code }
        and brought[i].code == code_after(before[i].code, events[..at], closed_on, found)
    }

    if not (closed_on < event.date <= found.date) { continue }
    if found.holdings.any(holding => holding.code == event.code and not holding.is_empty()) {
      continue
    }

    for edit finding in brought {
      if finding.code == event.code { finding.code = event.new_code }
    }
  }

  // If two have become one, the older is found first and gives its age.
  brought.sorted_by(finding => finding.open_since else closed_on)
}

spec fn is_as_old(finding: Finding, other: Finding) -> Bool {
  finding.open_since is some(since)
    and other.open_since is some(other_since)
    and since <= other_since
}

pub fn Fund.summary(self, found: Reconciliation, today: Date) -> Summary {
  // The fund's own difference is divided as exactly as each holding's.
  claim result.explained + result.remainder == result.manager.carried - result.custodian.carried

  // The totals are each party's own.
  claim result.date == found.date
  claim @month.manager is some(listed) and are_totals_of(result.manager, listed)
  claim @month.custodian is some(listed) and are_totals_of(result.custodian, listed)
  claim result.manager.carried == found.holdings.sum(it => it.manager.value)
  claim result.custodian.carried == found.holdings.sum(it => it.custodian.value)

  // What's called explained is just the parts that stand as explained.
  claim result.explained == result.findings.sum(it => it.explained)
  claim every finding in result.findings {
    finding.explained == finding.verdicts.filter(it => it.is_explained()).sum(it => it.part.amount)
  }

  // Every holding that differs is reported.
  claim result.findings.map(it => it.code)
    == found.holdings.filter(it => not it.parts.is_empty()).map(it => it.code)

  // The trustees are never told that a trade is merely unsettled once it should have settled.
  claim @month.review_date is not none or result.reviewed_on >= today
  claim every finding in result.findings { has_no_expired_timing(finding, result.reviewed_on) }

  // What was brought forward is either still open or listed as cleared.
  claim every brought in @brought_to(found) {
    result.cleared.has(brought)
      != result.findings.any(it => it.code == brought.code and it.is_open())
  }

  // That covers all that last month left open, under the codes that the shares have now.
  claim every was in @brought_forward() {
    any now in @brought_to(found) { @follows(was, now, found) }
  }

  // Nothing else is listed as cleared, and what's still open never gets younger.
  claim every cleared in result.cleared { @brought_to(found).has(cleared) }
  claim every finding in result.findings { has_history(finding, @brought_to(found), @notes()) }

  // Each list is checked against its last statement for what had missing shares.
  claim result.drifts
    == @drifts(:manager, result.cleared, found) + @drifts(:custodian, result.cleared, found)

  // Each finding has all of its holding's codes, for the months that will look back at it.
  claim every finding in result.findings { has_all_codes(finding, @naming()) }

  // The trustees hear of what has been matched and taken out.
  claim result.news == @news()

  // Each part stands as her acceptances say, on the day that she chose.
  spec carried_to = max(result.manager.listed_on, result.custodian.listed_on)
  claim result.reviewed_on == max(carried_to, @month.review_date else today)
  claim every finding in result.findings {
    found.holdings.any(holding => @has_judged(finding, holding, result.reviewed_on))
  }

  // Nothing that was missing, overdue or slow to settle is explained without her reason.
  claim every finding in result.findings { has_reasons(finding) }

  // Nor is a whole share, unless a trade or an event accounts for it.
  claim every finding in result.findings { excuses_no_share(finding) }

  // Nor is anything else that isn't routine now, whenever it was accepted.
  claim every finding in result.findings {
    found.holdings.any(
      holding => is_routine_or_reasoned(finding, holding, @tolerance, result.reviewed_on)
    )
  }

  reviewed_on = @month.reviewed_on(today)
  (brought, notes, others) = (@brought_to(found), @notes(), @naming().others())
  var findings = List<Finding>()
  for at, holding in found.holdings {
    invariant findings.sum(it => it.explained) + findings.sum(it => it.remainder)
      == found.holdings[..at].sum(it => it.manager.value)
        - found.holdings[..at].sum(it => it.custodian.value)
    invariant every finding in findings { has_history(finding, brought, notes) }
    invariant every finding in findings { has_all_codes(finding, @naming()) }

    if holding.parts.is_empty() { continue }
    earlier: read Finding? = brought.first_where(finding => finding.code == holding.code)
    follow_up: Str = notes.get(holding.code) else note_on(holding.code, brought)
    codes: [Text] = others.get(holding.code) else []
    findings.push(judge(holding, @month.review, @tolerance, reviewed_on, earlier, follow_up, codes))
  }

  cleared = brought.filter(was => not findings.any(it => it.code == was.code and it.is_open()))
  Summary {
    date: found.date,
    reviewed_on,
    manager: @totals(:manager, found.holdings.sum(holding => holding.manager.value)),
    custodian: @totals(:custodian, found.holdings.sum(holding => holding.custodian.value)),
    explained: findings.sum(finding => finding.explained),
    remainder: findings.sum(finding => finding.remainder),
    holding_count: found.holdings.size,
    findings,
    drifts: @drifts(:manager, cleared, found) + @drifts(:custodian, cleared, found),
    cleared,
    news: @news(),
  }
}

fn Fund.drifts(self, party: Party, cleared: [Finding], found: Reconciliation) -> List<Drift> {
  filed = @closed.last() else return []
  last = @last_counts(party) else return []
  naming = @naming()
  suspects = suspects_in(filed.findings, cleared, naming)
  drifts_of(party, last.under(naming), filed.date, suspects, @counted(), found)
}

// What a party's statement had in the month that was closed last. That month's papers have gone if
// the next has been reopened, and a fund that an earlier version saved then has no counts either.
fn Fund.last_counts(self, party: Party) -> Counts? {
  last = @last_month else return @earlier_counts.get(party)
  if party == :manager { last.manager?.counts() } else { last.custodian?.counts() }
}

fn Fund.counts_to_keep(self) -> Map<Party, Counts> {
  var kept = Map<Party, Counts>()
  filed = @closed.last() else return kept
  if not filed.findings.any(finding => finding.has_missing()) { return kept }
  for party in Party.all {
    if @last_counts(party) is some(counts) { kept[party] = counts }
  }

  kept
}

// If a match or a merger has made two differences one, the older may have no note.
fn note_on(code: Str, brought: [Finding]) -> Str {
  brought.first_where(was => was.code == code and not was.follow_up.is_blank())?.follow_up else ""
}

spec fn are_totals_of(totals: Totals, listed: Statement) -> Bool {
  totals.listed_on == listed.date and totals.stated == listed.lines.sum(line => line.value)
}

spec fn has_history(finding: Finding, brought: [Finding], follow_ups: Map<Text, Text>) -> Bool {
  (every was in brought { was.code != finding.code or is_as_old(finding, was) })
    and if follow_ups.get(finding.code) is some(written) {
      finding.follow_up == written
    } else {
      noted = brought.filter(was => was.code == finding.code and not was.follow_up.is_blank())
      (noted.is_empty() and finding.follow_up.is_empty())
        or noted.any(was => was.follow_up == finding.follow_up)
    }
}

spec fn has_all_codes(finding: Finding, naming: Matches) -> Bool {
  every code: Text {
    naming.head(code) != finding.code or code == finding.code or finding.other_codes.has(code)
  }
}

spec fn Fund.has_judged(self, finding: Finding, holding: Holding, on: Date) -> Bool {
  finding.code == holding.code
    and finding.verdicts == holding.parts.map(part => @verdict(holding, part, on))
}

spec fn has_reasons(finding: Finding) -> Bool {
  every verdict in finding.verdicts {
    is_doubtful = verdict.part.cause == :missing
      or verdict.standing == :confirmed
      or (verdict.part.cause is :unsettled(trade) and is_slow(trade))
    if verdict.standing != :open and is_doubtful { not verdict.note.is_blank() }
  }
}

spec fn excuses_no_share(finding: Finding) -> Bool {
  every verdict in finding.verdicts {
    if verdict.is_explained() and verdict.note.is_blank() {
      verdict.part.cause.is_movement() or -1 < verdict.part.quantity < 1
    }
  }
}

spec fn is_routine_or_reasoned(
  finding: Finding,
  holding: Holding,
  tolerance: Tolerance,
  on: Date,
) -> Bool {
  finding.code == holding.code and every verdict in finding.verdicts {
    if verdict.is_explained() and verdict.note.is_blank() {
      is_routine(holding, verdict.part, tolerance, on)
    }
  }
}

spec fn has_no_expired_timing(finding: Finding, on: Date) -> Bool {
  every verdict in finding.verdicts {
    if verdict.standing == :explained and verdict.part.cause is :unsettled(trade) {
      on <= trade.settles
    }
  }
}

fn Fund.totals(self, party: Party, carried: Money) -> Totals {
  listed = @statement(party) else panic("a reconciliation has both statements")
  Totals { listed_on: listed.date, stated: listed.total(), carried }
}

fn Fund.verdict(self, holding: Holding, part: Part, on: Date) -> Verdict {
  @month.review.verdict(holding.code, part, allowance_of(holding, @tolerance), on)
}

spec fn Fund.is_waiting(self, holding: Holding, part: Part, on: Date) -> Bool {
  is_routine(holding, part, @tolerance, on) and not @verdict(holding, part, on).is_explained()
}

// Returns the parts that are waiting to be accepted and need no written reason.
pub fn Fund.routine_parts(self, found: Reconciliation, today: Date) -> List<(Holding, Part)> {
  spec day = @month.reviewed_on(today)
  claim every pair in result {
    found.holdings.has(pair.0) and pair.0.parts.has(pair.1) and @is_waiting(pair.0, pair.1, day)
  }

  claim every holding in found.holdings {
    every part in holding.parts {
      if @is_waiting(holding, part, day) { result.has((holding, part)) }
    }
  }

  on = @month.reviewed_on(today)
  var waiting = List<(Holding, Part)>()
  for holding in found.holdings {
    for part in holding.parts {
      if @verdict(holding, part, on).is_explained() { continue }
      if is_routine(holding, part, @tolerance, on) { waiting.push((holding, part)) }
    }
  }

  waiting
}

pub fn Fund.accept_routine(edit self, today: Date) {
  // Every routine part ends up explained, and every other stands just as it did.
  claim if (old self).reconciliation() returns some(found) {
    on = (old @month).reviewed_on(today)
    every holding in found.holdings {
      every part in holding.parts {
        verdict = @verdict(holding, part, on)
        if (old self).is_waiting(holding, part, on) {
          verdict.standing == :explained
        } else {
          verdict == (old self).verdict(holding, part, on)
        }
      }
    }
  }

  claim identical(self, Fund { ..old self, month: Month { ..old @month, review: @month.review } })

  found = @reconciliation() else return
  on = @month.reviewed_on(today)
  waiting = @routine_parts(found, today)
  prove every first in found.holdings {
    every second in found.holdings {
      every ours: Part {
        every theirs: Part {
          not is_same_part(first.code, ours, second.code, theirs)
            or @is_waiting(first, ours, on) == @is_waiting(second, theirs, on)
        }
      }
    }
  } by {
    same_parts_wait_alike(self, first, ours, second, theirs, on)
  }

  prove every holding in found.holdings {
    every part in holding.parts {
      @is_waiting(holding, part, on)
        == waiting.any(pair => is_same_part(pair.0.code, pair.1, holding.code, part))
    }
  }

  for at, (holding, part) in waiting {
    invariant every within in found.holdings {
      every other in within.parts {
        verdict = @verdict(within, other, on)
        if waiting[..at].any(done => is_same_part(done.0.code, done.1, within.code, other)) {
          verdict.standing == :explained
        } else {
          verdict == (old self).verdict(within, other, on)
        }
      }
    }

    @month.review.accept(holding, part, "", @tolerance, on) catch _ { panic("it's routine") }
  }
}

// Files the summary and starts an empty month.
pub fn Fund.close(edit self, summary: Summary) {
  claim @closed == old @closed + [summary]
  claim @brought_forward() == summary.carried_forward()

  // Only timing explanations go into the next month, where they can still expire.
  claim @month.review.acceptances.all(
    it => it.part.cause is :unsettled(_) and not it.is_confirmed()
  )

  // A trade that was accepted still holds until it's due, whatever its figures become, and then
  // reopens. A slow one needs her reason for that, which any new summary has. One that wasn't
  // accepted isn't accepted by closing, and one that's marked as expired stays reopened.
  claim every finding in summary.findings {
    every verdict in finding.verdicts {
      if verdict.part.cause is :unsettled(trade) and verdict.standing != :open {
        has_expired = (old @month).review.expired().has(verdict.part.cause)
        (is_slow(trade) and verdict.note.is_blank())
          or holds_until_due(@month.review, trade, has_expired)
      }
    }
  }

  claim every acceptance in @month.review.acceptances {
    summary.findings.any(
      finding => finding.verdicts.any(it => it.part == acceptance.part and it.standing != :open)
    )
  }

  // Nothing that's still needed is forgotten, and nothing is added.
  claim every movement in (old @activity).movements {
    if is_needed(movement, summary, (old @closed).last()?.date, @activity) {
      @activity.movements.has(movement)
    }
  }

  claim every movement in (old @activity).movements {
    every party, counts in @earlier_counts {
      if counts.date < movement.booked_on(party) { @activity.movements.has(movement) }
    }
  }

  claim every movement in @activity.movements { (old @activity).movements.has(movement) }
  claim @can_reopen() and @last_month == old @month

  // The matches go on into next month, where they aren't new.
  claim @matches == old @matches and @month.opening_matches == @matches

  next = Month {
    review: Review { acceptances: timing_explanations(summary, @month.review.expired()) },
    opening_matches: @matches,
  }

  @earlier_counts = @counts_to_keep()
  @last_month = replace(edit @month, next)
  @forget_old_activity(summary)
  @closed.push(summary)
}

spec fn holds_until_due(review: Review, trade: Trade, has_expired: Bool) -> Bool {
  every code: Text {
    every part: Part {
      every allowance: Money {
        every day: Date {
          if part.cause == :unsettled(trade) {
            review.verdict(code, part, allowance, day).standing
              == if day <= trade.settles and not has_expired { :explained } else { :reopened }
          }
        }
      }
    }
  }
}

// `began` is the date of the month before. The next statements are later than these, so whatever
// they can be carried through, or may have overlooked, counts as recent.
spec fn is_needed(movement: Movement, summary: Summary, began: Date?, kept: Activity) -> Bool {
  is_new = any listed_on in [summary.manager.listed_on, summary.custodian.listed_on] {
    any party in Party.all {
      listed_on.day_number() - movement.booked_on(party).day_number() <= 45
    }
  }

  is_new or match movement {
    :trade(trade) => summary.findings.any(
      finding => finding.verdicts.any(
        it => it.part.cause is :unsettled(shown) and shown.reference == trade.reference
      )
    )
    :event(event) => (began is some(date) and date < event.date)
      or kept.movements.any(it => it is :trade(trade) and trade.dealt < event.date)
  }
}

// An old trade is needed for as long as it's unsettled. An old event is needed to tell what a
// trade's shares have become, and to follow what was brought forward if this month is reopened.
// The earlier counts would then be carried again too.
fn Fund.forget_old_activity(edit self, summary: Summary) {
  claim every movement in (old @activity).movements {
    if movement is :trade(_) and is_needed(movement, summary, none, @activity) {
      @activity.movements.has(movement)
    }
  }

  counted_on = @earlier_counts.map((_, counts) => counts.date)
  unsettled = summary.unsettled_trades().map(trade => trade.reference)

  // This step only makes the proof of what's kept quicker.
  prove every finding in summary.findings {
    every verdict in finding.verdicts {
      if verdict.part.cause is :unsettled(trade) { unsettled.has(trade.reference) }
    }
  }

  earliest = min(summary.manager.listed_on, summary.custodian.listed_on)
  @activity.retain(
    movement => movement is not :trade(trade)
      or is_recent(movement, earliest)
      or unsettled.has(trade.reference)
      or counted_on.any(date => date < trade.settles)
  )

  trades = @activity.trades()
  began = @closed.last()?.date else earliest
  needed = Set.of(
    @activity.movements.filter(
      movement => movement is :event(event)
        and (is_recent(movement, earliest)
          or began < event.date
          or counted_on.any(date => date < event.date)
          or trades.any(trade => trade.dealt < event.date))
    )
  )

  // An event's first record stays as long as any repeat does, which would count in its place.
  (matches, counted) = (copy @matches, @activity.under(@matches))
  @activity.retain(
    movement => movement is not :event(_)
      or needed.has(movement)
      or (counted.movements.has(movement.under(matches))
        and needed.any(other => are_same(movement.under(matches), other.under(matches))))
  )
}

// A month can be reopened while the next one has no statement.
pub fn Fund.can_reopen(self) -> Bool {
  @last_month is not none and @month.manager is none and @month.custodian is none
}

// Whether the month in hand has notes or acceptances of its own, which reopening would drop. A
// move isn't one, since last month's acceptances have moved too.
pub fn Fund.has_new_work(self) -> Bool {
  last = @closed.last() else return false
  dates = @month.review.settlement_dates()
  brought = timing_explanations(last, Set()).map(it => it.redated(dates).under(@matches))
  own = @month.review.under(@matches).acceptances
  expired = (@last_month?.review else Review {}).under(@matches).expired()
  has_accepted_or_withdrawn =
    own.map(it => (it.code, it.part, it.note)) != brought.map(it => (it.code, it.part, it.note))
  has_accepted_again = own.any(it => it.basis == :accepted and expired.has(it.part.cause))
  not @month.follow_ups.is_empty()
    or has_accepted_or_withdrawn
    or has_accepted_again
    or own.any(it => it.is_confirmed())
}

pub fn Fund.reopen(edit self) {
  claim if (old self).can_reopen() {
    old @last_month is some(last)
      and @month == Month {
        ..last,
        review: last.review.under(@naming()),
        taken_out: last.taken_out + old @month.taken_out,
      }
      and @closed == (old @closed)[..max(0, old @closed.size - 1)]
  } else {
    identical(self, old self)
  }

  claim identical(@activity, old @activity) and identical(@matches, old @matches)

  if not @can_reopen() { return }
  taken_out = copy @month.taken_out
  @month = @last_month.take() else return
  @month.taken_out += taken_out
  @month.review = @month.review.under(@naming())
  _ = @closed.pop()
}

// Two months have to remain, since the last may be reopened, and then starts from the one before.
pub fn Fund.can_remove(self, date: Date) -> Bool { @closed.size > 2 and @closed[0].date == date }

// Removes the month that was closed at this date, if it's the oldest.
pub fn Fund.remove_month(edit self, date: Date) {
  claim if old @closed.size >= 3 and (old @closed)[0].date == date {
    @closed == (old @closed)[1..]
  } else {
    identical(self, old self)
  }

  // Nothing changes that any other month's figures, standings or ages are worked out from.
  claim identical(self, Fund { ..old self, closed: @closed, removed: @removed })
  claim every matches: Matches {
    every movement: Movement {
      @was_booked(movement, matches) == (old self).was_booked(movement, matches)
    }
  }

  if @can_remove(date) { @removed.push(Bookings(@closed.remove(0))) }
}

// Her word that a trade has settled lasts only until the custodian's next statement can show it.
fn timing_explanations(summary: Summary, expired: Set<Cause>) -> List<Acceptance> {
  claim every it in result {
    it.part.cause is :unsettled(_)
      and it.basis == if expired.has(it.part.cause) { :expired } else { :accepted }
  }

  claim every it in result {
    summary.findings.any(
      finding => finding.verdicts.any(shown => shown.part == it.part and shown.standing != :open)
    )
  }

  claim every finding in summary.findings {
    every verdict in finding.verdicts {
      if verdict.part.cause is :unsettled(_) and verdict.standing != :open {
        result.any(it => it.part == verdict.part and it.note == verdict.note)
      }
    }
  }

  summary.findings.flat_map(
    finding => finding.verdicts
      .filter(verdict => verdict.part.cause is :unsettled(_) and verdict.standing != :open)
      .map(verdict => Acceptance {
        code: finding.code,
        part: verdict.part,
        note: verdict.note,
        basis: if expired.has(verdict.part.cause) { :expired } else { :accepted },
      })
  )
}

// Anything older is on both statements by now. If it's loaded again, its date keeps it from being
// applied again.
fn is_recent(movement: Movement, date: Date) -> Bool {
  time.days_between(movement.booked_on(:custodian), date) <= max_days_unbooked
}
