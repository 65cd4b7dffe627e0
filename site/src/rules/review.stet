// The explanations that the secretary has accepted, and whether each still stands.
import time { Date }
import ./activity { NewDates, Trade }
import ./figures { Money }
import ./gap { Cause, Part }
import ./matches { Matches }
import ./reconcile { Holding }

// A percentage of a holding's value.
pub type Percent = Decimal(2)
pub type Tolerance = Percent where 0 <= it <= 10, "Enter a percentage from 0 to 10."

// A trade that takes longer than this to settle may have a mistyped date, and be hiding missing
// shares until then.
pub const max_days_to_settle = 30

pub spec fn is_slow(trade: Trade) -> Bool {
  trade.settles.day_number() - trade.dealt.day_number() > 30
}

// What an acceptance rests on. Any part but a trade is simply `accepted`.
// - A trade that's `accepted` has a timing explanation, which holds until its settlement date.
// - It's `expired` if that had passed when the trade was moved, which no date can undo.
// - It's `confirmed` if she accepted it after its date, on her word that it has since settled.
// - It's `confirmed_after_timing` if that confirmation took the place of a timing explanation.
pub type Basis = accepted | expired | confirmed | confirmed_after_timing

pub data Acceptance { code: Text, part: Part, note: Text, basis: Basis = :accepted }

pub fn Acceptance.is_of_trade(self) -> Bool { @part.cause is :unsettled(_) }

pub fn Acceptance.is_confirmed(self) -> Bool { @basis is :confirmed | :confirmed_after_timing }

// Whether she accepted it by its settlement date, whatever has become of it since.
pub fn Acceptance.was_in_time(self) -> Bool {
  @basis is :accepted | :expired | :confirmed_after_timing
}

// The same acceptance, for the codes that its holding and its trade or event have now.
pub fn Acceptance.under(self, matches: Matches) -> Acceptance {
  cause: Cause = match @part.cause {
    :unsettled(trade) => :unsettled(trade.under(matches))
    :unbooked(event, party) => :unbooked(event.under(matches), party)
    else => @part.cause
  }

  Acceptance { ..self, code: matches.head(@code), part: Part { ..@part, cause } }
}

// The same acceptance, with its trade's new date and nothing else changed.
pub fn Acceptance.redated(self, dates: NewDates) -> Acceptance {
  :unsettled(trade) = @part.cause else return self
  Acceptance { ..self, part: Part { ..@part, cause: :unsettled(trade.moved(dates)) } }
}

// What a move makes of the acceptance. A timing explanation that has expired by `expired_by` stays
// so. A trade that's put off until after today can't have settled, so her word that it has becomes
// a timing explanation.
fn Acceptance.moved(self, dates: NewDates, today: Date, expired_by: Date) -> Acceptance {
  :unsettled(was) = @part.cause else return self
  now = was.moved(dates)
  basis: Basis = match @basis {
    :accepted if now != was and was.settles < expired_by => :expired
    :confirmed | :confirmed_after_timing if now.settles > max(was.settles, today) => :accepted
    else => @basis
  }

  Acceptance { ..@redated(dates), basis }
}

// Such an acceptance counts for nothing. The tolerance may have been narrowed since it was made, or
// it may have come from a backup that was edited.
fn Acceptance.lacks_reason(self, allowance: Money) -> Bool {
  @note.is_blank() and (@is_confirmed() or always_needs_reason(@part, allowance))
}

// A trade stays the same trade as its price moves. Anything else was accepted for exactly the
// figures that she saw, so a corrected statement that changes them opens it again.
pub spec fn is_same_part(code: Str, part: Part, other_code: Str, other: Part) -> Bool {
  part.cause == other.cause
    and (part.cause is :unsettled(_) or (code == other_code and part == other))
}

fn Acceptance.covers(self, code: Str, part: Part) -> Bool {
  claim result == is_same_part(@code, @part, code, part)

  if part.cause is :unsettled(_) {
    @part.cause == part.cause
  } else {
    @code == code and @part == part
  }
}

pub fn is_overdue(cause: Cause, today: Date) -> Bool {
  cause is :unsettled(trade) and trade.settles < today
}

// Whether an amount is at most this percentage of a value, whatever their signs.
spec fn is_within(amount: Money, percent: Percent, value: Money) -> Bool {
  limit = max(value.units, -value.units) * percent.units
  -limit <= 100 * 100 * amount.units <= limit
}

// The most that a holding's tolerance allows, in whole pennies.
pub fn allowance_of(holding: Holding, tolerance: Tolerance) -> Money {
  allowance_on(holding.manager.value, tolerance)
}

pub fn allowance_on(value: Money, tolerance: Tolerance) -> Money {
  Money.units(Int(i128(value.units).abs() * tolerance.units / 10_000))
}

// Whether a part needs a reason whatever the date. An event that isn't booked is only a guess, and
// shares that have really gone can look just the same.
fn always_needs_reason(part: Part, allowance: Money) -> Bool {
  match part.cause {
    :unsettled(trade) => time.days_between(trade.dealt, trade.settles) > max_days_to_settle
    :missing => true
    :unbooked(_, _) | :fraction | :price(_, _) | :currency(_, _) | :valuation =>
      i128(part.amount.units).abs() > allowance.units
  }
}

// Whether a part may be accepted as it's suggested. Any other needs a reason in writing.
pub fn is_routine(holding: Holding, part: Part, tolerance: Tolerance, today: Date) -> Bool {
  claim if part.cause == :missing { not result }
  claim if part.cause is :unsettled(trade) {
    result == (today <= trade.settles and not is_slow(trade))
  }

  claim if part.cause is :unbooked(_, _) | :fraction | :price(_, _) | :currency(_, _) | :valuation {
    result == is_within(part.amount, tolerance, holding.manager.value)
  }

  // Whatever the tolerance, over a tenth of a holding can't go without a reason, unless it's a
  // trade, whose explanation will expire.
  claim if result {
    part.cause is :unsettled(_) or is_within(part.amount, 10, holding.manager.value)
  }

  not is_overdue(part.cause, today)
    and not always_needs_reason(part, allowance_of(holding, tolerance))
}

pub type Standing = open | explained | confirmed | reopened

pub data Verdict { part: Part, standing: Standing, note: Text = "" }

pub fn Verdict.is_explained(self) -> Bool { @standing is :explained | :confirmed }

pub data NeedsReason {}

pub data Review { acceptances: List<Acceptance> = [] }

pub fn Review.under(self, matches: Matches) -> Review {
  Review { acceptances: @acceptances.map(acceptance => acceptance.under(matches)) }
}

pub fn Review.moved(self, dates: NewDates, today: Date, expired_by: Date) -> Review {
  Review { acceptances: @acceptances.map(acceptance => acceptance.moved(dates, today, expired_by)) }
}

// The causes whose explanations no date can bring back.
pub fn Review.expired(self) -> Set<Cause> {
  Set.of(@acceptances.filter(it => it.basis == :expired).map(it => it.part.cause))
}

pub fn Review.settlement_dates(self) -> NewDates {
  var dates = NewDates()
  for acceptance in @acceptances {
    if acceptance.part.cause is :unsettled(trade) { dates[trade.reference] = trade.settles }
  }

  dates
}

pub fn Review.accept(
  edit self,
  holding: Holding,
  part: Part,
  note: Str,
  tolerance: Tolerance,
  today: Date,
) {
  spec own = allowance_of(holding, tolerance)
  claim fails == (note.is_blank() and not is_routine(holding, part, tolerance, today))
  claim if fails { identical(self, old self) }
  claim if succeeds { @verdict(holding.code, part, own, today).is_explained() }

  // A trade that's accepted in time is never taken as confirmed, so it will expire.
  claim if succeeds and part.cause is :unsettled(trade) and today <= trade.settles {
    every later: Date {
      later <= trade.settles or @verdict(holding.code, part, own, later).standing == :reopened
    }
  }

  claim if succeeds {
    every code: Text {
      every same: Part {
        every allowance: Money {
          if is_same_part(holding.code, part, code, same)
              and not (note.is_blank() and always_needs_reason(same, allowance)) {
            @verdict(code, same, allowance, today).standing
              == if is_overdue(part.cause, today) { :confirmed } else { :explained }
          }
        }
      }
    }
  }

  // No other part is explained by it, or stops being.
  claim every code: Text {
    every other: Part {
      every allowance: Money {
        every day: Date {
          is_same_part(holding.code, part, code, other)
            or @verdict(code, other, allowance, day)
              == (old self).verdict(code, other, allowance, day)
        }
      }
    }
  }

  if note.is_blank() and not is_routine(holding, part, tolerance, today) { fail NeedsReason {} }
  basis: Basis = if not is_overdue(part.cause, today) {
    :accepted
  } else if @acceptances.any(it => it.covers(holding.code, part) and it.was_in_time()) {
    :confirmed_after_timing
  } else {
    :confirmed
  }

  @withdraw(holding.code, part)
  @acceptances.push(Acceptance { code: holding.code, part, note: note.trim(), basis })
}

pub fn Review.withdraw(edit self, code: Str, part: Part) {
  claim not @acceptances.any(acceptance => acceptance.covers(code, part))
  claim @acceptances == (old @acceptances).filter(it => not it.covers(code, part))

  @acceptances.retain(acceptance => not acceptance.covers(code, part))
}

pub fn Review.verdict(self, code: Str, part: Part, allowance: Money, today: Date) -> Verdict {
  claim result.part == part

  // Nothing counts as explained until she has accepted it.
  claim (result.standing == :open)
    == not @acceptances.any(it => it.covers(code, part) and not it.lacks_reason(allowance))

  // The trustees get her reason for anything that needs one, or that she confirmed.
  claim if result.standing == :confirmed
      or (result.is_explained() and always_needs_reason(part, allowance)) {
    not result.note.is_blank()
  }

  // A slow trade keeps her reason even once it has reopened, so that it can go into next month.
  claim if part.cause is :unsettled(trade) and is_slow(trade) and result.standing != :open {
    not result.note.is_blank()
  }

  // A timing explanation holds up to its settlement date, and never after it.
  claim if part.cause is :unsettled(trade) and trade.settles < today {
    result.standing != :explained
  }

  claim if result.standing == :reopened {
    part.cause is :unsettled(trade)
      and (trade.settles < today
        or @acceptances.any(it => it.covers(code, part) and it.basis == :expired))
  }

  // Once it has been marked as expired, it holds on no day at all.
  claim if part.cause is :unsettled(_) and result.standing == :explained {
    @acceptances.any(it => it.covers(code, part) and it.basis == :accepted)
  }

  found = @acceptances.last_where(it => it.covers(code, part) and not it.lacks_reason(allowance))
    else return Verdict { part, standing: :open }
  standing: Standing = match found.basis {
    :confirmed | :confirmed_after_timing => :confirmed
    :expired if found.is_of_trade() => :reopened
    else => if is_overdue(part.cause, today) { :reopened } else { :explained }
  }

  Verdict { part, standing, note: found.note }
}

pub fn explained(verdicts: [Verdict]) -> Money {
  verdicts.sum(verdict => if verdict.is_explained() { verdict.part.amount } else { 0 })
}

pub fn remainder(verdicts: [Verdict]) -> Money {
  verdicts.sum(verdict => if verdict.is_explained() { 0 } else { verdict.part.amount })
}

pub fn Review.verdicts(self, holding: Holding, tolerance: Tolerance, today: Date) -> List<Verdict> {
  holding.parts.map(part => @verdict(holding.code, part, allowance_of(holding, tolerance), today))
}

// An acceptance is saved with its basis as two flags, as every fund and backup so far has it.
pub data SavedAcceptance {
  code: Text,
  part: Part,
  note: Text,
  is_confirmed: Bool = false,
  has_expired: Bool = false,
}

table basis_saved_as(is_confirmed: Bool, has_expired: Bool) -> Basis {
  false | false => :accepted
  false | true  => :expired
  true  | false => :confirmed
  true  | true  => :confirmed_after_timing
}

pub Acceptance is StandIn {
  fn stand_in(self) -> SavedAcceptance {
    claim basis_saved_as(result.is_confirmed, result.has_expired) == @basis

    SavedAcceptance {
      code: @code,
      part: @part,
      note: @note,
      is_confirmed: @is_confirmed(),
      has_expired: @basis is :expired | :confirmed_after_timing,
    }
  }

  fn from_stand_in(take saved: SavedAcceptance) -> Acceptance? {
    basis = basis_saved_as(saved.is_confirmed, saved.has_expired)
    Acceptance { code: saved.code, part: saved.part, note: saved.note, basis }
  }
}
