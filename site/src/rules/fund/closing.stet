// Closes a month, and decides what the next one needs of it.
part of fund

// Files the summary and starts an empty month.
pub fn Fund.close(edit self, summary: Summary) {
  claim @closed == old @closed + [summary]
  claim @brought_forward() == summary.carried_forward()

  // Only timing explanations go into the next month, where they can still expire.
  claim @month.review.acceptances.all(
    it => it.part.cause is :unsettled(_) and not it.is_confirmed()
  )

  // A trade that was accepted still holds until it's due, whatever its figures become, and then
  // reopens. A slow one needs her reason for that, which any new summary has. One that wasn't
  // accepted isn't accepted by closing, and one that's marked as expired stays reopened.
  claim every finding in summary.findings {
    every verdict in finding.verdicts {
      if verdict.part.cause is :unsettled(trade) and verdict.standing != :open {
        has_expired = (old @month).review.expired().has(verdict.part.cause)
        (is_slow(trade) and verdict.note.is_blank())
          or holds_until_due(@month.review, trade, has_expired)
      }
    }
  }

  claim every acceptance in @month.review.acceptances {
    summary.findings.any(
      finding => finding.verdicts.any(it => it.part == acceptance.part and it.standing != :open)
    )
  }

  // Nothing that's still needed is forgotten, and nothing is added.
  claim every movement in (old @activity).movements {
    if is_needed(movement, summary, (old @closed).last()?.date, @activity) {
      @activity.movements.has(movement)
    }
  }

  claim every movement in (old @activity).movements {
    every party, counts in @earlier_counts {
      if counts.date < movement.booked_on(party) { @activity.movements.has(movement) }
    }
  }

  claim every movement in @activity.movements { (old @activity).movements.has(movement) }
  claim @can_reopen() and @last_month == old @month

  // The matches go on into next month, where they aren't new.
  claim @matches == old @matches and @month.opening_matches == @matches

  next = Month {
    review: Review { acceptances: timing_explanations(summary, @month.review.expired()) },
    opening_matches: @matches,
  }

  @earlier_counts = @counts_to_keep()
  @last_month = replace(edit @month, next)
  @forget_old_activity(summary)
  @closed.push(summary)
}

spec fn holds_until_due(review: Review, trade: Trade, has_expired: Bool) -> Bool {
  every code: Text {
    every part: Part {
      every allowance: Money {
        every day: Date {
          if part.cause == :unsettled(trade) {
            review.verdict(code, part, allowance, day).standing
              == if day <= trade.settles and not has_expired { :explained } else { :reopened }
          }
        }
      }
    }
  }
}

// Her word that a trade has settled lasts only until the custodian's next statement can show it.
fn timing_explanations(summary: Summary, expired: Set<Cause>) -> List<Acceptance> {
  claim every it in result {
    it.part.cause is :unsettled(_)
      and it.basis == if expired.has(it.part.cause) { :expired } else { :accepted }
  }

  claim every it in result {
    summary.findings.any(
      finding => finding.verdicts.any(shown => shown.part == it.part and shown.standing != :open)
    )
  }

  claim every finding in summary.findings {
    every verdict in finding.verdicts {
      if verdict.part.cause is :unsettled(_) and verdict.standing != :open {
        result.any(it => it.part == verdict.part and it.note == verdict.note)
      }
    }
  }

  summary.findings.flat_map(
    finding => finding.verdicts
      .filter(verdict => verdict.part.cause is :unsettled(_) and verdict.standing != :open)
      .map(verdict => Acceptance {
        code: finding.code,
        part: verdict.part,
        note: verdict.note,
        basis: if expired.has(verdict.part.cause) { :expired } else { :accepted },
      })
  )
}

fn Fund.counts_to_keep(self) -> Map<Party, Counts> {
  var kept = Map<Party, Counts>()
  filed = @closed.last() else return kept
  if not filed.findings.any(finding => finding.has_missing()) { return kept }
  for party in Party.all {
    if @last_counts(party) is some(counts) { kept[party] = counts }
  }

  kept
}

// `began` is the date of the month before. The next statements are later than these, so whatever
// they can be carried through, or may have overlooked, counts as recent.
spec fn is_needed(movement: Movement, summary: Summary, began: Date?, kept: Activity) -> Bool {
  is_new = any listed_on in [summary.manager.listed_on, summary.custodian.listed_on] {
    any party in Party.all {
      listed_on.day_number() - movement.booked_on(party).day_number() <= 45
    }
  }

  is_new or match movement {
    :trade(trade) => summary.findings.any(
      finding => finding.verdicts.any(
        it => it.part.cause is :unsettled(shown) and shown.reference == trade.reference
      )
    )
    :event(event) => (began is some(date) and date < event.date)
      or kept.movements.any(it => it is :trade(trade) and trade.dealt < event.date)
  }
}

// An old trade is needed for as long as it's unsettled. An old event is needed to tell what a
// trade's shares have become, and to follow what was brought forward if this month is reopened.
// The earlier counts would then be carried again too.
fn Fund.forget_old_activity(edit self, summary: Summary) {
  claim every movement in (old @activity).movements {
    if movement is :trade(_) and is_needed(movement, summary, none, @activity) {
      @activity.movements.has(movement)
    }
  }

  counted_on = @earlier_counts.map((_, counts) => counts.date)
  unsettled = summary.unsettled_trades().map(trade => trade.reference)

  // This step only makes the proof of what's kept quicker.
  prove every finding in summary.findings {
    every verdict in finding.verdicts {
      if verdict.part.cause is :unsettled(trade) { unsettled.has(trade.reference) }
    }
  }

  earliest = min(summary.manager.listed_on, summary.custodian.listed_on)
  @activity.retain(
    movement => movement is not :trade(trade)
      or is_recent(movement, earliest)
      or unsettled.has(trade.reference)
      or counted_on.any(date => date < trade.settles)
  )

  trades = @activity.trades()
  began = @closed.last()?.date else earliest
  needed = Set.of(
    @activity.movements.filter(
      movement => movement is :event(event)
        and (is_recent(movement, earliest)
          or began < event.date
          or counted_on.any(date => date < event.date)
          or trades.any(trade => trade.dealt < event.date))
    )
  )

  // An event's first record stays as long as any repeat does, which would count in its place.
  (matches, counted) = (copy @matches, @activity.under(@matches))
  @activity.retain(
    movement => movement is not :event(_)
      or needed.has(movement)
      or (counted.movements.has(movement.under(matches))
        and needed.any(other => are_same(movement.under(matches), other.under(matches))))
  )
}

// Anything older is on both statements by now. If it's loaded again, its date keeps it from being
// applied again.
fn is_recent(movement: Movement, date: Date) -> Bool {
  time.days_between(movement.booked_on(:custodian), date) <= max_days_unbooked
}
