// Reopens the month that was closed last.
part of fund

// A month can be reopened while the next one has no statement.
pub fn Fund.can_reopen(self) -> Bool {
  @last_month is not none and @month.manager is none and @month.custodian is none
}

// Whether the month in hand has notes or acceptances of its own, which reopening would drop. A
// move isn't one, since last month's acceptances have moved too.
pub fn Fund.has_new_work(self) -> Bool {
  last = @closed.last() else return false
  dates = @month.review.settlement_dates()
  brought = timing_explanations(last, Set()).map(it => it.redated(dates).under(@matches))
  own = @month.review.under(@matches).acceptances
  expired = (@last_month?.review else Review {}).under(@matches).expired()
  has_accepted_or_withdrawn =
    own.map(it => (it.code, it.part, it.note)) != brought.map(it => (it.code, it.part, it.note))
  has_accepted_again = own.any(it => it.basis == :accepted and expired.has(it.part.cause))
  not @month.follow_ups.is_empty()
    or has_accepted_or_withdrawn
    or has_accepted_again
    or own.any(it => it.is_confirmed())
}

pub fn Fund.reopen(edit self) {
  claim if (old self).can_reopen() {
    old @last_month is some(last)
      and @month == Month {
        ..last,
        review: last.review.under(@naming()),
        taken_out: last.taken_out + old @month.taken_out,
      }
      and @closed == (old @closed)[..max(0, old @closed.size - 1)]
  } else {
    identical(self, old self)
  }

  claim identical(@activity, old @activity) and identical(@matches, old @matches)

  if not @can_reopen() { return }
  taken_out = copy @month.taken_out
  @month = @last_month.take() else return
  @month.taken_out += taken_out
  @month.review = @month.review.under(@naming())
  _ = @closed.pop()
}
