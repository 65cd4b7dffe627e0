// What the closed and removed months, and her acceptances, tell this month's comparison.
part of fund

// `by` is the day that the lists are carried to.
fn Fund.background(self, by: Date) -> Background {
  Background {
    booked: @booked(),
    shortfalls: @shortfalls(by),
    unsettled_last_month: @unsettled_last_month(),
    once_explained: @once_explained(),
  }
}

fn Fund.shortfalls(self, by: Date) -> Shortfalls {
  last = @closed.last() else return Map()
  last.shortfalls(@naming(), @counted().events(), by)
}

fn Fund.unsettled_last_month(self) -> List<Trade> {
  naming = @naming()
  (@closed.last()?.unsettled_trades() else []).map(trade => trade.under(naming))
}

// The trades that she accepted last month, or in time in this one. Confirming one leaves it here,
// or the holding's other parts could change.
fn Fund.once_explained(self) -> List<Trade> {
  brought = if @closed.last() is some(last) { timing_explanations(last, Set()) } else { [] }
  own = @month.review.acceptances.filter(it => it.was_in_time())
  naming = @naming()
  (brought + own).filter_map(it => if it.part.cause is :unsettled(trade) {
    some(trade.under(naming))
  } else {
    none
  })
}

fn Fund.booked(self) -> Set<Movement> {
  claim every movement: Movement {
    result.has(movement)
      == (@counted().movements.has(movement) and @was_booked(movement, @naming()))
  }

  months = @bookings()
  Set.of(@counted().movements.filter(it => months.any(month => month.shows_booked(it))))
}

// What each removed or closed month shows as booked, under today's codes, with the oldest first.
fn Fund.bookings(self) -> List<Bookings> {
  claim every movement: Movement {
    result.any(month => month.shows_booked(movement)) == @was_booked(movement, @naming())
  }

  claim every movement: Movement {
    every date: Date {
      result.any(month => month.shows_booked(movement) and month.custodian_on < date)
        == @was_booked_before(date, movement, @naming())
    }
  }

  naming = @naming()
  @removed.map(month => month.under(naming)) + @closed.map(it => Bookings(it).under(naming))
}

spec fn Fund.was_booked(self, movement: Movement, matches: Matches) -> Bool {
  @closed.any(summary => summary.shows_booked(movement, matches))
    or @removed.any(month => month.vouches_for(movement, matches))
}

// Whether it was shown as booked on a custodian's statement that's earlier than the date.
spec fn Fund.was_booked_before(self, date: Date, movement: Movement, matches: Matches) -> Bool {
  @closed.any(it => it.shows_booked(movement, matches) and it.custodian.listed_on < date)
    or @removed.any(it => it.vouches_for(movement, matches) and it.custodian_on < date)
}
