// Moves trades' settlement dates. An acceptance has its own copy of its trade, which moves too.
part of fund

// The month that was closed on this date showed the trade on the custodian's list of `listed_on`.
pub data AlreadyBooked { trade: Trade, closed_on: Date, listed_on: Date }

// Returns the moves that would deliver a trade again, each with the first month that rules it out.
pub fn Fund.already_booked(self, dates: NewDates) -> List<AlreadyBooked> {
  claim result.is_empty() == not @activity.trades().any(it => @is_unbooked_by(dates, it))

  (naming, months) = (@naming(), @bookings())
  var found = List<AlreadyBooked>()
  trades = @activity.trades()
  for at, trade in trades {
    invariant found.is_empty() == not trades[..at].any(it => @is_unbooked_by(dates, it))

    date = dates.get(trade.reference) else continue
    movement = Movement.trade(trade).under(naming)
    prove @is_unbooked_by(dates, trade)
      == months.any(it => it.shows_booked(movement) and it.custodian_on < date)
    month =
      months.first_where(it => it.shows_booked(movement) and it.custodian_on < date) else continue
    closed_on = max(month.manager_on, month.custodian_on)
    found.push(AlreadyBooked { trade, closed_on, listed_on: month.custodian_on })
  }

  found
}

spec fn Fund.is_unbooked_by(self, dates: NewDates, trade: Trade) -> Bool {
  dates.get(trade.reference) is some(date)
    and @was_booked_before(date, Movement.trade(trade).under(@naming()), @naming())
}

pub fn Fund.move_trades(edit self, dates: NewDates, today: Date)
    fails BeforeDealing | AlreadyBooked {
  claim fails == (old @activity).trades().any(
    it => (dates.get(it.reference) is some(date) and date < it.dealt)
      or (old self).is_unbooked_by(dates, it)
  )
  claim if fails { identical(self, old self) }
  claim if succeeds { @activity.is_moved_from(old @activity, dates) }

  // No closed summary, statement, match or note is touched.
  claim identical(self, Fund {
    ..old self,
    activity: @activity,
    month: @month,
    last_month: @last_month,
  })

  // What a closed or removed month showed as booked stays booked, so it can't count again.
  claim every at in 0..@activity.movements.size {
    naming = (old self).naming()
    if (old self).was_booked((old @activity).movements[at].under(naming), naming) {
      @was_booked(@activity.movements[at].under(naming), naming)
    }
  }

  // Her acceptances go with their trades, in this month and in one that may be reopened.
  // One that has expired by this month's review date is marked in both, so neither revives it.
  spec reviewed_on = (old @month).reviewed_on(today)
  claim if succeeds { @month.has_followed(old @month, dates, reviewed_on) }
  claim if succeeds and old @last_month is some(was) {
    @last_month is some(last)
      and last.has_followed(was, dates, max(reviewed_on, was.reviewed_on(today)))
  }

  // So a recorded trade that was accepted still is, whichever code it's shown under.
  claim every at in 0..@activity.movements.size {
    if (old @activity).movements[at] is :trade(was) and @activity.movements[at] is :trade(now) {
      every matches: Matches {
        every it in (old @month).review.acceptances {
          it.part.cause != :unsettled(was.under(matches))
            or @month.review.acceptances.any(
              kept => kept.part.cause == :unsettled(now.under(matches)) and kept.note == it.note
            )
        }
      }
    }
  }

  if @already_booked(dates).first() is some(booked) { fail booked }
  @activity.move_trades(dates)
  on = @month.reviewed_on(today)
  @month.move_acceptances(dates, today, on)

  // Last month may be reopened, and would then have the new dates.
  if edit @last_month is some(last) {
    last.move_acceptances(dates, today, max(on, last.reviewed_on(today)))
  }
}

// Only its trades' acceptances have changed, and only in their dates and in being marked if they
// had expired. None has been added, lost or turned into a confirmation, which wouldn't expire.
spec fn Month.has_followed(self, before: Month, dates: NewDates, expired_by: Date) -> Bool {
  (now, then) = (@review.acceptances, before.review.acceptances)
  identical(self, Month { ..before, review: @review })
    and now.size == then.size
    and every at in 0..now.size {
      (it, was) = (now[at], then[at])
      if was.part.cause is :unsettled(trade) and trade.moved(dates) != trade {
        it == Acceptance {
          ..was,
          part: Part { ..was.part, cause: :unsettled(trade.moved(dates)) },
          basis: match was.basis {
            :accepted => if trade.settles < expired_by { :expired } else { :accepted }
            :expired => :expired
            else => if it.basis == :accepted { :accepted } else { was.basis }
          },
        }
      } else {
        it == was
      }
    }
}

fn Month.move_acceptances(edit self, dates: NewDates, today: Date, expired_by: Date) {
  @review = @review.moved(dates, @reviewed_on(today), expired_by)
}
