// Moves trades' settlement dates. An acceptance has its own copy of its trade, which moves too.
part of fund

pub fn Fund.move_trades(edit self, dates: NewDates, today: Date) fails BeforeDealing {
  @activity.move_trades(dates)
  @month.move_acceptances(dates, today)

  // Last month may be reopened, and would then have the new dates.
  if edit @last_month is some(last) { last.move_acceptances(dates, today) }
}

fn Month.move_acceptances(edit self, dates: NewDates, today: Date) {
  chosen = @review_date else today
  reviewed_on = max(chosen, max(@manager?.date else chosen, @custodian?.date else chosen))
  @review = @review.moved(dates, reviewed_on)
}
