// Makes room by removing the oldest closed month.
part of fund

// Two months have to remain, since the last may be reopened, and then starts from the one before.
pub fn Fund.can_remove(self, date: Date) -> Bool { @closed.size > 2 and @closed[0].date == date }

// Removes the month that was closed at this date, if it's the oldest.
pub fn Fund.remove_month(edit self, date: Date) {
  claim if old @closed.size >= 3 and (old @closed)[0].date == date {
    @closed == (old @closed)[1..]
  } else {
    identical(self, old self)
  }

  // Nothing changes that any other month's figures, standings or ages are worked out from.
  claim identical(self, Fund { ..old self, closed: @closed, removed: @removed })
  claim every matches: Matches {
    every movement: Movement {
      @was_booked(movement, matches) == (old self).was_booked(movement, matches)
    }
  }

  if @can_remove(date) { @removed.push(Bookings(@closed.remove(0))) }
}
