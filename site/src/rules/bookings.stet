// What a closed month shows as booked, which is all that's kept once it has been removed. A trade
// or an event can be loaded again at any time, and still mustn't be blamed if it was booked.
import time { Date }
import ./activity { Movement, NewDates }
import ./figures { Money, Quantity }
import ./matches { Matches }
import ./summary { Summary }

// `doubted` has the holdings with missing shares or an unbooked event. `unsettled` has the
// references of the trades that the custodian's list lacked, even if they weren't yet due, since
// their dates can be moved back.
pub data Bookings {
  manager_on: Date,
  custodian_on: Date,
  doubted: Set<Text>,
  unsettled: Set<Text> = Set(),

  // Earlier versions kept the overdue trades instead, each with its reference first.
  overdue: Set<(Text, Text, Quantity, Money, Date, Date)> = Set(),
}

pub fn Bookings.new(summary: Summary) -> Bookings {
  claim result.custodian_on == summary.custodian.listed_on
  claim every matches: Matches {
    every movement: Movement {
      result.vouches_for(movement, matches) == summary.shows_booked(movement, matches)
    }
  }

  // A trade that the month showed as unsettled is never taken as booked, wherever it's moved to.
  claim every matches: Matches {
    every dates: NewDates {
      every trade in summary.unsettled_trades() {
        not result.vouches_for(:trade(trade.moved(dates).under(matches)), matches)
      }
    }
  }

  doubted = summary.findings.filter(
    finding => finding.verdicts.any(it => it.part.cause is :unbooked(_, _) | :missing)
  )
  bookings = Bookings {
    manager_on: summary.manager.listed_on,
    custodian_on: summary.custodian.listed_on,
    doubted: Set.of(doubted.flat_map(finding => finding.codes())),
    unsettled: Set.of(summary.unsettled_trades().map(trade => trade.reference)),
  }

  // This step only makes the next one quicker.
  prove every finding in doubted {
    every code in finding.codes() { bookings.doubted.has(code) }
  }

  prove every matches: Matches {
    every code: Text {
      bookings.doubts(code, matches)
        == doubted.any(finding => finding.codes().any(it => matches.head(it) == code))
    }
  }

  prove every matches: Matches {
    every movement: Movement {
      if bookings.doubts(movement.code(), matches) { not summary.shows_booked(movement, matches) }
    }
  }

  bookings
}

// Whether the month shows a movement as booked. Doubt under one code is doubt under all.
pub spec fn Bookings.vouches_for(self, movement: Movement, matches: Matches) -> Bool {
  movement.booked_on(:manager) <= @manager_on
    and movement.booked_on(:custodian) <= @custodian_on
    and not @doubts(movement.code(), matches)
    and not (movement is :trade(trade) and @lacks(trade.reference))
}

spec fn Bookings.doubts(self, code: Str, matches: Matches) -> Bool {
  opaque

  any own in @doubted { matches.head(own) == code }
}

spec fn Bookings.lacks(self, reference: Text) -> Bool {
  @unsettled.has(reference) or @overdue.any(it => it.0 == reference)
}

// Returns the same under today's codes, with all of its trades in `unsettled`.
pub fn Bookings.under(self, matches: Matches) -> Bookings {
  claim result.custodian_on == @custodian_on
  claim every movement: Movement {
    result.shows_booked(movement) == @vouches_for(movement, matches)
  }

  doubted = Set.of(@doubted.map(code => Text(matches.head(code))))
  unsettled = Set.of(@unsettled.map(reference => reference) + @overdue.map(it => it.0))
  prove every code: Text { doubted.has(code) == @doubts(code, matches) }

  Bookings { manager_on: @manager_on, custodian_on: @custodian_on, doubted, unsettled }
}

pub fn Bookings.shows_booked(self, movement: Movement) -> Bool {
  movement.booked_on(:manager) <= @manager_on
    and movement.booked_on(:custodian) <= @custodian_on
    and not @doubted.has(movement.code())
    and not (movement is :trade(trade) and @unsettled.has(trade.reference))
}
