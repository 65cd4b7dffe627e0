// What a closed month shows as booked, which is all that's kept once it has been removed. A trade
// or an event can be loaded again at any time, and still mustn't be blamed if it was booked.
import time { Date }
import ./activity { Movement, Trade }
import ./figures { Money, Quantity }
import ./matches { Matches }
import ./summary { Summary }

// A trade without the names of its fields, which would take most of its room.
type Brief = (Text, Text, Quantity, Money, Date, Date)

fn brief(trade: Trade, code: Text) -> Brief {
  (trade.reference, code, trade.quantity, trade.amount, trade.dealt, trade.settles)
}

// `doubted` has the holdings with missing shares or an unbooked event, and `overdue` the trades
// that the custodian's statement should have shown and didn't.
pub data Bookings { manager_on: Date, custodian_on: Date, doubted: Set<Text>, overdue: Set<Brief> }

pub fn Bookings.new(summary: Summary) -> Bookings {
  claim every matches: Matches {
    every movement: Movement {
      result.vouches_for(movement, matches) == summary.shows_booked(movement, matches)
    }
  }

  custodian_on = summary.custodian.listed_on
  doubted = summary.findings.filter(
    finding => finding.verdicts.any(it => it.part.cause is :unbooked(_, _) | :missing)
  )
  overdue = summary.unsettled_trades().filter(trade => trade.settles <= custodian_on)
  bookings = Bookings {
    manager_on: summary.manager.listed_on,
    custodian_on,
    doubted: Set.of(doubted.flat_map(finding => finding.codes())),
    overdue: Set.of(overdue.map(trade => brief(trade, trade.recorded_as else trade.code))),
  }

  prove every matches: Matches {
    every code: Text {
      bookings.doubts(code, matches)
        == doubted.any(finding => finding.codes().any(it => matches.head(it) == code))
    }
  }

  prove every matches: Matches {
    every trade: Trade {
      bookings.lacks(trade, matches) == overdue.any(it => it.under(matches).is_just(trade))
    }
  }

  prove every matches: Matches {
    every trade: Trade {
      if bookings.lacks(trade, matches) { not summary.shows_booked(:trade(trade), matches) }
    }
  }

  prove every matches: Matches {
    every movement: Movement {
      if bookings.doubts(movement.code(), matches) { not summary.shows_booked(movement, matches) }
    }
  }

  bookings
}

// Whether the month shows a movement as booked. Doubt under one code is doubt under all.
pub spec fn Bookings.vouches_for(self, movement: Movement, matches: Matches) -> Bool {
  movement.booked_on(:manager) <= @manager_on
    and movement.booked_on(:custodian) <= @custodian_on
    and not @doubts(movement.code(), matches)
    and not (movement is :trade(trade) and @lacks(trade, matches))
}

spec fn Bookings.doubts(self, code: Str, matches: Matches) -> Bool {
  opaque

  any own in @doubted { matches.head(own) == code }
}

spec fn Bookings.lacks(self, trade: Trade, matches: Matches) -> Bool {
  opaque

  any it in @overdue {
    it == brief(trade, it.1) and matches.head(it.1) == trade.code
  }
}

// Returns the same under today's codes.
pub fn Bookings.under(self, matches: Matches) -> Bookings {
  claim every movement: Movement {
    result.shows_booked(movement) == @vouches_for(movement, matches)
  }

  doubted = Set.of(@doubted.map(code => Text(matches.head(code))))
  overdue = Set.of(@overdue.map(it => (it.0, Text(matches.head(it.1)), it.2, it.3, it.4, it.5)))
  prove every code: Text { doubted.has(code) == @doubts(code, matches) }
  prove every trade: Trade {
    overdue.has(brief(trade, trade.code)) == @lacks(trade, matches)
  }

  Bookings { manager_on: @manager_on, custodian_on: @custodian_on, doubted, overdue }
}

pub fn Bookings.shows_booked(self, movement: Movement) -> Bool {
  movement.booked_on(:manager) <= @manager_on
    and movement.booked_on(:custodian) <= @custodian_on
    and not @doubted.has(movement.code())
    and not (movement is :trade(trade) and @overdue.has(brief(trade, trade.code)))
}
