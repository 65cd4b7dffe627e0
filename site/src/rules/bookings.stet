// All that's kept of a closed month once it has been removed. A trade or an event can be loaded
// again at any time, and still mustn't be blamed if that month showed it as booked.
import time { Date }
import ./activity { Movement, Trade }
import ./figures { Money, Quantity }
import ./summary { Summary }

// A trade without the names of its fields, which would take most of its room.
type Brief = (Text, Text, Quantity, Money, Date, Date)

fn brief(trade: Trade) -> Brief {
  (trade.reference, trade.code, trade.quantity, trade.amount, trade.dealt, trade.settles)
}

// `doubted` has the holdings with missing shares or an unbooked event, and `overdue` the trades
// that the custodian's statement should have shown and didn't.
pub data Bookings { manager_on: Date, custodian_on: Date, doubted: Set<Text>, overdue: Set<Brief> }

pub fn Bookings.new(summary: Summary) -> Bookings {
  claim every movement: Movement {
    result.shows_booked(movement) == summary.shows_booked(movement)
  }

  custodian_on = summary.custodian.listed_on
  doubted = summary.findings.filter(
    finding => finding.verdicts.any(it => it.part.cause is :unbooked(_, _) | :missing)
  )
  overdue = summary.unsettled_trades().filter(trade => trade.settles <= custodian_on)
  bookings = Bookings {
    manager_on: summary.manager.listed_on,
    custodian_on,
    doubted: Set.of(doubted.map(finding => finding.code)),
    overdue: Set.of(overdue.map(brief)),
  }

  prove every trade: Trade { bookings.overdue.has(brief(trade)) == overdue.has(trade) }
  prove every trade in overdue { not summary.shows_booked(:trade(trade)) }
  prove every movement: Movement {
    if bookings.doubted.has(movement.code()) { not summary.shows_booked(movement) }
  }

  bookings
}

pub fn Bookings.shows_booked(self, movement: Movement) -> Bool {
  movement.booked_on(:manager) <= @manager_on
    and movement.booked_on(:custodian) <= @custodian_on
    and not @doubted.has(movement.code())
    and not (movement is :trade(trade) and @overdue.has(brief(trade)))
}
