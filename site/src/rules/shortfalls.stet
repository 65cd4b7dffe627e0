// The shares that were missing last month, which nothing that has happened since can account for.
import time { Date }
import ./activity { Event, Trade }
import ./figures { Quantity, add_quantities }
import ./statement { Party }

// The dates of the statements that first showed a gap, which has been the same ever since. `beside`
// has the references of the trades that were shown as unsettled as well as it.
pub data Onset { manager_on: Date, custodian_on: Date, beside: List<Text> }

pub fn Onset.should_show_trade(self, trade: Trade) -> Bool {
  trade.settles <= @custodian_on and not @beside.has(trade.reference)
}

pub fn Onset.should_show_event(self, event: Event, party: Party) -> Bool {
  event.date <= if party == :manager { @manager_on } else { @custodian_on }
}

pub data Shortfall { quantity: Quantity, onset: Onset }

// They go by the codes that their shares have now.
pub type Shortfalls = Map<Text, Shortfall>

// `listed` has each of last month's under today's code, and `events` those since, in order.
pub fn carried_through(listed: [(Text, Shortfall)], events: [Event]) -> Shortfalls {
  var shortfalls = Shortfalls()
  for (code, shortfall) in listed { add(edit shortfalls, code, shortfall) }
  for event in events {
    was = shortfalls.swap_remove(event.code) else continue

    // No gap can be as large as one that passes the limit.
    quantity = event.ratio.new_quantity(was.quantity) catch _ { continue }
    add(edit shortfalls, event.new_code, Shortfall { ..was, quantity })
  }

  shortfalls
}

// If a match or a merger makes two into one, their sum is only as old as the later of them.
fn add(edit shortfalls: Shortfalls, code: Text, added: Shortfall) {
  other = shortfalls.swap_remove(code) else {
    shortfalls[code] = added
    return
  }

  quantity = add_quantities(other.quantity, added.quantity) catch _ { return }
  later = if other.onset.custodian_on < added.onset.custodian_on { added } else { other }
  shortfalls[code] = Shortfall { quantity, onset: later.onset }
}
