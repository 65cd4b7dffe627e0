// What it takes for a clue to be true. Only claims use this, and it shares no code with the search
// in clues.stet, so that one slip can't change both.
import time { Date }
import ./activity { Event, Movement, Trade }
import ./carry { Shares, delivered, quantity_of }
import ./clues { Side }
import ./figures { Quantity }
import ./gap { Cause }
import ./shortfalls { Shortfalls }
import ./statement { Party }

// `date` is the day that both lists have been carried to. `booked` has what closed months showed
// on both, and `shortfalls` what was missing last month.
pub spec data Facts {
  manager: Side,
  custodian: Side,
  trades: [Trade],
  events: [Event],
  date: Date,
  booked: Set<Movement>,
  shortfalls: Shortfalls,
}

// Whether a cause really accounts for this many of one holding's shares.
pub spec fn Facts.bear_out(self, cause: Cause, quantity: Quantity, code: Str) -> Bool {
  match cause {
    :unsettled(trade) => @is_lacking(trade) and @shares(trade) == Shares { code, quantity }
    :unbooked(event, party) => @is_overlooked(event, party)
      and (code == event.code or code == event.new_code)
      and quantity == @left_over(code)
    else => false
  }
}

// Whether a holding's gap is just last month's missing shares, once pending trades are allowed for.
pub spec fn Facts.is_unchanged(self, code: Str) -> Bool {
  @shortfalls.get(code) is some(was) and was.quantity == @left_over(code)
}

// Whether a cause would take the place of such shares, though they were missing before it arose.
pub spec fn Facts.hides_shortfall(self, cause: Cause, code: Str) -> Bool {
  @is_unchanged(code) and @shortfalls.get(code) is some(was) and match cause {
    :unsettled(trade) => was.onset.custodian_on < trade.settles <= @date
    :unbooked(event, :manager) => was.onset.manager_on < event.date
    :unbooked(event, :custodian) => was.onset.custodian_on < event.date
    :fraction => true
    else => false
  }
}

pub spec fn Facts.shares(self, trade: Trade) -> Shares { delivered(trade, @events, @date) }

// The trade is on the manager's carried list, and neither carrying nor a closed month has put it on
// the custodian's.
spec fn Facts.is_lacking(self, trade: Trade) -> Bool {
  @trades.has(trade)
    and trade.dealt <= @date
    and not (@custodian.listed_on < trade.settles <= @date)
    and not (trade.settles <= @date and @booked.has(:trade(trade)))
}

// The event is recent, and carrying hasn't put it on the party's list. Booking it there would leave
// only the pending trades between the lists, in both of its companies. A split may leave out the
// shares that are already new.
pub spec fn Facts.is_overlooked(self, event: Event, party: Party) -> Bool {
  late = if party == :manager { @manager } else { @custodian }
  held = quantity_of(late.ledger.positions, event.code)
  not_new = held - @already_new(@trades, event, party)
  @events.has(event)
    and not @booked.has(:event(event))
    and 0 <= late.listed_on.day_number() - event.date.day_number() <= 45
    and (@is_closed_by(event, party, held)
      or (event.code == event.new_code and @is_closed_by(event, party, not_new)))
}

pub spec fn Facts.is_closed_by(self, event: Event, party: Party, exchanged: Quantity) -> Bool {
  @left_over(event.code) == unbooked(event, party, exchanged, event.code)
    and @left_over(event.new_code) == unbooked(event, party, exchanged, event.new_code)
}

// What one holding's gap would fall by if the party booked the event for so many shares.
spec fn unbooked(event: Event, party: Party, exchanged: Quantity, code: Str) -> Quantity {
  lost = if code == event.code { exchanged } else { 0 }
  gained = if code == event.new_code { event.ratio.exchanged(exchanged) } else { 0 }
  if party == :manager { lost - gained } else { gained - lost }
}

// The shares that the party has counted from trades that were dealt on or after a split's day.
pub spec fn Facts.already_new(self, trades: [Trade], split: Event, party: Party) -> Quantity {
  trades.sum(trade => {
    counted_on = if party == :manager { trade.dealt } else { trade.settles }
    is_new = split.date <= trade.dealt and counted_on <= @date and @shares(trade).code == split.code
    if is_new { @shares(trade).quantity } else { 0 }
  })
}

pub spec fn Facts.recent_events(self) -> [Event] {
  @events.filter(event => 0 <= @date.day_number() - event.date.day_number() <= 45)
}

pub spec fn Facts.was_split(self, code: Str) -> Bool {
  @recent_events().any(event => event.code == code and event.new_code == code)
}

pub spec fn Facts.left_over(self, code: Str) -> Quantity {
  @gap(code) - @pending_shares(@trades, code)
}

pub spec fn Facts.pending_shares(self, trades: [Trade], code: Str) -> Quantity {
  trades.sum(trade => if @is_pending(:unsettled(trade)) and @shares(trade).code == code {
    @shares(trade).quantity
  } else {
    0
  })
}

// Whether the cause is a trade that isn't yet due. Any other is a guess at a list's mistake.
pub spec fn Facts.is_pending(self, cause: Cause) -> Bool {
  cause is :unsettled(trade) and trade.dealt <= @date < trade.settles
}

pub spec fn Facts.gap(self, code: Str) -> Quantity {
  quantity_of(@manager.ledger.positions, code) - quantity_of(@custodian.ledger.positions, code)
}

// Whether these include each security that has a trade waiting to settle.
pub spec fn Facts.are_awaited_among(self, codes: [Text]) -> Bool {
  every trade in @trades {
    if @is_pending(:unsettled(trade)) { codes.any(code => @shares(trade).code == code) }
  }
}
