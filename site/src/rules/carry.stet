// Carries one party's list forward to a later date, a trade or an event at a time.
import time { Date }
import ./activity { Activity, Event, Movement, Trade, has_no_repeats }
import ./figures {
  Money, PerShare, Price, Quantity, Quote, Ratio, TooLarge, add_quantities, at_quote, pro_rata,
  worth,
}
import ./statement { Line, Party, Statement }

// `is_priced` is false for shares that the list gained while it was carried and gives no price for.
// Their quote is then only what the trade cost.
pub type Position {
  pub readonly quantity: Quantity,
  pub readonly quote: Quote,
  pub readonly value: Money,
  pub readonly is_priced: Bool = true,

  // The `extra` that each share had before any trades. They all start from this, so that one's
  // rounding isn't multiplied by the next.
  pub readonly per_share: PerShare = PerShare {},
}
  // The extra goes with the shares.
  claim if @quantity != 0 and @per_share.shares != 0 {
    @value == at_quote(@quantity, @quote) + @per_share.on(@quantity)
  }

// The extra that any number of this list's shares would have.
pub spec fn Position.extra_on(self, shares: Quantity) -> Money {
  if @per_share.shares != 0 { return @per_share.on(shares) }
  pro_rata(@value - at_quote(@quantity, @quote), @quantity, shares)
}

// The part of the stated value that isn't quantity × price × rate, such as accrued interest.
pub fn Position.extra(self) -> Money { @value - worth(@quantity, @quote) }

// Shares that were gained beside a value that was stated for none have that value among them.
pub fn Position.extra_per_share(self) -> PerShare {
  claim if succeeds {
    every shares: Quantity { result.on(shares) == @extra_on(shares) }
  }

  if @per_share.shares == 0 { @holding(@quantity, @value).per_share } else { @per_share }
}

// Gives the whole of the extra to the shares that are now held. A holding that has been sold keeps
// its amount for each share, for any that are bought back.
pub fn Position.holding(self, quantity: Quantity, value: Money) -> Position {
  if quantity == 0 and value == 0 { return Position { ..self, quantity, value } }
  per_share = PerShare { amount: value - worth(quantity, @quote), shares: quantity }
  Position { ..self, quantity, value, per_share }
}

// None of the shares that these are exchanged for, at the price that the terms imply.
fn Position.implied_by(self, ratio: Ratio) -> Position {
  Position {
    ..nothing_at(ratio.new_quote(@quote), is_priced: @is_priced),
    per_share: ratio.new_per_share(@per_share),
  }
}

// A value that was stated for no shares can't grow in proportion, so it stays as it is until the
// holding is sold in full.
fn Position.traded_to(self, quantity: Quantity) -> Position {
  claim if succeeds { result.quantity == quantity and result.quote == @quote }

  // The interest rises and falls with the quantity.
  claim if succeeds { result.per_share == @per_share }
  claim if succeeds and @per_share.shares != 0 {
    result.value == at_quote(quantity, @quote) + @per_share.on(quantity)
  }

  extra = if @per_share.shares == 0 and quantity != 0 {
    @extra()
  } else {
    @per_share.portion(quantity)
  }

  Position { ..self, quantity, value: worth(quantity, @quote) + extra }
}

// Values the shares at another list's price, and with its extra for each share.
pub fn Position.priced_like(self, lender: Position) -> Position {
  claim if succeeds {
    result.quantity == @quantity and result.quote == lender.quote
  }

  claim if succeeds and @quantity != 0 {
    result.value == at_quote(@quantity, lender.quote) + lender.per_share.on(@quantity)
  }

  value = if @quantity == 0 {
    @value
  } else {
    worth(@quantity, lender.quote) + lender.per_share.portion(@quantity)
  }

  Position { ..lender, quantity: @quantity, value, is_priced: false }
}

// Some shares in one security.
pub data Lot { code: Text, quantity: Quantity }

// A Lot as the claims work it out, with no limit on its quantity.
pub spec data Shares { code: Text, quantity: Quantity }

// A trade's shares go through each event in their security that comes after the day of dealing.
pub spec fn delivered(trade: Trade, events: [Event], by: Date) -> Shares {
  claim if by <= trade.dealt {
    result == Shares { code: trade.code, quantity: trade.quantity }
  }

  event = events.last() else return Shares { code: trade.code, quantity: trade.quantity }
  before = delivered(trade, events[..events.size - 1], by)
  if before.code != event.code or event.date <= trade.dealt or by < event.date { return before }
  Shares { code: event.new_code, quantity: event.ratio.exchanged(before.quantity) }
}

// Returns what a trade's shares have become by a date. A trade that's dealt before a split and
// settles after it delivers the new shares. `events` have to be in date order.
pub fn shares_of(trade: Trade, events: [Event], by: Date) -> Lot {
  claim if succeeds {
    delivered(trade, events, by) == Shares { code: result.code, quantity: result.quantity }
  }

  var lot = Lot { code: trade.code, quantity: trade.quantity }
  for event in events {
    if event.code == lot.code and trade.dealt < event.date <= by {
      lot = Lot { code: event.new_code, quantity: event.ratio.new_quantity(lot.quantity) }
    }
  }

  lot
}

// What one movement did to one holding's quantity.
pub data Change { code: Text, before: Quantity, after: Quantity }

pub data Step { movement: Movement, changes: List<Change> }

pub spec fn Step.touches(self, code: Str) -> Bool { @changes.any(change => change.code == code) }

// A list after it has been carried, with the steps that took it there.
pub data Ledger { positions: Map<Text, Position>, steps: List<Step> }

pub fn Ledger.quantity(self, code: Str) -> Quantity { @positions.get(code)?.quantity else 0 }

pub spec fn stated_quantity(lines: [Line], code: Str) -> Quantity {
  lines.filter(line => line.code == code).sum(line => line.quantity)
}

pub spec fn stated_value(lines: [Line], code: Str) -> Money {
  lines.filter(line => line.code == code).sum(line => line.value)
}

// How many of one security a list has once its party has booked these movements, in this order.
pub spec fn held_after(
  lines: [Line],
  movements: [Movement],
  party: Party,
  events: [Event],
  code: Str,
) -> Quantity {
  last = movements.last() else return stated_quantity(lines, code)
  earlier = movements[..movements.size - 1]
  held = held_after(lines, earlier, party, events, code)
  held_in_moved = held_after(lines, earlier, party, events, last.code())
  booked(last, party, events, code, held, held_in_moved)
}

// What one movement leaves of a security. `held` is how many of it there were, and `held_in_moved`
// how many there were of the security that the movement is in.
spec fn booked(
  movement: Movement,
  party: Party,
  events: [Event],
  code: Str,
  held: Quantity,
  held_in_moved: Quantity,
) -> Quantity {
  match movement {
    :trade(trade) => {
      shares = delivered(trade, events, if party == :manager { trade.dealt } else { trade.settles })
      held + if shares.code == code { shares.quantity } else { 0 }
    }
    :event(event) => {
      kept = if code == event.code { 0 } else { held }
      kept + if code == event.new_code { event.ratio.exchanged(held_in_moved) } else { 0 }
    }
  }
}

pub fn carry(statement: Statement, party: Party, activity: Activity, to: Date) -> Ledger {
  spec applied = result.steps.map(step => step.movement)

  // Everything that the party books after its list's date is applied, and nothing else is.
  claim if succeeds {
    is_permutation(
      applied,
      activity.movements.filter(it => statement.date < it.booked_on(party) <= to),
    )
  }

  // Nothing is applied twice, and nothing is applied before something with an earlier date.
  claim if succeeds { has_no_repeats(applied) }
  claim if succeeds {
    every i in 1..applied.size {
      applied[i - 1].booked_on(party) <= applied[i].booked_on(party)
    }
  }

  // Nothing is applied without leaving a step to show for it.
  claim if succeeds { apply.calls.size == result.steps.size }

  // Each quantity is the statement's, with each of those steps taken once and nothing else done.
  claim if succeeds {
    every code: Text {
      quantity_of(result.positions, code)
        == held_after(statement.lines, applied, party, activity.events(), code)
    }
  }

  // A holding that no step changed is worth what the statement says.
  claim if succeeds {
    every code: Text {
      result.steps.any(step => step.touches(code))
        or value_of(result.positions, code) == stated_value(statement.lines, code)
    }
  }

  var positions = opening_positions(statement.lines), steps = List<Step>()
  events = activity.events()
  due = activity.due(party, statement.date, to)
  for at, movement in due {
    invariant steps.map(step => step.movement) == due[..at]
    invariant every code: Text {
      quantity_of(positions, code) == held_after(statement.lines, due[..at], party, events, code)
    }

    steps.push(apply(edit positions, movement, party, events))
  }

  Ledger { positions, steps }
}

// A list may have several lines for one security, as when it's held in two accounts.
fn opening_positions(lines: [Line]) -> Map<Text, Position> {
  claim if succeeds {
    every code: Text {
      quantity_of(result, code) == stated_quantity(lines, code)
        and value_of(result, code) == stated_value(lines, code)
    }
  }

  quotes = quotes_of(lines)
  var positions = Map<Text, Position>()
  for at, line in lines {
    invariant every code: Text {
      quantity_of(positions, code) == stated_quantity(lines[..at], code)
        and value_of(positions, code) == stated_value(lines[..at], code)
    }

    invariant every _, position in positions { position.per_share.shares == 0 }

    if is_blank(line) { continue }
    edit position = positions.get_or_insert(line.code, nothing_at(quotes[line.code]))
    position.quantity = add_quantities(position.quantity, line.quantity)
    position.value += line.value
  }

  for _, edit position in positions {
    position = position.holding(position.quantity, position.value)
  }

  positions
}

// A line with no shares, no value and no price says nothing, and mustn't price what's bought later.
pub fn is_blank(line: Line) -> Bool {
  line.quantity == 0 and line.value == 0 and (line.quote.price == 0 or line.quote.rate == 0)
}

// Each security has the price of its largest line, whatever order they're in.
fn quotes_of(lines: [Line]) -> Map<Text, Quote> {
  var quotes = Map<Text, Quote>()
  by_size = lines.sorted_by(
    line => (line.quantity.abs(), line.quote.price, line.quote.rate, line.quote.currency[..])
  )
  for line in by_size {
    if not is_blank(line) { quotes[line.code] = line.quote }
  }

  quotes
}

pub fn nothing_at(quote: Quote, is_priced: Bool = true) -> Position {
  Position { quantity: 0, quote, value: 0, is_priced }
}

fn apply(
  edit positions: Map<Text, Position>,
  movement: Movement,
  party: Party,
  events: [Event],
) -> Step {
  claim if succeeds { result.movement == movement }
  claim if succeeds {
    every code: Text {
      quantity_of(positions, code) == booked(
        movement,
        party,
        events,
        code,
        quantity_of(old positions, code),
        quantity_of(old positions, movement.code()),
      )
    }
  }

  // The step shows each holding that it changed, with its true quantities.
  claim if succeeds {
    every code: Text {
      result.touches(code) or positions.get(code) == (old positions).get(code)
    }
  }

  claim if succeeds {
    every change in result.changes {
      change.before == quantity_of(old positions, change.code)
        and change.after == quantity_of(positions, change.code)
    }
  }

  changes: List<Change> = match movement {
    :trade(trade) => {
      lot = shares_of(trade, events, movement.booked_on(party))
      [add_shares(edit positions, lot, cost_per_share(trade, lot.quantity))]
    }
    :event(event) if event.is_split() => apply_split(edit positions, event)
    :event(event) => apply_merger(edit positions, event)
  }

  Step { movement, changes }
}

// `shares` is how many the trade's shares have become.
pub fn cost_per_share(trade: Trade, shares: Quantity) -> Quote {
  if shares == 0 { return Quote { currency: "", price: 0, rate: 1 } }
  units = trade.amount.units.mul_div(10_000_000_000, shares.abs().units, :half_up)
    else fail TooLarge {}
  Quote { currency: "", price: Price.units(units), rate: 1 }
}

pub spec fn quantity_of(positions: Map<Text, Position>, code: Str) -> Quantity {
  positions.get(code)?.quantity else 0
}

pub spec fn value_of(positions: Map<Text, Position>, code: Str) -> Money {
  positions.get(code)?.value else 0
}

spec fn extra_of(positions: Map<Text, Position>, code: Str) -> Money {
  position = positions.get(code) else return 0
  position.value - at_quote(position.quantity, position.quote)
}

// The shares are valued at the list's own price, or at `cost` if it has none.
fn add_shares(edit positions: Map<Text, Position>, lot: Lot, cost: Quote) -> Change {
  claim if succeeds {
    quantity_of(positions, lot.code) == quantity_of(old positions, lot.code) + lot.quantity
  }

  // The price and the interest for each share stay as they were.
  claim if succeeds and (old positions).get(lot.code) is some(was) {
    positions.get(lot.code) is some(now)
      and now.quote == was.quote
      and now.per_share == was.per_share
  }

  // A holding that has been sold in full is worth nothing.
  claim if succeeds and quantity_of(positions, lot.code) == 0 {
    positions.get(lot.code)?.value == 0
  }

  claim every code: Text {
    code == lot.code or positions.get(code) == (old positions).get(code)
  }

  before = positions.get(lot.code) else nothing_at(cost, is_priced: false)
  after = before.traded_to(add_quantities(before.quantity, lot.quantity))
  change = Change { code: lot.code, before: before.quantity, after: after.quantity }
  positions[lot.code] = after
  change
}

fn apply_split(edit positions: Map<Text, Position>, event: Event) -> List<Change> {
  // A split never makes the fund richer or poorer.
  claim every code: Text {
    positions.get(code)?.value == (old positions).get(code)?.value
  }

  claim if succeeds {
    quantity_of(positions, event.code)
      == event.ratio.exchanged(quantity_of(old positions, event.code))
  }

  claim every code: Text {
    code == event.code or positions.get(code) == (old positions).get(code)
  }

  before = positions.get(event.code) else return []
  quantity = event.ratio.new_quantity(before.quantity)
  change = Change { code: event.code, before: before.quantity, after: quantity }
  positions[event.code] = before.implied_by(event.ratio).holding(quantity, before.value)
  [change]
}

// The new shares are valued at the list's price for them. If it has none, they're together worth
// what the old ones were.
fn apply_merger(edit positions: Map<Text, Position>, event: Event) -> List<Change> {
  proved require event.code != event.new_code

  // All of the old shares go, and are exchanged once for new ones.
  claim not positions.has(event.code)
  claim if succeeds {
    quantity_of(positions, event.new_code)
      == quantity_of(old positions, event.new_code)
        + event.ratio.exchanged(quantity_of(old positions, event.code))
  }

  claim every code: Text {
    code == event.code or code == event.new_code or positions.get(code) == (old positions).get(code)
  }

  // The interest on both companies' shares is kept.
  claim if succeeds {
    extra_of(positions, event.new_code)
      == extra_of(old positions, event.new_code) + extra_of(old positions, event.code)
  }

  given = positions.swap_remove(event.code) else return []
  implied = given.implied_by(event.ratio)
  held = copy positions.get(event.new_code) else implied
  quantity = add_quantities(held.quantity, event.ratio.new_quantity(given.quantity))
  priced = if held.is_priced { held } else { implied }
  value = worth(quantity, priced.quote) + held.extra() + given.extra()
  positions[event.new_code] = priced.holding(quantity, value)
  [
    Change { code: event.code, before: given.quantity, after: 0 },
    Change { code: event.new_code, before: held.quantity, after: quantity },
  ]
}
