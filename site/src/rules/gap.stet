// Divides the gap between the two sides of one holding, once by effect and once by cause.
//
// Both walk from the custodian's figures to the manager's, changing one thing at a time, and note
// what each change does to the value. Each stop is rounded and no step is, so the steps add up
// exactly. A gap is always the manager's value less the custodian's.
import time { Date }
import ./activity { Event, Movement, Trade }
import ./carry { Position }
import ./figures {
  Money, PerShare, Quantity, Quote, add_quantities, at_quote, lots_add_up, rounding_at, worth,
}
import ./statement { Party }

part proofs/gap

// `other` is whatever the stated values have beyond quantity × price × rate.
pub data Effects { quantity: Money, price: Money, currency: Money, other: Money }

pub fn effects(manager: Position, custodian: Position) -> Effects {
  claim if succeeds {
    result.quantity + result.price + result.currency + result.other
      == manager.value - custodian.value
  }

  // Nothing is blamed on a figure that both sides agree about.
  claim if succeeds and manager.quantity == custodian.quantity { result.quantity == 0 }
  claim if succeeds and manager.quote.rate == custodian.quote.rate { result.currency == 0 }
  claim if succeeds
      and manager.quote.price == custodian.quote.price
      and manager.quote.currency == custodian.quote.currency {
    result.price == 0
  }

  at_start = worth(custodian.quantity, custodian.quote)
  after_quantity = worth(manager.quantity, custodian.quote)
  after_price = worth(manager.quantity, repriced(custodian.quote, manager.quote))
  after_currency = worth(manager.quantity, manager.quote)
  Effects {
    quantity: after_quantity - at_start,
    price: after_price - after_quantity,
    currency: after_currency - after_price,
    other: manager.extra() - custodian.extra(),
  }
}

// Takes the manager's price and keeps the custodian's rate. Rates for two different currencies
// can't be compared, so then the whole change counts as one of price.
fn repriced(custodian: Quote, manager: Quote) -> Quote {
  if custodian.currency == manager.currency {
    Quote { ..manager, rate: custodian.rate }
  } else {
    manager
  }
}

pub type Cause =
  | unsettled(trade: Trade)
  | unbooked(event: Event, by: Party)
  | missing
  | fraction
  | price(manager: Quote, custodian: Quote)
  | currency(manager: Quote, custodian: Quote)
  | valuation

pub fn Cause.is_split(self) -> Bool { self is :unbooked(event, _) and event.is_split() }

pub spec fn Cause.is_movement(self) -> Bool { self is :unsettled(_) | :unbooked(_, _) }

// Whether the cause is of shares that no trade or event accounts for.
pub spec fn Cause.is_left_over(self) -> Bool { self is :missing | :fraction }

// Whether the cause is that a list of this date should show the movement, and doesn't.
pub spec fn Cause.blames(self, movement: Movement, date: Date) -> Bool {
  match self {
    :unsettled(trade) => movement == :trade(trade) and trade.settles <= date
    :unbooked(event, _) => movement == :event(event)
    else => false
  }
}

// A reason for some of the gap in quantity. A split that one side has overlooked may account for
// its price as well, and `quote` is then the price with that put right.
pub data Clue { cause: Cause, quantity: Quantity, quote: Quote? = none }

// Only a split can change the price, and it has to change the quantity too.
pub spec fn Clue.is_well_formed(self) -> Bool {
  @cause.is_movement() and if @cause.is_split() { @quantity != 0 } else { @quote is none }
}

// How much of the gap, in shares and in money, has one cause.
pub data Part { cause: Cause, quantity: Quantity, amount: Money }

pub fn Part.is_same_but_for_date(self, other: Part) -> Bool {
  (:unsettled(ours), :unsettled(theirs)) = (@cause, other.cause) else return self == other
  ours.is_same_deal(theirs) and (@quantity, @amount) == (other.quantity, other.amount)
}

// The parts add up whatever the clues say, so a poor clue can't make shares or money disappear.
// Shares take their portion of the extra with them, and only what's left of it is a part by itself.
// `was_exchanged` says that a recent split or merger may have left a fraction of a share.
pub fn divide(
  manager: Position,
  custodian: Position,
  clues: [Clue],
  was_exchanged: Bool = false,
) -> List<Part> {
  proved require clues.all_distinct(clue => clue.cause)
  proved require every clue in clues { clue.is_well_formed() }

  claim if succeeds {
    result.sum(part => part.amount) == manager.value - custodian.value
  }

  claim if succeeds {
    result.sum(part => part.quantity) == manager.quantity - custodian.quantity
  }

  // Shares that no clue accounts for are left over, and never put down to price or currency.
  claim if succeeds { result.all(part => is_accounted_for(part, clues)) }

  claim if succeeds {
    every part in result {
      not part.cause.is_left_over()
        or part.quantity == manager.quantity - custodian.quantity - clues.sum(clue => clue.quantity)
    }
  }

  // They're called missing, unless they're less than one share after an exchange.
  claim if succeeds {
    every part in result {
      (part.cause == :fraction)
        == (part.cause.is_left_over() and was_exchanged and is_fraction(part.quantity))
    }
  }

  // Each clue is used, and no cause is used twice.
  claim if succeeds {
    every clue in clues { is_used(clue, result) }
  }

  claim if succeeds { result.all_distinct(part => part.cause) }

  // Lists can't disagree about the accrual on shares that only one of them has.
  claim if succeeds and is_one_sided(manager, custodian) {
    result.all(part => part.cause != :valuation)
  }

  // Without a clue, and at one price, the whole value of such shares is left over.
  claim if succeeds
      and is_one_sided(manager, custodian)
      and clues.is_empty()
      and manager.quote == custodian.quote {
    result.all(part => part.cause.is_left_over())
  }

  // Whatever else the holding has, each part is worth what it should be. So none of the value of
  // missing shares can go to a trade or an accrual.
  claim if succeeds and not clues.any(clue => clue.cause.is_split()) {
    every part in result { is_fairly_valued(part, manager, custodian) }
  }

  var parts = List<Part>(), quantity = custodian.quantity, quote = custodian.quote
  var per_share = opening_per_share(manager, custodian, clues), portion = portion_held(custodian)
  spec opening = per_share
  at_start = worth(quantity, quote) + portion
  var value = at_start
  for at, clue in clues {
    invariant parts.sum(part => part.amount) == value - at_start

    // The parts so far add up in shares, as they do in money.
    invariant parts.sum(part => part.quantity) == quantity - custodian.quantity
    invariant quantity == custodian.quantity + clues[..at].sum(it => it.quantity)
    invariant parts.all(part => part.cause.is_movement() and is_accounted_for(part, clues[..at]))

    // No clue so far has two parts.
    invariant parts.all_distinct(part => part.cause)

    // Each has one, unless it's for no shares.
    invariant every done in clues[..at] { is_used(done, parts) }
    invariant if not clues.any(it => it.cause.is_split()) {
      quote == custodian.quote
        and per_share == opening
        and value == value_of_shares(quantity, manager, custodian)
        and every part in parts { is_fairly_valued(part, manager, custodian) }
    }

    proof steps_are_fair(quantity, clue.quantity, manager, custodian)
    had_shares = quantity != 0
    quantity = add_quantities(quantity, clue.quantity)
    quote = clue.quote else quote

    // A split leaves the extra as it is, unless later trades have left one list with no shares.
    if clue.cause.is_split() and had_shares and quantity != 0 {
      per_share = PerShare { amount: portion, shares: quantity }
    } else {
      portion = per_share.portion(quantity)
    }

    reached = worth(quantity, quote) + portion
    note(edit parts, clue.cause, clue.quantity, reached - value)
    value = reached
  }

  proof steps_are_fair(quantity, manager.quantity - quantity, manager, custodian)
  portion = if custodian.quantity == 0 {
    portion_held(manager)
  } else {
    per_share.portion(manager.quantity)
  }

  after_quantity = worth(manager.quantity, quote) + portion
  after_price = worth(manager.quantity, repriced(quote, manager.quote)) + portion
  after_currency = worth(manager.quantity, manager.quote) + portion
  without_shares = custodian.value - at_start
  left_over = manager.quantity - quantity
  cause: Cause = if was_exchanged and 0 < left_over.abs() < 1 { :fraction } else { :missing }
  note(edit parts, cause, left_over, after_quantity - value)
  note(edit parts, :price(manager.quote, quote), 0, after_price - after_quantity)
  note(edit parts, :currency(manager.quote, quote), 0, after_currency - after_price)
  note(edit parts, :valuation, 0, manager.value - after_currency - without_shares)
  parts
}

// Shares are valued at the custodian's price and rate, with the custodian's extra for each share,
// or the manager's if the custodian has none.
spec fn value_of_shares(shares: Quantity, manager: Position, custodian: Position) -> Money {
  holder = if custodian.quantity == 0 { manager } else { custodian }
  at_quote(shares, custodian.quote) + holder.extra_on(shares)
}

// A price, a rate or an accrual is exactly what the lists disagree about on the manager's shares.
// Any other part is worth its own shares, but for rounding.
pub spec fn is_fairly_valued(part: Part, manager: Position, custodian: Position) -> Bool {
  opaque

  (ours, theirs) = (manager.quote, custodian.quote)
  between = if ours.currency == theirs.currency {
    Quote { ..ours, rate: theirs.rate }
  } else {
    ours
  }

  match part.cause {
    :price(_, _) =>
      part.amount == at_quote(manager.quantity, between) - at_quote(manager.quantity, theirs)
    :currency(_, _) =>
      part.amount == at_quote(manager.quantity, ours) - at_quote(manager.quantity, between)
    :valuation => {
      extra = manager.value - at_quote(manager.quantity, ours)
      part.amount
        == if custodian.quantity != 0 {
          extra - custodian.extra_on(manager.quantity)
        } else if manager.quantity != 0 {
          -custodian.value
        } else {
          manager.value - custodian.value
        }
    }
    else => -rounding_at(theirs)
      <= part.amount - value_of_shares(part.quantity, manager, custodian)
      <= rounding_at(theirs)
  }
}

// A value that's stated for no shares isn't the portion of any.
fn portion_held(position: Position) -> Money {
  if position.quantity == 0 { 0 } else { position.extra() }
}

// Returns the custodian's extra for each share, or the manager's if the custodian has none. The
// walk starts in the custodian's shares, so the manager's is taken back across a split that's on
// the way.
fn opening_per_share(manager: Position, custodian: Position, clues: [Clue]) -> PerShare {
  if custodian.quantity != 0 { return custodian.extra_per_share() }
  if clues.last() is some(last) and last.cause.is_split() {
    before = manager.quantity - last.quantity
    if before != 0 and manager.quantity != 0 {
      return PerShare { amount: manager.extra(), shares: before }
    }
  }

  manager.extra_per_share()
}

// Whether just one list has any shares, and the other states no value for them.
spec fn is_one_sided(a: Position, b: Position) -> Bool {
  (a.quantity != 0 and b.quantity == 0 and b.value == 0)
    or (b.quantity != 0 and a.quantity == 0 and a.value == 0)
}

pub spec fn is_fraction(quantity: Quantity) -> Bool { quantity != 0 and -1 < quantity < 1 }

spec fn is_accounted_for(part: Part, clues: [Clue]) -> Bool {
  has_clue = clues.any(clue => clue.cause == part.cause and clue.quantity == part.quantity)
  if part.cause.is_movement() { has_clue } else { part.quantity == 0 or part.cause.is_left_over() }
}

spec fn is_used(clue: Clue, parts: [Part]) -> Bool {
  clue.quantity == 0 or parts.any(part => part.cause == clue.cause)
}

fn note(edit parts: List<Part>, cause: Cause, quantity: Quantity, amount: Money) {
  claim parts.sum(part => part.amount) == (old parts).sum(part => part.amount) + amount
  claim parts.sum(part => part.quantity) == (old parts).sum(part => part.quantity) + quantity

  if quantity != 0 or amount != 0 { parts.push(Part { cause, quantity, amount }) }
}
