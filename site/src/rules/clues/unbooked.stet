// Looks for a split or a merger that one list should show and doesn't.
part of clues

data Oversight { event: Event, party: Party }

// Returns the likeliest event that would close a holding's gap exactly, of those that are allowed.
// The custodian's list is suspected first.
fn Evidence.unbooked_event<E>(
  self,
  code: Str,
  is_allowed: pure fn(Oversight) -> Bool fails E,
) -> Oversight? {
  claim if succeeds and result is some(found) {
    found.event.involves(code)
      and @facts().is_overlooked(found.event, found.party)
      and is_allowed(found) returns true
  }

  theirs = @overlooked_by(@custodian, code, is_allowed)
    else return @overlooked_by(@manager, code, is_allowed)
  ours = @overlooked_by(@manager, code, is_allowed) else return theirs

  // One split can fit both lists if one of them was short. The prices may then tell, and a list
  // with no shares has no old price.
  if ours.event != theirs.event or not ours.event.is_split() { return theirs }
  has_old_price = @quote_after_split(:manager, ours.event) is not none
  if has_old_price or @custodian.quantity(code) == 0 { ours } else { theirs }
}

// Finds the latest event that would close the gap exactly if this side booked it.
fn Evidence.overlooked_by<E>(
  self,
  side: Side,
  code: Str,
  is_allowed: pure fn(Oversight) -> Bool fails E,
) -> Oversight? {
  proved require identical(side, @manager) or identical(side, @custodian)
  claim if succeeds and result is some(found) {
    found.event.involves(code)
      and @facts().is_overlooked(found.event, found.party)
      and is_allowed(found) returns true
  }

  for event in reverse @events {
    if not event.involves(code) or @booked.has(:event(event)) { continue }
    if not side.may_have_overlooked(event) or not @fits(side, event) { continue }
    found = Oversight { event, party: side.party }
    if is_allowed(found) { return found }
  }

  none
}

// Whether the late list still has the price from before a split. What a trade cost says too little
// for this, so both statements have to give a price.
fn Evidence.is_split_at_old_price(self, found: Oversight) -> Bool {
  found.event.is_split()
    and @manager.has_price(found.event.code)
    and @custodian.has_price(found.event.code)
    and @quote_after_split(found.party, found.event) is not none
}

fn Evidence.fits(self, side: Side, event: Event) -> Bool {
  held = side.quantity(event.code)
  if not event.is_split() { return held != 0 and @closes_gap(side, event, held) }

  // Only the value tells a split from a loss of as many shares.
  if @manager.has_worthless(event.code) or @custodian.has_worthless(event.code) { return false }
  @closes_gap(side, event, held)
    or @closes_gap(side, event, add_quantities(held, -@dealt_since(event, side.party)))
}

// Whether the lists would agree if this side exchanged so many of its shares.
fn Evidence.closes_gap(self, side: Side, event: Event, shares: Quantity) -> Bool {
  claim if succeeds { result == @facts().is_closed_by(event, side.party, shares) }

  old_shares = side.towards_gap(shares)
  new_shares = event.ratio.new_quantity(old_shares)
  proof exchange_ignores_sign(event.ratio, shares, -shares)
  if event.is_split() { return @left_over(event.code) == old_shares - new_shares }
  @left_over(event.code) == old_shares and @left_over(event.new_code) == -new_shares
}

// The shares that a carried list has from trades on or after a split's day, which are already new.
fn Evidence.dealt_since(self, split: Event, party: Party) -> Quantity {
  claim if succeeds { result == @facts().already_new(@trades, split, party) }

  var sum: Quantity = 0
  for at, deal in @deals {
    invariant sum == @facts().already_new(@trades[..at], split, party)

    if deal.lot.code != split.code or deal.trade.dealt < split.date { continue }
    if Movement.trade(deal.trade).booked_on(party) <= @date {
      sum = add_quantities(sum, deal.lot.quantity)
    }
  }

  sum
}

// A side that has overlooked a split may or may not have kept the old price. This returns the
// custodian's price in the manager's shares, if that brings the two prices closer.
fn Evidence.quote_after_split(self, late: Party, event: Event) -> Quote? {
  target = (try @manager.ledger.positions.get(event.code)).quote
  quote = (try @custodian.ledger.positions.get(event.code)).quote
  ratio = if late == :custodian { event.ratio } else { event.ratio.inverse() }
  restated = ratio.new_quote(quote)
  if distance(restated, target) < distance(quote, target) { restated } else { none }
}

// This only chooses between two prices, so it needn't be exact.
fn distance(a: Quote, b: Quote) -> F64 {
  (F64(a.price) * F64(a.rate) - F64(b.price) * F64(b.rate)).abs()
}

fn Side.has_price(self, code: Str) -> Bool { @ledger.positions.get(code)?.is_priced == true }

fn Side.has_worthless(self, code: Str) -> Bool {
  position = @ledger.positions.get(code) else return false
  position.is_priced and position.quantity != 0 and position.quote.price == 0
}

// Whether the statement should already have shown the event, in which case carrying left it out.
fn Side.may_have_overlooked(self, event: Event) -> Bool {
  0 <= time.days_between(event.date, @listed_on) <= max_days_unbooked
}

// What some shares on this side add to the gap.
fn Side.towards_gap(self, quantity: Quantity) -> Quantity {
  if @party == :manager { quantity } else { -quantity }
}
