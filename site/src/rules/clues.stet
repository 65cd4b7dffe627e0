// Looks through the trades and events for reasons why two carried lists differ in quantity. It only
// makes suggestions. gap.stet does the accounting, and the secretary decides what to accept.
import time { Date }
import ./activity { Activity, Event, Movement, Trade }
import ./background { Background }
import ./carry { Ledger, Lot, Shares, cost_per_share, shares_of }
import ./combining { fewest_of, two_of }
import ./facts { Facts }
import ./figures { Quantity, Quote, Ratio, add_quantities, exchange_ignores_sign }
import ./gap { Cause, Clue }
import ./shortfalls { Onset, Shortfalls }
import ./statement { Party }

part proofs/clues

// An event that's older than this isn't suggested. Otherwise a two-for-one split of years ago could
// be blamed when half of a holding had really gone. Nor does it excuse a fraction of a share.
pub const max_days_unbooked = 45

// A carried list, and the date of the statement that it began as.
pub data Side { party: Party, listed_on: Date, ledger: Ledger }

fn Side.quantity(self, code: Str) -> Quantity { @ledger.quantity(code) }

fn Side.has_price(self, code: Str) -> Bool { @ledger.positions.get(code)?.is_priced == true }

fn Side.has_worthless(self, code: Str) -> Bool {
  position = @ledger.positions.get(code) else return false
  position.is_priced and position.quantity != 0 and position.quote.price == 0
}

// Whether the statement should already have shown the event, in which case carrying left it out.
fn Side.may_have_overlooked(self, event: Event) -> Bool {
  0 <= time.days_between(event.date, @listed_on) <= max_days_unbooked
}

// Whether carrying found that the list had no shares for the event to exchange.
fn Side.had_none_for(self, event: Event) -> Bool {
  @ledger.steps.any(
    step => step.movement == :event(event) and step.changes.all(it => it.before == it.after)
  )
}

// What some shares on this side add to the gap.
fn Side.towards_gap(self, quantity: Quantity) -> Quantity {
  if @party == :manager { quantity } else { -quantity }
}

// A trade, and what its shares have become by the common date.
data Deal { trade: Trade, lot: Lot }

pub type Evidence {
  manager: Side,
  custodian: Side,
  events: List<Event>,
  date: Date,
  deals: List<Deal>,

  // These have the trades by the code that their shares now have. A pending one settles after the
  // common date, and the custodian's statement should show one that's already due.
  pending: Map<Text, List<Clue>>,
  already_due: Map<Text, List<Clue>>,

  // These are the background's, with its trades by their references.
  booked: Set<Movement>,
  shortfalls: Shortfalls,
  unsettled_last_month: Map<Text, Trade>,
  once_explained: Map<Text, Trade>,

  // Only the claims need this.
  trades: ProofOnly<List<Trade>>,
}
  claim @manager.party == :manager and @custodian.party == :custodian
  claim are_filed(@facts(), @pending, @already_due)
  claim are_dealt(@facts(), @deals)

pub spec fn Evidence.facts(self) -> Facts {
  Facts {
    manager: @manager,
    custodian: @custodian,
    trades: @trades,
    events: @events,
    date: @date,
    booked: @booked,
    shortfalls: @shortfalls,
  }
}

pub fn Evidence.new(
  manager: Side,
  custodian: Side,
  activity: Activity,
  date: Date,
  background: Background,
) -> Evidence {
  proved require manager.party == :manager and custodian.party == :custodian
  proved require custodian.listed_on <= date
  claim if succeeds {
    identical(result.facts(), Facts {
      manager,
      custodian,
      trades: activity.trades(),
      events: activity.events(),
      date,
      booked: background.booked,
      shortfalls: background.shortfalls,
    })
  }

  (events, booked, shortfalls) = (activity.events(), background.booked, background.shortfalls)
  var trades = activity.trades()
  spec facts = Facts { manager, custodian, trades, events, date, booked, shortfalls }
  deals = trades.map(trade => Deal { trade, lot: shares_of(trade, events, date) })
  trades.sort_by(trade => trade.dealt)
  var pending = Map<Text, List<Clue>>(), already_due = Map<Text, List<Clue>>()
  for at, trade in trades {
    invariant every code, clues in pending { are_trades_in(facts, clues, code, true) }
    invariant every code, clues in already_due { are_trades_in(facts, clues, code, false) }
    invariant every _, clues in pending {
      every clue in clues {
        every later in trades[at..] { clue.cause != :unsettled(later) }
      }
    }

    invariant every _, clues in already_due {
      every clue in clues {
        every later in trades[at..] { clue.cause != :unsettled(later) }
      }
    }

    invariant every done in trades[..at] { is_listed(facts, done, pending) }
    invariant every code: Text {
      shares_in(pending, code) == facts.pending_shares(trades[..at], code)
    }

    lot = shares_of(trade, events, date)
    clue = Clue { cause: :unsettled(trade), quantity: lot.quantity }
    if trade.dealt <= date < trade.settles { pending.get_or_insert(lot.code, []).push(clue) }
    if trade.settles <= custodian.listed_on and not booked.has(:trade(trade)) {
      already_due.get_or_insert(lot.code, []).push(clue)
    }
  }

  Evidence {
    manager,
    custodian,
    events,
    date,
    deals,
    pending,
    already_due,
    booked,
    shortfalls,
    unsettled_last_month: Map.of(background.unsettled_last_month, it => (it.reference, it)),
    once_explained: Map.of(background.once_explained, it => (it.reference, it)),
    trades: proof_only(facts.trades),
  }
}

// Returns the securities that have a trade waiting to settle.
pub fn Evidence.awaited(self) -> List<Text> {
  claim @facts().are_awaited_among(result)
  claim result.all_distinct(code => code)

  @pending.keys()
}

// What an awaited security's shares cost in the latest of those trades.
pub fn Evidence.cost_of(self, code: Str) -> Quote {
  some(Clue { cause: :unsettled(trade), quantity, .. }) =
    @pending.get(code)?.last() else panic("the security is awaited")
  cost_per_share(trade, quantity)
}

// Whether a holding has lately been split, or gained shares by a merger.
pub fn Evidence.was_exchanged(self, code: Str) -> Bool {
  claim if result {
    @facts().recent_events().any(event => event.new_code == code)
  }

  claim if @facts().was_split(code) { result }

  @events.any(
    event => event.new_code == code
      and 0 <= time.days_between(event.date, @date) <= max_days_unbooked
      and (event.is_split() or @brought_shares(event))
  )
}

// A list that's late enough to show a merger doesn't say what it had before, so a merger is taken
// to have brought shares unless carrying shows otherwise. They may have come by way of a trade.
fn Evidence.brought_shares(self, merger: Event) -> Bool {
  not (@manager.had_none_for(merger) or @custodian.had_none_for(merger))
    or @deals.any(deal => deal.lot.code == merger.new_code and deal.trade.code != deal.lot.code)
}

pub fn Evidence.clues_for(self, code: Str) -> List<Clue> {
  spec facts = @facts()

  claim if succeeds {
    every clue in result { facts.bear_out(clue.cause, clue.quantity, code) }
  }

  claim if succeeds { result.all_distinct(clue => clue.cause) }
  claim if succeeds {
    every clue in result { clue.is_well_formed() }
  }

  // A list's mistake is only suggested if it leaves no shares unaccounted for.
  claim if succeeds {
    result.all(clue => facts.is_pending(clue.cause))
      or result.sum(clue => clue.quantity) == facts.gap(code)
  }

  // Last month's missing shares give way to nothing later, but a split that accounts for a price.
  claim if succeeds {
    every clue in result {
      clue.quote is not none or not facts.hides_shortfall(clue.cause, code)
    }
  }

  // No company's shares are put down to two events.
  claim if succeeds {
    every clue in result {
      if clue.cause is :unbooked(event, _) {
        @suspect(event.code) == clue.cause and @suspect(event.new_code) == clue.cause
      }
    }
  }

  // No trade that's waiting to settle is left out.
  claim if succeeds {
    every trade in facts.trades {
      if facts.is_pending(:unsettled(trade)) and facts.shares(trade).code == code {
        result.any(clue => clue.cause == :unsettled(trade))
      }
    }
  }

  pending = copy @pending.get(code) else []
  if @left_over(code) == 0 { return pending }

  Oversight { event, party } = @oversight(code) else return @failed_trades(code) + pending
  quote = if event.is_split() { @quote_after_split(party, event) } else { none }
  clue = Clue { cause: :unbooked(event, party), quantity: @left_over(code), quote }

  // The order keeps each trade valued at the price of the shares that it's counted in.
  if party == :custodian { [clue] + pending } else { pending + [clue] }
}

// The gap in quantity that pending trades don't account for.
fn Evidence.left_over(self, code: Str) -> Quantity {
  claim if succeeds { result == @facts().left_over(code) }

  pending = total(@pending.get(code) else [])
  add_quantities(@manager.quantity(code) - @custodian.quantity(code), -pending)
}

// If the gap is just last month's missing shares, this returns when they first showed.
pub fn Evidence.onset(self, code: Str) -> Onset? {
  claim if succeeds {
    result == if @facts().is_unchanged(code) { @shortfalls.get(code)?.onset } else { none }
  }

  was = try @shortfalls.get(code)
  if was.quantity == @left_over(code) { was.onset } else { none }
}

fn total(clues: [Clue]) -> Quantity {
  claim if succeeds { result == clues.sum(clue => clue.quantity) }

  var sum: Quantity = 0
  for clue in clues { sum = add_quantities(sum, clue.quantity) }
  sum
}

data Oversight { event: Event, party: Party }

// A merger has to be the likeliest event for both of its companies. Otherwise the same new shares
// could be counted for two events, and hide as many that are missing.
fn Evidence.oversight(self, code: Str) -> Oversight? {
  found = try @likeliest(code)
  if @likeliest(found.event.code) != found or @likeliest(found.event.new_code) != found {
    return none
  }

  found
}

// The one event that may be suggested for a company's shares.
pub spec fn Evidence.suspect(self, code: Str) -> Cause? {
  if @likeliest(code) returns some(found) {
    some(Cause.unbooked(found.event, found.party))
  } else {
    none
  }
}

fn Evidence.likeliest(self, code: Str) -> Oversight? {
  claim if succeeds and result is some(found) {
    found.event.involves(code)
      and @facts().is_overlooked(found.event, found.party)
      and @spares_shortfall(found, code)
  }

  theirs = @overlooked_by(@custodian, code) else return @overlooked_by(@manager, code)
  ours = @overlooked_by(@manager, code) else return theirs

  // One split can fit both lists if one of them was short. The prices may then tell, and a list
  // with no shares has no old price.
  if ours.event != theirs.event or not ours.event.is_split() { return theirs }
  has_old_price = @quote_after_split(:manager, ours.event) is not none
  if has_old_price or @custodian.quantity(code) == 0 { ours } else { theirs }
}

// Finds the latest event that would close the gap exactly if this side booked it.
fn Evidence.overlooked_by(self, side: Side, code: Str) -> Oversight? {
  proved require identical(side, @manager) or identical(side, @custodian)
  claim if succeeds and result is some(found) {
    found.event.involves(code)
      and @facts().is_overlooked(found.event, found.party)
      and @spares_shortfall(found, code)
  }

  for event in reverse @events {
    if not event.involves(code) or @booked.has(:event(event)) { continue }
    if not side.may_have_overlooked(event) or not @fits(side, event) { continue }
    found = Oversight { event, party: side.party }
    if @is_borne_out_by_price(found) or not @is_outranked(found, code) { return found }
  }

  none
}

// Whether something that's already known of a holding is a likelier reason for its gap.
fn Evidence.is_outranked(self, found: Oversight, code: Str) -> Bool {
  (@onset(code) is some(onset) and not onset.should_show_event(found.event, found.party))
    or not @expired_trades(code).is_empty()
}

// What a trade cost says too little for this, so both statements have to give a price.
fn Evidence.is_borne_out_by_price(self, found: Oversight) -> Bool {
  found.event.is_split()
    and @manager.has_price(found.event.code)
    and @custodian.has_price(found.event.code)
    and @quote_after_split(found.party, found.event) is not none
}

fn Evidence.fits(self, side: Side, event: Event) -> Bool {
  held = side.quantity(event.code)
  if not event.is_split() { return held != 0 and @closes_gap(side, event, held) }

  // Only the value tells a split from a loss of as many shares.
  if @manager.has_worthless(event.code) or @custodian.has_worthless(event.code) { return false }
  @closes_gap(side, event, held)
    or @closes_gap(side, event, add_quantities(held, -@dealt_since(event, side.party)))
}

// Whether the lists would agree if this side exchanged so many of its shares.
fn Evidence.closes_gap(self, side: Side, event: Event, shares: Quantity) -> Bool {
  claim if succeeds { result == @facts().is_closed_by(event, side.party, shares) }

  old_shares = side.towards_gap(shares)
  new_shares = event.ratio.new_quantity(old_shares)
  proof exchange_ignores_sign(event.ratio, shares, -shares)
  if event.is_split() { return @left_over(event.code) == old_shares - new_shares }
  @left_over(event.code) == old_shares and @left_over(event.new_code) == -new_shares
}

// The shares that a carried list has from trades on or after a split's day, which are already new.
fn Evidence.dealt_since(self, split: Event, party: Party) -> Quantity {
  claim if succeeds { result == @facts().already_new(@trades, split, party) }

  var sum: Quantity = 0
  for at, deal in @deals {
    invariant sum == @facts().already_new(@trades[..at], split, party)

    if deal.lot.code != split.code or deal.trade.dealt < split.date { continue }
    if Movement.trade(deal.trade).booked_on(party) <= @date {
      sum = add_quantities(sum, deal.lot.quantity)
    }
  }

  sum
}

// A side that has overlooked a split may or may not have kept the old price. This returns the
// custodian's price in the manager's shares, if that brings the two prices closer.
fn Evidence.quote_after_split(self, late: Party, event: Event) -> Quote? {
  target = (try @manager.ledger.positions.get(event.code)).quote
  quote = (try @custodian.ledger.positions.get(event.code)).quote
  ratio = if late == :custodian { event.ratio } else { event.ratio.inverse() }
  restated = ratio.new_quote(quote)
  if distance(restated, target) < distance(quote, target) { restated } else { none }
}

// This only chooses between two prices, so it needn't be exact.
fn distance(a: Quote, b: Quote) -> F64 {
  (F64(a.price) * F64(a.rate) - F64(b.price) * F64(b.rate)).abs()
}

// The trades that should have settled, but for any that are later than the gap.
fn Evidence.overdue(self, code: Str) -> List<Clue> {
  claim if succeeds { are_overdue_in(@facts(), result, code) }

  already_due = @already_due.get(code) else return []
  onset = @onset(code) else return already_due
  already_due.filter(clue => clue.cause is :unsettled(trade) and onset.should_show_trade(trade))
}

// Finds trades that should have settled, and whose shares are exactly the ones that are lacking.
fn Evidence.failed_trades(self, code: Str) -> List<Clue> {
  claim if succeeds { are_overdue_in(@facts(), result, code) }
  claim if succeeds {
    result.is_empty() or result.sum(it => it.quantity) == @facts().left_over(code)
  }

  expired = @expired_trades(code)
  if not expired.is_empty() { return expired }
  (already_due, lacking) = (@overdue(code), @left_over(code))
  last_months = already_due.filter(clue => is_among(clue, @unsettled_last_month))
  if total(last_months) == lacking { return last_months }

  // What was unsettled last month is suspected first, and then the latest.
  suspects = already_due.filter(clue => not is_among(clue, @unsettled_last_month)) + last_months
  if suspects.last_where(clue => clue.quantity == lacking) is some(clue) { return [clue] }
  if_exact(already_due, two_of(suspects, lacking), lacking)
}

// The same, among those whose explanations have expired.
fn Evidence.expired_trades(self, code: Str) -> List<Clue> {
  claim if succeeds { are_overdue_in(@facts(), result, code) }
  claim if succeeds {
    result.is_empty() or result.sum(it => it.quantity) == @facts().left_over(code)
  }

  (expired, lacking) = (@overdue(code).filter(clue => is_among(clue, @once_explained)), @left_over(code))
  if total(expired) == lacking { return expired }
  if_exact(expired, fewest_of(expired, lacking), lacking)
}

fn is_among(clue: Clue, trades: Map<Text, Trade>) -> Bool {
  clue.cause is :unsettled(trade)
    and trades.get(trade.reference) is some(known)
    and known.is_same_deal(trade)
}

// Returns the chosen trades in the order of their dealing. No claim has to trust the search.
fn if_exact(clues: [Clue], chosen: [Clue], lacking: Quantity) -> List<Clue> {
  proved require clues.all_distinct(clue => clue.cause)
  claim if succeeds {
    result.all_distinct(clue => clue.cause) and result.all(it => clues.has(it))
  }

  claim if succeeds {
    result.is_empty() or result.sum(it => it.quantity) == lacking
  }

  found = clues.filter(clue => chosen.has(clue))
  if total(found) == lacking { found } else { [] }
}
