// Looks through the trades and events for reasons why two carried lists differ in quantity. It only
// makes suggestions, in the order that clues/choosing.stet gives. gap.stet does the accounting, and
// the secretary decides what to accept.
import time { Date }
import ./activity { Activity, Event, Movement, Trade }
import ./background { Background }
import ./carry { Ledger, Lot, Shares, cost_per_share, shares_of }
import ./combining { fewest_of, two_of }
import ./facts { Facts }
import ./figures { Quantity, Quote, Ratio, add_quantities, exchange_ignores_sign }
import ./gap { Cause, Clue }
import ./shortfalls { Onset, Shortfalls }
import ./statement { Party }

part clues/choosing
part clues/unbooked
part proofs/clues

// An event that's older than this isn't suggested. Otherwise a two-for-one split of years ago could
// be blamed when half of a holding had really gone. Nor does it excuse a fraction of a share.
pub const max_days_unbooked = 45

// A carried list, and the date of the statement that it began as.
pub data Side { party: Party, listed_on: Date, ledger: Ledger }

fn Side.quantity(self, code: Str) -> Quantity { @ledger.quantity(code) }

// Whether carrying found that the list had no shares for the event to exchange.
fn Side.had_none_for(self, event: Event) -> Bool {
  @ledger.steps.any(
    step => step.movement == :event(event) and step.changes.all(it => it.before == it.after)
  )
}

// A trade, and what its shares have become by the common date.
data Deal { trade: Trade, lot: Lot }

pub type Evidence {
  manager: Side,
  custodian: Side,
  events: List<Event>,
  date: Date,
  deals: List<Deal>,

  // These have the trades by the code that their shares now have. A pending one settles after the
  // common date, and the custodian's statement should show one that's already due.
  pending: Map<Text, List<Clue>>,
  already_due: Map<Text, List<Clue>>,

  // These are the background's, with its trades by their references.
  booked: Set<Movement>,
  shortfalls: Shortfalls,
  unsettled_last_month: Map<Text, Trade>,
  once_explained: Map<Text, Trade>,

  // Only the claims need this.
  trades: ProofOnly<List<Trade>>,
}
  claim @manager.party == :manager and @custodian.party == :custodian
  claim are_filed(@facts(), @pending, @already_due)
  claim are_dealt(@facts(), @deals)

pub spec fn Evidence.facts(self) -> Facts {
  Facts {
    manager: @manager,
    custodian: @custodian,
    trades: @trades,
    events: @events,
    date: @date,
    booked: @booked,
    shortfalls: @shortfalls,
  }
}

pub fn Evidence.new(
  manager: Side,
  custodian: Side,
  activity: Activity,
  date: Date,
  background: Background,
) -> Evidence {
  proved require manager.party == :manager and custodian.party == :custodian
  proved require custodian.listed_on <= date
  claim if succeeds {
    identical(result.facts(), Facts {
      manager,
      custodian,
      trades: activity.trades(),
      events: activity.events(),
      date,
      booked: background.booked,
      shortfalls: background.shortfalls,
    })
  }

  (events, booked, shortfalls) = (activity.events(), background.booked, background.shortfalls)
  var trades = activity.trades()
  spec facts = Facts { manager, custodian, trades, events, date, booked, shortfalls }
  deals = trades.map(trade => Deal { trade, lot: shares_of(trade, events, date) })
  trades.sort_by(trade => trade.dealt)
  var pending = Map<Text, List<Clue>>(), already_due = Map<Text, List<Clue>>()
  for at, trade in trades {
    invariant every code, clues in pending { are_trades_in(facts, clues, code, true) }
    invariant every code, clues in already_due { are_trades_in(facts, clues, code, false) }
    invariant every _, clues in pending {
      every clue in clues {
        every later in trades[at..] { clue.cause != :unsettled(later) }
      }
    }

    invariant every _, clues in already_due {
      every clue in clues {
        every later in trades[at..] { clue.cause != :unsettled(later) }
      }
    }

    invariant every done in trades[..at] { is_listed(facts, done, pending) }
    invariant every code: Text {
      shares_in(pending, code) == facts.pending_shares(trades[..at], code)
    }

    lot = shares_of(trade, events, date)
    clue = Clue { cause: :unsettled(trade), quantity: lot.quantity }
    if trade.dealt <= date < trade.settles { pending.get_or_insert(lot.code, []).push(clue) }
    if trade.settles <= custodian.listed_on and not booked.has(:trade(trade)) {
      already_due.get_or_insert(lot.code, []).push(clue)
    }
  }

  Evidence {
    manager,
    custodian,
    events,
    date,
    deals,
    pending,
    already_due,
    booked,
    shortfalls,
    unsettled_last_month: Map.of(background.unsettled_last_month, it => (it.reference, it)),
    once_explained: Map.of(background.once_explained, it => (it.reference, it)),
    trades: proof_only(facts.trades),
  }
}

// Returns the securities that have a trade waiting to settle.
pub fn Evidence.awaited(self) -> List<Text> {
  claim @facts().are_awaited_among(result)
  claim result.all_distinct(code => code)

  @pending.keys()
}

// What an awaited security's shares cost in the latest of those trades.
pub fn Evidence.cost_of(self, code: Str) -> Quote {
  some(Clue { cause: :unsettled(trade), quantity, .. }) =
    @pending.get(code)?.last() else panic("the security is awaited")
  cost_per_share(trade, quantity)
}

// Whether a holding has lately been split, or gained shares by a merger.
pub fn Evidence.was_exchanged(self, code: Str) -> Bool {
  claim if result {
    @facts().recent_events().any(event => event.new_code == code)
  }

  claim if @facts().was_split(code) { result }

  @events.any(
    event => event.new_code == code
      and 0 <= time.days_between(event.date, @date) <= max_days_unbooked
      and (event.is_split() or @brought_shares(event))
  )
}

// A list that's late enough to show a merger doesn't say what it had before, so a merger is taken
// to have brought shares unless carrying shows otherwise. They may have come by way of a trade.
fn Evidence.brought_shares(self, merger: Event) -> Bool {
  not (@manager.had_none_for(merger) or @custodian.had_none_for(merger))
    or @deals.any(deal => deal.lot.code == merger.new_code and deal.trade.code != deal.lot.code)
}

pub fn Evidence.clues_for(self, code: Str) -> List<Clue> {
  spec facts = @facts()

  claim if succeeds {
    every clue in result { facts.bear_out(clue.cause, clue.quantity, code) }
  }

  claim if succeeds { result.all_distinct(clue => clue.cause) }
  claim if succeeds {
    every clue in result { clue.is_well_formed() }
  }

  // A list's mistake is only suggested if it leaves no shares unaccounted for.
  claim if succeeds {
    result.all(clue => facts.is_pending(clue.cause))
      or result.sum(clue => clue.quantity) == facts.gap(code)
  }

  // Last month's missing shares give way to nothing later, but a split that accounts for a price.
  claim if succeeds {
    every clue in result {
      clue.quote is not none or not facts.hides_shortfall(clue.cause, code)
    }
  }

  // No company's shares are put down to two events.
  claim if succeeds {
    every clue in result {
      if clue.cause is :unbooked(event, _) {
        @suspect(event.code) == clue.cause and @suspect(event.new_code) == clue.cause
      }
    }
  }

  // No trade that's waiting to settle is left out.
  claim if succeeds {
    every trade in facts.trades {
      if facts.is_pending(:unsettled(trade)) and facts.shares(trade).code == code {
        result.any(clue => clue.cause == :unsettled(trade))
      }
    }
  }

  pending = copy @pending.get(code) else []
  if @left_over(code) == 0 { return pending }

  Oversight { event, party } = match @choice(code) {
    :event(found) => found
    :trades(overdue) => return overdue + pending
    :missing => return pending
  }

  quote = if event.is_split() { @quote_after_split(party, event) } else { none }
  clue = Clue { cause: :unbooked(event, party), quantity: @left_over(code), quote }

  // The order keeps each trade valued at the price of the shares that it's counted in.
  if party == :custodian { [clue] + pending } else { pending + [clue] }
}

// The gap in quantity that pending trades don't account for.
fn Evidence.left_over(self, code: Str) -> Quantity {
  claim if succeeds { result == @facts().left_over(code) }

  pending = total(@pending.get(code) else [])
  add_quantities(@manager.quantity(code) - @custodian.quantity(code), -pending)
}

// If the gap is just last month's missing shares, this returns when they first showed.
pub fn Evidence.onset(self, code: Str) -> Onset? {
  claim if succeeds {
    result == if @facts().is_unchanged(code) { @shortfalls.get(code)?.onset } else { none }
  }

  was = try @shortfalls.get(code)
  if was.quantity == @left_over(code) { was.onset } else { none }
}

fn total(clues: [Clue]) -> Quantity {
  claim if succeeds { result == clues.sum(clue => clue.quantity) }

  var sum: Quantity = 0
  for clue in clues { sum = add_quantities(sum, clue.quantity) }
  sum
}
