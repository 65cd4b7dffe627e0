// Brings the two statements to one date, and compares them holding by holding.
import time { Date }
import ./activity { Activity, Movement }
import ./background { Background }
import ./carry { Ledger, Position, carry, nothing_at, quantity_of, value_of }
import ./clues { Evidence, Side }
import ./facts { Facts }
import ./figures { Money }
import ./gap { Cause, Effects, Part, is_fairly_valued, is_fraction }
import ./shortfalls { Onset }
import ./statement { Line, Party, Statement }

part proofs/reconcile

// One security, as each carried list has it. It has no parts if they agree. `onset` is there if it
// has the same shares missing as last month.
pub type Holding {
  pub readonly code: Text,
  pub readonly name: Text,
  pub readonly manager: Position,
  pub readonly custodian: Position,
  pub readonly effects: Effects,
  pub readonly parts: List<Part>,
  pub readonly onset: Onset?,
}
  claim @effects.quantity + @effects.price + @effects.currency + @effects.other
    == @manager.value - @custodian.value
  claim @parts.sum(part => part.amount) == @manager.value - @custodian.value
  claim @parts.sum(part => part.quantity) == @manager.quantity - @custodian.quantity
  claim @parts.all_distinct(part => part.cause)

  // A whole share is either a trade's, an event's or missing.
  claim every part in @parts {
    part.cause.is_movement() or part.cause == :missing or -1 < part.quantity < 1
  }

  // Any shares that are missing have their whole value in the part that says so.
  claim if @parts.any(part => part.cause.is_split()) {
    every part in @parts { not part.cause.is_left_over() or part.quantity == 0 }
  } else {
    every part in @parts { is_fairly_valued(part, @manager, @custodian) }
  }

pub fn Holding.difference(self) -> Money { @manager.value - @custodian.value }

// A list may go on showing a line of no shares after they've gone.
pub fn Holding.is_empty(self) -> Bool {
  claim result == (@manager.quantity == 0 and @custodian.quantity == 0 and @parts.is_empty())

  @manager.quantity == 0 and @parts.is_empty()
}

pub data Reconciliation { date: Date, manager: Ledger, custodian: Ledger, holdings: List<Holding> }

pub fn Reconciliation.ledger(self, party: Party) -> read Ledger {
  if party == :manager { @manager } else { @custodian }
}

// The lists meet at the later one's date, so that neither has to be taken backwards.
pub fn common_date(manager: Statement, custodian: Statement) -> Date {
  if manager.date < custodian.date { custodian.date } else { manager.date }
}

pub fn reconcile(
  manager: Statement,
  custodian: Statement,
  activity: Activity,
  background: Background = Background {},
) -> Reconciliation {
  claim if succeeds { result.date == max(manager.date, custodian.date) }

  // No security on either carried list is left out.
  claim if succeeds {
    every code: Text {
      if result.manager.positions.has(code) or result.custodian.positions.has(code) {
        result.holdings.any(holding => holding.code == code)
      }
    }
  }

  claim if succeeds { result.holdings.all_distinct(holding => holding.code) }

  // The quantities that are compared are those of each party's own list, carried to that date.
  claim if succeeds {
    result.manager == carry(manager, :manager, activity, result.date)
  }

  claim if succeeds {
    result.custodian == carry(custodian, :custodian, activity, result.date)
  }

  claim if succeeds {
    every holding in result.holdings {
      is_from(holding.manager, result.manager, holding.code)
        and is_from(holding.custodian, result.custodian, holding.code)
    }
  }

  spec facts = Facts {
    manager: Side { party: :manager, listed_on: manager.date, ledger: result.manager },
    custodian: Side { party: :custodian, listed_on: custodian.date, ledger: result.custodian },
    trades: activity.trades(),
    events: activity.events(),
    date: result.date,
    booked: background.booked,
    shortfalls: background.shortfalls,
  }

  claim if succeeds {
    every holding in result.holdings { is_true_to(holding, facts) }
  }

  // Nothing is blamed that a closed month showed as booked.
  claim if succeeds {
    every holding in result.holdings { blames_none_of(holding, background.booked, result.date) }
  }

  // Every trade that's waiting to settle is shown, so that none can cancel out missing shares.
  claim if succeeds { shows_pending_trades(result.holdings, facts) }

  // Nothing is counted twice: not a trade in two holdings, nor one company's shares for two events,
  // nor a trade or an event that carrying has already put on the list.
  claim if succeeds {
    every first in result.holdings {
      every second in result.holdings { are_apart(first, second) }
    }
  }

  claim if succeeds {
    every holding in result.holdings {
      every part in holding.parts { not was_applied(part.cause, facts) }
    }
  }

  date = common_date(manager, custodian)
  ours = Side {
    party: :manager,
    listed_on: manager.date,
    ledger: carry(manager, :manager, activity, date),
  }

  theirs = Side {
    party: :custodian,
    listed_on: custodian.date,
    ledger: carry(custodian, :custodian, activity, date),
  }

  evidence = Evidence(ours, theirs, activity, date, background)
  names = names_of(custodian.lines + manager.lines)
  var holdings = List<Holding>()
  codes = codes_to_compare(ours.ledger, theirs.ledger, evidence.awaited())
  for at, code in codes {
    invariant holdings.map(holding => holding.code) == codes[..at]

    // The lemmas below go from this to the claims about the whole fund.
    invariant every holding in holdings {
      is_true_to(holding, evidence.facts()) and has_only_suspects(holding, evidence)
    }

    holdings.push(compare(code, names.get(code) else code, ours.ledger, theirs.ledger, evidence))
  }

  proof are_all_apart(holdings, evidence)
  proof none_is_left_out(holdings, codes, evidence.facts())
  proof none_is_booked(holdings, evidence.facts())
  proof none_is_applied(holdings, evidence.facts())
  Reconciliation { date, manager: ours.ledger, custodian: theirs.ledger, holdings }
}

spec fn is_true_to(holding: Holding, facts: Facts) -> Bool {
  opaque

  // Each trade or event accounts for just its own shares.
  are_true = every part in holding.parts {
    if part.cause.is_movement() { facts.bear_out(part.cause, part.quantity, holding.code) }
  }

  // One that a list should already show is never blamed while shares are missing too.
  fit_exactly = holding.parts.all(
    part => not part.cause.is_movement() or facts.is_pending(part.cause)
  ) or holding.parts.all(part => not part.cause.is_left_over() or part.quantity == 0)

  // Last month's missing shares aren't put down to anything later, unless it's a split.
  are_still_missing = every part in holding.parts {
    part.cause.is_split() or not facts.hides_shortfall(part.cause, holding.code)
  }

  // Only a recent exchange excuses a fraction of a share, and a recent split always does, unless
  // that's what has become of last month's missing shares.
  are_fractions_fair = every part in holding.parts {
    if part.cause == :fraction {
      facts.recent_events().any(event => event.new_code == holding.code)
    } else {
      not (part.cause == :missing and is_fraction(part.quantity) and facts.was_split(holding.code))
        or facts.is_unchanged(holding.code)
    }
  }

  // Every trade in it that's waiting to settle is shown.
  are_all_shown = every trade in facts.trades {
    shares = facts.shares(trade)
    if facts.is_pending(:unsettled(trade))
        and shares.code == holding.code
        and shares.quantity != 0 {
      holding.parts.any(part => part.cause == :unsettled(trade))
    }
  }

  are_true and fit_exactly and are_still_missing and are_fractions_fair and are_all_shown
}

spec fn blames_none_of(holding: Holding, movements: Set<Movement>, date: Date) -> Bool {
  every part in holding.parts {
    every movement in movements { not part.cause.blames(movement, date) }
  }
}

spec fn shows_pending_trades(holdings: [Holding], facts: Facts) -> Bool {
  opaque

  every trade in facts.trades {
    if facts.is_pending(:unsettled(trade)) and facts.shares(trade).quantity != 0 {
      holdings.any(holding => holding.parts.any(part => part.cause == :unsettled(trade)))
    }
  }
}

spec fn are_apart(first: Holding, second: Holding) -> Bool {
  opaque

  every ours in first.parts {
    every theirs in second.parts {
      match (ours.cause, theirs.cause) {
        (:unsettled(a), :unsettled(b)) => a != b or first.code == second.code
        (:unbooked(a, _), :unbooked(b, _)) =>
          ours.cause == theirs.cause or not (a.involves(b.code) or a.involves(b.new_code))
        else => true
      }
    }
  }
}

// Whether carrying applied the cause to the list that's said to lack it.
spec fn was_applied(cause: Cause, facts: Facts) -> Bool {
  opaque

  (ours, theirs) = (facts.manager.ledger.steps, facts.custodian.ledger.steps)
  match cause {
    :unsettled(trade) => theirs.any(step => step.movement == :trade(trade))
    :unbooked(event, :manager) => ours.any(step => step.movement == :event(event))
    :unbooked(event, :custodian) => theirs.any(step => step.movement == :event(event))
    else => false
  }
}

// The value is the ledger's too, unless it has no price for the shares.
spec fn is_from(position: Position, ledger: Ledger, code: Str) -> Bool {
  has_no_price = ledger.positions.get(code) is some(own) and not own.is_priced
  position.quantity == quantity_of(ledger.positions, code)
    and (has_no_price or position.value == value_of(ledger.positions, code))
}

// Where the lines disagree about a name, the last one that has a name wins.
pub fn names_of(lines: [Line]) -> Map<Text, Text> {
  var names = Map<Text, Text>()
  for line in lines {
    if not line.name.is_empty() { names[line.code] = line.name }
  }

  names
}

// An awaited security belongs on one of the lists, so it's compared even if it's on neither.
fn codes_to_compare(a: Ledger, b: Ledger, awaited: [Text]) -> List<Text> {
  proved require awaited.all_distinct(code => code)
  claim every code: Text {
    result.has(code) == (a.positions.has(code) or b.positions.has(code) or awaited.has(code))
  }

  claim result.all_distinct(code => code)

  a.positions.keys()
    + b.positions.keys().filter(code => not a.positions.has(code))
    + awaited.filter(code => not a.positions.has(code) and not b.positions.has(code))
}

fn compare(code: Str, name: Str, ours: Ledger, theirs: Ledger, evidence: Evidence) -> Holding {
  proved require evidence.facts().gap(code)
    == quantity_of(ours.positions, code) - quantity_of(theirs.positions, code)
  claim if succeeds { result.code == code }
  claim if succeeds {
    is_true_to(result, evidence.facts()) and has_only_suspects(result, evidence)
  }

  claim if succeeds {
    is_from(result.manager, ours, code) and is_from(result.custodian, theirs, code)
  }

  // A list keeps its own price for the shares that it has, and borrows one if it has none.
  claim if succeeds and priced_shares(ours, code) is some(own) {
    result.manager == own
      and (result.custodian.quantity != 0 or result.custodian.quote == own.quote)
  }

  claim if succeeds and priced_shares(theirs, code) is some(own) {
    result.custodian == own and (result.manager.quantity != 0 or result.manager.quote == own.quote)
  }

  // Borrowing a price gives no value to a holding that has been sold.
  claim if succeeds and is_sold(ours, code) { result.manager.value == 0 }
  claim if succeeds and is_sold(theirs, code) { result.custodian.value == 0 }

  // If a holding is on just one list, with nothing to suggest why, every penny of it is missing,
  // unless it's only a fraction of a share.
  claim if succeeds
      and ours.positions.has(code) != theirs.positions.has(code)
      and result.manager.quantity != result.custodian.quantity
      and evidence.clues_for(code).is_empty() {
    result.parts.all(part => part.cause.is_left_over())
  }

  manager = priced(ours.positions.get(code), theirs.positions.get(code))
    else nothing_at(evidence.cost_of(code), is_priced: false)
  custodian = priced(theirs.positions.get(code), ours.positions.get(code)) else manager
  since = evidence.onset(code)
  parts = gap.divide(
    manager,
    custodian,
    evidence.clues_for(code),
    was_exchanged: since is none and evidence.was_exchanged(code),
  )
  onset = if parts.any(part => part.cause == :missing) { since } else { none }
  Holding { code, name, manager, custodian, effects: gap.effects(manager, custodian), parts, onset }
}

spec fn priced_shares(ledger: Ledger, code: Str) -> Position? {
  position = try ledger.positions.get(code)
  if position.is_priced and position.quantity != 0 { position } else { none }
}

spec fn is_sold(ledger: Ledger, code: Str) -> Bool {
  ledger.positions.get(code) is some(position) and position.quantity == 0 and position.value == 0
}

// A list that has no price for a security, or none of its shares, borrows the other list's price,
// and its extra for each share. Its whole gap is then one of quantity. Returns none if the security
// is on neither list.
fn priced(own: read Position?, other: read Position?) -> Position? {
  lender = other else return own
  borrower = own else return nothing_at(lender.quote, is_priced: false)
  if borrower.is_priced and (borrower.quantity != 0 or lender.quantity == 0) { return borrower }
  if not lender.is_priced { return borrower }
  borrower.priced_like(lender)
}
