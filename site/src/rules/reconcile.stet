// Brings the two statements to one date, and compares them holding by holding.
import time { Date }
import ./activity { Activity, Trade }
import ./carry { Ledger, Position, carry, nothing_at, quantity_of, value_of }
import ./clues { Evidence, Side }
import ./figures { Money }
import ./gap { Effects, Part }
import ./statement { Line, Party, Statement }

// One security on both carried lists. It has no parts if they agree.
pub type Holding {
  pub readonly code: Text,
  pub readonly name: Text,
  pub readonly manager: Position,
  pub readonly custodian: Position,
  pub readonly effects: Effects,
  pub readonly parts: List<Part>,
}
  claim @effects.quantity + @effects.price + @effects.currency + @effects.other
    == @manager.value - @custodian.value
  claim @parts.sum(part => part.amount) == @manager.value - @custodian.value
  claim @parts.sum(part => part.quantity) == @manager.quantity - @custodian.quantity

pub fn Holding.difference(self) -> Money { @manager.value - @custodian.value }

pub data Reconciliation { date: Date, manager: Ledger, custodian: Ledger, holdings: List<Holding> }

pub fn Reconciliation.ledger(self, party: Party) -> read Ledger {
  if party == :manager { @manager } else { @custodian }
}

// The lists meet at the later one's date, so that neither has to be taken backwards.
pub fn common_date(manager: Statement, custodian: Statement) -> Date {
  if manager.date < custodian.date { custodian.date } else { manager.date }
}

// `watched` has the trades that were accepted as unsettled last month.
pub fn reconcile(
  manager: Statement,
  custodian: Statement,
  activity: Activity,
  watched: [Trade] = [],
) -> Reconciliation {
  claim if succeeds { result.date == max(manager.date, custodian.date) }

  // No security on either carried list is left out.
  claim if succeeds {
    result.holdings.map(holding => holding.code)
      == codes_on_either(result.manager, result.custodian)
  }

  claim if succeeds { result.holdings.all_distinct(holding => holding.code) }

  // The quantities that are compared are those of each party's own list, carried to that date.
  claim if succeeds {
    result.manager == carry(manager, :manager, activity, result.date)
  }

  claim if succeeds {
    result.custodian == carry(custodian, :custodian, activity, result.date)
  }

  claim if succeeds {
    every holding in result.holdings {
      is_from(holding.manager, result.manager, holding.code)
        and is_from(holding.custodian, result.custodian, holding.code)
    }
  }

  date = common_date(manager, custodian)
  ours = Side {
    party: :manager,
    listed_on: manager.date,
    ledger: carry(manager, :manager, activity, date),
  }

  theirs = Side {
    party: :custodian,
    listed_on: custodian.date,
    ledger: carry(custodian, :custodian, activity, date),
  }

  evidence = Evidence(ours, theirs, activity, date, watched)
  names = names_of(custodian.lines + manager.lines)
  var holdings = List<Holding>()
  for code in codes_on_either(ours.ledger, theirs.ledger) {
    holdings.push(compare(code, names.get(code) else code, ours.ledger, theirs.ledger, evidence))
  }

  Reconciliation { date, manager: ours.ledger, custodian: theirs.ledger, holdings }
}

// The value is the ledger's too, unless it has no price for the shares.
spec fn is_from(position: Position, ledger: Ledger, code: Str) -> Bool {
  has_no_price = ledger.positions.get(code) is some(own) and not own.is_priced
  position.quantity == quantity_of(ledger.positions, code)
    and (has_no_price or position.value == value_of(ledger.positions, code))
}

// Where the lines disagree about a name, the last one that has a name wins.
pub fn names_of(lines: [Line]) -> Map<Text, Text> {
  var names = Map<Text, Text>()
  for line in lines {
    if not line.name.is_empty() { names[line.code] = line.name }
  }

  names
}

fn codes_on_either(a: Ledger, b: Ledger) -> List<Text> {
  claim every code: Text {
    result.has(code) == (a.positions.has(code) or b.positions.has(code))
  }

  claim result.all_distinct(code => code)

  a.positions.keys() + b.positions.keys().filter(code => not a.positions.has(code))
}

fn compare(code: Str, name: Str, ours: Ledger, theirs: Ledger, evidence: Evidence) -> Holding {
  claim if succeeds { result.code == code }
  claim if succeeds {
    is_from(result.manager, ours, code) and is_from(result.custodian, theirs, code)
  }

  // Borrowing a price gives no value to a holding that has been sold.
  claim if succeeds and is_sold(ours, code) { result.manager.value == 0 }
  claim if succeeds and is_sold(theirs, code) { result.custodian.value == 0 }

  // If a holding is on just one list, with nothing to suggest why, every penny of it is missing.
  claim if succeeds
      and ours.positions.has(code) != theirs.positions.has(code)
      and result.manager.quantity != result.custodian.quantity
      and evidence.clues_for(code).is_empty() {
    result.parts.all(part => part.cause == :missing)
  }

  manager = priced(ours.positions.get(code), theirs.positions.get(code))
  custodian = priced(theirs.positions.get(code), ours.positions.get(code))
  parts = gap.divide(manager, custodian, evidence.clues_for(code))
  Holding { code, name, manager, custodian, effects: gap.effects(manager, custodian), parts }
}

spec fn is_sold(ledger: Ledger, code: Str) -> Bool {
  ledger.positions.get(code) is some(position) and position.quantity == 0 and position.value == 0
}

// A list that has no price for a security, or none of its shares, borrows the other list's price,
// and its extra for each share. Its whole gap is then one of quantity.
fn priced(own: read Position?, other: read Position?) -> Position {
  lender = other else return own else panic("the code came from one of the lists")
  borrower = own else return nothing_at(lender.quote, is_priced: false)
  if borrower.is_priced and (borrower.quantity != 0 or lender.quantity == 0) { return borrower }
  if not lender.is_priced { return borrower }
  borrower.priced_like(lender)
}
