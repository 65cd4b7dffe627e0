// Checks each list against its own last statement, where missing shares are no longer open. The two
// lists would agree just as well if the manager had written those shares off.
import time { Date }
import ./activity { Activity, Event }
import ./carry { Ledger, carry, quantity_of }
import ./figures { Quantity }
import ./reconcile { Reconciliation }
import ./statement { Counts, Party }
import ./summary { Drift, Finding }

// `last` has what one party's list had last month, which was closed on `closed_on`.
pub fn drifts_of(
  party: Party,
  last: Counts,
  closed_on: Date,
  cleared: [Finding],
  activity: Activity,
  found: Reconciliation,
) -> List<Drift> {
  // It's said only of missing shares, and only once of each security.
  claim every drift in result {
    drift.party == party and had_missing(cleared, drift.position)
  }

  claim result.all_distinct(drift => drift.code)

  // Each is just what the list has beyond its carried last statement, and none is left out.
  claim if carry(last.statement(), party, activity, found.date) returns expected {
    (every drift in result {
      drift.quantity == beyond(found.ledger(party), expected, drift.code) and drift.quantity != 0
    })
      and every was in cleared {
        if was.has_missing() and beyond(found.ledger(party), expected, was.code) != 0 {
          result.any(drift => drift.code == was.code)
        }
      }
  }

  mergers = activity.events().filter(it => not it.is_split() and closed_on < it.date <= found.date)
  positions = to_check(cleared, mergers)
  if positions.is_empty() { return [] }
  expected: Ledger? = carry(last.statement(), party, activity, found.date) catch _ { none }
  drifts = positions.keys().map(code => Drift {
    position: positions[code],
    party,
    code,
    merged_into: name_if_merged_into(code, mergers, found),
    quantity: expected.map(ledger => found.ledger(party).quantity(code) - ledger.quantity(code)),
  })

  drifts.filter(drift => drift.quantity != 0)
}

spec fn beyond(ledger: Ledger, expected: Ledger, code: Str) -> Quantity {
  quantity_of(ledger.positions, code) - quantity_of(expected.positions, code)
}

// Returns the securities to check, each with the position of the difference that it's for.
fn to_check(cleared: [Finding], mergers: [Event]) -> Map<Text, Int> {
  claim every _, position in result { had_missing(cleared, position) }
  claim every was in cleared { not was.has_missing() or result.has(was.code) }

  var positions = Map<Text, Int>()
  for at, finding in cleared {
    if finding.has_missing() and not positions.has(finding.code) { positions[finding.code] = at }
  }

  // A difference stays with the old company until both lists have booked a merger, but one list's
  // shares may have moved on already.
  for merger in mergers {
    position = copy positions.get(merger.code) else continue
    if not positions.has(merger.new_code) { positions[merger.new_code] = position }
  }

  positions
}

spec fn had_missing(cleared: [Finding], position: Int) -> Bool {
  0 <= position < cleared.size and cleared[position].has_missing()
}

fn name_if_merged_into(code: Str, mergers: [Event], found: Reconciliation) -> Text? {
  if not mergers.any(merger => merger.new_code == code) { return none }
  found.holdings.first_where(holding => holding.code == code)?.name else code
}
