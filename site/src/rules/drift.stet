// Checks each list against its own last statement, where shares were missing last month. The two
// lists would agree just as well if the manager had written those shares off.
import time { Date }
import ./activity { Activity, Event }
import ./carry { Ledger, carry, quantity_of }
import ./figures { Quantity }
import ./matches { Matches }
import ./reconcile { Reconciliation }
import ./statement { Counts, Party }
import ./summary { Drift, Finding }

// A security to check. `position` is its difference's among those that have cleared, if it has.
pub data Suspect { code: Text, name: Text, position: Int? }

// `last` has last month's findings, and `cleared` those that are no longer open, under today's
// codes. A code that has been taken out of a holding since is checked by itself.
pub fn suspects_in(last: [Finding], cleared: [Finding], matches: Matches) -> List<Suspect> {
  // Missing shares are checked whether or not they were accepted, and however they stand now.
  claim every was in last {
    every code in was.codes() {
      if was.has_missing() { result.any(it => it.code == matches.head(code)) }
    }
  }

  claim every was in cleared {
    if was.has_missing() { result.any(it => it.code == was.code) }
  }

  // Nothing else is.
  claim every suspect in result {
    if suspect.position is some(at) {
      0 <= at < cleared.size and cleared[at].has_missing() and cleared[at].code == suspect.code
    } else {
      last.any(was => was.has_missing() and was.codes().any(it => matches.head(it) == suspect.code))
    }
  }

  var suspects = List<Suspect>()
  for at, was in cleared {
    if was.has_missing() {
      suspects.push(Suspect { code: was.code, name: was.name, position: at })
    }
  }

  for was in last {
    if not was.has_missing() { continue }
    for code in was.codes() {
      name = if matches.are_one(code, was.code) {
        was.name
      } else {
        "{code}, once matched with {was.name}"
      }

      suspects.push(Suspect { code: matches.head(code), name, position: none })
    }
  }

  suspects
}

// `last` has what one party's list had last month, which was closed on `closed_on`.
pub fn drifts_of(
  party: Party,
  last: Counts,
  closed_on: Date,
  suspects: [Suspect],
  activity: Activity,
  found: Reconciliation,
) -> List<Drift> {
  // It's said only of missing shares, and only once of each security.
  claim every drift in result {
    drift.party == party
      and suspects.any(it => it.position == drift.position and it.name == drift.name)
  }

  claim result.all_distinct(drift => drift.code)

  // Each is just what the list has beyond its carried last statement, and none is left out.
  claim if carry(last.statement(), party, activity, found.date) returns expected {
    (every drift in result {
      drift.quantity == beyond(found.ledger(party), expected, drift.code) and drift.quantity != 0
    })
      and every suspect in suspects {
        if beyond(found.ledger(party), expected, suspect.code) != 0 {
          result.any(drift => drift.code == suspect.code)
        }
      }
  }

  mergers = activity.events().filter(it => not it.is_split() and closed_on < it.date <= found.date)
  checked = to_check(suspects, mergers)
  if checked.is_empty() { return [] }
  expected: Ledger? = carry(last.statement(), party, activity, found.date) catch _ { none }
  drifts = checked.keys().map(code => Drift {
    position: checked[code].position,
    name: checked[code].name,
    party,
    code,
    merged_into: name_if_merged_into(code, mergers, found),
    quantity: expected.map(ledger => found.ledger(party).quantity(code) - ledger.quantity(code)),
  })

  drifts.filter(drift => drift.quantity != 0)
}

spec fn beyond(ledger: Ledger, expected: Ledger, code: Str) -> Quantity {
  quantity_of(ledger.positions, code) - quantity_of(expected.positions, code)
}

// Returns the securities to check, each with the first suspect that it's for.
fn to_check(suspects: [Suspect], mergers: [Event]) -> Map<Text, Suspect> {
  claim every _, suspect in result { suspects.has(suspect) }
  claim every suspect in suspects { result.has(suspect.code) }

  var checked = Map<Text, Suspect>()
  for suspect in suspects {
    if not checked.has(suspect.code) { checked[suspect.code] = suspect }
  }

  // A list's shares may have moved on to another company.
  for merger in mergers {
    suspect = copy checked.get(merger.code) else continue
    if not checked.has(merger.new_code) { checked[merger.new_code] = suspect }
  }

  checked
}

fn name_if_merged_into(code: Str, mergers: [Event], found: Reconciliation) -> Text? {
  if not mergers.any(merger => merger.new_code == code) { return none }
  found.holdings.first_where(holding => holding.code == code)?.name else code
}
