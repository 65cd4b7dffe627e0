// The differences that last month left open, and the holdings that they're in now.
part of fund

pub fn Fund.brought_forward(self) -> List<Finding> { @closed.last()?.carried_forward() else [] }

// A security's code after each event since the last month that has taken it off both lists.
spec fn code_after(code: Text, events: [Event], closed_on: Date, found: Reconciliation) -> Text {
  // A holding that either list still has is never taken for another.
  claim if found.holdings.any(holding => holding.code == code and not holding.is_empty()) {
    result == code
  }

  event = events.last() else return code
  before = code_after(code, events[..events.size - 1], closed_on, found)
  has_gone = found.holdings.all(holding => holding.code != before or holding.is_empty())
  if has_gone and event.code == before and closed_on < event.date <= found.date {
    event.new_code
  } else {
    before
  }
}

spec fn Fund.follows(self, was: Finding, now: Finding, found: Reconciliation) -> Bool {
  @closed.last() is some(last)
    and now == Finding { ..was, code: now.code }
    and now.code == code_after(@naming().head(was.code), @counted().events(), last.date, found)
}

// Returns what was brought forward under the codes that its shares have now, so that neither a
// match nor a merger can make an open difference look cleared.
fn Fund.brought_to(self, found: Reconciliation) -> List<Finding> {
  claim result.size == @brought_forward().size
  claim every was in @brought_forward() { result.any(now => @follows(was, now, found)) }
  claim every now in result { @brought_forward().any(was => @follows(was, now, found)) }
  claim every now in result { now.open_since is not none }
  claim every later in 0..result.size {
    every earlier in 0..later { is_as_old(result[earlier], result[later]) }
  }

  closed_on = @closed.last()?.date else return []
  naming = @naming()
  var brought = @brought_forward().map(was => Finding { ..was, code: naming.head(was.code) })
  spec before = brought
  events = @counted().events()
  for at, event in events {
    invariant every i in 0..brought.size {
      brought[i] == Finding { ..before[i], code: brought[i].code }
        and brought[i].code == code_after(before[i].code, events[..at], closed_on, found)
    }

    if not (closed_on < event.date <= found.date) { continue }
    if found.holdings.any(holding => holding.code == event.code and not holding.is_empty()) {
      continue
    }

    for edit finding in brought {
      if finding.code == event.code { finding.code = event.new_code }
    }
  }

  // If two have become one, the older is found first and gives its age.
  brought.sorted_by(finding => finding.open_since else closed_on)
}

spec fn is_as_old(finding: Finding, other: Finding) -> Bool {
  finding.open_since is some(since)
    and other.open_since is some(other_since)
    and since <= other_since
}
