// Works out the trustees' summary of the month in hand.
part of fund

pub fn Fund.summary(self, found: Reconciliation, today: Date) -> Summary {
  // The fund's own difference is divided as exactly as each holding's.
  claim result.explained + result.remainder == result.manager.carried - result.custodian.carried

  // The totals are each party's own.
  claim result.date == found.date
  claim @month.manager is some(listed) and are_totals_of(result.manager, listed)
  claim @month.custodian is some(listed) and are_totals_of(result.custodian, listed)
  claim result.manager.carried == found.holdings.sum(it => it.manager.value)
  claim result.custodian.carried == found.holdings.sum(it => it.custodian.value)

  // What's called explained is just the parts that stand as explained.
  claim result.explained == result.findings.sum(it => it.explained)
  claim every finding in result.findings {
    finding.explained == finding.verdicts.filter(it => it.is_explained()).sum(it => it.part.amount)
  }

  // Every holding that differs is reported.
  claim result.findings.map(it => it.code)
    == found.holdings.filter(it => not it.parts.is_empty()).map(it => it.code)

  // The trustees are never told that a trade is merely unsettled once it should have settled.
  claim @month.review_date is not none or result.reviewed_on >= today
  claim every finding in result.findings { has_no_expired_timing(finding, result.reviewed_on) }

  // What was brought forward is either still open or listed as cleared.
  claim every brought in @brought_to(found) {
    result.cleared.has(brought)
      != result.findings.any(it => it.code == brought.code and it.is_open())
  }

  // That covers all that last month left open, under the codes that the shares have now.
  claim every was in @brought_forward() {
    any now in @brought_to(found) { @follows(was, now, found) }
  }

  // Nothing else is listed as cleared, and what's still open never gets younger.
  claim every cleared in result.cleared { @brought_to(found).has(cleared) }
  claim every finding in result.findings { has_history(finding, @brought_to(found), @notes()) }

  // Each list is checked against its last statement for what had missing shares.
  claim result.drifts
    == @drifts(:manager, result.cleared, found) + @drifts(:custodian, result.cleared, found)

  // Each finding has all of its holding's codes, for the months that will look back at it.
  claim every finding in result.findings { has_all_codes(finding, @naming()) }

  // The trustees hear of what has been matched and taken out.
  claim result.news == @news()

  // Each part stands as her acceptances say, on the day that she chose.
  spec carried_to = max(result.manager.listed_on, result.custodian.listed_on)
  claim result.reviewed_on == max(carried_to, @month.review_date else today)
  claim every finding in result.findings {
    found.holdings.any(holding => @has_judged(finding, holding, result.reviewed_on))
  }

  // Nothing that was missing, overdue or slow to settle is explained without her reason.
  claim every finding in result.findings { has_reasons(finding) }

  // Nor is a whole share, unless a trade or an event accounts for it.
  claim every finding in result.findings { excuses_no_share(finding) }

  // Nor is anything else that isn't routine now, whenever it was accepted.
  claim every finding in result.findings {
    found.holdings.any(
      holding => is_routine_or_reasoned(finding, holding, @tolerance, result.reviewed_on)
    )
  }

  reviewed_on = @month.reviewed_on(today)
  (brought, notes, others) = (@brought_to(found), @notes(), @naming().others())
  var findings = List<Finding>()
  for at, holding in found.holdings {
    invariant findings.sum(it => it.explained) + findings.sum(it => it.remainder)
      == found.holdings[..at].sum(it => it.manager.value)
        - found.holdings[..at].sum(it => it.custodian.value)
    invariant every finding in findings { has_history(finding, brought, notes) }
    invariant every finding in findings { has_all_codes(finding, @naming()) }

    if holding.parts.is_empty() { continue }
    earlier: read Finding? = brought.first_where(finding => finding.code == holding.code)
    follow_up: Str = notes.get(holding.code) else note_on(holding.code, brought)
    codes: [Text] = others.get(holding.code) else []
    findings.push(judge(holding, @month.review, @tolerance, reviewed_on, earlier, follow_up, codes))
  }

  cleared = brought.filter(was => not findings.any(it => it.code == was.code and it.is_open()))
  Summary {
    date: found.date,
    reviewed_on,
    manager: @totals(:manager, found.holdings.sum(holding => holding.manager.value)),
    custodian: @totals(:custodian, found.holdings.sum(holding => holding.custodian.value)),
    explained: findings.sum(finding => finding.explained),
    remainder: findings.sum(finding => finding.remainder),
    holding_count: found.holdings.size,
    findings,
    drifts: @drifts(:manager, cleared, found) + @drifts(:custodian, cleared, found),
    cleared,
    news: @news(),
  }
}

fn Fund.totals(self, party: Party, carried: Money) -> Totals {
  listed = @statement(party) else panic("a reconciliation has both statements")
  Totals { listed_on: listed.date, stated: listed.total(), carried }
}

// This month's notes. A holding that has none under its own code has one from another of its codes.
fn Fund.notes(self) -> Map<Text, Text> {
  claim every code, note in @month.follow_ups { result.get(code) == note }
  claim every code, note in @month.follow_ups {
    note.is_blank() or result.has(@naming().head(code))
  }

  naming = @naming()
  var notes = copy @month.follow_ups
  for code, note in @month.follow_ups {
    if not note.is_blank() and not notes.has(naming.head(code)) { notes[naming.head(code)] = note }
  }

  notes
}

// If a match or a merger has made two differences one, the older may have no note.
fn note_on(code: Str, brought: [Finding]) -> Str {
  brought.first_where(was => was.code == code and not was.follow_up.is_blank())?.follow_up else ""
}

// Last month's statements have gone once this month has been reopened, but its summary hasn't.
fn Fund.news(self) -> News {
  var names = names_of(@lines())
  for was in @closed.last()?.findings else [] {
    if was.name != was.code and not names.has(was.code) { names[was.code] = was.name }
  }

  news_of(@month.opening_matches, @naming(), @month.taken_out, @codes(), names)
}

fn Fund.drifts(self, party: Party, cleared: [Finding], found: Reconciliation) -> List<Drift> {
  filed = @closed.last() else return []
  last = @last_counts(party) else return []
  naming = @naming()
  suspects = suspects_in(filed.findings, cleared, naming)
  drifts_of(party, last.under(naming), filed.date, suspects, @counted(), found)
}

// What a party's statement had in the month that was closed last. That month's papers have gone if
// the next has been reopened, and a fund that an earlier version saved then has no counts either.
fn Fund.last_counts(self, party: Party) -> Counts? {
  last = @last_month else return @earlier_counts.get(party)
  if party == :manager { last.manager?.counts() } else { last.custodian?.counts() }
}

spec fn are_totals_of(totals: Totals, listed: Statement) -> Bool {
  totals.listed_on == listed.date and totals.stated == listed.lines.sum(line => line.value)
}

spec fn has_history(finding: Finding, brought: [Finding], follow_ups: Map<Text, Text>) -> Bool {
  (every was in brought { was.code != finding.code or is_as_old(finding, was) })
    and if follow_ups.get(finding.code) is some(written) {
      finding.follow_up == written
    } else {
      noted = brought.filter(was => was.code == finding.code and not was.follow_up.is_blank())
      (noted.is_empty() and finding.follow_up.is_empty())
        or noted.any(was => was.follow_up == finding.follow_up)
    }
}

spec fn has_all_codes(finding: Finding, naming: Matches) -> Bool {
  every code: Text {
    naming.head(code) != finding.code or code == finding.code or finding.other_codes.has(code)
  }
}

spec fn Fund.has_judged(self, finding: Finding, holding: Holding, on: Date) -> Bool {
  finding.code == holding.code
    and finding.verdicts == holding.parts.map(part => @verdict(holding, part, on))
}

spec fn has_reasons(finding: Finding) -> Bool {
  every verdict in finding.verdicts {
    is_doubtful = verdict.part.cause == :missing
      or verdict.standing == :confirmed
      or (verdict.part.cause is :unsettled(trade) and is_slow(trade))
    if verdict.standing != :open and is_doubtful { not verdict.note.is_blank() }
  }
}

spec fn excuses_no_share(finding: Finding) -> Bool {
  every verdict in finding.verdicts {
    if verdict.is_explained() and verdict.note.is_blank() {
      verdict.part.cause.is_movement() or -1 < verdict.part.quantity < 1
    }
  }
}

spec fn is_routine_or_reasoned(
  finding: Finding,
  holding: Holding,
  tolerance: Tolerance,
  on: Date,
) -> Bool {
  finding.code == holding.code and every verdict in finding.verdicts {
    if verdict.is_explained() and verdict.note.is_blank() {
      is_routine(holding, verdict.part, tolerance, on)
    }
  }
}

spec fn has_no_expired_timing(finding: Finding, on: Date) -> Bool {
  every verdict in finding.verdicts {
    if verdict.standing == :explained and verdict.part.cause is :unsettled(trade) {
      on <= trade.settles
    }
  }
}
