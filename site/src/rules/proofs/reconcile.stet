part of reconcile

spec fn has_only_suspects(holding: Holding, evidence: Evidence) -> Bool {
  opaque

  every part in holding.parts {
    if part.cause is :unbooked(event, _) {
      evidence.suspect(event.code) == part.cause and evidence.suspect(event.new_code) == part.cause
    }
  }
}

proof fn are_all_apart(holdings: [Holding], evidence: Evidence) {
  require every holding in holdings {
    is_true_to(holding, evidence.facts()) and has_only_suspects(holding, evidence)
  }

  claim every first in holdings {
    every second in holdings { are_apart(first, second) }
  }

  prove every first in holdings {
    every second in holdings { are_apart(first, second) }
  } by {
    true_holdings_are_apart(first, second, evidence)
  }
}

proof fn true_holdings_are_apart(first: Holding, second: Holding, evidence: Evidence) {
  require is_true_to(first, evidence.facts()) and has_only_suspects(first, evidence)
  require is_true_to(second, evidence.facts()) and has_only_suspects(second, evidence)
  claim are_apart(first, second)
}

proof fn none_is_applied(holdings: [Holding], facts: Facts) {
  require every holding in holdings { is_true_to(holding, facts) }
  require every step in facts.manager.ledger.steps {
    facts.manager.listed_on < step.movement.booked_on(:manager)
  }

  require every step in facts.custodian.ledger.steps {
    facts.custodian.listed_on < step.movement.booked_on(:custodian) <= facts.date
  }

  claim every holding in holdings {
    every part in holding.parts { not was_applied(part.cause, facts) }
  }
}

proof fn none_is_left_out(holdings: [Holding], codes: [Text], facts: Facts) {
  require every holding in holdings { is_true_to(holding, facts) }
  require holdings.map(holding => holding.code) == codes
  require facts.are_awaited_among(codes)
  claim shows_pending_trades(holdings, facts)
}

proof fn none_is_booked(holdings: [Holding], facts: Facts) {
  require every holding in holdings { is_true_to(holding, facts) }
  claim every holding in holdings { blames_none_of(holding, facts.booked, facts.date) }
}
