// How Evidence files its trades, which the claims about its clues rest on.
part of clues

// Each clue is a different trade in the holding, and they're all pending or all already due.
spec fn are_trades_in(facts: Facts, clues: [Clue], code: Str, are_pending: Bool) -> Bool {
  clues.all_distinct(clue => clue.cause) and every clue in clues {
    clue.cause is :unsettled(_)
      and clue.quote is none
      and facts.bear_out(clue.cause, clue.quantity, code)
      and facts.is_pending(clue.cause) == are_pending
  }
}

spec fn are_overdue_in(facts: Facts, clues: [Clue], code: Str) -> Bool {
  are_trades_in(facts, clues, code, false)
    and every clue in clues { not facts.hides_shortfall(clue.cause, code) }
}

spec fn Evidence.spares_shortfall(self, found: Oversight, code: Str) -> Bool {
  not @facts().hides_shortfall(:unbooked(found.event, found.party), code)
    or (found.event.is_split() and @quote_after_split(found.party, found.event) returns some(_))
}

spec fn is_listed(facts: Facts, trade: Trade, by_code: Map<Text, List<Clue>>) -> Bool {
  not facts.is_pending(:unsettled(trade)) or any code, clues in by_code {
    facts.shares(trade).code == code and clues.any(clue => clue.cause == :unsettled(trade))
  }
}

spec fn are_filed(
  facts: Facts,
  pending: Map<Text, List<Clue>>,
  already_due: Map<Text, List<Clue>>,
) -> Bool {
  (every code, clues in pending { are_trades_in(facts, clues, code, true) })
    and (every code, clues in already_due { are_trades_in(facts, clues, code, false) })
    and (every trade in facts.trades { is_listed(facts, trade, pending) })
    and every code: Text {
      shares_in(pending, code) == facts.pending_shares(facts.trades, code)
    }
}

spec fn shares_in(by_code: Map<Text, List<Clue>>, code: Str) -> Quantity {
  clues = by_code.get(code) else return 0
  clues.sum(clue => clue.quantity)
}

spec fn are_dealt(facts: Facts, deals: [Deal]) -> Bool {
  deals.map(deal => deal.trade) == facts.trades and every deal in deals {
    facts.shares(deal.trade) == Shares { code: deal.lot.code, quantity: deal.lot.quantity }
  }
}
