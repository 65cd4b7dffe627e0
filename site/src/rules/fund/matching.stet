// Changes a fund's matches. Statements, trades and events keep the codes that they came with, and
// are put under one code for each security only as they're compared.
part of fund

// The custodian's lines, and then the manager's.
pub fn Fund.lines(self) -> List<Line> {
  (@month.custodian?.lines else []) + (@month.manager?.lines else [])
}

// Every code in the statements, trades and events, with the manager's first.
pub fn Fund.codes(self) -> List<Text> {
  var codes = Set<Text>()
  for party in Party.all {
    for line in @statement(party)?.lines else [] { codes.add(line.code) }
  }

  for movement in @activity.movements {
    codes.add(movement.code())
    if movement is :event(event) { codes.add(event.new_code) }
  }

  codes.map(code => code)
}

pub fn Fund.suggestions(self) -> Suggestions {
  (manager, custodian) = (@month.manager?.lines else [], @month.custodian?.lines else [])
  suggest(@codes(), manager, custodian, @matches, @tolerance)
}

// The matches, each headed by the code that its holding is shown under.
pub fn Fund.naming(self) -> Matches {
  claim every a: Text {
    every b: Text { result.are_one(a, b) == @matches.are_one(a, b) }
  }

  // That's the manager's code, or the custodian's if the manager has no line.
  claim every line in @lines() { @lines().any(it => it.code == result.head(line.code)) }
  claim if @month.manager is some(listed) {
    every line in listed.lines { listed.lines.any(it => it.code == result.head(line.code)) }
  }

  @matches.headed_by(@lines().map(line => line.code))
}

// The trades and events that count, under the codes that their holdings are shown under.
pub fn Fund.counted(self) -> Activity { @activity.under(@naming()) }

// Returns what the matches would be with these pairs. They're judged together, since two records of
// a merger agree only once both of its companies are matched.
pub fn Fund.matches_with(self, pairs: [Pair]) -> Matches {
  claim if succeeds {
    every pair in pairs { result.are_one(pair.0, pair.1) }
  }

  claim if succeeds {
    every a: Text {
      every b: Text { not @matches.are_one(a, b) or result.are_one(a, b) }
    }
  }

  // They're refused if they would make two events clash.
  claim if succeeds { @activity.new_clash(@matches, result) is none }

  // No codes become one but by those pairs.
  claim if succeeds {
    every other: Matches {
      if @matches.is_within(other) and pairs.all(pair => other.are_one(pair.0, pair.1)) {
        result.is_within(other)
      }
    }
  }

  var matches = copy @matches
  for (a, b) in pairs { matches.join(a, b) }

  if @activity.new_clash(@matches, matches) is some(clash) { fail clash }
  matches
}

pub fn Fund.join(edit self, pairs: [Pair]) fails Clash {
  // The pairs are matched whole or not at all, and nothing that's been loaded or filed is touched.
  claim if fails { identical(self, old self) }
  claim if succeeds {
    (old self).matches_with(pairs) returns matches and @matches == matches
  }

  claim @has_only_rematched(old self)

  matches = @matches_with(pairs)
  codes = pairs.flat_map(pair => [pair.0, pair.1])
  @drop_lapsed(codes)
  @rematch(matches, codes)
}

pub fn Fund.take_out(edit self, code: Text) {
  claim every a: Text {
    every b: Text {
      @matches.are_one(a, b)
        == (a == b or (a != code and b != code and (old @matches).are_one(a, b)))
    }
  }

  claim @has_only_rematched(old self)

  // It's noted for the trustees.
  claim every other: Text {
    if other != code and (old @matches).are_one(other, code) {
      @month.taken_out.any(it => it.first.code == code)
    }
  }

  naming = @naming()
  partner = naming.partner(code) else return
  (shown, parted) = if naming.head(code) == code { (code, partner) } else { (partner, code) }
  parting = link((code, partner), @known_names())
  if not @month.taken_out.has(parting) { @month.taken_out.push(parting) }

  // What was accepted may turn out to be all in either of the two holdings.
  @drop_lapsed([shown])
  var to_parted = Matches()
  to_parted.join(parted, shown)
  own = @month.review.acceptances.filter(it => it.code == shown and not it.is_of_trade())
  @month.review.acceptances += own.map(it => it.under(to_parted))

  var matches = copy @matches
  matches.take_out(code)
  @rematch(matches, [shown, parted])
}

// No statement, trade, event, note or closed month has changed. Each trade is still accepted, and
// nothing is accepted that wasn't for the same figures.
spec fn Fund.has_only_rematched(self, before: Fund) -> Bool {
  (now, then) = (@month.review.acceptances, before.month.review.acceptances)
  month = Month { ..before.month, review: @month.review, taken_out: @month.taken_out }
  identical(self, Fund { ..before, matches: @matches, month })
    and (every was in then {
      not was.is_of_trade() or now.has(was) or now.has(was.under(@naming()))
    })
    and every it in now {
      then.any(
        was => was.part.quantity == it.part.quantity
          and was.part.amount == it.part.amount
          and was.note == it.note
      )
    }
}

// `codes` are those whose holdings have changed.
fn Fund.rematch(edit self, take matches: Matches, codes: [Text]) {
  claim identical(self, Fund {
    ..old self,
    matches,
    month: Month { ..old @month, review: @month.review },
  })

  claim every it in @month.review.acceptances {
    (old @month).review.acceptances.any(was => it == was.under(@naming()))
  }

  claim every was in (old @month).review.acceptances {
    not was.is_of_trade() or @month.review.acceptances.has(was.under(@naming()))
  }

  @matches = matches
  @month.review = @month.review.under(@naming())
  @drop_lapsed(codes)
}

// Forgets what was accepted in these holdings for figures that they don't have, or it could come
// back in a holding that it was never for.
fn Fund.drop_lapsed(edit self, codes: [Text]) {
  claim identical(self, Fund { ..old self, month: Month { ..old @month, review: @month.review } })
  claim every it in @month.review.acceptances { (old @month).review.acceptances.has(it) }
  claim every it in (old @month).review.acceptances {
    not it.is_of_trade() or @month.review.acceptances.has(it)
  }

  naming = @naming()
  shown = Set.of(codes.map(code => Text(naming.head(code))))
  if @month.review.acceptances.all(it => it.is_of_trade() or not shown.has(it.code)) { return }
  found = (@reconciliation() catch _ { none }) else return
  @month.review.acceptances.retain(
    it => it.is_of_trade()
      or not shown.has(it.code)
      or found.holdings.any(holding => holding.code == it.code and holding.parts.has(it.part))
  )
}

// A code that has gone from the statements may have had a name last month.
fn Fund.known_names(self) -> Map<Text, Text> {
  last = @last_month else return names_of(@lines())
  names_of((last.custodian?.lines else []) + (last.manager?.lines else []) + @lines())
}
