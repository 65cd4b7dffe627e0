// The order in which causes are tried, when several could fit a holding's gap exactly.
part of clues

// What's blamed for the gap that pending trades leave. The trades are overdue ones.
type Choice = missing | trades(List<Clue>) | event(Oversight)

// Returns the first cause that fits. If none does, the shares are missing.
fn Evidence.likeliest(self, code: Str, may_be_event: Bool = true) -> Choice {
  claim if succeeds and result is :trades(clues) {
    are_overdue_in(@facts(), clues, code)
      and clues.sum(it => it.quantity) == @facts().left_over(code)
  }

  claim if succeeds and result is :event(found) {
    may_be_event
      and found.event.involves(code)
      and @facts().is_overlooked(found.event, found.party)
      and @spares_shortfall(found, code)
  }

  // 1. Last month's missing shares. If the gap is just those, nothing later than they are is tried
  // below, but for a split at the old price.
  (lacking, onset) = (@left_over(code), @onset(code))
  overdue = @overdue_by(onset, code)

  // 2. Any combination of the trades whose explanations have expired, unless there's such a split.
  expired = any_that_fit(overdue.filter(clue => is_among(clue, @once_explained)), lacking)
  if not expired.is_empty() {
    if may_be_event and @unbooked_event(code, it => @is_split_at_old_price(it)) is some(split) {
      return :event(split)
    }

    return :trades(expired)
  }

  // 3. An unbooked event.
  if may_be_event
      and @unbooked_event(code, it => @is_split_at_old_price(it) or not it.is_later_than(onset))
        is some(found) {
    return :event(found)
  }

  // Failing that, all of the trades that were unsettled last month.
  last_months = overdue.filter(clue => is_among(clue, @unsettled_last_month))
  if not last_months.is_empty() and total(last_months) == lacking { return :trades(last_months) }

  // Then any one overdue trade. Last month's are suspected first, and then the latest.
  suspects = overdue.filter(clue => not is_among(clue, @unsettled_last_month)) + last_months
  if suspects.last_where(clue => clue.quantity == lacking) is some(one) { return :trades([one]) }

  // 4. Any two overdue trades, suspected in the same order.
  two = if_exact(overdue, two_of(suspects, lacking), lacking)
  if two.is_empty() { :missing } else { :trades(two) }
}

// A merger has to be the likeliest cause for both of its companies. Otherwise the same new shares
// could be counted for two events, and hide as many that are missing.
fn Evidence.choice(self, code: Str) -> Choice {
  first = @likeliest(code)
  :event(Oversight { event, .. }) = first else return first
  other = if event.code == code { event.new_code } else { event.code }
  if other == code or @likeliest(other) == first { return first }
  @likeliest(code, may_be_event: false)
}

// The one event that may be suggested for a company's shares.
pub spec fn Evidence.suspect(self, code: Str) -> Cause? {
  if @likeliest(code) returns :event(found) {
    some(Cause.unbooked(found.event, found.party))
  } else {
    none
  }
}

// The trades that should have settled, but for any that are later than last month's missing shares.
fn Evidence.overdue_by(self, onset: Onset?, code: Str) -> List<Clue> {
  claim if @onset(code) returns known and known == onset { are_overdue_in(@facts(), result, code) }

  due = @already_due.get(code) else return []
  first_shown = onset else return due
  due.filter(clue => clue.cause is :unsettled(trade) and first_shown.should_show_trade(trade))
}

fn Oversight.is_later_than(self, onset: Onset?) -> Bool {
  onset is some(first_shown) and not first_shown.should_show_event(@event, @party)
}

// Returns all of the trades if they fit together, or else the fewest that do.
fn any_that_fit(clues: [Clue], lacking: Quantity) -> List<Clue> {
  proved require clues.all_distinct(clue => clue.cause)
  claim if succeeds {
    result.all_distinct(clue => clue.cause) and result.all(it => clues.has(it))
  }

  claim if succeeds {
    result.is_empty() or result.sum(it => it.quantity) == lacking
  }

  if total(clues) == lacking { return clues }
  if_exact(clues, fewest_of(clues, lacking), lacking)
}

fn is_among(clue: Clue, trades: Map<Text, Trade>) -> Bool {
  clue.cause is :unsettled(trade)
    and trades.get(trade.reference) is some(known)
    and known.is_same_deal(trade)
}

// Returns the chosen trades in the order of their dealing. No claim has to trust the search.
fn if_exact(clues: [Clue], chosen: [Clue], lacking: Quantity) -> List<Clue> {
  proved require clues.all_distinct(clue => clue.cause)
  claim if succeeds {
    result.all_distinct(clue => clue.cause) and result.all(it => clues.has(it))
  }

  claim if succeeds {
    result.is_empty() or result.sum(it => it.quantity) == lacking
  }

  found = clues.filter(clue => chosen.has(clue))
  if total(found) == lacking { found } else { [] }
}
