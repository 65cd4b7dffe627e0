// The trades and company events that change a holding, and the rule that each counts only once.
import time { Date }
import ./figures { Money, Quantity, Ratio }
import ./matches { Matches }
import ./statement { Party }

// The same split is often reported under different dates by different people. Two with the same
// terms that are no more than this many days apart are taken to be one.
pub const repeat_days = 14

// A sale has a negative quantity. `amount` is the cost or the proceeds, and is 0 if it isn't known.
// `recorded_as` is the trade's own code, if it has been put under a matched one. `first_due` is
// the settlement date that was first recorded, if it has been moved from there.
pub data Trade {
  reference: Text,
  code: Text,
  quantity: Quantity,
  amount: Money = 0,
  dealt: Date,
  settles: Date,
  recorded_as: Text? = none,
  first_due: Date? = none,
} where quantity != 0 and amount >= 0 and dealt <= settles and first_due != settles

// New settlement dates, by their trades' references.
pub type NewDates = Map<Text, Date>

// Returns the trade with its new date, if it has one that it could settle on. An acceptance can
// outlive its trade, and the reference may now be that of one that was dealt earlier.
pub fn Trade.moved(self, dates: NewDates) -> Trade {
  claim result == Trade { ..self, settles: result.settles, first_due: result.first_due }
  claim if dates.get(@reference) is some(date) and @dealt <= date {
    result.settles == date
  } else {
    result == self
  }

  // However often it's moved, the date that was first recorded isn't lost.
  claim (result.first_due else result.settles) == (@first_due else @settles)

  settles = dates.get(@reference) else return self
  if settles < @dealt { return self }
  first = @first_due else @settles
  Trade { ..self, settles, first_due: if settles == first { none } else { first } }
}

// It goes by the trade's own code, so one that was filed under old matches can follow new ones.
pub fn Trade.under(self, matches: Matches) -> Trade {
  own = @recorded_as else @code
  code = matches.head(own)
  Trade { ..self, code, recorded_as: if code == own { none } else { own } }
}

// Whether two differ in nothing but when they settle, and the matched codes that they were recorded
// under.
pub fn Trade.is_same_deal(self, other: Trade) -> Bool {
  @reference == other.reference
    and @code == other.code
    and (@quantity, @amount, @dealt) == (other.quantity, other.amount, other.dealt)
}

// A split turns shares into more or fewer of the same, so its `new_code` is its `code`. A merger
// turns them into another company's. `date` is the first day of dealing in the new shares.
pub data Event { code: Text, new_code: Text, ratio: Ratio, date: Date }

pub fn Event.is_split(self) -> Bool { @code == @new_code }

pub fn Event.involves(self, code: Str) -> Bool { code == @code or code == @new_code }

// A merger between matched codes becomes a split.
pub fn Event.under(self, matches: Matches) -> Event {
  claim result.is_split() == matches.are_one(@code, @new_code)

  Event { ..self, code: matches.head(@code), new_code: matches.head(@new_code) }
}

pub type Movement = trade(Trade) | event(Event)

pub fn Movement.code(self) -> Str {
  match self {
    :trade(trade) => trade.code
    :event(event) => event.code
  }
}

// The movement as it would be if it had been recorded under its security's head.
pub fn Movement.under(self, matches: Matches) -> Movement {
  match self {
    :trade(trade) => :trade(trade.under(matches))
    :event(event) => :event(event.under(matches))
  }
}

// The day on which a party's list starts to show the movement. The manager counts a trade once
// it's dealt, and the custodian once it has settled.
pub fn Movement.booked_on(self, party: Party) -> Date {
  claim if self is :event(event) { result == event.date }
  claim if self is :trade(trade) and party == :manager { result == trade.dealt }
  claim if self is :trade(trade) and party == :custodian { result == trade.settles }

  match self {
    :trade(trade) => if party == :manager { trade.dealt } else { trade.settles }
    :event(event) => event.date
  }
}

// Movements are applied by day. On any one day the events go first, since that day's trades are
// already in the new shares, and a split goes before a merger.
pub fn Movement.turn(self, party: Party) -> Int {
  within_day = match self {
    :event(event) => if event.is_split() { 0 } else { 1 }
    :trade(_) => 2
  }

  3 * Int(@booked_on(party).day_number()) + within_day
}

// Whether two records are of one and the same trade or event, even if their details disagree.
pub fn are_same(a: Movement, b: Movement) -> Bool {
  // Loading a file again adds nothing, and no two trades are taken for one.
  claim if a == b { result }
  claim if a is :trade(first) {
    result == (b is :trade(second) and first.reference == second.reference)
  }

  match (a, b) {
    (:trade(first), :trade(second)) => first.reference == second.reference
    (:event(first), :event(second)) => are_same_event(first, second)
    else => false
  }
}

fn are_same_event(a: Event, b: Event) -> Bool {
  if a.code != b.code or a.is_split() != b.is_split() { return false }
  days_apart = (Int(a.date.day_number()) - b.date.day_number()).abs()
  days_apart == 0 or (have_same_terms(a, b) and days_apart <= repeat_days)
}

fn have_same_terms(a: Event, b: Event) -> Bool {
  a.new_code == b.new_code and a.ratio.gets * b.ratio.gives == b.ratio.gets * a.ratio.gives
}

// Two records of one event that disagree about its terms.
pub data Clash { first: Event, second: Event }

pub fn clashes(a: Event, b: Event, matches: Matches) -> Bool {
  if a.date != b.date or not matches.are_one(a.code, b.code) { return false }
  (first, second) = (a.under(matches), b.under(matches))
  are_same_event(first, second) and not have_same_terms(first, second)
}

pub spec fn has_no_repeats(movements: [Movement]) -> Bool {
  every later in 0..movements.size {
    every earlier in 0..later { not are_same(movements[earlier], movements[later]) }
  }
}

// Everything that has been recorded. Nothing is in it twice, however often a file is loaded.
pub type Activity { pub readonly movements: List<Movement> }
  claim has_no_repeats(@movements)

pub fn Activity.new() -> Activity { Activity { movements: [] } }

// Returns false, and changes nothing, if the movement has been recorded already.
pub fn Activity.record(edit self, movement: Movement) -> Bool {
  claim result == not (old @movements).any(other => are_same(other, movement))
  claim @movements == if result { old @movements + [movement] } else { old @movements }

  if @movements.any(other => are_same(other, movement)) { return false }
  @movements.push(movement)
  true
}

// Returns what counts, with one code for each security.
pub fn Activity.under(self, matches: Matches) -> Activity {
  // Nothing is made up, and nothing is left out unless it's the same as something that counts.
  claim every counted in result.movements { @movements.any(it => it.under(matches) == counted) }
  claim every movement in @movements {
    result.movements.any(it => are_same(it, movement.under(matches)))
  }

  // Whatever was recorded first is what counts, with its own date.
  claim every at in 0..@movements.size {
    renamed = @movements[at].under(matches)
    result.movements.has(renamed)
      or @movements[..at].any(it => are_same(it.under(matches), renamed))
  }

  var counted = List<Movement>()
  for at, movement in @movements {
    invariant has_no_repeats(counted)
    invariant every it in counted { @movements[..at].any(done => done.under(matches) == it) }

    renamed = movement.under(matches)

    // Matching can only have made a repeat of an event with a matched code.
    may_repeat =
      movement is :event(event) and (matches.has(event.code) or matches.has(event.new_code))
    if not (may_repeat and counted.any(other => are_same(other, renamed))) { counted.push(renamed) }
  }

  Activity { movements: counted }
}

// Returns the records that don't count, because an earlier one under a matched code does.
pub fn Activity.uncounted(self, matches: Matches) -> Set<Movement> {
  var counted = Set.of(@under(matches).movements), uncounted = Set<Movement>()
  for movement in @movements {
    if not counted.swap_remove(movement.under(matches)) { uncounted.add(movement) }
  }

  uncounted
}

// Finds two recorded events that clash under the new matches, and didn't under the old.
pub fn Activity.new_clash(self, before: Matches, after: Matches) -> Clash? {
  claim if result is some(clash) {
    @movements.has(:event(clash.first))
      and @movements.has(:event(clash.second))
      and clashes(clash.first, clash.second, after)
  }

  claim if result is none {
    every first in @events() {
      every second in @events() {
        not clashes(first, second, after) or clashes(first, second, before)
      }
    }
  }

  events = @events()
  for at, second in events {
    invariant every a in events[..at] {
      every b in events[..at] { not clashes(a, b, after) or clashes(a, b, before) }
    }

    for first in events[..at] {
      if clashes(first, second, after) and not clashes(first, second, before) {
        return Clash { first, second }
      }
    }
  }

  none
}

// A recorded trade, and the date that a file gives for it.
pub data Move { trade: Trade, to: Date }

// What recording some movements would do. A conflict is a movement that one of them repeats with
// different details, so that one of the two has to be wrong. Only a recorded trade's settlement
// date may differ, and only if they all agree on it.
pub data Tally {
  added: List<Movement> = [],
  moves: List<Move> = [],
  repeats: Int = 0,
  conflicts: List<Movement> = [],
}

pub fn Tally.new_dates(self) -> NewDates { Map.of(@moves, it => (it.trade.reference, it.to)) }

pub fn Activity.tally(self, offered: [Movement], matches: Matches) -> Tally {
  // A trade is only moved by a row that has all of its other details.
  claim every move in result.moves { is_offered(move, offered, matches) }

  // Rows that give one trade two dates are never loaded.
  claim not result.conflicts.is_empty() or every first in offered {
    every second in offered {
      if first is :trade(a) and second is :trade(b) and a.reference == b.reference {
        a.settles == b.settles
      }
    }
  }

  var tally = Tally {}, counted = @under(matches).movements, given = NewDates()
  for at, movement in offered {
    invariant every done in offered[..at] {
      if done is :trade(trade) {
        counted.any(it => it is :trade(known) and known.reference == trade.reference)
          and (not tally.conflicts.is_empty() or given.get(trade.reference) == trade.settles)
      }
    }

    renamed = movement.under(matches)

    // An event can't be recorded twice under one code, even if its first record doesn't count.
    known = copy counted.first_where(other => are_same(other, renamed))
      else same_event_in(@movements, movement)?.under(matches)
      else same_event_in(tally.added, movement)?.under(matches)
    match (known, renamed) {
      (none, _) => {
        tally.added.push(movement)
        counted.push(renamed)
      }
      (some(:event(a)), :event(b)) if have_same_terms(a, b) => tally.repeats += 1
      (some(:trade(a)), :trade(b)) if a.is_same_deal(b) => match given.get(b.reference) {
        some(date) if date != b.settles => tally.conflicts.push(:trade(a))
        none if a.settles != b.settles => tally.moves.push(Move { trade: a, to: b.settles })
        else => tally.repeats += 1
      }
      (some(other), _) => tally.conflicts.push(other)
    }

    if movement is :trade(trade) { given[trade.reference] = trade.settles }
  }

  tally
}

spec fn is_offered(move: Move, offered: [Movement], matches: Matches) -> Bool {
  was = move.trade
  move.to != was.settles
    and offered.any(
      it => it is :trade(row)
        and (row.reference, row.quantity, row.amount, row.dealt)
          == (was.reference, was.quantity, was.amount, was.dealt)
        and matches.head(row.recorded_as else row.code) == was.code
        and row.settles == move.to
    )
}

fn same_event_in(movements: [Movement], movement: Movement) -> Movement? {
  if movement is :event(_) {
    movements.first_where(other => are_same(other, movement))
  } else {
    none
  }
}

pub data BeforeDealing {}

pub fn Activity.move_trades(edit self, dates: NewDates) fails BeforeDealing {
  claim fails
    == (old self).trades().any(it => dates.get(it.reference) is some(date) and date < it.dealt)
  claim if fails { identical(self, old self) } else { @is_moved_from(old self, dates) }

  for trade in @trades() {
    if dates.get(trade.reference) is some(date) and date < trade.dealt { fail BeforeDealing {} }
  }

  @movements =
    @movements.map(it => if it is :trade(trade) { :trade(trade.moved(dates)) } else { it })
}

// Each trade that has a new date settles on it. Nothing else has changed, not even the order.
pub spec fn Activity.is_moved_from(self, before: Activity, dates: NewDates) -> Bool {
  @movements.size == before.movements.size and every at in 0..@movements.size {
    if before.movements[at] is :trade(was) and dates.get(was.reference) is some(date) {
      @movements[at] is :trade(now)
        and now.settles == date
        and (now.first_due else date) == (was.first_due else was.settles)
        and was == Trade { ..now, settles: was.settles, first_due: was.first_due }
    } else {
      @movements[at] == before.movements[at]
    }
  }
}

pub fn Activity.remove(edit self, movement: Movement) {
  position = @movements.find(movement) else return
  _ = @movements.remove(position)
}

pub fn Activity.retain(edit self, keeps: fn(Movement) -> Bool) { @movements.retain(keeps) }

pub fn Activity.trades(self) -> List<Trade> {
  claim every trade: Trade { result.has(trade) == @movements.has(:trade(trade)) }
  claim result.all_distinct(trade => trade.reference)

  @movements.filter_map(movement => if movement is :trade(trade) { some(trade) } else { none })
}

// Returns the events in the order in which they're applied.
pub fn Activity.events(self) -> List<Event> {
  claim every event: Event { result.has(event) == @movements.has(:event(event)) }
  claim result.all_distinct(event => event)
  claim every i in 1..result.size { result[i - 1].date <= result[i].date }

  @movements
    .filter_map(movement => if movement is :event(event) { some(event) } else { none })
    .sorted_by(event => Movement.event(event).turn(:manager))
}

// Returns what a party's list of one date needs in order to reach a later one.
pub fn Activity.due(self, party: Party, from: Date, to: Date) -> List<Movement> {
  claim is_permutation(result, @movements.filter(it => from < it.booked_on(party) <= to))
  claim has_no_repeats(result)
  claim every i in 1..result.size { result[i - 1].turn(party) <= result[i].turn(party) }
  claim every i in 1..result.size { result[i - 1].booked_on(party) <= result[i].booked_on(party) }

  // A day's trades are already in the new shares, so none goes before that day's events.
  claim every i in 1..result.size {
    if result[i - 1] is :trade(_) and result[i] is :event(event) {
      result[i - 1].booked_on(party) < event.date
    }
  }

  var found = @movements.filter(it => from < it.booked_on(party) <= to)
  found.sort_by(movement => movement.turn(party))
  found
}

// The activity is saved as its list. Loading records each in turn, so a list with a repeat is
// refused.
pub Activity is StandIn {
  fn stand_in(self) -> List<Movement> { @movements }

  fn from_stand_in(take movements: List<Movement>) -> Activity? {
    var activity = Activity()
    for movement in movements {
      if not activity.record(movement) { return none }
    }

    activity
  }
}
