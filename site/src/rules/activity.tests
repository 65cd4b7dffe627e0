import ./helpers { day, matched, merger, new_dates, recorded, split, trade }

test "a trade is known by its reference" {
  var activity = recorded([trade("T1", "A", 100, 2, 4)])
  expect not activity.record(trade("T1", "A", 100, 2, 4))
  expect not activity.record(trade("T1", "B", 50, 3, 5))
  expect activity.record(trade("T2", "A", 100, 2, 4))
}

test "a split isn't recorded again under a nearby date or in other words" {
  var activity = recorded([split("A", 2, 1, 20)])
  expect not activity.record(split("A", 3, 1, 20))
  expect not activity.record(split("A", 4, 2, 34))
  expect not activity.record(split("A", 2, 1, 6))
  expect activity.record(split("A", 2, 1, 35))
  expect activity.record(split("B", 2, 1, 20))
  expect activity.record(merger("A", "B", 2, 1, 20))
}

test "what has been removed can be recorded again" {
  var activity = recorded([trade("T1", "A", 100, 2, 4), split("A", 2, 1, 3)])
  activity.remove(trade("T1", "A", 100, 2, 4))
  expect activity.movements == [split("A", 2, 1, 3)]
  expect activity.record(trade("T1", "A", 90, 2, 4))
}

test "each party gets what it books after its list's date, in date order" {
  early = trade("T1", "A", 1, 10, 12)
  late = trade("T2", "A", 1, 12, 16)
  activity = recorded([late, early, split("A", 2, 1, 12), split("B", 2, 1, 10)])
  expect activity.due(:manager, day(10), day(15)) == [split("A", 2, 1, 12), late]
  expect activity.due(:custodian, day(10), day(15)) == [split("A", 2, 1, 12), early]
  expect activity.due(:custodian, day(15), day(15)).is_empty()
}

test "a saved list with a repeat isn't loaded" {
  expect Activity.from_stand_in([split("A", 2, 1, 3), split("A", 2, 1, 3)]) is none
}

test "a tally tells a harmless repeat from a conflict" {
  first = trade("T1", "A", 100, 2, 4)
  fresh = trade("T2", "A", 5, 2, 4)
  offered = [
    first,
    fresh,
    fresh,
    split("A", 2, 1, 22),
    trade("T1", "A", 90, 2, 4),
    trade("T2", "B", 5, 2, 4),
  ]
  expect recorded([first, split("A", 2, 1, 20)]).tally(offered, Matches())
    == Tally { added: [fresh], repeats: 3, conflicts: [first, fresh] }
}

test "an event under two matched codes counts once, on the date that was recorded first" {
  activity = recorded([split("C", 2, 1, 30), split("M", 2, 1, 29), merger("C", "D", 1, 10, 31)])
  expect activity.under(matched([("M", "C"), ("M", "D")])).movements
    == [split("M", 2, 1, 30), split("M", 1, 10, 31)]
  expect activity.under(Matches()) == activity
}

test "a merger that each party records in its own codes is one once both companies are matched" {
  activity = recorded([merger("A", "B", 1, 2, 20), merger("a", "b", 1, 2, 20)])
  (half, whole) = (matched([("A", "a")]), matched([("A", "a"), ("B", "b")]))
  expect activity.under(whole).movements == activity.movements[..1]
  expect activity.new_clash(Matches(), whole) is none
  expect activity.new_clash(Matches(), half) is not none

  // Taking a code out may have left that clash, which doesn't stop another match.
  expect activity.new_clash(half, matched([("A", "a"), ("A", "Z")])) is none
}

test "a clash is found even if one of the two repeats a third event" {
  activity = recorded([split("M", 2, 1, 1), split("C", 2, 1, 10), split("M", 3, 1, 10)])
  clash = activity.new_clash(Matches(), matched([("M", "C")]))
  expect (clash?.first.code, clash?.second.code) == ("C", "M")
}

test "what's loaded again under a matched code is a repeat, or else a conflict" {
  activity = recorded([trade("T1", "B", 100, 2, 4), split("M", 2, 1, 20)])
  fresh = split("C", 3, 1, 40)
  offered = [
    trade("T1", "M", 100, 2, 4), split("C", 2, 1, 21), merger("C", "B", 2, 1, 20), fresh,
    split("B", 3, 1, 41), split("C", 3, 1, 20), trade("T1", "X", 100, 2, 4),
  ]
  tally = activity.tally(offered, matched([("M", "C"), ("C", "B")]))
  expect (tally.added, tally.repeats, tally.conflicts.size) == ([fresh], 4, 2)
}

test "an event that couldn't be recorded is never said to be added" {
  activity = recorded([merger("A", "B", 1, 2, 20)])
  expect activity.tally([merger("A", "C", 1, 2, 20)], matched([("A", "B")])).conflicts.size == 1
}

test "a moved trade remembers its first date, until it's back there" {
  start = recorded([trade("T1", "A", 100, 2, 4), split("A", 2, 1, 3), trade("T2", "A", 5, 2, 4)])
  var activity = copy start
  for to in [9, 2, 40] {
    activity.move_trades(new_dates([("T1", to)]))
    expect activity.trades()[0]
      == Trade { ..start.trades()[0], settles: day(to), first_due: day(4) }
    expect activity.movements[1..] == start.movements[1..]
  }

  activity.move_trades(new_dates([("T1", 4)]))
  expect activity == start
}

test "no trade is moved if one would settle before it's dealt" {
  start = recorded([trade("T1", "A", 100, 2, 4), trade("T2", "A", 5, 3, 4)])
  var activity = copy start
  expect activity.move_trades(new_dates([("T1", 9), ("T2", 2)])) fails BeforeDealing {}
  expect activity == start
}

type Pick = Int where 0 <= it <= 2

// Each of a row's details is one of three, and the recorded trades have the first.
data Row { reference: Pick, code: Pick, shares: Pick, amount: Pick, dealt: Pick, settles: Pick }

// A and B are matched. Only one row in three has another quantity, amount or day of dealing.
fn Row.movement(self) -> Movement {
  :trade(Trade {
    reference: "T{@reference}",
    code: ["A", "B", "X"][@code],
    quantity: Quantity(100 + @shares / 2),
    amount: Money(@amount / 2),
    dealt: day(1 + @dealt / 2),
    settles: day(4 + @settles),
  })
}

fn Row.details(self) -> List<Int> { [@code / 2, @shares / 2, @amount / 2, @dealt / 2] }

test "rows move a trade if they agree on its date, and differ in nothing else" (
  rows: [Row; 3],
  count: Pick,
) {
  file = rows[..=count]
  var activity = recorded([trade("T0", "A", 100, 1, 9), trade("T1", "B", 100, 1, 4)])
  activity.move_trades(new_dates([("T0", 4)]))
  matches = matched([("A", "B")])
  tally = activity.tally(file.map(row => row.movement()), matches)
  is_refused = file.any(
    row => (row.reference < 2 and row.details() != [0, 0, 0, 0])
      or file.any(
        it => it.reference == row.reference
          and (it.details(), it.settles) != (row.details(), row.settles)
      )
  )
  expect tally.conflicts.is_empty() == not is_refused
  if is_refused { return }

  moving = file.filter(row => row.reference < 2 and row.settles != 0)
  expect tally.new_dates() == Map.of(moving, row => ("T{row.reference}", day(4 + row.settles)))
  expect tally.added.size == min(1, file.count(row => row.reference == 2))
  expect tally.added.size + tally.moves.size + tally.repeats == file.size
  activity.move_trades(tally.new_dates())
  for movement in tally.added { expect activity.record(movement) }
  expect activity.tally(file.map(row => row.movement()), matches) == Tally { repeats: file.size }
}

test "two rows for one trade with different dates clash, whichever is the recorded one" {
  (reference, first, second) = (each("T1", "T2"), each(4, 5, 6), each(4, 5, 6))
  rows = [first, second].map(settles => trade(reference, "A", 100, 2, settles))
  tally = recorded([trade("T1", "A", 100, 2, 4)]).tally(rows, Matches())
  expect tally.conflicts.is_empty() == (first == second)
}
