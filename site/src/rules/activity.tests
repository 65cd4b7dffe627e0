import ./helpers { day, merger, recorded, split, trade }

test "a trade is known by its reference" {
  var activity = recorded([trade("T1", "A", 100, 2, 4)])
  expect not activity.record(trade("T1", "A", 100, 2, 4))
  expect not activity.record(trade("T1", "B", 50, 3, 5))
  expect activity.record(trade("T2", "A", 100, 2, 4))
}

test "a split isn't recorded again under a nearby date or in other words" {
  var activity = recorded([split("A", 2, 1, 20)])
  expect not activity.record(split("A", 3, 1, 20))
  expect not activity.record(split("A", 4, 2, 34))
  expect not activity.record(split("A", 2, 1, 6))
  expect activity.record(split("A", 2, 1, 35))
  expect activity.record(split("B", 2, 1, 20))
  expect activity.record(merger("A", "B", 2, 1, 20))
}

test "what has been removed can be recorded again" {
  var activity = recorded([trade("T1", "A", 100, 2, 4), split("A", 2, 1, 3)])
  activity.remove(trade("T1", "A", 100, 2, 4))
  expect activity.movements == [split("A", 2, 1, 3)]
  expect activity.record(trade("T1", "A", 90, 2, 4))
}

test "each party gets what it books after its list's date, in date order" {
  early = trade("T1", "A", 1, 10, 12)
  late = trade("T2", "A", 1, 12, 16)
  activity = recorded([late, early, split("A", 2, 1, 12), split("B", 2, 1, 10)])
  expect activity.due(:manager, day(10), day(15)) == [split("A", 2, 1, 12), late]
  expect activity.due(:custodian, day(10), day(15)) == [split("A", 2, 1, 12), early]
  expect activity.due(:custodian, day(15), day(15)).is_empty()
}

test "a saved list with a repeat isn't loaded" {
  expect Activity.from_stand_in([split("A", 2, 1, 3), split("A", 2, 1, 3)]) is none
}

test "a tally tells a harmless repeat from a conflict" {
  first = trade("T1", "A", 100, 2, 4)
  fresh = trade("T2", "A", 5, 2, 4)
  offered = [
    first,
    fresh,
    fresh,
    split("A", 2, 1, 22),
    trade("T1", "A", 90, 2, 4),
    trade("T2", "B", 5, 2, 4),
  ]
  expect recorded([first, split("A", 2, 1, 20)]).tally(offered)
    == Tally { added: [fresh], repeats: 3, conflicts: [first, fresh] }
}
