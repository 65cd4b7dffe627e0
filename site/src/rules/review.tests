import ./figures { Price }
import ./helpers { day, line, listed, recorded, trade }

// The manager has 50 shares that settle on day 12, and 20 more that are missing.
fn disputed(price: Price = 2) -> Holding {
  activity = recorded([trade("T1", "A", 50, 10, 12)])
  manager = listed(10, [line("A", 170, price)])
  reconcile.reconcile(manager, listed(10, [line("A", 100, 2)]), activity).holdings[0]
}

fn standings(review: Review, holding: Holding, today: Int) -> List<Standing> {
  review.verdicts(holding, 0, day(today)).map(verdict => verdict.standing)
}

test "a timing explanation holds on its settlement date, and has expired the day after" {
  var review = Review {}
  holding = disputed()
  review.accept(holding, holding.parts[0], "", 0, day(10))
  expect standings(review, holding, 12) == [:explained, :open]
  expect remainder(review.verdicts(holding, 0, day(12))) == 40
  expect standings(review, holding, 13) == [:reopened, :open]
  expect remainder(review.verdicts(holding, 0, day(13))) == 140
}

test "after its settlement date, only a written confirmation explains a trade" {
  var review = Review {}
  holding = disputed()
  expect review.accept(holding, holding.parts[0], " ", 0, day(13)) fails NeedsReason {}
  review.accept(holding, holding.parts[0], "Settled on the 12th.", 0, day(13))
  expect standings(review, holding, 300) == [:confirmed, :open]
}

test "missing shares need a reason, and accepting twice counts once" {
  var review = Review {}
  holding = disputed()
  expect review.accept(holding, holding.parts[1], "", 10, day(10)) fails NeedsReason {}
  for _ in 0..2 {
    review.accept(holding, holding.parts[1], "On loan.", 10, day(10))
  }

  expect explained(review.verdicts(holding, 0, day(10))) == 40
  review.withdraw("A", holding.parts[1])
  expect standings(review, holding, 10) == [:open, :open]
}

test "a difference in price is routine up to the tolerance" {
  holding = disputed(price: 2.5)  // This is 85.00 on 425.00.
  expect not is_routine(holding, holding.parts[2], 10, day(10))
  near = disputed(price: 1.6)
  expect not is_routine(near, near.parts[2], 10, day(10))
  close = disputed(price: 2.02)  // This is 3.40 on 343.40.
  expect is_routine(close, close.parts[2], 1, day(10))
  expect not is_routine(close, close.parts[2], 0.99, day(10))
}

test "an acceptance doesn't cover figures that have changed" {
  var review = Review {}
  holding = disputed(price: 2.02)
  for part in holding.parts { review.accept(holding, part, "Seen.", 1, day(10)) }
  expect standings(review, disputed(price: 2.5), 10) == [:explained, :explained, :open]
}

test "a backup can't have anything but a routine part accepted without a reason" {
  holding = disputed(price: 2.5)
  for (note, expected) in [
    (" ", [Standing.open, :open, :open]),
    ("Seen.", [:confirmed, :explained, :explained]),
  ] {
    acceptances = [
      Acceptance { code: "A", part: holding.parts[0], note, basis: :confirmed },
      Acceptance { code: "A", part: holding.parts[1], note },
      Acceptance { code: "A", part: holding.parts[2], note },
    ]
    expect standings(Review { acceptances }, holding, 13) == expected
  }
}
