import ../figures { Price, Quantity }
import ../helpers { line, listed, split, trade }
import ../summary { kind_of }
import ./fixtures {
  accept_all, blamed, fund_with, go_on, lacking_t1, load_both, move, new_fund, summary_on,
}

// The manager has 200 of A each month, and the custodian has each of these in turn.
fn last_causes(movement: Movement, held: [Quantity]) -> List<Text> {
  var fund = new_fund([movement])
  for month, shares in held {
    load_both(edit fund, 31 + 30 * month, [line("A", 200, 5)], [line("A", shares, 5)])
    fund.close(summary_on(fund, 0))
  }

  fund.closed[held.size - 1].verdicts().map(verdict => kind_of(verdict.part.cause).name)
}

test "shares that go aren't blamed on what the custodian was seen to have booked" {
  for movement in [trade("T1", "A", 100, 18, 20), split("A", 2, 1, 20)] {
    expect last_causes(movement, [200, 100]) == ["missing"]
    expect last_causes(movement, [200, 100, 100]) == ["missing"]
  }
}

test "a fraction of a share doesn't leave a split in doubt" {
  expect last_causes(split("A", 2, 1, 20), [200.5, 100]) == ["missing"]
}

test "an old trade or split may still be blamed if the quantities have never agreed since" {
  for first in [Quantity(100), 90] {
    expect last_causes(trade("T1", "A", 100, 18, 20), [first, 100]) == ["trades"]
    expect last_causes(split("A", 2, 1, 20), [first, 100]) == ["events"]
  }
}

test "missing shares give way only to what their first statement should have shown" {
  (movement, cause) = each(
    (trade("T1", "A", 100, 27, 30), "T1"),
    (trade("T1", "A", 100, 27, 31), "missing"),
    (split("A", 2, 1, 30), "events"),
    (split("A", 2, 1, 31), "missing"),
  )
  (ours, theirs) = ([line("A", 200, 5)], [line("A", 100, 5)])
  var fund = fund_with(ours, theirs)
  fund.load(:custodian, listed(30, theirs))
  if each(false, true) { accept_all(edit fund, "A") }
  go_on(edit fund, [movement], ours, theirs)
  expect blamed(fund) == [cause]
}

test "missing shares don't give way to a later trade in any month, until the gap changes" {
  var fund = fund_with([line("A", 1_100, 10)], [line("A", 1_000, 10)])
  later = [trade("T2", "A", 100, 41, 43), trade("T3", "A", 30, 41, 43)]
  for _ in 0..3 {
    go_on(edit fund, later, [line("A", 1_230, 10)], [line("A", 1_130, 10)])
    expect blamed(fund) == ["missing"]
  }

  fund.load(:custodian, listed(121, [line("A", 1_200, 10)]))
  expect blamed(fund) == ["T3"]
}

test "missing shares don't give way to a trade that was shown beside them, even if it's moved back" {
  var fund = lacking_t1(34)
  fund.load(:manager, listed(31, [line("A", 1_200, 10)]))
  for _ in 0..2 {
    go_on(edit fund, [], [line("A", 1_200, 10)], [line("A", 1_100, 10)])
    move(edit fund, "T1", 30)
    expect blamed(fund) == ["missing"]
  }
}

test "missing shares give way to a later split if the late list still has the old price" {
  var fund = fund_with([line("A", 2_000, 10)], [line("A", 1_000, 10)])
  go_on(edit fund, [split("A", 2, 1, 41)], [line("A", 4_000, 5)], [line("A", 2_000, 10)])
  expect blamed(fund) == ["events"]
}

test "missing shares give way to a split if the manager has the old price, beside a carried list" {
  var fund = fund_with([line("A", 100, 10)], [line("A", 200, 10)])
  (price, cause) = each((Price(10), "events"), (5, "missing"))
  go_on(edit fund, [split("A", 2, 1, 56)], [line("A", 200, price)], [])
  fund.load(:custodian, listed(49, [line("A", 200, 10)]))
  expect blamed(fund) == [cause]
}

test "a list with no price for its shares doesn't make the other's an old one" {
  var fund = fund_with([line("A", 100, 10)], [])
  later = [trade("T1", "A", -100, 35, 37), split("A", 2, 1, 41), trade("T2", "A", 400, 55, 57)]
  go_on(edit fund, later, [], [line("A", 200, 5)])
  fund.load(:manager, listed(50, []))
  expect blamed(fund) == ["missing"]
}

test "missing shares stay missing under matched codes, or once they're less than a share" {
  var fund = fund_with([line("M", 1_005, 10)], [line("C", 1_000, 10)])
  go_on(edit fund, [split("C", 1, 10, 41)], [line("M", 100.5, 100)], [line("C", 100, 100)])
  fund.join([("M", "C")])
  expect blamed(fund) == ["missing"]
}
