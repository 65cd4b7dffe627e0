import ../figures { Price, Quantity, Ratio }
import ../helpers { day, line, listed, merger, split }
import ../summary { kind_of }
import ./fixtures { Small, fund_with, load_both, new_fund, summary_on }

fn open_after_routine(manager: [Line], custodian: [Line], event: Movement) -> Money {
  var fund = fund_with(manager, custodian, [event])
  fund.accept_routine(day(31))
  summary_on(fund, 31).remainder
}

test "an event that isn't booked is only routine if it leaves the value much as it was" {
  two_for_one = split("A", 2, 1, 20)
  expect open_after_routine([line("A", 200, 5)], [line("A", 100, 5)], two_for_one) == 500
  expect open_after_routine([line("A", 200, 5)], [line("A", 100, 10)], two_for_one) == 0

  // The manager's price should be 32.
  takeover = merger("A", "B", 1, 4, 20)
  expect open_after_routine([line("B", 25, 320)], [line("A", 100, 8)], takeover) == 7_200
}

test "a fraction of a share needs a reason if it's over the tolerance" {
  consolidation = split("A", 1, 3, 20)
  expect open_after_routine([line("A", 100, 2)], [line("A", 100.5, 2)], consolidation) == 0
  expect open_after_routine([line("A", 99, 2)], [line("A", 99.5, 2)], consolidation) == -1
}

test "less than a share is routine for 45 days after an exchange, and a whole one never is" (
  gets: Small,
  gives: Small,
  held: u8,
  is_merger: Bool,
  is_carried: Bool,
) {
  (days_ago, off) = (each(-1, 0, 45, 46), each(Quantity(-1), -0.9999, -0.0001, 0.5, 1, 1.3333))
  (code, old_shares) = (if is_merger { "B" } else { "A" }, Quantity(10_000 + Int(held)))
  new_shares = Ratio { gets, gives }.new_quantity(old_shares)
  var fund = new_fund([merger("A", code, gets, gives, 60 - days_ago)])
  price = Price(gives)
  load_both(edit fund, 60, [line(code, new_shares + off, price)], [line(code, new_shares, price)])
  if is_carried and days_ago >= 0 {
    fund.load(:custodian, listed(59 - days_ago, [line("A", old_shares, Price(gets))]))
  }

  fund.accept_routine(day(60))
  open = summary_on(fund, 60).verdicts().filter(verdict => not verdict.is_explained())
  is_fraction = off.abs() < 1 and 0 <= days_ago <= 45
  expect open.map(verdict => (kind_of(verdict.part.cause).name, verdict.part.quantity))
    == if is_fraction { [] } else { [("missing", off)] }
}
