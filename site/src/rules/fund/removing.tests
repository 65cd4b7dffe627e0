import ../figures { Quantity }
import ../helpers { Few, Happening, activity_of, day, line, live_through, trade }
import ../summary { kind_of }
import ./fixtures { load_both, new_fund, summary_on }

// Closes a month for each of the custodian's quantities, and loads the trade again before each.
fn closed_months(manager: Quantity, custodian: [Quantity], removes: Bool) -> Fund {
  var fund = new_fund()
  for month, shares in custodian {
    if removes { fund.remove_month(day(31)) }
    _ = fund.activity.record(trade("T1", "A", 100, 13, 15))
    load_both(edit fund, 31 + 30 * month, [line("A", manager, 10)], [line("A", shares, 10)])
    fund.close(summary_on(fund, 0))
  }

  fund
}

test "a removed month still shows that an old trade was booked, if it did" {
  first = each(Quantity(1_100), 1_000, 990)
  fund = closed_months(1_100, [first, 1_000, 1_000, 1_000], removes: true)
  expect fund.closed
    == closed_months(1_100, [first, 1_000, 1_000, 1_000], removes: false).closed[1..]
  expect fund.closed[2].verdicts().map(verdict => kind_of(verdict.part.cause).name)
    == if first == 1_100 { ["missing"] } else { ["trades"] }
}

test "only the oldest month can be removed, and only if two would remain" {
  var fund = closed_months(1, [1, 1, 1], removes: false)
  for on in [61, 91, 31, 61] { fund.remove_month(day(on)) }
  expect fund.closed.map(summary => summary.date) == [day(61), day(91)]
}

// The custodian's list may lack one of the happenings, and may have lost some of company 0.
data Slips { lacks: Few?, lost: Few, removals: Few, is_reopened: Bool }

test "whichever months are removed, and whenever, the others come out the same" (
  happenings: [Happening; 3],
  months: [Slips; 6],
) {
  history = activity_of(happenings, days_a_turn: 14)
  var funds = List.filled(2, new_fund())
  for month, slips in months {
    today = 28 * (month + 1)
    var booked = copy history
    if slips.lacks is some(at) and history.movements.get(at) is some(lacking) {
      booked.remove(lacking)
    }

    var theirs = live_through(booked, today, :custodian)
    theirs[0] -= Quantity(50 * slips.lost)
    lists = [live_through(history, today, :manager), theirs].map(
      shares => [0, 1, 2].map(company => line("{company}", shares[company], 1))
    )

    for which, edit fund in funds {
      for movement in history.movements { _ = fund.activity.record(movement) }
      load_both(edit fund, today, lists[0], lists[1])
      fund.accept_routine(day(today))
      fund.close(summary_on(fund, today))
      for _ in 0..which * slips.removals { fund.remove_month(copy fund.closed[0].date) }
      fund = json.decode<Fund>(json.encode(fund))
      if slips.is_reopened {
        fund.reopen()
        fund.close(summary_on(fund, today))
      }
    }

    expect funds[1].closed == funds[0].closed[funds[1].removed.size..]
  }
}

test "removing a month frees nearly all of its room, whatever its holdings differ by" {
  (settles, percent_left) = each((none, 5), (some(33), 3), (some(31), 3))
  codes = List.filled_by(200, number => "S{number}")
  trades = codes.filter_map(code => trade("T{code}", code, 10, 30, try settles))
  var fund = new_fund(trades)
  for on in [31, 61, 91] {
    load_both(
      edit fund,
      on,
      codes.map(code => line(code, 110, 5)),
      codes.map(code => line(code, 100, 5)),
    )
    fund.close(summary_on(fund, 0))
  }

  without = json.encode(Fund { ..fund, closed: fund.closed[1..] }).size
  room = json.encode(fund).size - without
  fund.remove_month(day(31))
  expect 100 * (json.encode(fund).size - without) < percent_left * room
}
