import ../helpers { day, line, split, trade }
import ./fixtures { april, compared, fund_with, load_both, march, statuses, summary_on }

test "a trade that never settled reopens in the next month, and the one after" {
  var fund = april([line("A", 150, 3)], [line("A", 100, 3)])
  expect statuses(summary_on(fund, 61)) == ["A reopened"]
  for month_end in [92, 122] {
    fund.close(summary_on(fund, 0))
    load_both(edit fund, month_end, [line("A", 150, 3)], [line("A", 100, 3)])
    expect statuses(summary_on(fund, month_end)) == ["A reopened"]
  }
}

test "a confirmed trade reopens if the next statement still lacks it" {
  var fund = march()
  holding = compared(fund).holdings[0]
  fund.month.review.accept(holding, holding.parts[0], "They say it settled.", 0, day(40))
  fund.close(summary_on(fund, 40))
  load_both(edit fund, 61, [line("A", 150, 2)], [line("A", 100, 2)])
  expect statuses(summary_on(fund, 61)) == ["A reopened"]
}

// A has a purchase of 50 that takes 31 days to settle, and that the custodian never gets.
fn slow_march() -> Fund {
  fund_with([line("A", 150, 2)], [line("A", 100, 2)], [trade("T1", "A", 50, 31, 62)])
}

test "a slow trade that was accepted with no reason, as it once could be, is open again" {
  var fund = slow_march()
  part = compared(fund).holdings[0].parts[0]
  fund.month.review.acceptances.push(Acceptance { code: "A", part, note: "" })
  fund.accept_routine(day(31))
  expect statuses(summary_on(fund, 31)) == ["A open"]
}

test "a slow trade's reason goes into next month, whenever this one is closed" {
  var fund = slow_march()
  holding = compared(fund).holdings[0]
  fund.month.review.accept(holding, holding.parts[0], "A new issue.", 0, day(31))
  fund.close(summary_on(fund, each(31, 63)))
  load_both(edit fund, 61, [line("A", 150, 3)], [line("A", 100, 3)])
  expect statuses(summary_on(fund, 62)) == ["A explained"]
  expect statuses(summary_on(fund, 63)) == ["A reopened"]
}

test "closing forgets old trades, and loading one again doesn't apply it again" {
  var fund = april([line("A", 150, 2)], [line("A", 150, 2)])
  fund.close(summary_on(fund, 61))
  load_both(edit fund, 92, [line("A", 150, 2)], [line("A", 150, 2)])
  fund.close(summary_on(fund, 92))
  expect fund.activity.record(trade("T1", "A", 50, 31, 33))
  load_both(edit fund, 122, [line("A", 150, 2)], [line("A", 150, 2)])
  expect summary_on(fund, 122).findings.is_empty()
}

test "closing keeps an old split for as long as a trade that was dealt before it is unsettled" {
  var fund = april([line("A", 300, 1)], [line("A", 200, 1)])
  _ = fund.activity.record(split("A", 2, 1, 40))
  for month_end in [92, 122, 153] {
    fund.close(summary_on(fund, 0))
    load_both(edit fund, month_end, [line("A", 300, 1)], [line("A", 200, 1)])
    expect statuses(summary_on(fund, 0)) == ["A reopened"]
  }

  load_both(edit fund, 153, [line("A", 300, 1)], [line("A", 300, 1)])
  fund.close(summary_on(fund, 0))
  expect fund.activity.movements.is_empty()
}
