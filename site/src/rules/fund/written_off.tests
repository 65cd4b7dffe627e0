// Checking each list against its last statement, where shares were missing.
import json
import ../fund { Fund }
import ../helpers { day, line, merger, split, trade }
import ./fixtures { april, compared, drifts, fund_with, load_both, march, summary_on }

test "each list that has changed by itself is named, if the difference was of missing shares" {
  expect drifts(summary_on(april([], []), 61)) == ["B plc: manager -15 B", "B plc: custodian -10 B"]

  // B is still open here, and only its price was open in the month before it went.
  var fund = april([line("B", 10, 4)], [line("B", 10, 3)])
  expect drifts(summary_on(fund, 61)) == ["B plc: manager -5 B"]
  fund.close(summary_on(fund, 61))
  load_both(edit fund, 92, [], [])
  expect summary_on(fund, 92).cleared.size == 1 and drifts(summary_on(fund, 92)).is_empty()
}

test "the lists are checked for missing shares that were accepted, even in a reopened month" {
  var fund = march()
  holding = compared(fund).holdings[1]
  fund.month.review.accept(holding, holding.parts[0], "Out on loan.", 0, day(31))
  fund.close(summary_on(fund, 31))
  load_both(edit fund, 122, [line("B", 17, 3)], [line("B", 17, 3)])
  _ = fund.activity.record(trade("T2", "B", 7, 40, 42))
  for _ in 0..2 {
    expect drifts(summary_on(fund, 122)) == ["B plc: manager -5 B"]
    fund.close(summary_on(fund, 122))
    fund.reopen()
  }
}

test "shares that are written off behind a merger are seen, though one list hasn't booked it" {
  var fund = april([line("D", 20, 1.5)], [line("B", 10, 3)])
  _ = fund.activity.record(merger("B", "D", 2, 1, 45))
  holding = compared(fund).holdings[1]
  fund.month.review.accept(holding, holding.parts[0], "The bank is booking it.", 0, day(61))
  expect drifts(summary_on(fund, 61))
    == ["B plc: manager -10 D", "B plc: custodian 10 B", "B plc: custodian -20 D"]
}

test "if two differences have become one, what was written off is said once" {
  var fund = fund_with([line("A", 30, 1), line("B", 20, 1)], [], [merger("A", "B", 1, 1, 45)])
  fund.close(summary_on(fund, 31))
  load_both(edit fund, 61, [], [])
  expect drifts(summary_on(fund, 61)) == ["A plc: manager -50 B"]
}

test "a last statement that can't be carried doesn't pass for one that fits" {
  var fund = april([], [])
  for on in [40, 55] { _ = fund.activity.record(split("B", 1_000_000, 1, on)) }
  expect drifts(summary_on(fund, 61)) == ["B plc: manager unknown B", "B plc: custodian unknown B"]
}

test "a quarter that's reopened is still checked against the last, through its early trades" {
  var fund = march()
  fund.close(summary_on(fund, 31))
  load_both(edit fund, 122, [line("B", 17, 3)], [line("B", 17, 3)])
  _ = fund.activity.record(trade("T2", "B", 7, 40, 42))
  for _ in 0..2 {
    fund.close(summary_on(fund, 122))
    fund = json.decode<Fund>(json.encode(fund))
    fund.reopen()
    expect drifts(summary_on(fund, 122)) == ["B plc: manager -5 B"]
  }

  // An earlier version kept nothing of the month before.
  fund.earlier_counts = Map()
  expect summary_on(fund, 122).cleared.size == 1 and drifts(summary_on(fund, 122)).is_empty()
}
