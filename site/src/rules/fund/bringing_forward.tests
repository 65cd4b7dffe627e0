import ../helpers { day, line, merger, trade }
import ./fixtures { april, fund_with, load_both, summary_on }

test "an open difference keeps its age and its note from month to month" {
  var fund = april([line("B", 15, 4)], [line("B", 10, 4)])
  fund.close(summary_on(fund, 61))
  load_both(edit fund, 92, [line("B", 15, 4)], [line("B", 10, 4)])
  finding = summary_on(fund, 92).open()[0]
  expect (finding.open_since, finding.follow_up) == (some(day(31)), "Asked the bank.")
}

test "a difference that has gone is listed as cleared" {
  summary = summary_on(april([line("A", 150, 2)], [line("A", 150, 2)]), 61)
  expect summary.findings.is_empty() and summary.cleared.map(finding => finding.code) == ["B"]
}

test "selling as many shares as are missing doesn't clear the difference" {
  var fund = april([line("B", 10, 3)], [line("B", 10, 3)])
  _ = fund.activity.record(trade("T2", "B", -5, 61, 63))
  summary = summary_on(fund, 61)
  expect summary.cleared.is_empty() and summary.open()[0].open_since == day(31)
}

test "an open difference follows its shares through a merger" {
  var fund = april([line("D", 30, 2)], [line("D", 20, 2)])
  _ = fund.activity.record(merger("B", "D", 2, 1, 45))
  summary = summary_on(fund, 61)
  expect summary.cleared.is_empty() and summary.open()[0].open_since == day(31)
}

test "an open difference follows a merger even if a list has an empty line for the old company" {
  var fund = april([line("D", 30, 2)], [line("B", 0, 3), line("D", 20, 2)])
  _ = fund.activity.record(merger("B", "D", 2, 1, 45))
  summary = summary_on(fund, 61)
  expect summary.cleared.is_empty() and summary.open()[0].open_since == day(31)
}

test "when two differences become one, a note isn't lost to the one that has none" {
  var fund = fund_with([line("A", 30, 1), line("B", 20, 1)], [], [merger("A", "B", 1, 1, 45)])
  fund.month.follow_ups[each("A", "B")] = "Asked the bank."
  fund.close(summary_on(fund, 31))
  load_both(edit fund, 61, [line("B", 50, 1)], [])
  expect summary_on(fund, 61).open().map(finding => finding.follow_up) == ["Asked the bank."]
}

test "a difference stays with the old company while a list still has its shares" {
  var fund = april([line("D", 30, 2)], [line("B", 10, 3)])
  _ = fund.activity.record(merger("B", "D", 2, 1, 45))
  ages = summary_on(fund, 61).findings.map(finding => (finding.code, finding.open_since))
  expect ages == [("D", none), ("B", day(31))]
}
