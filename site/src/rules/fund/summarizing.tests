import ../helpers { day, line }
import ./fixtures { fund_with, march, statuses, summary_on }

test "the summary separates what's explained from what's open" {
  summary = summary_on(march(), 31)
  expect (summary.difference(), summary.explained, summary.remainder) == (115, 100, 15)
  expect statuses(summary) == ["A explained", "B open"] and summary.agreed_count() == 1
  expect statuses(summary_on(march(), 34)) == ["A reopened", "B open"]
}

test "a chosen review date is used in place of today, but never one before the lists" {
  var fund = march()
  fund.month.review_date = day(2)
  expect summary_on(fund, 90).reviewed_on == day(31)
}

test "differences that cancel out are still open" {
  fund = fund_with([line("A", 200, 5)], [line("A", 100, 10)])
  summary = summary_on(fund, 31)
  expect (summary.remainder, summary.at_stake(), summary.open().size) == (0, 2_000, 1)
}
