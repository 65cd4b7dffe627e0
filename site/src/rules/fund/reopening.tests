import ../helpers { line, merger }
import ./fixtures { accept_all, april, lacking_t1, load_both, march, move, summary_on }

test "a month that's reopened is as it was, but it's too late once the next has begun" {
  var fund = march()
  fund.close(summary_on(fund, 31))
  fund.reopen()
  expect fund == march()
  expect not april([], []).can_reopen()
}

test "a quarter that's reopened still follows an open difference through a merger" {
  var fund = march()
  fund.close(summary_on(fund, 31))
  load_both(edit fund, 122, [line("D", 30, 2)], [line("D", 20, 2)])
  _ = fund.activity.record(merger("B", "D", 2, 1, 45))
  filed = summary_on(fund, 122)
  fund.close(filed)
  fund.reopen()
  expect summary_on(fund, 122) == filed and filed.cleared.is_empty()
}

test "a move isn't work that reopening would drop" {
  var fund = lacking_t1(34)
  accept_all(edit fund, "A")
  move(edit fund, "T1", 36)
  fund.close(summary_on(fund, 31))
  move(edit fund, "T1", each(34, 38))
  expect not fund.has_new_work()
}

test "a move that leaves an explanation expired isn't new work, though accepting it again is" {
  var fund = lacking_t1(34)
  accept_all(edit fund, "A")
  fund.close(summary_on(fund, 31))
  move(edit fund, "T1", 65, today: 35)
  expect not fund.has_new_work()
  load_both(edit fund, 61, [line("A", 1_100, 10)], [line("A", 1_000, 10)])
  accept_all(edit fund, "A")
  expect fund.has_new_work()
}
