import ../helpers { Dozen, day, line, listed, new_dates, trade }
import ./fixtures {
  accept_all, compared, fund_with, lacking_t1, load_both, march, move, summary_on, trade_standings,
}

fn trade_notes(fund: Fund) -> List<Text> {
  summary_on(fund, 0).verdicts_of(:trades).map(verdict => verdict.note)
}

test "an acceptance goes with its trade, and expires by the new date" {
  var fund = lacking_t1(34)
  accept_all(edit fund, "A")
  to = each(32, 37, 90)
  move(edit fund, "T1", to)
  expect trade_standings(fund, to) == ["explained"] and trade_notes(fund) == ["Agreed."]
  expect trade_standings(fund, to + 1) == ["reopened"]
}

test "a move accepts nothing, and leaves other acceptances as they were" {
  var fund = march()
  accept_all(edit fund, "B")
  _ = fund.activity.record(trade("T2", "C", 5, 31, 33))
  before = copy fund.month.review
  move(edit fund, "T2", 35)
  expect fund.month.review == before and trade_standings(fund, 31) == ["explained", "open"]
}

test "a confirmation goes with its trade, but expires if that's put off past the review date" {
  (to, on_the_day, after) = each(
    (28, "confirmed", "confirmed"),
    (31, "confirmed", "confirmed"),
    (32, "explained", "reopened"),
  )
  var fund = lacking_t1(29)
  accept_all(edit fund, "A")

  // The review date is March 31, whether that's today, her choice or the lists' date.
  (chosen, today) = each((none, 31), (some(day(31)), 90), (none, 2))
  fund.month.review_date = chosen
  move(edit fund, "T1", to, today: today)
  fund.month.review_date = none
  expect trade_standings(fund, to) == [on_the_day] and trade_standings(fund, 33) == [after]
  expect trade_notes(fund) == ["Agreed."]
}

test "a trade that's moved after closing is still accepted, next month or if this is reopened" {
  var fund = lacking_t1(34)
  accept_all(edit fund, "A")
  filed = summary_on(fund, 31)
  fund.close(filed)
  move(edit fund, "T1", 65)
  expect fund.closed == [filed]
  if each(false, true) {
    fund.reopen()
  } else {
    load_both(edit fund, 61, [line("A", 1_100, 11)], [line("A", 1_000, 11)])
  }

  expect trade_standings(fund, 65) == ["explained"] and trade_notes(fund) == ["Agreed."]
}

test "an expiry outlasts an earlier review date, here or in the month before" {
  var fund = lacking_t1(34)
  accept_all(edit fund, "A")
  fund.month.review_date = day(31)
  fund.close(summary_on(fund, 31))
  to = each(32, 34, 37)
  move(edit fund, "T1", to, today: 35)
  fund.reopen()

  // To keep its date isn't to move it.
  expect trade_standings(fund, 35) == if to == 34 { ["explained"] } else { ["reopened"] }
}

// Closes April and May with the custodian still 100 short, and loads June.
fn short_until_june(edit fund: Fund, removes_march: Bool) {
  for on in [61, 92, 122] {
    fund.close(summary_on(fund, 0))
    load_both(edit fund, on, [line("A", 1_100, 10)], [line("A", 1_000, 10)])
  }

  if removes_march { fund.remove_month(day(31)) }
}

test "a month that lacked a trade never shows it as booked, wherever it's moved to" {
  var fund = lacking_t1(each(29, 34))
  accept_all(edit fund, "A")
  short_until_june(edit fund, each(false, true))
  move(edit fund, "T1", each(28, 31, 40, 100))
  expect trade_standings(fund, 122) == ["reopened"] and trade_notes(fund) == ["Agreed."]
}

test "a month that had a trade still shows it as booked, whether it's moved before or after" {
  var fund = lacking_t1(34)
  fund.load(:custodian, listed(31, [line("A", 1_100, 10)]))
  move(edit fund, "T1", 30)
  short_until_june(edit fund, each(false, true))
  move(edit fund, "T1", each(30, 28, 31))
  expect summary_on(fund, 122).verdicts().map(verdict => verdict.part.cause) == [:missing]
}

test "a trade can't be moved past the first month that showed it as booked, even a removed one" {
  var fund = lacking_t1(29)
  fund.load(:custodian, listed(30, [line("A", 1_100, 10)]))
  short_until_june(edit fund, each(false, true))
  _ = fund.activity.record(trade("T1", "B", 100, 27, 29))
  before = copy fund
  (closed_on, listed_on) = (day(31), day(30))
  booked = AlreadyBooked { trade: fund.activity.trades()[0], closed_on, listed_on }
  to = each(31, 45, 130)
  expect fund.already_booked(new_dates([("T1", to)])) == [booked]
  expect move(edit fund, "T1", to) fails AlreadyBooked { .. }
  expect fund == before
  move(edit fund, "T1", 30)
}

test "trades that were unsettled last month are still found together once one is moved" {
  trades = [trade("T1", "A", 60, 27, 34), trade("T2", "A", 40, 27, 34)]
  var fund = fund_with([line("A", 1_100, 10)], [line("A", 1_000, 10)], trades)
  fund.accept_routine(day(31))
  fund.close(summary_on(fund, 31))
  load_both(edit fund, 61, [line("A", 1_100, 10)], [line("A", 1_000, 10)])
  move(edit fund, "T1", 37)
  expect trade_standings(fund, 61) == ["reopened", "reopened"]
}

type Chore = wait(days: Dozen) | put_off(days: Dozen) | accept | close | reopen | reload

// T1 never arrives, and the review date follows the calendar.
test "whatever is moved, closed or reopened, only accepting a trade again ends its expiry" (
  chores: [Chore; 10],
) {
  var fund = lacking_t1(34), today = 31, due = 34, has_expired = false
  accept_all(edit fund, "A")
  for chore in chores {
    // If no statement has been loaded since closing, it's judged as if one had.
    var loaded = copy fund
    if fund.month.manager is none {
      today += 1
      load_both(edit loaded, today, [line("A", 1_100, 10)], [line("A", 1_000, 10)])
    }

    has_expired = has_expired or due < today
    expect trade_standings(loaded, today) == [if has_expired { "reopened" } else { "explained" }]
    match chore {
      :wait(days) => today += days
      :put_off(days) => {
        due = max(due, today) + days
        move(edit fund, "T1", due, today: today)
      }
      :accept => if today <= due {
        fund = loaded
        holding = compared(fund).holdings[0]
        fund.month.review.accept(holding, holding.parts[0], "Agreed.", 0, day(today))
        has_expired = false
      }
      :close => {
        fund = loaded
        fund.close(summary_on(fund, today))
      }
      :reopen => fund.reopen()
      :reload => fund = json.decode<Fund>(json.encode(fund))
    }
  }
}
