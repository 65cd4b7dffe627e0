// Drawn histories, whose lists come from a model that goes through the calendar a day at a time.
import json
import time
import ../activity { Activity, Event }
import ../figures { Price, Quantity }
import ../fund { Fund }
import ../gap { Part }
import ../helpers { Few, Happening, activity_of, day, line, listed, live_through, recorded, trade }
import ../statement { Party }
import ./fixtures { compared, new_fund, summary_on }

// One party's list is up to two weeks older than the other's, which may have 1.5 shares too many.
data Period { extra_months: Few, earlier: Party, weeks_earlier: Few, is_wrong: Bool }

fn load_period(edit fund: Fund, history: Activity, period: Period, last_day: Int) {
  for party in Party.all {
    on = if party == period.earlier { last_day - 7 * period.weeks_earlier } else { last_day }
    var shares = live_through(history, on, party)
    if period.is_wrong and party != period.earlier { shares[0] += 1.5 }
    fund.load(party, listed(on, [0, 1, 2].map(company => line("{company}", shares[company], 0))))
  }
}

fn accept_slow_trades(edit fund: Fund, today: Int) {
  for holding in compared(fund).holdings {
    for part in holding.parts {
      if part.cause is :unsettled(deal)
          and day(today) <= deal.settles
          and time.days_between(deal.dealt, deal.settles) > 30 {
        fund.month.review.accept(holding, part, "Agreed with the broker.", 0, day(today))
      }
    }
  }
}

// The shares that a period's wrong list has too many of, once they've been through these events.
fn surplus(period: Period?, party: Party, code: Str, events: [Event]) -> Quantity {
  if period?.is_wrong != true or period?.earlier == party { return 0 }
  var held: (Text, Quantity) = ("0", 1.5)
  for event in events {
    if event.code == held.0 { held = (event.new_code, held.1 * event.ratio.gets) }
  }

  if held.0 == code { held.1 } else { 0 }
}

test "month after month, the only thing that's left open is what a list really has wrong" (
  happenings: [Happening; 6],
  periods: [Period; 4],
) {
  history = activity_of(happenings, days_a_turn: 14)
  var fund = new_fund(history.movements), today = 0
  var last: Period? = none
  for period in periods {
    began = today
    today += 28 * (1 + period.extra_months)
    load_period(edit fund, history, period, today)
    fund.accept_routine(day(today))
    accept_slow_trades(edit fund, today)
    filed = summary_on(fund, today)
    left_open = filed.open().map(finding => {
      open = finding.verdicts.filter(verdict => not verdict.is_explained())
      (finding.code, open.map(verdict => verdict.part))
    })

    wrong: Quantity = if period.earlier == :custodian { 1.5 } else { -1.5 }
    missing = Part { cause: :missing, quantity: wrong, amount: 0 }
    expect left_open == if period.is_wrong { [("0", [missing])] } else { [] }
    was_wrong = last?.is_wrong == true
    expect filed.cleared.size == if was_wrong and not period.is_wrong { 1 } else { 0 }
    since = history.events().filter(event => day(began) < event.date <= day(today))
    for party in Party.all {
      for code in ["0", "1", "2"] {
        beyond = surplus(period, party, code, []) - surplus(last, party, code, since)
        said = filed.drifts.filter(drift => drift.party == party and drift.code == code)
        expect said.map(it => it.quantity) == if was_wrong and beyond != 0 { [beyond] } else { [] }
      }
    }

    last = period

    fund.close(filed)
    var reopened = copy fund
    reopened.reopen()
    expect summary_on(reopened, today) == filed
  }
}

// A list that has booked a split has the new price.
fn price_on(on: Int, code: Str, history: Activity) -> Price {
  var price = 6.pow(6)
  for event in history.events() {
    if event.is_split() and event.code == code and event.date <= day(on) {
      price /= event.ratio.gets
    }
  }

  Price(price)
}

// Trades are in round lots, so that one, two or a split often fit the missing shares exactly.
test "shares that stay missing are called so month after month, whatever else both lists book" (
  drawn: [Happening; 6],
  periods: [Period; 4],
  lots: Few,
) {
  happenings = drawn.map(it => match it {
    :deal(company, shares, on, takes) => Happening.deal(company, 50 * (shares % 3), on, takes)
    else => it
  })

  history = activity_of(happenings, days_a_turn: 14)
  lost = trade("Unrecorded", "0", [Quantity(-50), -100, 100][lots], 1, 1)
  true_of_custodian = recorded(history.movements + [lost])
  var fund = new_fund(history.movements), today = 7
  for month, period in periods {
    for party in Party.all {
      on = if month > 0 and party == period.earlier {
        today - 7 * period.weeks_earlier
      } else {
        today
      }

      shares = live_through(if party == :manager { history } else { true_of_custodian }, on, party)
      lines = [0, 1, 2].map(at => line("{at}", shares[at], price_on(on, "{at}", history)))
      fund.load(party, listed(on, lines))
    }

    filed = summary_on(fund, today)
    (owed, held) =
      (live_through(history, today, :custodian), live_through(true_of_custodian, today, :custodian))
    for company in 0..3 {
      verdicts = filed.findings.filter(it => it.code == "{company}").flat_map(it => it.verdicts)
      missing = verdicts.filter(it => it.part.cause == :missing).sum(it => it.part.quantity)
      expect missing == owed[company] - held[company]
    }

    fund.close(filed)
    fund.remove_month(copy fund.closed[0].date)
    fund = json.decode<Fund>(json.encode(fund))
    today += 28 * (1 + period.extra_months)
  }
}
