// Short ways to write the rules' data. Days count from the start of March 2026.
import time { Date }
import ./activity { Activity, Event, Movement, NewDates, Trade }
import ./figures { Price, Quantity, Quote, Ratio, Term, worth }
import ./matches { Matches, Pair }
import ./statement { Line, Party, Statement }

pub fn day(number: Int) -> Date {
  Date { year: 2026, month: 2, day: 28 }.plus_days(number) else panic("that's not a day")
}

pub fn pounds(price: Price) -> Quote { Quote { currency: "GBP", price, rate: 1 } }

pub fn line(code: Str, quantity: Quantity, price: Price) -> Line {
  quote = pounds(price)
  Line { code, name: "{code} plc", quantity, quote, value: worth(quantity, quote) }
}

pub fn listed(on: Int, lines: [Line]) -> Statement {
  Statement { source: "a test", date: day(on), lines }
}

pub fn trade(reference: Str, code: Str, quantity: Quantity, dealt: Int, settles: Int) -> Movement {
  :trade(Trade { reference, code, quantity, dealt: day(dealt), settles: day(settles) })
}

pub fn split(code: Str, gets: Term, gives: Term, on: Int) -> Movement {
  merger(code, code, gets, gives, on)
}

pub fn merger(code: Str, new_code: Str, gets: Term, gives: Term, on: Int) -> Movement {
  :event(Event { code, new_code, ratio: Ratio { gets, gives }, date: day(on) })
}

pub fn recorded(movements: [Movement]) -> Activity {
  Activity.from_stand_in(movements) else panic("one of these is a repeat")
}

pub fn new_dates(days: [(Str, Int)]) -> NewDates {
  Map.of(days, ((reference, number)) => (Text(reference), day(number)))
}

pub fn matched(pairs: [Pair]) -> Matches {
  var matches = Matches()
  for (a, b) in pairs { matches.join(a, b) }
  matches
}

pub type Few = Int where 0 <= it <= 2
pub type Dozen = Int where 1 <= it <= 12

// A trade or an event in companies "0", "1" and "2", on one of twelve turns. A trade that `takes`
// one turn settles on its own day. It may take many, and go through several events meanwhile.
pub type Happening =
  | deal(company: Few, shares: i8, on: Dozen, takes: Dozen)
  | exchange(from: Few, to: Few, gets: Few, on: Dozen)

pub fn activity_of(happenings: [Happening], days_a_turn: Int = 1) -> Activity {
  var activity = Activity()
  for number, happening in happenings {
    _ = activity.record(match happening {
      :deal(_, 0, _, _) => continue
      :deal(company, shares, on, takes) => {
        (dealt, settles) = (days_a_turn * on, days_a_turn * (on + takes - 1))
        trade("T{number}", "{company}", Quantity(shares), dealt, settles)
      }
      :exchange(from, to, gets, on) => merger("{from}", "{to}", gets + 1, 1, days_a_turn * on)
    })
  }

  activity
}

// This goes through the calendar, and keeps each unsettled trade beside the settled shares. It
// returns the party's shares in companies "0", "1" and "2".
pub fn live_through(activity: Activity, last_day: Int, party: Party) -> List<Quantity> {
  var lots: List<(Text, Quantity, Date)> = [("0", 100, day(0)), ("1", 100, day(0))]
  for today in 1..=last_day {
    for splits_now in [true, false] {
      for movement in activity.movements {
        :event(event) = movement else continue
        if event.date != day(today) or (event.code == event.new_code) != splits_now { continue }
        for edit lot in lots {
          if lot.0 == event.code { lot = (event.new_code, lot.1 * event.ratio.gets, lot.2) }
        }
      }
    }

    for deal in activity.trades() {
      if deal.dealt == day(today) { lots.push((deal.code, deal.quantity, deal.settles)) }
    }
  }

  lots.retain(lot => party == :manager or lot.2 <= day(last_day))
  ["0", "1", "2"].map(code => lots.filter(lot => lot.0 == code).sum(lot => lot.1))
}
