// Short ways to write the rules' data. Days count from the start of March 2026.
import time { Date }
import ./activity { Activity, Event, Movement, Trade }
import ./figures { Price, Quantity, Quote, Ratio, Term, worth }
import ./statement { Line, Statement }

pub fn day(number: Int) -> Date {
  Date { year: 2026, month: 2, day: 28 }.plus_days(number) else panic("that's not a day")
}

pub fn pounds(price: Price) -> Quote { Quote { currency: "GBP", price, rate: 1 } }

pub fn line(code: Str, quantity: Quantity, price: Price) -> Line {
  quote = pounds(price)
  Line { code, name: "{code} plc", quantity, quote, value: worth(quantity, quote) }
}

pub fn listed(on: Int, lines: [Line]) -> Statement {
  Statement { source: "a test", date: day(on), lines }
}

pub fn trade(reference: Str, code: Str, quantity: Quantity, dealt: Int, settles: Int) -> Movement {
  :trade(Trade { reference, code, quantity, dealt: day(dealt), settles: day(settles) })
}

pub fn split(code: Str, gets: Term, gives: Term, on: Int) -> Movement {
  merger(code, code, gets, gives, on)
}

pub fn merger(code: Str, new_code: Str, gets: Term, gives: Term, on: Int) -> Movement {
  :event(Event { code, new_code, ratio: Ratio { gets, gives }, date: day(on) })
}

pub fn recorded(movements: [Movement]) -> Activity {
  Activity.from_stand_in(movements) else panic("one of these is a repeat")
}
