// A list of investments, as the manager or the custodian sent it.
import time { Date }
import ./figures { Money, Quantity, Quote, max_money, max_quantity }
import ./matches { Matches }

pub table Party | label: Str {
  manager       | "Manager"
  custodian     | "Custodian"
}

// `value` is what the list says that the holding is worth. Rounding or accrued interest can make
// that differ from quantity × price × rate.
pub data Line { code: Text, name: Text, quantity: Quantity, quote: Quote, value: Money }
  where -max_quantity <= quantity <= max_quantity and -max_money <= value <= max_money

// `source` says where the list came from, such as a file's name.
pub data Statement { source: Text, date: Date, lines: List<Line> }

pub fn Statement.total(self) -> Money { @lines.sum(line => line.value) }

// The statement as it would be if it had used one code for each security.
pub fn Statement.under(self, matches: Matches) -> Statement {
  claim result.date == @date
  claim result.lines == @lines.map(line => Line { ..line, code: matches.head(line.code) })
  claim result.lines.sum(line => line.value) == @lines.sum(line => line.value)

  lines = @lines.map(line => Line { ..line, code: matches.head(line.code) })
  Statement { source: @source, date: @date, lines }
}

pub type Held = Quantity where -max_quantity <= it <= max_quantity

// A statement with only each line's code and quantity, which takes little room to save.
pub data Counts { date: Date, lines: List<(Text, Held)> }

pub fn Statement.counts(self) -> Counts {
  Counts { date: @date, lines: @lines.map(line => (line.code, Held(line.quantity))) }
}

pub fn Counts.under(self, matches: Matches) -> Counts {
  Counts { date: @date, lines: @lines.map(((code, held)) => (Text(matches.head(code)), held)) }
}

// Its shares are priced at nothing.
pub fn Counts.statement(self) -> Statement {
  quote = Quote { currency: "", price: 0, rate: 1 }
  lines = @lines.map(((code, quantity)) => Line { code, name: "", quantity, quote, value: 0 })
  Statement { source: "", date: @date, lines }
}
