// A list of investments, as the manager or the custodian sent it.
import time { Date }
import ./figures { Money, Quantity, Quote, max_money, max_quantity }

pub table Party | label: Str {
  manager       | "Manager"
  custodian     | "Custodian"
}

// `value` is what the list says that the holding is worth. Rounding or accrued interest can make
// that differ from quantity × price × rate.
pub data Line { code: Text, name: Text, quantity: Quantity, quote: Quote, value: Money }
  where -max_quantity <= quantity <= max_quantity and -max_money <= value <= max_money

// `source` says where the list came from, such as a file's name.
pub data Statement { source: Text, date: Date, lines: List<Line> }

pub fn Statement.total(self) -> Money { @lines.sum(line => line.value) }
