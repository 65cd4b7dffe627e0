// Reads trades and company events, from a sheet or from a form.
import ../rules/activity { Event, Movement, Trade }
import ../rules/figures { Money, Quantity, Ratio, Term, max_money, max_quantity }
import ./entry { Entry, missing, unreadable }
import ./reading { Problem, Reading }
import ./sheet { Shape, Sheet }

pub type Sort = trades | events

pub fn Sort.shape(self) -> Shape {
  match self {
    :trades => Shape {
      fields: [:reference, :code, :side, :quantity, :amount, :dealt, :settles],
      shares: :quantity,
      min_cells: 5,
      min_numbers: 1,
      min_dates: 2,
    }
    :events => Shape {
      fields: [:event, :code, :date, :gets, :gives, :new_code],
      shares: :gets,
      min_cells: 3,
      min_numbers: 2,
    }
  }
}

pub fn read_movements(sheet: Sheet, sort: Sort) -> Reading<Movement> {
  var reading = Reading<Movement> { notes: sheet.notes }
  for row in sheet.rows {
    reading.items.push(read_movement(sheet.entry(row), sort)) catch problem {
      reading.refuse(row, problem)
    }
  }

  reading
}

pub fn read_movement(entry: Entry, sort: Sort) -> Movement {
  if sort == :trades { :trade(read_trade(entry)) } else { :event(read_event(entry)) }
}

fn read_trade(entry: Entry) -> Trade {
  reference = entry.word(:reference)
  if reference.is_empty() { fail missing(:reference) }
  code = entry.required_code(:code)
  quantity = signed_quantity(entry)
  amount = (entry.number<Money>(:amount) else 0).abs()
  (dealt, settles) = (entry.date(:dealt), entry.date(:settles))
  if quantity == 0 { fail Problem { message: "The quantity can't be 0." } }
  if quantity.abs() > max_quantity or amount > max_money {
    fail Problem { message: "Its figures are too large." }
  }

  if settles < dealt {
    fail Problem { message: "A trade can't settle before it's dealt." }
  }

  Trade { reference, code, quantity, amount, dealt, settles }
}

// If nothing says whether it's a purchase or a sale, the quantity's sign does.
fn signed_quantity(entry: Entry) -> Quantity {
  quantity = entry.number<Quantity>(:quantity) else fail missing(:quantity)
  match entry.word(:side) {
    "" => quantity
    "SELL" | "SALE" | "SOLD" | "S" => -quantity.abs()
    "BUY" | "PURCHASE" | "BOUGHT" | "B" | "P" => {
      if quantity < 0 {
        fail Problem { message: "A purchase can't have a negative quantity." }
      }

      quantity
    }
    else => fail unreadable(:side, entry.text(:side), "Buy or Sell")
  }
}

fn read_event(entry: Entry) -> Event {
  code = entry.required_code(:code)
  new_code = if entry.code(:new_code).is_empty() { code } else { entry.code(:new_code) }
  event = Event { code, new_code, ratio: read_ratio(entry), date: entry.date(:date) }
  says_split = match entry.word(:event) {
    "" => event.is_split()
    "SPLIT" | "STOCKSPLIT" | "SHARESPLIT" | "REVERSESPLIT" | "CONSOLIDATION" => true
    "MERGER" | "TAKEOVER" | "EXCHANGE" | "RENAME" => false
    else => fail unreadable(:event, entry.text(:event), "Split or Merger")
  }

  if says_split and not event.is_split() {
    fail Problem { message: "A split keeps its code. If the code changes, enter it as a merger." }
  }

  if event.is_split() and not says_split {
    fail Problem { message: "A merger needs the code of the new shares." }
  }

  if event.is_split() and event.ratio.gets == event.ratio.gives {
    fail Problem { message: "A split of one for one changes nothing." }
  }

  event
}

type Shares = Decimal(6)

// Terms such as 0.75 for 1 are kept in whole numbers, as 3 for 4.
fn read_ratio(entry: Entry) -> Ratio {
  gets = (entry.number<Shares>(:gets) else fail missing(:gets)).units
  gives = (entry.number<Shares>(:gives) else fail missing(:gives)).units
  if gets <= 0 or gives <= 0 {
    fail Problem { message: "Both numbers of shares have to be more than 0." }
  }

  divisor = greatest_common_divisor(gets, gives)
  (some(new_shares), some(old_shares)) = (Term.of(gets / divisor), Term.of(gives / divisor))
    else fail Problem { message: "Those terms have too many digits." }
  Ratio { gets: new_shares, gives: old_shares }
}

fn greatest_common_divisor(a: Int, b: Int) -> Int {
  if b == 0 { a } else { greatest_common_divisor(b, a % b) }
}
