// Reads a statement's lines from a sheet.
import time { Date }
import ../rules/figures {
  Money, Price, Quantity, Quote, Rate, TooLarge, max_money, max_quantity, worth,
}
import ../rules/statement { Line }
import ./cells
import ./columns { Field }
import ./entry { Entry, missing }
import ./reading { Problem, Reading, left_out, line_numbers }
import ./rows { filled }
import ./sheet { Shape, Sheet }

pub const shape = Shape {
  fields: [:code, :name, :quantity, :price, :currency, :rate, :value, :date],
  shares: :quantity,
  min_cells: 3,
  min_numbers: 2,
}

// A stated value may be this far from quantity × price × rate without comment, which leaves room
// for a bond's accrued interest.
const max_percent_off = 10

// Statements don't say how their prices and rates are quoted, but their values give it away.
table Convention | is_per_hundred: Bool | is_inverted: Bool | remark: Str {
  plain          | false                | false             | ""
  per_hundred    | true                 | false             | "The price is read as in pence or per 100, to fit the value"
  inverted       | false                | true              | "The exchange rate is read the other way up, to fit the value"
  both           | true                 | true              | "The price is read as per 100 and the rate the other way up, to fit the value"
  unknown        | false                | false             | "The value is far from quantity × price × rate"
}

// `currency` is the fund's.
pub fn read_lines(sheet: Sheet, currency: Str) -> Reading<Line> {
  for field in [Field.code, :quantity] {
    if not sheet.layout.columns.has(field) {
      return Reading { problems: ["Choose the column for “{field.label}”."] }
    }
  }

  var reading = Reading<Line> {}, remarks = Map<Text, List<Int>>(), captions = List<Int>()
  for row in sheet.rows {
    {
      entry = sheet.entry(row)
      if is_caption(entry, filled(row)) or is_total(entry, reading.items) {
        captions.push(row.line)
        continue
      }

      (line, convention) = read_line(entry, currency)
      reading.items.push(line)
      if convention != :plain { remarks.get_or_insert(convention.remark, []).push(row.line) }
    } catch e {
      match e {
        Problem(problem) => reading.refuse(row, problem)
        TooLarge(_) => reading.refuse(row, Problem { message: "Its figures are too large." })
      }
    }
  }

  reading.notes = sheet.notes
    + left_out("a heading or a total", captions)
    + remarks.map((remark, lines) => "{remark}: {first_few(lines)}.")
  reading
}

// These lines are loaded, so a long list of them can be cut short.
fn first_few(lines: [Int]) -> Text {
  if lines.size <= 6 { return line_numbers(lines) }
  "{line_numbers(lines[..5])} and {lines.size - 5} more"
}

fn is_caption(entry: Entry, filled_cells: Int) -> Bool {
  entry.text(:quantity).is_empty() and (entry.code(:code).is_empty() or filled_cells == 1)
}

// A company may be called Total too, so a quantity has to be the sum of the lines just above.
fn is_total(entry: Entry, above: [Line]) -> Bool {
  if not entry.code(:code).contains("TOTAL") { return false }
  quantity = entry.number<Quantity>(:quantity) else return true
  if not entry.text(:price).is_empty() { return false }
  var sum: i128 = 0
  for _, line in reverse above {
    sum += line.quantity.units
    if sum == quantity.units { return true }
  }

  false
}

fn read_line(entry: Entry, currency: Str) -> (Line, Convention) {
  code = entry.required_code(:code)
  quantity = entry.number<Quantity>(:quantity) else fail missing(:quantity)
  stated = entry.number<Money>(:value)
  if quantity.abs() > max_quantity or (stated else 0).abs() > max_money { fail TooLarge {} }
  written = written_quote(entry, quantity, stated, currency)
  convention = if stated is some(value) { likeliest(written, quantity, value) } else { :plain }
  quote = convention.applied_to(written) else written
  (
    Line {
      code,
      name: entry.text(:name),
      quantity,
      quote,
      value: stated else worth(quantity, quote),
    },
    convention,
  )
}

// A price or a rate that isn't given is worked out from the value.
fn written_quote(entry: Entry, quantity: Quantity, value: Money?, fund_currency: Str) -> Quote {
  given = entry.number<Price>(:price) else {
    total = value else fail Problem { message: "It needs a price or a value." }
    return Quote {
      currency: fund_currency,
      price: Price.units(share(total, quantity, 10_000_000_000)),
      rate: 1,
    }
  }

  if given < 0 { fail Problem { message: "The price can't be negative." } }
  is_in_pence = entry.text(:currency) == "GBp" or entry.word(:currency) == "GBX"
  price = if is_in_pence { given.div(100, :half_up) } else { given }
  currency: Text = if is_in_pence { "GBP" } else { entry.word(:currency) }
  rate = entry.number<Rate>(:rate)
  if currency == fund_currency or (currency.is_empty() and (rate else 1) == 1) {
    return Quote { currency: fund_currency, price, rate: 1 }
  }

  if currency.is_empty() {
    fail Problem { message: "It has an exchange rate, but no currency." }
  }

  Quote {
    currency,
    price,
    rate: foreign_rate(rate, quantity.mul(price, :half_up) else fail TooLarge {}, value),
  }
}

fn foreign_rate(given: Rate?, in_own_currency: Quantity, value: Money?) -> Rate {
  if given is some(rate) {
    if rate <= 0 {
      fail Problem { message: "The exchange rate has to be more than 0." }
    }

    return rate
  }

  total = value else fail Problem {
    message: "It's in another currency, so it needs an exchange rate or a value.",
  }

  Rate.units(share(total, in_own_currency, 1_000_000_000_000))
}

// Divides an amount by a quantity, and scales the answer to the places of a price or a rate.
fn share(amount: Money, among: Quantity, scale: Int) -> Int {
  if among == 0 { return 0 }
  amount.abs().units.mul_div(scale, among.abs().units, :half_up) else fail TooLarge {}
}

fn Convention.applied_to(self, quote: Quote) -> Quote? {
  price = if @is_per_hundred { quote.price.div(100, :half_up) } else { quote.price }
  rate = if @is_inverted {
    try Rate(1).mul_div_decimal(Rate(1), quote.rate, :half_up)
  } else {
    quote.rate
  }

  Quote { ..quote, price, rate }
}

fn likeliest(quote: Quote, quantity: Quantity, value: Money) -> Convention {
  // This has how far off each convention is, for those that come near enough.
  var fits = Map<Convention, Money>()
  for convention in [Convention.plain, :per_hundred, :inverted, :both] {
    expected = worth(quantity, convention.applied_to(quote) else continue) catch _ { continue }
    off = (expected - value).abs()
    if off <= value.abs().div(100 / max_percent_off, :up) { fits[convention] = off }
  }

  best = fits.keys().min_by(convention => fits[convention]) else return :unknown

  // Turning over a rate that's near 1 changes the value no more than interest does, so then it
  // has to give the value but for rounding.
  upright: Convention = if best.is_per_hundred { :per_hundred } else { :plain }
  is_exact = fits[best] <= value.abs().div(10_000, :up)
  if fits.has(upright) and not is_exact { upright } else { best }
}

// Returns the date that a sheet gives for itself, in a column or in its title. If it gives
// several, she has to choose.
pub fn stated_date(sheet: Sheet) -> Date? {
  if sheet.layout.columns.get(:date) is some(column) {
    dates = sheet.rows.filter_map(row => cells.date(try row.cells.get(column)))
    if only_one(dates) is some(date) { return date }
  }

  only_one(sheet.titles.filter_map(title => cells.date_in(title)))
}

fn only_one(dates: [Date]) -> Date? {
  first = try dates.first()
  if dates.all(date => date == first) { first } else { none }
}
