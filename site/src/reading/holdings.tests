const headings = "Code,Quantity,Price,Currency,Rate,Value\n"

fn read_rows(rows: Str) -> Reading<Line> {
  read_lines(Sheet("{headings}{rows}", shape, "GBP"), "GBP")
}

fn quote_of(row: Str) -> Quote { read_rows(row).items[0].quote }

test "a value that isn't given is worked out, and one that is given is kept" {
  expect read_rows("a,100,2.5,USD,0.8,\nB,10,3,,,30.02").items.map(line => (line.code, line.value))
    == [("A", 200), ("B", 30.02)]
}

test "a price or a rate that isn't given is worked out" {
  expect quote_of("A,40,,USD,,130") == Quote { currency: "GBP", price: 3.25, rate: 1 }
  expect quote_of("A,100,2.5,USD,,200") == Quote { currency: "USD", price: 2.5, rate: 0.8 }
}

test "prices in pence or per 100, and rates that are upside down, are put right" {
  expect quote_of("A,100,250,GBX,,") == Quote { currency: "GBP", price: 2.5, rate: 1 }
  expect quote_of("A,1000,99.5,GBP,,1010").price == 0.995
  expect quote_of("A,100,2.5,USD,1.25,200").rate == 0.8
  expect read_rows("A,100,2.5,USD,1.25,200\nB,1,1,,,2\nC,1,1,,,3").notes == [
    "The exchange rate is read the other way up, to fit the value: line 2.",
    "The value is far from quantity × price × rate: lines 3, 4.",
  ]
}

test "a bond's interest isn't taken for a rate that's upside down" {
  expect quote_of("A,1000000,99.5,CHF,0.98,1004353")
    == Quote { currency: "CHF", price: 0.995, rate: 0.98 }
}

type Hundredths = Int where 80 <= it <= 125
type Interest = Int where 0 <= it <= 8

test "a rate is kept beside any interest, and is turned over if that gives the value" (
  hundredths: Hundredths,
  percent: Interest,
  is_per_hundred: Bool,
) {
  price = if is_per_hundred { "99.5" } else { "0.995" }
  rate = Rate.units(hundredths * 100_000_000)
  with_interest = Money.units(9_950 * hundredths * (100 + percent))
  turned_over = Money.units(9_950_000_000 / hundredths)

  // No reader could tell these two apart.
  if (with_interest - turned_over).abs() < 110 { return }
  expect quote_of("A,1000000,{price},CHF,{rate},{with_interest}").rate == rate
  expect quote_of("A,1000000,{price},CHF,{rate},{turned_over}").rate
    == Rate(1).mul_div_decimal(Rate(1), rate, :half_up)
}

test "headings and totals are left out, and it says so" {
  reading = read_rows("UK shares\nA,1,1,,,\nTotal,,,,,1")
  expect reading.items.size == 1 and reading.problems.is_empty()
  expect reading.notes == ["Left out as a heading or a total: lines 2, 4."]
}

test "however many headings are left out, each line is named" {
  expect read_rows("Shares\n".repeat(7)).notes
    == ["Left out as a heading or a total: lines 2, 3, 4, 5, 6, 7, 8."]
}

test "a total is left out even if it adds up the quantities too" {
  reading = read_rows("A,10,5,,,50\nB,20,5,,,100\nTotal,30,,,,150")
  expect reading.items.map(line => line.code) == ["A", "B"]
  expect reading.notes == ["Left out as a heading or a total: line 4."]
}

fn total_row(label: Str, shares: Int, adds_quantities: Bool) -> Text {
  if adds_quantities { "{label},{shares},,,,{5 * shares}" } else { "{label},,,,,{5 * shares}" }
}

test "totals and subtotals add no holdings, and a holding isn't lost for being called Total" (
  sections: [[u8; 2]; 2],
  adds_quantities: Bool,
) {
  var plain = "TOTALENERGIES,7,,,,35\n", totalled = "TOTALENERGIES,7,,,,35\n", held = 7
  for shares in sections {
    rows = "A,{shares[0]},5\nB,{shares[1]},5\n"
    plain += rows
    totalled += "{rows}{total_row("Sub-total", Int(shares[0]) + shares[1], adds_quantities)}\n"
    held += Int(shares[0]) + shares[1]
  }

  reading = read_rows("{totalled}{total_row("Grand total", held, adds_quantities)}")
  expect reading.problems.is_empty() and reading.items.size == 5
  expect reading.items == read_rows(plain).items
}

test "each row that can't be read is named" {
  expect read_rows(
    "A,ten,1\n,5,1\nB,,1\nC,5\nD,5,1,USD\nE,5,-1\nF,900000000000,5\nG,5,1,,0.8"
  ).problems
    == [
      "Line 2: “Quantity” is ten, which isn't a number.",
      "Line 3: “Code” is empty.",
      "Line 4: “Quantity” is empty.",
      "Line 5: It needs a price or a value.",
      "Line 6: It's in another currency, so it needs an exchange rate or a value.",
      "Line 7: The price can't be negative.",
      "Line 8: Its figures are too large.",
      "Line 9: It has an exchange rate, but no currency.",
    ]
}

test "any figures give a line or a problem" (
  quantity: Quantity,
  price: Price,
  rate: Rate,
  value: Money,
) {
  for row in [
    "A,{quantity},{price},USD,{rate},{value}",
    "A,{quantity},{price},USD,,{value}",
    "A,{quantity},,,,{value}",
  ] {
    reading = read_rows(row)
    expect reading.items.size + reading.problems.size == 1
  }
}

// A number as one country or another would write it.
data Written { whole: u16, fraction: u8, places: Places, is_grouped: Bool }
type Places = Int where 0 <= it <= 3

fn Written.text(self, has_decimal_comma: Bool) -> Text {
  (thousands, mark) = if has_decimal_comma { (".", ",") } else { (",", ".") }
  whole = Int(@whole).with_commas().replace(",", if @is_grouped { thousands } else { "" })
  if @places == 0 { return whole }
  "{whole}{mark}{Int(@fraction).zero_pad(3).first_bytes(@places)}"
}

fn Written.thousandths(self) -> Int {
  step = 10.pow(3 - @places)
  1_000 * Int(@whole) + Int(@fraction) / step * step
}

test "a file with semicolons is never misread, and is held back only if it could be" (
  quantity: Written,
  price: Written,
  has_decimal_comma: Bool,
) {
  texts = [quantity, price].map(number => number.text(has_decimal_comma))
  sheet = Sheet("Code;Quantity;Price\n1.5;{texts[0]};{texts[1]}", shape, "GBP")
  reading = read_lines(sheet, "GBP")
  others = texts.filter_map(text => cells.number<Quantity>(text, not has_decimal_comma))
  meant = [quantity, price].map(number => Quantity.units(10 * number.thousandths()))
  is_doubtful = others.size == 2 and others != meant
  expect reading.problems.is_empty() == not is_doubtful
  for line in reading.items {
    expect line.quantity == meant[0] and line.quote.price.units == 10_000 * meant[1].units
  }
}

test "a statement's date comes from its title or a column" {
  expect stated_date(Sheet("As at 3 Nov 2026\n{headings}A,1,1", shape, "GBP"))
    == Date.of(2026, 11, 3)
  expect stated_date(Sheet("Date,Code\n4/11/26,A\n4/11/26,B", shape, "GBP")) == Date.of(2026, 11, 4)
  expect stated_date(Sheet("Date,Code\n4/11/26,A\n5/11/26,B", shape, "GBP")) is none
}

test "a title with two dates doesn't say which is the statement's" {
  titles = "Printed 3 Dec 2026\nAs at 30 Nov 2026\n"
  expect stated_date(Sheet("{titles}{headings}A,1,1", shape, "GBP")) is none
}
