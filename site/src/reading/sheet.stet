// Turns a CSV file, or rows pasted from a spreadsheet, into cells that can be asked for by meaning.
import csv
import time { Date }
import unicode
import ./cells

part whole

pub const max_rows = 5_000

// `headings` lists what the column may be called, with the likeliest first.
pub table Field | label: Str        | headings: Str {
  code          | "Code"            | "isin,code,security code,sedol,cusip,ticker,security id,identifier"
  name          | "Name"            | "name,security name,security description,description,security,investment,asset"
  quantity      | "Quantity"        | "quantity,settled quantity,settled units,units,shares,nominal,qty,holding"
  price         | "Price"           | "price,local price,price local,market price,unit price,bid price,mid price"
  currency      | "Currency"        | "currency,ccy,price currency,local currency"
  rate          | "Exchange rate"   | "exchange rate,fx rate,rate,fx"
  value         | "Value"           | "base value,market value,value,valuation"
  date          | "Date"            | "date,ex date,effective date,as at,as of,valuation date,statement date"
  reference     | "Reference"       | "reference,ref,trade reference,trade id,deal number,id"
  side          | "Buy or sell"     | "buy or sell,buy sell,side,direction,type"
  dealt         | "Trade date"      | "trade date,dealt,deal date,date"
  settles       | "Settlement date" | "settlement date,settle date,settles,settlement,value date"
  amount        | "Amount"          | "base amount,amount,net amount,consideration"
  event         | "Type"            | "type,event,event type"
  gets          | "New shares"      | "new shares,new,receive"
  gives         | "Old shares"      | "old shares,old,for every,for"
  new_code      | "New code"        | "new code,new isin,into"
  other_code    | "Other code"      | "isin,sedol,cusip,ticker,identifier,id,alias,manager,custodian,from"
}

pub fn Field.is_number(self) -> Bool {
  self is :quantity | :price | :rate | :value | :amount | :gets | :gives
}

// Why a file or a row can't be used, as a whole sentence.
pub data Problem { message: Text }

// `quoted` has the lines of any cell that runs over several and could be split, by its column.
pub data Row { line: Int, cells: List<Text>, quoted: Map<Int, List<List<Text>>> }

// `titles` has the cells above the headings, and `notes` says which other lines aren't in `rows`.
pub data Sheet {
  titles: List<Text>,
  headings: List<Text>,
  rows: List<Row>,
  layout: Layout,
  notes: List<Text> = [],
}

// Which column holds each field. It starts as a guess, which the secretary can correct.
// `has_decimal_comma` is none if the file doesn't settle that, until she does.
pub data Layout { columns: Map<Field, Int>, has_decimal_comma: Bool? = false }

// `fields` are those to look for, and `currency` is the fund's.
pub fn Sheet.new(text: Str, fields: [Field], currency: Str) -> Sheet {
  separator = csv.guess_separator(text)
  rows = rows_of(text, separator) catch csv.ParseError(e) {
    fail Problem { message: "That isn't a CSV file: {e}." }
  }

  if rows.size > max_rows {
    fail Problem { message: "There are more than {max_rows.with_commas()} rows." }
  }

  if fields.has(:other_code) { return of_pairs(rows) }
  if rows.size < 2 {
    fail Problem { message: "There has to be a row of headings, and at least one row under it." }
  }

  // Statements often begin with a title, so the headings are the row that looks most like headings.
  scores = rows[..min(20, rows.size - 1)].map(
    row => (guess_columns(row.cells, fields, currency).size, filled(row))
  )
  top = scores.find(scores.max() else panic("there's a row")) else panic("it's one of them")
  columns = guess_columns(rows[top].cells, fields, currency)
  if (columns.is_empty() and rows[top].cells.any(cell => cells.number<Sample>(cell) is not none))
      or (not columns.has(:code) and has_figures(rows[top].cells, fields)) {
    fail Problem { message: "The rows need their headings above them." }
  }

  has_decimal_comma: Bool? = if separator != ',' and has_decimal_commas(rows) {
    true
  } else if separator == ';' {
    settled_mark(rows[top + 1..], columns)
  } else {
    false
  }

  check_quotes(rows, cells => fits_columns(cells, columns) else has_figures(cells, fields))
  check_titles(rows, top, fields)
  layout = Layout { columns, has_decimal_comma }
  under_headings(rows, top, layout, cells => are_headings(cells, fields, currency))
}

// Pairs of codes may have any headings or none, and a first pair mustn't be lost as if it were
// headings. So a row counts as headings only if it names a kind of code, or whose it is.
fn of_pairs(rows: [Row]) -> Sheet {
  top = rows.find_where(row => filled(row) >= 2)
    else fail Problem { message: "Each row needs two codes." }
  cells = rows[top].cells
  has_headings = cells.any(is_code_heading)
  columns = List.filled_by(cells.size, at => at).filter(at => not cells[at].is_empty())
  named = columns.filter(at => is_code_heading(cells[at]))
  chosen = if named.size >= 2 { named } else { columns }
  layout = Layout { columns: Map.of_pairs([(:code, chosen[0]), (:other_code, chosen[1])]) }
  check_quotes(rows, line => chosen[..2].all(at => at < line.size and not line[at].is_empty()))
  if has_headings { return under_headings(rows, top, layout, are_code_headings) }
  if rows.first_where(row => are_code_headings(row.cells)) is some(row) {
    fail at_line(row, "It's a row of headings, which has to come before the pairs.")
  }

  Sheet { titles: [], headings: cells.map(_ => ""), rows, layout }
}

// One cell isn't enough further down, where a ticker may be a word such as ID.
fn are_code_headings(cells: [Text]) -> Bool { cells.count(is_code_heading) >= 2 }

// A heading may have a digit, as Code2 does, but an ISIN that begins with ID has many.
fn is_code_heading(cell: Str) -> Bool {
  words = cell.lower_ascii()
    .replace("'", " ")
    .replace("_", " ")
    .words()
    .list()
    .filter(word => word.bytes.count(byte => byte.is_digit()) <= 1)
    .map(letters)
  kinds = Field.other_code.headings.split(',').list()
  not words.has("name") and words.any(word => word.ends_with("code") or kinds.has(word))
}

fn rows_of(text: Str, separator: csv.Separator) -> List<Row> {
  repaired = csv.repair(text, separator, csv.Leniency { quotes: :allow_bare })
  var reader = csv.reader(repaired, separator), rows = List<Row>()
  while rows.size <= max_rows and reader.next() {
    row = Row {
      line: reader.line,
      cells: reader.row.map(cell => Text(unicode.trim(cell))),
      quoted: quoted_in(reader.row, separator),
    }

    if reader.row.any(cell => is_between_dittos(cell, separator)) { fail stray_quote(row) }
    if filled(row) > 0 { rows.push(row) }
  }

  rows
}

pub fn filled(row: Row) -> Int { row.cells.count(cell => not cell.is_empty()) }

// Whether some number can only be read with a decimal comma.
fn has_decimal_commas(rows: [Row]) -> Bool {
  rows.any(
    row => row.cells.any(
      cell => cell.has(',')
        and cells.number<Sample>(cell) is none
        and cells.number<Sample>(cell, has_decimal_comma: true) is not none
    )
  )
}

// Says whether the first number that can be read only one way has a decimal comma. A code or a name
// may look like a number, and settles nothing.
fn settled_mark(rows: [Row], columns: Map<Field, Int>) -> Bool? {
  for row in rows {
    for column, cell in row.cells {
      if columns.any((field, chosen) => chosen == column and not field.is_number()) { continue }
      match readings(cell) {
        (some(_), none) => return false
        (none, some(_)) => return true
        else => {}
      }
    }
  }

  none
}

type Sample = Decimal(2)

// What a cell says with a decimal point, and with a decimal comma.
fn readings(cell: Str) -> (Sample?, Sample?) {
  (cells.number<Sample>(cell), cells.number<Sample>(cell, has_decimal_comma: true))
}

fn reads_two_ways(cell: Str) -> Bool {
  readings(cell) is (some(first), some(second)) and first != second
}

// Returns a number that can't be read until she has chosen the decimal mark.
pub fn Sheet.doubtful_number(self) -> Text? {
  if @layout.has_decimal_comma is not none { return none }
  for row in @rows {
    for field, text in @layout.entry(row).texts {
      if field.is_number() and reads_two_ways(text) { return text }
    }
  }

  none
}

fn guess_columns(headings: [Text], fields: [Field], currency: Str) -> Map<Field, Int> {
  var columns = Map<Field, Int>()
  for field in fields {
    if guess_column(headings, field, currency) is some(column) { columns[field] = column }
  }

  columns
}

// A file may give a sum both in its own currency and in the fund's, and the fund's is wanted.
fn guess_column(headings: [Text], field: Field, currency: Str) -> Int? {
  whole = headings.map(heading => letters(heading))
  short = headings.map(heading => letters(heading.cut('(').0))
  endings: List<Str> = if field is :value | :amount { [currency, "base", ""] } else { [""] }
  for ending in endings {
    for name in field.headings.split(',') {
      if whole.find(letters("{name}{ending}")) is some(column) { return column }
    }
  }

  for name in field.headings.split(',') {
    if short.find(letters(name)) is some(column) { return column }
  }

  none
}

fn letters(heading: Str) -> Text {
  heading.lower_ascii().bytes.filter(byte => byte is 'a'..='z').utf8_lossy()
}

// One row's cells by their meaning. A form that's filled in by hand makes one of these too.
pub data Entry { texts: Map<Field, Text>, has_decimal_comma: Bool? = false }

fn Layout.entry(self, row: Row) -> Entry {
  var texts = Map<Field, Text>()
  for field, column in @columns { texts[field] = row.cells.get(column) else "" }
  Entry { texts, has_decimal_comma: @has_decimal_comma }
}

pub fn Entry.text(self, field: Field) -> Text { unicode.trim(@texts.get(field) else "") }

// Codes and references are compared between files, so their case and spacing mustn't matter.
pub fn Entry.word(self, field: Field) -> Text { @text(field).replace(" ", "").upper_ascii() }

// A stand-in for a security's code counts as empty, or all that had it would be one holding.
pub fn Entry.code(self, field: Field) -> Text {
  word = @word(field)
  is_stand_in = word is "N/A" | "#N/A"
    or word.bytes.all(byte => byte == '0')
    or not word.char_list().any(c => unicode.is_letter(c) or unicode.is_digit(c))
  if is_stand_in { "" } else { word }
}

pub fn Entry.required_code(self, field: Field) -> Text {
  code = @code(field)
  if code.is_empty() { fail missing(field) }
  code
}

// Returns none for an empty cell, and fails for one that isn't a number, or could be either of two.
pub fn Entry.number<D: Decimal>(self, field: Field) -> D? {
  text = @text(field)
  if text.is_empty() { return none }
  if @has_decimal_comma is none and reads_two_ways(text) {
    fail unreadable(field, text, "clear until the decimal mark is chosen")
  }

  found =
    cells.number<D>(text, @has_decimal_comma == true) else fail unreadable(field, text, "a number")
  found
}

pub fn Entry.date(self, field: Field) -> Date {
  text = @text(field)
  if text.is_empty() { fail missing(field) }
  cells.date(text) else fail unreadable(field, text, "a date such as 30/11/2026")
}

pub fn missing(field: Field) -> Problem { Problem { message: "“{field.label}” is empty." } }

pub fn unreadable(field: Field, text: Str, wanted: Str) -> Problem {
  Problem { message: "“{field.label}” is {text.first_bytes(40)}, which isn't {wanted}." }
}

// What a file's rows came to. It mustn't be used if there are problems, since a row that was
// dropped would look like a missing holding. `notes` are things that she should know.
pub data Reading<T> { items: List<T> = [], problems: List<Text> = [], notes: List<Text> = [] }

pub fn Reading.refuse(edit self, row: Row, problem: Problem) {
  @problems.push(at_line(row, problem.message).message)
}

fn at_line(row: Row, message: Str) -> Problem { Problem { message: "Line {row.line}: {message}" } }

// Every line is named, however many there are, since any of them may be a holding.
pub fn left_out(what: Str, lines: [Int]) -> List<Text> {
  if lines.is_empty() { return [] }
  numbers = lines.map(line => "{line}").join(", ")
  ["Left out as {what}: {if lines.size == 1 { "line" } else { "lines" }} {numbers}."]
}

// A row with more cells than headings usually has a number whose comma wasn't quoted.
pub fn Sheet.entry(self, row: Row) -> Entry {
  if row.cells.size > @headings.size
      and row.cells[@headings.size..].any(cell => not cell.is_empty()) {
    fail Problem { message: "It has more cells than there are headings." }
  }

  @layout.entry(row)
}
