// Turns a CSV file, or rows pasted from a spreadsheet, into cells that can be asked for by meaning.
import csv
import ./cells
import ./columns { Field, guess_column, guess_columns, letters }
import ./decimal_mark { Sample, guess_mark, is_figure, reads_two_ways }
import ./entry { Entry }
import ./reading { Problem, at_line, left_out }
import ./rows { Row, check_quotes, filled, rows_of }

part headings

// `titles` has the cells above the headings, and `notes` says which other lines aren't in `rows`.
pub data Sheet {
  titles: List<Text>,
  headings: List<Text>,
  rows: List<Row>,
  layout: Layout,
  notes: List<Text> = [],
}

// Which column holds each field. It starts as a guess, which the secretary can correct.
// `has_decimal_comma` is none if the file doesn't settle that, until she does.
pub data Layout { columns: Map<Field, Int>, has_decimal_comma: Bool? = false }

// `fields` are those to look for, and `currency` is the fund's.
pub fn Sheet.new(text: Str, fields: [Field], currency: Str) -> Sheet {
  separator = csv.guess_separator(text)
  rows = rows_of(text, separator)
  if fields.has(:other_code) { return of_pairs(rows) }
  if rows.size < 2 {
    fail Problem { message: "There has to be a row of headings, and at least one row under it." }
  }

  // Statements often begin with a title, so the headings are the row that looks most like headings.
  scores = rows[..min(20, rows.size - 1)].map(
    row => (guess_columns(row.cells, fields, currency).size, filled(row))
  )
  top = scores.find(scores.max() else panic("there's a row")) else panic("it's one of them")
  columns = guess_columns(rows[top].cells, fields, currency)
  if (columns.is_empty() and rows[top].cells.any(cell => cells.number<Sample>(cell) is not none))
      or (not columns.has(:code) and has_figures(rows[top].cells, fields)) {
    fail Problem { message: "The rows need their headings above them." }
  }

  check_quotes(rows, cells => fits_columns(cells, columns) else has_figures(cells, fields))
  check_titles(rows, top, fields)
  layout = Layout { columns, has_decimal_comma: guess_mark(rows, top, separator, columns) }
  under_headings(rows, top, layout, cells => are_headings(cells, fields, currency))
}

// Pairs of codes may have any headings or none, and a first pair mustn't be lost as if it were
// headings. So a row counts as headings only if it names a kind of code, or whose it is.
fn of_pairs(rows: [Row]) -> Sheet {
  top = rows.find_where(row => filled(row) >= 2)
    else fail Problem { message: "Each row needs two codes." }
  cells = rows[top].cells
  has_headings = cells.any(is_code_heading)
  columns = List.filled_by(cells.size, at => at).filter(at => not cells[at].is_empty())
  named = columns.filter(at => is_code_heading(cells[at]))
  chosen = if named.size >= 2 { named } else { columns }
  layout = Layout { columns: Map.of_pairs([(:code, chosen[0]), (:other_code, chosen[1])]) }
  check_quotes(rows, line => chosen[..2].all(at => at < line.size and not line[at].is_empty()))
  if has_headings { return under_headings(rows, top, layout, are_code_headings) }
  if rows.first_where(row => are_code_headings(row.cells)) is some(row) {
    fail at_line(row, "It's a row of headings, which has to come before the pairs.")
  }

  Sheet { titles: [], headings: cells.map(_ => ""), rows, layout }
}

// One cell isn't enough further down, where a ticker may be a word such as ID.
fn are_code_headings(cells: [Text]) -> Bool { cells.count(is_code_heading) >= 2 }

// A heading may have a digit, as Code2 does, but an ISIN that begins with ID has many.
fn is_code_heading(cell: Str) -> Bool {
  words = cell.lower_ascii()
    .replace("'", " ")
    .replace("_", " ")
    .words()
    .list()
    .filter(word => word.bytes.count(byte => byte.is_digit()) <= 1)
    .map(letters)
  kinds = Field.other_code.headings.split(',').list()
  not words.has("name") and words.any(word => word.ends_with("code") or kinds.has(word))
}

// Returns a number that can't be read until she has chosen the decimal mark.
pub fn Sheet.doubtful_number(self) -> Text? {
  if @layout.has_decimal_comma is not none { return none }
  for row in @rows {
    for field, text in @layout.entry(row).texts {
      if field.is_number() and reads_two_ways(text) { return text }
    }
  }

  none
}

fn Layout.entry(self, row: Row) -> Entry {
  var texts = Map<Field, Text>()
  for field, column in @columns { texts[field] = row.cells.get(column) else "" }
  Entry { texts, has_decimal_comma: @has_decimal_comma }
}

// A row with more cells than headings usually has a number whose comma wasn't quoted.
pub fn Sheet.entry(self, row: Row) -> Entry {
  if row.cells.size > @headings.size
      and row.cells[@headings.size..].any(cell => not cell.is_empty()) {
    fail Problem { message: "It has more cells than there are headings." }
  }

  @layout.entry(row)
}

// Whether two of the columns for numbers and dates have one. It's none if two haven't been found.
fn fits_columns(texts: [Text], columns: Map<Field, Int>) -> Bool? {
  telling = columns.filter((field, _) => field.is_number() or field is :date | :dealt | :settles)
  if telling.size < 2 { return none }
  fitting = telling.count((field, column) => {
    cell = texts.get(column) else return false
    if field.is_number() { is_figure(cell) } else { is_date(cell) }
  })

  fitting >= 2
}

// Whether there are the figures for a trade, or else for a holding or an event, in any columns.
fn has_figures(texts: [Text], fields: [Field]) -> Bool {
  (size, numbers) = (texts.count(cell => not cell.is_empty()), texts.count(is_figure))
  if fields.has(:settles) {
    size >= 5 and numbers >= 1 and texts.count(is_date) >= 2
  } else {
    size >= 3 and numbers >= 2
  }
}

fn is_date(cell: Str) -> Bool { cells.date(cell) is not none }
