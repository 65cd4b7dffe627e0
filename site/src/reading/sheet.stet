// Turns a CSV file, or rows pasted from a spreadsheet, into cells that can be asked for by meaning.
import csv
import ./cells
import ./columns { Field, guess_column, guess_columns }
import ./decimal_mark { Sample, guess_mark, is_figure, reads_two_ways }
import ./entry { Entry }
import ./reading { Problem, at_line, left_out }
import ./rows { Row, check_quotes, filled, rows_of }

part headings

// `titles` has the cells above the headings, and `notes` says which other lines aren't in `rows`.
pub data Sheet {
  titles: List<Text>,
  headings: List<Text>,
  rows: List<Row>,
  layout: Layout,
  notes: List<Text> = [],
}

// Which column holds each field. It starts as a guess, which the secretary can correct.
// `has_decimal_comma` is none if the file doesn't settle that, until she does.
pub data Layout { columns: Map<Field, Int>, has_decimal_comma: Bool? = false }

// What one kind of file looks like. `fields` are the columns to look for, and `shares` is the one
// that its headings must name beside a code. Each of its rows has at least so many cells, numbers
// and dates, whichever columns they're in.
pub data Shape {
  fields: List<Field>,
  shares: Field,
  min_cells: Int,
  min_numbers: Int,
  min_dates: Int = 0,
}

// Reads a file that has figures under a row of headings. `currency` is the fund's.
pub fn Sheet.new(text: Str, shape: Shape, currency: Str) -> Sheet {
  separator = csv.guess_separator(text)
  rows = rows_of(text, separator)
  if rows.size < 2 {
    fail Problem { message: "There has to be a row of headings, and at least one row under it." }
  }

  // Statements often begin with a title, so the headings are the row that looks most like headings.
  scores = rows[..min(20, rows.size - 1)].map(
    row => (guess_columns(row.cells, shape.fields, currency).size, filled(row))
  )
  top = scores.find(scores.max() else panic("there's a row")) else panic("it's one of them")
  columns = guess_columns(rows[top].cells, shape.fields, currency)
  if (columns.is_empty() and rows[top].cells.any(cell => cells.number<Sample>(cell) is not none))
      or (not columns.has(:code) and shape.has_figures(rows[top].cells)) {
    fail Problem { message: "The rows need their headings above them." }
  }

  check_quotes(rows, cells => fits_columns(cells, columns) else shape.has_figures(cells))
  check_titles(rows, top, shape)
  layout = Layout { columns, has_decimal_comma: guess_mark(rows, top, separator, columns) }
  under_headings(rows, top, layout, cells => shape.are_headings(cells, currency))
}

// Returns a number that can't be read until she has chosen the decimal mark.
pub fn Sheet.doubtful_number(self) -> Text? {
  if @layout.has_decimal_comma is not none { return none }
  for row in @rows {
    for field, text in @layout.entry(row).texts {
      if field.is_number() and reads_two_ways(text) { return text }
    }
  }

  none
}

fn Layout.entry(self, row: Row) -> Entry {
  var texts = Map<Field, Text>()
  for field, column in @columns { texts[field] = row.cells.get(column) else "" }
  Entry { texts, has_decimal_comma: @has_decimal_comma }
}

// A row with more cells than headings usually has a number whose comma wasn't quoted.
pub fn Sheet.entry(self, row: Row) -> Entry {
  if row.cells.size > @headings.size
      and row.cells[@headings.size..].any(cell => not cell.is_empty()) {
    fail Problem { message: "It has more cells than there are headings." }
  }

  @layout.entry(row)
}

// Whether two of the columns for numbers and dates have one. It's none if two haven't been found.
fn fits_columns(texts: [Text], columns: Map<Field, Int>) -> Bool? {
  telling = columns.filter((field, _) => field.is_number() or field is :date | :dealt | :settles)
  if telling.size < 2 { return none }
  fitting = telling.count((field, column) => {
    cell = texts.get(column) else return false
    if field.is_number() { is_figure(cell) } else { is_date(cell) }
  })

  fitting >= 2
}

// Whether there are the figures for one of the file's rows, in any columns.
fn Shape.has_figures(self, texts: [Text]) -> Bool {
  texts.count(cell => not cell.is_empty()) >= @min_cells
    and texts.count(is_figure) >= @min_numbers
    and (@min_dates == 0 or texts.count(is_date) >= @min_dates)
}

fn is_date(cell: Str) -> Bool { cells.date(cell) is not none }
