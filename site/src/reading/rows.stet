// Splits a CSV file, or rows pasted from a spreadsheet, into cells. No row may be lost inside a
// quoted cell.
import csv
import unicode
import ./reading { Problem, at_line }

pub const max_rows = 5_000

// `quoted` has the lines of any cell that runs over several and could be split, by its column.
pub data Row { line: Int, cells: List<Text>, quoted: Map<Int, List<List<Text>>> }

pub fn filled(row: Row) -> Int { row.cells.count(cell => not cell.is_empty()) }

// Returns the rows that aren't blank.
pub fn rows_of(text: Str, separator: csv.Separator) -> List<Row> {
  rows = parse(text, separator) catch csv.ParseError(e) {
    fail Problem { message: "That isn't a CSV file: {e}." }
  }

  if rows.size > max_rows {
    fail Problem { message: "There are more than {max_rows.with_commas()} rows." }
  }

  rows
}

fn parse(text: Str, separator: csv.Separator) -> List<Row> {
  repaired = csv.repair(text, separator, csv.Leniency { quotes: :allow_bare })
  var reader = csv.reader(repaired, separator), rows = List<Row>()
  while rows.size <= max_rows and reader.next() {
    row = Row {
      line: reader.line,
      cells: reader.row.map(cell => Text(unicode.trim(cell))),
      quoted: quoted_in(reader.row, separator),
    }

    if reader.row.any(cell => is_between_dittos(cell, separator)) { fail stray_quote(row) }
    if filled(row) > 0 { rows.push(row) }
  }

  rows
}

// A name that's quoted over two lines leaves one row between them. Two mean that a mark is stray.
pub fn check_quotes(rows: [Row], could_be_row: fn([Text]) -> Bool) {
  for row in rows {
    for column, inside in row.quoted {
      last = inside.size - 1
      lines =
        [row.cells[..column] + inside[0], inside[last] + row.cells[column + 1..]] + inside[1..last]
      own = if could_be_row(row.cells) { 1 } else { 0 }
      if lines.count(line => could_be_row(line)) > own { fail stray_quote(row) }
    }
  }
}

// Splits each cell that has both a line break and a separator, as if it weren't quoted.
fn quoted_in(texts: [Text], separator: csv.Separator) -> Map<Int, List<List<Text>>> {
  var quoted = Map<Int, List<List<Text>>>()
  for column, cell in texts {
    if not (cell.has(separator) and (cell.has('\n') or cell.has('\r'))) { continue }
    quoted[column] = cell.replace("\r", "\n")
      .split('\n')
      .list()
      .map(line => line.split(separator).list().map(text => Text(unicode.trim(text))))
  }

  quoted
}

// A ditto mark is a cell by itself, so what's between two begins and ends where a cell does.
fn is_between_dittos(cell: Str, separator: csv.Separator) -> Bool {
  if not cell.has(separator) { return false }
  inside = cell.replace(" ", "")
  [inside[0], inside[inside.size - 1]].all(byte => byte == separator or byte is '\n' | '\r')
}

fn stray_quote(row: Row) -> Problem {
  at_line(
    row,
    "A quotation mark here takes in what could be another row. Remove it, or write out what a ditto mark stands for.",
  )
}
