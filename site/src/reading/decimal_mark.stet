// Works out whether a file's numbers have a decimal point or a decimal comma.
import csv
import ./cells
import ./columns { Field }
import ./rows { Row }

// Returns whether it's a comma, or none if she has to be asked. `top` is the row of headings.
pub fn guess_mark(
  rows: [Row],
  top: Int,
  separator: csv.Separator,
  columns: Map<Field, Int>,
) -> Bool? {
  if separator != ',' and has_decimal_commas(rows) { return true }
  if separator == ';' { settled_mark(rows[top + 1..], columns) } else { false }
}

// Whether some number can only be read with a decimal comma.
fn has_decimal_commas(rows: [Row]) -> Bool {
  rows.any(
    row => row.cells.any(
      cell => cell.has(',')
        and cells.number<Sample>(cell) is none
        and cells.number<Sample>(cell, has_decimal_comma: true) is not none
    )
  )
}

// Says whether the first number that can be read only one way has a decimal comma. A code or a name
// may look like a number, and settles nothing.
fn settled_mark(rows: [Row], columns: Map<Field, Int>) -> Bool? {
  for row in rows {
    for column, cell in row.cells {
      if columns.any((field, chosen) => chosen == column and not field.is_number()) { continue }
      match readings(cell) {
        (some(_), none) => return false
        (none, some(_)) => return true
        else => {}
      }
    }
  }

  none
}

pub type Sample = Decimal(2)

// What a cell says with a decimal point, and with a decimal comma.
fn readings(cell: Str) -> (Sample?, Sample?) {
  (cells.number<Sample>(cell), cells.number<Sample>(cell, has_decimal_comma: true))
}

pub fn reads_two_ways(cell: Str) -> Bool {
  readings(cell) is (some(first), some(second)) and first != second
}

// Whether a cell is a number with either mark.
pub fn is_figure(cell: Str) -> Bool { readings(cell) is not (none, none) }
