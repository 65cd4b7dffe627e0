// Reads pairs of codes that are one security, from a sheet or from a form.
import csv
import ../rules/matches { Pair }
import ./columns { Field, letters }
import ./entry { Entry }
import ./reading { Problem, Reading, at_line }
import ./rows { check_quotes, filled, rows_of }
import ./sheet { Layout, Sheet, under_headings }

pub const fields: List<Field> = [:code, :other_code]

// These name a kind of code, or whose it is. So does any word that ends in "code".
const heading_words: List<Text> = [
  "isin", "sedol", "cusip", "ticker", "identifier", "id", "alias", "manager", "custodian", "from",
]

// Pairs of codes may have any headings or none, and a first pair mustn't be lost as if it were
// headings. So a row counts as headings only if it names a kind of code, or whose it is.
pub fn sheet_of(text: Str) -> Sheet {
  rows = rows_of(text, csv.guess_separator(text))
  top = rows.find_where(row => filled(row) >= 2)
    else fail Problem { message: "Each row needs two codes." }
  cells = rows[top].cells
  has_headings = cells.any(is_code_heading)
  columns = List.filled_by(cells.size, at => at).filter(at => not cells[at].is_empty())
  named = columns.filter(at => is_code_heading(cells[at]))
  chosen = if named.size >= 2 { named } else { columns }
  layout = Layout { columns: Map.of_pairs([(:code, chosen[0]), (:other_code, chosen[1])]) }
  check_quotes(rows, line => chosen[..2].all(at => at < line.size and not line[at].is_empty()))
  if has_headings { return under_headings(rows, top, layout, are_code_headings) }
  if rows.first_where(row => are_code_headings(row.cells)) is some(row) {
    fail at_line(row, "It's a row of headings, which has to come before the pairs.")
  }

  Sheet { titles: [], headings: cells.map(_ => ""), rows, layout }
}

// One cell isn't enough further down, where a ticker may be a word such as ID.
fn are_code_headings(cells: [Text]) -> Bool { cells.count(is_code_heading) >= 2 }

// A heading may have a digit, as Code2 does, but an ISIN that begins with ID has many.
fn is_code_heading(cell: Str) -> Bool {
  words = cell.lower_ascii()
    .replace("'", " ")
    .replace("_", " ")
    .words()
    .list()
    .filter(word => word.bytes.count(byte => byte.is_digit()) <= 1)
    .map(letters)
  not words.has("name") and words.any(word => word.ends_with("code") or heading_words.has(word))
}

pub fn read_pairs(sheet: Sheet) -> Reading<Pair> {
  var reading = Reading<Pair> { notes: sheet.notes }
  for row in sheet.rows {
    reading.items.push(read_pair(sheet.entry(row))) catch problem { reading.refuse(row, problem) }
  }

  reading
}

pub fn read_pair(entry: Entry) -> Pair {
  (entry.required_code(:code), entry.required_code(:other_code))
}
