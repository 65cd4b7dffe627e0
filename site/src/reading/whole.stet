// Makes sure that no row of a file is lost among its titles, its headings or its quoted cells.
part of sheet

// `top` is the row that looks most like headings. Repeats of it are left out, and any other
// headings are refused, since the rows under them may have other columns.
fn under_headings(rows: [Row], top: Int, layout: Layout, are_more: fn([Text]) -> Bool) -> Sheet {
  first = rows[..top].find_where(row => are_more(row.cells)) else top
  headings = spelling(rows[first])
  var kept = List<Row>(), repeats = List<Int>()
  for at in first + 1..rows.size {
    row = rows[at]
    if spelling(row) == headings {
      repeats.push(row.line)
    } else if at == top or are_more(row.cells) {
      fail second_headings(row)
    } else {
      kept.push(row)
    }
  }

  // Nothing tells a title such as "Account, 12345, Page, 1" from a holding with no headings.
  doubtful = rows[..first].filter(row => filled(row) >= 3 and row.cells.any(is_figure))
  Sheet {
    titles: rows[..first].flat_map(row => row.cells),
    headings: rows[first].cells,
    rows: kept,
    layout,
    notes: left_out("a title", doubtful.map(row => row.line))
      + left_out("repeated headings", repeats),
  }
}

// A row's cells, without their case or any empty ones at the end.
fn spelling(row: Row) -> List<Text> {
  last = row.cells.find_last_where(cell => not cell.is_empty()) else panic("no row is blank")
  row.cells[..=last].map(cell => cell.lower_ascii())
}

// A title may name a currency or a date, but only headings name both a code and a number of shares.
fn are_headings(texts: [Text], fields: [Field], currency: Str) -> Bool {
  shares: Field = if fields.has(:quantity) { :quantity } else { :gets }
  not has_figures(texts, fields)
    and [Field.code, shares].all(field => guess_column(texts, field, currency) is not none)
}

// Headings that aren't known by their names are still known by the rows of figures under them.
fn check_titles(rows: [Row], top: Int, fields: [Field]) {
  wide = rows[..top].filter(row => filled(row) >= 3)
  for at in 1..wide.size {
    (above, row) = (wide[at - 1], wide[at])
    if above.cells.any(cell => is_figure(cell) or is_date(cell)) { continue }
    if has_figures(row.cells, fields)
        and filled(row) <= filled(above)
        and spelling(above) != spelling(rows[top]) {
      fail second_headings(rows[top])
    }
  }
}

fn second_headings(row: Row) -> Problem {
  at_line(row, "It's a second, different row of headings. Put all of the rows under one.")
}

// A name that's quoted over two lines leaves one row between them. Two mean that a mark is stray.
fn check_quotes(rows: [Row], could_be_row: fn([Text]) -> Bool) {
  for row in rows {
    for column, inside in row.quoted {
      last = inside.size - 1
      lines =
        [row.cells[..column] + inside[0], inside[last] + row.cells[column + 1..]] + inside[1..last]
      own = if could_be_row(row.cells) { 1 } else { 0 }
      if lines.count(line => could_be_row(line)) > own { fail stray_quote(row) }
    }
  }
}

// Splits each cell that has both a line break and a separator, as if it weren't quoted.
fn quoted_in(texts: [Text], separator: csv.Separator) -> Map<Int, List<List<Text>>> {
  var quoted = Map<Int, List<List<Text>>>()
  for column, cell in texts {
    if not (cell.has(separator) and (cell.has('\n') or cell.has('\r'))) { continue }
    quoted[column] = cell.replace("\r", "\n")
      .split('\n')
      .list()
      .map(line => line.split(separator).list().map(text => Text(unicode.trim(text))))
  }

  quoted
}

// A ditto mark is a cell by itself, so what's between two begins and ends where a cell does.
fn is_between_dittos(cell: Str, separator: csv.Separator) -> Bool {
  if not cell.has(separator) { return false }
  inside = cell.replace(" ", "")
  [inside[0], inside[inside.size - 1]].all(byte => byte == separator or byte is '\n' | '\r')
}

fn stray_quote(row: Row) -> Problem {
  at_line(
    row,
    "A quotation mark here takes in what could be another row. Remove it, or write out what a ditto mark stands for.",
  )
}

// Whether two of the columns for numbers and dates have one. It's none if two haven't been found.
fn fits_columns(texts: [Text], columns: Map<Field, Int>) -> Bool? {
  telling = columns.filter((field, _) => field.is_number() or field is :date | :dealt | :settles)
  if telling.size < 2 { return none }
  fitting = telling.count((field, column) => {
    cell = texts.get(column) else return false
    if field.is_number() { is_figure(cell) } else { is_date(cell) }
  })

  fitting >= 2
}

// Whether there are the figures for a trade, or else for a holding or an event, in any columns.
fn has_figures(texts: [Text], fields: [Field]) -> Bool {
  (size, numbers) = (texts.count(cell => not cell.is_empty()), texts.count(is_figure))
  if fields.has(:settles) {
    size >= 5 and numbers >= 1 and texts.count(is_date) >= 2
  } else {
    size >= 3 and numbers >= 2
  }
}

fn is_figure(cell: Str) -> Bool { readings(cell) is not (none, none) }

fn is_date(cell: Str) -> Bool { cells.date(cell) is not none }
