// Makes sure that no row of a file is lost among its titles or its headings.
part of sheet

// `top` is the row that looks most like headings. Repeats of it are left out, and any other
// headings are refused, since the rows under them may have other columns.
pub fn under_headings(
  rows: [Row],
  top: Int,
  layout: Layout,
  are_more: fn([Text]) -> Bool,
) -> Sheet {
  first = rows[..top].find_where(row => are_more(row.cells)) else top
  headings = spelling(rows[first])
  var kept = List<Row>(), repeats = List<Int>()
  for at in first + 1..rows.size {
    row = rows[at]
    if spelling(row) == headings {
      repeats.push(row.line)
    } else if at == top or are_more(row.cells) {
      fail second_headings(row)
    } else {
      kept.push(row)
    }
  }

  // Nothing tells a title such as "Account, 12345, Page, 1" from a holding with no headings.
  doubtful = rows[..first].filter(row => filled(row) >= 3 and row.cells.any(is_figure))
  Sheet {
    titles: rows[..first].flat_map(row => row.cells),
    headings: rows[first].cells,
    rows: kept,
    layout,
    notes: left_out("a title", doubtful.map(row => row.line))
      + left_out("repeated headings", repeats),
  }
}

// A row's cells, without their case or any empty ones at the end.
fn spelling(row: Row) -> List<Text> {
  last = row.cells.find_last_where(cell => not cell.is_empty()) else panic("no row is blank")
  row.cells[..=last].map(cell => cell.lower_ascii())
}

// A title may name a currency or a date, but only headings name both a code and a number of shares.
fn Shape.are_headings(self, texts: [Text], currency: Str) -> Bool {
  not @has_figures(texts)
    and [Field.code, @shares].all(field => guess_column(texts, field, currency) is not none)
}

// Headings that aren't known by their names are still known by the rows of figures under them.
fn check_titles(rows: [Row], top: Int, shape: Shape) {
  wide = rows[..top].filter(row => filled(row) >= 3)
  for at in 1..wide.size {
    (above, row) = (wide[at - 1], wide[at])
    if above.cells.any(cell => is_figure(cell) or is_date(cell)) { continue }
    if shape.has_figures(row.cells)
        and filled(row) <= filled(above)
        and spelling(above) != spelling(rows[top]) {
      fail second_headings(rows[top])
    }
  }
}

fn second_headings(row: Row) -> Problem {
  at_line(row, "It's a second, different row of headings. Put all of the rows under one.")
}
