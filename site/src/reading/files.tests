// What holds for every kind of file.
import ./movements { read_movements }
import ./reading { Reading }

fn read_statement(text: Str) -> Reading<Text> {
  reading = holdings.read_lines(FileKind.statement.sheet(text, "GBP"), "GBP")
  Reading {
    items: reading.items.map(it => it.code),
    problems: reading.problems,
    notes: reading.notes,
  }
}

fn read_activity(text: Str, sort: Sort) -> Reading<Text> {
  reading = read_movements(FileKind.movements(sort).sheet(text, "GBP"), sort)
  items = reading.items.map(movement => match movement {
    :trade(trade) => trade.code
    :event(event) => if event.is_split() { event.code } else { "{event.code} {event.new_code}" }
  })

  Reading { items, problems: reading.problems, notes: reading.notes }
}

fn read_pairs(text: Str) -> Reading<Text> {
  reading = pairs.read_pairs(FileKind.pairs.sheet(text, "GBP"))
  items = reading.items.map(pair => "{pair.0} {pair.1}")
  Reading { items, problems: reading.problems, notes: reading.notes }
}

// Reads the cell in each place where a file has a code.
fn with_code(cell: Str) -> List<Reading<Text>> {
  [
    read_statement("Code,Quantity,Price\n{cell},10,1"),
    read_activity("Ref,Code,Quantity,Dealt,Settles\nT1,{cell},10,2/3/26,4/3/26", :trades),
    read_activity("Code,Date,New,Old,New code\n{cell},2/3/26,2,1,", :events),
    read_activity("Code,Date,New,Old,New code\nQ,2/3/26,2,1,{cell}", :events),
    read_pairs("Code,Other code\n{cell},Q"),
    read_pairs("Code,Other code\nQ,{cell}"),
  ]
}

const marks: [Str; 8] = ["-", "–", "—", "?", ".", "*", " ", "#"]

type Few = Int where 0 <= it <= 7
type StandIn = marks([Few; 3], count: Few) | zeros(Few) | not_available(has_hash: Bool, [Bool; 2])

fn StandIn.cell(self) -> Text {
  match self {
    :marks(chosen, count) => chosen[..=count % 3].map(at => marks[at]).join("")
    :zeros(more) => "0".repeat(1 + more)
    :not_available(has_hash, are_small) => "{if has_hash { "#" } else { "" }}{if are_small[0] { "n" } else { "N" }}/{if are_small[1] { "a" } else { "A" }}"
  }
}

test "whatever stands in for a code is read just as an empty cell is" (stand_in: StandIn) {
  expect with_code(stand_in.cell()) == with_code("")
}

test "one more letter or digit makes a stand-in a code" (stand_in: StandIn) {
  cell = "{stand_in.cell()}{each("X", "7", "株")}"
  code = cell.replace(" ", "").upper_ascii()
  expect with_code(cell).flat_map(reading => reading.items)
    == [code, code, code, "Q {code}", "{code} Q", "Q {code}"]
}

// `unknown` has headings that the page has never heard of. `#` in a row is its number.
table Kind  | headings: Str                     | unknown: Str          | row: Str {
  statement | "Code|Quantity|Price"             | "Stock|Held|Px"       | "S#|1000|10"
  trades    | "Ref|Code|Quantity|Dealt|Settles" | "No|Stock|Lot|On|Due" | "T#|S#|10|2/3/26|4/3/26"
  events    | "Code|Date|New|Old"               | "Stock|On|Gets|Gives" | "S#|2/3/26|2|1"
}

type Separator = Int where 0 <= it <= 2

// A file that's refused outright has just that one problem.
fn Kind.read(self, lines: [Text], separator: Separator) -> Reading<Text> {
  text = lines.join("\n").replace("|", [",", "\t", ";"][separator])
  match self {
    :statement => read_statement(text)
    :trades => read_activity(text, :trades)
    :events => read_activity(text, :events)
  } catch problem {
    Reading { problems: [problem.message] }
  }
}

// Whether the row on this line was loaded, or was named as left out, or the file was refused.
fn is_accounted_for(line: Int, reading: Reading<Text>) -> Bool {
  named = reading.notes.join(" ").replace(",", " ").replace(".", " ")
  reading.items.has("S{line}") or named.contains(" {line} ") or not reading.problems.is_empty()
}

type Headings = usual | shouted | wider | backwards | unknown
data Section { headings: Headings?, rows: Few }

fn Kind.laid_out(self, text: Str, headings: Headings?, extra: Str) -> Text {
  match headings {
    some(:wider) => "{text}|{extra}"
    some(:backwards) => text.split('|').list().reversed().join("|")
    else => text
  }
}

test "whatever headings a file has, each row is loaded or she's told which line isn't" (
  kind: Kind,
  separator: Separator,
  title: Few,
  sections: [Section; 3],
) {
  titles: List<Text> = ["Account|12345", "Name|Bakers|Date|31/10/2026", "Account|12345|Page|1"]
  var lines = titles[..min(title, 3)].map(it => it), rows = List<Int>(), used = Set<Headings>()
  var current: Headings? = none
  for section in sections {
    if section.headings is some(headings) {
      current = headings
      used.add(if headings == :shouted { :usual } else { headings })
      lines.push(match headings {
        :shouted => kind.headings.upper_ascii()
        :unknown => kind.unknown
        else => kind.laid_out(kind.headings, headings, "Value")
      })
    }

    for _ in 0..=section.rows {
      rows.push(lines.size + 1)
      lines.push(kind.laid_out(kind.row.replace("#", "{lines.size + 1}"), current, "10000"))
    }
  }

  reading = kind.read(lines, separator)
  if used.is_empty() or used.size > 1 {
    expect not reading.problems.is_empty()
  } else if sections[0].headings is not none and not used.has(:unknown) {
    expect reading.problems.is_empty() and reading.items == rows.map(line => "S{line}")
  }

  expect rows.all(line => is_accounted_for(line, reading))
}

table Remark | cell: Str {
  plain      | "Banks"
  two_lines  | "\"National Bank|\nCanada\""
  ditto      | `"`
  opening    | `"B shares`
  closing    | `Pipes 12"`
}

fn with_cells(row: Str, columns: [Few; 2], added: [Str; 2]) -> Text {
  var cells = row.split('|').list()
  for at, column in columns { cells.insert(min(column, cells.size), added[at]) }
  cells.join("|")
}

test "whatever quotation marks a file has, each row is loaded or she's told which line isn't" (
  kind: Kind,
  separator: Separator,
  columns: [Few; 2],
  remarks: [[Remark; 2]; 3],
  plain_column: Few,
) {
  var lines: List<Text> = [with_cells(kind.headings, columns, ["Sector", "Notes"])]
  var rows = List<Int>(), is_sound = true
  for drawn in remarks {
    // Most files have quotation marks in only one column.
    pair = [0, 1].map(at => if at == plain_column % 3 { Remark.plain } else { drawn[at] })
    is_sound = is_sound and pair.all(it => it is :plain | :two_lines)
    line = lines.join("\n").lines().size + 1
    rows.push(line)
    lines.push(with_cells(kind.row.replace("#", "{line}"), columns, [pair[0].cell, pair[1].cell]))
  }

  reading = kind.read(lines, separator)
  if is_sound {
    expect reading.problems.is_empty() and reading.items.size == 3
  }

  expect rows.all(line => is_accounted_for(line, reading))
}
