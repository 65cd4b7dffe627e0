// What holds for every kind of file.
import ./holdings
import ./movements { Sort, read_movements }
import ./pairs
import ./sheet { Reading, Sheet }

fn read_statement(text: Str) -> Reading<Text> {
  reading = holdings.read_lines(Sheet(text, holdings.fields, "GBP"), "GBP")
  Reading {
    items: reading.items.map(it => it.code),
    problems: reading.problems,
    notes: reading.notes,
  }
}

fn read_activity(text: Str, sort: Sort) -> Reading<Text> {
  reading = read_movements(Sheet(text, sort.fields(), "GBP"), sort)
  items = reading.items.map(movement => match movement {
    :trade(trade) => trade.code
    :event(event) => if event.is_split() { event.code } else { "{event.code} {event.new_code}" }
  })

  Reading { items, problems: reading.problems, notes: reading.notes }
}

fn read_pairs(text: Str) -> Reading<Text> {
  reading = pairs.read_pairs(Sheet(text, pairs.fields, "GBP"))
  items = reading.items.map(pair => "{pair.0} {pair.1}")
  Reading { items, problems: reading.problems, notes: reading.notes }
}

// Reads the cell in each place where a file has a code.
fn with_code(cell: Str) -> List<Reading<Text>> {
  [
    read_statement("Code,Quantity,Price\n{cell},10,1"),
    read_activity("Ref,Code,Quantity,Dealt,Settles\nT1,{cell},10,2/3/26,4/3/26", :trades),
    read_activity("Code,Date,New,Old,New code\n{cell},2/3/26,2,1,", :events),
    read_activity("Code,Date,New,Old,New code\nQ,2/3/26,2,1,{cell}", :events),
    read_pairs("Code,Other code\n{cell},Q"),
    read_pairs("Code,Other code\nQ,{cell}"),
  ]
}

const marks: [Str; 8] = ["-", "–", "—", "?", ".", "*", " ", "#"]

type Few = Int where 0 <= it <= 7
type StandIn = marks([Few; 3], count: Few) | zeros(Few) | not_available(has_hash: Bool, [Bool; 2])

fn StandIn.cell(self) -> Text {
  match self {
    :marks(chosen, count) => chosen[..=count % 3].map(at => marks[at]).join("")
    :zeros(more) => "0".repeat(1 + more)
    :not_available(has_hash, are_small) => "{if has_hash { "#" } else { "" }}{if are_small[0] { "n" } else { "N" }}/{if are_small[1] { "a" } else { "A" }}"
  }
}

test "whatever stands in for a code is read just as an empty cell is" (stand_in: StandIn) {
  expect with_code(stand_in.cell()) == with_code("")
}

test "one more letter or digit makes it a code" (stand_in: StandIn) {
  cell = "{stand_in.cell()}{each("X", "7", "株")}"
  code = cell.replace(" ", "").upper_ascii()
  expect with_code(cell).flat_map(reading => reading.items)
    == [code, code, code, "Q {code}", "{code} Q", "Q {code}"]
}
