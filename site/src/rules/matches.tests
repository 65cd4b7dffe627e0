import ./helpers { matched }

test "matching is passed on, and taking out the code in the middle leaves the others together" {
  var matches = matched([("A", "B"), ("B", "C"), ("D", "E")])
  expect matches.stand_in() == [["A", "B", "C"], ["D", "E"]]
  matches.take_out("B")
  matches.take_out("D")
  expect matches.stand_in() == [["A", "C"]]
}

test "the last of the preferred codes is the head" {
  matches = matched([("A", "B"), ("B", "C"), ("D", "E")]).headed_by(["C", "X", "B"])
  expect ["A", "C", "E", "X"].map(code => Text(matches.head(code))) == ["B", "B", "D", "X"]
}

type Code = Int where 0 <= it <= 5
type Act = join(Code, Code) | take_out(Code)

test "any matches agree with a table of which codes are one, and are read back as saved" (
  acts: List<Act>,
) {
  var matches = Matches(), table = List.filled_by(6, a => List.filled_by(6, b => a == b))
  for act in acts {
    before = copy table
    for a, edit row in table {
      for b, edit is_one in row {
        is_one = match act {
          :join(x, y) =>
            is_one or (before[a][x] and before[y][b]) or (before[a][y] and before[x][b])
          :take_out(x) => a == b or (is_one and a != x and b != x)
        }
      }
    }

    match act {
      :join(x, y) => matches.join("{x}", "{y}")
      :take_out(x) => matches.take_out("{x}")
    }
  }

  expect List.filled_by(6, a => List.filled_by(6, b => matches.are_one("{a}", "{b}"))) == table
  expect matches.codes().size == table.count(row => row.count(is_one => is_one) > 1)
  expect Matches.from_stand_in(matches.stand_in()) == matches
}
