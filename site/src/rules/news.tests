import ./helpers { matched }

fn told(before: [Pair], now: [Pair], codes: [Text] = []) -> (Int, List<Text>) {
  news = news_of(matched(before), matched(now), [], codes, Map())
  (news.by_code, news.made.map(it => "{it.first.code} {it.second.code}"))
}

test "a new match is counted if it fits by code, and otherwise listed" {
  now: List<Pair> = [("0263494", "GB0002634946"), ("263494", "0263494"), ("263494", "ACME")]
  expect told([], now) == (2, ["263494 ACME"])
  expect told(now[..1], now) == (1, ["263494 ACME"])
  expect told(now, now) == (0, [])
}

test "a match is listed if she had to choose between two ISINs" {
  expect told([], [("0263494", "CH0002634944")], ["GB0002634946"]) == (0, ["0263494 CH0002634944"])
}

test "swapping two holdings' codes is two new matches" {
  expect told([("A", "B"), ("C", "D")], [("A", "C"), ("B", "D")]) == (0, ["A C", "B D"])
}

type Code = Int where 0 <= it <= 7

// Only the first two fit each other by code.
fn code_of(number: Code) -> Text {
  if number < 2 { "{"0".repeat(number)}9" } else { "C{number}" }
}

fn drawn(pairs: [(Code, Code)]) -> Matches {
  matched(pairs.map(it => (code_of(it.0), code_of(it.1))))
}

test "the trustees can work out every match from what they knew and what they're told" (
  old_pairs: [(Code, Code); 3],
  pairs: [(Code, Code); 4],
) {
  (before, now) = (drawn(old_pairs), drawn(pairs))
  codes = List.filled_by(8, number => code_of(number))
  var known = Matches()
  for a in codes {
    for b in codes {
      if before.are_one(a, b) and now.are_one(a, b) { known.join(a, b) }
    }
  }

  news = news_of(before, now, [], [], Map())
  expect news.by_code == if now.are_one("9", "09") and not known.are_one("9", "09") { 1 } else { 0 }
  if news.by_code == 1 { known.join("9", "09") }
  for made in news.made {
    expect not known.are_one(made.first.code, made.second.code)
    known.join(made.first.code, made.second.code)
  }

  expect codes.all(a => codes.all(b => known.are_one(a, b) == now.are_one(a, b)))
}
