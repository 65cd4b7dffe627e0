import ./figures { Price }
import ./helpers { line, matched }

fn by_code(codes: [Text], pairs: [Pair] = []) -> List<Pair> {
  suggest(codes, [], [], matched(pairs), 0.5).by_code
}

test "codes fit if they differ by leading zeros, or one is the middle of the other's ISIN" {
  for other in ["0263494", "000000263494", "GB0002634946"] {
    expect by_code(["263494", other]) == [("263494", other)]
  }

  expect by_code(["US0378331005", "37833100"]).size == 1
  for other in [
    "2634940", "GB000263494X", "G10002634946", "GB002634946", "GB00002634946", "É0002634946",
  ] {
    expect by_code(["263494", other]).is_empty()
  }
}

test "a code that fits two ISINs gets no suggestion, even if it has been matched with one" {
  expect by_code(["0263494", "263494", "GB0002634946", "CH0002634944"]).is_empty()
  expect by_code(["0263494", "CH0002634944"], [("0263494", "GB0002634946")]).is_empty()
}

test "codes that are matched already aren't suggested again" {
  codes: List<Text> = ["0263494", "263494", "GB0002634946"]
  expect by_code(codes).size == 2
  expect by_code(codes, [("263494", "GB0002634946")]) == [("0263494", "263494")]
}

fn named(code: Str, name: Str, quantity: Quantity, price: Price) -> Line {
  Line { ..line(code, quantity, price), name }
}

fn alike(manager: [Line], custodian: [Line], pairs: [Pair] = []) -> List<Pair> {
  codes = (manager + custodian).map(it => it.code)
  suggest(codes, manager, custodian, matched(pairs), 0.5).by_likeness
}

test "names are alike whatever their case, spaces and punctuation, but not if there are none" {
  for (ours, theirs, count) in [
    ("Acme plc.", "ACME  P.L.C", 1), ("L’Oréal", "L'ORÉAL", 1), ("Acme A", "Acme B", 0),
    ("", "", 0), ("-", "?", 0),
  ] {
    expect alike([named("M", ours, 10, 1)], [named("C", theirs, 6, 1)]).size == count
  }
}

test "figures are alike up to the tolerance of the manager's value, over all of a holding's lines" {
  manager = [line("M", 400, 10), line("N", 600, 10)]
  for (price, count) in [(Price(10.05), 1), (9.95, 1), (10.06, 0), (9.94, 0)] {
    expect alike(manager, [line("C", 1_000, price)], [("M", "N")]).size == count
  }
}

test "holdings aren't suggested as alike if either has a second partner, by name or by figures" {
  (one, two) = ([line("M", 10, 1)], [line("C", 10, 1), named("D", "M plc", 3, 1)])
  expect alike(one, two).is_empty() and alike(two, one).is_empty()
}

test "a holding that's on both lists, or that's suggested by code, is no one's partner" {
  manager = [line("M", 10, 1), line("X", 10, 1), line("07", 10, 1)]
  expect alike(manager, [line("X", 10, 1), line("7", 10, 1), line("C", 10, 1)]) == [("M", "C")]
}
