import ../rules/helpers { merger, split, trade }

fn trades(rows: Str) -> Reading<Movement> {
  text = "Ref,ISIN,Buy/Sell,Quantity,Trade date,Settlement date\n{rows}"
  read_movements(Sheet(text, Sort.trades.shape(), "GBP"), :trades)
}

fn events(rows: Str) -> Reading<Movement> {
  text = "Type,Code,Ex date,New shares,Old shares,New code\n{rows}"
  read_movements(Sheet(text, Sort.events.shape(), "GBP"), :events)
}

test "a sale is negative, whether a word or a sign says so" {
  expect trades(
    "t1,A,Buy,5,2/3/26,4/3/26\nT2,A,Sell,5,2/3/26,4/3/26\nT3,A,S,-5,2/3/26,4/3/26\nT4,A,,-5,2/3/26,4/3/26"
  ).items
    == [
      trade("T1", "A", 5, 2, 4), trade("T2", "A", -5, 2, 4), trade("T3", "A", -5, 2, 4),
      trade("T4", "A", -5, 2, 4),
    ]
}

test "a trade that makes no sense is refused" {
  expect trades(
    "T1,A,Buy,-5,2/3/26,4/3/26\nT2,A,Lend,5,2/3/26,4/3/26\nT3,A,,0,2/3/26,4/3/26\nT4,A,,5,4/3/26,2/3/26\n,A,,5"
  ).problems
    == [
      "Line 2: A purchase can't have a negative quantity.",
      "Line 3: “Buy or sell” is Lend, which isn't Buy or Sell.",
      "Line 4: The quantity can't be 0.",
      "Line 5: A trade can't settle before it's dealt.",
      "Line 6: “Reference” is empty.",
    ]
}

test "an event's terms are put in their lowest whole numbers" {
  expect events("Split,A,2/3/26,4,2,\nMerger,A,3/3/26,0.75,1,b").items
    == [split("A", 2, 1, 2), merger("A", "B", 3, 4, 3)]
}

test "an event that makes no sense is refused" {
  expect events(
    "Merger,A,2/3/26,1,2,\nSplit,A,2/3/26,1,2,B\nDividend,A,2/3/26,1,2,\n,A,2/3/26,2,2,\n,A,2/3/26,0,1,"
  ).problems
    == [
      "Line 2: A merger needs the code of the new shares.",
      "Line 3: A split keeps its code. If the code changes, enter it as a merger.",
      "Line 4: “Type” is Dividend, which isn't Split or Merger.",
      "Line 5: A split of one for one changes nothing.",
      "Line 6: Both numbers of shares have to be more than 0.",
    ]
}
