fn read(text: Str) -> Reading<Pair> { read_pairs(sheet_of(text)) }

test "pairs may have any of the usual headings, or none" {
  headings = each(
    "",
    "Code,Other code\n",
    "SEDOL,ISIN\n",
    "Manager,Custodian\n",
    "Code1,Code2\n",
    "From,To\n",
    "Our codes\nManager's code,Custodian's code\n",
    "Code,Matches\n",
  )
  expect read("{headings}0263494,gb 0002634946\nC,B")
    == Reading { items: [("0263494", "GB0002634946"), ("C", "B")] }
}

test "one pair is enough, and names beside the codes are passed over" {
  expect read("M;C").items == [("M", "C")]
  expect read("Manager name,Manager code,Custodian name,ISIN\nAcme,M,ACME,C").items == [("M", "C")]
}

test "a row with one code is a problem, even the first" {
  expect read("M,\nA,B\n,C").problems
    == ["Line 1: “Other code” is empty.", "Line 3: “Code” is empty."]
  expect read("M\nC") fails Problem { .. }
}

test "an ISIN that begins with ID isn't a heading" {
  expect read("ID1000129000,BD4T6W7\nID1000129000,ID1000129001").items.size == 2
}

test "headings further down a file of pairs, or quotation marks that take in a pair, are refused" {
  for text in [
    "SEDOL,ISIN\nA,B\nTicker,ISIN\nC,D",
    "A,B\nSEDOL,ISIN\nC,D",
    "A,B,\"\nC,D,\"",
    "A,B,\"B shares\nC,D,Pipes 12\"",
  ] {
    expect read(text) fails Problem { .. }
  }
}
