import ./holdings
import ./rows { max_rows }

fn statement(text: Str) -> Sheet {
  Sheet(text, Shape { ..holdings.shape, fields: [:code, :quantity, :price, :value] }, "GBP")
}

test "the headings are found under a title, whatever they're called" {
  sheet = statement(
    "Bank plc\nAs at 30/11/2026\n\nUnits,ISIN,Price (local),Value (local),Value (GBP)\n5, gb 01 ,2,10,8\n"
  )
  expect sheet.titles == ["Bank plc", "As at 30/11/2026"] and sheet.rows[0].line == 5
  entry = sheet.entry(sheet.rows[0])
  expect (entry.code(:code), entry.text(:quantity), entry.text(:price), entry.text(:value))
    == ("GB01", "5", "2", "8")
}

test "pasted rows and continental files are read" {
  pasted = statement("Code\tQuantity\nA\t1,200\n")
  expect pasted.entry(pasted.rows[0]).number<Sample>(:quantity) == 1_200
  continental = statement("Code;Quantity;Price\nA;1.200;3,5\n")
  expect continental.entry(continental.rows[0]).number<Sample>(:quantity) == 1_200
}

test "only a file with semicolons is in doubt, and only over the columns that are used" {
  for (text, doubtful) in [
    ("Code;Quantity\nA;1.200", some("1.200")),
    ("Code;Quantity;Weight\nA;1.200;2.5", none),
    ("Code;Quantity\nA;1.200\nB;1.200.000", none),
    ("Code;Quantity;Kurs\n1.001;5;3,125", none),
    ("Code\tQuantity\nA\t1,200", none),
    ("Code,Quantity\nA,\"1,200\"", none),
  ] {
    expect statement(text).doubtful_number() == doubtful
  }

  var corrected = statement("Code;Quantity;Kurs\nA;5;3,125")
  corrected.layout.columns[:price] = 2
  expect corrected.doubtful_number() == "3,125"
}

test "a comma that splits a number is noticed" {
  sheet = statement("Code,Quantity\nA,1,200\n")
  expect sheet.entry(sheet.rows[0]) fails Problem {
    message: "It has more cells than there are headings.",
  }
}

test "a first holding isn't mistaken for the headings" {
  expect statement("A,100,2\nB,50,3") fails Problem {
    message: "The rows need their headings above them.",
  }
}

test "a first holding isn't mistaken for the headings even if its code is a word for a column" {
  expect statement("UNITS,100,2\nB,50,3") fails Problem {
    message: "The rows need their headings above them.",
  }
}

test "a file that's empty, broken or too long is refused" {
  for text in [
    "",
    "Code,Quantity\n",
    "Code,Quantity\n\"A,1\n",
    "Code,Quantity\n{"A,1\n".repeat(max_rows)}",
  ] {
    expect statement(text) fails Problem { .. }
  }
}

test "a line above the headings that could be a holding is named" {
  sheet = statement("Account,12345\nA,1000,10\nCode,Quantity,Price\nB,50,3")
  expect sheet.rows.size == 1 and sheet.notes == ["Left out as a title: line 2."]
}

test "a name may be quoted over two lines even with figures on both sides of it" {
  text = "Code,Quantity,Name,Price,Value\n0263494,1000,\"National Bank,\nCanada\",10,10000"
  expect statement(text).rows.size == 1
}

test "a stray quotation mark is found whatever the columns are called, or lines end in" {
  text = each(
    "Stock,Title,Held,Px\nA,\"B shares,1000,10\nB,Pipes 12\",500,10",
    "Code,Name,Quantity,Price\rA,\"B shares,1000,10\rB,Pipes 12\",500,10",
    "Code,Name,Quantity,Price\r\nA,\"B shares,1000,10\r\nB,Pipes 12\",500,10",
    "Code,Quantity,Price,Name\n\"UK shares\nB,500,10,Pipes 12\"",
    "Code,Name,Sector,Quantity,Price\nA,\"Bank,\nCanada\",\"B shares,1000,10\nB,,\",500,10",
    "Name,Sector,Code,Quantity,Price,Value\n\",\",B,500,10,5000",
  )
  _ = statement(text) catch problem {
    expect problem.message.starts_with("Line 2: A quotation mark")
    return
  }

  panic("it was read")
}
