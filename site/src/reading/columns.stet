// What a file's columns may mean, and how that's guessed from their headings.

// `headings` lists what the column may be called, with the likeliest first. A file of pairs has its
// own way to find its columns, so the other code has none.
pub table Field | label: Str        | headings: Str {
  code          | "Code"            | "isin,code,security code,sedol,cusip,ticker,security id,identifier"
  name          | "Name"            | "name,security name,security description,description,security,investment,asset"
  quantity      | "Quantity"        | "quantity,settled quantity,settled units,units,shares,nominal,qty,holding"
  price         | "Price"           | "price,local price,price local,market price,unit price,bid price,mid price"
  currency      | "Currency"        | "currency,ccy,price currency,local currency"
  rate          | "Exchange rate"   | "exchange rate,fx rate,rate,fx"
  value         | "Value"           | "base value,market value,value,valuation"
  date          | "Date"            | "date,ex date,effective date,as at,as of,valuation date,statement date"
  reference     | "Reference"       | "reference,ref,trade reference,trade id,deal number,id"
  side          | "Buy or sell"     | "buy or sell,buy sell,side,direction,type"
  dealt         | "Trade date"      | "trade date,dealt,deal date,date"
  settles       | "Settlement date" | "settlement date,settle date,settles,settlement,value date"
  amount        | "Amount"          | "base amount,amount,net amount,consideration"
  event         | "Type"            | "type,event,event type"
  gets          | "New shares"      | "new shares,new,receive"
  gives         | "Old shares"      | "old shares,old,for every,for"
  new_code      | "New code"        | "new code,new isin,into"
  other_code    | "Other code"      | ""
}

pub fn Field.is_number(self) -> Bool {
  self is :quantity | :price | :rate | :value | :amount | :gets | :gives
}

pub fn guess_columns(headings: [Text], fields: [Field], currency: Str) -> Map<Field, Int> {
  var columns = Map<Field, Int>()
  for field in fields {
    if guess_column(headings, field, currency) is some(column) { columns[field] = column }
  }

  columns
}

// A file may give a sum both in its own currency and in the fund's, and the fund's is wanted.
pub fn guess_column(headings: [Text], field: Field, currency: Str) -> Int? {
  whole = headings.map(heading => letters(heading))
  short = headings.map(heading => letters(heading.cut('(').0))
  endings: List<Str> = if field is :value | :amount { [currency, "base", ""] } else { [""] }
  for ending in endings {
    for name in field.headings.split(',') {
      if whole.find(letters("{name}{ending}")) is some(column) { return column }
    }
  }

  for name in field.headings.split(',') {
    if short.find(letters(name)) is some(column) { return column }
  }

  none
}

pub fn letters(heading: Str) -> Text {
  heading.lower_ascii().bytes.filter(byte => byte is 'a'..='z').utf8_lossy()
}
