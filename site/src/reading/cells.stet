// Reads numbers and dates as statements write them. Anything doubtful is refused, since a figure
// that's misread would show up as a difference that isn't there.
import time { Date }

const currency_signs: [Str; 4] = ["£", "$", "€", "¥"]

// Reads a number such as 1,234.50, £12 or (7.25). Places that the type doesn't have are rounded.
pub fn number<D: Decimal>(text: Str, has_decimal_comma: Bool = false) -> D? {
  var bare = text.replace("\u{a0}", " ").replace("\u{202f}", " ").replace("−", "-")
  for sign in currency_signs { bare = bare.replace(sign, "") }
  (is_negative, digits) = without_sign(bare.trim())
  (whole, fraction) = if has_decimal_comma { digits.cut(',') } else { digits.cut('.') }
  places = fraction else ""
  if (whole.is_empty() and places.is_empty()) or not are_digits(places) { return none }
  plain =
    try ungrouped(whole.replace(" ", if has_decimal_comma { "." } else { "," }), has_decimal_comma)

  // Reading one more place than the type has is enough to round half up.
  kept = places.pad_end(D.places + 1, '0').first_bytes(D.places + 1)
  units = try (try "{plain}{kept}".to_int()).mul_div(if is_negative { -1 } else { 1 }, 10, :half_up)
  D.units(units)
}

fn without_sign(text: Str) -> (Bool, Str) {
  if text.strip_prefix("(")?.strip_suffix(")") is some(inner) { return (true, inner.trim()) }
  if text.strip_prefix("-") is some(rest) { return (true, rest.trim()) }
  (false, text.strip_prefix("+") else text)
}

fn are_digits(text: Str) -> Bool { text.bytes.all(byte => byte.is_digit()) }

// Thousands have to come in threes, which is what catches the wrong decimal mark in 12,50.
fn ungrouped(whole: Str, has_decimal_comma: Bool) -> Text? {
  groups = if has_decimal_comma { whole.split('.').list() } else { whole.split(',').list() }
  if not groups.all(are_digits) { return none }
  if groups.size > 1 {
    if not (1 <= groups[0].size <= 3) or groups[0].starts_with("0") { return none }
    if groups[1..].any(group => group.size != 3) { return none }
  }

  groups.join("")
}

// Reads a date such as 2026-11-30, 30/11/2026 or 30-Nov-26. The day comes before the month.
pub fn date(text: Str) -> Date? {
  spaced = text.replace("-", " ").replace("/", " ").replace(".", " ")
  [first, middle, last] = spaced.words().list() else return none
  (year, day) = if first.size == 4 { (first, last) } else { (last, first) }
  if not are_digits(year) or (year.size != 2 and year.size != 4) { return none }
  century = if year.size == 2 { 2000 } else { 0 }
  Date.of(century + try year.to_int(), try month(middle), try day.to_int())
}

fn month(word: Str) -> Int? {
  if are_digits(word) { return word.to_int() }
  if word.size < 3 { return none }
  position = time.month_names.find_where(name => name.lower_ascii().starts_with(word.lower_ascii()))
  1 + try position
}

// Finds the date at the end of a title, such as "Valuation as at 30 November 2026".
pub fn date_in(title: Str) -> Date? {
  words = title.words().list()
  date(try words.last()) else date(words[max(0, words.size - 3)..].join(" "))
}
