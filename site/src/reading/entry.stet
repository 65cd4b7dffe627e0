// Reads the codes, numbers and dates of one row or one form.
import time { Date }
import unicode
import ./cells
import ./columns { Field }
import ./decimal_mark { reads_two_ways }
import ./reading { Problem }

// One row's cells by their meaning. A form that's filled in by hand makes one of these too.
pub data Entry { texts: Map<Field, Text>, has_decimal_comma: Bool? = false }

pub fn Entry.text(self, field: Field) -> Text { unicode.trim(@texts.get(field) else "") }

// Codes and references are compared between files, so their case and spacing mustn't matter.
pub fn Entry.word(self, field: Field) -> Text { @text(field).replace(" ", "").upper_ascii() }

// A stand-in for a security's code counts as empty, or all that had it would be one holding.
pub fn Entry.code(self, field: Field) -> Text {
  word = @word(field)
  is_stand_in = word is "N/A" | "#N/A"
    or word.bytes.all(byte => byte == '0')
    or not word.char_list().any(c => unicode.is_letter(c) or unicode.is_digit(c))
  if is_stand_in { "" } else { word }
}

pub fn Entry.required_code(self, field: Field) -> Text {
  code = @code(field)
  if code.is_empty() { fail missing(field) }
  code
}

// Returns none for an empty cell, and fails for one that isn't a number, or could be either of two.
pub fn Entry.number<D: Decimal>(self, field: Field) -> D? {
  text = @text(field)
  if text.is_empty() { return none }
  if @has_decimal_comma is none and reads_two_ways(text) {
    fail unreadable(field, text, "clear until the decimal mark is chosen")
  }

  found =
    cells.number<D>(text, @has_decimal_comma == true) else fail unreadable(field, text, "a number")
  found
}

pub fn Entry.date(self, field: Field) -> Date {
  text = @text(field)
  if text.is_empty() { fail missing(field) }
  cells.date(text) else fail unreadable(field, text, "a date such as 30/11/2026")
}

pub fn missing(field: Field) -> Problem { Problem { message: "“{field.label}” is empty." } }

pub fn unreadable(field: Field, text: Str, wanted: Str) -> Problem {
  Problem { message: "“{field.label}” is {text.first_bytes(40)}, which isn't {wanted}." }
}
