// Reads pairs of codes that are one security, from a sheet or from a form.
import ../rules/matches { Pair }
import ./columns { Field }
import ./entry { Entry }
import ./reading { Reading }
import ./sheet { Sheet }

pub const fields: List<Field> = [:code, :other_code]

pub fn read_pairs(sheet: Sheet) -> Reading<Pair> {
  var reading = Reading<Pair> { notes: sheet.notes }
  for row in sheet.rows {
    reading.items.push(read_pair(sheet.entry(row))) catch problem { reading.refuse(row, problem) }
  }

  reading
}

pub fn read_pair(entry: Entry) -> Pair {
  (entry.required_code(:code), entry.required_code(:other_code))
}
