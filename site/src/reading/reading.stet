// What reading a file comes to, and how she's told of the lines that it couldn't use.
import ./rows { Row }

// Why a file or a row can't be used, as a whole sentence.
pub data Problem { message: Text }

// What a file's rows came to. It mustn't be used if there are problems, since a row that was
// dropped would look like a missing holding. `notes` are things that she should know.
pub data Reading<T> { items: List<T> = [], problems: List<Text> = [], notes: List<Text> = [] }

pub fn Reading.refuse(edit self, row: Row, problem: Problem) {
  @problems.push(at_line(row, problem.message).message)
}

pub fn at_line(row: Row, message: Str) -> Problem {
  Problem { message: "Line {row.line}: {message}" }
}

// Every line is named, however many there are, since any of them may be a holding.
pub fn left_out(what: Str, lines: [Int]) -> List<Text> {
  if lines.is_empty() { [] } else { ["Left out as {what}: {line_numbers(lines)}."] }
}

pub fn line_numbers(lines: [Int]) -> Text {
  numbers = lines.map(line => "{line}").join(", ")
  if lines.size == 1 { "line {numbers}" } else { "lines {numbers}" }
}
