// Reads text that has columns of numbers, and says what can be wrong with an input file.

pub table Problem   | message: LogLine {
  not_a_number      | "expected a number"
  bad_columns       | "expected one or two columns, and the same number on every line"
  huge_acceleration | "the acceleration is out of range"
  too_few_samples   | "a recording needs at least two samples"
  no_step           | "there's no column of times, so give the time step with --step"
  bad_step          | "the time step has to be from 1e-9 to 1e9 seconds"
  uneven_times      | "the times aren't evenly spaced"
  bad_header        | "expected the number of samples (NPTS) and the time step (DT) in seconds"
  not_in_g          | "expected accelerations IN UNITS OF G"
  wrong_count       | "the number of samples isn't what the header says"
  cut_short         | "the last number has no line break after it, so it may be cut short"
  bad_target        | "expected a period from 1e-9 to 1e9 seconds, and a positive acceleration in g"
  empty_target      | "the target has no periods"
}

// `line` counts from 1, and is none if the problem is with the file as a whole.
pub data BadFile { problem: Problem, line: Int? = none }

BadFile is Shown {
  fn text(self) -> LogLine {
    if @line is some(line) { "line {line}: {@problem.message}" } else { @problem.message }
  }
}

pub data Row { line: Int, first: F64, second: F64? }

pub fn number(word: [u8], line: Int) -> F64 {
  word.to_float() else fail BadFile { problem: :not_a_number, line }
}

fn read_row(content: [u8], line: Int) -> Row {
  (first, rest) = if content.find_in(blank) is some(at) and not content.has(',') {
    (content[..at], some(content[at..]))
  } else {
    content.cut(',')
  }

  row = Row { line, first: number(first.trim(), line), second: none }
  second = (rest else return row).trim()
  if second.find_in(separators) is not none { fail BadFile { problem: :bad_columns, line } }
  Row { ..row, second: number(second, line) }
}

const blank = ascii_set(" \t")
const separators = ascii_set(" \t,")

// Reads rows of one or two numbers, with spaces or a comma between them. A # begins a comment.
pub fn read_rows(text: [u8]) -> List<Row> {
  var rows = List<Row>(), line = 0
  for whole in (text.strip_prefix("\u{feff}") else text).split('\n') {
    line += 1
    content = whole.cut('#').0.trim()
    if content.is_empty() { continue }

    row = read_row(content, line)
    if rows.first() is some(top) and (top.second is none) != (row.second is none) {
      fail BadFile { problem: :bad_columns, line }
    }

    rows.push(row)
  }

  rows
}

expect read_rows("\u{feff}# t a\r\n0\t 1.5 # note\r\n\n .5 , -2E-1")
  == [Row { line: 2, first: 0.0, second: 1.5 }, Row { line: 4, first: 0.5, second: -0.2 }]

test "what isn't a row of numbers is refused" {
  (text, problem) = each(
    ("0 0\n1 x", Problem.not_a_number),
    ("0 0\n1 nan", Problem.not_a_number),
    ("0 0\n1 1e999", Problem.not_a_number),
    ("0 0\n1,", Problem.not_a_number),
    ("0 0\n1,,2", Problem.bad_columns),
    ("0 0\n1 2 3", Problem.bad_columns),
    ("0 0\n1", Problem.bad_columns),
    ("0\n1 2", Problem.bad_columns),
  )

  expect read_rows(text) fails BadFile { problem, line: 2 }
}
