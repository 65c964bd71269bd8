// Reads a pay run from CSV. A file with any line that can't be read is refused whole, since the
// totals would be wrong without that line.
import csv
import time { Date }
import unicode
import ./pay { Address, Amount, Hours, Line, LineHours, LineRate, Money, Rate, Run }

// `work_week` has to be there even if it's all blank. If a misspelled heading were passed over,
// back pay would count as this week's hours.
const required_columns: List<Text> = [
  "pay_week", "branch", "client", "worker", "kind", "work_week", "hours", "rate", "amount",
]

pub table Expected | words: Str {
  filled           | "can't be blank"
  date             | "should be a date such as 2027-01-03"
  same_week        | "differs from the first line's, and a file holds one run"
  quantity         | "should be a number such as 37.5, with at most four decimals and within a million"
  money            | "should be an amount such as -1234.50, in whole cents and within a billion"
}

pub type Problem =
  | missing_column(Text)
  | no_lines
  | bad_cell(line: Size, column: Text, expected: Expected)

Problem is Shown {
  fn text(self) -> Text {
    match self {
      :missing_column(name) => "the heading has no {name} column"
      :no_lines => "it has no pay lines"
      :bad_cell(line, column, expected) => "line {line}: {column} {expected.words}"
    }
  }
}

pub fn parse(file_name: Str, text: Str) -> Run {
  var reader = csv.named_reader(text, ',')
  reader.rename_columns(name => unicode.name_key(name).replace(" ", "_"))
  for name in required_columns {
    if not reader.names.has(name) { fail Problem.missing_column(name) }
  }

  file_lines = text.lines()
  var lines = List<Frozen<Line>>(), first_week: Date? = none
  while reader.next() {
    if reader.row.all(value => value.is_blank()) { continue }
    week = date(reader, "pay_week")
    if first_week is not none and first_week != week { fail bad(reader, "pay_week", :same_week) }
    first_week = week
    lines.push(Frozen.of(read_line(reader, week, original_text(reader, file_lines))))
  }

  Run { file_name, week: first_week else fail Problem.no_lines, lines }
}

fn read_line(reader: csv.Reader, week: Date, take original: Text) -> Line {
  written = Address {
    branch: filled(reader, "branch"),
    client: filled(reader, "client"),
    worker: filled(reader, "worker"),
    kind: filled(reader, "kind"),
  }

  worked = if cell(reader, "work_week").is_empty() { week } else { date(reader, "work_week") }
  Line {
    number: reader.line,
    original,
    address: written.key(),
    written,
    name: cell(reader, "name"),
    phone: cell(reader, "phone"),
    period: pay.period_of(worked, week),
    hours: read_hours(cell(reader, "hours")) else fail bad(reader, "hours", :quantity),
    rate: read_rate(reader),
    amount: read_amount(cell(reader, "amount")) else fail bad(reader, "amount", :money),
  }
}

// A row spans several of the file's lines if a quoted cell has line breaks.
fn original_text(reader: csv.Reader, file_lines: [Str]) -> Text {
  line_breaks = reader.row.sum(value => value.count("\n"))
  file_lines[reader.line - 1..reader.line + line_breaks].join(" ")
}

fn bad(reader: csv.Reader, column: Str, expected: Expected) -> Problem {
  :bad_cell(reader.line, column, expected)
}

// An optional column that's left out reads as blank.
fn cell(reader: csv.Reader, column: Str) -> Text { unicode.trim(reader.get(column) else "") }

fn filled(reader: csv.Reader, column: Str) -> Text {
  value = cell(reader, column)
  if value.is_empty() { fail bad(reader, column, :filled) }
  value
}

fn date(reader: csv.Reader, column: Str) -> Date {
  Date.parse(cell(reader, column)) else fail bad(reader, column, :date)
}

fn read_hours(text: Str) -> LineHours? {
  if text.is_empty() { 0 } else { LineHours.of(try read_number<Hours>(text)) }
}

fn read_rate(reader: csv.Reader) -> LineRate? {
  text = cell(reader, "rate")
  if text.is_empty() { return none }
  rate = read_number<Rate>(text) else fail bad(reader, "rate", :quantity)
  checked = LineRate.of(rate) else fail bad(reader, "rate", :quantity)
  checked
}

fn read_amount(text: Str) -> Amount? { Amount.of(try read_number<Money>(text)) }

// Commas may group the thousands, but only before a decimal point, since "1,250" is one and a
// quarter in much of the world. An exponent is refused, as a spreadsheet writes one only after it
// has dropped digits.
fn read_number<D: Decimal>(text: Str) -> D? {
  if text.has('e') or text.has('E') { return none }
  digits = text.replace(",", "")
  if text.has(',') and not (text.has('.') and digits.with_commas() == text) { return none }
  D.read(digits)
}
