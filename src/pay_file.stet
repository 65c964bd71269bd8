// Reads a pay run from CSV. A file with any line that can't be read is refused whole, since the
// totals would be wrong without that line.
import csv
import time { Date }
import unicode
import ./pay { Address, Amount, Hours, Line, LineHours, LineRate, Money, Rate, Run }

// `work_week` has to be there even if it's all blank. If a misspelled heading were passed over,
// back pay would count as this week's hours.
const required_columns: List<Text> = [
  "pay_week", "branch", "client", "worker", "kind", "work_week", "hours", "rate", "amount",
]

const optional_columns: List<Text> = ["name", "phone"]

pub table Expected | words: Str {
  filled           | "can't be blank"
  date             | "should be a date such as 2027-01-03"
  same_week        | "differs from the first line's, and a file holds one run"
  quantity         | "should be a number such as 37.5, with at most four decimals and within a million"
  money            | "should be an amount such as -1234.50, in whole cents and within a billion"
}

pub type Problem =
  | missing_column(Text)
  | no_lines
  | bad_cell(line: Size, column: Text, expected: Expected)

Problem is Shown {
  fn text(self) -> Text {
    match self {
      :missing_column(name) => "the heading has no {name} column"
      :no_lines => "it has no pay lines"
      :bad_cell(line, column, expected) => "line {line}: {column} {expected.words}"
    }
  }
}

// `csv.named_reader` would refuse two other columns that have the same name.
type Sheet { reader: csv.Reader, width: Size, positions: Map<Text, Size> }

fn Sheet.new(text: Str) -> Sheet {
  var reader = csv.reader(text, ','), positions = Map<Text, Size>()
  _ = reader.next()
  for at, title in reader.row {
    name = unicode.name_key(title).replace(" ", "_")
    if positions.has(name) {
      fail csv.ParseError { line: reader.line, kind: :duplicate_column }
    }

    if required_columns.has(name) or optional_columns.has(name) { positions[name] = at }
  }

  for name in required_columns {
    if not positions.has(name) { fail Problem.missing_column(name) }
  }

  Sheet { width: reader.row.size, reader, positions }
}

fn Sheet.next(edit self) -> Bool {
  if not @reader.next() { return false }
  if @reader.row.size != @width {
    fail csv.ParseError { line: @reader.line, kind: :wrong_cell_count }
  }

  true
}

pub fn parse(file_name: Str, text: Str) -> Run {
  var sheet = Sheet.new(text)
  file_lines = text.lines()
  var lines = List<Frozen<Line>>(), first_week: Date? = none
  while sheet.next() {
    if sheet.reader.row.all(value => value.is_blank()) { continue }
    week = date(sheet, "pay_week")
    if first_week is not none and first_week != week { fail bad(sheet, "pay_week", :same_week) }
    first_week = week
    lines.push(Frozen.of(read_line(sheet, week, original_text(sheet.reader, file_lines))))
  }

  Run { file_name, week: first_week else fail Problem.no_lines, lines }
}

fn read_line(sheet: Sheet, week: Date, take original: Text) -> Line {
  written = Address {
    branch: filled(sheet, "branch"),
    client: filled(sheet, "client"),
    worker: filled(sheet, "worker"),
    kind: filled(sheet, "kind"),
  }

  worked = if cell(sheet, "work_week").is_empty() { week } else { date(sheet, "work_week") }
  Line {
    number: sheet.reader.line,
    original,
    address: written.key(),
    written,
    name: cell(sheet, "name"),
    phone: cell(sheet, "phone"),
    day: worked,
    period: pay.period_of(worked, week),
    hours: read_hours(cell(sheet, "hours")) else fail bad(sheet, "hours", :quantity),
    rate: read_rate(sheet),
    amount: read_amount(cell(sheet, "amount")) else fail bad(sheet, "amount", :money),
  }
}

// A row spans several of the file's lines if a quoted cell has line breaks.
fn original_text(reader: csv.Reader, file_lines: [Str]) -> Text {
  line_breaks = reader.row.sum(value => value.count("\n"))
  file_lines[reader.line - 1..reader.line + line_breaks].join(" ")
}

fn bad(sheet: Sheet, column: Str, expected: Expected) -> Problem {
  :bad_cell(sheet.reader.line, column, expected)
}

// An optional column that's left out reads as blank.
fn cell(sheet: Sheet, column: Str) -> Text {
  at = sheet.positions.get(column) else return ""
  unicode.trim(sheet.reader.row[at])
}

fn filled(sheet: Sheet, column: Str) -> Text {
  value = cell(sheet, column)
  if value.is_empty() { fail bad(sheet, column, :filled) }
  value
}

fn date(sheet: Sheet, column: Str) -> Date {
  Date.parse(cell(sheet, column)) else fail bad(sheet, column, :date)
}

fn read_hours(text: Str) -> LineHours? {
  if text.is_empty() { 0 } else { LineHours.of(try read_number<Hours>(text)) }
}

fn read_rate(sheet: Sheet) -> LineRate? {
  text = cell(sheet, "rate")
  if text.is_empty() { return none }
  rate = read_number<Rate>(text) else fail bad(sheet, "rate", :quantity)
  checked = LineRate.of(rate) else fail bad(sheet, "rate", :quantity)
  checked
}

fn read_amount(text: Str) -> Amount? { Amount.of(try read_number<Money>(text)) }

// Commas may group the thousands, but only before a decimal point, since "1,250" is one and a
// quarter in much of the world. An exponent is refused, as a spreadsheet writes one only after it
// has dropped digits.
fn read_number<D: Decimal>(text: Str) -> D? {
  if text.has('e') or text.has('E') { return none }
  digits = text.replace(",", "")
  if text.has(',') and not (text.has('.') and digits.with_commas() == text) { return none }
  D.read(digits)
}
