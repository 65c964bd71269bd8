const heading = "pay_week,branch,client,worker,kind,work_week,hours,rate,amount\n"

fn parse_rows(rows: Str) -> Run { parse("pay.csv", heading + rows) }

// Reads a line that has these four cells: work_week, hours, rate and amount.
fn line_with(cells: Str) -> Line {
  parse_rows("2027-01-03,North,Acme,W1,Basic,{cells}").lines[0].value
}

fn refusal(text: Str) -> Text {
  _ = parse("pay.csv", text) catch e { return "{e}" }
  "accepted"
}

test "columns are found by name, as a spreadsheet writes them" {
  row = `"1,234.50", 12.345 ,100,,Basic,W1,"Lee, Ann", ACME ,North,2027-01-03,555-0101,x`
  run = parse(
    "pay.csv",
    "\u{feff}Amount,Rate,Hours,Work Week,Kind,Worker,Name,Client,Branch,Pay week,Phone,Other\r\n"
      + "\r\n,,,,,,,,,,,\r\n{row}\r\n",
  )
  expect run.week.text() == "2027-01-03" and run.lines.size == 1
  expect run.lines[0].value == Line {
    number: 4,
    original: row,
    written: Address { branch: "North", client: "ACME", worker: "W1", kind: "Basic" },
    address: Address { branch: "north", client: "acme", worker: "w1", kind: "basic" },
    name: "Lee, Ann",
    phone: "555-0101",
    day: run.week,
    period: :current,
    hours: 100,
    rate: 12.345,
    amount: 1234.50,
  }
}

test "two other columns may have the same name" {
  expect refusal("{heading.trim()},Notes,Notes\n2027-01-03,North,Acme,W1,Basic,,1,1,1,a,b")
    == "accepted"
}

type OtherColumn { name: Int where 0 <= it <= 4, position: u8 }

test "other columns change nothing, whatever they're called and wherever they are" (
  others: List<OtherColumn>,
) {
  row = "2027-01-03,North,Acme,W1,Basic,2026-12-20,2,15,30"
  var names = heading.trim().split(',').list(), cells = row.split(',').list()
  for other in others {
    at = other.position % (names.size + 1)
    names.insert(at, ["", "Notes", "notes", "Cost code", "cost_code"][other.name])
    cells.insert(at, "9")
  }

  line = parse("pay.csv", "{names.join(",")}\n{cells.join(",")}").lines[0].value
  expect Line { ..line, original: row } == parse_rows(row).lines[0].value
}

test "a column that's read can't be there twice" {
  name = each("Amount", "Work Week", "phone")
  expect refusal("{heading.trim()},phone,{name}\n2027-01-03,North,Acme,W1,Basic,,1,1,1,,")
    == "two columns have the same name, on line 1"
}

test "a row with a cell too many or too few is refused" {
  expect refusal("{heading}2027-01-03,North,Acme,W1,Basic,{each(",,,1,250.00", ",,1")}")
    == "a row has a different number of cells than the header, on line 2"
}

test "a row with a line break in it is kept whole" {
  run = parse_rows(
    "2027-01-03,North,\"Acme\nLtd\",W1,Basic,,,,1\n2027-01-03,North,Acme,W2,Basic,,,,2"
  )
  expect run.lines.map(line => line.number) == [2, 4]
  expect run.lines[0].original == `2027-01-03,North,"Acme Ltd",W1,Basic,,,,1`
}

test "a flat amount has no hours or rate, and may be negative" {
  line = line_with(",,,-50")
  expect line.hours == 0 and line.rate is none and line.amount == -50
}

test "a week is the seven days that end on pay_week" {
  expect line_with("{each("", "2027-01-03", "2026-12-28")},,,1").period is :current
  expect line_with("2026-12-27,,,1").period is :earlier(_)
  expect line_with("{each("2027-01-04", "9999-12-31")},,,1").period is :later(_)
}

test "an amount that could be misread is refused" {
  amount = each("", "abc", "1.005", "1,250", "12,34.00", "1.2,50", "1.2E+3", "$5", "1000000000.01")
  expect line_with(",,,\"{amount}\"") fails Problem.bad_cell(2, "amount", :money)
}

expect line_with(`,,,"-1,000,000,000.00"`).amount == -1_000_000_000

test "a refusal says where the mistake is" {
  good = "2027-01-03,North,Acme,W1,Basic,,1,1,1\n"
  expect refusal(heading) == "it has no pay lines"
  expect refusal("") == "the heading has no pay_week column"
  expect refusal(heading.replace("work_week", "worked") + good)
    == "the heading has no work_week column"
  expect refusal(heading + good + good.replace("W1", " ")) == "line 3: worker can't be blank"
  expect refusal(heading + good + good.replace("01-03", "01-10"))
    .starts_with("line 3: pay_week differs")
  expect refusal(heading + good + "2027-01-03,North\n").contains("line 3")
  expect line_with("3/1/27,1,1,1") fails Problem.bad_cell(2, "work_week", :date)
  expect line_with(",37:30,1,1") fails Problem.bad_cell(2, "hours", :quantity)
  expect line_with(",1,1000001,1") fails Problem.bad_cell(2, "rate", :quantity)
}

test "any text in a quoted cell is read or refused" (client: Text, amount: Text) {
  quoted = [client, amount].map(value => "\"" + value.replace("\"", "\"\"") + "\"")
  run = parse_rows("2027-01-03,North,{quoted[0]},W1,Basic,,,,{quoted[1]}") catch Problem(_) {
    return
  }

  expect run.lines[0].written.client == unicode.trim(client)
}
