// Pay runs for the tests. A row is "branch,client,worker,kind,work_week,hours,rate,amount".
import ./pay { Run }
import ./pay_file

pub const last_week = "2026-12-27"
pub const this_week = "2027-01-03"

// Back pay in either run can be for this week.
pub const earlier_week = "2026-12-20"

const heading = "pay_week,branch,client,worker,kind,work_week,hours,rate,amount"

pub fn csv_text(week: Str, rows: [Text], columns: Str = heading) -> Text {
  "{columns}\n" + rows.map(row => "{week},{row}\n").join("")
}

// Each row ends with a name and a phone number.
pub fn named_csv_text(week: Str, rows: [Text]) -> Text {
  csv_text(week, rows, "{heading},name,phone")
}

pub fn named_run(week: Str, rows: [Text]) -> Run {
  pay_file.parse("pay.csv", named_csv_text(week, rows))
}

pub fn last_run(rows: [Text]) -> Run { pay_file.parse("last.csv", csv_text(last_week, rows)) }

pub fn this_run(rows: [Text]) -> Run { pay_file.parse("this.csv", csv_text(this_week, rows)) }

// These two runs have all five causes, and one miscalculated amount.
pub const mixed_last: List<Text> = [
  "North,Acme,W1,Basic,,40,15,600",
  "South,Bolt,W2,Basic,,40,20,800",
]

pub const mixed_this: List<Text> = [
  "North,Acme,W1,Basic,,44,16,704",
  "North,Acme,W1,Basic,2026-12-20,2,15,30",
  "South,Bolt,W3,Basic,,10,20,2000",
]
