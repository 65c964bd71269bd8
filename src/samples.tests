// Pay runs for the tests. A row is "branch,client,worker,kind,work_week,hours,rate,amount".
import ./pay { Run }
import ./pay_file

pub const last_week = "2026-12-27"
pub const this_week = "2027-01-03"

// Back pay in either run can be for this week.
pub const earlier_week = "2026-12-20"

pub fn csv_text(week: Str, rows: [Text]) -> Text {
  "pay_week,branch,client,worker,kind,work_week,hours,rate,amount\n"
    + rows.map(row => "{week},{row}\n").join("")
}

pub fn last_run(rows: [Text]) -> Run { pay_file.parse("last.csv", csv_text(last_week, rows)) }

pub fn this_run(rows: [Text]) -> Run { pay_file.parse("this.csv", csv_text(this_week, rows)) }
