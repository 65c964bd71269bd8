// Helpers for the tests that run the real main on a simulated machine.
import extra/tui
import server/scenarios { CommandResult, HostProcess, becomes_true, start_command, write_file }
import ./samples

pub const last_csv = samples.csv_text(samples.last_week, [
  "North,Acme,W1,Basic,,40,15,600", "North,Acme,W2,Basic,,20,20,400",
])

pub const this_csv = samples.csv_text(samples.this_week, [
  "North,Acme,W1,Basic,,40,16,640", "North,Acme,W2,Basic,,23,20,460",
])

pub const w1_underpaid = "North,Acme,W1,Basic,,40,15,60"
pub const w2_overpaid = "South,Bolt,W2,Basic,,40,15,6000"
pub const marks_file = "bookmarks/2027-01-03.json"

pub fn write_runs() {
  write_file("last.csv", last_csv)
  write_file("this.csv", this_csv)
}

pub fn write_this(rows: [Text]) {
  write_file("this.csv", samples.csv_text(samples.this_week, rows))
}

pub fn write_two_findings() {
  write_file("last.csv", samples.csv_text(samples.last_week, ["North,Acme,W1,Basic,,40,15,600"]))
  write_this([w1_underpaid, w2_overpaid])
}

pub fn screen(app: HostProcess) -> Text {
  var pane = tui.Pane.new(80, 24, 0)
  _ = pane.push(app.terminal_output().bytes)
  pane.frame(0).text()
}

pub fn wait_for(app: HostProcess, expected: Str) {
  expect becomes_true(1s, () => screen(app).contains(expected))
}

pub fn start(arguments: Str = "") -> HostProcess {
  app = start_command("last.csv this.csv{arguments}", has_terminal: true)
  wait_for(app, "Agency")
  app
}

pub fn press(app: HostProcess, keys: Str, expected: Str) {
  app.type_text(keys)
  wait_for(app, expected)
}

pub fn refused(message: Str) -> CommandResult {
  CommandResult { exit_code: 1, stderr: "why-payroll-moved: {message}\n" }
}
