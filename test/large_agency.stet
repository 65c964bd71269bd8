// Types into the built program, PROGRAM, on a terminal of its own, with two very large runs.
import exec
import io
import net
import settings
import tasks
import extra/tui

const workers = 100_000

// Every worker has 40 hours at 15. This week the first is paid 16, and each tenth works 64 hours.
// Every second worker moves to the next client, unless they're all at one.
fn run_text(week: Str, is_this_week: Bool, is_one_client: Bool) -> Text {
  var text = "pay_week,branch,client,worker,kind,work_week,hours,rate,amount\n"
  for worker in 1..=workers {
    hours = if is_this_week and worker % 10 == 0 { 64 } else { 40 }
    rate = if is_this_week and worker == 1 { 16 } else { 15 }
    client = worker % 70 + if is_this_week and worker % 2 == 0 { 1 } else { 0 }
    place = if is_one_client { "North,Acme" } else { "Branch {worker % 7},Client {client}" }
    text.add("{week},{place},W{worker},Basic,,{hours},{rate},{hours * rate}\n")
  }

  text
}

// Types the keys, and plays the output on `screen`, a terminal emulator, until it shows `text`.
fn press(terminal: net.Conn, edit screen: tui.Pane, keys: Str, text: Str) {
  terminal.add(keys.bytes)
  while not screen.frame(0).text().contains(text) {
    output = tasks.limit_waits(60s, () => terminal.next()) catch _ { none }
    _ = screen.push(output else panic("it didn't show {text}, but {screen.frame(0).text()}"))
  }
}

// Starts the program on the two runs, lets `type_keys` use it, and quits.
fn with_program<E>(is_one_client: Bool, type_keys: fn(net.Conn, edit tui.Pane) fails E) {
  io.save("last.csv", run_text("2026-12-27", is_this_week: false, is_one_client))
  io.save("this.csv", run_text("2027-01-03", is_this_week: true, is_one_client))
  program = settings.path("PROGRAM") else panic("PROGRAM isn't set")
  options = exec.Start {
    input: :terminal,
    output: :terminal,
    rows: 24,
    columns: 80,
    input_permit: exec.any_input(),
  }

  // No option can follow an interpolated Command, so env starts the program by its path.
  command: exec.Command = "env -- {exec.any_argument(program)} last.csv this.csv --report why.txt"
  :started(child) = exec.start(command, options) else panic("it didn't start")
  terminal = Exec.stream(child, :input) else panic("it has no terminal")
  var screen = tui.Pane.new(80, 24, 0)
  press(terminal, edit screen, "", "Up 3,600,040.00 (6.0%)")
  type_keys(terminal, edit screen)
  terminal.add("q".bytes)

  // Read to the end, since it can't end while the terminal's buffer is full.
  while tasks.limit_waits(10s, () => terminal.next()) is not none {}
  if not exec.wait_for_end(child) is :exited(0) { panic("it didn't end cleanly") }
}

fn browse_and_mark() {
  with_program(is_one_client: false, (terminal, edit screen) => {
    // The long weeks are all the same size, so W10's is first.
    press(terminal, edit screen, "", "10,000 open, 600,000.00 over and nothing under")
    press(terminal, edit screen, "f ", "9,999 open, 599,940.00 over")
    press(terminal, edit screen, "\r", "✓ Long week +60.00: 64 hours at all clients")
    press(terminal, edit screen, "\x7f\x7f", "by branch")
    press(terminal, edit screen, "4\r\r\r\r", "Line 2:  40 h × 16.00 = 640.00")
    press(terminal, edit screen, "bc", "1 call to make")
  })

  saved = io.read_text("bookmarks/2027-01-03.json")
  if not saved.contains("W1") { panic("no bookmark was saved") }
  if not saved.contains("w10") { panic("no tick was saved") }
}

fn report_every_worker() {
  with_program(is_one_client: true, (terminal, edit screen) => {
    press(terminal, edit screen, "\r\rw", "The report was written to why.txt.")
  })

  report = io.read_text("why.txt")
  rows = report.lines().count(line => line.contains(" 600.00 ") and line.starts_with("W"))
  if rows != workers { panic("the report has {rows} rows") }
}

fn main() {
  browse_and_mark()
  report_every_worker()
}
