// why-payroll-moved LAST THIS
//
// Loads two weekly pay runs, and lets the user drill into the difference between them.
import cli
import io
import screen_io { ScreenIo }
import system
import terminal
import time { Date }
import extra/term_ui as ui
import ./browser { Browser }
import ./long_weeks { Limit }
import ./marks { Location, Saved }
import ./pay { Hours, Run }
import ./pay_file
import ./report
import ./report_file
import ./view

// Explains the difference between two weekly pay runs. Each is a CSV file with the columns
// pay_week, branch, client, worker, kind, work_week, hours, rate and amount.
data Options {
  last: cli.File,
  this: cli.File,
  bookmarks: cli.File?,  // keep bookmarks and ticks here, and not in bookmarks/WEEK.json
  max_hours: MaxHours?,  // a week of one kind of pay is long above N hours, and not 60
  report: cli.File?,     // when w is pressed, write the open level here as plain text
}

type MaxHours = F64 where 0.0 < it < F64.infinity(), "must be a positive number"

Options is cli.Cli {
  last as "LAST", this as "THIS", max_hours as "--max-hours N", report as "--report FILE"
}

fn Options.hours_limit(self) -> Limit {
  given = @max_hours else return long_weeks.usual_limit

  // No week can be over a limit that's too large for Hours.
  Hours.from_float(given, :half_up) else Hours.units(Int.max_value())
}

fn Options.marks_location(self, week: Date) -> Location {
  if @bookmarks is some(file) { Location.chosen(file.path()) } else { Location.usual(week) }
}

// Only the marks and report_file modules write a file.
claim never uses files except [io.read_text, marks.load, marks.save, report_file.save]

claim never uses report_file.save except [write_report]

// The marks that are shown come from their file, at the start and after each save, and never from a
// key.
claim never uses show_saved except [load_marks, save_mark]
claim never uses Browser.set_bookmarks except [show_saved]
claim never uses Browser.set_ticks except [show_saved]

// How long the program has to finish after a signal such as SIGTERM.
const time_to_stop = 5s

type Failure { message: Text }

fn load(path: Path, file_name: Str) -> Run {
  text = io.read_text(path) catch e { fail Failure { message: "{e.unquoted()}" } }
  pay_file.parse(file_name, text) catch e { fail Failure { message: "{file_name}: {e}" } }
}

// Returns the earlier run first, whichever way round the files were given.
fn load_both(options: Options) -> (Run, Run) {
  first = load(options.last.path(), options.last.text())
  second = load(options.this.path(), options.this.text())
  if first.week == second.week {
    fail Failure { message: "both files are for the week ending {first.week}" }
  }

  if first.week < second.week { (first, second) } else { (second, first) }
}

fn load_marks(location: Location, edit browser: Browser) {
  claim before show_saved(shown, _) { last marks.load returned saved and saved == shown }

  held = marks.load(location) catch e {
    fail Failure { message: "can't read the bookmarks in {location.path.display()}: {e}" }
  }

  show_saved(held, edit browser)
}

// Saves the bookmark or tick that the last key asked for. It's shown only once it's saved.
fn save_mark(location: Location, edit browser: Browser) {
  claim before show_saved(shown, _) {
    (last marks.save returned saved and saved == shown)
      or (last marks.load returned loaded and loaded == shown)
  }

  claim browser.calls == old browser.calls
    or marks.save returned _
    or (old browser.unsaved is some(asked) and not asked.is_marked and marks.load returned _)

  change = browser.unsaved.take() else return
  show_saved(marks.save(location, change), edit browser) catch e {
    // A save can fail after it has replaced the file. A new mark still isn't shown, since it may
    // not survive a power cut.
    if change.is_marked {
      outcome = if marks.may_have(location, change.mark) { "may have been" } else { "wasn't" }
      browser.notice = "The {change.mark.noun()} {outcome} saved: {e}"
    } else {
      browser.notice = "The {change.mark.noun()} may not have been removed: {e}"
      if change.mark is :tick(tick) { browser.withdraw_tick(tick) }
      show_saved(marks.load(location) catch _ { return }, edit browser)
    }
  }
}

fn show_saved(saved: Saved, edit browser: Browser) {
  claim browser.calls.map(call => call.written) == saved.bookmarks
  claim browser.ticks.value == saved.ticks

  browser.set_bookmarks(saved.bookmarks)
  browser.set_ticks(saved.ticks)
}

// Writes the report, if the last key asked for it.
fn write_report(options: Options, marks_location: Location, edit browser: Browser) {
  claim if not old browser.wants_report { report_file.save never called }
  claim not browser.wants_report

  // The user stays just where they were.
  claim browser.trail == old browser.trail
    and browser.cause == old browser.cause
    and browser.selected == old browser.selected

  if not replace(edit browser.wants_report, false) { return }
  file = options.report else {
    browser.notice = "To write a report, start the program with --report FILE."
    return
  }

  kept = report_file.Kept {
    last: options.last.path(),
    this: options.this.path(),
    marks: marks_location,
  }

  browser.notice = report_file.save(file.path(), report.text(browser), kept).notice(file.text())
}

fn run(options: Options) -> ui.Ending {
  (last, this) = load_both(options)
  var browser = Browser.new(last, this, options.hours_limit()) catch e {
    fail Failure { message: "{e}" }
  }

  marks_location = options.marks_location(this.week)
  load_marks(marks_location, edit browser)
  browser.can_report = options.report is not none

  // No key uses Alt, so Esc and a quick second key are two keys.
  screen_options = ui.Options { uses_alt: false }
  (ending, received) = terminal.full_screen(time_to_stop, screen => with ScreenIo = screen.io() {
    ui.run(
      edit browser,
      screen_options,
      (edit draft, edit provider) => with ui.View = edit provider {
        view.show(edit draft)
        save_mark(marks_location, edit draft)
        write_report(options, marks_location, edit draft)
      },
    )
  }) catch e {
    fail Failure { message: "can't use the terminal: {e}" }
  }

  // If a signal stopped the program, it exits by that signal once main has returned.
  if received is some(signal) { Signals.exit_with_signal(signal) }
  ending
}

pub fn main() -> u8 {
  options = cli.read<Options>("why-payroll-moved") catch e { return cli.report(e) }
  ending = run(options) catch failure {
    return io.report(1, "why-payroll-moved: {system.unquoted_line(failure.message)}")
  }

  match ending {
    :quit => 0
    :interrupted => 130  // as a shell reports Ctrl-C
  }
}
