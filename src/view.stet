// What the screen shows, and what each key does.
import extra/term_ui as ui
import ./pay { Run }

pub fn show(last: Run, this: Run) {
  for run in [last, this] {
    total = run.lines.sum(line => line.amount)
    ui.label("Week ending {run.week}: {total.text().with_commas()}")
  }

  if ui.is_pressed(:char('q'), help: "quit") { ui.quit() }
  ui.key_help()
}
