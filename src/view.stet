// What the screen shows, and what each key does.
import extra/term_ui as ui
import ./bridge { Bridge }
import ./chart
import ./figures

pub fn show(total: Bridge) {
  ui.label(figures.movement(total.last, total.this))
  ui.canvas(height: :fixed(chart.height), (edit frame) => chart.draw(edit frame, total, none))
  if ui.is_pressed(:char('q'), help: "quit") { ui.quit() }
  ui.key_help()
}
