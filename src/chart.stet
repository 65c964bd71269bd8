// The stepped bar chart. Each cause's bar starts where the one above it ended, so that the steps
// lead from last week's total to this week's.
import extra/tui { Frame, Style }
import ./bridge { Bridge, Cause }
import ./figures
import ./pay { Money }

// The two totals, the five causes and the axis.
pub const height = 8

const title_width = 15

// `cause` is none for a total.
data Step { title: Text, cause: Cause?, from: Money, to: Money }

fn steps_of(causes: Bridge) -> List<Step> {
  var steps: List<Step> = [Step { title: "Last week", cause: none, from: 0, to: causes.last }]
  var level = causes.last
  for cause in Cause.all {
    next = level + causes.amount(cause)
    steps.push(Step { title: cause.title, cause, from: level, to: next })
    level = next
  }

  steps.push(Step { title: "This week", cause: none, from: 0, to: causes.this })
  steps
}

// The amounts at the two ends of the room for the bars.
data Axis { low: Money, high: Money }

// The steps are usually small beside the totals, so the axis starts just below the lowest one.
fn axis_for(steps: [Step]) -> Axis {
  levels = steps.map(step => step.to)
  lowest = levels.min() else panic("there are seven steps")
  highest = levels.max() else panic("there are seven steps")
  margin = (highest - lowest).div(4, :up)
  is_cut = margin > 0 and lowest > margin
  Axis { low: if is_cut { lowest - margin } else { min(lowest, 0) }, high: max(highest, 0) }
}

// Returns how many half cells from the left the amount is. A total's zero may be off the axis.
fn Axis.position(self, amount: Money, half_cells: Int) -> Int {
  if amount <= @low { return 0 }
  (amount - @low).units.mul_div(half_cells, (@high - @low).units, :half_up)
    else panic("the amount is on the axis")
}

pub fn draw(edit frame: Frame, causes: Bridge, chosen: Cause?) {
  steps = steps_of(causes)
  amounts = steps.map(step => if step.cause is none {
    figures.money(step.to)
  } else {
    figures.signed(step.to - step.from)
  })

  amount_width = amounts.map(amount => amount.size).max() else panic("there are seven steps")
  left = title_width + amount_width + 2
  width = frame.columns - left
  axis = axis_for(steps)
  for row, step in steps {
    is_chosen = chosen is not none and step.cause == chosen
    key = if step.cause is some(cause) { "{Int(cause) + 1}" } else { " " }
    label = "{if is_chosen { "▸" } else { " " }}{key} {step.title}".pad_end(title_width)
    frame.put(0, row, label + amounts[row].pad_start(amount_width), Style { bold: is_chosen })
    if width > 0 {
      is_faded = chosen is not none and not is_chosen
      frame.put(left, row, bar(step, axis, width), Style { color: color_of(step), dim: is_faded })
    }
  }

  if width > 0 {
    frame.put(left, steps.size, axis_labels(axis, width), Style { dim: true })
  }
}

fn color_of(step: Step) -> tui.Color {
  if step.cause is none { return :blue }
  if step.to > step.from { :green } else if step.to < step.from { :red } else { :usual }
}

fn bar(step: Step, axis: Axis, width: Int) -> Text {
  half_cells = width * 2
  start = min(axis.position(min(step.from, step.to), half_cells), half_cells - 1)
  if step.from == step.to { return " ".repeat(start / 2) + "┊" }

  // However small a step is, it can be seen.
  end = max(axis.position(max(step.from, step.to), half_cells), start + 1)
  var cells = ""
  for cell in 0..end.ceil_div(2) {
    is_break = step.cause is none and axis.low > 0 and cell == 1
    cells.add(if is_break { "≈" } else { block(start <= cell * 2, start <= cell * 2 + 1 < end) })
  }

  cells
}

table block(has_left_half: Bool, has_right_half: Bool) -> Str {
  true  | true  => "█"
  true  | false => "▌"
  false | true  => "▐"
  false | false => " "
}

fn axis_labels(axis: Axis, width: Int) -> Text {
  (low, high) = (figures.money(axis.low), figures.money(axis.high))
  gap = width - low.size - high.size - 4
  if gap < 0 or axis.low == axis.high { "" } else { "└{low} {"─".repeat(gap)} {high}┘" }
}
