// What the screen says of the findings within the level that's open.
import extra/term_ui as ui
import ./browser { Browser }
import ./figures
import ./pay { Money }
import ./styles

pub fn summary(browser: Browser) {
  stakes = browser.stakes
  if stakes.open == 0 { return ui.label(" Findings: none", style: styles.dim) }
  totals = "{sum_or_nothing(stakes.over)} over and {sum_or_nothing(stakes.under)} under"
  ui.text(" Findings: {stakes.open.with_commas()} open, {totals}", style: styles.warning)
}

fn sum_or_nothing(sum: Money) -> Text {
  if sum == 0 { "nothing" } else { figures.money(sum) }
}
