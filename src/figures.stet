// How numbers are written on the screen.
import ./pay { Hours, Money, Rate }

pub fn money(amount: Money) -> Text { amount.text().with_commas() }

pub fn signed(amount: Money) -> Text {
  if amount > 0 { "+{money(amount)}" } else { money(amount) }
}

pub fn hours(count: Hours) -> Text { count.text().without_trailing_zeros().with_commas() }

// A rate has two decimals, or as many more as it needs.
pub fn rate(value: Rate) -> Text { value.text().trim_suffix("0").trim_suffix("0").with_commas() }

// Says how far `this` is from `last`, as in "Up 100.00 (10.0%)".
pub fn movement(last: Money, this: Money) -> Text {
  if this == last { return "No change" }
  size = (this - last).abs()
  words = "{if this > last { "Up" } else { "Down" }} {money(size)}"
  if last > 0 and size.units.mul_div(1000, last.units, :half_up) is some(per_mille) {
    "{words} ({(per_mille / 10).with_commas()}.{per_mille % 10}%)"
  } else {
    words
  }
}

expect signed(1234.5) == "+1,234.50" and signed(-0.05) == "-0.05" and signed(0) == "0.00"
expect hours(1200) == "1,200" and hours(37.5) == "37.5" and hours(0) == "0"
expect rate(15) == "15.00" and rate(15.125) == "15.125" and rate(1000.0001) == "1,000.0001"
expect movement(1000, 1100) == "Up 100.00 (10.0%)" and movement(3, 1) == "Down 2.00 (66.7%)"
expect movement(0, 5) == "Up 5.00" and movement(5, 5) == "No change"
