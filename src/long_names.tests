// Draws names of any length, and reads the heading and the calls back from the screen.
import random
import unicode
import ./browser { Browser }
import ./figures
import ./keys { left }
import ./pay { Amount }
import ./samples
import ./session { frame_after }

const plain: List<Text> = ["a", "B", "7", "-"]

// These take two columns, or more than one character, or can't be printed.
const odd: List<Text> = ["a", "漢", "e\u{301}", "x y", "x\ny"]

fn drawn_text(edit rng: random.Rng, letters: [Text], longest: Int) -> Text {
  size = if rng.below(3) == 0 { longest } else { 1 + rng.below(longest) }
  List.filled_by(size, _ => letters[rng.below(letters.size)]).join("")
}

fn drawn_name(edit rng: random.Rng) -> Text {
  letters = if rng.below(2) == 0 { plain } else { odd }
  longest = 1 + rng.below(60)
  drawn_text(edit rng, letters, longest)
}

fn lines_after(keys: Str, browser: Browser, columns: Int) -> List<Text> {
  frame_after(keys, browser, (columns, 24)).text().lines().map(line => Text(line))
}

fn expect_whole_if_it_fits(line: Str, text: Str, columns: Int) {
  whole = text.replace("\n", "?")
  if unicode.display_width(whole) <= columns { expect line.starts_with(whole) }
}

test "however long the names are, what's needed is whole, and what fits is untouched" (
  seed: u64,
  more_columns: u8,
  change: Amount,
  has_scroll_bar: Bool,
) {
  var rng = random.new(seed)
  columns = 80 + Int(more_columns) / 4
  branch = drawn_name(edit rng)
  client = drawn_name(edit rng)
  name = drawn_name(edit rng)
  id = drawn_text(edit rng, plain, 20)
  phone = drawn_text(edit rng, plain, 20)
  kind = drawn_text(edit rng, ["k", "漢"], 20)

  kinds = [kind] + List.filled_by(if has_scroll_bar { 15 } else { 0 }, at => Text("Other {at}"))
  rows = kinds.map(each => "\"{branch}\",\"{client}\",{id},{each},,,,{change},\"{name}\",{phone}")
  this = samples.named_run(samples.this_week, rows)
  var browser = Browser.new(samples.last_run(["N,Acme,W0,Basic,,,,0"]), this)
  browser.set_bookmarks(this.lines.map(line => line.written))

  heading = lines_after("c\r", browser, columns)[1]
  expect heading.contains("({id}) › {kind}")
  expect_whole_if_it_fits(
    heading,
    " ★ Agency › {branch} › {client} › {name} ({id}) › {kind}",
    columns,
  )
  expect lines_after("c\r{left}", browser, columns)[1].contains("({id})")

  calls = lines_after("c", browser, columns)
  amount = figures.signed(change)
  expect calls[2].contains("({id})  {phone} ") and calls[2].contains(" {amount}")
  expect calls[3].contains(" › {kind}")

  // There's a gap of two and a margin, and a list keeps a column for its scroll bar even if it has
  // none.
  room = columns - 4
  cause = if change == 0 { "" } else { "Starters" }
  expect_whole_if_it_fits(calls[2], " ★ {name} ({id})  {phone}", room - amount.size)
  expect_whole_if_it_fits(calls[3], "   {branch} › {client} › {kind}", room - cause.size)
}

test "however long the names are, a finding's id, kind, reason and amount are whole" (
  seed: u64,
  more_columns: u8,
  paid: Amount,
) {
  var rng = random.new(seed)
  columns = 80 + Int(more_columns) / 4
  branch = drawn_name(edit rng)
  client = drawn_name(edit rng)
  name = drawn_name(edit rng)
  id = drawn_text(edit rng, plain, 20)
  kind = drawn_text(edit rng, ["k", "漢"], 20)

  // Hours × rate is beyond any amount, so the line is always miscalculated.
  row = "\"{branch}\",\"{client}\",{id},{kind},{samples.last_week},2000,1000000,{paid},\"{name}\","
  this = samples.named_run(samples.this_week, [row])
  browser = Browser.new(samples.last_run(["N,Acme,W0,Basic,,,,0"]), this)

  list = lines_after("fb", browser, columns)
  amount = figures.signed(paid - 2_000_000_000)
  expect list[4].contains("({id}) ") and list[4].contains(" {amount}")
  expect list[5].contains(" › {kind} ") and list[5].contains(" Mistyped")
  expect_whole_if_it_fits(list[4], "   ★ {name} ({id})", columns - 4 - amount.size)
  expect_whole_if_it_fits(list[5], "     {branch} › {client} › {kind}", columns - 12)
}
