import file_details
import sim
import system { FakeDisk }
import tasks

with Fs, Disk, FileInfo, FileControl = FakeDisk.new()

const earlier = "an earlier report, which is longer"

fn others() -> Kept {
  Kept { last: "last.csv", this: "this.csv", marks: Location.chosen("marks.json") }
}

fn keeping(path: Path) -> Kept {
  match each(0..3) {
    0 => Kept { ..others(), last: path }
    1 => Kept { ..others(), this: path }
    else => Kept { ..others(), marks: Location.chosen(path) }
  }
}

fn held() -> Text? {
  io.read_text("why.txt") catch io.Error { reason: :missing, .. } { return none }
}

test "nothing is left of an earlier report" {
  expect save("why.txt", earlier, others()) is :written and held() == earlier
  expect save("why.txt", "new", others()) is :written and held() == "new"
}

test "a kept file isn't replaced, under any name" {
  io.make_folders("runs")
  io.save("runs/this.csv", "pay")
  file_details.make_symlink("runs/this.csv", "link")
  file_details.make_symlink("runs", "folder")
  Fs.ignores_case = true
  names: List<Path> = [
    "runs/this.csv", "runs/../runs/this.csv", "/here/runs/this.csv", "link", "folder/this.csv",
    "runs/THIS.CSV",
  ]
  path = names[each(0..6)]
  expect save(path, "new", keeping("runs/this.csv")) is :in_use
  expect save("runs/this.csv", "new", keeping(path)) is :in_use
  expect io.read_text("runs/this.csv") == "pay"
}

test "the bookmarks file's place isn't taken before it's made" {
  expect save("why.txt", "new", Kept { ..others(), marks: Location.chosen("why.txt") }) is :in_use
  expect save("why.txt", "new", Kept { ..others(), marks: Location.chosen("why.txt/marks.json") })
    is :in_use
  expect held() is none
}

type Place = Int where 0 <= it <= 4
type Holds = nothing | file | link(Place, is_relative: Bool)

// The last place is in a folder, which `shortcut` leads to.
const places: List<Text> = ["a", "b", "c", "d", "shortcut/e"]

fn lay_out(held_at: [Holds]) {
  io.make_folders("folder")
  file_details.make_symlink("folder", "shortcut")
  for at, holds in held_at {
    name = system.any_path(places[at])
    match holds {
      :nothing => {}
      :file => io.save(name, "kept")
      :link(to, is_relative) => {
        start = if not is_relative { "/here/" } else if at == 4 { "../" } else { "" }
        file_details.make_symlink(system.any_path(start + places[to]), name)
      }
    }
  }
}

// Returns what the file holds, or why it can't be read.
fn look(path: Path) -> Text {
  io.read_text(path) catch e { "{e.reason}" }
}

// Every place is a file, a link to another or nothing, and a call may fail.
test "whatever the links, a report is refused just if a kept name would lead to it" (
  held_at: [Holds; 5],
  kept_at: Place,
  report_at: Place,
  good_calls: u8?,
) {
  lay_out(held_at)
  (kept, path) = (system.any_path(places[kept_at]), system.any_path(places[report_at]))
  (before, all_kept) = (look(kept), keeping(kept))
  if good_calls is some(count) { Fs.failing_calls = [count % 40] }
  outcome = save(path, "new", all_kept)
  Fs.failing_calls = []
  expect look(kept) == before

  if outcome is :written {
    expect look(path) == "new"
  } else if good_calls is none and before != "{system.FsError.invalid}" {
    // It's only refused if saving it regardless fails, or does harm.
    io.save(path, "new") catch _ { return }
    expect outcome is :in_use and look(kept) == "new"
  }
}

test "a failing disk doesn't hide where a chain of links leads" {
  lay_out([:nothing, :link(0, true), :link(1, true), :link(0, true), :link(3, false)])
  Fs.failing_calls = [each(0..100)]
  expect save("shortcut/e", "new", Kept { ..others(), marks: Location.chosen("c") }) is :in_use
    | :not_written(_)
  expect not Fs.files.has("a")
}

test "a link into a missing folder only stops a report that has to go through it" {
  file_details.make_symlink("missing/marks.json", "link")
  expect save("link", "new", others()) is :not_written(io.Error { reason: :denied, .. })
  expect save("why.txt", "new", keeping("link")) is :written
}

test "such a link is said to be for the bookmarks just if it spells their file's name" {
  file_details.make_symlink("missing/marks.json", "link")
  expect save("link", "new", Kept { ..others(), marks: Location.chosen("missing/marks.json") })
    is :in_use
  expect save("link", "new", Kept { ..others(), marks: Location.chosen("missing/other.json") })
    is :not_written(io.Error { reason: :denied, .. })
}

test "a report only goes to a file, in a folder that's there" {
  io.make_folders("folder")
  expect save("missing/why.txt", "new", others()) is :not_written(io.Error { reason: :missing, .. })
  expect save("folder", "new", others()) is :not_written(io.Error { reason: :is_folder, .. })
  expect save("/dev/null", "new", others()) is :not_written(io.Error { reason: :not_file, .. })
}

test "a full disk leaves the file as it was, even if that's the same report" {
  io.save("why.txt", earlier)
  Fs.free_bytes = 1
  expect save("why.txt", each("new", earlier), others())
    is :not_written(io.Error { reason: :full, .. })
  expect held() == earlier
}

test "wherever the disk fails, the report is all there or the file is as it was, as is said" {
  if each(false, true) { io.save("why.txt", earlier) }
  before = held()
  good_calls = each(0..=60)
  Fs.failing_calls = [good_calls]
  outcome = save("why.txt", "new", others())

  // Sixty is enough to try every call.
  expect good_calls < 60 or not Fs.failing_calls.is_empty()
  Fs.failing_calls = []
  expect outcome is not :unknown(_) and outcome is not :in_use
  expect held() == if outcome is :not_written(_) { before } else { "new" }
}

test "a save that fails at its last sync is said to be written, unless it can't be read back" {
  io.save("why.txt", earlier)
  Fs.syncs_before_failure = 1
  can_be_read = each(true, false)
  if not can_be_read { Fs.read.answer_next(:failed(:other)) }
  expect save("why.txt", "new", others())
    .notice("why.txt")
    .starts_with(
      if can_be_read {
        "The report was written to why.txt, but may not survive a power cut: "
      } else {
        "The report may not have been written: "
      }
    )
}

test "a power cut leaves a whole report, and the new one if that was written" {
  io.save("why.txt", earlier)
  Disk.power_loss_after = each(0..10)
  outcome = save("why.txt", "new", others())
  Disk.restart(each(0..10))
  expect held() == "new" or (held() == earlier and outcome is not :written)
}

test "two windows that write at once leave one whole report" {
  reports: List<Text> = [earlier, "new"]
  var outcomes = List<Outcome>()
  simulate(() => {
    outcomes = tasks.map(reports, report => save("why.txt", report, others()))
  })

  if held() is some(report) {
    at = reports.find(report) else panic("it's a mixture: {report}")
    expect outcomes[at] is not :not_written(_)
  } else {
    expect outcomes.all(outcome => outcome is :not_written(_) | :unknown(_))
  }
}
