import sim
import system { FakeDisk }
import tasks
import time

with Fs, Disk, FileInfo, FileControl = FakeDisk.new()

fn file() -> Location { Location.chosen("marks.json") }

fn bookmark(worker: Str, is_marked: Bool = true) -> List<Text> {
  address = Address { branch: "North", client: "Acme", worker, kind: "Basic" }
  save(file(), Change { mark: :bookmark(address), is_marked }).bookmarks.map(each => each.worker)
}

fn saved_workers() -> List<Text> { load(file()).bookmarks.map(each => each.worker) }

test "a bookmark is saved once, however it's spelled, until it's removed" {
  expect saved_workers() == []
  expect bookmark("Bo") == ["Bo"]
    and bookmark("Ann") == ["Bo", "Ann"]
    and bookmark("ANN") == ["Bo", "Ann"]
  expect bookmark("bo", is_marked: false) == ["Ann"] and saved_workers() == ["Ann"]
}

fn tick_at(address: Address) -> Tick {
  day = time.Date.of(2027, 1, 3) else panic("it's a date")
  payments: List<pay.Payment> = [
    pay.Payment { day, hours: 37.5001, rate: 15.125, amount: 60 },
    pay.Payment { day, hours: 0, rate: none, amount: -1_000_000_000 },
  ]
  Tick { week: day, address, reason: :mistyped, amount: -507.19, payments }
}

// Two of each part, so that addresses often differ in just one.
type Step { parts: [Bool; 4], is_tick: Bool, is_marked: Bool }

fn set<T: Equal + Copy + Owned>(edit items: List<T>, item: T, is_there: Bool) {
  if is_there { items.push_unique(item) } else { items.retain(other => other != item) }
}

test "a save changes just its own bookmark or tick in the file" (steps: List<Step>) {
  var wanted = Saved { bookmarks: [] }
  for step in steps {
    [branch, client, worker, kind] = step.parts
    address = Address { branch: "{branch}", client: "{client}", worker: "{worker}", kind: "{kind}" }
    if step.is_tick {
      set(edit wanted.ticks, tick_at(address), step.is_marked)
    } else {
      set(edit wanted.bookmarks, address, step.is_marked)
    }

    changed: Mark = if step.is_tick { :tick(tick_at(address)) } else { :bookmark(address) }
    expect save(file(), Change { mark: changed, is_marked: step.is_marked }) == wanted
    expect load(file()) == wanted
  }
}

fn tick(worker: Str) {
  address = Address { branch: "north", client: "acme", worker, kind: "basic" }
  _ = save(file(), Change { mark: :tick(tick_at(address)), is_marked: true })
}

fn ticked_workers() -> List<Text> { load(file()).ticks.map(each => each.address.worker) }

test "a file from before there were ticks opens, and keeps its bookmarks" {
  before = `{"bookmarks":[{"branch":"North","client":"Acme","worker":"W1","kind":"Basic"}]}`
  Fs.files["marks.json"] = copy before.bytes
  expect saved_workers() == ["W1"] and ticked_workers() == []
  tick("w2")
  expect saved_workers() == ["W1"] and ticked_workers() == ["w2"]
}

test "a file that holds something else is left alone" {
  Fs.files["marks.json"] = copy "pay_week,branch".bytes
  expect saved_workers() fails Unreadable {}
  expect bookmark("Ann") fails Unreadable {}
  expect Fs.files["marks.json"] == "pay_week,branch"
}

test "a file may have a mark if it does, however that's spelled, or if it can't be read" {
  ann: Mark = :bookmark(Address { branch: "NORTH", client: "acme", worker: "ann", kind: "basic" })
  expect not may_have(file(), ann)
  _ = bookmark("Bo")
  expect not may_have(file(), ann)
  _ = bookmark("Ann")
  expect may_have(file(), ann)
  expect not may_have(Location.chosen("marks.json/below.json"), ann)
    and not may_have(Location.chosen("."), ann)

  Fs.denied = ["other.json"]
  expect may_have(Location.chosen("other.json"), ann)
}

test "windows that save at the same time keep each other's bookmarks" {
  workers: List<Text> = ["Ann", "Bo", "Cy"]
  _ = tasks.map(workers, worker => bookmark(worker))
  expect saved_workers().sorted() == workers
}

test "a bookmark that was reported as saved survives disk faults and a power cut" {
  var confirmed = List<Text>()
  simulate(() => {
    for worker in ["Ann", "Bo", "Cy"] {
      _ = bookmark(worker) catch _ { continue }
      confirmed.push(worker)
    }
  })

  Disk.restart(Sim.below(9))
  kept = saved_workers()
  expect confirmed.all(worker => kept.has(worker))
}

test "windows that tick and bookmark at the same time lose nothing" {
  workers: List<Text> = ["Ann", "Bo", "Cy", "Di"]
  _ = tasks.map(workers, worker => {
    if worker < "C" { tick(worker) }
    _ = bookmark(worker)
    tick(worker)
  })

  expect ticked_workers().sorted() == workers and saved_workers().sorted() == workers
}

test "a tick that was reported as saved survives disk faults and a power cut" {
  var confirmed = List<Text>()
  simulate(() => {
    for worker in ["ann", "bo", "cy"] {
      tick(worker) catch _ { continue }
      confirmed.push(worker)
    }
  })

  Disk.restart(Sim.below(9))
  kept = ticked_workers()
  expect confirmed.all(worker => kept.has(worker))
}
