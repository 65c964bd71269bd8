import sim
import system { FakeDisk }
import tasks

with Fs, Disk, FileInfo, FileControl = FakeDisk.new()

fn mark(worker: Str, is_marked: Bool = true) -> List<Text> {
  address = Address { branch: "North", client: "Acme", worker, kind: "Basic" }
  save("marks.json", Change { address, is_marked }).map(each => each.worker)
}

fn saved_workers() -> List<Text> { load("marks.json").map(each => each.worker) }

test "a bookmark is saved once, however it's spelled, until it's removed" {
  expect saved_workers() == []
  expect mark("Bo") == ["Bo"] and mark("Ann") == ["Bo", "Ann"] and mark("ANN") == ["Bo", "Ann"]
  expect mark("bo", is_marked: false) == ["Ann"] and saved_workers() == ["Ann"]
}

// Two of each part, so that addresses often differ in just one.
type Step { parts: [Bool; 4], is_marked: Bool }

test "a save changes just its own bookmark in the file" (steps: List<Step>) {
  var wanted = List<Address>()
  for step in steps {
    [branch, client, worker, kind] = step.parts
    address = Address { branch: "{branch}", client: "{client}", worker: "{worker}", kind: "{kind}" }
    if step.is_marked {
      wanted.push_unique(address)
    } else {
      wanted.retain(other => other != address)
    }

    expect save("marks.json", Change { address, is_marked: step.is_marked }) == wanted
    expect load("marks.json") == wanted
  }
}

test "a file that holds something else is left alone" {
  Fs.files["marks.json"] = copy "pay_week,branch".bytes
  expect saved_workers() fails Unreadable {}
  expect mark("Ann") fails Unreadable {}
  expect Fs.files["marks.json"] == "pay_week,branch"
}

test "windows that save at the same time keep each other's bookmarks" {
  workers: List<Text> = ["Ann", "Bo", "Cy"]
  _ = tasks.map(workers, worker => mark(worker))
  expect saved_workers().sorted() == workers
}

test "a bookmark that was reported as saved survives disk faults and a power cut" {
  var confirmed = List<Text>()
  simulate(() => {
    for worker in ["Ann", "Bo", "Cy"] {
      _ = mark(worker) catch _ { continue }
      confirmed.push(worker)
    }
  })

  Disk.restart(Sim.below(9))
  kept = saved_workers()
  expect confirmed.all(worker => kept.has(worker))
}
