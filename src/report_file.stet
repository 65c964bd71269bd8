// Saves a report, and finds out what became of it.
import io

// `unsynced` is all there, but the disk failed before it was safe from a power cut.
pub type Outcome = written | unsynced(io.Error) | in_use | not_written(io.Error) | unknown(io.Error)

// `kept` has the files that a report must never replace.
pub fn save(path: Path, report: Str, kept: [Path]) -> Outcome {
  before = {
    for other in kept {
      if would_replace(path, other) { return :in_use }
    }

    io.stat(path)
  } catch e {
    return :not_written(e)
  }

  // A device would take the report and not hold it.
  if before is some(found) and found.kind is not :file {
    return :not_written(io.error(path, if found.kind is :folder { :is_folder } else { :not_file }))
  }

  io.save(path, report) catch e {
    // A save can fail after it has replaced the file.
    is_there = has_become(path, before, report) catch _ { return :unknown(e) }
    return if is_there { :unsynced(e) } else { :not_written(e) }
  }

  :written
}

// The bookmarks file, and its folder, may not have been made yet.
fn would_replace(path: Path, other: Path) -> Bool {
  io.is_same_file(other, path) or io.is_within(other, path)
}

fn has_become(path: Path, before: io.Stat?, report: Str) -> Bool {
  after = io.stat(path)
  after is not none and after != before and io.read(path) == report.bytes
}

pub fn Outcome.notice(self, file_name: Str) -> Text {
  match self {
    :written => "The report was written to {file_name}."
    :unsynced(e) => "The report was written to {file_name}, but may not survive a power cut: {e}"
    :in_use => "The report wasn't written: {file_name} is for a pay run or your bookmarks."
    :not_written(e) => "The report wasn't written: {e}"
    :unknown(e) => "The report may not have been written: {e}"
  }
}
