// Saves a report, and finds out what became of it.
import io

// `unsynced` is all there, but the disk failed before it was safe from a power cut.
pub type Outcome = written | unsynced(io.Error) | in_use | not_written(io.Error) | unknown(io.Error)

// The files that a report must never replace.
pub data Kept { last: Path, this: Path, marks: Path }

pub fn save(path: Path, report: Str, kept: Kept) -> Outcome {
  claim never uses files except [files.read, io.save]

  // Just this report is saved, and only to a file that's none of those that are kept.
  claim before io.save(target, contents, is_durable) {
    target == path
      and contents == report.bytes
      and is_durable
      and io.is_same_file(kept.last, path) returned false
      and io.is_same_file(kept.this, path) returned false
      and io.is_same_file(kept.marks, path) returned false
      and io.is_within(kept.marks, path) returned false
  }

  // It's only said to be written if the save succeeded, or if all of it was read back.
  claim (result is :written) == (io.save returned _)
  claim if result is :unsynced(_) {
    any io.read(source, _) returned contents { source == path and contents == report.bytes }
  }

  before = io.stat(path) catch e { return :not_written(e) }

  // A device would take the report and not hold it.
  if before is some(found) and found.kind is not :file {
    return :not_written(io.error(path, if found.kind is :folder { :is_folder } else { :not_file }))
  }

  is_kept = would_replace(path, kept) catch e { return :not_written(e) }
  if is_kept { return :in_use }

  io.save(path, report) catch e {
    // A save can fail after it has replaced the file.
    is_there = has_become(path, before, report) catch _ { return :unknown(e) }
    return if is_there { :unsynced(e) } else { :not_written(e) }
  }

  :written
}

fn would_replace(path: Path, kept: Kept) -> Bool {
  for other in [kept.last, kept.this, kept.marks] {
    if io.is_same_file(other, path) { return true }
  }

  // The bookmarks file, and its folder, may not have been made yet.
  io.is_within(kept.marks, path)
}

fn has_become(path: Path, before: io.Stat?, report: Str) -> Bool {
  after = io.stat(path)
  after is not none and after != before and io.read(path) == report.bytes
}

pub fn Outcome.notice(self, file_name: Str) -> Text {
  match self {
    :written => "The report was written to {file_name}."
    :unsynced(e) => "The report was written to {file_name}, but may not survive a power cut: {e}"
    :in_use => "The report wasn't written: {file_name} is for a pay run or your bookmarks."
    :not_written(e) => "The report wasn't written: {e}"
    :unknown(e) => "The report may not have been written: {e}"
  }
}
