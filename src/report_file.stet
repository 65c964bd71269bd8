// Saves a report, and finds out what became of it.
import file_details
import io
import ./marks { Location }

// `unsynced` is all there, but the disk failed before it was safe from a power cut.
pub type Outcome = written | unsynced(io.Error) | in_use | not_written(io.Error) | unknown(io.Error)

// The files that a report must never replace.
pub data Kept { last: Path, this: Path, marks: Location }

pub fn save(path: Path, report: Str, kept: Kept) -> Outcome {
  claim never uses files except [files.read, io.save]

  // Just this report is saved, and only to a file that's none of those that are kept.
  claim before io.save(file, contents, is_durable) {
    file == path
      and contents == report.bytes
      and is_durable
      and any destination(name) returned place {
        name == path
          and takes_place(place, kept.last) returned false
          and takes_place(place, kept.this) returned false
          and takes_place(place, kept.marks.path) returned false
      }
  }

  // It's only said to be written if the save succeeded, or if all of it was read back.
  claim (result is :written) == (io.save returned _)
  claim if result is :unsynced(_) {
    any io.read(source, _) returned contents { source == path and contents == report.bytes }
  }

  before = io.stat(path) catch e { return :not_written(e) }

  // A device would take the report and not hold it.
  if before is some(found) and found.kind is not :file {
    return :not_written(io.error(path, if found.kind is :folder { :is_folder } else { :not_file }))
  }

  target = destination(path) catch e { return dead_end(path, e, kept.marks) }
  is_kept = would_replace(target, kept) catch e { return :not_written(e) }
  if is_kept { return :in_use }

  io.save(path, report) catch e {
    // A save can fail after it has replaced the file.
    is_there = has_become(path, before, report) catch _ { return :unknown(e) }
    return if is_there { :unsynced(e) } else { :not_written(e) }
  }

  :written
}

fn would_replace(target: Path, kept: Kept) -> Bool {
  takes_place(target, kept.last)
    or takes_place(target, kept.this)
    or takes_place(target, kept.marks.path)
    or (kept.marks.folder_to_make is some(folder) and takes_place(target, folder))
}

// Picks the reason to give when a name leads nowhere. No report can be saved there, so no kept file
// depends on this. A link into a missing folder is `denied`, and has no place to compare, so it
// only counts as the marks' if it spells their path.
fn dead_end(path: Path, take failure: io.Error, location: Location) -> Outcome {
  if failure.reason is not :denied { return :not_written(failure) }
  spelling = file_details.link_target(path) catch e { return :not_written(e) }
  if spelling == location.path.display() { :in_use } else { :not_written(failure) }
}

// Returns where a name leads, even if there's nothing there yet. `io.is_within` can't tell that.
fn destination(path: Path) -> Path {
  // A disk's failure is reported as `denied` too, so that's only believed the second time.
  name = path.any_links()
  file_details.resolve_link(name) catch io.Error { reason: :denied, .. } {
    file_details.resolve_link(name)
  }
}

// Whether a file at `target` would be `other`, or be where a folder above it has to go.
fn takes_place(target: Path, other: Path) -> Bool {
  claim if succeeds and not result {
    (io.stat(other) returned some(_) and io.is_same_file(other, target) returned false)
      or destination(other) failed _
      or io.is_within(_, target) failed _
      or any io.is_within(place, folder) returned false {
        folder == target
          and any destination(name) returned found { name == other and found == place }
      }
  }

  if io.stat(other) is not none { return io.is_same_file(other, target) }

  // A name that leads into a missing folder, or outside the limits, doesn't lead to `target`.
  io.is_within(destination(other), target) catch io.Error { reason: :denied, .. } { false }
}

fn has_become(path: Path, before: io.Stat?, report: Str) -> Bool {
  after = io.stat(path)
  after is not none and after != before and io.read(path) == report.bytes
}

pub fn Outcome.notice(self, file_name: Str) -> Text {
  match self {
    :written => "The report was written to {file_name}."
    :unsynced(e) => "The report was written to {file_name}, but may not survive a power cut: {e}"
    :in_use => "The report wasn't written: {file_name} is for a pay run or your bookmarks."
    :not_written(e) => "The report wasn't written: {e}"
    :unknown(e) => "The report may not have been written: {e}"
  }
}
