// Finds out where an export's outputs lead, and refuses those that would overwrite what's needed.
import file_details
import io

pub table Misuse  | message: Str {
  output_in_store | "an output can't be inside the store"
  same_outputs    | "--out and --counts are the same file"
  replaces_stdout | "--counts would replace the file that the sample is sent to"
  replaces_stderr | "--out would replace the file that the counts are sent to"
}

pub data OverwritesList { list: Text }

// The file that saving this output makes or replaces, past any links. It's none for an output
// that's written as it comes: a standard stream, a pipe or a device.
pub fn saved_file(output: Path?) -> Path? {
  // A link to a standard stream is denied here. Any other that is will fail when it's written.
  path = file_details.resolve_link(try output) catch io.Error { reason: :denied, .. } {
    return none
  }

  if io.stat_no_follow(path)?.kind is none | some(:file) { path } else { none }
}

pub fn check(store: Path, out: Path?, counts: Path?) {
  (sample_file, counts_file) = (saved_file(out), saved_file(counts))
  (sample_path, counts_path) = (on_disk(sample_file else out), on_disk(counts_file else counts))
  for output in [sample_path, counts_path] {
    if output is some(path) and io.is_within(path, store) { fail Misuse.output_in_store }
  }

  // Unlike `is_same_file`, this also compares files that don't exist yet.
  if sample_path is some(first) and counts_path is some(second) and io.is_within(first, second) {
    fail Misuse.same_outputs
  }

  // A named pipe's reader would leave at the end of the sample, and the counts would wait for ever.
  if out is not none and out?.display() == counts?.display() { fail Misuse.same_outputs }

  if out is none and counts_file is some(file) and io.is_same_file(file, "/dev/stdout") {
    fail Misuse.replaces_stdout
  }

  if counts is none and sample_file is some(file) and io.is_same_file(file, "/dev/stderr") {
    fail Misuse.replaces_stderr
  }
}

pub fn check_lists(lists: [Path], out: Path?, counts: Path?) {
  for list in lists {
    if overwrites(out else "/dev/stdout", list) or overwrites(counts else "/dev/stderr", list) {
      fail OverwritesList { list: list.display() }
    }
  }
}

fn overwrites(output: Path, list: Path) -> Bool {
  listed = file_details.metadata(list, follow: true) else return false
  if listed.kind is not :file or not io.is_same_file(output, list) { return false }

  // A stream is written in place. A save replaces one name, which may be another hard link's.
  file = saved_file(output) else return true
  listed.links == 1 or io.is_within(file, list)
}

// Leaves out a pipe or a device, which has nothing to overwrite, and may have no real path.
fn on_disk(output: Path?) -> Path? {
  path = try output
  if io.stat(path)?.kind is none | some(:file | :folder) { path } else { none }
}
