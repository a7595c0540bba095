// Reads the IDs that an export leaves out, from files that have one on each line.
import io
import ./lines { byte_order_mark }
import ./records { Ids }

pub table Flaw    | description: Str {
  tab             | "a tab"
  nul             | "a NUL byte"
  carriage_return | "a carriage return"
  mark            | "a byte-order mark"
}

pub data BadLine { file: Text, line_number: Int, flaw: Flaw }

pub fn load(paths: [Path]) -> Ids {
  // A line that isn't plain was most likely saved in another form, and would leave nothing out.
  claim if succeeds {
    every id in result { is_plain(id) }
  }

  var ids = Ids()
  for path in paths { add_listed(edit ids, path) }
  ids
}

spec fn is_plain(id: [u8]) -> Bool {
  not (id.has('\t') or id.has(0) or id.has('\r') or id.contains("\u{feff}"))
}

fn add_listed(edit ids: Ids, path: Path) {
  var input = io.reader(path), line_number = 0
  while input.read_until('\n') is some(line) {
    line_number += 1
    unmarked = if line_number == 1 { line.strip_prefix(byte_order_mark) else line } else { line }
    id = unmarked.strip_suffix("\r") else unmarked
    if flaw_in(id) is some(flaw) { fail BadLine { file: path.display(), line_number, flaw } }
    if not id.is_empty() { ids.add(id) }
  }
}

// A line of UTF-16 can have a carriage return too, but its NUL bytes are the better clue.
fn flaw_in(id: [u8]) -> Flaw? {
  if id.has('\t') { return :tab }
  if id.has(0) { return :nul }
  if id.has('\r') { return :carriage_return }
  if id.contains(byte_order_mark) { :mark } else { none }
}
