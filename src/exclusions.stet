// Reads the IDs that an export leaves out, from files that have one on each line.
import io
import ./lines { byte_order_mark }
import ./records { Ids }

pub data TabInLine { file: Text, line_number: Int }

pub fn load(paths: [Path]) -> Ids {
  // An ID with any of these is two IDs, or is in another encoding, so it would leave nothing out.
  claim if succeeds {
    every id in result { is_plain(id) }
  }

  var ids = Ids()
  for path in paths { add_listed(edit ids, path) }
  ids
}

spec fn is_plain(id: [u8]) -> Bool {
  not (id.has('\t') or id.has(0) or id.has('\r') or id.contains("\u{feff}"))
}

fn add_listed(edit ids: Ids, path: Path) {
  var input = io.reader(path), line_number = 0
  while input.read_until('\n') is some(line) {
    line_number += 1
    if line.has('\t') { fail TabInLine { file: path.display(), line_number } }

    unmarked = if line_number == 1 { line.strip_prefix(byte_order_mark) else line } else { line }
    id = unmarked.strip_suffix("\r") else unmarked
    if not id.is_empty() { ids.add(id) }
  }
}
