// The list of IDs that an export leaves out, which has one on each line.
import io
import ./lines { byte_order_mark }
import ./records { Ids }

pub data TabInLine { file: Text, line_number: Int }

pub fn load(path: Path) -> Ids {
  var input = io.reader(path), ids = Ids(), line_number = 0
  while input.read_until('\n') is some(line) {
    line_number += 1
    if line.has('\t') { fail TabInLine { file: path.display(), line_number } }

    unmarked = if line_number == 1 { line.strip_prefix(byte_order_mark) else line } else { line }
    id = unmarked.strip_suffix("\r") else unmarked
    if not id.is_empty() { ids.add(id) }
  }

  ids
}
