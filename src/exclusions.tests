import system { FakeDisk }

with Fs, Disk, FileInfo, FileControl = FakeDisk.new()

fn loaded(contents: [u8]) -> Ids {
  io.save("list", contents)
  load(["list"])
}

fn ids_of(texts: [Str]) -> Ids { Set.of(texts.map(text => copy text.bytes)) }

test "line endings, empty lines, repeats and order make no difference" {
  mark = each("", "\u{feff}")
  text = each("1\n2\n", "2\n1", "1\r\n2\r\n", "1\r\n2\r", "\n1\n\r\n\n2\n1\n\r")
  expect loaded(mark + text) == ids_of(["1", "2"])
}

test "a list may be empty" {
  expect loaded(each("", "\n", "\r\n\r", "\u{feff}", "\u{feff}\r\n")).is_empty()
}

test "an ID is the whole line, byte for byte" {
  ids: List<Str> = [" 1", "1 ", "01", " ", "a", "A", "1,2", "\"3\"", "4\r5", "\r6"]
  expect loaded(ids.join("\n")) == ids_of(ids)
  expect loaded([0xff, 0, '\n']).keys() == [[0xff, 0]]
}

test "only one carriage return is dropped, and only a mark that begins the file" {
  expect loaded("1\r\r\n2\r\r") == ids_of(["1\r", "2\r"])
  expect loaded("\u{feff}\u{feff}1\n\u{feff}2") == ids_of(["\u{feff}1", "\u{feff}2"])
  expect loaded("\n\u{feff}1") == ids_of(["\u{feff}1"])
}

test "the first line with a tab is reported, and empty lines are counted" {
  line = each("walk\t5", "\t", "5\t\r")
  expect loaded("1\n\n\r\n{line}\n\t") fails TabInLine { file: "list", line_number: 4 }
}
