import system { FakeDisk }

with Fs, Disk, FileInfo, FileControl = FakeDisk.new()

fn loaded(contents: [u8]) -> Ids {
  io.save("list", contents)
  load(["list"])
}

fn ids_of(texts: [Str]) -> Ids { Set.of(texts.map(text => copy text.bytes)) }

test "line endings, empty lines, repeats and order make no difference" {
  mark = each("", "\u{feff}")
  text = each("1\n2\n", "2\n1", "1\r\n2\r\n", "1\r\n2\r", "\n1\n\r\n\n2\n1\n\r")
  expect loaded(mark + text) == ids_of(["1", "2"])
}

test "a list may be empty" {
  expect loaded(each("", "\n", "\r\n\r", "\u{feff}", "\u{feff}\r\n")).is_empty()
}

test "an ID is the whole line, byte for byte" {
  ids: List<Str> = [" 1", "1 ", "01", " ", "a", "A", "1,2", "\"3\"", "\u{fefe}"]
  expect loaded(ids.join("\n")) == ids_of(ids)
  expect loaded([0xff, 0xef, 0xbb, '\n']).keys() == [[0xff, 0xef, 0xbb]]
}

test "only one carriage return is dropped, and only a mark that begins the file" {
  (text, line_number, flaw) = each(
    ("1\r\r\n2", 1, Flaw.carriage_return),
    ("1\n2\r\r", 2, Flaw.carriage_return),
    ("\u{feff}\u{feff}1", 1, Flaw.mark),
    ("\n\u{feff}1", 2, Flaw.mark),
  )

  expect loaded(text) fails BadLine(bad) and bad == BadLine { file: "list", line_number, flaw }
}

test "the first bad line is reported, and empty lines are counted" {
  (line, flaw) = each(
    ("walk\t5", Flaw.tab),
    ("\t", Flaw.tab),
    ("5\t\r", Flaw.tab),
    ("\u{0}\r\t", Flaw.tab),
    ("\u{0}", Flaw.nul),
    ("4\r5", Flaw.carriage_return),
    ("\r6", Flaw.carriage_return),
    ("4\u{feff}5", Flaw.mark),
    ("\u{feff}\r", Flaw.mark),
  )

  expect loaded("1\n\n\r\n{line}\n\t") fails BadLine(bad)
    and bad == BadLine { file: "list", line_number: 4, flaw }
}

type Id = Int where 1 <= it <= 99

table LineEnd | bytes: Str {
  unix        | "\n"
  windows     | "\r\n"
  old_mac     | "\r"
  doubled     | "\r\r\n"
  reversed    | "\n\r"
  nul         | "\u{0}"
}

type Encoding = utf8 | utf16_little | utf16_big | utf32_little

// A list as some editor or spreadsheet might save it.
data Sheet { ids: List<Id>, line_end: LineEnd, has_mark: Bool, encoding: Encoding }

fn Sheet.saved(self) -> List<u8> {
  lines = @ids.map(id => "{id}{@line_end.bytes}").join("")
  text = if @has_mark { "\u{feff}" + lines } else { lines }
  codes = text.char_list().map(char => Int(char))
  match @encoding {
    :utf8 => text.into_bytes()
    :utf16_little => codes.flat_map(code => concat([u16(code).le_bytes()]))
    :utf16_big => codes.flat_map(code => concat([u16(code).be_bytes()]))
    :utf32_little => codes.flat_map(code => concat([u32(code).le_bytes()]))
  }
}

test "however lists are saved and joined, all of their IDs are loaded or else it fails" (
  sheets: List<Sheet>,
) {
  filled = sheets.filter(sheet => not sheet.ids.is_empty())
  ids = loaded(filled.flat_map(sheet => sheet.saved())) catch _ {
    expect not (filled.size == 1
      and filled[0].encoding is :utf8
      and filled[0].line_end is :unix | :windows)
    return
  }

  expect ids == Set.of(filled.flat_map(sheet => sheet.ids).map(id => "{id}".into_bytes()))
}
