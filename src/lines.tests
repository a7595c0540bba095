test "a payload is kept byte for byte" {
  payload = each("", "0.5\t0.7", " spaced \r")
  text = "walk\t17\t{payload}"
  line = parse(text)
  expect line == Line { category: "walk", id: "17".bytes, payload: payload.bytes }

  var written = List<u8>()
  line.write(piece => written.extend(piece))
  expect written == "{text}\n".bytes
}

test "a byte-order mark doesn't start a new category" {
  text = concat([byte_order_mark, "walk\t17\t"])
  expect parse(text).category == "walk"
}

test "lines that aren't records" {
  expect parse("") fails :too_few_fields
  expect parse("walk\t17") fails :too_few_fields
  expect parse("\t17\tx") fails :empty_category
  expect parse("walk\t\tx") fails :empty_id
  expect parse([0xff, '\t', '1', '\t']) fails :category_not_utf8
}
