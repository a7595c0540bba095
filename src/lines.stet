// The text form of a record, in the input and in a sample: CATEGORY <tab> ID <tab> PAYLOAD.

pub data Line { category: Str, id: [u8], payload: [u8] }

pub table Problem   | message: Str {
  too_few_fields    | "expected a category, an ID and a payload, with tabs between them"
  empty_category    | "the category is empty"
  category_not_utf8 | "the category isn't UTF-8"
  empty_id          | "the ID is empty"
}

pub const byte_order_mark: [u8] = [0xef, 0xbb, 0xbf]

// Reads a line that has no line feed. The payload is all that follows the second tab.
pub fn parse(text: [u8]) -> Line {
  (label, some(rest)) = text.cut('\t') else fail Problem.too_few_fields
  (id, some(payload)) = rest.cut('\t') else fail Problem.too_few_fields
  category =
    (label.strip_prefix(byte_order_mark) else label).utf8() else fail Problem.category_not_utf8
  if category.is_empty() { fail Problem.empty_category }
  if id.is_empty() { fail Problem.empty_id }
  Line { category, id, payload }
}

// Passes the line to `add` in pieces, with its line feed.
pub fn Line.write<E>(self, add: fn([u8]) fails E) {
  add(@category)
  add("\t")
  add(@id)
  add("\t")
  add(@payload)
  add("\n")
}
