import io
import leb128
import system { FakeDisk }

with Fs, Disk, FileInfo, FileControl = FakeDisk.new()

const salt = 7

fn pattern(size: Size) -> List<u8> { List.filled_by(size, i => u8(i % 251)) }

fn write_extents(contents: [List<u8>]) -> List<Extent> {
  var writer = Writer.create(io.Folder.open_to_edit("."), "file", salt)
  extents = contents.map(bytes => {
    writer.add(bytes)
    writer.end_extent()
  })

  writer.sync()
  extents
}

fn read_extent(extent: Extent, with_salt: u32 = salt) -> List<u8> {
  file = io.open("file")
  var reader = Reader(file, with_salt, extent)
  reader.bytes(extent.size)
}

test "each extent reads back by itself, whatever its size" {
  sizes = [0, 1, block_bytes - 1, block_bytes, block_bytes + 1, 2 * write_buffer_bytes + 5, 3]
  contents = sizes.map(size => pattern(size))
  for i, extent in reverse write_extents(contents) { expect read_extent(extent) == contents[i] }
}

test "numbers can straddle blocks, and can't be read past their extent" {
  lead = block_bytes - each(0..12)
  var bytes = pattern(lead)
  bytes.put_le64(u64.max_value() - 1)
  leb128.put(edit bytes, 300_000)
  extents = write_extents([bytes, pattern(20)])

  file = io.open("file")
  var reader = Reader(file, salt, extents[0])
  _ = reader.bytes(lead)
  expect reader.le64() == u64.max_value() - 1
  expect reader.size() == 300_000
  expect reader.size() fails Damaged { file: "file" }
  expect reader.le64() fails Damaged { file: "file" }
  expect reader.bytes(1) fails Damaged { file: "file" }
}

test "a changed byte or a short file is noticed" {
  extent = write_extents([pattern(6)])[0]
  at = each(0..6 + checksum_bytes)
  var stored = io.read("file")
  if each(true, false) { stored[at] ^= 1 } else { stored.truncate(at) }
  io.save("file", stored)
  expect read_extent(extent) fails Damaged { file: "file" }
}

test "a sound block from another file or another offset is noticed" {
  extents = write_extents([[1, 2], [3, 4]])
  expect read_extent(extents[0], with_salt: salt + 1) fails Damaged { .. }

  stored = io.read("file")
  io.save("file", stored[extents[1].offset..])
  expect read_extent(extents[0]) fails Damaged { .. }
}
