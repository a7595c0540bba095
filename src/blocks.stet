// Files of checksummed bytes. A file is a series of extents, each of which can be read by itself.
// An extent is cut into blocks, and each block is followed by its checksum.
import crc
import io
import leb128

const block_bytes = 32 * 1024
const checksum_bytes = 4
const write_buffer_bytes = 256 * 1024

// `size` leaves out the checksums.
pub data Extent { offset: Size, size: Size }

// A file of the store doesn't hold what was written to it.
pub data Damaged { file: Text }

// The salt differs between files. With the offset, it exposes a sound block in the wrong place.
fn checksum(salt: u32, offset: Size, block: [u8]) -> u32 {
  crc.crc32c(crc.crc32c(salt, u64(offset).le_bytes()), block)
}

pub type Writer {
  file: io.File,
  salt: u32,
  flushed: Size = 0,  // bytes in the file so far
  closed_blocks: List<u8> = [],
  open_block: List<u8> = [],
  extent: Extent = Extent { offset: 0, size: 0 },
}

// Fails if the file exists.
pub fn Writer.create(folder: io.Folder, name: Str, salt: u32) -> Writer {
  Writer { file: folder.create_new(name, replacing: none), salt }
}

pub fn Writer.add(edit self, bytes: [u8]) {
  var rest = bytes
  while not rest.is_empty() {
    piece = rest.first_items(block_bytes - @open_block.size)
    @open_block.extend(piece)
    @extent.size += piece.size
    rest = rest[piece.size..]
    if @open_block.size == block_bytes { @close_block() }
  }
}

// Returns where the bytes since the last call are, and starts the next extent.
pub fn Writer.end_extent(edit self) -> Extent {
  if not @open_block.is_empty() { @close_block() }
  replace(edit @extent, Extent { offset: @position(), size: 0 })
}

// Makes every extent that has been ended durable. The caller has to sync the folder.
pub fn Writer.sync(edit self) {
  claim if succeeds { io.File.sync returned _ }

  @flush()
  @file.sync()
}

fn Writer.position(self) -> Size { @flushed + @closed_blocks.size }

fn Writer.close_block(edit self) {
  sum = checksum(@salt, @position(), @open_block)
  @closed_blocks.extend(@open_block)
  @closed_blocks.put_le32(sum)
  @open_block.clear()
  if @closed_blocks.size >= write_buffer_bytes { @flush() }
}

fn Writer.flush(edit self) {
  @file.write_at(@flushed, @closed_blocks)
  @flushed += @closed_blocks.size
  @closed_blocks.clear()
}

// Reads one extent in order. It gives out no byte of a block until that has passed its check.
pub type Reader {
  file: read io.File,
  salt: u32,
  unread: Extent,
  buffer: List<u8> = [],
  at: Int = 0,  // how much of the buffer has been given out
}

pub fn Reader.new(file: io.File, salt: u32, extent: Extent) -> Reader {
  Reader { file, salt, unread: extent }
}

pub fn Reader.bytes(edit self, count: Size) -> List<u8> {
  @fill(count)
  if @buffer.size - @at < count { fail @damaged() }
  @at += count
  copy @buffer[@at - count..@at]
}

pub fn Reader.le64(edit self) -> u64 {
  @fill(8)
  number = @buffer.le64(@at) else fail @damaged()
  @at += 8
  number
}

// Reads a size that was written as LEB128.
pub fn Reader.size(edit self) -> Size {
  @fill(leb128.max_size)
  number = leb128.read(@buffer, edit @at) else fail @damaged()
  Size.of(number) else fail @damaged()
}

pub fn Reader.damaged(self) -> Damaged { Damaged { file: @file.name } }

// Buffers `count` bytes, or all that the extent has left.
fn Reader.fill(edit self, count: Size) {
  if @buffer.size - @at >= count { return }
  @buffer.remove_range(0, @at)
  @at = 0
  while @buffer.size < count and @unread.size > 0 { @read_block() }
}

fn Reader.read_block(edit self) {
  size = min(@unread.size, block_bytes)
  stored = @file.read_exact(@unread.offset, size + checksum_bytes) else fail @damaged()
  block = stored[..size]
  if stored.le32(size) != checksum(@salt, @unread.offset, block) { fail @damaged() }
  @buffer.extend(block)
  @unread = Extent { offset: @unread.offset + stored.size, size: @unread.size - size }
}
