// Feeds the lines of a stream to the engine, and decides when to save.
import io
import system
import ./engine { Engine }
import ./lines
import ./records

pub data Options { batch_bytes: Int }

type Feed { engine: Engine, options: Options, line_number: Size = 0, rejected: Size = 0 }

// Returns how many lines were rejected. A bad line doesn't stop a stream that may never end.
pub fn add_all(take engine: Engine, take input: io.Reader, options: Options) -> Size {
  var feed = Feed { engine, options }
  feed.take_stream(edit input)
  feed.engine.save()
  feed.rejected
}

fn Feed.take_stream(edit self, edit input: io.Reader) {
  loop {
    partial_size = input.buffered().size
    if input.fill(partial_size + 1) == partial_size { break }

    // Only the new bytes are searched, or a very long line would take quadratic time.
    last_break = input.buffered()[partial_size..].find_last('\n') else continue
    end = partial_size + last_break
    for text in input.buffered()[..end].split('\n') { @take_line(text) }
    input.skip(end + 1)
  }

  if not input.buffered().is_empty() { @take_line(input.buffered()) }
}

fn Feed.take_line(edit self, text: [u8]) {
  @line_number += 1
  line = lines.parse(text) catch problem { return @reject(problem) }
  @engine.offer(line, records.priority_of(line.id, @engine.store.manifest.seed))
  if @engine.batch_bytes >= @options.batch_bytes { @engine.save() }
}

fn Feed.reject(edit self, problem: lines.Problem) {
  Log.line("sampler: line {@line_number}: {system.unquoted_line(problem.message)}")
  @rejected += 1
  @engine.store.manifest.rejected += 1
}
