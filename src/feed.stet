// Feeds the lines of a stream to the engine, and decides when to save.
import io
import sockets { SignalQueue }
import system
import tasks
import unix { SignalKind }
import ./engine { Engine }
import ./lines
import ./records

pub data Options { batch_bytes: Int, save_every: Duration }

pub data Outcome { skipped_a_line: Bool = false, stopped_by: SignalKind? = none }

type Feed {
  engine: Engine,
  options: Options,
  line_number: Size = 0,
  save_deadline: MonotonicTime? = none,  // none while every line has been saved
  outcome: Outcome = Outcome {},
}

// Runs until the input ends or a signal comes, and saves every whole line that it has read. A bad
// line doesn't stop a stream that may never end.
pub fn add_all(
  take engine: Engine,
  take input: io.Reader,
  options: Options,
  signals: SignalQueue,
) -> Outcome {
  var feed = Feed { engine, options }
  read_failure = feed.take_stream(edit input, signals)
  feed.save()
  if read_failure is some(error) { fail error }
  feed.outcome
}

// A failure to read is returned, since the lines before it can still be saved.
fn Feed.take_stream(edit self, edit input: io.Reader, signals: SignalQueue) -> io.Error? {
  loop {
    partial_size = input.buffered().size
    patience = @time_until_save()
    (reading, signal) = tasks.race(() => read_more(edit input), () => signals.next(wait: patience))
    if reading is :more { @take_whole_lines(edit input, partial_size) }

    // Ctrl-C also ends the program that writes the input, perhaps within a line. So a signal has to
    // be noticed even if the end of the input won the race.
    @outcome.stopped_by = signal else signals.next(wait: 0s)
    if @outcome.stopped_by is not none { return none }
    match reading {
      :more | :interrupted => if @time_until_save() == 0s { @save() }
      :failed(error) => return error
      :ended => break
    }
  }

  if not input.buffered().is_empty() { @take_line(input.buffered()) }
  none
}

type Reading = more | ended | interrupted | failed(io.Error)

fn read_more(edit input: io.Reader) -> Reading {
  had = input.buffered().size
  has = input.fill(had + 1) catch error {
    return if error.reason is :canceled { :interrupted } else { :failed(error) }
  }

  if has > had { :more } else { :ended }
}

// The first `partial_size` bytes have no line feed. Searching them again would make a very long
// line take quadratic time.
fn Feed.take_whole_lines(edit self, edit input: io.Reader, partial_size: Size) {
  last_break = input.buffered()[partial_size..].find_last('\n') else return
  end = partial_size + last_break
  for text in input.buffered()[..end].split('\n') { @take_line(text) }
  input.skip(end + 1)
}

fn Feed.time_until_save(self) -> Duration {
  deadline = @save_deadline else return forever
  max(deadline - Clock.monotonic(), 0s)
}

fn Feed.save(edit self) {
  @engine.save()
  @save_deadline = none
}

fn Feed.take_line(edit self, text: [u8]) {
  @line_number += 1
  if @save_deadline is none { @save_deadline = Clock.monotonic() + @options.save_every }
  line = lines.parse(text) catch problem { return @reject(problem) }
  @engine.offer(line, records.priority_of(line.id, @engine.store.manifest.seed))
  if @engine.batch_bytes >= @options.batch_bytes { @save() }
}

fn Feed.reject(edit self, problem: lines.Problem) {
  Log.line("sampler: line {@line_number}: {system.unquoted_line(problem.message)}")
  @outcome.skipped_a_line = true
  @engine.store.manifest.rejected += 1
}
