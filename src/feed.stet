// Feeds the lines of a stream to the engine, and decides when to save.
import io
import sockets { SignalQueue }
import system
import tasks
import unix { SignalKind }
import ./engine { Engine }
import ./lines
import ./manifest { Progress }
import ./records

// `source` names the input, so that the lines which an earlier `add` took from it are passed over.
pub data Options { batch_bytes: Int, save_every: Duration, source: Text? }

// The input doesn't begin with the lines that were taken from its source before.
pub data SourceChanged { lines: Size }

pub data Outcome { skipped_a_line: Bool = false, stopped_by: SignalKind? = none }

type Feed {
  engine: Engine,
  options: Options,
  taken_before: Progress,
  progress: Progress = Progress {},
  save_deadline: MonotonicTime? = none,  // none while every line has been saved
  outcome: Outcome = Outcome {},
}

// Runs until the input ends or a signal comes, and saves every whole line that it has read. A bad
// line doesn't stop a stream that may never end.
pub fn add_all(
  take engine: Engine,
  take input: io.Reader,
  options: Options,
  signals: SignalQueue,
) -> Outcome {
  // However the stream stops, even by a failed read, what was taken from it is then saved.
  claim after Feed.take_stream(_, _, _) returned _ { Engine.save called }
  claim after read_more(_) returned :failed(_) { Engine.save called }
  claim if succeeds { Engine.save returned _ and Engine.save never failed }

  taken_before = options.source.map(name => engine.store.manifest.progress(name)) else Progress {}
  var feed = Feed { engine, options, taken_before }
  read_failure = feed.take_stream(edit input, signals)
  feed.save()
  if read_failure is some(error) { fail error }
  feed.outcome
}

// A failure to read is returned, since the lines before it can still be saved.
fn Feed.take_stream(edit self, edit input: io.Reader, signals: SignalQueue) -> io.Error? {
  // A last line with no line feed is only taken after one more look has found no signal.
  claim before Feed.take_end(_, _) { last SignalQueue.next(_, wait) returned none and wait == 0s }

  loop {
    partial_size = input.buffered().size
    patience = @time_until_save()
    (reading, signal) = tasks.race(() => read_more(edit input), () => signals.next(wait: patience))
    if reading is :more { @take_whole_lines(edit input, partial_size) }

    // Ctrl-C also ends the program that writes the input, perhaps within a line. So a signal has to
    // be noticed even if the end of the input won the race.
    @outcome.stopped_by = signal else signals.next(wait: 0s)
    if @outcome.stopped_by is not none { return none }
    match reading {
      :more | :interrupted => if @time_until_save() == 0s { @save() }
      :failed(error) => return error
      :ended => break
    }
  }

  @take_end(input.buffered())
  none
}

// `rest` is what follows the last line feed.
fn Feed.take_end(edit self, rest: [u8]) {
  if @progress.lines < @taken_before.lines { fail SourceChanged { lines: @taken_before.lines } }
  if rest.is_empty() { return }
  if @options.source is none { return @take_line(rest) }

  // If the rest of this line came later, the source would seem to have changed.
  @report_skipped(@progress.lines + 1, "it has no line feed yet, so it's left for the next add")
}

type Reading = more | ended | interrupted | failed(io.Error)

fn read_more(edit input: io.Reader) -> Reading {
  had = input.buffered().size
  has = input.fill(had + 1) catch error {
    return if error.reason is :canceled { :interrupted } else { :failed(error) }
  }

  if has > had { :more } else { :ended }
}

// The first `partial_size` bytes have no line feed. Searching them again would make a very long
// line take quadratic time.
fn Feed.take_whole_lines(edit self, edit input: io.Reader, partial_size: Size) {
  last_break = input.buffered()[partial_size..].find_last('\n') else return
  end = partial_size + last_break
  for text in input.buffered()[..end].split('\n') { @take_line(text) }
  input.skip(end + 1)
}

fn Feed.time_until_save(self) -> Duration {
  deadline = @save_deadline else return forever
  max(deadline - Clock.monotonic(), 0s)
}

fn Feed.save(edit self) {
  if @options.source is some(name) and @progress.lines > @taken_before.lines {
    @engine.store.manifest.sources[name] = @progress
  }

  @engine.save()
  @save_deadline = none
}

fn Feed.take_line(edit self, text: [u8]) {
  @progress.advance(text)
  if @progress.lines > @taken_before.lines { return @take_new_line(text) }
  if @progress.lines == @taken_before.lines and @progress != @taken_before {
    fail SourceChanged { lines: @taken_before.lines }
  }
}

fn Feed.take_new_line(edit self, text: [u8]) {
  if @save_deadline is none { @save_deadline = Clock.monotonic() + @options.save_every }
  line = lines.parse(text) catch problem {
    @engine.store.manifest.rejected += 1
    return @report_skipped(@progress.lines, problem.message)
  }

  @engine.offer(line, records.priority_of(line.id, @engine.store.manifest.seed))
  if @engine.batch_bytes >= @options.batch_bytes { @save() }
}

fn Feed.report_skipped(edit self, line_number: Int, reason: Str) {
  Log.line("sampler: line {line_number}: {system.unquoted_line(reason)}")
  @outcome.skipped_a_line = true
}
