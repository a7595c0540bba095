// The command line of sampler, and its messages and exit codes.
import cli
import file_changes { Writer, save_by_writer }
import io
import settings
import sockets
import system
import unix { Stderr }
import ./blocks { Damaged }
import ./combine
import ./engine { Engine }
import ./exclusions
import ./feed
import ./folders
import ./inputs
import ./manifest { SampleSize }
import ./outputs
import ./pool
import ./reports
import ./samples
import ./store { Snapshot, Store }

// Keeps a repeatable random sample of a stream of records on disk.
type Command =
  | init(store: cli.File, Init)  // make an empty store
  | add(store: cli.File, file: cli.FileOrDash?, Add)  // read lines of CATEGORY, ID and PAYLOAD
  | export(store: cli.File, Export)  // write the lowest-priority records of each category
  | compact(store: cli.File)  // rewrite the store as one run, with no surplus
  | combine(new: cli.File, input: Inputs, Combine)  // make one store from several
  | stats(store: cli.File)  // print the settings and the counts

data Init {
  keep: SampleSize,  // how many records to keep of each category
  seed: u64 = 0,     // chooses the priorities
}

data Add {
  source: SourceName?,         // name the input, so that adding it again takes only its new lines
  memory: ByteCount?,          // for records that wait to be saved (default: 64M)
  save_every: Interval = 10s,  // how long a line may wait to be saved
}

type SourceName = Text
  where not it.is_empty() and not it.has('\t') and not it.has('\n'), "must be one field of text"

type Interval = Duration where it >= 0s, "can't be negative"

data Export {
  size: SampleSize,         // how many records of each category
  category: List<Text>,     // export only this category; may be repeated
  exclude: List<cli.File>,  // leave out the IDs in this file, which has one on each line
  out: cli.File?,           // where the sample goes (default: standard output)
  counts: cli.File?,        // where the counts go (default: standard error)
}

type Inputs = List<cli.File> where it.size > 0

data Combine {
  keep: SampleSize?,   // how many records to keep of each category (default: the inputs' smallest)
  drop_sources: Bool,  // leave out the inputs' sources, so that they may share names
}

data ByteCount { bytes: Int }

const default_memory = ByteCount { bytes: 64 << 20 }

ByteCount is Shown {
  fn text(self) -> Text { "{@bytes}" }
}

ByteCount is FromText {
  misfit = "must be a size, such as 64M"

  fn read(text: Str) -> ByteCount? {
    ByteCount { bytes: try settings.SizeBase.binary.parse_size(text) }
  }
}

Command is cli.Cli
Init is cli.Cli { keep as "--keep N", seed as "--seed N" }
Combine is cli.Cli { keep as "--keep N" }

Add is cli.Cli {
  source as "--source NAME"
  memory as "--memory SIZE"
  save_every as "--save-every TIME"
}

Export is cli.Cli {
  size as "-n --size N"
  category as "-c --category NAME"
  exclude as "--exclude FILE"
  out as "-o --out FILE"
  counts as "--counts FILE"
}

table Exit  | code: u8 {
  done      | 0
  bad_lines | 1
  failed    | 2
  refused   | 3
  damaged   | 4
}

fn add(store_path: Path, file: Path?, options: Add) -> Exit {
  feed_options = feed.Options {
    batch_bytes: (options.memory else default_memory).bytes,
    save_every: options.save_every,
    source: options.source,
  }

  outcome = sockets.receive_signals([:int, :term, :hup], signals => {
    feed.add_all(Engine(Store.open(store_path)), io.reader_or_stdin(file), feed_options, signals)
  })

  // Shells expect a program to end by the signal that it received.
  if outcome.stopped_by is some(signal) { Signals.exit_with_signal(signal) }
  if outcome.skipped_a_line { :bad_lines } else { :done }
}

fn export(store_path: Path, options: Export) {
  // A refused request writes nothing.
  claim before io.save_or_print(_, _) { samples.approve returned _ }
  claim before save_by_writer(_, _, _) { samples.approve returned _ }
  claim before Stderr.write(_) { samples.approve returned _ }
  claim never uses files except [
    files.read,
    io.save_or_print,
    save_by_writer,
    Writer.add,
    Writer.sync,
  ]

  // Nor does one whose list can't be loaded, and the sample goes by the list that was.
  claim before samples.approve(_, _, _, listed) {
    last exclusions.load returned loaded and identical(listed, loaded)
  }

  // There are no counts until all of the sample is on disk, or has been sent.
  claim before write_counts(_, _) { Writer.sync returned _ or io.save_or_print returned _ }

  // It doesn't succeed unless standard error took any counts that were meant for it.
  claim if succeeds and options.counts is none { Stderr.write returned :done }

  out = options.out?.path()
  counts = options.counts?.path()
  lists = options.exclude.map(file => file.path())
  sample_output = outputs.approve(store_path, lists, out, counts)

  excluded = exclusions.load(lists)
  snapshot = Snapshot.open(store_path)
  sample = samples.approve(snapshot, options.category, options.size, excluded)

  // A saved sample only takes its name when the closure returns, so it's never there without its
  // counts. A stream has to end first, since its reader may not turn to the counts until then.
  if sample_output.kind is :saved(_) {
    save_by_writer(sample_output.path, (edit writer) => {
      sizes = sample.write(piece => writer.add(piece))
      writer.sync()
      write_counts(counts, reports.counts(snapshot.manifest, sizes))
    })
  } else {
    var sizes = Map<Text, Size>()
    io.save_or_print(out, add_bytes => sizes = sample.write(add_bytes))
    write_counts(counts, reports.counts(snapshot.manifest, sizes))
  }
}

fn write_counts(counts: Path?, table_text: Str) {
  if counts is not none {
    io.save_or_print(counts, add_bytes => add_bytes(table_text))
  } else if Stderr.write(table_text) is :failed(reason) {
    fail io.Error { path: "standard error", reason }
  }
}

fn compact(store_path: Path) {
  var engine = Engine(Store.open(store_path))
  engine.compact()
}

fn print_stats(store_path: Path) {
  text = reports.stats(store.load_manifest(store_path))
  io.with_stdout(add_bytes => add_bytes(text))
}

fn run(command: Command) -> Exit {
  // A path can come to name another store at any time. So a command opens one folder to edit, and
  // changes files only through that. By path, it only makes a folder or removes an empty one.
  claim io.Folder.open_to_edit.calls.size <= 1
  claim never uses files except [
    files.read,
    export,
    io.make_folders,
    io.remove_folder_if_empty,
    io.Folder.open_to_edit,
    io.Folder.lock,
    io.Folder.create_new,
    io.Folder.save,
    io.Folder.rename,
    io.Folder.remove,
    io.Folder.sync,
    io.File.write_at,
    io.File.sync,
  ]

  match command {
    :init(operand, options) => store.create(operand.path(), options.seed, options.keep)
    :add(operand, file, options) => return add(operand.path(), file?.path(), options)
    :export(operand, options) => export(operand.path(), options)
    :compact(operand) => compact(operand.path())
    :combine(target, operands, options) => combine.create(
      target.path(),
      operands.map(input => input.path()),
      combine.Options { keep: options.keep, drops_sources: options.drop_sources },
    )
    :stats(operand) => print_stats(operand.path())
  }

  :done
}

fn report(exit: Exit, message: Str) -> u8 {
  io.report(exit.code, "sampler: {system.unquoted_line(message)}")
}

fn main() -> u8 {
  command = cli.read<Command>("sampler") catch e { return cli.report(e) }
  run(command).code catch e {
    match e {
      folders.Problem(problem) => report(:failed, problem.message)
      inputs.Mistake(mistake) => report(:failed, "{mistake.path}: {mistake.reason}")
      outputs.Misuse(misuse) => report(:failed, misuse.message())
      feed.SourceChanged(changed) => {
        taken = changed.lines.with_noun("line", "lines")
        report(:failed, "the input doesn't begin with the {taken} that this source had before")
      }
      exclusions.BadLine(bad) => report(
        :failed,
        "{bad.file}: line {bad.line_number}: an ID can't have {bad.flaw.description}",
      )
      samples.UnknownCategory(unknown) =>
        report(:failed, "the store hasn't seen the category {unknown.name}")
      samples.NeedsDiscarded(refusal) => report(
        :refused,
        "refused: {refusal.category} has discarded all but its lowest {refusal.keep}",
      )
      pool.NeedsDiscarded(refusal) => report(
        :refused,
        "refused: {refusal.input} has discarded one of the lowest {refusal.keep} in {refusal.category}",
      )
      io.Error(error) => report(:failed, error.unquoted())
      Damaged(damaged) => report(:damaged, "{damaged.file} is damaged")
    }
  }
}
