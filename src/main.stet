// The command line of sampler, and its messages and exit codes.
import cli
import io
import settings
import system
import ./blocks { Damaged }
import ./engine { Engine }
import ./feed
import ./manifest { Manifest, SampleSize }
import ./reports
import ./store { Store }

// Keeps a repeatable random sample of a stream of records on disk.
type Command =
  | init(store: cli.File, Init)                       // make an empty store
  | add(store: cli.File, file: cli.FileOrDash?, Add)  // read lines of CATEGORY, ID and PAYLOAD
  | stats(store: cli.File)                            // print the settings and the counts

data Init {
  keep: SampleSize,  // how many records to keep of each category
  seed: u64 = 0,     // chooses the priorities
}

data Add {
  memory: ByteCount?,  // for records that wait to be saved (default: 64M)
}

data ByteCount { bytes: Int }

const default_memory = ByteCount { bytes: 64 << 20 }

ByteCount is Shown {
  fn text(self) -> Text { "{@bytes}" }
}

ByteCount is FromText {
  misfit = "must be a size, such as 64M"

  fn read(text: Str) -> ByteCount? {
    ByteCount { bytes: try settings.SizeBase.binary.parse_size(text) }
  }
}

Command is cli.Cli
Init is cli.Cli { keep as "--keep N", seed as "--seed N" }
Add is cli.Cli { memory as "--memory SIZE" }

table Exit  | code: u8 {
  done      | 0
  bad_lines | 1
  failed    | 2
  damaged   | 4
}

fn add(folder: Path, file: Path?, options: Add) -> Exit {
  input = io.reader_or_stdin(file)
  feed_options = feed.Options { batch_bytes: (options.memory else default_memory).bytes }
  rejected = feed.add_all(Engine(Store.open(folder)), input, feed_options)
  if rejected > 0 { :bad_lines } else { :done }
}

fn run(command: Command) -> Exit {
  match command {
    :init(folder, options) =>
      store.create(folder.path(), Manifest { seed: options.seed, keep: options.keep })
    :add(folder, file, options) => return add(folder.path(), file?.path(), options)
    :stats(folder) => io.write_stdout(reports.stats(store.load_manifest(folder.path())))
  }

  :done
}

fn report(exit: Exit, message: Str) -> u8 {
  io.report(exit.code, "sampler: {system.unquoted_line(message)}")
}

fn main() -> u8 {
  command = cli.read<Command>("sampler") catch e { return cli.report(e) }
  run(command).code catch e {
    match e {
      store.Problem(problem) => report(:failed, problem.message)
      io.Error(error) => report(:failed, error.unquoted())
      Damaged(damaged) => report(:damaged, "{damaged.file} is damaged")
    }
  }
}
