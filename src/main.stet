// The command line of sampler, and its messages and exit codes.
import cli
import io
import system
import ./blocks { Damaged }
import ./manifest { Manifest, SampleSize }
import ./store

// Keeps a repeatable random sample of a stream of records on disk.
type Command =
  | init(store: cli.File, Init)  // make an empty store
  | stats(store: cli.File)       // print the settings and the counts

data Init {
  keep: SampleSize,  // how many records to keep of each category
  seed: u64 = 0,     // chooses the priorities
}

Command is cli.Cli
Init is cli.Cli { keep as "--keep N", seed as "--seed N" }

table Exit | code: u8 {
  done     | 0
  failed   | 2
  damaged  | 4
}

fn print_stats(folder: Path) {
  manifest = store.load_manifest(folder)
  Console.print("keep\t{manifest.keep}")
  Console.print("seed\t{manifest.seed}")
}

fn run(command: Command) -> Exit {
  match command {
    :init(folder, options) =>
      store.create(folder.path(), Manifest { seed: options.seed, keep: options.keep })
    :stats(folder) => print_stats(folder.path())
  }

  :done
}

fn report(exit: Exit, message: Str) -> u8 {
  io.report(exit.code, "sampler: {system.unquoted_line(message)}")
}

fn main() -> u8 {
  command = cli.read<Command>("sampler") catch e { return cli.report(e) }
  run(command).code catch e {
    match e {
      store.Problem(problem) => report(:failed, problem.message)
      io.Error(error) => report(:failed, error.unquoted())
      Damaged(damaged) => report(:damaged, "{damaged.file} is damaged")
    }
  }
}
