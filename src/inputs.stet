// The stores that a combine reads, and the mistakes that keep them from being combined.
import io
import ./folders { Problem }
import ./manifest { Manifest, Progress, SampleSize }
import ./store { Snapshot }

// `path` is spelled as it was on the command line.
pub data Mistake { path: Text, reason: Text }

pub fn Mistake.new(path: Path, reason: Str) -> Mistake { Mistake { path: path.display(), reason } }

pub type Folders = List<Path> where not it.is_empty()

type Source { progress: Progress, input: Text }

// What the inputs so far come to, apart from their categories.
pub type Totals {
  pub readonly seed: u64,
  pub readonly smallest_keep: SampleSize,
  pub readonly rejected: Size = 0,
  first_input: Text,
  drops_sources: Bool,
  sources: Map<Text, Source> = Map(),
}

pub fn Totals.add(edit self, path: Path, manifest: Manifest) {
  if manifest.seed != @seed {
    fail Mistake(path, "its seed is {manifest.seed}, but that of {@first_input} is {@seed}")
  }

  @smallest_keep = min(@smallest_keep, manifest.keep)
  @rejected += manifest.rejected
  if @drops_sources { return }
  for name, progress in manifest.sources {
    if @sources.get(name) is some(source) {
      fail Mistake(path, "{source.input} also has the source {name} (see --drop-sources)")
    }

    @sources[name] = Source { progress, input: path.display() }
  }
}

// They're sorted, so that the order of the inputs doesn't show.
pub fn Totals.progress_by_source(self) -> Map<Text, Progress> {
  Map.of(@sources.keys().sorted(), name => (name, @sources[name].progress))
}

// Finds the mistakes before anything is written. The totals that it returns have the settings, but
// no counts, since an input may be saved again before its records are read.
pub fn check(target: Path, paths: Folders, drops_sources: Bool) -> Totals {
  claim never uses files except [files.read]

  var names_by_identity = Map<(Int, Int), Text>()
  for path in paths {
    if io.stat(path) is some(stat) {
      identity = (stat.device, stat.inode)
      if names_by_identity.get(identity) is some(earlier) {
        fail Mistake(path, "it's already an input, as {earlier}")
      }

      names_by_identity[identity] = path.display()
    }

    if io.is_within(target, path) {
      fail Mistake(target, "the new store can't be the input {path.display()}, or inside it")
    }
  }

  first = load_manifest(paths[0])
  var totals = Totals {
    seed: first.seed,
    smallest_keep: first.keep,
    first_input: paths[0].display(),
    drops_sources,
  }

  for path in paths { totals.add(path, load_manifest(path)) }
  Totals { ..totals, rejected: 0, sources: Map() }
}

fn load_manifest(path: Path) -> Manifest {
  store.load_manifest(path) catch Problem(problem) { fail Mistake(path, problem.message) }
}

pub fn open(path: Path) -> Snapshot {
  claim never uses files except [files.read]

  Snapshot.open(path) catch Problem(problem) { fail Mistake(path, problem.message) }
}
