// The stores that a combine reads, and the mistakes that keep them from being combined.
import io
import ./folders { Problem }
import ./manifest { Manifest, Progress, SampleSize }
import ./store { Snapshot }

// `path` is spelled as it was on the command line.
pub data Mistake { path: Text, reason: Text }

pub fn Mistake.new(path: Path, reason: Str) -> Mistake { Mistake { path: path.display(), reason } }

// A combine works with several stores, so a problem has to say which one it's about.
pub fn blaming<T, E>(path: Path, work: fn() -> T fails E | Problem) -> T {
  work() catch Problem(problem) { fail Mistake(path, problem.message) }
}

pub type Settings {
  pub readonly seed: u64,
  pub readonly smallest_keep: SampleSize,
  first_input: Text,  // where the seed comes from
  drops_sources: Bool,
}

type Source { progress: Progress, input: Text }

// Adds this input's sources to those of the earlier ones, or fails if it can't be combined with
// them.
fn Settings.admit(self, edit sources: Map<Text, Source>, path: Path, manifest: Manifest) {
  if manifest.seed != @seed {
    fail Mistake(path, "its seed is {manifest.seed}, but that of {@first_input} is {@seed}")
  }

  if @drops_sources { return }
  for name, progress in manifest.sources {
    if sources.get(name) is some(source) {
      fail Mistake(path, "{source.input} also has the source {name} (see --drop-sources)")
    }

    sources[name] = Source { progress, input: path.display() }
  }
}

// Finds the mistakes before anything is written.
pub fn check(target: Path, paths: [Path], drops_sources: Bool) -> Settings {
  require not paths.is_empty()
  claim never uses files except [files.read]

  check_apart(target, paths)
  first = load_manifest(paths[0])
  var settings = Settings {
    seed: first.seed,
    smallest_keep: first.keep,
    first_input: paths[0].display(),
    drops_sources,
  }

  var sources = Map<Text, Source>()
  for path in paths {
    manifest = load_manifest(path)
    settings.admit(edit sources, path, manifest)
    settings.smallest_keep = min(settings.smallest_keep, manifest.keep)
  }

  settings
}

// Fails if an input is named twice, or if the new store would be in one.
fn check_apart(target: Path, paths: [Path]) {
  var names_by_identity = Map<(Int, Int), Text>()
  for path in paths {
    if io.stat(path) is some(stat) {
      identity = (stat.device, stat.inode)
      if names_by_identity.get(identity) is some(earlier) {
        fail Mistake(path, "it's already an input, as {earlier}")
      }

      names_by_identity[identity] = path.display()
    }

    if io.is_within(target, path) {
      fail Mistake(target, "the new store can't be the input {path.display()}, or inside it")
    }
  }
}

fn load_manifest(path: Path) -> Manifest { blaming(path, () => store.load_manifest(path)) }

pub fn open(path: Path) -> Snapshot {
  claim never uses files except [files.read]

  blaming(path, () => Snapshot.open(path))
}

// What the inputs so far come to, apart from their categories.
pub type Totals { pub readonly rejected: Size = 0, sources: Map<Text, Source> = Map() }

pub fn Totals.new() -> Totals { Totals {} }

// An input may have been saved again since `check`, so it has to be admitted again.
pub fn Totals.add(edit self, settings: Settings, path: Path, manifest: Manifest) {
  settings.admit(edit @sources, path, manifest)
  @rejected += manifest.rejected
}

// They're sorted, so that the order of the inputs doesn't show.
pub fn Totals.progress_by_source(self) -> Map<Text, Progress> {
  Map.of(@sources.keys().sorted(), name => (name, @sources[name].progress))
}
