// A store is a folder with a manifest and the runs that it names. A change writes new runs, then
// replaces the manifest, and only then removes the runs that the new manifest doesn't name.
import file_trees
import io
import ./blocks { Damaged }
import ./contents { Contents }
import ./folders { LockedFolder, Problem }
import ./manifest { Manifest, SampleSize }
import ./records { Record }
import ./runs { OpenRun, Run }

// A store that has these settings already is left as it is, apart from being made durable. So this
// can be repeated after a failure, which may have left a manifest that a power cut would undo.
pub fn create(path: Path, seed: u64, keep: SampleSize) {
  // It saves the manifest that was there, or else one that's right for a stream with no records.
  claim before LockedFolder.save_manifest(_, saved) {
    (any folders.read_manifest(_) returned found { identical(saved, found.manifest) })
      or every contents: Contents {
        every category: Text { saved.retains(contents, category, []) }
      }
  }

  io.make_folders(path)
  var locked = LockedFolder.open(path)
  manifest = locked.load_manifest() catch Problem(_) {
    if locked.names().any(name => not file_trees.is_unfinished(name)) { fail Problem.not_empty }
    Manifest { seed, keep }
  }

  if manifest.seed != seed or manifest.keep != keep { fail Problem.other_settings }
  locked.save_manifest(manifest)
}

pub fn load_manifest(path: Path) -> Manifest { folders.read_manifest(:at(path)).manifest }

// The store as one commit left it. It takes no lock, so it can be read while an `add` goes on.
pub type Snapshot { pub readonly manifest: Manifest, pub readonly runs: List<OpenRun> }
  claim identical(runs.of(@runs), @manifest.runs)

pub spec fn Snapshot.stored(self, contents: Contents, category: Str) -> [Record] {
  contents.stored(@manifest.runs, category)
}

pub fn Snapshot.open(path: Path) -> Snapshot {
  var manifest = load_manifest(path)
  loop {
    open_runs = manifest.runs.map(
      run => OpenRun.open(:at(path), manifest.seed, run)
    ) catch Damaged(missing) {
      // A writer may have replaced that run since the manifest was read.
      latest = load_manifest(path)
      if latest == manifest { fail missing }
      manifest = latest
      continue
    }

    return Snapshot { manifest, runs: open_runs }
  }
}

pub fn Snapshot.into_runs(take self) -> List<OpenRun> { take @runs }

// A store that's open for writing. No change to `manifest` is on disk until `commit`.
pub type Store { pub manifest: Manifest, locked: LockedFolder }

pub fn Store.open(path: Path) -> Store {
  var locked = LockedFolder.open(path)
  manifest = locked.load_manifest()
  var opened = Store { manifest, locked }

  // If the manifest is stale or another store's, the runs that it doesn't name may be the sample.
  for open_run in opened.open_runs(opened.manifest.runs) { open_run.check_stamp() }

  // What a crash left half written goes first, since it may have filled the disk. The runs that the
  // last writer replaced go after a new commit, since its own may not have become durable.
  opened.locked.remove_temps()
  opened.locked.remove_runs(number => number >= opened.manifest.next_run)
  opened.commit()
  opened
}

pub fn Store.open_runs(self, wanted: [Run]) -> List<OpenRun> {
  claim if succeeds { identical(runs.of(result), wanted) }

  @locked.open_runs(@manifest.seed, wanted)
}

// Adds a run with the records that `fill` writes.
pub fn Store.add_run<E>(edit self, fill: fn(edit runs.Writer) fails E | io.Error) {
  // A run only joins the manifest once it has been written.
  claim if succeeds { LockedFolder.write_run returned _ } except [fill]
  claim if fails { identical(@manifest, old @manifest) }

  // No two runs are written under one number.
  claim before runs.Writer.create(_, _, number) { number == old @manifest.next_run }
  claim if succeeds { @manifest.next_run == old @manifest.next_run + 1 }

  run = @locked.write_run(@manifest.seed, @manifest.next_run, fill)
  @manifest.runs.push(run)
  @manifest.next_run += 1
}

pub fn Store.commit(edit self) {
  claim identical(@manifest, old @manifest)
  claim before io.Folder.remove(_, _, _) { io.Folder.save(durable: true) returned _ }
  claim before io.Folder.remove(_, _, _) {
    last runs.number_in returned some(number)
      and every run in old @manifest.runs { run.number != number }
  }

  claim if succeeds {
    any io.Folder.save(_, _, file, _, _) returned _ { file == @manifest.encode() }
  }

  @locked.replace_manifest(@manifest)
  @locked.remove_runs(number => not @manifest.runs.any(run => run.number == number))
}
