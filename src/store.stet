// A store is a folder with a manifest and the runs that it lists. A change writes new runs, then
// replaces the manifest, and only then removes the runs that the new manifest doesn't list.
part drafts

import file_trees
import io
import ./blocks { Damaged }
import ./contents { Contents }
import ./locations { Location }
import ./manifest { Checksum, Manifest, SampleSize }
import ./records { Record }
import ./runs { OpenRun, Run }

pub table Problem | message: Str {
  not_a_store     | "there's no store here"
  not_empty       | "a new store needs an empty folder"
  other_settings  | "there's a store here already, with other settings"
  busy            | "another command is writing to this store"
  exists          | "there's a store here already"
  replaced        | "the store was removed or replaced while it was being written"
}

const manifest_name = "manifest"

// A store that has these settings already is left as it is, apart from being made durable. So this
// can be repeated after a failure, which may have left a manifest that a power cut would undo.
pub fn create(path: Path, seed: u64, keep: SampleSize) {
  // It saves the manifest that was there, or else one that's right for a stream with no records.
  claim before save_manifest(_, saved) {
    (any read_manifest(_) returned found { identical(saved, found.manifest) })
      or every contents: Contents {
        every category: Text { saved.retains(contents, category, []) }
      }
  }

  io.make_folders(path)
  (folder, _lock) = open_and_lock(path)
  manifest = read_manifest(:held(folder)).manifest catch Problem(_) {
    names = folder.list_names()
    if names.any(name => not file_trees.is_unfinished(name)) { fail Problem.not_empty }
    Manifest { seed, keep }
  }

  if manifest.seed != seed or manifest.keep != keep { fail Problem.other_settings }
  _ = save_manifest(folder, manifest)
}

// The store as one commit left it. It takes no lock, so it can be read while an `add` goes on.
pub type Snapshot { pub readonly manifest: Manifest, pub readonly runs: List<OpenRun> }
  claim identical(runs.listing(@runs), @manifest.runs)

pub spec fn Snapshot.stored(self, contents: Contents, category: Str) -> [Record] {
  contents.stored(@manifest.runs, category)
}

pub fn Snapshot.open(path: Path) -> Snapshot {
  var manifest = load_manifest(path)
  loop {
    open_runs = manifest.runs.map(
      run => OpenRun.open(:at(path), manifest.seed, run)
    ) catch Damaged(missing) {
      // A writer may have replaced that run since the manifest was read.
      latest = load_manifest(path)
      if latest == manifest { fail missing }
      manifest = latest
      continue
    }

    return Snapshot { manifest, runs: open_runs }
  }
}

pub fn Snapshot.into_runs(take self) -> List<OpenRun> { take @runs }

// A store that's open for writing. No change to `manifest` is on disk until `commit`. It keeps no
// path, since another store may take its name.
pub type Store {
  pub manifest: Manifest,
  checksum: Checksum?,  // of the manifest that was last read or saved, or none in a draft
  folder: io.Folder,
  lock: io.Lock,
}

pub fn Store.open(path: Path) -> Store {
  (folder, lock) = open_and_lock(path)
  SavedManifest { manifest, checksum } = read_manifest(:held(folder))
  var opened = Store { manifest, checksum, folder, lock }

  // If the manifest is stale or another store's, the runs that it doesn't list may be the sample.
  for open_run in opened.open_runs(opened.manifest.runs) { open_run.check_stamp() }

  // What a crash left half written goes first, since it may have filled the disk. The runs that the
  // last writer replaced go after a new commit, since its own may not have become durable.
  opened.remove_temps()
  opened.remove_runs(number => number >= opened.manifest.next_run)
  opened.commit()
  opened
}

pub fn Store.open_runs(self, listed: [Run]) -> List<OpenRun> {
  claim if succeeds { identical(runs.listing(result), listed) }

  // A store that was deleted or copied over would otherwise pass for a damaged one.
  @check_not_replaced()
  listed.map(run => OpenRun.open(:held(@folder), @manifest.seed, run)) catch Damaged(missing) {
    @check_not_replaced()
    fail missing
  }
}

// Adds a run with the records that `fill` writes.
pub fn Store.add_run<E>(edit self, fill: fn(edit runs.Writer) fails E | io.Error) {
  // A run is only listed once its files and their names are durable.
  claim if succeeds { runs.Writer.finish returned _ and io.Folder.sync returned _ } except [fill]
  claim before io.Folder.sync(_, _) { runs.Writer.finish returned _ } except [fill]
  claim if fails { identical(@manifest, old @manifest) }

  // No two runs are written under one number.
  claim before runs.Writer.create(_, _, number) { number == old @manifest.next_run }
  claim if succeeds { @manifest.next_run == old @manifest.next_run + 1 }

  @check_not_replaced()
  number = @manifest.next_run
  run = {
    var writer = runs.Writer.create(@folder, @manifest.seed, number)
    fill(edit writer)
    written = writer.finish()
    @folder.sync()
    written
  } catch failure {
    // If this fails too, the next writer removes them, and the first failure is the one to report.
    @remove_runs(unfinished => unfinished == number) catch _ {}
    fail failure
  }

  @manifest.runs.push(run)
  @manifest.next_run += 1
}

pub fn Store.commit(edit self) {
  claim identical(@manifest, old @manifest)
  claim before io.Folder.remove(_, _, _) { io.Folder.save(durable: true) returned _ }
  claim before io.Folder.remove(_, _, _) {
    last runs.number_in returned some(number)
      and every run in old @manifest.runs { run.number != number }
  }

  claim if succeeds {
    any io.Folder.save(_, _, file, _, _) returned _ { file == @manifest.encode() }
  }

  @check_not_replaced()
  @checksum = save_manifest(@folder, @manifest)
  @remove_runs(number => not @manifest.runs.any(run => run.number == number))
}

fn Store.remove_runs(self, is_unwanted: fn(Size) -> Bool) {
  @check_not_replaced()
  for name in @folder.list_names() {
    if runs.number_in(name) is some(number) and is_unwanted(number) {
      @folder.remove(name, durable: false)
    }
  }
}

// Removes the temporary files of saves that were killed. `file_changes.remove_temps` goes by path.
fn Store.remove_temps(self) {
  for name in @folder.list_names() {
    is_temp = file_trees.is_unfinished(name) and @folder.stat(name)?.kind is some(:file)
    if is_temp and @folder.is_open_for_writing(name) != true {
      @folder.remove(name, durable: false)
    }
  }
}

// The lock keeps other commands out of the folder, but not `rm` or `cp`.
fn Store.check_not_replaced(self) {
  found: Checksum? = Checksum.read(
    @folder.open(manifest_name)
  ) catch io.Error { reason: :missing, .. } {
    none
  }

  if found != @checksum { fail Problem.replaced }
}

// An `add` may never end, so a second writer is turned away instead of being left to wait.
fn open_and_lock(path: Path) -> (io.Folder, io.Lock) {
  {
    folder = io.Folder.open_to_edit("{path}/")
    lock = folder.lock(wait: 0s)
    (folder, lock)
  } catch e {
    if e.reason is :busy { fail Problem.busy }
    if e.reason is :missing | :not_folder { fail Problem.not_a_store }
    fail e
  }
}

pub fn load_manifest(path: Path) -> Manifest { read_manifest(:at(path)).manifest }

data SavedManifest { manifest: Manifest, checksum: Checksum }

fn read_manifest(location: Location) -> SavedManifest {
  damaged = Damaged { file: location.name_of(manifest_name) }
  file = location.read(manifest_name) else {
    names = location.names()
    if names.has(draft_name) { fail Problem.not_a_store }
    if not names.any(name => runs.number_in(name) is not none) { fail Problem.not_a_store }

    // A store has its manifest before its first run, but both may have been made since that read.
    location.read(manifest_name) else fail damaged
  }

  SavedManifest { manifest: Manifest.decode(file) else fail damaged, checksum: Checksum(file) }
}

fn save_manifest(folder: io.Folder, manifest: Manifest) -> Checksum {
  file = manifest.encode()
  folder.save(manifest_name, file)
  Checksum(file)
}
