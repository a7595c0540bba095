// The files in a store's folder. Every change to them is made here, through a `LockedFolder`, in an
// order that store.stet or drafts.stet chooses.
import file_trees
import io
import ./blocks { Damaged }
import ./locations { Location }
import ./manifest { Checksum, Manifest }
import ./runs { OpenRun, Run }

pub table Problem | message: Str {
  not_a_store     | "there's no store here"
  not_empty       | "a new store needs an empty folder"
  other_settings  | "there's a store here already, with other settings"
  busy            | "another command is writing to this store"
  exists          | "there's a store here already"
  replaced        | "the store was removed or replaced while it was being written"
}

pub const manifest_name = "manifest"

// A draft's manifest, which marks the folder as an unfinished store.
pub const mark_name = "manifest.combining"

pub data SavedManifest { manifest: Manifest, checksum: Checksum }

pub fn read_manifest(location: Location) -> SavedManifest {
  damaged = Damaged { file: location.name_of(manifest_name) }
  file = location.read(manifest_name) else {
    names = location.names()
    if names.has(mark_name) { fail Problem.not_a_store }
    if not names.any(name => runs.number_in(name) is not none) { fail Problem.not_a_store }

    // A store has its manifest before its first run, but both may have been made since that read.
    location.read(manifest_name) else fail damaged
  }

  SavedManifest { manifest: Manifest.decode(file) else fail damaged, checksum: Checksum(file) }
}

// A folder that no other command can write in. It keeps no path, since another store may take its
// name.
pub type LockedFolder {
  folder: io.Folder,
  lock: io.Lock,
  known_manifest: Checksum? = none,  // none until a manifest has been loaded or saved
}

// An `add` may never end, so a second writer is turned away instead of being left to wait.
pub fn LockedFolder.open(path: Path) -> LockedFolder {
  {
    // The folder would open without the slash, which dates from locking it by path. It stays
    // because a user sees it: messages call the folder "lab/", and "lab/." can't be written.
    folder = io.Folder.open_to_edit("{path}/")
    lock = folder.lock(wait: 0s)
    LockedFolder { folder, lock }
  } catch e {
    if e.reason is :busy { fail Problem.busy }
    if e.reason is :missing | :not_folder { fail Problem.not_a_store }
    fail e
  }
}

// Fails unless the folder has the manifest that it's known to have, or still has none. The lock
// keeps out other commands, but not `rm` or `cp`. So a method needs this at two points:
// - Before it makes, replaces or removes a run or the manifest, which may be another store's by
//   now. No store needs a temporary file or a draft's mark, so those aren't checked for.
// - Before it takes runs for its own store's, or a missing one for damage.
fn LockedFolder.check_not_replaced(self) {
  found: Checksum? = {
    file = @folder.open(manifest_name)
    Checksum.read(file)
  } catch io.Error { reason: :missing, .. } {
    none
  }

  if found != @known_manifest { fail Problem.replaced }
}

pub fn LockedFolder.names(self) -> List<Text> { @folder.list_names() }

pub fn LockedFolder.load_manifest(edit self) -> Manifest {
  SavedManifest { manifest, checksum } = read_manifest(:held(@folder))
  @known_manifest = checksum
  manifest
}

// This is only for a caller that has just looked for a manifest. Others use `replace_manifest`.
pub fn LockedFolder.save_manifest(edit self, manifest: Manifest) {
  file = manifest.encode()
  @folder.save(manifest_name, file)
  @known_manifest = Checksum(file)
}

pub fn LockedFolder.replace_manifest(edit self, manifest: Manifest) {
  @check_not_replaced()
  @save_manifest(manifest)
}

pub fn LockedFolder.open_runs(self, seed: u64, wanted: [Run]) -> List<OpenRun> {
  claim if succeeds { identical(runs.of(result), wanted) }

  @check_not_replaced()
  wanted.map(run => OpenRun.open(:held(@folder), seed, run)) catch Damaged(missing) {
    @check_not_replaced()
    fail missing
  }
}

// Opens the run that `write_run` has just returned. Opening only reports damage if a file is
// missing, and then something has removed it. A draft has no manifest that could show that.
pub fn LockedFolder.open_new_run(self, seed: u64, run: Run) -> OpenRun {
  OpenRun.open(:held(@folder), seed, run) catch Damaged(_) { fail Problem.replaced }
}

// Makes a run of the records that `fill` writes.
pub fn LockedFolder.write_run<E>(
  self,
  seed: u64,
  number: Size,
  fill: fn(edit runs.Writer) fails E | io.Error,
) -> Run {
  // A run is only returned once its files and their names are durable.
  claim if succeeds { runs.Writer.finish returned _ and io.Folder.sync returned _ } except [fill]
  claim before io.Folder.sync(_, _) { runs.Writer.finish returned _ } except [fill]

  @check_not_replaced()
  {
    var writer = runs.Writer.create(@folder, seed, number)
    fill(edit writer)
    run = writer.finish()
    @folder.sync()
    run
  } catch failure {
    // If this fails too, the next writer removes them, and the first failure is the one to report.
    @remove_runs(unfinished => unfinished == number) catch _ {}
    fail failure
  }
}

pub fn LockedFolder.remove_runs(self, is_unwanted: fn(Size) -> Bool) {
  @check_not_replaced()
  for name in @folder.list_names() {
    if runs.number_in(name) is some(number) and is_unwanted(number) {
      @folder.remove(name, durable: false)
    }
  }
}

// Removes the temporary files of saves that were killed. `file_changes.remove_temps` goes by path.
pub fn LockedFolder.remove_temps(self) {
  for name in @folder.list_names() {
    is_temp = file_trees.is_unfinished(name) and @folder.stat(name)?.kind is some(:file)
    if is_temp and @folder.is_open_for_writing(name) != true {
      @folder.remove(name, durable: false)
    }
  }
}

pub fn LockedFolder.save_mark(self, manifest: Manifest) {
  @folder.save(mark_name, manifest.encode())
}

pub fn LockedFolder.turn_mark_into_manifest(self) {
  @check_not_replaced()
  @folder.rename(mark_name, manifest_name)
}

pub fn LockedFolder.remove_mark(self) {
  // Removed runs that came back after a power cut would be taken for a damaged store's.
  @folder.sync()
  @folder.remove(mark_name)
}

// A folder can only be removed by its path, which another may have taken.
pub fn LockedFolder.remove_if_empty(self, path: Path) {
  if io.stat(path) is some(named) and @folder.stat() is some(own) and named.is_same_file(own) {
    _ = io.remove_folder_if_empty(path)
  }
}
