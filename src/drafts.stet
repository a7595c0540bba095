// A draft is a new store whose manifest has another name until all of it is on disk. That file is
// there before any run, and marks the runs as ones that may be cleared away. One rename both
// removes the mark and makes the store, so a store that later loses its manifest can't pass for a
// draft.
part of store

const draft_name = "manifest.combining"

pub type Draft { store: Store }

// Makes a store, all or nothing. `fill` writes its run, and returns its manifest.
pub fn create_from_draft<E>(
  path: Path,
  seed: u64,
  keep: SampleSize,
  fill: fn(edit Draft) -> Manifest fails E | Problem | io.Error,
) {
  // There's no store until both the mark and the finished manifest have been saved.
  claim before io.Folder.rename(_, _, _, _, _) {
    Draft.save.calls.size == 2 and Draft.save never failed
  } except [fill]

  // Nothing is removed from a folder that has more than a draft in it, or once it may be a store.
  claim before io.Folder.remove(_, _, _) {
    obstacle_among returned none and io.Folder.rename never called
  } except [fill]

  is_new_folder = not io.exists(path)
  io.make_folders(path)
  (folder, lock) = open_and_lock(path)
  if obstacle_among(folder.list_names()) is some(problem) { fail problem }

  var draft = Draft {
    store: Store { manifest: Manifest { seed, keep }, checksum: none, folder, lock },
  }

  {
    // What an earlier attempt left goes first, since it may have filled the disk.
    draft.clear()
    draft.save(draft.store.manifest)
    manifest = fill(edit draft)
    draft.save(manifest)
  } catch failure {
    // If this fails too, the next attempt clears up, and the first failure is the one to report.
    {
      draft.abandon()
      if is_new_folder { draft.remove_folder(path) }
    } catch _ {}

    fail failure
  }

  draft.store.check_not_replaced()

  // A rename that fails may still have happened, so nothing is removed after it.
  draft.store.folder.rename(draft_name, manifest_name)
}

// Why a folder with these names in it can't take a draft.
fn obstacle_among(names: [Text]) -> Problem? {
  // Without a draft's mark, only the temporary files of a save are ever given up.
  claim if result is none {
    not names.has(manifest_name)
      and (names.has(draft_name) or every name in names { file_trees.is_unfinished(name) })
  }

  if names.has(manifest_name) { return :exists }
  is_draft = names.has(draft_name)
  for name in names {
    is_drafted = is_draft and (name == draft_name or runs.number_in(name) is not none)
    if not is_drafted and not file_trees.is_unfinished(name) { return :not_empty }
  }

  none
}

// Replaces the draft's run, if it has one, with the records that `fill` writes. One that's open
// can still be read afterwards.
pub fn Draft.replace_run<E>(edit self, fill: fn(edit runs.Writer) fails E | io.Error) -> OpenRun {
  @store.add_run(fill)
  run = @store.manifest.runs.pop() else panic("a run was just added")
  @store.remove_runs(number => number != run.number)
  OpenRun.open(:held(@store.folder), @store.manifest.seed, run) catch Damaged(_) {
    fail Problem.replaced
  }
}

pub fn Draft.next_run(self) -> Size { @store.manifest.next_run }

fn Draft.save(self, manifest: Manifest) { @store.folder.save(draft_name, manifest.encode()) }

fn Draft.clear(self) {
  @store.remove_temps()
  @store.remove_runs(_ => true)
}

fn Draft.abandon(self) {
  @clear()

  // Runs that outlived the mark would be taken for a damaged store's.
  @store.folder.sync()
  @store.folder.remove(draft_name)
}

// A folder can only be removed by its name, which another may have taken.
fn Draft.remove_folder(self, path: Path) {
  if io.stat(path) is some(named)
      and @store.folder.stat() is some(own)
      and named.is_same_file(own) {
    _ = io.remove_folder_if_empty(path)
  }
}
