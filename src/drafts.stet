// A draft is a new store whose manifest has another name until all of it is on disk. That file is
// there before any run, and marks the runs as ones that may be cleared away. One rename both
// removes the mark and makes the store, so a store that later loses its manifest can't pass for a
// draft.
import file_trees
import io
import ./folders { LockedFolder, Problem, manifest_name, mark_name }
import ./manifest { Manifest, SampleSize }
import ./runs { OpenRun }

pub type Draft { locked: LockedFolder, seed: u64, pub readonly next_run: Size }

// Makes a store, all or nothing. `fill` writes its run, and returns its manifest.
pub fn create_store<E>(
  path: Path,
  seed: u64,
  keep: SampleSize,
  fill: fn(edit Draft) -> Manifest fails E | Problem | io.Error,
) {
  // There's no store until both the mark and the finished manifest have been saved.
  claim before io.Folder.rename(_, _, _, _, _) {
    LockedFolder.save_mark.calls.size == 2 and LockedFolder.save_mark never failed
  } except [fill]

  // Nothing is removed from a folder that has more than a draft in it, or once it may be a store.
  claim before io.Folder.remove(_, _, _) {
    obstacle_among returned none and io.Folder.rename never called
  } except [fill]

  is_new_folder = not io.exists(path)
  io.make_folders(path)
  locked = LockedFolder.open(path)
  if obstacle_among(locked.names()) is some(problem) { fail problem }

  empty = Manifest { seed, keep }
  var draft = Draft { locked, seed, next_run: empty.next_run }
  {
    // What an earlier attempt left goes first, since it may have filled the disk.
    draft.clear()
    draft.locked.save_mark(empty)
    manifest = fill(edit draft)
    draft.locked.save_mark(manifest)
  } catch failure {
    // If this fails too, the next attempt clears up, and the first failure is the one to report.
    {
      draft.clear()
      draft.locked.remove_mark()
      if is_new_folder { draft.locked.remove_if_empty(path) }
    } catch _ {}

    fail failure
  }

  // A rename that fails may still have happened, so nothing is removed after it.
  draft.locked.turn_mark_into_manifest()
}

// Why a folder with these names in it can't take a draft.
fn obstacle_among(names: [Text]) -> Problem? {
  // Without a draft's mark, only the temporary files of a save are ever given up.
  claim if result is none {
    not names.has(manifest_name)
      and (names.has(mark_name) or every name in names { file_trees.is_unfinished(name) })
  }

  if names.has(manifest_name) { return :exists }
  is_draft = names.has(mark_name)
  for name in names {
    is_drafted = is_draft and (name == mark_name or runs.number_in(name) is not none)
    if not is_drafted and not file_trees.is_unfinished(name) { return :not_empty }
  }

  none
}

// Replaces the draft's run, if it has one, with the records that `fill` writes. One that's open
// can still be read afterwards.
pub fn Draft.replace_run<E>(edit self, fill: fn(edit runs.Writer) fails E | io.Error) -> OpenRun {
  // No two runs are written under one number.
  claim before runs.Writer.create(_, _, number) { number == old @next_run }
  claim if succeeds { @next_run == old @next_run + 1 }

  run = @locked.write_run(@seed, @next_run, fill)
  @next_run += 1
  @locked.remove_runs(number => number != run.number)
  @locked.open_new_run(@seed, run)
}

fn Draft.clear(self) {
  @locked.remove_temps()
  @locked.remove_runs(_ => true)
}
