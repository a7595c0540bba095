// Makes one store from several.
import io
import ./compaction
import ./drafts
import ./folders { Problem }
import ./inputs { Folders, Mistake }
import ./manifest { Manifest, SampleSize }
import ./pool { Pool }

pub data Options {
  keep: SampleSize? = none,
  drops_sources: Bool = false,

  // The pool is merged once it has this many runs. Each holds two files and their buffers, and
  // fifty inputs can have more files than a process may open.
  runs_per_merge: Int = 64,
}

pub fn create(target: Path, paths: Folders, options: Options) {
  // There's no store until a pool has been approved, and no input joins it after that.
  claim before io.Folder.rename(_, _, _, _, _) { Pool.approve returned _ }
  claim before Pool.add(_, _, _) { Pool.approve never called }

  var totals = inputs.check(target, paths, options.drops_sources)
  (seed, keep) = (totals.seed, options.keep else totals.smallest_keep)
  drafts.create_store(target, seed, keep, (edit draft) => {
    var pool = Pool(keep)
    for path in paths {
      if pool.runs.size >= options.runs_per_merge {
        sizes = pool.runs.map(open_run => open_run.run.live_bytes())
        pool.merge_into(edit draft, compaction.first_worth_merging(sizes))
      }

      snapshot = inputs.open(path)
      totals.add(path, snapshot.manifest)
      pool.add(path.display(), snapshot)
    }

    pool.approve()
    if not pool.runs.is_empty() { pool.merge_into(edit draft, first: 0) }
    Manifest {
      seed,
      keep,
      categories: pool.categories,
      rejected: totals.rejected,
      sources: totals.progress_by_source(),
      runs: pool.runs.map(open_run => open_run.run),
      next_run: draft.next_run,
    }
  }) catch Problem(problem) {
    fail Mistake(target, problem.message)
  }
}
