// Makes one store from several.
import io
import ./compaction
import ./drafts { Draft }
import ./inputs { Settings, Totals }
import ./manifest { Manifest, SampleSize }
import ./pool { Pool }

pub data Options {
  keep: SampleSize? = none,
  drops_sources: Bool = false,

  // The pool is merged once it has this many runs. Each holds two files and their buffers, and
  // fifty inputs can have more files than a process may open.
  runs_per_merge: Int = 64,
}

pub fn create(target: Path, paths: [Path], options: Options) {
  require not paths.is_empty()

  // There's no store until a pool has been approved, and no input joins it after that.
  claim before io.Folder.rename(_, _, _, _, _) { Pool.approve returned _ }
  claim before Pool.add(_, _, _) { Pool.approve never called }

  settings = inputs.check(target, paths, options.drops_sources)
  keep = options.keep else settings.smallest_keep
  inputs.blaming(target, () => {
    drafts.create_store(target, settings.seed, keep, (edit draft) => {
      gather(edit draft, paths, settings, keep, options.runs_per_merge)
    })
  })
}

// Writes the inputs' lowest records to the draft, and returns the new store's manifest.
fn gather(
  edit draft: Draft,
  paths: [Path],
  settings: Settings,
  keep: SampleSize,
  runs_per_merge: Int,
) -> Manifest {
  var pool = Pool(keep), totals = Totals()
  for path in paths {
    if pool.runs.size >= runs_per_merge {
      sizes = pool.runs.map(open_run => open_run.run.live_bytes())
      pool.merge_into(edit draft, compaction.first_worth_merging(sizes))
    }

    snapshot = inputs.open(path)
    totals.add(settings, path, snapshot.manifest)
    pool.add(path.display(), snapshot)
  }

  pool.approve()
  if not pool.runs.is_empty() { pool.merge_into(edit draft, first: 0) }
  Manifest {
    seed: settings.seed,
    keep,
    categories: pool.categories,
    rejected: totals.rejected,
    sources: totals.progress_by_source(),
    runs: pool.runs.map(open_run => open_run.run),
    next_run: draft.next_run,
  }
}
