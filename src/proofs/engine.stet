// The terms and lemmas with which the engine's steps are proved.
part of engine

spec fn are_among(chosen: [Run], all_runs: [Run]) -> Bool {
  every run in chosen {
    any other in all_runs { identical(run, other) }
  }
}

// `now` is `was` with one more run.
spec fn has_added(now: Manifest, was: Manifest, run: Run) -> Bool {
  has_numbered(now, was, run) and identical(now.runs, was.runs + [run])
}

// The run has taken the next number, and no count or threshold has changed.
spec fn has_numbered(now: Manifest, was: Manifest, run: Run) -> Bool {
  now.keep == was.keep
    and identical(now.categories, was.categories)
    and run.number == was.next_run
    and now.next_run == was.next_run + 1
}

spec fn is_seal_of(sealed: Run, batch: Map<Text, List<Record>>, contents: Contents) -> Bool {
  every name: Text {
    is_whole(contents.live(sealed, name), batch.get(name) else [])
  }
}

proof fn sealing_is_safe(now: Manifest, was: Engine, sealed: Run) {
  require has_added(now, was.store.manifest, sealed)
  claim every contents: Contents {
    if is_seal_of(sealed, was.batch, contents) { was.is_saved_by(now, contents) }
  }

  prove every contents: Contents {
    every name: Text {
      contents.stored(now.runs, name)
        == contents.stored(was.store.manifest.runs, name) + contents.live(sealed, name)
    }
  }
}

spec fn is_merge_of(merged: Run, chosen: [Run], manifest: Manifest, contents: Contents) -> Bool {
  every name: Text {
    contents.live(merged, name)
      == if manifest.categories.has(name) { ranked(contents.stored(chosen, name)) } else { [] }
  }
}

proof fn a_merge_is_safe(now: Manifest, was: Manifest, chosen: [Run], merged: Run) {
  require are_among(chosen, was.runs), has_numbered(now, was, merged)
  require identical(
    now.runs,
    (was.runs + [merged]).filter(run => not chosen.any(replaced => replaced.number == run.number)),
  )
  claim every contents: Contents {
    if is_merge_of(merged, chosen, was, contents) { now.can_replace(was, contents) }
  }

  if was.is_well_numbered() {
    prove now.is_well_numbered()
    prove are_among([merged], now.runs)
    prove are_among(now.runs, was.runs + [merged])
    prove are_among(was.runs, now.runs + chosen)
    prove every contents: Contents {
      every name: Text {
        if is_merge_of(merged, chosen, was, contents) {
          every record in contents.stored(now.runs, name) {
            contents.stored(was.runs, name).has(record)
          }
        }
      }
    }

    prove every contents: Contents {
      every name: Text {
        if is_merge_of(merged, chosen, was, contents) and was.categories.has(name) {
          every record in contents.stored(was.runs, name) {
            covers(contents.stored(now.runs, name), record)
          }
        }
      }
    }
  }
}
