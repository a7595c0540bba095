// Takes records in. Those that are admitted wait in a batch in memory, which a save seals into a
// run.
part proofs/engine

import ./categories { Category }
import ./compaction
import ./contents { Contents, are_alike }
import ./lines { Line }
import ./manifest { Manifest }
import ./merge { Merge }
import ./records { Priority, Record }
import ./retention
import ./runs { OpenRun, Run }
import ./sampling { covers, is_whole, ranked }
import ./store { Store }
import ./thresholds

// What a waiting record costs besides its bytes: its place in a list that grows by doubling, the
// room to sort that list, and the allocator's rounding.
const record_overhead_bytes = 200

pub type Engine {
  pub store: Store,
  batch: Map<Text, List<Record>> = Map(),
  pub readonly batch_bytes: Size = 0,
}

// Like `Manifest.retains`, with the records that are still waiting in the batch.
spec fn Engine.retains(self, contents: Contents, category: Str, arrived: [Record]) -> Bool {
  claim if @batch.is_empty() {
    result == @store.manifest.retains(contents, category, arrived)
  }

  manifest = @store.manifest
  held = contents.stored(manifest.runs, category) + (@batch.get(category) else [])
  manifest.is_well_numbered()
    and manifest.seen(category) == arrived.size
    and retention.retains(held, arrived, manifest.threshold(category), manifest.keep)
}

// This manifest retains by itself whatever the engine does.
spec fn Engine.is_saved_by(self, manifest: Manifest, contents: Contents) -> Bool {
  every category: Text {
    every arrived: List<Record> {
      if @retains(contents, category, arrived) { manifest.retains(contents, category, arrived) }
    }
  }
}

pub fn Engine.new(take store: Store) -> Engine {
  claim identical(result.store.manifest, store.manifest) and result.batch.is_empty()

  Engine { store }
}

pub fn Engine.offer(edit self, line: Line, priority: Priority) {
  claim @store.manifest.categories.get(line.category)?.seen
    == ((old @store).manifest.categories.get(line.category)?.seen else 0) + 1

  // A record is only passed over if it's at or above its category's threshold.
  claim if (old @store).manifest.categories.get(line.category)?.admits(priority) else true {
    @batch.get(line.category)?.last() is some(record)
      and record.priority == priority
      and record.id == line.id
      and record.payload == line.payload
  }

  // The engine still has all that it should, with this record added to its category's arrivals.
  spec offered = Record { priority, id: line.id, payload: line.payload }
  claim every contents: Contents {
    every name: Text {
      every arrived: List<Record> {
        if (old self).retains(contents, name, arrived) {
          @retains(
            contents,
            name,
            if name == line.category { arrived + [offered] } else { arrived },
          )
        }
      }
    }
  }

  edit category = @store.manifest.categories.get_or_insert(line.category, Category())
  if not category.arrive(priority) { return }

  record = Record { priority, id: copy line.id, payload: copy line.payload }
  @batch.get_or_insert(line.category, []).push(record)
  @batch_bytes += record_overhead_bytes + line.id.size + line.payload.size
}

// Makes all that has been offered durable, and then rewrites the runs that need it. After a
// failure, the engine can't be used again.
pub fn Engine.save(edit self) {
  // Every manifest that's committed has all that it should, so a crash can fall between any two.
  claim before Store.commit(saved) {
    every contents: Contents {
      if contents.match_files() { (old self).is_saved_by(saved.manifest, contents) }
    }
  }

  // The engine goes on from just what it committed last.
  claim if succeeds {
    @batch.is_empty()
      and last Store.commit(saved) returned _
      and identical(saved.manifest, @store.manifest)
  }

  if not @batch.is_empty() { @seal() }
  @tighten_thresholds(:those_due)
  @store.commit()

  if compaction.is_mostly_repeats(@store.manifest) { @rewrite(@store.manifest.runs) }
  loop {
    invariant every contents: Contents {
      if contents.match_files() { (old self).is_saved_by(@store.manifest, contents) }
    }

    chosen = compaction.next_rewrite(@store.manifest.runs)
    if chosen.is_empty() { break }
    @rewrite(chosen)
  }
}

// Leaves one run, with only the records that a sample can need.
pub fn Engine.compact(edit self) {
  claim before Store.commit(saved) {
    every contents: Contents {
      if contents.match_files() { (old self).is_saved_by(saved.manifest, contents) }
    }
  }

  if not @batch.is_empty() { @seal() }
  @tighten_thresholds(:all)
  if not @store.manifest.runs.is_empty() { @rewrite(@store.manifest.runs) }
}

fn Engine.seal(edit self) {
  claim @batch.is_empty()
  claim every contents: Contents {
    if succeeds and contents.match_files() { (old self).is_saved_by(@store.manifest, contents) }
  }

  spec start = self
  var batch = replace(edit @batch, Map())
  @batch_bytes = 0
  @store.add_run((edit writer) => write_batch(edit writer, edit batch))

  spec sealed = @store.manifest.runs[start.store.manifest.runs.size]
  prove every contents: Contents {
    if contents.match_files() { is_seal_of(sealed, start.batch, contents) }
  }

  proof sealing_is_safe(@store.manifest, start, sealed)
}

// Empties each of the batch's lists as it goes.
fn write_batch(edit writer: runs.Writer, edit batch: Map<Text, List<Record>>) {
  proved require writer.added.is_empty() and every name: Text { writer.written(name).is_empty() }
  claim if succeeds {
    writer.run.key() == (old writer).run.key() and every name: Text {
      is_whole(writer.written(name), (old batch).get(name) else [])
    }
  }

  for name, edit arrivals in batch {
    invariant every other: Text {
      _rest.has(other) or is_whole(writer.written(other), (old batch).get(other) else [])
    }

    add_sorted(edit writer, replace(edit arrivals, []))
    writer.end_section(name)
  }
}

fn add_sorted(edit writer: runs.Writer, take arrivals: List<Record>) {
  proved require writer.added.is_empty()
  claim writer.run.key() == (old writer).run.key()
    and every other: Text { writer.written(other) == (old writer).written(other) }
  claim if succeeds { is_whole(writer.added, arrivals) }

  for record in records.in_run_order(arrivals) { writer.add(record) }
}

type Scope = those_due | all

fn Engine.tighten_thresholds(edit self, scope: Scope) {
  claim every contents: Contents {
    if succeeds and contents.match_files() {
      @store.manifest.can_replace(old @store.manifest, contents)
    }
  }

  spec start = @store.manifest
  open_runs = @store.open_runs(@store.manifest.runs)
  edit manifest = @store.manifest
  names = manifest.categories.keys()
  for at, name in names {
    invariant every later in names[at..] { are_alike(runs.of(open_runs), manifest.runs, later) }

    invariant every contents: Contents {
      if contents.match_files() { manifest.can_replace(start, contents) }
    }

    is_due = manifest.category(name).is_due_for_ranking(manifest.live_records(name), manifest.keep)
    if is_due or scope is :all { thresholds.tighten(edit manifest, open_runs, name) }
  }

  manifest.drop_empty_runs()
}

// Replaces these runs with one that has their live records.
fn Engine.rewrite(edit self, chosen: [Run]) {
  proved require are_among(chosen, @store.manifest.runs)

  // No category loses a record that it should hold, or gains one.
  claim every contents: Contents {
    if succeeds and contents.match_files() {
      @store.manifest.can_replace(old @store.manifest, contents)
    }
  }

  spec start = @store.manifest
  open_runs = @store.open_runs(chosen)
  names = @store.manifest.category_names()
  @store.add_run((edit writer) => write_merged(edit writer, open_runs, names))
  spec merged = @store.manifest.runs[start.runs.size]
  prove has_added(@store.manifest, start, merged)
  prove every contents: Contents {
    if contents.match_files() { is_merge_of(merged, chosen, start, contents) }
  }

  @store.manifest.runs.retain(run => not chosen.any(replaced => replaced.number == run.number))
  proof a_merge_is_safe(@store.manifest, start, chosen, merged)
  @store.commit()
}

fn write_merged(edit writer: runs.Writer, open_runs: [OpenRun], names: [Text]) {
  proved require writer.added.is_empty()
  claim if succeeds { writer.run.key() == (old writer).run.key() }

  // Each of these categories gets every live record of the runs, once.
  claim every contents: Contents {
    if succeeds and contents.match_files() {
      every name: Text {
        writer.written(name)
          == if names.has(name) {
            ranked(contents.stored(runs.of(open_runs), name))
          } else {
            (old writer).written(name)
          }
      }
    }
  }

  for name in names {
    add_merged(edit writer, open_runs, name)
    writer.end_section(name)
  }
}

fn add_merged(edit writer: runs.Writer, open_runs: [OpenRun], name: Str) {
  proved require writer.added.is_empty()
  claim writer.run.key() == (old writer).run.key()
    and every other: Text { writer.written(other) == (old writer).written(other) }
  claim every contents: Contents {
    if succeeds and contents.match_files() {
      writer.added == ranked(contents.stored(runs.of(open_runs), name))
    }
  }

  var merge = Merge(open_runs, name)
  while merge.next() is some(record) {
    invariant writer.added == merge.given
    invariant every contents: Contents {
      if contents.match_files() { merge.is_sound(contents) }
    }

    writer.add(record)
  }
}
