// Takes records in. Those that are admitted wait in a batch in memory, which a save seals into a
// run.
import ./categories { Category }
import ./lines { Line }
import ./records { Priority, Record }
import ./store { Store }
import ./thresholds

// What a waiting record costs besides its bytes: its place in a list that grows by doubling, the
// room to sort that list, and the allocator's rounding.
const record_overhead_bytes = 200

pub type Engine {
  pub store: Store,
  batch: Map<Text, List<Record>> = Map(),
  pub readonly batch_bytes: Size = 0,
}

pub fn Engine.new(take store: Store) -> Engine { Engine { store } }

pub fn Engine.offer(edit self, line: Line, priority: Priority) {
  edit category = @store.manifest.categories.get_or_insert(line.category, Category())
  if not category.arrive(priority) { return }

  record = Record { priority, id: copy line.id, payload: copy line.payload }
  @batch.get_or_insert(line.category, []).push(record)
  @batch_bytes += record_overhead_bytes + line.id.size + line.payload.size
}

// Makes all that has been offered durable. After a failure, the engine can't be used again.
pub fn Engine.save(edit self) {
  if not @batch.is_empty() {
    @seal()
    @tighten_thresholds()
  }

  @store.commit()
}

fn Engine.seal(edit self) {
  var writer = @store.start_run()
  for name, edit arrivals in @batch {
    for record in records.in_run_order(replace(edit arrivals, [])) { writer.add(record) }
    writer.end_section(name)
  }

  @store.add_run(writer)
  @batch.clear()
  @batch_bytes = 0
}

fn Engine.tighten_thresholds(edit self) {
  open_runs = @store.open_runs(@store.manifest.runs)
  edit manifest = @store.manifest
  for name in manifest.categories.keys() {
    if manifest.category(name).is_due_for_ranking(manifest.live_records(name), manifest.keep) {
      thresholds.tighten(edit manifest, open_runs, name)
    }
  }
}
