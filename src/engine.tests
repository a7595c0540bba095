import io
import random
import system { FakeDisk }
import ./harness { Arrival, Label, exported, id_text, offer_all }
import ./lines { Line }
import ./manifest { SampleSize }
import ./records { Priority }
import ./store { Snapshot, Store }

with Fs, Disk, FileInfo, FileControl = FakeDisk.new()

fn new_engine(keep: SampleSize) -> Engine {
  store.create("s", seed: 0, keep: keep)
  Engine(Store.open("s"))
}

// There are few IDs and payloads, so records often repeat. Every fourth ID shares its priority with
// the next, which real priorities do too seldom for a test to see.
type Id = Int where 10 <= it < 40
type Payload = Int where 0 <= it < 3
type Keep = Int where 1 <= it <= 18
data Draw { label: Label, id: Id, payload: Payload }
type Step = offer(List<Draw>) | offer_and_save(List<Draw>) | compact

fn weak_priority(id: Int) -> Priority { u64((id - Int(id % 4 == 1)) * 37 % 101) }

fn Draw.arrival(self) -> Arrival {
  Arrival { label: @label, priority: weak_priority(@id), id: @id, payload: @payload }
}

// The model remembers every arrival, and sorts them all for each request.
fn model_sample(arrivals: [Arrival], label: Label, keep: Keep, size: Int, listed: [Int]) -> Text? {
  own = arrivals.filter(arrival => arrival.label == label)
  ids = Set.of(own.map(arrival => arrival.id)).keys().sorted_by(id => (weak_priority(id), id))
  if size > ids.first_items(keep).count(id => not listed.has(id)) and ids.size > keep {
    return none
  }

  ids
    .filter(id => not listed.has(id))
    .first_items(size)
    .map(id => {
      payloads = own.filter(arrival => arrival.id == id).map(arrival => arrival.payload)
      "{label}\t{id_text(id)}\t{payloads.max() else panic("the ID arrived")}\n"
    })
    .join("")
}

fn expect_model(arrivals: [Arrival], keep: Keep, listed: [Int]) {
  snapshot = Snapshot.open("s")
  for label in Label.all {
    seen = arrivals.count(arrival => arrival.label == label)
    expect (snapshot.manifest.categories.get(label.name)?.seen else 0) == seen
    if seen == 0 { continue }
    for size in [1, keep, keep + 1, 100] {
      expect exported(snapshot, label, size, []) == model_sample(arrivals, label, keep, size, [])
    }

    for size in 1..=keep + 1 {
      expect exported(snapshot, label, size, listed)
        == model_sample(arrivals, label, keep, size, listed)
    }
  }
}

test "every sample, refusal and count matches a model, whatever the history" (
  keep: Keep,
  steps: List<Step>,
  listed: List<Id>,
) {
  var engine = new_engine(keep), offered = List<Arrival>()
  for step in steps {
    if step is :offer(draws) | :offer_and_save(draws) {
      arrivals = draws.map(draw => draw.arrival())
      offer_all(edit engine, arrivals)
      offered.extend(arrivals)
    }

    match step {
      :offer(_) => continue
      :offer_and_save(_) => engine.save()
      :compact => engine.compact()
    }

    expect_model(offered, keep, listed)
  }
}

// Generated steps are too few to fill a tier of runs.
test "a long history of small saves matches the model" (keep: Keep, seed: u64) {
  var engine = new_engine(keep), offered = List<Arrival>(), rng = random.new(seed)
  for _ in 0..8 {
    for _ in 0..10 {
      draw = Draw { label: Label.all[rng.below(2)], id: 10 + rng.below(30), payload: rng.below(3) }

      offer_all(edit engine, [draw.arrival()])
      offered.push(draw.arrival())
      engine.save()
    }

    listed_count = rng.below(40)
    expect_model(offered, keep, List.filled_by(listed_count, _ => Id(10 + rng.below(30))))
  }
}

fn bytes_in_runs() -> Int {
  io.list("s").filter(entry => entry.name != "manifest").sum(entry => entry.stat.size)
}

// In a falling stream every record is admitted, and in a replayed one none becomes surplus.
type Stream = falling | replayed

test "the files stay near the size of the sample, however long the stream is" {
  stream = each(Stream.falling, :replayed)
  payload = "x".repeat(100)
  var engine = new_engine(keep: 40)
  for i in 0..1000 {
    number = match stream {
      :falling => 9999 - i
      :replayed => 9999 - i % 40
    }

    engine.offer(Line { category: "walk", id: "{number}", payload }, u64(number))
    if i % 20 == 19 {
      engine.save()
      expect bytes_in_runs() <= 40 * 114 * 5 / 2
    }
  }
}

// Nothing counts the repeats in a category that isn't full, so they wait for a tier to fill.
test "replays of a category that isn't full leave fewer than eight copies of it" {
  var engine = new_engine(keep: 1000)
  for _ in 0..100 {
    engine.offer(Line { category: "walk", id: "1", payload: "x".repeat(1000) }, 1)
    engine.save()
    expect bytes_in_runs() < 8 * 1000
  }
}

test "a run that doesn't fit on the disk is removed" {
  var engine = new_engine(keep: 5)
  engine.offer(Line { category: "walk", id: "1", payload: "x".repeat(5000) }, 1)
  Fs.free_bytes = 3000
  expect engine.save() fails io.Error { reason: :full, .. }
  expect io.list_names("s") == ["manifest"]
}

test "a store can be opened when a killed writer's run has filled the disk" {
  _ = new_engine(keep: 5)
  io.save("s/run-1.bodies", "x".repeat(5000))
  Fs.free_bytes = 0
  _ = Store.open("s")
  expect io.list_names("s") == ["manifest"]
}

test "opening a store removes the temporary file of a save that was killed" {
  _ = new_engine(keep: 5)
  Fs.write_file("s/.manifest.a1f6d4953bacabe4.saving~", "half")
  expect io.list_names("s").size == 2
  _ = Store.open("s")
  expect io.list_names("s") == ["manifest"]
}

// A power cut could still bring back the manifest that lists it.
test "a replaced run that a crash left stays until the manifest is durable" {
  {
    var engine = new_engine(keep: 5)
    engine.offer(Line { category: "walk", id: "1", payload: "x" }, 1)
    engine.compact()
  }

  io.save_new("s/run-1.bodies", "left")
  Fs.failing_syncs = 1
  expect Store.open("s") fails io.Error { .. }
  expect io.exists("s/run-1.bodies")

  _ = Store.open("s")
  expect not io.exists("s/run-1.bodies")
}

// This leaves out manifests, which every save writes.
fn bytes_written() -> Int {
  Disk.write_at.calls.sum(call => if call.args.data.starts_with("sampler store") {
    0
  } else {
    call.args.data.size
  })
}

fn Engine.offer_range(edit self, category: Str, first: Size, count: Size, payload: Str) {
  for id in first..first + count {
    @offer(Line { category, id: "{id}", payload }, records.priority_of("{id}", 0))
  }
}

test "small records that keep repeating don't get large ones rewritten" {
  var engine = new_engine(keep: 10)
  engine.offer_range("clip", 0, 10, "x".repeat(20_000))
  engine.save()

  (store_bytes, written_before) = (bytes_in_runs(), bytes_written())
  for _ in 0..30 {
    for status in 0..3 { engine.offer_range("status{status}", 0, 10, "ok") }
    engine.save()
  }

  expect bytes_written() - written_before < store_bytes
  expect bytes_in_runs() < store_bytes + 8 * 30 * 20
}

type Few = Int where 1 <= it <= 6

// Small records that are sent again and again. The categories 1 and 2 also have large ones.
data Beat { category: Few, count: Keep, period: Few }

test "whatever repeats, the writing is in step with the input, and the files don't grow" (
  keep: Keep,
  large_batches: [Few; 4],
  is_compacted: Bool,
  beats: [Beat; 4],
) {
  var engine = new_engine(keep)
  for at, count in large_batches {
    engine.offer_range("{1 + at % 2}", 100 + 10 * at, count, "x".repeat(10_000))
    engine.save()
  }

  if is_compacted { engine.compact() }
  (store_bytes, written_before) = (bytes_in_runs(), bytes_written())
  round_bytes = 20 * beats.sum(beat => beat.count)
  for round in 1..=40 {
    for beat in beats {
      if round % beat.period == 0 { engine.offer_range("{beat.category}", 0, beat.count, "ok") }
    }

    engine.save()

    // Small records can take the places of large ones, whose runs are then worth rewriting once.
    expect bytes_written() - written_before < store_bytes + 3 * round * round_bytes
    expect bytes_in_runs() < store_bytes + 16 * round_bytes
  }
}
