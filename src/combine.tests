import io
import random
import sim
import system { FakeDisk }
import ./engine { Engine }
import ./harness { Arrival, Label, exported, id_text, offer_all }
import ./lines { Line }
import ./store { Snapshot, Store }

with Fs, Disk, FileInfo, FileControl = FakeDisk.new()

// The model of a store remembers every arrival, and sorts them all for each request.
data Model { name: Text, keep: SampleSize, arrivals: List<Arrival> = [] }

fn Model.folder(self) -> Path { "./{@name}" }

fn Model.ranked(self, label: Label) -> List<Arrival> {
  var own = @arrivals.filter(arrival => arrival.label == label)
  own.sort_by(arrival => (arrival.priority, arrival.id, -arrival.payload))
  own.dedup_by(arrival => arrival.id)
  own
}

// Whether this input has discarded one of the records that `whole` keeps.
fn Model.falls_short(self, whole: Model, label: Label) -> Bool {
  needed = whole.ranked(label).first_items(whole.keep).map(arrival => arrival.id)
  own = @ranked(label)
  own[min(@keep, own.size)..].any(discarded => needed.has(discarded.id))
}

fn new_store(name: Str, keep: SampleSize) -> Model {
  store.create("./{name}", seed: 0, keep: keep)
  Model { name, keep }
}

// Gives these to both the model and its store.
fn Model.add(edit self, arrivals: [Arrival], compacts: Bool) {
  var engine = Engine(Store.open(@folder()))
  offer_all(edit engine, arrivals)
  if compacts { engine.compact() }
  engine.save()
  @arrivals.extend(arrivals)
}

fn Model.expect_answers(self) {
  snapshot = Snapshot.open(@folder())
  for label in Label.all {
    seen = @arrivals.count(arrival => arrival.label == label)
    expect (snapshot.manifest.categories.get(label.name)?.seen else 0) == seen
    if seen == 0 { continue }
    all = @ranked(label).map(arrival => "{label}\t{id_text(arrival.id)}\t{arrival.payload}\n")
    expect exported(snapshot, label, @keep) == all.first_items(@keep).join("")
    expect exported(snapshot, label, @keep + 1)
      == if all.size > @keep { none } else { all.join("") }
  }
}

// `Fs.files` won't do, since it also has files that were removed lately.
fn files_in(folders: [Text]) -> List<(Text, List<u8>)> {
  folders.flat_map(folder => {
    io.list_names("./{folder}").map(name => ("{folder}/{name}", io.read("./{folder}/{name}")))
  })
}

// Combines the stores, or returns none if that's refused. It has to be refused just when an input
// falls short, to change no other store, and otherwise to give the model's answers.
fn combined(name: Str, parts: [Model], options: Options) -> Model? {
  whole = Model {
    name,
    keep: options.keep else parts.map(part => part.keep).min() else panic("there's an input"),
    arrivals: parts.flat_map(part => part.arrivals),
  }

  folders = io.list_names(".")
  files = files_in(folders)
  create(
    whole.folder(),
    parts.map(part => part.folder()),
    options,
  ) catch pool.NeedsDiscarded(refusal) {
    label = Label.from_name(refusal.category) else panic("a refusal names a category")
    expect parts.any(
      part => part.folder().display() == refusal.input and part.falls_short(whole, label)
    )
    expect files_in(folders) == files and io.list_names(".") == folders
    return none
  }

  expect not parts.any(part => Label.all.any(label => part.falls_short(whole, label)))
  expect files_in(folders) == files
  expect io.list_names(whole.folder()).size <= 3
  whole.expect_answers()
  whole
}

// There are few IDs and payloads, so records often repeat.
fn random_arrivals(edit rng: random.Rng, count: Size) -> List<Arrival> {
  List.filled_by(count, _ => {
    id = rng.below(60)
    label = if rng.below(5) == 0 { Label.sit } else { Label.walk }
    Arrival { label, priority: u64(id * 37 % 101), id, payload: rng.below(3) }
  })
}

// A keep above 8 lets single records wait unranked, so that discarded ones are still on disk.
test "combines match the model, however their inputs are grouped and added to" (seed: u64) {
  var rng = random.new(seed), stores = List<Model>()
  for rig in 0..3 {
    var model = new_store("rig-{rig}", 1 + rng.below(18))
    for count in [rng.below(40), 1, 1] {
      model.add(random_arrivals(edit rng, count), compacts: rng.below(5) == 0)
    }

    stores.push(model)
  }

  for turn in 0..6 {
    rng.shuffle(edit stores)
    options = Options { keep: SampleSize.of(rng.below(30) - 5), runs_per_merge: 1 + rng.below(6) }

    var whole = combined("whole-{turn}", stores[..1 + rng.below(3)], options) else continue
    if rng.below(2) == 0 {
      count = rng.below(4)
      whole.add(random_arrivals(edit rng, count), compacts: rng.below(2) == 0)
      whole.expect_answers()
    }

    stores.push(whole)
  }
}

// Inputs of uneven sizes get the larger runs left out of the merges along the way.
test "a combine of many inputs matches the model" (seed: u64) {
  var rng = random.new(seed), stores = List<Model>()
  for rig in 0..12 {
    var model = new_store("rig-{rig}", 5 + rng.below(60))
    count = if rng.below(4) == 0 { 60 } else { rng.below(5) }
    model.add(random_arrivals(edit rng, count), compacts: false)
    stores.push(model)
  }

  _ = combined("whole", stores, Options {
    keep: 1 + rng.below(40),
    runs_per_merge: 1 + rng.below(6),
  })
}

// The IDs from 10 to 19 share a priority, and so on.
fn tied_arrivals(ids: [Int]) -> List<Arrival> {
  ids.map(id => Arrival { label: :walk, priority: u64(id / 10), id, payload: 0 })
}

test "IDs break ties between priorities, in a combined sample and in a refusal" {
  (keep, runs_per_merge) = (each(1..=8), each(1, 64))
  var a = new_store("a", each(2, 3)), b = new_store("b", 4)
  a.add(tied_arrivals([10, 21, 23, 30]), compacts: true)
  b.add(tied_arrivals([11, 22, 24, 40, 50]), compacts: true)

  found = combined("whole", [a, b], Options { keep, runs_per_merge })
  expect (found is not none) == (keep <= 2 * a.keep)
  var whole = found else return
  for again in 1..=8 {
    _ = combined("again-{again}", [whole], Options { keep: again })
  }

  whole.add(tied_arrivals([12, 25]), compacts: true)
  whole.expect_answers()
}

// The store can't tell whether it discarded 21 or 20.
test "a record with the priority of a threshold is taken for the discarded one" {
  var a = new_store("a", 1), b = new_store("b", 1)
  a.add(tied_arrivals([10, 21]), compacts: true)
  b.add(tied_arrivals([20]), compacts: true)
  expect create("whole", ["a", "b"], Options { keep: 2 }) fails pool.NeedsDiscarded {
    input: "a",
    ..,
  }
}

// Whether the new store stays as small as one input, or grows with each.
type Growth = no_growth | more_records | more_categories

// The bytes that a combine allocates stand in for its time, since they count each file operation
// and each record that's read.
fn work_to_combine(count: Size, growth: Growth) -> Int {
  folders: List<Path> = List.filled_by(count, rig => "./{count}-{rig}")
  for rig, folder in folders {
    store.create(folder, seed: 0, keep: 10)
    var engine = Engine(Store.open(folder))
    for id in 10 * rig..10 * rig + 10 {
      category = if growth is :more_categories { "walk {id}" } else { "walk" }
      engine.offer(Line { category, id: "{id}", payload: "x".repeat(500) }, u64(id * 37 % 10_007))
    }

    engine.save()
  }

  keep = if growth is :more_records { 10 * count } else { 10 }
  sim.bytes_allocated(() => create("./{count}", folders, Options { keep, runs_per_merge: 8 }))
}

test "a combine's work grows in step with its inputs, whatever they hold" {
  growth = each(Growth.all)
  expect work_to_combine(400, growth) < 16 * work_to_combine(50, growth)
}
