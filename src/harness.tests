// How the tests of the engine and of combine give a store records with priorities of their own
// choosing, and read its samples back. Each of those has its own model.
import ./engine { Engine }
import ./lines { Line }
import ./manifest { SampleSize }
import ./records { Priority }
import ./samples
import ./store { Snapshot }

pub type Label = walk | sit
pub data Arrival { label: Label, priority: Priority, id: Int, payload: Int }

// The zeros make IDs sort as bytes just as they do as numbers.
pub fn id_text(id: Int) -> Text { id.zero_pad(3) }

pub fn offer_all(edit engine: Engine, arrivals: [Arrival]) {
  for arrival in arrivals {
    (id, payload) = (id_text(arrival.id), "{arrival.payload}")
    engine.offer(Line { category: arrival.label.name, id, payload }, arrival.priority)
  }
}

// Returns none if the request is refused.
pub fn exported(snapshot: Snapshot, label: Label, size: SampleSize, listed: [Int] = []) -> Text? {
  excluded = Set.of(listed.map(id => id_text(id).into_bytes()))
  sample = samples.approve(snapshot, [label.name], size, excluded) catch samples.NeedsDiscarded(_) {
    return none
  }

  var text = ""
  _ = sample.write(piece => text.add(piece.utf8_lossy()))
  text
}
