// Decides whether a sample can be exported, and writes it.
import io
import ./lines { Line }
import ./manifest { SampleSize }
import ./merge { Merge }
import ./store { Snapshot }

pub data UnknownCategory { name: Text }
pub data NeedsDiscarded { category: Text, keep: SampleSize }

// A request that can be met in full. Only `approve` makes one, so a refusal comes before any
// output.
pub type Sample { snapshot: read Snapshot, categories: List<Text>, size: SampleSize }

// An empty `wanted` stands for every category.
pub fn approve(snapshot: Snapshot, wanted: [Text], size: SampleSize) -> Sample {
  from snapshot
  claim if size <= snapshot.manifest.keep { never fails NeedsDiscarded }

  // No sample reaches past the records that a threshold was sure to leave.
  claim if succeeds {
    result.size == size and every name in result.categories {
      size <= snapshot.manifest.keep or snapshot.manifest.category(name).threshold is none
    }
  }

  manifest = snapshot.manifest
  for name in wanted {
    if not manifest.categories.has(name) { fail UnknownCategory { name } }
  }

  categories = manifest.category_names().filter(name => wanted.is_empty() or wanted.has(name))
  for category in categories {
    if size > manifest.keep and has_overflowed(snapshot, category) {
      fail NeedsDiscarded { category, keep: manifest.keep }
    }
  }

  Sample { snapshot, categories, size }
}

// Whether the category has had more than `keep` different records.
fn has_overflowed(snapshot: Snapshot, category: Str) -> Bool {
  if snapshot.manifest.category(category).threshold is not none { return true }

  // Records may have come in since the last ranking.
  var merge = Merge(snapshot.runs, category)
  for _ in 0..=snapshot.manifest.keep {
    if merge.next() is none { return false }
  }

  true
}

// Writes the categories in the order of their names, each from its lowest priority up. Returns how
// many records each one has in the sample.
pub fn Sample.write(self, add: fn([u8]) fails io.Error) -> Map<Text, Size> {
  var sizes = Map<Text, Size>()
  for category in @categories {
    var merge = Merge(@snapshot.runs, category), written: Size = 0
    while written < @size and merge.next() is some(record) {
      Line { category, id: record.id, payload: record.payload }.write(add)
      written += 1
    }

    if written < @size and @snapshot.manifest.category(category).threshold is not none {
      panic("a threshold leaves at least `keep` records")
    }

    sizes[category] = written
  }

  sizes
}
