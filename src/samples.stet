// Decides whether a sample can be exported, and writes it.
import io
import ./contents { Contents }
import ./lines { Line }
import ./manifest { SampleSize }
import ./merge { Merge }
import ./records { Ids, Record }
import ./retention
import ./sampling { outruns, ranked, sample_of, without }
import ./store { Snapshot }

pub data UnknownCategory { name: Text }
pub data NeedsDiscarded { category: Text, keep: SampleSize }

// A request that can be met in full. Only `approve` makes one, so a refusal comes before any
// output.
pub type Sample { snapshot: read Snapshot, categories: List<Text>, size: SampleSize, excluded: Ids }

// An empty `wanted` stands for every category.
pub fn approve(snapshot: Snapshot, wanted: [Text], size: SampleSize, take excluded: Ids) -> Sample {
  from snapshot
  claim if excluded.is_empty() and size <= snapshot.manifest.keep { never fails NeedsDiscarded }

  // No sample reaches past the records that a threshold was sure to leave. Unlike the claims with
  // `outruns` below, this one and the one above hold whatever is in the files.
  claim if succeeds {
    result.size == size
      and identical(result.excluded, excluded)
      and every name in result.categories {
        size <= snapshot.manifest.keep or snapshot.manifest.category(name).threshold is none
      }
  }

  claim fails UnknownCategory == any name in wanted { not snapshot.manifest.categories.has(name) }

  // The sample has just the categories that were asked for, once each and sorted by name.
  claim if succeeds {
    identical(result.snapshot.manifest, snapshot.manifest)
      and (every name: Text {
        result.categories.has(name) == is_requested(snapshot, wanted, name)
      })
      and every i in 1..result.categories.size { result.categories[i - 1] < result.categories[i] }
  }

  // An approved sample is the one that a store which discarded nothing would give, had the listed
  // records never arrived. It needs none but the lowest `keep` of all that did, threshold or not.
  claim every contents: Contents {
    if succeeds and contents.match_files() {
      every name in result.categories {
        every arrived: List<Record> {
          if snapshot.manifest.retains(contents, name, arrived) {
            result.records(contents, name) == sample_of(without(arrived, excluded), size)
              and not outruns(arrived, excluded, size, snapshot.manifest.keep)
          }
        }
      }
    }
  }

  // A refusal names a requested category whose sample would go past its lowest `keep` records.
  claim if fails NeedsDiscarded(refusal) {
    is_requested(snapshot, wanted, refusal.category) and every contents: Contents {
      every arrived: List<Record> {
        if contents.match_files()
            and snapshot.manifest.retains(contents, refusal.category, arrived) {
          outruns(arrived, excluded, size, snapshot.manifest.keep)
        }
      }
    }
  }

  manifest = snapshot.manifest
  for name in wanted {
    if not manifest.categories.has(name) { fail UnknownCategory { name } }
  }

  categories = manifest.category_names().filter(name => wanted.is_empty() or wanted.has(name))
  for at, category in categories {
    invariant every contents: Contents {
      every name in categories[..at] {
        every arrived: List<Record> {
          if contents.match_files() and manifest.retains(contents, name, arrived) {
            not outruns(arrived, excluded, size, manifest.keep)
          }
        }
      }
    }

    if needs_discarded(snapshot, category, size, excluded) {
      fail NeedsDiscarded { category, keep: manifest.keep }
    }
  }

  Sample { snapshot, categories, size, excluded }
}

spec fn is_requested(snapshot: Snapshot, wanted: [Text], name: Text) -> Bool {
  if wanted.is_empty() { snapshot.manifest.categories.has(name) } else { wanted.has(name) }
}

// Whether the store itself shows that the category has had more than `keep` different records.
spec fn is_overflowed(snapshot: Snapshot, contents: Contents, category: Str) -> Bool {
  snapshot.manifest.threshold(category) is not none
    or ranked(snapshot.stored(contents, category)).size > snapshot.manifest.keep
}

// Whether the category has had more than `keep` different records, and the lowest `keep` can't fill
// the sample. Higher ones are only on disk until the next ranking, so they mustn't fill it either.
fn needs_discarded(snapshot: Snapshot, category: Str, size: SampleSize, excluded: Ids) -> Bool {
  // These two go by the manifest alone, so they hold whatever is in the files.
  claim if succeeds and excluded.is_empty() and size <= snapshot.manifest.keep { not result }
  claim if succeeds and size > snapshot.manifest.keep {
    result or snapshot.manifest.threshold(category) is none
  }

  // The next claim doesn't cover this one, which also holds of a store that `retains` is false of,
  // such as one whose counts don't fit its runs.
  claim every contents: Contents {
    if succeeds and contents.match_files() and size > snapshot.manifest.keep {
      result == is_overflowed(snapshot, contents, category)
    }
  }

  // This is the rule in full, for a store that retains what arrived.
  claim every contents: Contents {
    every arrived: List<Record> {
      if succeeds
          and contents.match_files()
          and snapshot.manifest.retains(contents, category, arrived) {
        result == outruns(arrived, excluded, size, snapshot.manifest.keep)
      }
    }
  }

  keep = snapshot.manifest.keep
  has_threshold = snapshot.manifest.category(category).threshold is not none
  if size <= keep and excluded.is_empty() { return false }
  if size > keep and has_threshold { return true }

  var merge = Merge(snapshot.runs, category), unlisted = 0
  for count in 0..keep {
    invariant merge.given.size == count
    invariant unlisted == without(merge.given, excluded).size and unlisted < size
    invariant every contents: Contents {
      if contents.match_files() { merge.is_sound(contents) }
    }

    record = merge.next() else return false
    if not excluded.has(record.id) { unlisted += 1 }
    if unlisted == size { return false }
  }

  // Records may have come in since the last ranking.
  has_threshold or merge.next() is not none
}

spec fn Sample.records(self, contents: Contents, category: Str) -> [Record] {
  sample_of(without(@snapshot.stored(contents, category), @excluded), @size)
}

// Writes the categories in the order of their names, each from its lowest priority up. Returns how
// many records each one has in the sample.
pub fn Sample.write(self, add: fn([u8]) fails io.Error) -> Map<Text, Size> {
  // Each approved category is written once, in its turn, and no other line is.
  claim never uses Line.write except [Sample.write_category]
  claim before Sample.write_category(sample, category, _) {
    identical(sample, self) and @categories.get(Sample.write_category.calls.size) == category
  }

  claim if succeeds {
    Sample.write_category.calls.size == @categories.size and Sample.write_category never failed
  }

  // The sizes are those of the samples.
  claim every contents: Contents {
    if succeeds and contents.match_files() {
      every category: Text {
        (result.get(category) else 0)
          == if @categories.has(category) { @records(contents, category).size } else { 0 }
      }
    }
  }

  var sizes = Map<Text, Size>()
  for category in @categories { sizes[category] = @write_category(category, add) }
  sizes
}

fn Sample.write_category(self, category: Str, add: fn([u8]) fails io.Error) -> Size {
  // Each line is the sample's next record, so even a write that fails has made a correct start.
  claim before Line.write(line, _) {
    every contents: Contents {
      if contents.match_files() {
        @records(contents, category).get(Line.write.calls.size) is some(record)
          and line.category == category
          and line.id == record.id
          and line.payload == record.payload
      }
    }
  }

  // No listed ID is written, whatever the files hold.
  claim before Line.write(line, _) { not @excluded.has(line.id) }

  // None of the sample is left out.
  claim if succeeds { Line.write.calls.size == result and Line.write never failed }
  claim every contents: Contents {
    if succeeds and contents.match_files() { result == @records(contents, category).size }
  }

  var merge = Merge(@snapshot.runs, category), written: Size = 0
  while written < @size and merge.next() is some(record) {
    invariant written == without(merge.given, @excluded).size
    invariant written == Line.write.calls.size and written <= @size
    invariant every contents: Contents {
      if contents.match_files() {
        merge.is_sound(contents) and merge.given.size <= ranked(merge.population(contents)).size
      }
    }

    if @excluded.has(record.id) { continue }
    prove without(merge.given, @excluded).get(written) == record
    prove every contents: Contents {
      if contents.match_files() {
        without(merge.given, @excluded)
          .is_prefix_of(ranked(without(merge.population(contents), @excluded)))
      }
    }

    Line { category, id: record.id, payload: record.payload }.write(add)
    written += 1
  }

  if written < @size and @snapshot.manifest.category(category).threshold is not none {
    panic("a category with a threshold is only approved if it can fill the sample")
  }

  written
}
