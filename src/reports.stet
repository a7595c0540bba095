// The tables that the commands print, with tabs between their columns.
import ./manifest { Manifest }

pub fn stats(manifest: Manifest) -> Text {
  var text = "keep\t{manifest.keep}\nseed\t{manifest.seed}\n"
  text.add("seen\t{manifest.categories.values().sum(category => category.seen)}\n")
  text.add("rejected\t{manifest.rejected}\nruns\t{manifest.runs.size}\n")
  for name, progress in manifest.sources { text.add("source\t{name}\t{progress.lines}\n") }

  text.add("\ncategory\tseen\tstored\tthreshold\n")
  for name in manifest.category_names() {
    category = manifest.category(name)
    threshold = if category.threshold is some(priority) { priority.hex(16) } else { "none" }
    text.add("{name}\t{category.seen}\t{manifest.live_records(name)}\t{threshold}\n")
  }

  text
}

// The counts that go with a sample. They cover every category, even one that wasn't asked for.
pub fn counts(manifest: Manifest, sample_sizes: Map<Text, Size>) -> Text {
  var text = "category\tseen\tsampled\n"
  for name in manifest.category_names() {
    text.add("{name}\t{manifest.category(name).seen}\t{sample_sizes.get(name) else 0}\n")
  }

  text
}
