// The manifest is all that a store knows apart from its records. Saving it is the only step that
// changes what a store holds, so the counts and the runs always agree.
import bytes { Bytes }
import crc
import io
import ./categories { Category }
import ./contents { Contents }
import ./records { Priority, Record }
import ./retention
import ./runs { Run }
import ./sampling

pub type SampleSize = Int where it >= 1, "must be at least 1"

// The lines that have been taken from the start of an input.
pub data Progress { lines: Size = 0, checksum: u32 = 0 }

pub fn Progress.advance(edit self, line: [u8]) {
  @lines += 1
  @checksum = crc.crc32c(crc.crc32c(@checksum, line), "\n")
}

pub data Manifest {
  seed: u64,
  keep: SampleSize,  // the largest sample of a category that can always be exported
  categories: Map<Text, Category> = Map(),
  rejected: Size = 0,  // lines that weren't records
  sources: Map<Text, Progress> = Map(),
  runs: List<Run> = [],
  next_run: Size = 1,
}

Manifest is Bytes { is_saved = true }

pub fn Manifest.category_names(self) -> List<Text> { @categories.keys().sorted() }

pub fn Manifest.category(self, name: Str) -> Category {
  @categories.get(name) else panic("the caller names a category that has been seen")
}

pub fn Manifest.progress(self, source: Str) -> Progress { @sources.get(source) else Progress {} }

// A record that's in several runs is counted in each.
pub fn Manifest.live_records(self, category: Str) -> Int {
  @runs.sum(run => run.section(category).live.records)
}

pub fn Manifest.drop_empty_runs(edit self) {
  claim every contents: Contents { @can_replace(old self, contents) }

  spec start = self
  @runs.retain(run => not run.sections.is_empty())
  prove every contents: Contents {
    every category: Text {
      sampling.has_same_records(
        contents.stored(@runs, category),
        contents.stored(start.runs, category),
      )
    }
  }
}

// Whether the manifest is as it should be, if these are the records that the category has had.
pub spec fn Manifest.retains(self, contents: Contents, category: Str, arrived: [Record]) -> Bool {
  @is_well_numbered()
    and @seen(category) == arrived.size
    and retention.retains(contents.stored(@runs, category), arrived, @threshold(category), @keep)
}

// No two runs share a number, and nor will the next one.
pub spec fn Manifest.is_well_numbered(self) -> Bool {
  every j, run in @runs {
    run.number < @next_run and every i in 0..j { @runs[i].number != run.number }
  }
}

pub spec fn Manifest.seen(self, category: Str) -> Int { @categories.get(category)?.seen else 0 }

// This manifest retains whatever the earlier one did.
pub spec fn Manifest.can_replace(self, earlier: Manifest, contents: Contents) -> Bool {
  @keep == earlier.keep and every category: Text {
    every arrived: List<Record> {
      if earlier.retains(contents, category, arrived) { @retains(contents, category, arrived) }
    }
  }
}

pub spec fn Manifest.threshold(self, category: Str) -> Priority? {
  @categories.get(category)?.threshold
}

const signature = "sampler store 1\n"
const checksum_bytes = 4

// The file is the signature, the manifest and then a checksum of the manifest.
pub fn Manifest.encode(self) -> List<u8> {
  body = bytes.encode(self)
  concat([signature, body, crc.crc32c(0, body).le_bytes()])
}

pub fn Manifest.decode(file: [u8]) -> Manifest? {
  rest = try file.strip_prefix(signature)
  checksum = try rest.le32(rest.size - checksum_bytes)
  body = rest[..rest.size - checksum_bytes]
  if crc.crc32c(0, body) != checksum { return none }
  bytes.try_decode<Manifest>(body)
}

// The end of a manifest's file. It tells that file from another, with no need to hold all of it.
pub type Checksum { bytes: List<u8> }

pub fn Checksum.new(file: [u8]) -> Checksum { Checksum { bytes: file.last_items(checksum_bytes) } }

// Reads only the end of the file, which may be large.
pub fn Checksum.read(file: io.File) -> Checksum {
  Checksum(file.read_exact(max(file.size() - checksum_bytes, 0), checksum_bytes) else [])
}
