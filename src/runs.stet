// A run is a sealed set of records, with a section for each category, in priority order. It's two
// files that never change. The summary has an entry of about ten bytes for each record, and the
// other file has the IDs and payloads in the same order.
import crc
import io
import leb128
import ./blocks { Damaged, Extent }
import ./contents { Contents }
import ./locations { Location }
import ./records { Priority, Record }

// What a summary says of one record.
pub data Entry { priority: Priority, id_size: Size, payload_size: Size }

// The size of an entry whose ID and payload are short. It's only used to weigh surplus.
const usual_entry_bytes = 10

pub data Amount { records: Size = 0, bytes: Size = 0 }

pub fn Amount.add(edit self, entry: Entry) {
  @records += 1
  @bytes += usual_entry_bytes + entry.id_size + entry.payload_size
}

// `live` is the head of the section. The tail after it has been dropped, and is never read again.
pub data Section { summary: Extent, bodies: Extent, live: Amount }

// `written` includes the tails that have been dropped since.
pub data Run {
  number: Size,
  written: Amount = Amount {},
  sections: Map<Text, Section> = Map(),
  stamp: u32 = 0,  // random, so that another store's run of this number fails its checksums
}

// What tells a run from all others, including those of other stores.
pub fn Run.key(self) -> (Size, u32) { (@number, @stamp) }

pub fn summary_name(number: Size) -> Text { "run-{number}.summary" }
pub fn bodies_name(number: Size) -> Text { "run-{number}.bodies" }

// Returns none unless this is the name of one of a run's files.
pub fn number_in(file_name: Str) -> Size? {
  (digits, _) = (try file_name.strip_prefix("run-")).cut('.')
  number = try Size.of(try digits.to_int())
  if file_name == summary_name(number) or file_name == bodies_name(number) { number } else { none }
}

fn salt(seed: u64, run: Run, file_name: Str) -> u32 { crc.crc32c(run.stamp, "{seed} {file_name}") }

pub type Writer {
  summary: blocks.Writer,
  bodies: blocks.Writer,
  pub readonly run: Run,
  section: Amount = Amount {},
  last_priority: Priority = 0,
  encoded_entry: List<u8> = [],  // kept to save an allocation for each record
  pub readonly added: ProofOnly<List<Record>> = proof_only([]),  // since the last section ended
  ended: ProofOnly<List<EndedSection>> = proof_only([]),
}
  // The run counts as live all that was written.
  claim @section.records == @added.size
  claim every category: Text {
    @run.live_count(category) == records_in(@ended, category).size
  }

spec data EndedSection { category: Text, records: List<Record> }

spec fn records_in(ended: [EndedSection], category: Str) -> [Record] {
  last = ended.last() else return []
  if last.category == category {
    last.records
  } else {
    records_in(ended[..ended.size - 1], category)
  }
}

pub spec fn Writer.written(self, category: Str) -> [Record] { records_in(@ended, category) }

pub fn Writer.create(folder: io.Folder, seed: u64, number: Size) -> Writer {
  claim if succeeds {
    result.run.number == number
      and result.added.is_empty()
      and every category: Text { result.written(category).is_empty() }
  }

  run = Run { number, stamp: u32(Random.below(1 << 32)) }
  summary = summary_name(number)
  bodies = bodies_name(number)
  Writer {
    summary: blocks.Writer.create(folder, summary, salt(seed, run, summary)),
    bodies: blocks.Writer.create(folder, bodies, salt(seed, run, bodies)),
    run,
  }
}

pub fn Writer.add(edit self, record: Record) {
  require record.priority >= @last_priority

  entry = Entry {
    priority: record.priority,
    id_size: record.id.size,
    payload_size: record.payload.size,
  }

  @encoded_entry.clear()
  @encoded_entry.put_le64(entry.priority)
  leb128.put(edit @encoded_entry, u64(entry.id_size))
  leb128.put(edit @encoded_entry, u64(entry.payload_size))
  @summary.add(@encoded_entry)
  @bodies.add(record.id)
  @bodies.add(record.payload)

  @section.add(entry)
  @run.written.add(entry)
  @last_priority = record.priority
  @added = proof_only(@added + [record])
}

// Makes the records since the last call into this category's section.
pub fn Writer.end_section(edit self, category: Str) {
  require not @run.sections.has(category)
  claim if succeeds {
    @added.is_empty() and @run.key() == (old @run).key() and every name: Text {
      @written(name) == if name == category { old @added } else { (old self).written(name) }
    }
  }

  if @section.records == 0 { return }
  @run.sections[category] = Section {
    summary: @summary.end_extent(),
    bodies: @bodies.end_extent(),
    live: replace(edit @section, Amount {}),
  }

  @last_priority = 0
  @ended = proof_only(@ended + [EndedSection { category, records: @added }])
  @added = proof_only([])
}

// The caller has to sync the folder before it relies on the run.
pub fn Writer.finish(take self) -> Run {
  require @section.records == 0
  claim if succeeds {
    blocks.Writer.sync.calls.size == 2 and blocks.Writer.sync never failed
  }

  @summary.sync()
  @bodies.sync()
  @run
}

// A run with its files open. They can still be read after another command has removed them.
pub type OpenRun {
  pub readonly run: Run,
  summary: io.File,
  summary_salt: u32,
  bodies: io.File,
  bodies_salt: u32,
}

pub fn OpenRun.open(location: Location, seed: u64, run: Run) -> OpenRun {
  summary = summary_name(run.number)
  bodies = bodies_name(run.number)
  OpenRun {
    run,
    summary: open_file(location, summary),
    summary_salt: salt(seed, run, summary),
    bodies: open_file(location, bodies),
    bodies_salt: salt(seed, run, bodies),
  }
}

// These runs as a manifest has them, without their files.
pub spec fn of(open_runs: [OpenRun]) -> [Run] { open_runs.map(open_run => open_run.run) }

fn open_file(location: Location, name: Str) -> io.File {
  location.open(name) catch io.Error { reason: :missing, .. } {
    fail Damaged { file: location.name_of(name) }
  }
}

// A category that the run doesn't have reads as an empty section.
pub fn Run.section(self, category: Str) -> Section {
  nothing = Extent { offset: 0, size: 0 }
  @sections.get(category) else Section { summary: nothing, bodies: nothing, live: Amount {} }
}

pub spec fn Run.live_count(self, category: Str) -> Size {
  @sections.get(category)?.live.records else 0
}

pub fn Run.live_bytes(self) -> Int { @sections.values().sum(section => section.live.bytes) }

pub fn Run.drop_tail(edit self, category: Str, live: Amount) {
  if live.records == 0 {
    _ = @sections.swap_remove(category)
  } else {
    edit section = @sections.get(category) else panic("a run with live records has their section")
    section.live = live
  }
}

// A reader's place in a section: it has given out the first `at` of the `end` live records.
pub data Cursor {
  run_key: ProofOnly<(Size, u32)>,
  category: ProofOnly<Text>,
  at: Size = 0,
  end: Size,
}

// Reads the entries of a section's live records, without touching their bodies.
pub type EntryReader { summary: blocks.Reader, pub readonly cursor: Cursor }

pub fn OpenRun.entries(self, category: Str) -> EntryReader {
  from self

  section = @run.section(category)
  EntryReader {
    summary: blocks.Reader(@summary, @summary_salt, section.summary),
    cursor: Cursor {
      run_key: proof_only(@run.key()),
      category: proof_only(category),
      end: section.live.records,
    },
  }
}

pub fn EntryReader.next(edit self) -> Entry? {
  if @cursor.at >= @cursor.end { return none }
  @cursor.at += 1
  Entry { priority: @summary.le64(), id_size: @summary.size(), payload_size: @summary.size() }
}

// Fails unless the summary is this run's. Any one block will do, since each checksum has the stamp.
pub fn OpenRun.check_stamp(self) {
  for category, _ in @run.sections {
    var reader = @entries(category)
    if reader.next() is not none { return }
  }
}

// Reads a section's live records.
pub type RecordReader { pub readonly entries: EntryReader, bodies: blocks.Reader }

pub fn OpenRun.records(self, category: Str) -> RecordReader {
  from self

  RecordReader {
    entries: @entries(category),
    bodies: blocks.Reader(@bodies, @bodies_salt, @run.section(category).bodies),
  }
}

pub fn RecordReader.next(edit self) -> Record? {
  entry = try @entries.next()
  Record {
    priority: entry.priority,
    id: @bodies.bytes(entry.id_size),
    payload: @bodies.bytes(entry.payload_size),
  }
}
