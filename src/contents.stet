// What the files of the runs hold, for claims to refer to. None of this is built.
//
// A proof can't know what a file will read as. So a claim about stored records is made for every
// `Contents`, on the condition that it matches the files. That runs do read back is only tested.
import ./records { Record }
import ./runs { Cursor, EntryReader, RecordReader, Run, Writer }
import ./sampling { is_ascending }

// The records for each run's key and category, with any tail that has been dropped since.
pub spec type Contents { sections: SpecMap<((Size, u32), Text), List<Record>> }

// A list that's out of order counts as empty, so no `Contents` matches a run that is.
pub spec fn Contents.section(self, run_key: (Size, u32), category: Str) -> [Record] {
  opaque

  claim is_ascending(result)

  found = @sections.get((run_key, category)) else return []
  if is_ascending(found) { found } else { [] }
}

// These have every record and priority that has been read so far in its place, and each run that
// has been finished just as it was written.
pub spec fn Contents.match_files(self) -> Bool {
  (every RecordReader.next(reader) returned record {
    record is none or record == @last_read(reader.entries.cursor)
  })
    and every EntryReader.next(reader) returned entry {
      entry is none or entry?.priority == @last_read(reader.cursor)?.priority
    }
    and every Writer.finish(writer) returned _ {
      every category: Text {
        @section(writer.run.key(), category) == writer.written(category)
      }
    }
}

pub spec fn Contents.live(self, run: Run, category: Str) -> [Record] {
  claim is_ascending(result)

  @section(run.key(), category).first_items(run.live_count(category))
}

// A category's live records in all of these runs, with their repeats.
pub spec fn Contents.stored(self, stored_runs: [Run], category: Str) -> [Record] {
  opaque

  claim every record: Record {
    result.has(record) == any run in stored_runs { @live(run, category).has(record) }
  }

  stored_runs.flat_map(run => @live(run, category))
}

pub spec fn Contents.unread(self, cursor: Cursor) -> [Record] {
  claim is_ascending(result)

  live = @section(cursor.run_key, cursor.category).first_items(cursor.end)
  live[min(cursor.at, live.size)..]
}

pub spec fn Contents.last_read(self, cursor: Cursor) -> Record? {
  @section(cursor.run_key, cursor.category).get(cursor.at - 1)
}

// The same runs, with the same live records of this category.
pub spec fn are_alike(first: [Run], second: [Run], category: Str) -> Bool {
  first.size == second.size and every i, run in first {
    run.key() == second[i].key() and run.live_count(category) == second[i].live_count(category)
  }
}

pub proof fn alike_runs_store_the_same(
  contents: Contents,
  first: [Run],
  second: [Run],
  category: Str,
) {
  about contents.stored(first, category), contents.stored(second, category)

  require are_alike(first, second, category)

  claim contents.stored(first, category) == contents.stored(second, category)
}
