// Reads one category from several runs, in priority order and with one copy of each record.
part proofs/merge

import ./contents { Contents }
import ./records { Record }
import ./runs { OpenRun, RecordReader, Run }
import ./sampling { covers, is_below, is_lowest, is_whole, ranked, stands_for }

// The next record of `readers[source]`.
type Head { record: Record, source: Int }

pub type Merge {
  readers: List<RecordReader>,
  heads: Heap<Head> = Heap(),
  pub readonly stored_runs: ProofOnly<List<Run>>,
  pub readonly category: ProofOnly<Text>,
  pub readonly given: ProofOnly<List<Record>> = proof_only([]),  // all that `next` has returned
}

fn is_earlier(first: Head, second: Head) -> Bool {
  records.comes_before(first.record, second.record)
}

pub fn Merge.new(open_runs: [OpenRun], category: Str) -> Merge {
  from open_runs
  claim if succeeds {
    identical(result.stored_runs, runs.of(open_runs))
      and result.category == category
      and result.given.is_empty()
  }

  claim every contents: Contents {
    if succeeds and contents.match_files() { result.is_sound(contents) }
  }

  var merge = Merge {
    readers: open_runs.map(run => run.records(category)),
    stored_runs: proof_only(runs.of(open_runs)),
    category: proof_only(category),
  }

  spec start = merge
  prove every contents: Contents {
    every source in 0..open_runs.size {
      start.unread(contents, source) == contents.live(start.stored_runs[source], category)
    }
  }

  prove every contents: Contents {
    every record: Record {
      start.is_pending(contents, record) == start.population(contents).has(record)
    }
  }

  for source in 0..open_runs.size {
    invariant merge.readers.size == open_runs.size and is_heap(merge.heads.items(), is_earlier)
    invariant every contents: Contents {
      if contents.match_files() {
        every done in 0..source { merge.has_head(contents, done) }
      }
    }

    invariant every contents: Contents {
      if contents.match_files() {
        every record: Record {
          merge.is_pending(contents, record) == start.is_pending(contents, record)
        }
      }
    }

    merge.read_head(source)
  }

  merge
}

pub fn Merge.next(edit self) -> Record? {
  claim if succeeds {
    @given == if result is some(record) { old @given + [record] } else { old @given }
  }

  claim every contents: Contents {
    if succeeds and contents.match_files() and (old self).is_sound(contents) {
      @is_sound(contents) and if result is none { is_whole(@given, @population(contents)) }
    }
  }

  // It returns the lowest record that it hasn't returned yet, and ends only when none is left.
  claim every contents: Contents {
    if succeeds and contents.match_files() and (old self).is_sound(contents) {
      result == ranked(@population(contents)).get(old @given.size)
    }
  }

  spec start = self
  record = try @take_head()
  while @heads.peek() is some(head) and head.record.is_copy_of(record) {
    invariant every contents: Contents {
      if contents.match_files() and start.is_sound(contents) {
        @has_every_head(contents) and @has_only_dropped(record, start, contents)
      }
    }

    _ = @take_head()
  }

  @given = proof_only(@given + [record])
  record
}

fn Merge.take_head(edit self) -> Record? {
  claim if succeeds { result == (old @heads).items().first()?.record }
  claim every contents: Contents {
    if succeeds and contents.match_files() and (old self).has_every_head(contents) {
      @has_every_head(contents) and every record: Record {
        (old self).is_pending(contents, record)
          == (result == record or @is_pending(contents, record))
      }
    }
  }

  Head { record, source } = try @heads.pop(is_earlier)
  @read_head(source)
  record
}

fn Merge.read_head(edit self, source: Int) {
  claim @readers.size == old @readers.size
  claim if is_heap((old @heads).items(), is_earlier) { is_heap(@heads.items(), is_earlier) }
  claim every contents: Contents {
    if succeeds and contents.match_files() {
      every other in 0..@readers.size {
        if other == source or (old self).has_head(contents, other) { @has_head(contents, other) }
      }
    }
  }

  claim every contents: Contents {
    if succeeds and contents.match_files() {
      every record: Record {
        @is_pending(contents, record) == (old self).is_pending(contents, record)
      }
    }
  }

  record = @readers[source].next() else return
  @heads.push(Head { record, source }, is_earlier)
}

// The live records of all the runs, with their repeats.
pub spec fn Merge.population(self, contents: Contents) -> [Record] {
  contents.stored(@stored_runs, @category)
}

// What has been given out so far is the lowest of the population, and the rest is still to come.
pub spec fn Merge.is_sound(self, contents: Contents) -> Bool {
  opaque

  is_lowest(@given, @population(contents)) and @has_every_head(contents) and @has_the_rest(contents)
}
