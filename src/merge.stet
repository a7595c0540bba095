// Reads one category from several runs, in priority order and with one copy of each record.
import ./records { Record }
import ./runs { OpenRun, RecordReader }

// The next record of `readers[source]`.
type Head { record: Record, source: Int }

pub type Merge { readers: List<RecordReader>, heads: Heap<Head> }

fn is_earlier(first: Head, second: Head) -> Bool {
  records.comes_before(first.record, second.record)
}

pub fn Merge.new(open_runs: [OpenRun], category: Str) -> Merge {
  from open_runs

  var merge = Merge { readers: open_runs.map(run => run.records(category)), heads: Heap() }
  for source in 0..open_runs.size { merge.read_head(source) }
  merge
}

pub fn Merge.next(edit self) -> Record? {
  record = try @take_head()
  while @heads.peek() is some(head) and head.record.is_copy_of(record) { _ = @take_head() }
  record
}

fn Merge.take_head(edit self) -> Record? {
  Head { record, source } = try @heads.pop(is_earlier)
  @read_head(source)
  record
}

fn Merge.read_head(edit self, source: Int) {
  record = @readers[source].next() else return
  @heads.push(Head { record, source }, is_earlier)
}
