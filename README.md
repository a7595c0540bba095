# sampler
Keeps a fair, repeatable random sample of an endless stream of records, in files, so the sample can
be far larger than memory. A record's priority is SipHash-2-4 of its ID, keyed by a seed, and a
category's sample of size N is its N records with the lowest priorities.

## Using it
Build it with `stet build -o tmp/sampler`. A record is a line: category, tab, ID, tab, payload.

```sh
sampler=tmp/sampler
$sampler init tmp/lab --keep 1000 --seed 7
seq 1000000 | awk '{ print ($1 % 10 ? "walk" : "fall") "\t" $1 "\t0.25 0.5" }' | $sampler add tmp/lab
$sampler export tmp/lab --size 2
$sampler export tmp/lab --size 500 --category fall --out tmp/fall.tsv --counts tmp/counts.tsv
$sampler export tmp/lab --size 1001   # refused
$sampler export tmp/lab --size 2 | cut -f 2 > tmp/bad.txt
$sampler export tmp/lab --size 2 --exclude tmp/bad.txt
$sampler stats tmp/lab

$sampler init tmp/rig --keep 1000 --seed 7
seq 1000001 2000000 | awk '{ print ($1 % 10 ? "walk" : "fall") "\t" $1 "\t1 2" }' | $sampler add tmp/rig
$sampler combine tmp/both tmp/lab tmp/rig --keep 1500
```

| Command | What it does |
|-|-|
| `init STORE --keep N [--seed N]` | Makes a store that keeps N records of each category |
| `add STORE [FILE]` | Reads records until the input ends or a signal comes. It saves whenever `--memory` (64M) of them are waiting, and after `--save-every` (10s). With `--source NAME`, adding the same input again takes only the lines that weren't saved yet |
| `export STORE --size N` | Writes N records of each category, or of each `--category`, to standard output or `--out`. The counts of all that was seen go to standard error or `--counts`. `--exclude FILE` leaves out the IDs in FILE. It can run during an `add` |
| `compact STORE` | Rewrites the store as one run with no surplus. `add` does enough of this by itself |
| `combine NEW INPUT... [--keep N] [--drop-sources]` | Makes the store that would have come of adding every line that the inputs took. See below |
| `stats STORE` | Prints the settings, and each category's count, stored records and threshold |

It exits with 1 if `add` skipped a line, 2 for a wrong command or a failed read or write, 3 for a
refused export or combine, and 4 for a damaged store. An export that can't write its counts leaves its
`--out` file as it was. [NOTES.md](NOTES.md) has the finer rules.

### Leaving IDs out
`export --exclude FILE` leaves the listed IDs out of every category, and the next-lowest records take
their places. `seen` still counts them, `sampled` is the number written, and the store doesn't change.
- Each line is an ID, matched byte for byte, once a UTF-8 byte-order mark at the start of the file and one
  carriage return at the end of the line are dropped.
- A line that still has a tab, a NUL byte, a carriage return or a UTF-8 byte-order mark exits with 2 and
  exports nothing, as does a FILE that can't be read. That catches UTF-16, and spreadsheet lists that were
  joined by `cat`, which can each have an `--exclude` instead.
- **So an ID with a NUL byte, a carriage return or a byte-order mark can be added, but not listed.**
- Empty lines, repeats and unknown IDs are ignored.
- If an output would overwrite a list, under any name, the export exits with 2 and writes nothing.
- A category that has had too few others gives all of those, provided that it has discarded nothing.
- **Leave room between `--size` and `--keep`.** If a category has discarded records, and fewer than `--size`
  of those that it keeps are unlisted, the export is refused (3).

### Combining stores
The inputs need one seed. They're only read, so an `add` can go on meanwhile. NEW is a new or empty folder.
- `--keep` defaults to the inputs' smallest. A larger one is refused if a category's N lowest records
  include one that any input has discarded.
- NEW takes over the inputs' sources. Two inputs can only share a source's name with `--drop-sources`,
  which leaves NEW with none.
- **A line that several inputs took is counted in each.** Its ID is in the sample only once, but `seen`
  and `rejected` are plain sums, since only a source's name can show that lines were shared.
- After any failure, NEW is either complete or not a store, and then the same command can be run again.
  While it runs, it can need two and a half times the room of its sample.

## Limits
- **IDs must be unique across rigs.** Records with one category and ID are taken for copies, so two rigs
  that each count from 1 can combine into a sample of one rig.
- **`stats` can't check a backup,** since it reads none of the records. One damaged block stops `compact`
  and `combine`, though other categories still export.
- UTF-16 input to `add` is mostly accepted, into a category with NUL bytes. Convert it to UTF-8 first.
- A list that's overwritten during an export can let listed IDs through.
- An output inside another store can ruin that store. One named pipe, spelled two ways for `--out` and
  `--counts`, can hang the export.
- A store named as `lab/.` can be read but not written. Name it as `lab`.

## How it works
1. A record below its category's threshold waits in memory, and is then sealed into a sorted *run*
   (src/engine.stet). A run has a small summary file, which lists its priorities (src/runs.stet).
2. From the summaries alone, the engine finds the first priority that has `keep` different ones
   below it. That's the new threshold, and each run's tail from there is dropped (src/thresholds.stet).
3. A run that's mostly dropped tails is rewritten, and eight of a size are merged (src/compaction.stet).
4. One atomic save of the manifest commits the runs, thresholds and counts together (src/store.stet).
5. A combine pools its inputs' runs, a few dozen at a time, and merges their lowest records into one
   (src/pool.stet). Its manifest has another name until all is on disk (src/drafts.stet).

On a four-core machine, 50 million records (11 GB) became a 2 GB sample in about a minute, with 66 MB of
memory, and exporting all of it took 3 s and 13 MB. Memory does grow with the longest line, and with
the number of categories: 100,000 of them took 350 MB.

With a list, an export reads its records twice, so that a refusal comes before any output. Nine million
records (2 GB) took 1.6 s with no list, 2.4 s with 1,000 IDs, and 5.4 s and 61 MB with a million.

Combining fifty stores (5.8 GB) took 1 s with their own keep, and 31 s for a 3.7 GB sample, in 15 MB of
memory. Fifty stores with 100,000 categories each took 570 MB. 18,250 tiny stores took under 2 s, and
5 s when each had a category of its own and all of their 2.7 million records were kept.

## How sure it is
**Proved, provided that a run reads back as it was written**

src/sampling.stet defines a sample, src/retention.stet says what a store has to hold, and
src/contents.stet states the proviso.
- A store counts every record that it's given, holds every one below its category's threshold, and holds
  none that it wasn't given. A threshold always has at least `keep` different records below it. This is
  true of a new store, and stays true each time that `add` or `compact` saves its work.
- An export writes exactly the lowest-priority records of all that arrived and aren't listed by
  `--exclude`, in order and once each, for just the categories that were asked for.
- An export is refused when, and only when, a requested category has had more than `keep` different
  records, and fewer than `size` of its lowest `keep` are unlisted. An unknown category or a failed read
  ends the export first, with its own error.
- Given the same records and the same listed IDs, each in any order, a smaller sample is the start of a
  larger one, and two of one size are equal.
- When `add` or `compact` tightens a threshold, it drops every record at or above it.
- The records and counts that `combine` gathers are right for one store that was given all of the inputs'
  records. Unless it refuses, its samples have no record that an input discarded.
- A combine is only refused if an input discarded a record, and fewer than the new `keep` records of that
  category have lower priorities. Which input is named, and ties, are only tested. So is combining two
  runs that the program's first version wrote under one number.

**Proved outright**
- Counting and tightening never loosen a threshold.
- With no ID listed, a size up to `keep` is never refused. A refused export writes no sample and no counts.
- An export writes nothing until its list has loaded, and no record with an ID that was loaded. No loaded ID
  has a tab, a NUL byte, a carriage return or a byte-order mark. That every line is either loaded or
  reported is only tested.
- An export writes no counts until it has synced the sample's file or finished its stream. That the sync
  comes after the last record is only tested. It fails if it can't write counts to standard error.
- A new run only joins the manifest after it has been finished and a sync has followed. A save removes the
  runs that it replaced only once the new manifest is on disk, and none that the manifest lists. Clearing
  up unfinished runs, after a failure or a crash, is only tested.
- When its input ends, can't be read or is stopped by a signal, `add` tries to save what it took.
- `add` finds a run to rewrite whenever one is more than half dropped tails, going by the sizes in the
  manifest. Repeats don't count.
- Checking and opening a combine's inputs writes no file. NEW doesn't become a store until its keep has
  been checked against what the inputs discarded, and its manifest has been saved.
- `init`, `add`, `compact` and `combine` open one folder to write in, once, and change files only through
  it. So moving that folder or a link to it can't turn them on another store. Noticing that their store was
  deleted or copied over is only tested (src/main.tests, test/takeover.py).

**Where the proofs stop.** Each proof is about one step, and they begin at a record with its priority and
end at the fields of a line. They don't say that a command finishes, or never panics. So these are
**only tested:**
- That a store's `keep` and seed are the ones that you gave, and stay so. The proofs go by the `keep` in
  its manifest.
- That runs and manifests read back, including a store from the first version, and that damage is noticed.
- The commands, which join the steps: reading options, lines and lists, working out priorities, resuming a
  source, and printing lines and counts. Samples, counts and refusals are compared with a model on
  generated histories with repeats, ties and lists, and the built program, with no list, with a Python
  reference (test/kills.py).
- Kills, power cuts and disk failures at each file operation, commands that overlap, that the right
  files are synced and removed, and that a store with the wrong manifest is left alone.
- The rest of `combine`: its mistakes, sources and `rejected`, that it saves what it gathered, changes no input,
  and leaves all of a store or none. Stores that are combined, added to and combined again are compared
  with a model, and fifty with one store that took all their lines (test/combine.py). Its work grows about
  in step with the number of inputs.
- What a failed export leaves, and that its outputs don't overwrite each other, a list or the store
  (test/outputs.py).
- That thresholds do tighten, that `compact` leaves no surplus, and that the files stay near the size of
  the sample. Replayed input can take several times as much.
- That small records which keep repeating don't get large ones written again and again (test/repeats.py).
- That `add`, `export`, `compact` and `combine` need at most 8 MB more memory for a sample that's 16
  times as large (test/memory.py, which can't see below about 14 MB).

**Checked as it runs:** the checksum of every block and manifest that's read, the order of
priorities in each run that's written and each ranking, and that a category with a threshold fills
its sample.
