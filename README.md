# sampler
sampler keeps a fair, repeatable random sample of an endless stream of records, such as a lab's sensor
examples. It keeps the sample in files, so that can be far larger than memory, and it counts all that it
has seen.

## An example
A record is one line: a category, a tab, an ID, a tab and a payload. Run from the project's folder, these
commands build the program, give a new store a million records, and export two of each category.

```sh
stet build -o tmp/sampler
tmp/sampler init tmp/lab --keep 1000 --seed 7
seq 1000000 | awk '{ print ($1 % 10 ? "walk" : "fall") "\t" $1 "\t0.25 0.5" }' | tmp/sampler add tmp/lab
tmp/sampler export tmp/lab --size 2
```

The export prints the sample to standard output, and then the counts to standard error.

```text
fall	977360	0.25 0.5
fall	797640	0.25 0.5
walk	662961	0.25 0.5
walk	214264	0.25 0.5
category	seen	sampled
fall	100000	2
walk	900000	2
```

Each record has a random priority, which is SipHash-2-4 of its ID, keyed by the seed. A category's sample
of size N is its N records with the lowest priorities. So the order of arrival makes no difference, and a
smaller sample is always part of a larger one. This store has discarded all but 1,000 records of each
category, so it would refuse `--size 1001`.

## Commands
| Command | What it does |
|-|-|
| `init STORE --keep N [--seed N]` | It makes a store that keeps N records of each category. |
| `add STORE [FILE]` | It reads records from FILE or standard input, until that ends or a signal comes. |
| `export STORE --size N` | It writes N records of each category, and the counts of all that was seen. |
| `combine NEW INPUT...` | It makes the store that would have come of adding every line that the inputs took. |
| `compact STORE` | It frees the room of discarded and repeated records. `add` does enough of this by itself. |
| `stats STORE` | It prints the settings, and each category's count, stored records and threshold. |

`add` saves whenever `--memory` (64M) of records are waiting, and after `--save-every` (10s). If you name
its input with `--source NAME`, adding that input again takes only the lines that weren't saved yet.

`export` can be limited to one `--category` or several. `--out FILE` and `--counts FILE` say where the sample
and the counts go. An export can run during an `add`.

The exit code is 1 if `add` skipped a line, 2 for a wrong command or a failed read or write, 3 for a refused
export or combine, and 4 for a damaged store. [NOTES.md](NOTES.md) has the finer rules.

### Leaving IDs out
`export --exclude FILE` leaves the listed IDs out of every category, and the next-lowest records take
their places. `seen` still counts them, `sampled` is the number written, and the store doesn't change.
- Each line is an ID, matched byte for byte, once a UTF-8 byte-order mark at the start of the file and one
  carriage return at the end of the line are dropped.
- A line that still has a tab, a NUL byte, a carriage return or a UTF-8 byte-order mark exits with 2 and
  exports nothing, as does a FILE that can't be read. That catches UTF-16, and spreadsheet lists that were
  joined by `cat`, which can each have an `--exclude` instead.
- **So an ID with a NUL byte, a carriage return or a byte-order mark can be added, but not listed.**
- Empty lines, repeats and unknown IDs are ignored.
- If an output would overwrite a list, under any name, the export exits with 2 and writes nothing.
- A category that has too few unlisted records gives all of those, provided that it has discarded nothing.
- **Leave room between `--size` and `--keep`.** If a category has discarded records, and fewer than `--size`
  of those that it keeps are unlisted, the export is refused (3).

### Combining stores
The inputs need one seed. They're only read, so an `add` can go on meanwhile. NEW is a new or empty folder.
- `--keep` defaults to the inputs' smallest. A larger one is refused if a category's N lowest records
  include one that any input has discarded.
- NEW takes over the inputs' sources. Two inputs can only share a source's name with `--drop-sources`,
  which leaves NEW with none.
- **A line that several inputs took is counted in each.** Its ID is in the sample only once, but `seen`
  and `rejected` are plain sums, since only a source's name can show that lines were shared.
- After any failure, NEW is either complete or not a store, and then the same command can be run again.
  While it runs, it can need two and a half times the room of its sample.

## Limits
- **IDs must be unique across rigs.** Records with one category and ID are taken for copies, so two rigs
  that each count from 1 can combine into a sample of one rig.
- **`stats` can't check a backup,** since it reads none of the records. One damaged block stops `compact`
  and `combine`, though other categories still export.
- UTF-16 input to `add` is mostly accepted, into a category with NUL bytes. Convert it to UTF-8 first.
- A list that's overwritten during an export can let listed IDs through.
- An output inside another store can ruin that store. One named pipe, spelled two ways for `--out` and
  `--counts`, can hang the export.
- A store named as `lab/.` can be read but not written. Name it as `lab`.

## How it works
1. A record whose priority is below its category's *threshold* waits in memory, and is then sealed into a
   sorted *run* (src/engine.stet). A run has a small summary file of its priorities (src/runs.stet).
2. From the summaries alone, the engine finds the first priority that has `keep` different ones
   below it. That's the new threshold, and each run's tail from there is dropped (src/thresholds.stet).
3. A run that's mostly dropped tails is rewritten, and eight of a size are merged (src/compaction.stet).
4. One atomic save of the *manifest* commits the runs, thresholds and counts together (src/store.stet).
5. A combine pools its inputs' runs, a few dozen at a time, and merges their lowest records into one
   (src/pool.stet). Its manifest has another name until all is on disk (src/drafts.stet).

On a four-core machine, 50 million records (11 GB) became a 2 GB sample in about a minute, with 66 MB of
memory, and exporting all of it took 3 s and 13 MB. Memory does grow with the longest line, and with
the number of categories: 100,000 of them took 350 MB.

With a list, an export reads its records twice, so that a refusal comes before any output. Nine million
records (2 GB) took 1.6 s with no list, 2.4 s with 1,000 IDs, and 5.4 s and 61 MB with a million.

Combining fifty stores (5.8 GB) took 1 s with their own keep, and 31 s for a 3.7 GB sample, in 15 MB of
memory. Fifty stores with 100,000 categories each took 570 MB. 18,250 tiny stores took under 2 s, and
5 s when each had a category of its own and all of their 2.7 million records were kept.

## What is proved
Each proof is about one step of a command. They begin at a record with its priority, end at the fields of
an exported line, and go by the `keep` in the store's manifest. They don't say that a command finishes, or
that it never panics.

**These are proved, provided that a run reads back as it was written.** src/sampling.stet defines a sample,
src/retention.stet says what a store has to hold, and src/contents.stet states that condition.
- A store counts every record that it's given, holds every one below its category's threshold, and holds
  none that it wasn't given. A threshold always has at least `keep` different records below it. This is
  true of a new store, and stays true each time that `add` or `compact` saves its work.
- When `add` or `compact` tightens a threshold, it drops every record at or above it.
- An export writes exactly the lowest-priority records of all that arrived and aren't listed by
  `--exclude`, in order and once each, for just the categories that were asked for.
- Given the same records and the same listed IDs, each in any order, a smaller sample is the start of a
  larger one, and two of one size are equal.
- Unless an unknown category or a failed read ends it first, an export is refused just when a requested
  category has had more than `keep` different records, and fewer than `size` of its lowest `keep` are unlisted.
- The records and counts that `combine` gathers are right for one store that was given all of the inputs'
  records. Unless it refuses, its samples have no record that an input discarded. It refuses only if an input
  discarded a record, and fewer than the new `keep` records of that category have lower priorities.

**These are proved whatever the files hold.**
- Counting and tightening never loosen a threshold.
- With no ID listed, a size up to `keep` is never refused. A refused export writes no sample and no counts.
- An export writes nothing until its list has loaded, and no record with an ID that was loaded. No loaded ID
  has a tab, a NUL byte, a carriage return or a byte-order mark.
- An export writes no counts until it has synced the sample's file or finished its stream. It fails if it
  can't write the counts to standard error.
- A new run joins the manifest only after it has been finished and a sync has followed. A save removes the
  runs that it replaced only once the new manifest is on disk, and none that the manifest names.
- When its input ends, can't be read or is stopped by a signal, `add` tries to save what it took.
- `add` finds a run to rewrite whenever the manifest shows one that's more than half dropped tails.
- Checking and opening a combine's inputs writes no file. NEW doesn't become a store until its keep has
  been checked against what the inputs discarded, and its manifest has been saved.
- `init`, `add`, `compact` and `combine` open one folder to write in, once, and change files only through
  it. So moving that folder or a link to it can't turn them on another store.

## What is only tested
Samples, counts and refusals are compared with simple models, on generated histories with repeats, ties,
lists and combines. The built program is also compared with a reference in Python. Only tests show that:
- Runs and manifests read back, even from the program's first version, and damage is noticed.
- The commands join the proved steps rightly. They read their options and lines, load or report every line
  of a list, work out priorities, resume a source, and print lines and counts. A store's `keep` and seed are
  the ones that you gave, and stay so.
- A store survives a kill, a power cut or a disk failure at any file operation, and commands that overlap.
  The right files are synced and removed, including unfinished runs.
- A writer notices that its store was deleted or copied over, and leaves alone one with the wrong manifest.
- An export syncs its sample after the last record, and leaves each file whole if it fails. Its outputs don't
  overwrite each other, a list or the store.
- A combine saves what it gathered, with the sources and `rejected`, changes no input, and leaves all of a
  store or none. It reports mistakes, names the right input in a refusal, and copes with tied priorities and
  with two runs that the first version wrote under one number.
- Thresholds do tighten, `compact` leaves no surplus, and the files stay near the size of the sample, though
  replayed input can take several times as much.
- A combine's work grows about in step with its inputs, and small records that keep repeating don't get
  large ones written again and again.
- `add`, `export`, `compact` and `combine` need at most 8 MB more memory for a sample that's 16 times as
  large. That test can't see below about 14 MB.

As it runs, the program also checks the checksum of every block and manifest that it reads, the order of
priorities in each run that it writes and in each ranking, and that a category with a threshold fills its
sample.

## Checking a change
Run `stet prove --thorough`, and then `stet test --thorough --scripts`. A module's tests are beside it in
src/. Those in src/end_to_end/ run whole commands on a simulated machine, with a file for each subject, and
the scripts in test/ run the built program.
