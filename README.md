# sampler
Keeps a fair, repeatable random sample of an endless stream of records, in files, so the sample can
be far larger than memory. A record's priority is SipHash-2-4 of its ID, keyed by a seed, and a
category's sample of size N is its N records with the lowest priorities.

## Using it
Build it with `stet build -o tmp/sampler`. A record is a line: category, tab, ID, tab, payload.

```sh
sampler=tmp/sampler
$sampler init tmp/lab --keep 1000 --seed 7
seq 1000000 | awk '{ print ($1 % 10 ? "walk" : "fall") "\t" $1 "\t0.25 0.5" }' | $sampler add tmp/lab
$sampler export tmp/lab --size 2
$sampler export tmp/lab --size 500 --category fall --out tmp/fall.tsv --counts tmp/counts.tsv
$sampler export tmp/lab --size 1001   # refused
$sampler stats tmp/lab
```

| Command | What it does |
|-|-|
| `init STORE --keep N [--seed N]` | Makes a store that keeps N records of each category |
| `add STORE [FILE]` | Reads records until the input ends or a signal comes. It saves whenever `--memory` (64M) of them are waiting, and after `--save-every` (10s). With `--source NAME`, adding the same input again takes only the lines that weren't saved yet |
| `export STORE --size N` | Writes N records of each category, or of each `--category`, to standard output or `--out`. The counts of all that was seen go to standard error or `--counts`. It can run during an `add` |
| `compact STORE` | Rewrites the store as one run with no surplus. `add` does enough of this by itself |
| `stats STORE` | Prints the settings, and each category's count, stored records and threshold |

It exits with 1 if `add` skipped a line, 2 for a wrong command or a failed read or write, 3 for a
refused export, and 4 for a damaged store. [NOTES.md](NOTES.md) has the finer rules.

## How it works
1. A record below its category's threshold waits in memory, and is then sealed into a sorted *run*
   (src/engine.stet). A run has a small summary file, which lists its priorities (src/runs.stet).
2. From the summaries alone, the engine finds the first priority that has `keep` different ones
   below it. That's the new threshold, and each run's tail from there is dropped (src/thresholds.stet).
3. A run that's mostly dropped tails is rewritten, and eight of a size are merged (src/compaction.stet).
4. One atomic save of the manifest commits the runs, thresholds and counts together (src/store.stet).

On a four-core machine, 50 million records (11 GB) became a 2 GB sample in about a minute, with 66 MB of
memory, and exporting all of it took 3 s and 13 MB. Memory does grow with the longest line, and with
the number of categories: 100,000 of them took 350 MB.

## How sure it is
**Proved**
- Every record given to the engine adds one to its category's count, and joins the batch unless
  it's at or above the threshold.
- Sorting a batch loses no record and invents none, and leaves the one copy of each that counts.
- Counting and tightening never loosen a threshold. A new one is only found at a priority that has
  `keep` different ones below it among those ranked. Reading those from the summaries, and cutting
  the tails, are only tested.
- A size up to `keep` is never refused as needing discarded records, and a larger one is never
  granted for a category that has a threshold. A refused export writes no sample and no counts.
- A new run is only listed after its writer has finished and the folder has been synced, and a
  commit removes nothing until it has saved the manifest.
- The compactor only says that it's finished when no run is more than half surplus.

**Only tested**
- That a sample, from end to end, is exactly the lowest priorities, with the smaller inside the
  larger, and that counts and refusals are exact. These are compared with a model on generated
  histories with repeats and ties, and the built program with a Python reference (test/kills.py).
- Kills, power cuts and disk failures at each file operation, resuming a source, commands that
  overlap, damaged files, and the size of the store. Memory was measured by hand.

**Checked as it runs:** the checksum of every block and manifest that's read, the order of
priorities in each run and each ranking, and that a category with a threshold fills its sample.
