# Notes

## Open questions about the spec
None.

## Rules that must always hold
1. A category's sample is exactly its lowest-priority records, whatever order they came in and
   however they were merged.
2. A smaller sample is contained in every larger one.
3. A request that would need a discarded record is refused, and any other is answered.
4. Every line that the store took is counted, once.
5. A crash, a full disk or a second command never loses what was saved, or leaves half a save.
6. A damaged file is reported, and never passed off as a sample.
7. Memory doesn't grow with the sample, and the files don't grow with the stream.
8. An export never replaces its `--out` file until its counts have been written.
9. A combined store gives exactly the samples, counts and refusals of one store that saw everything,
   whatever the order or grouping of its inputs.
10. A combine is refused when it would need a discarded record, and only then, whether or not its
    inputs were compacted. The one exception is for two IDs with one priority, below.
11. A combine never changes an input, and never leaves part of a store that passes for a whole one.
12. No ID that `--exclude` lists is ever in the export. Rules 1 and 2 hold of the records that are left.
13. The same records and the same list always give the same export, whatever the order of the list.
14. A command that writes changes only the store that it began with, and never one that takes its name.
    Exit 0 means that its work was saved there.
15. An export never replaces one of its lists, or goes ahead on one that has a bad line.

## Other rules
- An ID that arrives twice in one category is one record, and appears once in a sample. If the copies'
  data differ, the copy whose data sorts last, byte by byte, is the one that counts.
- The counts are of arrivals, so they include repeats.
- A record is discarded as soon as its category has `--keep` lower records, even if its bytes are
  still on disk. So a refusal doesn't depend on merge history.
- Repeats only cause a rewrite once they take categories far past `--keep`, and seem to be most of the
  store's bytes. Otherwise they go when eight runs of a size are merged, so adding one file seven times can
  take seven times its room until `compact`.
- There's no limit on categories. All their counts are in memory, and in every save.
- An earlier manifest whose runs are all still there is an earlier store, as in a copy made during an
  `add`, so the next writer removes the later runs.
- An export syncs its sample, writes its counts, and replaces `--out` last. Each file is whole, but a
  kill, a power cut or a failed rename can leave new counts beside the old sample, until the next export.
  A sample that goes to a pipe comes before its counts.
- A store's `--keep` and `--seed` never change. `init` with the same ones succeeds and changes nothing.
- A category with no more than `--keep` records is exported whole for any size that's large enough.
- If one of the requested categories is refused, or has never been seen, nothing is exported.
- Listed records count towards `--keep`. Only a category's lowest `--keep` can take their places, even if
  higher ones are still on disk.
- If a category has discarded records, and a list leaves fewer than `--size` of those that it keeps, the
  export is refused (3). So at a `--size` equal to `--keep`, one listed record is enough. A store forgets
  the IDs that it discards, so it refuses even if they're all listed too.
- If `--exclude` is given more than once, the IDs of all its files are left out.
- The list is read first, and held in memory. So it can be a pipe, and a mistake in it is reported ahead of a
  refusal or a damaged store.
- An output that's redirected to a list, by `>` or `>>`, is a mistake too, though `>` has emptied the list
  by then. `--out` or `--counts` may name another hard link to a list, since only that name is replaced.
- Only a list's first bad line is reported. Empty lines count towards its number. The message names one
  thing in it: a tab, or else a NUL byte, a carriage return or a byte-order mark, in that order.
- A sample has its categories in the byte order of their names, each from its lowest priority up. IDs
  break ties. The same ID in two categories is two records.
- A category is UTF-8, and neither it nor an ID is empty. A payload is any bytes but a line feed, and
  is kept exactly, with any tabs or carriage return. A byte-order mark before a category is dropped.
- A line that isn't a record, even a blank one, is reported and skipped, and `stats` counts it as rejected.
- A last line with no line feed is a record, except after a signal or with `--source`, where the
  rest of it may be still to come.
- A file is read up to the size that it had when `add` began. Use `--source` for one that's still
  being written, since its last line may be cut short.
- A `--source` has to be sent again from its start. If its earlier lines differ, nothing is added.
  Without `--source`, lines that are sent again after a crash are counted again.
- SIGINT, SIGTERM and SIGHUP save the whole lines that were read. A kill loses those since the last save.
- A save that failed or was killed may show in an export, and then be undone by a power cut.
- Only one command writes to a store at a time. A second fails at once.
- A writer carries on in its store if the folder is moved, or a link to it is pointed elsewhere. If the store
  is deleted or another is copied over it, the writer stops with 2 when it next saves, and loses its unsaved
  lines. It notices a copy by its manifest, so one that's under way during a save can still be spoiled.
- A run's file may be a link to another in the store's folder. A writer stops with 2 if that goes by way of
  a second link or `..`.
- Damage is found when its block is read. An export to standard output may have printed a correct
  start by then, so check the exit code. `--out` is written whole or not at all, and not in the store.
- An export that's stopped by a signal leaves a hidden `.NAME.….saving~` beside its output, which can
  be as large as the sample. The next export to that name removes it.
- `--out` and `--counts` can't have one name or lead to one file, and neither may replace the file that
  the other output was redirected to. Either can be a pipe, a device or `>(command)`.
- A folder that has a run's file but no manifest is a damaged store, even to `init`, and no command
  changes it. One that has neither isn't a store, and nor is an unfinished combine.
- `add` and `compact` change nothing if a run that the manifest lists is missing or another store's.
  `init` and `stats` read only the manifest, so they don't notice.
- A run's file that comes from another store counts as damage. The exception is between two runs that
  the first version wrote, with one seed and number. `compact` replaces such runs.
- The first version's build says that a store is damaged once a later one has added a run.
- `stored` in `stats` can be above `--keep`, since it includes repeats and records not yet ranked.
- A threshold keeps a discarded record's priority, but not its ID. If a combine's last record has that
  priority, the two are taken for one ID, and the combine is refused.
- An unfinished combine has `manifest.combining` in place of a manifest. Other commands find no store.
  Any `combine` into that folder starts it afresh, unless other files have been put in it.
- A combine that's refused or fails removes what it wrote, and NEW itself if it made that folder. One
  that fails or is killed at its very end may leave NEW complete, and repeating it then exits with 2.
- A damaged store as NEW is a mistake (2), and is left alone. As an input it's damage (4), but a combine
  reads only the blocks that it needs, so it doesn't vouch for the rest of an input.
- A combine takes each input when its turn comes, and not all at one moment. NEW lists the sources that
  it took over in the order of their names.
