# Notes

## Open questions about the spec
None.

## Rules that must always hold
1. A category's sample is exactly its lowest-priority records, apart from those whose IDs `--exclude`
   lists, which are never in it. The order of the records, the order of the list and the history of
   merges make no difference.
2. With the same list, a smaller sample is contained in every larger one.
3. An export or a combine is refused when it would need a discarded record, and only then, whether or not
   the stores were compacted. "Refusals" below has the two cases in which a store can't tell.
4. Every line that the store took is counted, once.
5. A combined store gives exactly the samples, counts and refusals of one store that saw everything,
   whatever the order or grouping of its inputs.
6. A crash, a full disk or a second command never loses what was saved, and never leaves half a save, or
   part of a store that passes for a whole one.
7. A command that writes changes only the store that it began with, and never a combine's input or a store
   that takes its name. Exit 0 means that its work was saved there.
8. A damaged file is reported, and never passed off as a sample.
9. An export never replaces its `--out` file until its counts have been written. It never replaces one of
   its lists, or goes ahead on one that has a bad line.
10. Memory doesn't grow with the sample, and the files don't grow with the stream.

## Other rules

### Records and samples
- A category is UTF-8, and neither it nor an ID is empty. A payload is any bytes but a line feed, and
  is kept exactly, with any tabs or carriage return. A byte-order mark before a category is dropped.
- An ID that arrives twice in one category is counted twice, but is one record, and appears once in a
  sample. If the copies' payloads differ, the one that sorts last, byte by byte, is kept. The same ID in
  two categories is two records.
- A sample has its categories in the byte order of their names, each from its lowest priority up. IDs
  break ties.
- There's no limit on categories. All their counts are in memory, and in every save.

### Adding
- A line that isn't a record, even a blank one, is reported and skipped, and `stats` counts it as rejected.
- A last line with no line feed is a record, except after a signal or with `--source`, where the rest of
  it may be still to come. A file is read up to the size that it had when `add` began, so use `--source`
  for one that's still being written.
- A `--source` has to be sent again from its start. If its earlier lines differ, nothing is added.
  Without `--source`, lines that are sent again after a crash are counted again.
- SIGINT, SIGTERM and SIGHUP save the whole lines that were read. A kill loses those since the last save.
- Repeats only cause a rewrite once they take categories far past `--keep`, and seem to be most of the
  store's bytes. Otherwise they go when eight runs of a size are merged, so adding one file seven times can
  take seven times its room until `compact`.
- `stored` in `stats` can be above `--keep`, since it includes repeats and records not yet ranked.

### Refusals
- A record is discarded as soon as its category has `--keep` lower records, listed or not, even if its
  bytes are still on disk. So it never takes a listed record's place.
- A category with no more than `--keep` records is exported whole for any size that's large enough.
- If one of the requested categories is refused, or has never been seen, nothing is exported.
- A store forgets the IDs that it discards, so it refuses in two cases where it can't tell. An export that
  runs out of unlisted records is refused even if all the discarded ones are listed too. And if a combine's
  last record has the priority of an input's threshold, it's taken for the record that was discarded there.

### An export's lists
- If `--exclude` is given more than once, the IDs of all its files are left out.
- A list is read first, and held in memory. So it can be a pipe, and a mistake in it is reported ahead of a
  refusal or a damaged store.
- Only a list's first bad line is reported. Empty lines count towards its number. The message names one
  thing in it: a tab, or else a NUL byte, a carriage return or a byte-order mark, in that order.

### An export's outputs
- `--out` and `--counts` can each be a file, a pipe, a device or `>(command)`.
- They can't be in the store, have one name or lead to one file, and neither may replace the file that the
  other output was redirected to. Redirecting an output to a list, by `>` or `>>`, is a mistake too, though
  `>` has emptied the list by then. They may name another hard link to a list, since only that name is
  replaced. The limits in README.md have the clashes that aren't noticed.
- An export syncs its sample, writes its counts, and replaces `--out` last. Each file is written whole or
  not at all, but a kill, a power cut or a failed rename can leave new counts beside the old sample, until
  the next export. A sample that goes to a pipe comes before its counts.
- An export that's stopped by a signal leaves a hidden `.NAME.….saving~` beside its output, which can
  be as large as the sample. The next export to that name removes it.

### Combining
- A combine takes each input when its turn comes, and not all at one moment. NEW has the sources that
  it took over in the order of their names.
- An unfinished combine has `manifest.combining` in place of a manifest. Other commands find no store.
  Any `combine` into that folder starts it afresh, unless other files have been put in it.
- A combine that's refused or fails removes what it wrote, and NEW itself if it made that folder. One
  that fails or is killed at its very end may leave NEW complete, and repeating it then exits with 2.

### Writing to a store
- A store's `--keep` and `--seed` never change. `init` with the same ones succeeds and changes nothing.
- Only one command writes to a store at a time. A second fails at once.
- A save that failed or was killed may show in an export, and then be undone by a power cut.
- A writer carries on in its store if the folder is moved, or a link to it is pointed elsewhere. If the store
  is deleted or another is copied over it, the writer stops with 2 when it next saves, and loses its unsaved
  lines. It notices a copy by its manifest, so one that's under way during a save can still be spoiled.
- An earlier manifest whose runs are all still there is an earlier store, as in a copy made during an
  `add`, so the next writer removes the later runs.
- A run's file may be a link to another in the store's folder. A writer stops with 2 if that goes by way of
  a second link or `..`.

### Damage
- Damage is found when its block is read. An export to standard output may have printed a correct start by
  then, so check the exit code. A combine reads only the blocks that it needs, so it doesn't vouch for the
  rest of an input.
- A folder that has a run's file but no manifest is a damaged store, even to `init`, and no command
  changes it. One that has neither isn't a store.
- A damaged store as a combine's input is damage (4). As NEW it's a mistake (2), and is left alone.
- A run that's missing, or comes from another store, counts as damage, and `add` and `compact` then change
  nothing. Like `stats`, `init` reads only the manifest, so it doesn't notice.
- Two runs that the program's first version wrote, with one seed and number, can't be told apart.
  `compact` replaces such runs. That version's build says that a store is damaged once a later one has
  added a run.
