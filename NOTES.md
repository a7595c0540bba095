# Notes

## Open questions about the spec
- **What is an ID that arrives twice in one category?** The spec doesn't say. Here it's one record,
  and appears once in a sample. If the copies' data differ, the copy whose data sorts last, byte by
  byte, is the one that counts. "First" or "latest" would depend on the arrival order.
- **Do the counts include repeats?** Here they do: they count arrivals. A repeat of a record that has
  been discarded can't be told from a new record without remembering every ID.
- **When is a record discarded?** Here, as soon as its category has `--keep` records with lower
  priorities, even if its bytes are still on disk. So a refusal doesn't depend on merge history.

## Rules that must always hold
1. A category's sample is exactly its lowest-priority records, whatever order they came in and
   however they were merged.
2. A smaller sample is contained in every larger one.
3. A request that would need a discarded record is refused, and any other is answered.
4. Every line that the store took is counted, once.
5. A crash, a full disk or a second command never loses what was saved, or leaves half a save.
6. A damaged file is reported, and never passed off as a sample.
7. Memory doesn't grow with the sample, and the files don't grow with the stream.
