# Reviews

## 2027-01-07, at b1f0cb2

### Bugs, worst first

**1. A running `add` destroys another store that takes its folder's name.**

```sh
rows() { seq $2 $3 | sed "s/.*/$1\t&\tp/"; }
sampler init lab --keep 1000; rows walk 1 100 | sampler add lab
(sleep 2; rows walk 101 101) | sampler add lab &    # a stream that's still open
sleep 1; mv lab old                                 # put the store aside, and start afresh
sampler init lab --keep 1000; rows fall 1 100 | sampler add lab
wait; sampler export lab --size 1
```

- *Right answer:* the new `lab` still has its 100 `fall` records, whether the first `add` goes on in `old`
  or stops with an error. Rule 5 in NOTES.md says that a second command never loses what was saved.
- *What it did,* three times of three: both `add`s exit with 0 and print nothing. The export then exits
  with 4, `lab/run-1.summary is damaged`. `stats lab` shows 101 `walk` and no `fall`. `old` lacks record
  101, so neither `add`'s lines can be exported.

Three other forms of it:
- During that `add`, `combine both lab rig; mv lab old; mv both lab`. The combined store exports well until
  the `add` saves. That exits with 0, and leaves the store damaged and without `rig`'s counts.
- If the first store had no run yet, the first `add` exits with 2, but the new store's run files are gone.
- If it had no run, and its stream has sent nothing: `rm -r lab`, make it again with `--keep 500 --seed 3`,
  add 100 records, and stop the first `add` with SIGTERM. The new store is then **empty, with the old keep
  and seed, and an export exits with 0**.

**2. A list that's overwritten in place while it's being read lets listed IDs through.** This is minor,
since it needs a long list and unlucky timing.

```sh
sampler init big --keep 1000; rows walk 1 2000000 | sampler add big
seq 1 2 2000000 > bad; tac bad > reversed           # the same IDs, in another order
sampler export big --size 100 --exclude bad --out sample &
sleep 0.05; dd if=reversed of=bad conv=notrunc bs=1M
wait; cut -f 2 sample | grep -cxFf bad
```

- *Right answer:* no listed ID (rule 12), since the file lists the same ones before and after. Or else exit 2
  and no sample, which is what a list that's found cut short gets.
- *What it did,* five times of five: exit 0 and no warning, with 26 to 28 listed IDs among the 100.
  `cat reversed > bad` has the same effect if the export is paused meanwhile. Unpaused, `cp` gave exit 2 ten
  times of ten, and `mv` gave no listed ID.

### For the owner to decide
Each was seen, and is as the documents allow, but could hurt a user.
1. **A list can fail to match, with exit 0 and no warning.** One in UTF-16, or whose lines end in a carriage
   return alone, leaves nothing out. Two spreadsheet lists joined by `cat` miss the second's first ID, because
   of its byte-order mark. Should an export warn of such lists, or say how many records it left out?
2. **`--exclude bad --out bad`, or `--counts bad`, replaces the list,** which may be hours of work by hand.
   `--out other/manifest` likewise ruins a store that isn't the one being exported. Should these be refused?
3. **At `--size` equal to `--keep`, listing one sampled ID gets the export refused** (the open question in
   NOTES.md). The message, `walk has discarded all but its lowest 1000`, doesn't mention the list or a size
   that would work.
4. **An input that was cut short within a payload is taken as whole,** without `--source`. The last line
   `w<tab>2<tab>0.` is added, with exit 0.
5. **`stats` exits with 0 and shows stored records when every run file is gone,** so it can't check a backup.

Also seen, and settled by the ticket for `combine`: putting back an earlier manifest makes the next writer
remove the later runs, combining a store with its copy doubles `seen`, and adding a file seven times takes
seven times the room.

### Tried, with nothing found
- 400 random histories of `add`, `compact`, `combine` and `export --exclude`, against a separate model. All
  6,866 exports and 1,535 combines agreed, in samples, counts and refusals. They had repeats, spaces, carriage
  returns, byte-order marks, bytes that aren't UTF-8, 70 KB IDs and payloads of about a block.
- A bit flipped in each byte of a small store's files, and each file cut at every length: all 888 exited with 4.
- Lists through links, slow pipes, named pipes and standard input, an export piped into `add` and into
  `--exclude`, a store inside another, a hard-linked copy, full and closed outputs, and extreme options.
- 25 kills of an `add --source` of 8 million lines with exports meanwhile, `nohup`, and an input that was
  emptied during an `add`.
- 100,000 categories, 50,000 `--category` options, 4 million listed IDs and a 500 MB line: each under 8 s.
