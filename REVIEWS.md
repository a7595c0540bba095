# Reviews

## 2027-01-07, at b1f0cb2

### Bugs, worst first

**1. A running `add` destroys another store that takes its folder's name.**

```sh
rows() { seq $2 $3 | sed "s/.*/$1\t&\tp/"; }
sampler init lab --keep 1000; rows walk 1 100 | sampler add lab
(sleep 2; rows walk 101 101) | sampler add lab &    # a stream that's still open
sleep 1; mv lab old                                 # put the store aside, and start afresh
sampler init lab --keep 1000; rows fall 1 100 | sampler add lab
wait; sampler export lab --size 1
```

- *Right answer:* the new `lab` still has its 100 `fall` records, whether the first `add` goes on in `old`
  or stops with an error. Rule 5 in NOTES.md says that a second command never loses what was saved.
- *What it did,* three times of three: both `add`s exit with 0 and print nothing. The export then exits
  with 4, `lab/run-1.summary is damaged`. `stats lab` shows 101 `walk` and no `fall`. `old` lacks record
  101, so neither `add`'s lines can be exported.

Three other forms of it:
- During that `add`, `combine both lab rig; mv lab old; mv both lab`. The combined store exports well until
  the `add` saves. That exits with 0, and leaves the store damaged and without `rig`'s counts.
- If the first store had no run yet, the first `add` exits with 2, but the new store's run files are gone.
- If it had no run, and its stream has sent nothing: `rm -r lab`, make it again with `--keep 500 --seed 3`,
  add 100 records, and stop the first `add` with SIGTERM. The new store is then **empty, with the old keep
  and seed, and an export exits with 0**.

**2. A list that's overwritten in place while it's being read lets listed IDs through.** This is minor,
since it needs a long list and unlucky timing.

```sh
sampler init big --keep 1000; rows walk 1 2000000 | sampler add big
seq 1 2 2000000 > bad; tac bad > reversed           # the same IDs, in another order
sampler export big --size 100 --exclude bad --out sample &
sleep 0.05; dd if=reversed of=bad conv=notrunc bs=1M
wait; cut -f 2 sample | grep -cxFf bad
```

- *Right answer:* no listed ID (rule 12), since the file lists the same ones before and after. Or else exit 2
  and no sample, which is what a list that's found cut short gets.
- *What it did,* five times of five: exit 0 and no warning, with 26 to 28 listed IDs among the 100.
  `cat reversed > bad` has the same effect if the export is paused meanwhile. Unpaused, `cp` gave exit 2 ten
  times of ten, and `mv` gave no listed ID.

### For the owner to decide
Each was seen, and is as the documents allow, but could hurt a user.
1. **A list can fail to match, with exit 0 and no warning.** One in UTF-16, or whose lines end in a carriage
   return alone, leaves nothing out. Two spreadsheet lists joined by `cat` miss the second's first ID, because
   of its byte-order mark. Should an export warn of such lists, or say how many records it left out?
2. **`--exclude bad --out bad`, or `--counts bad`, replaces the list,** which may be hours of work by hand.
   `--out other/manifest` likewise ruins a store that isn't the one being exported. Should these be refused?
3. **At `--size` equal to `--keep`, listing one sampled ID gets the export refused** (the open question in
   NOTES.md). The message, `walk has discarded all but its lowest 1000`, doesn't mention the list or a size
   that would work.
4. **An input that was cut short within a payload is taken as whole,** without `--source`. The last line
   `w<tab>2<tab>0.` is added, with exit 0.
5. **`stats` exits with 0 and shows stored records when every run file is gone,** so it can't check a backup.

Also seen, and settled by the ticket for `combine`: putting back an earlier manifest makes the next writer
remove the later runs, combining a store with its copy doubles `seen`, and adding a file seven times takes
seven times the room.

### Tried, with nothing found
- 400 random histories of `add`, `compact`, `combine` and `export --exclude`, against a separate model. All
  6,866 exports and 1,535 combines agreed, in samples, counts and refusals. They had repeats, spaces, carriage
  returns, byte-order marks, bytes that aren't UTF-8, 70 KB IDs and payloads of about a block.
- A bit flipped in each byte of a small store's files, and each file cut at every length: all 888 exited with 4.
- Lists through links, slow pipes, named pipes and standard input, an export piped into `add` and into
  `--exclude`, a store inside another, a hard-linked copy, full and closed outputs, and extreme options.
- 25 kills of an `add --source` of 8 million lines with exports meanwhile, `nohup`, and an input that was
  emptied during an `add`.
- 100,000 categories, 50,000 `--category` options, 4 million listed IDs and a 500 MB line: each under 8 s.

## 2027-01-07, at e696c04, a second look

I found no wrong sample or count, and no new way to lose data. But bug 1 above **doesn't need a folder to
be moved.** With `ln -s mon current` and an open `add current`, `ln -sfn tue current` is enough. That `add`
exits with 0 and leaves the store `tue` damaged, three times of three. README.md's warning doesn't
mention links.

### Bugs, worst first
`rows` is as above.

**1. A combine of thousands of small stores takes minutes.** Fifty rigs with a store a day make 18,250 in a year.

```sh
sampler init one --keep 10; rows w 1 100 | sampler add one
mkdir in; for i in $(seq 18250); do cp -r one in/$i; done
sampler combine all in/*
```

- *Right answer:* seconds. Combining them 250 at a time, and then those 73 stores, took 10 s in all and gave
  the same export. The ticket calls fifty inputs ordinary, but sets no limit.
- *What it did:* it took **11 min 49 s,** while other trials ran. 1,000 inputs took 2 s, 2,000 took 7 s,
  and 4,000 took 40 s.

**2. Small records that keep repeating get a store's large ones rewritten again and again.** It needs more
repeats than the store has other records, as when sensors send status lines under their own IDs.

```sh
sampler init clips --keep 1000
python3 -c 'for i in range(1000): print("clip", i, "x" * 4000000, sep="\t")' | sampler add clips
awk 'BEGIN { for (i = 0; i < 10000000; i++) print "status" i % 3 "\t" i % 3000 "\tok" }' > beats
sampler add clips beats
```

- *Right answer:* seconds, since no `clip` record changes. Adding `beats` to an empty store took 4 s.
  SPEC.md has runs rewritten when they're mostly surplus, and these have almost none.
- *What it did:* it took **104 s and wrote 60 GB,** for 156 MB of input and a 4 GB store.

**3. One named pipe under two spellings hangs an export.** This is minor.

```sh
sampler init wide --keep 1; seq 100000 | sed 's/.*/c&\t&\tp/' | sampler add wide
mkfifo p; cat p > got &
sampler export wide --size 1 --out p --counts ./p
```

- *Right answer:* exit 2, as for `--out p --counts p`. NOTES.md says that they can't lead to one file.
- *What it did:* it wrote the sample and no counts, and waited until it was stopped. With one category of
  1,000 records, it did so 2 times of 40.

**4. A store that's named as `lab/.` can be read but not written.** This is minor too, and nothing is lost.
- *Right answer:* the same as for `lab`. `stats lab/.` and `export lab/.` work, and so does `add .`.
- *What it did:* `add lab/.`, `compact lab/.` and `init empty/. --keep 1` exit with 2, and print
  `(an invalid path, such as one with a name that's empty, …)` in place of the folder's name.

### For the owner to decide
Each was seen, and is as the documents allow, but could hurt a user.
1. **Rigs that each number their records from 1 give a sample of one rig.** I gave two stores the IDs 1 to
   10,000, with the payloads `rig-a` and `rig-b`. Combined, `seen` was 20,000, and all 1,000 sampled records
   were `rig-b`'s, with no warning. Should copies of an ID whose data differ be reported?
2. **One damaged block can't be got rid of.** With one bad byte in category `a`, `compact` and `combine` exit
   with 4, so the sound category `b` can't be moved to a new store with its counts. Of ten `add`s to `b`, seven
   exited with 0. Three exited with 4 but had saved their lines, so sending those again would count them twice.
3. **With `--source`, a finished file's last line is never taken if it has no line feed.** Every `add` exits
   with 1, and says that the line is left for the next.
4. **A UTF-16 input is mostly accepted.** Only its first line and its last byte are rejected (exit 1). The rest
   go into a category that looks like `walk` but has NUL bytes, and no command can remove a category.
5. **A rewrite forgets the modes of run files.** After `chmod 600 lab/*`, `compact` leaves the manifest at 600,
   but the records at 644.

### Tried, with nothing found
- 6,210 runs of `init`, `add --source`, `compact`, `combine` and `export --out` in the built program, with an
  error, an interruption, SIGKILL or SIGTERM injected by strace at each file call. Exit 0 always meant the
  right result, nothing was left half saved, and repeating the command always put it right.
- Input from sockets, terminals, named and non-blocking pipes, a file that grows and one that's partly read, with
  timed saves, and signals within a line. In 2,207 short streams, lines arrived about as often as saves fell due.
- 1,250 combines of a store during its `add`, of which 39 were compared with a store of the same lines, and
  500 races of four combines and an `init` for one folder.
- 60 combines of up to 90 stores that the first version's build wrote. The 53 that weren't refused agreed with
  one store that took all their lines.
- Categories such as `-1`, `a,b` and `--help`, or with control characters. Paths with `..`, `/./` or bytes that
  aren't UTF-8, limits on open files and file size, and slow readers of the counts.
- 16 million records in 100,000 categories: 43 s and 380 MB.
