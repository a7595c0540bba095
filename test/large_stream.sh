#!/bin/sh
# Runs three million records through the built program, $PROGRAM, into a sample that's many times
# --memory, and checks that its exports are repeatable, nested and fair. It runs in an empty folder.
set -eu

count=3000000
keep=100000

# Prints the records from $1 to $2 in steps of $3. The category "rare" never fills.
stream() {
  awk -v first="$1" -v last="$2" -v step="$3" 'BEGIN {
    for (i = first; i != last + step; i += step)
      printf "%s\t%d\t0.25 0.50 0.75 %d\n", (i % 1000 ? "class" i % 3 : "rare"), i, i
  }'
}

"$PROGRAM" init forward --keep $keep --seed 7
"$PROGRAM" init backward --keep $keep --seed 7
stream 1 $count 1 | "$PROGRAM" add forward --memory 4M
stream $count 1 -1 | "$PROGRAM" add backward
"$PROGRAM" compact backward

# Neither the order nor the merges change the sample or the counts.
"$PROGRAM" export forward --size $keep --out forward.tsv --counts forward.counts
"$PROGRAM" export backward --size $keep --out backward.tsv --counts backward.counts
cmp forward.tsv backward.tsv
cmp forward.counts backward.counts
{
  printf 'category\tseen\tsampled\n'
  printf 'class%d\t999000\t100000\n' 0 1 2
  printf 'rare\t3000\t3000\n'
} | diff - forward.counts

# A smaller sample is the start of each category in the larger one.
"$PROGRAM" export forward --size 5000 --counts /dev/null > small.tsv
awk '++taken[$1] <= 5000' forward.tsv | cmp - small.tsv

# The next-lowest records take the places of a long list, in any order, from a file or a pipe.
awk 'NR % 3 == 0 { print $2 }' forward.tsv > listed
awk 'NR % 3 && ++taken[$1] <= 60000' forward.tsv > others.tsv
"$PROGRAM" export forward --size 60000 --exclude listed --counts /dev/null > from-file.tsv
sort -r listed |
  "$PROGRAM" export backward --size 60000 --exclude /dev/stdin --counts /dev/null > from-pipe.tsv
cmp others.tsv from-file.tsv
cmp others.tsv from-pipe.tsv

# One reader can take the sample from a named pipe, and then the counts from another.
mkfifo sample.pipe counts.pipe
timeout 60 "$PROGRAM" export forward --size $keep --out sample.pipe --counts counts.pipe &
timeout 60 cat sample.pipe counts.pipe > piped
wait $!
cat forward.tsv forward.counts | cmp - piped

# The sample is fair: each tenth of the stream has a tenth of it, within 3% (five deviations).
awk -v count=$count '{ tenths[int(($2 - 1) * 10 / count)]++ } END {
  for (i = 0; i < 10; i++) if (tenths[i] < NR * 0.097 || tenths[i] > NR * 0.103) exit 1
}' forward.tsv

# The files are near the size of the sample, which is a tenth of the stream.
test "$(cat forward/* | wc -c)" -le $(($(wc -c < forward.tsv) * 5 / 2))

code=0
"$PROGRAM" export forward --size $((keep + 1)) > refused.tsv 2> /dev/null || code=$?
test $code = 3
test ! -s refused.tsv
