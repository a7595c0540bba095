#!/usr/bin/env python3
"""Kills the built program, $PROGRAM, again and again as it adds one stream, and exports meanwhile.

Every export has to be exactly the sample of the lines that its counts say were seen. The reference
here shares no code with the program.
"""
import random
import signal
import subprocess

from harness import PROGRAM, run

SEED, KEEP, LINES, KILLS = 2027, 300, 40_000, 12
MASK = (1 << 64) - 1


def siphash24(key0, key1, message):
    v = [key0 ^ 0x736F6D6570736575, key1 ^ 0x646F72616E646F6D,
         key0 ^ 0x6C7967656E657261, key1 ^ 0x7465646279746573]

    def rotate(word, bits):
        return (word << bits | word >> (64 - bits)) & MASK

    def mix(rounds):
        for _ in range(rounds):
            for a, b, bits, turn in (0, 1, 13, 32), (2, 3, 16, 0), (0, 3, 21, 0), (2, 1, 17, 32):
                v[a] = (v[a] + v[b]) & MASK
                v[b] = rotate(v[b], bits) ^ v[a]
                v[a] = rotate(v[a], turn)

    padded = message + bytes(7 - len(message) % 8) + bytes([len(message) % 256])
    for at in range(0, len(padded), 8):
        word = int.from_bytes(padded[at:at + 8], "little")
        v[3] ^= word
        mix(2)
        v[0] ^= word
    v[2] ^= 0xFF
    mix(4)
    return v[0] ^ v[1] ^ v[2] ^ v[3]


assert siphash24(0x0706050403020100, 0x0F0E0D0C0B0A0908, b"") == 0x726FDB47DD0E0E31

rng = random.Random(1)
stream = [
    (rng.choices([b"walk", b"sit", b"fall"], [80, 19.5, 0.5])[0],
     b"%d" % rng.randrange(15_000),
     rng.randbytes(rng.randrange(60)).replace(b"\n", b""))
    for _ in range(LINES)
]
priority = {id: siphash24(SEED, 0, id) for id in {id for _, id, _ in stream}}


def expected_export(arrivals):
    sample, counts = b"", b"category\tseen\tsampled\n"
    for category in sorted({category for category, _, _ in arrivals}):
        own = [(id, payload) for label, id, payload in arrivals if label == category]
        payloads = dict(sorted(own))  # An ID's greatest payload comes last, and so is kept.
        lowest = sorted(payloads, key=lambda id: (priority[id], id))[:KEEP]
        sample += b"".join(b"%s\t%s\t%s\n" % (category, id, payloads[id]) for id in lowest)
        counts += b"%s\t%d\t%d\n" % (category, len(own), len(lowest))
    return sample, counts


def check_export():
    """Returns how many lines the store has seen."""
    export = run("export", "store", "--size", KEEP)
    seen = sum(int(row.split(b"\t")[1]) for row in export.stderr.splitlines()[1:])
    assert (export.stdout, export.stderr) == expected_export(stream[:seen]), f"wrong at {seen}"
    return seen


def start_add(line_count):
    """Sends the first lines of the stream, and leaves the input open."""
    adding = subprocess.Popen(
        [PROGRAM, "add", "store", "--source", "lab", "--memory", "8K", "--save-every", "20ms"],
        stdin=subprocess.PIPE)
    adding.stdin.write(b"".join(b"%s\t%s\t%s\n" % record for record in stream[:line_count]))
    adding.stdin.flush()
    return adding


run("init", "store", "--keep", KEEP, "--seed", SEED)
seen = 0
for turn in range(1, KILLS + 1):
    adding = start_add(LINES * turn // KILLS)
    try:
        seen_while_adding = check_export()
    finally:
        stop = signal.SIGTERM if turn % 4 == 0 else signal.SIGKILL
        adding.send_signal(stop)
    assert adding.wait() == -stop
    seen_before, seen = seen, check_export()
    assert seen_before <= seen_while_adding <= seen

adding = start_add(LINES)
adding.stdin.close()
assert adding.wait() == 0
assert check_export() == LINES
