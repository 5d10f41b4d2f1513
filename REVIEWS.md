# Reviews

## 2027-01-09, at 0edc08e
No wrong answer was found. There are three bugs, all in what `route` costs on a very large board.
Times are from `stet build`, with memory limited to 10 GB.

**Tried**
- 4,000 random pieces, with coordinates up to 2^63 - 1, through all six commands, against a separate
  checker. The boards were up to 29x7 (8x7 for `regions`), with and without holes and `--wrap`.
  Every answer agreed.
- Odd arguments: negative jumps, repeated options, bad squares and sizes, and values for `--wrap`.
- Drawings through links, pipes and a slow writer; with odd names, line ends and encodings; cut
  short; and a map piped back in. A slow reader, closed input and output, and paint on a terminal.
- The largest pictures, square and thin, `regions` on 10,000 squares, and a piece of 50,000 leaps.
  These cost about what README.md says.

### Bugs, worst first
**1. A route of 9 jumps runs out of memory on 100,000 by 100,000.**

    leaper route wazir 0:10 0:100 0:1000 0:10000 --size 100000x100000 --from eccn50000 --to eccn62222

- Right answer: 9 jumps up the column (10,000 once, and 1,000, 100, 10 and 1 twice each). README.md
  says that "a short route is quick even on 100,000 by 100,000". Its exceptions are a long search
  and squares that are millions from a1, but this is column 90,000, and with `--wrap` the same
  route is found in 1.2 s and 180 MB.
- What it did: used all 10 GB in 10 s, and exited with 102. Without `0:10000`, the 8 jumps to
  eccn52222 take 4.2 GB, though the same 8 jumps in column a take 52 MB.

**2. With `--wrap`, a route of 10 jumps takes three minutes.**

    leaper route knight 10:21 100:201 1000:2001 --wrap --size 100000x100000 --from eccn50000 --to efjz54448

- Right answer: 10 jumps, in seconds. README.md says that with `--wrap` "a short route is quick at
  any width". A separate Python script finds that length in 1.4 s.
- What it did: gave 10 jumps after 182 s and 6.7 GB. Without `--wrap`, it exits with 102.

**3. A piece that has no move from its start gets no answer on a large board.**

    leaper route 1,-1 1,-2 --size 100000x100000 --from a1 --to b2

- Right answer: "b2 is cut off from a1 by the edges", at once, since every jump from a1 leaves the
  board. With `--from b2 --to a1`, the program does answer in under 0.01 s.
- What it did: ran for 112 s, used all 10 GB, and exited with 102. On 20000x20000 it answers after
  54 s and 5 GB. README.md warns of long searches, but not that swapping the ends can avoid one.

### For the owner to decide
- **With `--wrap`, "on any board" and "The endless board" can mislead** (NOTES.md's open question).
  `route ferz --wrap --from a1 --to b1` says "b1 can never be reached from a1, on any board", but
  with `--size 7x8` it gives 6 jumps. With `--size 7x1` it says "The endless board has a route",
  while `reach ferz --to 1,0` says "can never be reached". An inventor could give up on a piece that
  another width would suit. Should those sentences name the cylinder and its width?
- **Nothing bounds the memory of a route or of a drawing's file,** as README.md says. Bugs 1 and 3,
  and `--board /dev/zero`, each took all the memory that they were allowed, and then printed a trace
  of source lines. Without a limit, they could fill the machine. Should `leaper` give up sooner?
- **`regions` is slow for a piece with many leaps,** as README.md says. A rook, written as `0:1` to
  `0:99`, takes 124 s on 100x100, and prints nothing until the end. A queen on 36x36 takes 1.4 s.
