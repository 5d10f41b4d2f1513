# Reviews

## 2027-01-09, at 0edc08e
No wrong answer was found. There are three bugs, all in what `route` costs on a very large board.
Times are from `stet build`, with memory limited to 10 GB.

**Tried**
- 4,000 random pieces, with coordinates up to 2^63 - 1, through all six commands, against a separate
  checker. The boards were up to 29x7 (8x7 for `regions`), with and without holes and `--wrap`.
  Every answer agreed.
- Odd arguments: negative jumps, repeated options, bad squares and sizes, and values for `--wrap`.
- Drawings through links, pipes and a slow writer; with odd names, line ends and encodings; cut
  short; and a map piped back in. A slow reader, closed input and output, and paint on a terminal.
- The largest pictures, square and thin, `regions` on 10,000 squares, and a piece of 50,000 leaps.
  These cost about what README.md says.

### Bugs, worst first
**1. A route of 9 jumps runs out of memory on 100,000 by 100,000.**

    leaper route wazir 0:10 0:100 0:1000 0:10000 --size 100000x100000 --from eccn50000 --to eccn62222

- Right answer: 9 jumps up the column (10,000 once, and 1,000, 100, 10 and 1 twice each). README.md
  says that "a short route is quick even on 100,000 by 100,000". Its exceptions are a long search
  and squares that are millions from a1, but this is column 90,000, and with `--wrap` the same
  route is found in 1.2 s and 180 MB.
- What it did: used all 10 GB in 10 s, and exited with 102. Without `0:10000`, the 8 jumps to
  eccn52222 take 4.2 GB, though the same 8 jumps in column a take 52 MB.

**2. With `--wrap`, a route of 10 jumps takes three minutes.**

    leaper route knight 10:21 100:201 1000:2001 --wrap --size 100000x100000 --from eccn50000 --to efjz54448

- Right answer: 10 jumps, in seconds. README.md says that with `--wrap` "a short route is quick at
  any width". A separate Python script finds that length in 1.4 s.
- What it did: gave 10 jumps after 182 s and 6.7 GB. Without `--wrap`, it exits with 102.

**3. A piece that has no move from its start gets no answer on a large board.**

    leaper route 1,-1 1,-2 --size 100000x100000 --from a1 --to b2

- Right answer: "b2 is cut off from a1 by the edges", at once, since every jump from a1 leaves the
  board. With `--from b2 --to a1`, the program does answer in under 0.01 s.
- What it did: ran for 112 s, used all 10 GB, and exited with 102. On 20000x20000 it answers after
  54 s and 5 GB. README.md warns of long searches, but not that swapping the ends can avoid one.

### For the owner to decide
- **With `--wrap`, "on any board" and "The endless board" can mislead** (NOTES.md's open question).
  `route ferz --wrap --from a1 --to b1` says "b1 can never be reached from a1, on any board", but
  with `--size 7x8` it gives 6 jumps. With `--size 7x1` it says "The endless board has a route",
  while `reach ferz --to 1,0` says "can never be reached". An inventor could give up on a piece that
  another width would suit. Should those sentences name the cylinder and its width?
- **Nothing bounds the memory of a route or of a drawing's file,** as README.md says. Bugs 1 and 3,
  and `--board /dev/zero`, each took all the memory that they were allowed, and then printed a trace
  of source lines. Without a limit, they could fill the machine. Should `leaper` give up sooner?
- **`regions` is slow for a piece with many leaps,** as README.md says. A rook, written as `0:1` to
  `0:99`, takes 124 s on 100x100, and prints nothing until the end. A queen on 36x36 takes 1.4 s.

## 2027-01-09, again, at 201e9db
No wrong answer was found. There's one more bug in what `route` costs, this time on a smaller board.
The code hasn't changed since the review above, so its bugs and questions stand, and weren't rerun.
Times are from `stet release`, with memory limited to 10 GB.

**Tried**
- 600 random pieces on larger drawings (up to 32x32, 760x1 and 2x130, and up to nine tenths holes).
  The letters, longest trips and extra leaps of `regions`, and the distances with `--wrap`, agreed
  with a separate checker. Turning a cylinder turned its map.
- The same pieces through all six commands, against a build from before `--wrap` (ff4dd26). Every
  answer was the same, byte for byte. Each printed basis and extra jump worked when typed back in.
- 400 pieces built so that the shortest extra jumps all fail, and the largest Fibonacci jumps.
- The release build's leave to read `--board`: given twice, through `..` after a link, as
  `/dev/fd/N`, and with names such as `./-` and `x=y`.
- Pipes that don't block, a socket, a drawing typed at a terminal, a limit on the output's size,
  and signals in the middle of the work.
- `regions` on 10,000 squares with up to 10,000 regions (under 4 s), pictures of 25,000,000 classes
  (under 10 s), and rooks and nightriders written out as leaps.

### Bug
**4. For a piece with many leaps, a route of 2 or 3 jumps takes minutes, or runs out of memory.**
Here are a nightrider on a cylinder, and a rook:

    leaper route $(for n in $(seq 499); do echo $n:$((2*n)); done) --wrap --size 1000x1000 --from sf500 --to sg500
    leaper route $(seq -f 0:%g 19999) --size 20000x20000 --from a1 --to b2

- Right answer: 3 jumps and 2 jumps, in seconds. README.md says that `route` "stops searching when
  it arrives, so a short route is quick", and with `--wrap` "at any width". It warns of many leaps
  only for `regions`. A separate Python script finds the nightrider's 3 in 0.2 s, and `map --wrap`
  gives the distance to all 1,000,000 squares in 18 s.
- What it did: gave the nightrider's 3 jumps after 131 s (11 s without `--wrap`). On a flat
  3000x3000, with leaps up to 1499:2998, ber1500 to bes1500 had no answer after 280 s. The rook
  exited with 102 after 15 s, and did so with the ends swapped too.
- This is akin to bug 2, but try it separately after a fix. The nightrider's board is a 25th of what
  `map` allows, and takes only 60 MB. Unlike bug 1, the rook's squares are in columns a and b.
