# Where a Leaper Can Go

`leaper` is a command for people who invent board game pieces. You tell it how a piece jumps, and it
tells you which squares the piece can ever reach, and how few jumps it needs on your board.

Build it with `stet release -o out/leaper`. Then try it on the camel, which leaps three squares one
way and one square the other:

    $ out/leaper route camel --from a1 --to h8
    5 jumps: a1 b4 c1 d4 e7 h8

    $ out/leaper route camel --from a1 --to a2
    a2 can never be reached from a1, on any board.
    For every jump, x - y is a multiple of 2, but for the offset 0,1 it is -1.

The other examples assume that you've put out/ on your PATH. There are six commands, and
`leaper help COMMAND` lists the options of each.

| Command | What it tells you |
|-|-|
| `describe` | What the piece reaches on an endless board, and which extra jump would free it |
| `reach` | Whether it can ever reach one square, or why it can't |
| `colors` | Which squares of the endless board it can travel between |
| `route` | A shortest route between two squares of your board |
| `map` | The fewest jumps from one square to all the others |
| `regions` | How your board falls apart for this piece, and which leaps would join it up |

Before you try a very large board, read [Limits, time and memory](#limits-time-and-memory).

## Writing a piece
A piece is one or more jumps, and it can also make each of them in reverse. x runs to the right and
y runs up.

| Write | For |
|-|-|
| `3,-1` | that one vector and its reverse, with no mirror images |
| `1:2` | that leap in all eight directions |
| `knight` | a known leaper: wazir, ferz, dabbaba, knight, alfil, camel, zebra or giraffe |

You can mix these, as in `knight 0:3 5,1`. A jump that's given twice, or with its reverse, counts
once.

## The endless board
A piece sorts the squares of an endless board into *classes*. It can travel between any two squares
of a class, but never from one class to another. A bishop's classes are the two colors.

### describe
`describe` counts the classes, and suggests a shortest extra jump that would join them. It also
reduces the jumps to a *basis*, which is at most two jumps that reach the same squares. The basis is
in Hermite normal form: at most one jump goes along a row, and at most one goes up.

    $ leaper describe camel
    Jumps:      1,3 1,-3 3,1 3,-1 (and in reverse)
    Basis:      2,0 1,1
    Reaches:    the squares where x - y is a multiple of 2
    Classes:    2
    Extra jump: 1,0 would join all the classes

The extra jump is a single vector whenever one would do. Otherwise, as for the dabbaba, it's the
leap `0:1`, and `describe` says why no one vector is enough.

### reach
`reach` asks about one square, which you give by its offset from the piece.

    $ leaper reach alfil --to 2,0
    2,0 can never be reached.
    For every jump, x - y is a multiple of 4, but for the offset 2,0 it is 2.

### colors
`colors` draws the classes. On a terminal it paints them too, unless you pass `--color off`.

    $ leaper colors 2,1 -1,2 --size 6x3
    2  B C D E A B
    1  D E A B C D
    0  A B C D E A
       0 1 2 3 4 5

    The piece can travel between squares that have the same letter, and no others.
    Classes: 5 (5 shown)

## A finite board
Squares are named as in chess, from a1 at the bottom left, and column aa follows z. The board is 8x8
unless you give `--size WxH`, or [draw your own](#drawing-a-board).

### route
`route` finds a shortest route. If there's none, it says whether the squares are in different
classes, or the board's edges are in the way.

    $ leaper route knight --from a1 --to b2
    4 jumps: a1 b3 d2 c4 b2

### map
`map` shows the fewest jumps to every square. An `x` is a square that's *cut off*: the piece could
reach it from your start on the endless board, but the edges or holes prevent that here.

    $ leaper map zebra --size 5x5 --from c1
    5  x 3 8 3 x
    4  1 6 x 6 1
    3  4 x x x 4
    2  7 2 x 2 7
    1  x 5 0 5 x
       a b c d e

    Reached from c1: 16 squares, in at most 8 jumps
    In other classes (.): 0 squares
    Cut off by the edges (x): 9 squares: a1 e1 c2 b3 c3 d3 c4 a5 e5

### regions
A *region* is all the squares that the piece can travel between on this board. `regions` gives each
one a letter. It needs no start, and takes `--color` as `colors` does.

    $ leaper regions zebra --size 5x5
    5  A B B B A
    4  B B A B B
    3  B A C A B
    2  B B A B B
    1  A B B B A
       a b c d e

    Regions: 3
    Classes on this board: 1
    A: 8 squares, longest trip 4 jumps, a1 to e5
    B: 16 squares, longest trip 8 jumps, b1 to d5; cut off from A by the edges
    C: 1 square, stuck on c3; cut off from A by the edges
    Extra leap: 5 would join all the regions: 0:1 1:1 0:2 1:2 2:2

It counts the classes of the endless board that have a square here. A region's *longest trip* is the
longest of the shortest routes between its squares. Of trips that tie, you get the one with the
first start, and then the first end.

The last line has every leap `M:N` that would leave one region if it alone were added to the piece.
They're listed by M² + N², least first, and then by M.

### Drawing a board
`--board FILE` reads a drawing with `.` for a square and `#` for a hole, and `--board -` reads it
from standard input. A piece may leap over a hole, but can't land there.

    $ printf '...\n##.\n...\n' | leaper route wazir --board - --from a1 --to a3
    6 jumps: a1 b1 c1 c2 c3 b3 a3

Write `#` wherever there's no square, so that all the rows have the same length. You may space the
marks out, as in `. . .`, but a space never makes a gap, and the spacing has to be even:
- Every row needs the same indent.
- The same spaces and tabs, or none, have to stand between all neighboring marks.
- No blank line may stand between two rows.

Any other drawing is refused, at the first line at fault. Blank lines around the drawing, and spaces
and tabs at the end of a line, are ignored.

### Cylinders
For cylinder chess, `route` and `map` take `--wrap`, which joins the board's left and right edges. A
drawing is joined at its full width, holes included. A jump goes round as many times as it takes,
and the top and bottom are still edges.

    $ leaper route wazir --wrap --from b1 --to g1
    3 jumps: b1 a1 h1 g1

The join can merge classes: a ferz changes color if the width is odd. So with `--wrap`, the classes
are those of an endless cylinder of your board's width, which has no top, bottom or holes. `route`
names that width when it finds no way, since another might suit the piece.

    $ leaper route ferz --wrap --from a1 --to b1
    b1 can never be reached from a1, on any cylinder of width 8.
    For every jump, x - y is a multiple of 2, but for the offset 1,0 it is 1.

## Exit codes
| Code | Meaning |
|-|-|
| 0 | The answer was printed. |
| 1 | `reach` or `route` found no way, and said why. |
| 2 | The input was bad. |
| 3 | The output was lost. |
| 102 | Memory ran out. |

## Limits, time and memory
| Command | The most squares that it takes, holes included |
|-|-|
| `colors` and `map` | 25,000,000 |
| `regions` | 10,000 |
| `route` | 2^48, if there's enough memory for the search |

**Set a memory limit before you try a huge board.** A route that's too much for the machine isn't
refused beforehand, and nor is a drawing's file, however long it is. Under a limit such as
`ulimit -v`, `leaper` says that it ran out of memory, and exits with 102. With no limit, it can fill
the machine's memory and be killed by the system, with no message (a shell shows 137).

### What a picture costs
`map` and `colors` keep the whole picture in memory. A knight's map of 5000x5000 takes about 500 MB
and 4 seconds. A very thin picture, or one with millions of classes, can take 4 GB.

### What regions cost
`regions` searches from every square. A knight takes about 0.1 seconds on 36x36, and about 5 seconds
on 100x100. The time grows with the piece's jumps: all eight known leapers together take about 20
seconds on 100x100, and a piece with a hundred leaps would take minutes.

### What a route costs
`route` searches from both ends until they meet, and keeps only the parts of the board that it lands
on. So a route costs no more for lying far from a1, and the answer comes quickly if either end is
shut in with a few squares. A knight's route across 5000x5000 takes 1 to 2 seconds and about 20 MB,
with or without `--wrap`.

A short route can still be costly. The search tries every jump from each square that's up to about
halfway from either end, and a piece with many leaps, or leaps of very different lengths, soon has
millions of those. The first of these routes has 10 jumps, and takes under 0.1 seconds and 15 MB.
The second has 16, and takes about 10 seconds and 560 MB. The third has only 3, but its piece has
10,000 leaps, and it takes about 10 seconds and 1.8 GB.

    leaper route knight 10:21 100:201 1000:2001 --size 100000x100000 --from eccn50000 --to efjz54448
    leaper route knight 10:21 100:201 1000:2001 --size 100000x100000 --from eccn50000 --to eccn70000
    leaper route $(seq -f 0:%g 2 2 19998) ferz --size 20000x20000 --from a1 --to acof20000

It's also costly to learn that there's no route, if the edges or holes part two large regions. All
of the smaller one has to be searched, and about as much of the other.

## What's proved
Stet's prover has checked these for every piece and board. They're about the answers that the
program works out. Putting those into words and pictures is mostly only tested, as the next section
says.

**Your input is read as you wrote it.**
- The piece has just the jumps that its words stand for, each listed once. It's refused only if one
  of the words stands for no jump.
- Sizes, offsets and squares are read as written, and a square is written by its own name.
- A drawing is accepted exactly when it follows the rules above, and then the board has just the
  squares that you drew. If a line is blamed, it's the first one at fault. Joining the edges adds
  and removes no square.

**The answers about the endless board are exact.**
- A square is called unreachable exactly when it is. The reason is true of every jump, and false of
  that square. The conditions under "Reaches" hold at just the squares in reach.
- The basis reaches the same squares as the jumps do. Pieces that reach the same squares get the
  same basis.
- Two squares are put in the same class exactly when the piece can travel between them. Each class
  in a picture gets letters of its own.
- The number of classes is right, even when it's infinite, and so is the number in a picture.
- A piece that can't reach every square gets an extra jump with which it can. If that's a vector, no
  shorter one would do. It's a leap only if no one vector would do, and the reason for that is true.

**Routes and maps give the fewest jumps, with or without `--wrap`.**
- A route uses only the piece's jumps, and lands only on the board. It crosses no edge but the join.
- No route is shorter than the one that you get, and you're told there's none only if there's none.
  Swapping the ends changes neither the length nor whether there's a route.
- Each distance on a map is the fewest jumps. The map's totals and its list of cut-off squares agree
  with what was found for each square.
- A square is called cut off exactly when your board has no route to it, and the endless board has
  one. With `--wrap`, the endless cylinder of your board's width takes the endless board's place.
- When `route` finds no way, its first line is true as it's worded. If it says "on any board" or
  "The endless board", then `reach` agrees. If it names a cylinder, it's true at that width.

**The regions are exact.**
- Two squares get the same letter exactly when the piece has a route between them on your board, and
  only holes get `#`. The regions come in the order of their first squares.
- The counts of regions, of their squares and of the board's classes are right. The region named in
  "cut off from A" is the first one in the same class.
- A longest trip takes just as many jumps as it says, and no two squares of its region are farther
  apart. Ties are settled as above. It has no jumps exactly when its region has one square.
- On a board with several regions, a leap is listed exactly when adding it leaves one region. Each
  is listed once, in the order given above.

**The work comes to an end, if there's enough memory and stack.**
- Working out an answer always finishes, and no overflow or bad index can crash it. Nothing is
  proved about how long that takes.
- `colors`, `map` and `regions` never start on more squares than their limits allow.

## What's only tested
- **The command line.** Tests check that each command is handed the piece, board, squares and
  options that you gave. They also check the exit codes and the error messages, including the reason
  that a drawing is refused, and that no size hides a mistyped jump or square.
- **The known leapers.** The proofs take each name's leap from the program's own table. Tests
  compare that table with the literature.
- **The step from an answer to what's shown.** For `reach` and `route`, the proofs go as far as the
  choice of yes or no, and of the reason or the route to print. For the other four commands, only
  tests check that your piece and board get to the proved code, and that all of its answer is shown.
  That includes when `regions` writes "stuck on", "cut off" or "none is needed".
- **The words and pictures.** One line's wording is proved: the first that `route` prints when it
  finds no way. All other wording is only tested, so no proof says that `reach` words its yes as a
  yes. The same goes for where each value and mark is put, for the paints, and for the order of the
  jumps, the classes' letters and the cut-off squares. The tests read back what's printed for
  generated pieces and boards, and compare it with slow models that share none of the program's
  logic.
- **Speed.** Tests check that a short route doesn't search the rest of the board, wherever it lies,
  even for a piece with many leaps or across the widest cylinder's join. Nor does a route with an
  end that's shut in. They also check that `regions` takes under a second for a knight on 36x36.
- **The largest inputs.** Tests draw pictures of just 25,000,000 squares, and run `regions` on
  100x100 and 10000x1.

The other times on this page, the figures for memory, and running out of it have only been tried by
hand.

## Working on the code
Run `stet prove --thorough` to check the proofs, and `stet test --thorough --scripts` for the tests.
NOTES.md has the rules that a change has to keep. Each module in src/ begins by saying what it's
for, and longer proofs are in src/proofs/.

| Subject | Modules |
|-|-|
| The command line, and what's printed | main, report, picture |
| Pieces and boards | piece, board, spacing |
| The endless board | reach, lattice, rules, classes, joining, exact, coprime |
| Routes on a finite board | routes, distances, search, marks, board_classes |
| Maps and regions | survey, regions, leaps |

A module's tests are beside it. Each command's own cases are in src/commands/, and the scripts in
test/ run the built program on real files and the largest inputs.
