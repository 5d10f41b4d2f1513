# Where a Leaper Can Go

`leaper` analyzes an invented board game piece from its jump vectors. It finds the squares that the
piece can ever reach on the endless board. On a finite one, it finds the fewest jumps, and the
regions that the piece splits it into.

Build it with `stet release -o out/leaper`, and put out/ on your PATH.

## Describing a piece
A piece is one or more jumps. Each can also be made in reverse. x runs to the right and y runs up.

| Write | For |
|-|-|
| `3,-1` | that vector (and its reverse) |
| `1:2` | that leap in all eight directions |
| `knight` | a known leaper: wazir, ferz, dabbaba, knight, alfil, camel, zebra or giraffe |

## The endless board
`describe` reduces the jumps to a basis, counts the classes of squares that can't reach each other,
and suggests a shortest extra jump that would join them. The basis is in Hermite normal form: at
most one jump along a row, and at most one that goes up.

    $ leaper describe camel
    Jumps:      1,3 1,-3 3,1 3,-1 (and in reverse)
    Basis:      2,0 1,1
    Reaches:    the squares where x - y is a multiple of 2
    Classes:    2
    Extra jump: 1,0 would join all the classes

The extra jump is a single vector whenever one would do. Otherwise, as for the dabbaba, it's the
leap `0:1`, and `describe` says why no one vector is enough.

`reach` asks about one square, by its offset from the piece.

    $ leaper reach alfil --to 2,0
    2,0 can never be reached.
    For every jump, x - y is a multiple of 4, but for the offset 2,0 it is 2.

`colors` draws the classes. On a terminal it paints them too, unless you pass `--color off`.

    $ leaper colors 2,1 -1,2 --size 6x3
    2  B C D E A B
    1  D E A B C D
    0  A B C D E A
       0 1 2 3 4 5

    The piece can travel between squares that have the same letter, and no others.
    Classes: 5 (5 shown)

## A finite board
Squares are named as in chess, from a1 at the bottom left, and column aa follows z. The board is 8x8
unless you give `--size WxH` or `--board FILE`. The file is a drawing with `.` for a square and `#`
for a hole, and `-` reads it from standard input. A piece may leap over a hole, but can't land
there.

Write `#` wherever there's no square: even spacing, as in `. . .`, never makes a gap. A drawing
whose spacing is uneven is refused, at the first line at fault. So every row needs the same indent,
the same spaces and tabs (or none) have to stand between all neighboring marks, and no blank line
may stand between two rows. Blank lines around the drawing, and spaces and tabs at the end of a
line, are ignored.

`route` finds a shortest route.

    $ leaper route knight --from a1 --to b2
    4 jumps: a1 b3 d2 c4 b2

    $ printf '...\n##.\n...\n' | leaper route wazir --board - --from a1 --to a3
    6 jumps: a1 b1 c1 c2 c3 b3 a3

`map` shows the fewest jumps to every square. An `x` is a square that the piece could reach on the
endless board, but that the edges or holes cut off.

    $ leaper map zebra --size 5x5 --from c1
    5  x 3 8 3 x
    4  1 6 x 6 1
    3  4 x x x 4
    2  7 2 x 2 7
    1  x 5 0 5 x
       a b c d e

    Reached from c1: 16 squares, in at most 8 jumps
    In other classes (.): 0 squares
    Cut off by the edges (x): 9 squares: a1 e1 c2 b3 c3 d3 c4 a5 e5

For cylinder chess, `route` and `map` take `--wrap`, which joins the board's left and right edges. A
drawing is joined at its full width, holes included. A jump goes round as many times as it takes,
and the top and bottom are still edges.

    $ leaper route wazir --wrap --from b1 --to g1
    3 jumps: b1 a1 h1 g1

The join can merge classes: a ferz changes color if the width is odd. So with `--wrap`, the classes
are those of an endless cylinder of your board's width, which has no top, bottom or holes. `route`
names that width when it finds no way, since another might suit the piece.

    $ leaper route ferz --wrap --from a1 --to b1
    b1 can never be reached from a1, on any cylinder of width 8.
    For every jump, x - y is a multiple of 2, but for the offset 1,0 it is 1.

`regions` has no start. It letters each region, which is all the squares that the piece can travel
between on this board, and takes `--color` as `colors` does.

    $ leaper regions zebra --size 5x5
    5  A B B B A
    4  B B A B B
    3  B A C A B
    2  B B A B B
    1  A B B B A
       a b c d e

    Regions: 3
    Classes on this board: 1
    A: 8 squares, longest trip 4 jumps, a1 to e5
    B: 16 squares, longest trip 8 jumps, b1 to d5; cut off from A by the edges
    C: 1 square, stuck on c3; cut off from A by the edges
    Extra leap: 5 would join all the regions: 0:1 1:1 0:2 1:2 2:2

The classes are those of the endless board that have a square here. A region's longest trip is the
longest of the shortest routes between its squares. The last line has every leap that would leave
one region if it alone were added to the piece.

The exit code is 1 if `reach` or `route` finds no way, 2 for bad input, and 3 if output was lost.

`map` and `colors` refuse a picture of more than 25,000,000 squares, holes included. They keep it
all in memory: a knight's map of 5000x5000 takes about 500 MB and 4 seconds, and a very thin
picture, or one with millions of classes, can take 4 GB.

`route` searches from both ends until they meet, and keeps only the parts of the board that it lands
on. So a route costs no more for lying far from a1, and the answer comes quickly if either end is
shut in with a few squares. A knight's route across 5000x5000 takes 1 to 2 seconds and about 20 MB,
with or without `--wrap`.

A short route can still be costly. The search tries every jump from each square that's up to about
halfway from either end, and a piece with many leaps, or leaps of very different lengths, soon has
millions of those. The first of these routes has 10 jumps, and takes under 0.1 seconds and 15 MB.
The second has 16, and takes about 10 seconds and 560 MB. The third has only 3, but its piece has
10,000 leaps, and it takes about 10 seconds and 1.8 GB.

    leaper route knight 10:21 100:201 1000:2001 --size 100000x100000 --from eccn50000 --to efjz54448
    leaper route knight 10:21 100:201 1000:2001 --size 100000x100000 --from eccn50000 --to eccn70000
    leaper route $(seq -f 0:%g 2 2 19998) ferz --size 20000x20000 --from a1 --to acof20000

It's also costly to learn that there's no route, if the edges or holes part two large regions. All
of the smaller one has to be searched, and about as much of the other.

`regions` refuses a board of more than 10,000 squares, holes included, since it searches from every
square. A knight takes about 0.1 seconds on 36x36, and about 5 seconds on 100x100. The time grows
with the piece's jumps: all eight known leapers together take about 20 seconds on 100x100, and a
piece with a hundred leaps would take minutes.

A route that's too much for the machine isn't refused beforehand, and nor is a drawing's file,
however long it is. Under a limit such as `ulimit -v`, `leaper` says that it ran out of memory, and
exits with 102. With no limit, it can fill the machine's memory and be killed by the system, with no
message (a shell shows 137). So set a limit before you try a huge board.

## What's proved, and what's only tested
These are proved, for any piece and board.

**Reading what you give it**
- The piece's jumps are just those that its words stand for, each listed once. Words are refused
  only if one of them stands for no jump. The proof takes each name's leap from the program's table.
- A drawing is accepted exactly when it has rows of one length, made of `.` and `#` and evenly
  spaced. Then the board has just the squares that were drawn. Otherwise, unless it's empty, the
  line that's blamed is the first one at fault. The reason that's given for it is only tested.
- A size, an offset and a square are read as written, and a square is written by its own name.

**The endless board**
- A square is called unreachable exactly when it is. The divisibility reason is true of every jump,
  and false of that square. The conditions behind "Reaches" hold at just the squares in reach.
- The basis reaches just the squares that the jumps do, and pieces that reach the same squares get
  the same basis.
- Two squares are in the same class exactly when the piece can get from one to the other. Each class
  in a picture gets letters of its own.
- The number of classes is exact, and so is the number that a picture shows. It's infinite just when
  it's said to be.
- A piece gets an extra jump unless it reaches every square already, and with that jump it does. If
  it's a vector, no shorter one would do. It's a leap only if no one vector would do, and then the
  reason is true of every jump.

**A finite board**
- A route uses only the piece's jumps, lands only on the board, and is as short as any other. None
  is given only if there's none, and the edges are blamed only if the endless board has one.
  Swapping the start and the end never changes the number of jumps, or whether there's a route.
- Each distance on a map is the fewest jumps, and a square counts as cut off exactly when the
  endless board has a route to it and this board doesn't. The totals, and the list of squares that
  are cut off, agree with those.
- Those rules for routes and maps also hold with `--wrap`, where a jump may cross the join. Joining
  the edges adds and removes no square. On a flat board, no jump crosses an edge.
- With `--wrap`, the endless cylinder of your board's width takes the endless board's place in those
  rules. If `route` says "on any board" or "The endless board", then `reach` agrees about that
  offset. If it names a cylinder, what it says is true at that width.

**Regions**
- Two squares get the same letter exactly when the piece has a route between them on that board, and
  just the holes get `#`. Each region is found once, with just its own squares, so the counts of
  regions and of their squares are exact. They come in the order of their first squares.
- A longest trip's shortest route takes just the jumps that it's said to, and no two squares of its
  region are farther apart. Of trips that tie, it has the first start, and then the first end. It
  has no jumps just when its region has one square.
- The region named in "cut off from A" is the first one in the same class. The count of the board's
  classes is exact.
- On a board with several regions, a leap is listed exactly when adding it leaves one region. Each
  is listed once, shortest first. Of leaps `M:N` that tie, the one with the smaller M is first.

**Finishing**
- `map` and `colors` never start on a picture of more than 25,000,000 squares, nor `regions` on a
  board of more than 10,000.
- Working out an answer comes to an end, including the search for an extra jump, and no overflow or
  bad index can crash it. That doesn't say how long it takes, or that there's enough memory or
  stack.

The proofs stop at the values that are put into words and pictures. These are only tested:
- That `describe`, `colors`, `map` and `regions` put your piece and board to the proved code, and
  show all of its answer, such as each condition under "Reaches". For `reach` and `route`, the proof
  goes as far as choosing yes or no, and the reason or the route to print.
- When `regions` writes "stuck on", "cut off" or "none is needed", given those answers.
- The wording of every answer but the first line of `route`'s refusals, even the yes and no of
  `reach`, and that each value, letter and mark is put in its right place. The tests read the text
  back for generated pieces and boards, and check it against slow models that share none of the
  program's logic.
- That each name in the table is the well-known leaper.
- That each command is handed what you gave it, such as the drawing's file, the start and the end,
  and whether to join the edges. Its exit code and error messages are only tested too.
- The order of the jumps, of the letters and of the squares that are cut off, and the paints.
- That a short route doesn't search the rest of the board, wherever it lies, even for a piece with
  many leaps or across the widest cylinder's join. Nor does a route with an end that's shut in.
- That a picture of just 25,000,000 squares is drawn, and that no size hides a mistyped jump or
  square.
- That `regions` finishes on 100x100 and 10000x1, and takes under a second for a knight on 36x36.

The figures for memory, and running out of it, have only been tried by hand.
