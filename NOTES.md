# Notes

## Open questions
None.

## Rules that must always hold
1. If I'm told that a square can never be reached, I get a divisibility reason that is true of every
   jump and false of that square. Any other square really can be reached.
2. Two pieces that reach the same squares get the same basis, and it reaches just those squares.
3. Two squares have the same color exactly when the piece can get from one to the other.
4. Every route uses only my piece's jumps, and lands only on squares of my board.
5. No route is shorter than the one that I'm given, and I'm told there's none only if there's none.
6. Every piece with more than one class is given an extra jump that really joins them all, and it's
   a single vector whenever one would do.
7. The piece and the board that are searched are just the ones that I wrote.
8. Every count that I'm shown is exact.
9. Every command finishes, given enough memory.
10. A drawing is accepted exactly when it's well drawn and evenly spaced, and then the board has
    just the squares that I drew.
11. In `regions`, two squares have the same letter exactly when the piece has a route between them
    on that board.
12. A longest trip takes just the jumps that I'm told, and no two squares of its region are farther
    apart.
13. On a board with several regions, a leap is listed exactly when adding it leaves one region.
14. With `--wrap`, each step of a route is one of my piece's jumps, counted round the join, and
    lands on a square of my board. Without it, no jump crosses an edge.
15. If `route` says "on any board" or "The endless board", then `reach` agrees about that offset. If
    it names a cylinder, what it says is true at that width.
16. Swapping the start and the end never changes the number of jumps, or whether there's a route.

## Other rules
- `1,2` is one vector and its reverse, with no mirror images. `1:2` is all eight directions.
- A board is a size or a drawing, which may have holes. The rim of a hole counts as an edge.
- A square is cut off relative to a start: the piece could reach it from there on the endless board,
  but can't on this one. A region is cut off from the earliest region of its class, unless it's that
  one itself.
- A coordinate may be any integer from -(2^63 - 1) to 2^63 - 1. What's worked out from it is exact,
  however large it gets.
- A coordinate or a side may have a plus sign, and any number may have leading zeros.
- A jump that's given twice, or with its reverse, is listed once. `0,0` is allowed, and adds
  nothing.
- `route` refuses a size of more than 2^48 squares. Below that, only memory limits its board.
- If several things are wrong, a mistyped jump is reported first, and then a mistyped square, a size
  or a drawing that can't be read, a square that's off the board, and a picture that's too large,
  which for `regions` is one of more than 10,000 squares.
- A size of more than 2^48 squares counts as one that can't be read. For `map`, `colors` and
  `regions`, that message gives their own limit.
- A drawing's rows must all have as many marks as the first. Its spacing is compared character by
  character, so a tab never matches spaces, and the first gap sets the pattern.
- A line of only spaces and tabs is blank. Windows line ends are ignored, and so is a byte order
  mark at the start of a drawing.
- A refused drawing's line is counted from the top of the file, blank lines included. A blank line
  between rows is itself at fault, even if the row after it is wrong too.
- If an option is given twice, the last one counts.
- Giving both `--size` and `--board` is an error, and so is starting or ending in a hole.
- If a square is in another class, `route` gives the divisibility reason and doesn't blame the
  edges.
- With `--wrap`, a divisibility reason is also true of a whole lap of the board, so it holds for a
  jump that crosses the join. Its offset is counted on the flat map, and not round the join.
- Where routes tie, any one of them may be printed. Swapping the ends needn't give its reverse.
- `colors` letters the classes in the order that they appear, by rows from 0,0. Its paints repeat
  after twelve classes, but its letters never do.
- `regions` orders squares by rows from the bottom, left to right, and letters the regions in the
  order of their first squares. It uses the letters and paints of `colors`, and never paints a hole.
- Of longest trips that tie, `regions` gives the one with the first start, and then the first end.
- Extra leaps are listed by M² + N², least first, and then by M.
- Every count in `regions` has commas, as in `Regions: 10,000`. A leap has none, as in `0:1000`.
- A drawing of only holes has no regions and no classes, and needs no extra leap.
- `--color auto` paints only a terminal that has colors. So it doesn't if `TERM` is `dumb` or unset,
  or if `NO_COLOR` is set and isn't empty.
