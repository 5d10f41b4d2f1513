# Notes

## Rules that must always hold
1. If I'm told that a square can never be reached, I get a divisibility reason that is true of every
   jump and false of that square. Any other square really can be reached on the endless board.
2. Two pieces that reach the same squares get the same basis, and it reaches just those squares.
3. Two squares have the same letter exactly when the piece can get from one to the other: on the
   endless board in `colors`, and on my board in `regions`.
4. Each step of a route is one of my piece's jumps, and lands on a square of my board. With `--wrap`
   it's counted round the join, and without it no jump crosses an edge.
5. No route is shorter than the one that I'm given, and I'm told there's none only if there's none.
   Swapping the start and the end never changes the number of jumps, or whether there's a route.
6. If `route` says "on any board" or "The endless board", then `reach` agrees about that offset. If
   it names a cylinder, what it says is true at that width.
7. Every piece with more than one class is given an extra jump that really joins them all, and it's
   a single vector whenever one would do.
8. The piece and the board that are searched are just the ones that I wrote. A drawing is accepted
   exactly when it's well drawn and evenly spaced.
9. A longest trip takes just the jumps that I'm told, and no two squares of its region are farther
   apart.
10. On a board with several regions, a leap is listed exactly when adding it leaves one region.
11. Every count that I'm shown is exact.
12. Every command finishes, given enough memory.

## Other rules
**Numbers and options**
- A coordinate may be any integer from -(2^63 - 1) to 2^63 - 1. What's worked out from it is exact,
  however large it gets.
- A coordinate or a side may have a plus sign, and any number may have leading zeros.
- `0,0` is allowed as a jump, and adds nothing.
- If an option is given twice, the last one counts.

**Drawings**
- Spacing is compared character by character, so a tab never matches spaces, and the first gap sets
  the pattern.
- A line of only spaces and tabs is blank. Windows line ends are ignored, and so is a byte order
  mark at the start of a drawing.
- A refused drawing's line is counted from the top of the file, blank lines included. A blank line
  between rows is itself at fault, even if the row after it is wrong too.

**Errors**
- Giving both `--size` and `--board` is an error, and so is starting or ending in a hole.
- If several things are wrong, a mistyped jump is reported first, and then a mistyped square, a size
  or a drawing that can't be read, a square that's off the board, and a board that's over the
  command's limit.
- A size of more than 2^48 squares counts as one that can't be read. The message for any such size
  gives the command's own limit, which for `route` is 2^48.

**Routes**
- If a square is in another class, `route` gives the divisibility reason and doesn't blame the
  edges.
- With `--wrap`, a divisibility reason is also true of a whole lap of the board, so it holds for a
  jump that crosses the join. Its offset is counted on the flat map, and not round the join.
- Where routes tie, any one of them may be printed. Swapping the ends needn't give its reverse.

**Letters and paints**
- Squares go by rows from the bottom, left to right. Classes and regions are lettered in the order
  of their first squares.
- `colors` and `regions` use the same letters and paints. The paints repeat after twelve, but the
  letters never do. A hole is never painted.
- `--color auto` paints only a terminal that has colors. So it doesn't if `TERM` is `dumb` or unset,
  or if `NO_COLOR` is set and isn't empty.

**Regions**
- A region is cut off from the earliest region of its class, unless it's that one itself. The rim of
  a hole counts as an edge.
- Every count in `regions` has commas, as in `Regions: 10,000`. A leap has none, as in `0:1000`.
- A drawing of only holes has no regions and no classes, and needs no extra leap.
