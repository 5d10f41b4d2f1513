#!/bin/sh
# Runs the built program, $PROGRAM, on real files and on large inputs.
. "$(dirname "$0")/helpers.sh"

leaper 0 --help
printed 'usage: leaper'

# The limits let it read the board that it's given, by name or from a pipe.
printf '...\n##.\n...\n' > wall.txt
leaper 0 route wazir --board wall.txt --from a1 --to a3
printed '6 jumps: a1 b1 c1 c2 c3 b3 a3'
leaper 1 route ferz --board - --from a1 --to c3 < wall.txt
printed 'c3 is cut off from a1'
leaper 2 map wazir --board missing.txt --from a1
leaper 0 regions ferz --board wall.txt
printed 'Regions: 5'

# Output that can't be written is reported.
loses_output() (
  output=/dev/full
  leaper 3 "$@"
  complained 'output was lost'
)

if [ -e /dev/full ]; then
  loses_output --help
  for line in 'describe knight' 'reach camel --to 1,0' 'colors ferz' \
    'route knight --from a1 --to b2' 'map knight --from a1' 'regions zebra'; do
    loses_output $line
    loses_output $line -h
    loses_output help ${line%% *}
  done
fi

# The longest jumps span an area of (2^63 - 1)^2 + 1.
longest=9223372036854775807
leaper 0 describe $longest,1 -1,$longest
printed 'Classes:    85070591730234615847396907784232501250'
printed 'Extra jump: 1,0 would join'

# Ten thousand leaps, each of which keeps to one color.
leaper 0 describe $(seq 1 10000 | sed 's/.*/&00000000000001:&3/')
printed 'Basis:      2,0 1,1'

# A knight crosses an n by n board in 2 * floor((n + 1) / 3) jumps.
leaper 0 route knight --size 2000x2000 --from a1 --to bxx2000
printed '1,334 jumps: a1 '
leaper 0 map camel --size 2000x2000 --from a1
printed 'Reached from a1: 2,000,000 squares'
printed 'Cut off by the edges (x): 0 squares'
leaper 0 colors alfil --size 2000x2000
printed 'Classes: 8 (8 shown)'

# A route may take in every square.
leaper 0 route wazir --size 1x1000000 --from a1 --to a1000000
printed '999,999 jumps: a1 a2 '

# No machine could hold this board, but a typo or a divisibility reason doesn't need it.
vast=17592186044416x16
leaper 2 map rook --size $vast --from a1
leaper 2 route knight --size $vast --from A1 --to b3
leaper 1 route camel --size $vast --from a1 --to a2
printed 'a2 can never be reached from a1, on any board'

# Nor does a short route.
leaper 0 route knight --size $vast --from a1 --to b2
printed '4 jumps: a1 b3 d2 c4 b2'

# It can cross the join at any width.
leaper 0 route wazir --wrap --size 281474976710656x1 --from b1 --to ayuvzowtnyn1
printed '2 jumps: b1 a1 ayuvzowtnyn1'

# The far side of a cylinder is half its width away, and a ferz reaches all of an odd one.
leaper 0 route wazir --wrap --size 1000x1000 --from a1 --to sg1000
printed '1,499 jumps: a1 '
leaper 0 map ferz --wrap --size 4999x5001 --from a1
printed 'Reached from a1: 24,999,999 squares'

# A picture may have 25,000,000 squares, and no more.
leaper 0 map knight --size 5000x5000 --from a1
printed 'Reached from a1: 25,000,000 squares'
leaper 0 colors alfil --size 5000x5000
printed 'Classes: 8 (8 shown)'

is_too_large() {
  leaper 2 "$@"
  complained 25,000,000
  [ ! -s out ] || fail "$*: printed an answer as well"
}

is_too_large map wazir --size 281474976710656x1 --from a1
is_too_large map knight --size 5000x5001 --from a1
is_too_large colors alfil --size 5001x5000

# Holes count toward that, but a route draws no picture.
yes "..$(printf '%4998s' '' | tr ' ' '#')" | head -n 5001 > holes.txt
is_too_large map wazir --board holes.txt --from a1
leaper 0 route wazir --board holes.txt --from a1 --to b1
printed '1 jump: a1 b1'
