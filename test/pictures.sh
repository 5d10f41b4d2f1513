#!/bin/sh
# Runs `map` and `colors` in the built program, $PROGRAM, up to their limit and past it.
. "$(dirname "$0")/helpers.sh"

leaper 0 map camel --size 2000x2000 --from a1
printed 'Reached from a1: 2,000,000 squares'
printed 'Cut off by the edges (x): 0 squares'
leaper 0 colors alfil --size 2000x2000
printed 'Classes: 8 (8 shown)'

# A ferz reaches all of a cylinder whose width is odd.
leaper 0 map ferz --wrap --size 4999x5001 --from a1
printed 'Reached from a1: 24,999,999 squares'

# A picture may have 25,000,000 squares, and no more.
leaper 0 map knight --size 5000x5000 --from a1
printed 'Reached from a1: 25,000,000 squares'
leaper 0 colors alfil --size 5000x5000
printed 'Classes: 8 (8 shown)'

is_too_large() {
  leaper 2 "$@"
  complained 25,000,000
  [ ! -s out ] || fail "$*: printed an answer as well"
}

is_too_large map wazir --size 281474976710656x1 --from a1
is_too_large map knight --size 5000x5001 --from a1
is_too_large colors alfil --size 5001x5000

# Holes count toward that, but a route draws no picture.
yes "..$(printf '%4998s' '' | tr ' ' '#')" | head -n 5001 > holes.txt
is_too_large map wazir --board holes.txt --from a1
leaper 0 route wazir --board holes.txt --from a1 --to b1
printed '1 jump: a1 b1'

# No machine could hold this board, but a typo doesn't need it.
leaper 2 map rook --size 17592186044416x16 --from a1
