#!/bin/sh
# Runs `describe` in the built program, $PROGRAM, on the largest pieces.
. "$(dirname "$0")/helpers.sh"

# The longest jumps span an area of (2^63 - 1)^2 + 1.
longest=9223372036854775807
leaper 0 describe $longest,1 -1,$longest
printed 'Classes:    85070591730234615847396907784232501250'
printed 'Extra jump: 1,0 would join'

# Ten thousand leaps, each of which keeps to one color.
leaper 0 describe $(seq 1 10000 | sed 's/.*/&00000000000001:&3/')
printed 'Basis:      2,0 1,1'
