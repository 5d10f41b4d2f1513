#!/bin/sh
# Runs `regions` in the built program, $PROGRAM, on the largest boards that it takes.
. "$(dirname "$0")/helpers.sh"

# A knight on 36x36 should take under a second.
within 1 leaper 0 regions knight --size 36x36
printed 'A: 1,296 squares, longest trip 24 jumps, a1 to aj34'

leaper 0 regions knight --size 100x100
printed 'A: 10,000 squares, longest trip 67 jumps, a1 to cv99'

# Any odd leap joins the two halves, up to the length of the board.
leaper 0 regions dabbaba --size 10000x1
printed 'B: 5,000 squares, longest trip 4,999 jumps, b1 to ntp1'
printed 'Extra leap: 5,000 would join all the regions: 0:1 0:3 0:5 '
printed ' 0:9997 0:9999'

# The longest leap there is leaves each square in a region and a class of its own.
leaper 0 regions 9223372036854775807:9223372036854775807 --size 100x100
printed 'Regions: 10,000'
printed 'Classes on this board: 10,000'
printed 'NTP: 1 square, stuck on cv100'
