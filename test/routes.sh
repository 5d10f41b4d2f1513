#!/bin/sh
# Runs `route` in the built program, $PROGRAM, on long routes and on boards too large to search.
. "$(dirname "$0")/helpers.sh"

# A knight crosses an n by n board in 2 * floor((n + 1) / 3) jumps.
leaper 0 route knight --size 2000x2000 --from a1 --to bxx2000
printed '1,334 jumps: a1 '

# A route may take in every square.
leaper 0 route wazir --size 1x1000000 --from a1 --to a1000000
printed '999,999 jumps: a1 a2 '

# The far side of a cylinder is half its width away.
leaper 0 route wazir --wrap --size 1000x1000 --from a1 --to sg1000
printed '1,499 jumps: a1 '

# No machine could hold this board, but a typo or a divisibility reason doesn't need it.
vast=17592186044416x16
leaper 2 route knight --size $vast --from A1 --to b3
leaper 1 route camel --size $vast --from a1 --to a2
printed 'a2 can never be reached from a1, on any board'

# Nor does a short route.
leaper 0 route knight --size $vast --from a1 --to b2
printed '4 jumps: a1 b3 d2 c4 b2'

# It can cross the join at any width.
leaper 0 route wazir --wrap --size 281474976710656x1 --from b1 --to ayuvzowtnyn1
printed '2 jumps: b1 a1 ayuvzowtnyn1'

# Takes the exit code, some words of the answer, the two ends, and then the piece and the board.
both_ways() {
  exit_code=$1 words=$2 from=$3 to=$4
  shift 4
  for ends in "--from $from --to $to" "--from $to --to $from"; do
    within 10 leaper "$exit_code" route "$@" $ends
    printed "$words"
  done
}

# These are far from a1.
decimal='wazir 0:10 0:100 0:1000 0:10000 --size 100000x100000'
both_ways 0 '9 jumps: ' eccn50000 eccn62222 $decimal
both_ways 0 '9 jumps: ' eccn5000 eccn95000 $decimal
both_ways 0 '1 jump: ' ayuvzowtnyn1 ayuvzowtnym1 wazir --size 281474976710656x1

# A nightrider and a rook have thousands of leaps.
nightrider=$(for n in $(seq 499); do echo $n:$((2 * n)); done)
both_ways 0 '3 jumps: ' sf500 sg500 $nightrider --size 1000x1000 --wrap
both_ways 0 '2 jumps: ' a1 b2 $(seq -f 0:%g 19999) --size 20000x20000

# This piece has few leaps, but they seldom land on the same square.
spread='knight 10:21 100:201 1000:2001 --size 100000x100000'
both_ways 0 '10 jumps: ' eccn50000 efjz54448 $spread
both_ways 0 '10 jumps: ' eccn50000 efjz54448 $spread --wrap
both_ways 0 '10 jumps: ' ejmv40000 gjh60010 $spread --wrap

# No jump leaves a1, and the second piece can only go between b1 and a2.
both_ways 1 ' is cut off from ' a1 b2 1,-1 1,-2 --size 100000x100000
both_ways 1 ' is cut off from ' b1 eccn50000 1,-1 2,-3 --size 100000x100000
