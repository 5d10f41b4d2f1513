#!/bin/sh
# Runs `route` in the built program, $PROGRAM, on boards that are far too large to search.
. "$(dirname "$0")/helpers.sh"

# Takes the exit code, some words of the answer, the two ends, and then the piece and the board.
both_ways() {
  exit_code=$1 words=$2 from=$3 to=$4
  shift 4
  for ends in "--from $from --to $to" "--from $to --to $from"; do
    within 10 leaper "$exit_code" route "$@" $ends
    printed "$words"
  done
}

# These are far from a1.
decimal='wazir 0:10 0:100 0:1000 0:10000 --size 100000x100000'
both_ways 0 '9 jumps: ' eccn50000 eccn62222 $decimal
both_ways 0 '9 jumps: ' eccn5000 eccn95000 $decimal
both_ways 0 '1 jump: ' ayuvzowtnyn1 ayuvzowtnym1 wazir --size 281474976710656x1

# A nightrider and a rook have thousands of leaps.
nightrider=$(for n in $(seq 499); do echo $n:$((2 * n)); done)
both_ways 0 '3 jumps: ' sf500 sg500 $nightrider --size 1000x1000 --wrap
both_ways 0 '2 jumps: ' a1 b2 $(seq -f 0:%g 19999) --size 20000x20000

# This piece has few leaps, but they seldom land on the same square.
spread='knight 10:21 100:201 1000:2001 --size 100000x100000'
both_ways 0 '10 jumps: ' eccn50000 efjz54448 $spread
both_ways 0 '10 jumps: ' eccn50000 efjz54448 $spread --wrap
both_ways 0 '10 jumps: ' ejmv40000 gjh60010 $spread --wrap

# No jump leaves a1, and the second piece can only go between b1 and a2.
both_ways 1 ' is cut off from ' a1 b2 1,-1 1,-2 --size 100000x100000
both_ways 1 ' is cut off from ' b1 eccn50000 1,-1 2,-3 --size 100000x100000
