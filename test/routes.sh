#!/bin/sh
# Runs `route` in the built program, $PROGRAM, on boards that are far too large to search.
set -eu

# Takes the exit code, some words of the answer, the two ends, and then the piece and the board. Each
# way has 10 seconds of the processor's time, so that a busy machine doesn't fail this.
both_ways() {
  wanted=$1 words=$2 from=$3 to=$4
  shift 4
  for ends in "--from $from --to $to" "--from $to --to $from"; do
    code=0
    (ulimit -t 10 && exec "$PROGRAM" route "$@" $ends) > route.out 2>&1 || code=$?
    [ "$code" = "$wanted" ] && grep -qF -- "$words" route.out && continue
    echo "$ends: expected '$words', but got exit code $code: $(head -c 200 route.out)"
    exit 1
  done
}

# These are far from a1.
decimal='wazir 0:10 0:100 0:1000 0:10000 --size 100000x100000'
both_ways 0 '9 jumps: ' eccn50000 eccn62222 $decimal
both_ways 0 '9 jumps: ' eccn5000 eccn95000 $decimal
both_ways 0 '1 jump: ' ayuvzowtnyn1 ayuvzowtnym1 wazir --size 281474976710656x1
