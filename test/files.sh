#!/bin/sh
# Runs the built program, $PROGRAM, on real files and pipes.
. "$(dirname "$0")/helpers.sh"

leaper 0 --help
printed 'usage: leaper'

# The limits let it read the board that it's given, by name or from a pipe.
printf '...\n##.\n...\n' > wall.txt
leaper 0 route wazir --board wall.txt --from a1 --to a3
printed '6 jumps: a1 b1 c1 c2 c3 b3 a3'
leaper 1 route ferz --board - --from a1 --to c3 < wall.txt
printed 'c3 is cut off from a1'
leaper 2 map wazir --board missing.txt --from a1
leaper 0 regions ferz --board wall.txt
printed 'Regions: 5'

# Output that can't be written is reported.
loses_output() (
  output=/dev/full
  leaper 3 "$@"
  complained 'output was lost'
)

if [ -e /dev/full ]; then
  loses_output --help
  for line in 'describe knight' 'reach camel --to 1,0' 'colors ferz' \
    'route knight --from a1 --to b2' 'map knight --from a1' 'regions zebra'; do
    loses_output $line
    loses_output $line -h
    loses_output help ${line%% *}
  done
fi
