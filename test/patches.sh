#!/bin/sh
# Times the built program, $PROGRAM, on a large panel with a hundred small patches. They should add
# next to nothing, and the limit leaves room for a busy machine.
set -eu

# The arguments are a job, and how far to the right its patches are moved.
spots() {
  for x in $(seq 50 100 950); do
    for y in $(seq 50 100 950); do echo "$1 on patch $((x + $2)) $y 30 30"; done
  done
}

# Reads the jobs from standard input. The arguments are a limit in seconds, and the checksum that
# the picture had when each job went over every pixel.
draw() {
  { echo 'panel 1000 1000'; echo 'paint grey #888888'; cat; } > spots.panel
  timeout "$1" "$PROGRAM" spots.panel --out out --only picture > /dev/null
  test "$(cksum < out/age-000.ppm)" = "$2 12000017"
}

start=$(date +%s)
draw 300 593810896 < /dev/null
limit=$((($(date +%s) - start + 1) * 4))

spots scrape 0 | draw "$limit" 1294708770
spots 'paint spot #b8502c' 0 | draw "$limit" 4288899818
spots scrape 5000 | draw "$limit" 593810896
