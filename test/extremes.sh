#!/bin/sh
# Runs the built program, $PROGRAM, on descriptions at the ends of their ranges.
set -eu

age() {
  printf '%s\n' "$@" > odd.panel
  "$PROGRAM" odd.panel --out out > /dev/null
}

age 'panel 1 1 detail 0.25'
age 'panel 1 1 detail 4 seed 4294967295' 'paint a #000000' 'years 1000 stormy' 'years 1000 dry'
age 'panel 100000 1 detail 0.25' 'seam -100000 0 100000 1' 'paint a #ffffff' 'years 5 stormy'
age 'panel 1 100000 detail 0.25' 'weld 0 -100000 1 100000' 'paint a #ffffff' 'years 5 stormy'
age 'panel 40 40' 'bolt 0 0 100000' 'rivet 100000 -100000 100000' 'flange 20 20 1' \
  'plate 20 20 1 1 "" A' 'plate 20 20 100000 1 ""' 'bolts 10000 1 ring 20 20 1' \
  'shelter 0 0 1 1' 'paint a #808080 on patch 0 0 100000 1' 'years 30 stormy'
age 'panel 1 1' 'years 1000 dry' "paint $(printf '%0200d' 0) #ffffff"

# Twenty coats on a panel of a million pixels.
age 'panel 500 500' 'bolts 12 20 ring 250 250 300' \
  "$(for coat in $(seq 20); do echo "paint coat #8090a0"; echo "years 1 wet"; done)"
test -s out/age-020-coat-20-coat.ppm
