#!/bin/sh
# Runs the built program, $PROGRAM, on descriptions at the ends of their ranges.
set -eu

age() {
  printf '%s\n' "$@" > odd.panel
  rm -rf out
  "$PROGRAM" odd.panel --out out > /dev/null
}

age 'panel 1 1 detail 0.25'
age 'panel 1 1 detail 4 seed 4294967295' 'paint a #000000' 'years 1000 stormy' 'years 1000 dry'
age 'panel 100000 1 detail 0.25' 'seam -100000 0 100000 1' 'paint a #ffffff' 'years 5 stormy'
age 'panel 1 100000 detail 0.25' 'weld 0 -100000 1 100000' 'paint a #ffffff' 'years 5 stormy'
age 'panel 40 40' 'bolt 0 0 100000' 'rivet 100000 -100000 100000' 'flange 20 20 1' \
  'plate 20 20 1 1 "" "A"' 'plate 20 20 100000 1 ""' 'bolts 10000 1 ring 20 20 1' \
  'shelter 0 0 1 1' 'paint a #808080 on patch 0 0 100000 1' 'years 30 stormy'
age 'panel 1 1' 'years 1000 dry' "paint $(printf '%0200d' 0) #ffffff"

age 'panel 1 1 detail 0.25' 'paint a #000000' 'scrape on patch 0 0 1 1' 'leak a 1 1 1 pour' \
  'leak b 0 0 100000 weep' 'years 1000 dry' "leak $(printf '%0200d' 0) 0 1 1 drip"
age 'panel 100000 1 detail 4' 'scrape on patch -100000 0 100000 100000' \
  'leak a 100000 1 100000 weep' 'years 1 dry'
age 'panel 1 100000 detail 4' 'leak top 0 0 1 pour' 'leak foot 1 100000 1 pour' 'years 2 stormy'

# Twenty coats on a panel of a million pixels.
age 'panel 500 500' 'bolts 12 20 ring 250 250 300' \
  "$(for coat in $(seq 20); do echo "paint coat #8090a0"; echo "years 1 wet"; done)"
test -s out/age-020-coat-20-coat.ppm

# The heaviest leak, from side to side of a million pixels, and a hundred more.
age 'panel 500 500' 'bolts 12 20 ring 250 250 300' 'paint a #8090a0' 'scrape on bolts' \
  'leak all 250 0 100000 pour' "$(seq -f 'leak small-%g 250 100 8 drip' 100)" 'years 5 dry'
test -s out/age-005-leak-101-small-100.ppm
