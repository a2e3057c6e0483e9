#!/bin/sh
# Runs the built program, $PROGRAM, on crowded panels of a million pixels. Each takes a second or
# two, and would take minutes if every pixel looked at every detail.
set -eu

# Reads the fittings from standard input.
draw() {
  { echo 'panel 500 500'; cat; } > crowded.panel
  timeout 40 "$PROGRAM" crowded.panel --out out > /dev/null
}

repeated() {
  for _ in $(seq "$1"); do printf '%s' "$2"; done
}

sentence='THIS TANK WAS ERECTED BY THE CORPORATION IN 1898. '
echo "plate 250 250 500 500 $(repeated 100 "\"$(repeated 4 "$sentence")\" ")" | draw
