#!/bin/sh
# Runs the built program, $PROGRAM, on crowded panels of a million pixels. Each takes a second or
# two, and would take minutes if every pixel looked at every detail.
set -eu

# Reads the fittings from standard input.
draw() {
  { echo 'panel 500 500'; cat; } > crowded.panel
  timeout 40 "$PROGRAM" crowded.panel --out out > /dev/null
}

repeated() {
  for _ in $(seq "$1"); do printf '%s' "$2"; done
}

sentence='THIS TANK WAS ERECTED BY THE CORPORATION IN 1898. '
echo "plate 250 250 500 500 $(repeated 100 "\"$(repeated 4 "$sentence")\" ")" | draw
echo "plate 250 250 500 500 \"$(repeated 400 "$sentence")\"" | draw
echo "plate 250 250 500 500 $(repeated 20000 'E ')" | draw

# Thousands of small fittings, of every kind.
for x in $(seq 5 10 495); do
  for y in $(seq 5 10 495); do
    echo "bolt $x $y 2"
    echo "rivet $x $y 1"
    echo "flange $x $y 8"
    echo "plate $x $y 9 9 No.7"
    echo "weld $x $y $((x + 2)) $y"
  done
  echo "seam 0 $x 500 $x"
  echo "shelter $x $x 5 5"
done | draw
