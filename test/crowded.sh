#!/bin/sh
# Runs the built program, $PROGRAM, on crowded panels of a million pixels. Each takes a second or
# two, and would take minutes if every pixel looked at every detail.
set -eu

# Reads the fittings from standard input.
draw() {
  { echo 'panel 500 500'; cat; } > crowded.panel
  timeout 40 "$PROGRAM" crowded.panel --out out > /dev/null
}

repeated() {
  for _ in $(seq "$1"); do printf '%s' "$2"; done
}

sentence='THIS TANK WAS ERECTED BY THE CORPORATION IN 1898. '
echo "plate 250 250 500 500 $(repeated 100 "\"$(repeated 4 "$sentence")\" ")" | draw
echo "plate 250 250 500 500 \"$(repeated 400 "$sentence")\"" | draw
echo "plate 250 250 500 500 $(repeated 20000 '"E" ')" | draw

# Thousands of small fittings, of every kind.
for x in $(seq 5 10 495); do
  for y in $(seq 5 10 495); do
    echo "bolt $x $y 2"
    echo "rivet $x $y 1"
    echo "flange $x $y 8"
    echo "plate $x $y 9 9 \"No.7\""
    echo "weld $x $y $((x + 2)) $y"
  done
  echo "seam 0 $x 500 $x"
  echo "shelter $x $x 5 5"
done | draw

# A patch costs only the pixels that are near it, whatever the shapes of the patch and the panel.
# With this many, even a glance at every pixel would be too slow.
for sides in '500 500' '4 62500' '62500 4'; do
  echo "$sides" | awk '{
    print "panel", $1, $2
    srand(1)
    for (n = 0; n < 40000; n++) {
      if (n == 20000) print "years 1 dry"
      job = rand() < 0.5 ? "scrape" : "paint spot #b8502c"
      # Many patches are above, below or beside the panel.
      x = int(rand() * $1 * 1.6 - $1 * 0.3)
      y = int(rand() * $2 * 1.6 - $2 * 0.3)
      size = n % 100 == 0 ? "400 1" : n % 100 == 1 ? "1 400" : "2 2"
      print job, "on patch", x, y, size
    }
  }' > patched.panel
  timeout 40 "$PROGRAM" patched.panel --out patched --only picture > /dev/null
done
