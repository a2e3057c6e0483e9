#!/bin/sh
# Tests the files and exit codes of the built program, $PROGRAM. It runs in an empty folder.
set -eu

cat > tank.panel <<END
panel 200 150
paint primer #b5482a
paint green #2f6f62
years 30 wet
paint cream #e0d5b0
years 20 stormy
END

"$PROGRAM" tank.panel --out few --ages 50 > /dev/null
"$PROGRAM" tank.panel --out many --ages 0,29,30,50 > /dev/null
test "$(head -n 3 few/age-050.ppm | tr '\n' ' ')" = "P6 400 300 255 "
for file in few/*; do cmp "$file" "many/${file#few/}"; done

# The same with every kind of fitting, and a shelter.
cat > valve.panel <<END
panel 200 150
shelter 30 20 80 60
seam 0 30 200 30
weld 170 30 170 150
flange 60 90 80
bolts 6 10 ring 60 90 56
rivets 8 8 row 10 20 190 20
plate 135 90 56 36 "No 7"
paint primer #b5482a
years 12 wet
paint cream #e0d5b0 on plates
paint grey #888888 on patch 40 120 60 40
years 3 dry
years 10 stormy
END

"$PROGRAM" valve.panel --out once --ages 25 > names
"$PROGRAM" valve.panel --out yearly --ages "$(seq -s , 0 25)" > /dev/null
for file in once/*; do cmp "$file" "yearly/${file#once/}"; done

# These are the bytes that it gave before there were leaks and scrapes.
test "$(cd once && xargs cat < ../names | cksum)" = "999460610 3240135"

# This leak has fallen far enough when a weld leads it off the side, so it gets no extra trickle.
cat > side.panel <<END
panel 200 500
weld 0 250 200 240
paint cream #dddddd
leak gland 20 20 10 drip
years 5 dry
END

"$PROGRAM" side.panel --out side > names
test "$(cd side && xargs cat < ../names | cksum)" = "487807819 9600128"

# A scraped patch and a painted one, on a panel that has rusted.
cat > patches.panel <<END
panel 160 120 seed 3
seam 50 40 110 40
paint lead #b8502c
paint green #3c6b55
years 12 wet
scrape on patch 40 85 30 24
paint spot #888888 on patch 120 85 30 24
years 4 mild
END

test "$("$PROGRAM" patches.panel --out patches --only picture)" = age-016.ppm
test "$(cksum < patches/age-016.ppm)" = "3113028552 230415"

echo "years many wet" >> tank.panel
code=0
"$PROGRAM" tank.panel --out bad 2> error || code=$?
test "$code" = 2
grep -q "expected a number of years" error
test ! -e bad

# The folder has to be refused, and left as it was. The arguments are the folder, how many of its
# files have to be named, a pattern for what follows "age-025-" in those lines, and any options.
expect_refused() {
  folder=$1 count=$2 pattern=$3
  shift 3
  ls -A "$folder" > before
  code=0
  timeout 40 "$PROGRAM" valve.panel --out "$folder" "$@" 2> error || code=$?
  test "$code" = 1
  test "$(grep -c "^rust: $folder/age-025-$pattern" error)" = "$count"
  ls -A "$folder" | cmp - before
}

# Every stale mask is named, however many there are and whatever kind of file it is.
mkdir stale stale/age-025-coat-folder.ppm
ln -s nowhere stale/age-025-coat-link.ppm
touch "stale/age-025-coat-$(printf 'caf\351\nlatin').ppm"
(cd stale && seq -f 'age-025-coat-%g-old.ppm' 5000 | xargs touch)
expect_refused stale 5003 'coat-.*\.ppm: ' --ages 0,25

# Pictures first and masks later come to the same files as one full run.
"$PROGRAM" valve.panel --out parts --ages 25 --only picture > /dev/null
test "$(ls parts)" = age-025.ppm
"$PROGRAM" valve.panel --out parts --ages 25 --only ' coats , steel,rust' > /dev/null
"$PROGRAM" valve.panel --out parts --ages 25 --only stain,grime,water,leaks > /dev/null
diff -r once parts

# A file that's left out can't match if it's a folder, a broken link, a pipe or far too large.
mkdir odd odd/age-025-steel.ppm
ln -s nowhere odd/age-025-rust.ppm
mkfifo odd/age-025-stain.ppm
truncate -s 1G odd/age-025-grime.ppm
expect_refused odd 4 '.*\.ppm: --only leaves out' --only picture

# A name that would be saved is refused if it's a link of any sort, a folder or a pipe.
mkdir blocked blocked/age-025-steel.ppm
echo mine | tee mine > blocked/age-000.ppm
ln -s ../mine blocked/age-025-rust.ppm
ln -s age-000.ppm blocked/age-025-stain.ppm
ln -s nowhere blocked/age-025-grime.ppm
mkfifo blocked/age-025-water.ppm
expect_refused blocked 5 '.*\.ppm: this is a link, a folder' --ages 0,25
test "$(cat mine blocked/age-000.ppm | uniq)" = mine

# The folder itself may be a link. A hard-linked file is replaced, and its other name isn't.
mkdir real
ln -s real linked
ln mine real/age-025-rust.ppm
"$PROGRAM" valve.panel --out linked > /dev/null
diff -r once real
test "$(cat mine)" = mine
