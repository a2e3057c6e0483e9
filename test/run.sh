#!/bin/sh
# Tests the files and exit codes of the built program, $PROGRAM. It runs in an empty folder.
set -eu

cat > tank.panel <<END
panel 200 150
paint primer #b5482a
paint green #2f6f62
years 30 wet
paint cream #e0d5b0
years 20 stormy
END

"$PROGRAM" tank.panel --out few --ages 50 > /dev/null
"$PROGRAM" tank.panel --out many --ages 0,29,30,50 > /dev/null
test "$(head -n 3 few/age-050.ppm | tr '\n' ' ')" = "P6 400 300 255 "
for file in few/*; do cmp "$file" "many/${file#few/}"; done

echo "years many wet" >> tank.panel
code=0
"$PROGRAM" tank.panel --out bad 2> error || code=$?
test "$code" = 2
grep -q "expected a number of years" error
test ! -e bad
