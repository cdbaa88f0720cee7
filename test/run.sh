#!/bin/sh
# Runs the built program, $PROGRAM, on real files and at sizes far beyond any real class.
set -eu

cat > poses <<'END'
TAD | Mountain   | standing
W2  | Warrior II | standing | sided
SAV | Savasana   | floor
END

# Usage: expect_sheet EXIT_CODE CUES SUMMARY OPTION...
expect_sheet() {
  expected="exit $1, $2 cues, $3"
  shift 3
  code=0
  "$PROGRAM" poses class "$@" > sheet 2> errors || code=$?
  found="exit $code, $(($(wc -l < sheet) - 4)) cues, $(tail -n 1 sheet)"
  [ "$found" = "$expected" ] || { echo "expected: $expected"; echo "found: $found"; cat errors; exit 1; }
}

printf 'TAD 2\r\nW2 R 3-8 ~\r\nSAV 5-15\r\n' > class
expect_sheet 0 4 'Fills the 2:00 class exactly.' --minutes 2
"$PROGRAM" poses - --minutes 2 < class | diff sheet -

# An overrun drops nothing, even of 200,000 poses.
echo '((TAD 1, W2 R 1-4) ~ x100) x500' > class
expect_sheet 1 200000 \
  'OVERRUN: 16606:40 longer than the 60:00 class, with every hold at its shortest.' --minutes 60

# 5,000 adjustable holds are fitted to a whole day.
awk 'BEGIN { for (n = 0; n < 5000; n++) print "TAD 1-" 3 + n % 7, "x2" }' > class
expect_sheet 0 10000 'Fills the 1440:00 class exactly.' --minutes 1440 --breath 3

# A sheet that can't be written isn't a success.
if [ -c /dev/full ]; then
  echo 'SAV 12' > class
  code=0
  "$PROGRAM" poses class --minutes 1 > /dev/full 2> errors || code=$?
  [ "$code" = 3 ]
fi
