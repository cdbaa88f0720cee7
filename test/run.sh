#!/bin/sh
# Runs the built program, $PROGRAM, on real files and at sizes far beyond any real class.
set -eu

cat > poses <<'END'
TAD | Mountain   | standing
W2  | Warrior II | standing | sided
SAV | Savasana   | floor
END

# Usage: expect_sheet EXIT_CODE CUES SUMMARY OPTION...
expect_sheet() {
  expected="exit $1, $2 cues, $3"
  shift 3
  code=0
  "$PROGRAM" poses class "$@" > sheet 2> errors || code=$?
  found="exit $code, $(($(wc -l < sheet) - 4)) cues, $(tail -n 1 sheet)"
  [ "$found" = "$expected" ] || { echo "expected: $expected"; echo "found: $found"; cat errors; exit 1; }
}

printf 'TAD 2\r\nW2 R 3-8 ~\r\nSAV 5-15\r\n' > class
expect_sheet 0 4 'Fills the 2:00 class exactly.' --minutes 2
"$PROGRAM" poses - --minutes 2 < class | diff sheet -

# An overrun drops nothing, even of 200,000 poses.
echo '((TAD 1, W2 R 1-4) ~ x100) x500' > class
expect_sheet 1 200000 \
  'OVERRUN: 16606:40 longer than the 60:00 class, with every hold at its shortest.' --minutes 60

# 5,000 adjustable holds are fitted to a whole day.
awk 'BEGIN { for (n = 0; n < 5000; n++) print "TAD 1-" 3 + n % 7, "x2" }' > class
expect_sheet 0 10000 'Fills the 1440:00 class exactly.' --minutes 1440 --breath 3

# 5,000 uneven poses among 200,000 rows get a line each, in order.
awk 'BEGIN { for (n = 0; n < 5000; n++) print "P" n " | Pose " n " | floor | sided" }' > many_poses
awk 'BEGIN { print "("; for (n = 0; n < 5000; n++) print "P" n, "R 1"; print ") x40" }' > class
awk 'BEGIN {
  for (n = 0; n < 5000; n++)
    print "Uneven sides: Pose " n " has 40 breaths on the right and 0 on the left."
  print "Fills the 10000:00 class exactly."
}' > below_table
"$PROGRAM" many_poses class --minutes 10000 --breath 3 > sheet
sed '1,/^$/d' sheet | diff below_table -

# 5,000 sections start on time among 100,000 rows, however far their holds could stretch.
awk 'BEGIN { for (n = 0; n < 5000; n++) print "= S" n " @ " 2 * n ":00\nTAD 1-" 2 + n, "x20" }' > class
awk 'BEGIN { for (n = 0; n < 5000; n++) print "== S" n " (lasts 2:00)" }' > headings
"$PROGRAM" poses class --minutes 10000 --breath 3 > sheet
grep '^==' sheet | diff headings -
[ "$(tail -n 2 sheet)" = "$(printf '\nFills the 10000:00 class exactly.')" ]

# In an overrun, each of them but the first is late.
awk 'BEGIN {
  for (n = 1; n < 5000; n++)
    print "Off time: S" n " starts at " 3 * n ":00, " n ":00 after the " 2 * n ":00 you asked for."
}' > misses
code=0
"$PROGRAM" poses class --minutes 10000 --breath 9 > sheet 2> errors || code=$?
[ "$code" = 1 ]
grep '^Off time' sheet | diff misses -

# 200,000 holds that are written as times give the sheet that their breaths do.
awk 'BEGIN { for (n = 0; n < 200000; n++) print "W2 R", 1 + n % 3 ":00-4:00 ~" }' > class
expect_sheet 0 400000 'Fills the 1600000:00 class exactly.' --minutes 1600000 --breath 4
awk 'BEGIN { for (n = 0; n < 200000; n++) print "W2 R", 15 * (1 + n % 3) "-60 ~" }' > class
"$PROGRAM" poses class --minutes 1600000 --breath 4 | cmp sheet -

# Every one of 400,000 rounded rows is counted, and they change nothing else on the sheet.
awk 'BEGIN { for (n = 0; n < 100000; n++) print "= Flow #" n "\n(W2 R 0:31, SAV 0:30), ~" }' > class
"$PROGRAM" poses class --minutes 200000 --breath 4 > sheet
grep -qx 'Rounded to whole breaths: 400000 holds, from 203333:20 to 200000:00 in all.' sheet
awk 'BEGIN { for (n = 0; n < 100000; n++) print "= Flow #" n "\n(W2 R 8, SAV 7) ~" }' > class
"$PROGRAM" poses class --minutes 200000 --breath 4 > in_breaths
grep -v '^Rounded' sheet | cmp in_breaths -

# Like holds get like counts in each of 2,000 parts.
awk 'BEGIN {
  for (n = 0; n < 2000; n++) print "= S @ " 5 * n ":00\nTAD 3-8 x4, TAD 3-8 x4, SAV 3-8 x3"
}' > class
"$PROGRAM" poses class --minutes 10000 > sheet
[ "$(grep -c 'Mountain  *6  3-8' sheet)" = 16000 ]

# Usage: expect_refusal MESSAGE OPTION...
expect_refusal() {
  expected="exit 2, 0 bytes, cues: class: $1"
  shift
  code=0
  "$PROGRAM" poses class "$@" > sheet 2> errors || code=$?
  found="exit $code, $(($(wc -c < sheet))) bytes, $(cat errors)"
  [ "$found" = "$expected" ] || { echo "expected: $expected"; echo "found: $found"; exit 1; }
}

# A class that no computer has the memory for gets one line, and no trace.
too_many_breaths="too many breaths to share out in this computer's memory: check --minutes"
echo 'TAD 1 x100000000000' > class
expect_refusal "line 1: \"x100000000000\": that's too many poses to count" --minutes 5
echo 'TAD 1-100000000000' > class
expect_refusal "$too_many_breaths" --minutes 1000000000

# A great length is no trouble in itself.
echo 'TAD 1-12' > class
expect_sheet 0 1 \
  'Leaves 999999999:00 of the 1000000000:00 class spare. No holds within your limits come closer.' \
  --minutes 1000000000

# The limits follow the computer's memory, which STET_MEMORY stands in for.
(
  export STET_MEMORY=256M
  echo 'TAD 1 x240000' > class
  expect_sheet 0 240000 'Fills the 20000:00 class exactly.' --minutes 20000
  echo '(W2 R 1 x200000) ~' > class
  expect_refusal "line 1: \"~\": that's too many poses to count" --minutes 5
  echo 'TAD 1-100000000000' > class
  expect_sheet 0 1 'Fills the 200000:00 class exactly.' --minutes 200000
  expect_refusal "$too_many_breaths" --minutes 250000

  # A class in parts has the same limits, and fits in the same memory.
  printf 'TAD 1-100000000000\n= Rest @ -1:00\nSAV 1-100000000000\n' > class
  "$PROGRAM" poses class --minutes 200000 > sheet
  grep -qx '== Rest (lasts 1:00)' sheet
  expect_refusal "$too_many_breaths" --minutes 250000
  printf '= All\nTAD 1 x240000\n' > class
  "$PROGRAM" poses class --minutes 20000 > sheet
  grep -qx '== All (lasts 20000:00)' sheet

  # Poses that are written out count too, and so does the text itself.
  awk 'BEGIN { print "TAD 1 x200000"; for (n = 0; n < 120000; n++) printf "SAV 1 " }' > class
  expect_refusal "line 2: \"SAV\": that's too many poses to count" --minutes 5
  awk 'BEGIN { for (n = 0; n < 3000000; n++) printf "(" }' > class
  expect_refusal "this is too large for this computer's memory" --minutes 5

  # One long name makes every row as wide.
  awk 'BEGIN { printf "LONG | "; for (n = 0; n < 1000; n++) printf "a"; print " | floor" }' >> poses
  echo 'LONG 1, TAD 1 x200000' > class
  expect_refusal "line 1: \"x200000\": that's too many poses to count" --minutes 5
  echo 'LONG 1, TAD 1 x11999' > class
  expect_sheet 0 12000 'Fills the 1000:00 class exactly.' --minutes 1000
)

# A sheet that can't be written isn't a success.
if [ -c /dev/full ]; then
  echo 'SAV 12' > class
  code=0
  "$PROGRAM" poses class --minutes 1 > /dev/full 2> errors || code=$?
  [ "$code" = 3 ]
fi
