# Notes

## Rules that must always hold
1. Every pose that I planned is on the sheet, in my order, even if the class runs over. Its row has its
   start, name, side and breaths, and it starts when the one before it ends.
2. The other side that `~` adds swaps every left and right, and holds each pose for just as many
   breaths.
3. Every hold is a whole number of breaths within my limits. No hold lasts outside a range that I
   wrote, and `--breath` never changes the count of a fixed hold that I wrote in breaths.
4. If my class can fit, it doesn't run over, and it ends as near to the end as my limits and the
   shared counts allow. Giving sections times never makes it run over or leaves it less full. The
   reason that I'm given for any spare time is true.
5. If it can't fit, I'm told by how much, and no hold is longer than it has to be.
6. Every abrupt transition is marked on its row, and no other is.
7. Within each part of my class, the holds stretch in proportion to their ranges, as far as making up
   that part's total allows, and those with the same limits and equally many rows differ by one breath
   at most.
8. Only a heading with a time begins a new part. One without changes no pose's row, nothing below the
   table and no exit code.
9. Each timed section starts as near to its time as a full class and the timed sections before it
   allow, and at the earlier of two starts that are equally near. Every miss of a breath or more is
   reported truly, and no other is.
10. Every pose that gets more breaths on one side than on the other is pointed out once, with its true
    totals, and no other pose is. So a class whose sided poses are all inside passages that `~` mirrors
    is never called uneven.
11. An accepted time gives the same sheet and exit code as that same hold written in breaths, apart
    from the "Rounded" line. That line truly counts every row that misses its single time, and no other.
12. The "Rounded", "Off time" and "Uneven sides" lines are printed in an overrun too, and change no row
    and no exit code.

## Other rules
- For fitting, two lines of the pose list are the same pose if only their abbreviations differ. Their
  usual holds are compared in breaths.
- Where a sided pose shares a count, all its rows in that part make one hold, for rule 7.
- A hold's share may be rounded down or up, and not always to the nearer whole breath.
- A mirrored passage repeats its poses that have no sides too.
- `~` is refused after a passage with no sides, and straight after another `~`, since both are
  nearly always slips. Empty brackets, `x0`, a hold of 0 and a class with no poses are refused too.
- An abbreviation is one word, and can't be `L`, `R`, a repeat such as `x2`, or made only of digits,
  colons, dashes and full stops, which counts as a hold. Nor can it begin with `=`. A repeat has no
  colon, so `x1:2` will do.
- A range of times is checked as it's written, so `0:32-0:31` is refused at any `--breath`, though both
  ends may come to the same count.
- A heading's minutes may have leading zeros. Its minus is a plain `-`, straight before the digits, so
  a word processor's dash is refused there.
- A heading's name ends in a time if its last visible characters are a digit, a colon and 00 to 59,
  whatever comes before them. So `= John 3:16` is refused, and `= Rest (2:00)` is just a name.
- The hyphen in "Right-Angle" may be a word processor's, but not a dash.
- A name is printed with a tab or another control character as U+FFFD, and without its direction marks,
  both in the table and below it. The direction marks are U+200E, U+200F and U+061C. A name of some
  other invisible character, such as U+200B, isn't taken to be missing.
- A mistake stops the program before it prints a sheet. Only the first is reported, with its line.
  Within a line, a hold or a mark in front of a pose is reported before any other mistake. A section
  with no pose is reported on its own heading's line.
- An overrun is reported on standard error as well as on the sheet.
- Times are minutes and seconds, so an hour and a quarter is 75:00.
