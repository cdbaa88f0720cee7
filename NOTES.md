# Notes

## Open questions
None.

## Rules that must always hold
1. Every pose that I planned is on the sheet, in my order, even if the class runs over.
2. The other side that `~` adds swaps every left and right, and holds each pose for just as many
   breaths.
3. Every hold is a whole number of breaths within my limits. No hold lasts outside a range that I
   wrote.
4. If my class can fit, it doesn't run over, and it ends as near to the end as my limits and the
   shared counts allow. The reason that I'm given for any spare time is true.
5. If it can't fit, I'm told by how much, and no hold is longer than it has to be.
6. Each pose starts when the one before it ends.
7. Every abrupt transition is marked, and no other is.
8. Within each part of my class, the holds stretch in proportion to their ranges, as far as making up
   that part's total allows. Only a heading with a time begins a new part.
9. Each printed row has its pose's start, name, side, breaths and mark.
10. Every pose that gets more breaths on one side than on the other is pointed out once, with its true
    totals, and no other pose is.
11. A class in which every sided pose is inside a passage that `~` mirrors is never called uneven.
12. Pointing out a pose changes no row of the sheet and no exit code.
13. Giving sections times never makes a class run over that would have fitted, and never leaves it
    less full.
14. Each timed section starts as near to its time as a full class and the timed sections before it
    allow, and at the earlier of two starts that are equally near.
15. Every miss of a breath or more is reported truly, and no other is.
16. A heading without a time changes no pose's row, nothing below the table and no exit code.
17. Apart from the "Rounded" line, an accepted time gives the same sheet and exit code as that same
    hold written in breaths.
18. Changing `--breath` never changes the count of a fixed hold that I wrote in breaths.
19. The "Rounded" line truly counts every row that misses its single time, and no other.
20. Within a part, holds with the same limits and equally many rows differ by one breath at most.

## Other rules
- A transition is abrupt if it goes straight from standing to the floor, or back. A move into or out
  of a `between` pose never is.
- Limits that are written in the class win over the pose list's usual hold.
- If the holds can't stretch far enough, the class ends early, with exit code 0.
- `~` takes one pose or one bracket, so `W2 R, TRI R ~` does W2 on the right only.
- All the rounds of a repeat share a count, and so does a sided pose wherever it has the same limits
  within one part, even if that leaves time spare. Two sides with different limits, or in different
  parts, are fitted separately.
- `~` refuses a name that says left or right, and never rewrites it. A side that's written another
  way, such as "Lunge (R)", isn't noticed. The hyphen in "Right-Angle" may be a word processor's, but
  not a dash.
- A class is refused if either file, its poses or its length could need more than half of the
  computer's memory, so the limit differs between computers.
- Sides are added up by the name that the table prints, which shows a tab or another control character
  as U+FFFD, and leaves out invisible direction marks. An "Uneven sides" line has that name too.
- The direction marks are U+200E, U+200F and U+061C. A name of some other invisible character, such as
  U+200B, isn't taken to be missing.
- Where a sided pose shares a count, all its rows in that part make one hold, for rule 20.
- A pose without sides is fitted afresh each time that it's written.
- For fitting, two lines of the pose list are the same pose if only their abbreviations differ. Their
  usual holds are compared in breaths.
- Filling the class comes before proportion, even where that gains just one breath.
- A hold's share may be rounded down or up, and not always to the nearer whole breath.
- An abbreviation is one word, and can't be `L`, `R`, a repeat such as `x2`, or made only of digits,
  colons, dashes and full stops. Nor can it begin with `=`. A repeat has no colon, so `x1:2` will do.
- A range of times is checked as it's written, so `0:32-0:31` is refused at any `--breath`, though both
  ends may come to the same count. Two equal times are a fixed hold.
- A heading's minutes may have leading zeros. Its minus is a plain `-`, straight before the digits, so
  a word processor's dash is refused there.
- A heading's name ends in a time if its last visible characters are a digit, a colon and 00 to 59,
  whatever comes before them. So `= John 3:16` is refused, and `= Rest (2:00)` is just a name.
- A section with no pose is reported on its own heading's line.
- `~` is refused after a passage with no sides, and straight after another `~`, since both are
  nearly always slips. Empty brackets, `x0`, a hold of 0 and a class with no poses are refused too.
- A mirrored passage repeats its poses that have no sides too.
- A mistake stops the program before it prints a sheet. Only the first is reported, with its line.
  Within a line, a hold or a mark in front of a pose is reported before any other mistake.
- An overrun is reported on standard error as well as on the sheet.
- Times are minutes and seconds, so an hour and a quarter is 75:00.
