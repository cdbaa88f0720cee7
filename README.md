# cues

Expands a yoga teacher's pose shorthand into a timed cue sheet. It writes out repeats and second
sides, stretches the adjustable holds to fill the class and start its sections on time, marks abrupt
transitions, and points out poses whose sides are uneven.

Build it with `stet build`, which writes tmp/main. Give it your pose list, your class and the length:

    $ cat examples/short.txt
    CHILD, (CAT COW) x2, DD 3
    (W2 R 4-8, TRI R) ~    # and again on the other side
    SAV 12-36

    $ tmp/main examples/poses.txt examples/short.txt --minutes 5
    Start  Pose          Side   Breaths  Limits
     0:00  Child's Pose               8  5-12
     0:40  Cat                        1
     0:45  Cow                        1
     0:50  Cat                        1
     0:55  Cow                        1
     1:00  Downward Dog               3
     1:15  Warrior II    right        6  4-8
     1:45  Triangle      right        5  3-8
     2:10  Warrior II    left         6  4-8
     2:40  Triangle      left         5  3-8
     3:05  Savasana                  23  12-36   ! abrupt: standing to floor
     5:00  End

    Fills the 5:00 class exactly.

A breath takes 5 seconds, or the whole number that you give as `--breath 4`. The class can be `-`,
for standard input. examples/morning.txt is a longer one, for `--minutes 20`.

## The pose list
Each line has an abbreviation, a name and a level. After those, write `sided` if the pose has a left
and a right, and its usual hold if it has one.

    TAD | Mountain     | standing
    W2  | Warrior II   | standing | sided | 3-8
    DD  | Downward Dog | between  |       | 5
    SAV | Savasana     | floor    |       | 5:00
    CAT | Cat          | floor

Going straight from a `standing` pose to a `floor` pose, or back, is marked as abrupt. A move into or
out of a `between` pose never is.

A name that's only spaces and direction marks is a missing name, here or in a heading.

Names are printed as they are, so `~` refuses to mirror a pose whose name has the word "left" or
"right". "Right Angle" is fine, with just spaces or just a hyphen between its words. A side that's
written another way, such as "Lunge (R)", isn't noticed.

## The shorthand
| Write | For |
|-|-|
| `DD 5` | a hold of 5 breaths |
| `DD 4-8` | an adjustable hold, of 4 to 8 breaths |
| `SAV 5:00`, `PIG R 1:00-2:00` | a hold by the clock, fixed or adjustable |
| `DD` | the pose's usual hold |
| `W2 R 5`, `W2 L 5` | a side, which every sided pose needs |
| `(CAT COW) x3` | three rounds in all |
| `(W2 R, TRI R) ~` | this, and then again on the other side |
| `= Floor`, `= Floor @ 30:00` | a section's heading, on a line of its own |

`x3` and `~` apply to the pose or the bracket just before them, on the same line. Brackets can nest
and span lines. Commas are optional, capitals don't matter, and `#` starts a comment in either file,
unless it's straight before a digit in a heading's name, as in `= Flow #2 @ 1:00`.

Holds, sides, repeats and `~` go after their pose. It's a mistake if one or more of them have a comma
just before and a pose or `(` just after on the same line, as in `TAD, 5 CAT` or `TAD, x3 (CAT COW)`.
`(CAT COW), x3` and `W2 R, 5, TAD` are fine.

## Holds by the clock
Wherever you can write a hold, in the class or the pose list, you can write a time: minutes, a colon
and two digits of seconds. It's turned into breaths at that run's `--breath`, and from there on it's
like any other hold. So `SAV 5:00` is `SAV 60` at 5 seconds, and `SAV 75` at 4.

    $ cat examples/clock.txt
    CHILD 0:30, DD 5
    PIG R 1:00-2:00 ~
    SAV 5:00

    $ tmp/main examples/poses.txt examples/clock.txt --minutes 9 --breath 4
    Start  Pose          Side   Breaths  Limits
     0:00  Child's Pose               7
     0:28  Downward Dog               5
     0:48  Pigeon        right       24  15-30
     2:24  Pigeon        left        24  15-30
     4:00  Savasana                  75
     9:00  End

    Rounded to whole breaths: 1 hold, from 0:30 to 0:28 in all.
    Fills the 9:00 class exactly.

A time needn't be a whole number of breaths. A range keeps just the counts that last within it, so
`1:00-2:00` is `9-17` at 7 seconds. A range with no count inside it, such as `0:31-0:33` at 5 seconds,
is a mistake, and you're told the nearest counts and their times. If it's a usual hold, the mistake is
on the line of the class that uses it, and it stops nothing while it's unused.

A single time, or two equal ones, gets the nearest count, and at least 1. Of two that are equally near
it gets the shorter, as Child's Pose does above. If any row's length then differs from its time, the
"Rounded" line comes first below the table, in an overrun too. It counts just those rows, with every
round and side, and gives their total as written and as held, even if those are equal. It changes no
row and no exit code.

A hold can't be `0:00` or start there. A range has the shorter time first, and can't mix a time with
breaths, as `8-1:00` does. A word made only of digits, colons, dashes and full stops counts as a hold,
so it can't be an abbreviation.

## Fitting the class
An adjustable hold gets one count for both sides and all its rounds. If you write a sided pose more
than once, those with the same limits share a count, and those with different limits are fitted
separately. So `W2 R 3-8, W2 L 3-8` is always even, but `W2 R 3-8, W2 L 3-9` may not be.

With those shared counts, the class is made as full as it can be without running over, and as far as
that allows, the holds stretch in proportion to their ranges. Holds with the same limits and equally
many rows differ by one breath at most, unless a heading with a time comes between them. The sheet's
last line gives any time that's spare, and whether your limits or the shared counts are the cause. If
the class can't fit, the whole sheet is still printed, with every hold at its shortest, and the last
line gives the overrun.

The exit code is 0 if the class fits, 1 for an overrun, 2 for a mistake in a file or an option, and 3
if the sheet couldn't be written.

Only memory limits a class's size. A million poses take about 500 MB, or more if a name is long, and a
million spare breaths to share out take up to 40 MB. If a file, the poses or the length could need
more than half of the computer's memory, the class is refused as a mistake. Should memory run out
anyway, the exit code is 102, unless the system kills the program first. A code of 101 means a bug in
this program.

## Sections
A line that begins with `=` is a heading, and its section runs to the next heading or the end. After
`@`, you can give the start that you want, in minutes and seconds. With a minus, that counts back from
`--minutes`.

    $ cat examples/sections.txt
    = Warm-up
    CHILD, DD
    = Standing @ 1:00
    W2 R ~, FOLD
    = Savasana @ -2:00
    SAV

    $ tmp/main examples/poses.txt examples/sections.txt --minutes 5
    Start  Pose          Side   Breaths  Limits
    == Warm-up (lasts 1:00)
     0:00  Child's Pose               8  5-12
     0:40  Downward Dog               4  3-6

    == Standing (lasts 1:25)
     1:00  Warrior II    right        8  3-8
     1:40  Warrior II    left         8  3-8
     2:20  Forward Fold               1

    == Savasana (lasts 2:35)
     2:25  Savasana                  31  24-60
     5:00  End

    Off time: Savasana starts at 2:25, 0:35 before the 3:00 you asked for.
    Fills the 5:00 class exactly.

Poses may come before the first heading. A heading needs a name and at least one pose, and can't be
inside brackets. A time has to be from 0:00 to before the class's end, and later than those above it.
A heading that has no `@` can't end in a time, so `= Rest -2:00` is a mistake.

Headings with a time cut the class into parts, and those without one change no pose's row. A sided pose
that you write more than once shares a count only within its part, so its sides can come out uneven if
a time falls between them. Holds stay within their limits, and no pause is added. In this order:

1. The whole class is made as full as it can be without running over.
2. The first timed section starts as near to its time as that allows, or at the earlier of two starts
   that are equally near. Then the second does, and so on.
3. Within each part, the holds stretch in proportion to make up that part's total.

A section that misses its time by a breath or more gets an "Off time" line, in an overrun too. That
doesn't change the exit code.

## Uneven sides
If a pose gets more breaths on one side than on the other, the sheet says so just before its last
line. `W2 R 6, TRI R 6 ~` has no brackets, so it mirrors only the Triangle, and you're told:

    Uneven sides: Warrior II has 6 breaths on the right and 0 on the left.

The totals are for the whole class as it was fitted, however many rows make them up. Rows with exactly
the same printed name are one pose, whatever their abbreviations, and rows without a side don't count.
Names that look alike but are encoded differently, such as one with a no-break space, are different
poses. Each uneven pose gets one line, in the order of their first rows with a side. You may have meant
it, so the class and the exit code aren't changed.

## What's proved, and what's tested
These rules are proved for every class that gets a sheet. The proofs start from the words of your class
and the poses in your list, so reading those from the files is only tested. So is laying out the table.

Poses and holds:
- Every pose that you wrote is on the sheet, in your order, even in an overrun. It has the side and the
  limits that you wrote, or else its usual hold. Only `~` and repeats add other poses.
- `~` and a repeat take the whole of the pose or the bracket before them, with any `~` or repeat that
  it already has. `~` adds the same poses in the same order, with every `L` and `R` swapped. `x3` makes
  just three rounds.
- A hold that you wrote in breaths in the class has just those limits, whatever `--breath` is.
- A hold that you wrote as a time in the class is turned into breaths as "Holds by the clock" says. It
  never lasts outside a range, and it's less than a breath from a single time.
- Every hold is a whole number of breaths within its limits. For a time, those are the limits in
  breaths that it was turned into.
- A pose that you wrote once has the same count in every round, and on the side that `~` adds. Two that
  you wrote separately share a count if they're the same sided pose, with the same limits, in the same
  part. Otherwise each is fitted by itself.

Fitting, within your limits and those shared counts:
- If the class can fit, it doesn't run over, and it's as full as it can be. Otherwise the overrun is as
  small as it can be.
- Each timed section starts as near to its time as a full class and the timed sections before it allow,
  and at the earlier of two starts that are equally near.
- Within each part, the holds stretch in proportion as far as the part's total allows. A hold's share
  is what it would get if they all stretched by the same fraction of their ranges. No other counts with
  that total would bring the furthest hold nearer to its share, ignoring fractions of a breath. A class
  without timed sections is one part.
- Within each part, holds with the same limits and equally many rows differ by one breath at most.

With timed sections, these four rules rely on a check that's made on every run, and isn't proved to
pass: that each part makes up the total chosen for it. If it failed, you'd get no sheet.

The sheet:
- Each pose has a row with its start, name, side, breaths and limits, and starts when the one before it
  ends.
- Every move straight between standing and the floor is marked as abrupt, and no other is.
- Each heading is printed above its first pose, with how long its section really lasts. Nothing else is
  added to the table.
- There's one "Rounded" line if any row misses its single time, and otherwise none. It counts just those
  rows, with every round and side, and gives their true totals as written and as held.
- Each section that misses its time by a breath or more gets one "Off time" line, with its true start,
  and no other section does.
- Each pose whose right and left totals differ gets one "Uneven sides" line, with those totals, and no
  other pose does. If every sided pose is inside a passage that `~` mirrors, there are no such lines.
- Headings and the "Rounded", "Off time" and "Uneven sides" lines are worded as in the examples above.
  The "Rounded" line comes first, then "Off time" lines in class order, and then the uneven poses, in
  the order of their first rows with a side.
- The last line gives the size of any overrun or spare time.
- The sheet is for all of the class and the pose list that were read, with your `--minutes` and
  `--breath`. It's printed once, and nothing else goes to standard output.
- Exit code 0 means that the sheet was written and the class fits, and 1 that it was written and the
  class runs over. That leaves out a run that stops at its options, as `--help` does.

These are only tested:
- Reading your files: opening the ones that you named, splitting them into lines, comments and words,
  and telling a heading, a hold or a repeat from an abbreviation.
- Reading a heading's name and time, reading the pose list with its usual holds and their times, and
  finding a pose in that list.
- That a correct class is accepted and a mistake is refused, with the right message and exit code. That
  includes a class that's too large for memory, mirroring a name with "left" or "right" in it, a hold or
  a mark in front of a pose, a missing name, and a heading's time without its `@`.
- Laying out the table: its titles, its columns, and one line for each row, which a heading's place
  relies on.
- That sides are added up under the name that the table shows.
- The rest of the last line, such as the reason that time is spare.
- That giving sections times never makes a class run over or leaves it less full, and that a heading
  without a time changes nothing else on the sheet.
- That apart from the "Rounded" line, an accepted time gives the same sheet and exit code as the same
  hold in breaths.

src/shorthand_meaning.stet says what the proofs take each word to mean. The tests also compare whole
sheets for random classes with a plain model, in src/model.tests.

It isn't proved that the program never crashes, or that a run ends. Indexes, arithmetic and each step
of the search for a fit are checked as it runs. Fitting takes time in proportion to the adjustable
holds times the spare breaths. Reading can take time in proportion to the square of the poses that are
written out, such as 10 seconds for 80,000.
