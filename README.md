# cues

`cues` is for a yoga teacher who plans a class in a few lines of shorthand. It writes out your repeats
and second sides, stretches your adjustable holds to fill the class, and prints a timed cue sheet.

## Your first sheet
Run `stet build`, which writes the program to tmp/main. Then give it your pose list, your class and its
length in `--minutes`.

    $ cat examples/short.txt
    CHILD, (CAT COW) x2, DD 3
    (W2 R 4-8, TRI R) ~    # and again on the other side
    SAV 12-36

    $ tmp/main examples/poses.txt examples/short.txt --minutes 5
    Start  Pose          Side   Breaths  Limits
     0:00  Child's Pose               8  5-12
     0:40  Cat                        1
     0:45  Cow                        1
     0:50  Cat                        1
     0:55  Cow                        1
     1:00  Downward Dog               3
     1:15  Warrior II    right        6  4-8
     1:45  Triangle      right        5  3-8
     2:10  Warrior II    left         6  4-8
     2:40  Triangle      left         5  3-8
     3:05  Savasana                  23  12-36   ! abrupt: standing to floor
     5:00  End

    Fills the 5:00 class exactly.

A breath takes 5 seconds, unless you give another whole number, as in `--breath 4`. There's a longer
class in examples/morning.txt, for `--minutes 20`.

## The pose list
Each line has an abbreviation, a name and a level. After those, write `sided` if the pose has a left
and a right, and its usual hold if it has one.

    TAD | Mountain     | standing
    W2  | Warrior II   | standing | sided | 3-8
    DD  | Downward Dog | between  |       | 5
    SAV | Savasana     | floor    |       | 5:00

The sheet marks a move as abrupt if it goes straight from a `standing` pose to a `floor` pose, or back.

## The shorthand
| Write | For |
|-|-|
| `DD 5` | a hold of 5 breaths |
| `DD 4-8` | an adjustable hold, of 4 to 8 breaths |
| `SAV 5:00`, `PIG R 1:00-2:00` | a hold by the clock, fixed or adjustable |
| `DD` | the pose's usual hold |
| `W2 R 5`, `W2 L 5` | a side, which every sided pose needs |
| `(CAT COW) x3` | three rounds in all |
| `(W2 R, TRI R) ~` | this, and then again with left and right swapped |
| `= Floor`, `= Floor @ 30:00` | a section's heading, on a line of its own |

Holds, sides and marks go after their pose. `x3` and `~` take the whole pose or bracket just before
them, on the same line, with any marks that it already has. Brackets can nest and span lines. Commas
are optional, capitals don't matter, and `#` starts a comment in either file.

## How the class is fitted
Every hold is a whole number of breaths within your limits. It has one count for all its rounds and for
the side that `~` adds. A sided pose that you write more than once shares a count too, wherever its
limits are the same. So `W2 R 3-8, W2 L 3-8` is even, but `W2 R 3-8, W2 L 3-9` may not be. Any other
pose is fitted by itself.

The counts are then chosen by these rules, in this order:

1. The class is as full as it can be without running over. If it can't fit, you still get every pose,
   with each hold at its shortest.
2. The first section that has a time starts as near to it as it can, or at the earlier of two starts
   that are equally near. Then the second does, and so on.
3. The holds stretch in proportion to their ranges, as far as the total allows.
4. Holds with the same limits and equally many rows differ by one breath at most.

The sheet's last line gives any overrun. If time is spare, it says how much, and whether your limits or
the shared counts are the cause.

## Sections
A section runs from its heading to the next heading or the end. After `@`, you can give the start that
you want, in minutes and seconds. With a minus, that counts back from the end of the class.

    $ cat examples/sections.txt
    = Warm-up
    CHILD, DD
    = Standing @ 1:00
    W2 R ~, FOLD
    = Savasana @ -2:00
    SAV

    $ tmp/main examples/poses.txt examples/sections.txt --minutes 5
    Start  Pose          Side   Breaths  Limits
    == Warm-up (lasts 1:00)
     0:00  Child's Pose               8  5-12
     0:40  Downward Dog               4  3-6

    == Standing (lasts 1:25)
     1:00  Warrior II    right        8  3-8
     1:40  Warrior II    left         8  3-8
     2:20  Forward Fold               1

    == Savasana (lasts 2:35)
     2:25  Savasana                  31  24-60
     5:00  End

    Off time: Savasana starts at 2:25, 0:35 before the 3:00 you asked for.
    Fills the 5:00 class exactly.

A section that misses its time by a breath or more gets an "Off time" line, since no pause is ever added.

Headings with a time cut the class into parts. Shared counts, and rules 3 and 4 above, apply within each
part, so a pose's sides can come out uneven if a time falls between them.

## Holds by the clock
A time has minutes, a colon and two digits of seconds. It's turned into breaths at that run's
`--breath`, and from there on it's like any other hold.

    $ cat examples/clock.txt
    CHILD 0:30, DD 5
    PIG R 1:00-2:00 ~
    SAV 5:00

    $ tmp/main examples/poses.txt examples/clock.txt --minutes 9 --breath 4
    Start  Pose          Side   Breaths  Limits
     0:00  Child's Pose               7
     0:28  Downward Dog               5
     0:48  Pigeon        right       24  15-30
     2:24  Pigeon        left        24  15-30
     4:00  Savasana                  75
     9:00  End

    Rounded to whole breaths: 1 hold, from 0:30 to 0:28 in all.
    Fills the 9:00 class exactly.

A range keeps just the counts that last within it. A single time, or two equal ones, gets the nearest
count, and at least 1. Of two counts that are equally near, it gets the shorter.

The "Rounded" line counts the rows whose length then differs from their time, with every round and
side, and gives their total as written and as held. It's left out only if there are no such rows.

## Uneven sides
Each pose that gets more breaths on one side than on the other, over the whole class, has a line below
the table. `W2 R 6, TRI R 6 ~` has no brackets, so it mirrors only the Triangle, and you're told:

    Uneven sides: Warrior II has 6 breaths on the right and 0 on the left.

You may have meant it, so the class isn't changed.

## What's proved, and what's tested
A proved rule holds for every class that gets a sheet, where a tested one has only been tried on
examples. The proofs start from the poses in your list and the words of your class, which
src/shorthand_meaning.stet defines. They show that:

- Every pose that you wrote is on the sheet, in your order, with your side and limits or else its usual
  hold. `~` and repeats add just what "The shorthand" says, and nothing else adds a pose.
- A hold that you wrote in the class in breaths has just those limits, whatever `--breath` is. One that
  you wrote there as a time has the limits that "Holds by the clock" gives.
- Limits and shared counts are kept, and the four rules of fitting hold. With timed sections, the four
  rely on a check that each part makes up the total chosen for it. That check is made on every run, and
  isn't proved to pass. If it failed, you'd get no sheet.
- Each pose has a row with its start, name, side, breaths and limits, and starts when the one before it
  ends. Every abrupt move is marked, and no other is.
- Each heading is above its first pose, with its section's true length, and nothing else is added to the
  table.
- The "Rounded", "Off time" and "Uneven sides" lines appear just when they're due, in that order, with
  true numbers and the wording shown above. If every sided pose is inside a passage that `~` mirrors, no
  pose is called uneven.
- The last line has the true size of any overrun or spare time.
- The sheet is for all that was read, with your `--minutes` and `--breath`. It's printed once, and
  nothing else goes to standard output. Exit codes 0 and 1 mean what's said below, unless the run stops
  at its options, as `--help` does.

The rest is only tested, partly by comparing the sheets of random classes with src/model.tests:

- Opening your files, splitting them into lines and words, and telling the kinds of word apart are only
  tested. So are reading a heading, reading the pose list with its usual holds, finding a pose in it, and
  telling which of its lines are the same pose.
- Tests check that a correct class is accepted, and that a mistake gets the right message and exit code.
- They check the table's titles and columns, and that each row takes one line, which a heading's place
  relies on.
- They check that sides are added up under the name that the table shows, and the rest of the last line,
  such as the reason that time is spare.
- They check that sections' times never make a class run over or leave it less full, and that a heading
  without a time changes nothing else.
- They check that a time gives the same sheet and exit code as its breaths, apart from the "Rounded" line.

It isn't proved that the program never crashes, or that a run ends. Indexes, arithmetic and each step of
the search for a fit are checked as it runs.

## Rare cases
**Commas.** Holds, sides or marks are refused if they have a comma just before them, and a pose or `(`
just after on the same line, as in `TAD, 5 CAT`. `(CAT COW), x3` and `W2 R, 5, TAD` are fine.

**Times.** A hold can't be `0:00` or start there. A range has the shorter time first, and can't mix a
time with breaths. A range with no count inside it, such as `0:31-0:33` at 5 seconds, is refused with the
nearest counts and their times. If it's a usual hold, it's refused only on a line of the class that uses
it.

**Headings.** A heading needs a name and at least one pose, and can't be inside brackets, though poses
may come before the first one. Its time has to be from 0:00 to before the class's end, and later than
those above it. Without an `@`, it can't end in a time, so `= Rest -2:00` is refused. A `#` straight
before a digit is part of its name, as in `= Flow #2 @ 1:00`.

**Names.** `~` never rewrites a name, so it refuses one that has the word "left" or "right". "Right
Angle" is fine, with just spaces or just a hyphen between its words, and a side that's written another
way, such as "Lunge (R)", isn't noticed. A pose's or a heading's name counts as missing if it's only
spaces and invisible direction marks.

**Uneven sides.** Rows with exactly the same printed name are added up as one pose, whatever their
abbreviations, but names that only look alike, such as one with a no-break space, aren't. Rows without a
side don't count. The lines come in the order of each pose's first row with a side.

**Proportion.** A hold's share is what it would get if they all stretched by the same fraction of their
ranges. Rule 3 means that no other counts with the same total would bring the furthest hold nearer to its
share, ignoring fractions of a breath.

## Exit codes and limits
The exit code is 0 if the sheet was written and the class fits, and 1 if it was written and the class
runs over. It's 2 for a mistake in a file or an option, 3 if the sheet couldn't be written, and 101 for a
bug in this program. In a script, you can give `-` as the class, to read it from standard input.

Only memory limits a class's size. A million poses take about 500 MB, or more if a name is long, and a
million spare breaths to share out take up to 40 MB. If a file, the poses or the length could need more
than half of the computer's memory, the class is refused as a mistake. Should memory run out anyway, the
exit code is 102, unless the system kills the program first.

Fitting takes time in proportion to the adjustable holds times the spare breaths. Reading can take time
in proportion to the square of the poses that are written out, such as 10 seconds for 80,000.
