# cues

Expands a yoga teacher's pose shorthand into a timed cue sheet. It writes out repeats and second
sides, stretches the adjustable holds to fill the class, and marks abrupt transitions.

Build it with `stet build`, which writes tmp/main. Give it your pose list, your class and the length:

    $ cat examples/short.txt
    CHILD, (CAT COW) x2, DD 3
    (W2 R 4-8, TRI R) ~    # and again on the other side
    SAV 12-36

    $ tmp/main examples/poses.txt examples/short.txt --minutes 5
    Start  Pose          Side   Breaths  Limits
     0:00  Child's Pose               8  5-12
     0:40  Cat                        1
     0:45  Cow                        1
     0:50  Cat                        1
     0:55  Cow                        1
     1:00  Downward Dog               3
     1:15  Warrior II    right        6  4-8
     1:45  Triangle      right        5  3-8
     2:10  Warrior II    left         6  4-8
     2:40  Triangle      left         5  3-8
     3:05  Savasana                  23  12-36   ! abrupt: standing to floor
     5:00  End

    Fills the 5:00 class exactly.

A breath takes 5 seconds, or the whole number that you give as `--breath 4`. The class can be `-`,
for standard input. examples/morning.txt is a longer one, for `--minutes 20`.

## The pose list
Each line has an abbreviation, a name and a level. After those, write `sided` if the pose has a left
and a right, and its usual hold if it has one.

    TAD | Mountain     | standing
    W2  | Warrior II   | standing | sided | 3-8
    DD  | Downward Dog | between  |       | 5
    SAV | Savasana     | floor

Going straight from a `standing` pose to a `floor` pose, or back, is marked as abrupt. A move into or
out of a `between` pose never is. Keep left and right out of the names, which are printed as they are.

## The shorthand
| Write | For |
|-|-|
| `DD 5` | a hold of 5 breaths |
| `DD 4-8` | an adjustable hold, of 4 to 8 breaths |
| `DD` | the pose's usual hold |
| `W2 R 5`, `W2 L 5` | a side, which every sided pose needs |
| `(CAT COW) x3` | three rounds in all |
| `(W2 R, TRI R) ~` | this, and then again on the other side |

`x3` and `~` apply to the pose or the bracket just before them, on the same line. Brackets can nest
and span lines. Commas are optional, capitals don't matter, and `#` starts a comment in either file.

## Fitting the class
An adjustable hold gets one count for both sides and all its rounds. If you write a sided pose more
than once, those with the same limits share a count, and those with different limits are fitted
separately. So `W2 R 3-8, W2 L 3-8` is always even, but `W2 R 3-8, W2 L 3-9` may not be.

The class is made as full as it
can be without running over, and as far as that allows, the holds stretch in proportion to their
ranges. The sheet's last line gives any time that's spare. If the class can't fit, the whole sheet is
still printed, with every hold at its shortest, and the last line gives the overrun.

The exit code is 0 if the class fits, 1 for an overrun, 2 for a mistake in a file or an option, and 3
if the sheet couldn't be written.

Only memory limits a class's size. A million poses take up to 410 MB, and a million spare breaths to
share out take up to 40 MB. If the marks or the length would need more than half of the computer's
memory, the class is refused as a mistake. Should memory run out anyway, as it can with a gigantic
file or pose name, the exit code is 102. A code of 101 means a bug in this program.

## What's proved, and what's tested
These are proved, for every class that gets a sheet:
- The other side has the same poses in the same order, with every left and right swapped. A repeat
  adds just the rounds that were asked for.
- Timing drops no pose and changes no order, even in an overrun.
- Every hold is whole breaths within its limits, and is the same on both sides and in every round.
- If any such counts would fit the class, it doesn't run over, and no others would fill it better.
  Otherwise the overrun is the smallest possible. (Here a sided pose that's written twice with the
  same limits counts as one hold.)
- Each pose starts when the one before it ends.
- Every move straight between standing and the floor is marked, and no other is.

Reading the two files, including which passage a mark applies to and which holds count as one, is
only tested. So are how evenly the holds stretch, the printed text and the exit codes. Freedom from
crashes isn't proved: indexes and arithmetic are checked as the program runs.
