# Reviews

## 2027-01-07, second review, at f9189da
One minor bug, in fitting. No wrong start or total, no lost pose and no panic. The code hasn't changed
since the review below, so its bug is still there. The classes use examples/poses.txt, unless other
poses are named.

### Bug
**Two holds with the same limits and rounds can end up 2 to 5 breaths apart, when an even share would
fill the class just as well.**
- Input: the class `(W1 R, W2 R) ~ x2, DD 3-8 x3`, with `--minutes 5`.
- The right answer is 6 breaths for both Warriors, and 4 for the Dog. Rule 8 in NOTES.md says that holds
  stretch in proportion as far as making up the total allows. Both Warriors are 3-8 and done four times,
  and with 6, 6 and 4 written in, the program says "Fills the 5:00 class exactly." It isn't rounding,
  since each share is about 5.5.
- The program gives Warrior I 7 breaths and Warrior II 5, with exit code 0.
- A wider case: `(W1 R 5-12, W2 R 5-12) ~ x5, DD 8-20 x7` with `--minutes 25` gives the Warriors 6 and
  10. With 8 and 8, and the Dog's 20 unchanged, the class is filled exactly too.
- With usual holds: `(TAD FOLD PLANK COBRA DD) x5, (W1 R, W2 R, TRI R) ~ x3, SAV 2:00` with
  `--minutes 15` gives the standing poses 8, 6 and 6. With 7, 7 and 6 it also ends at 14:55.

It showed in 191 of 18,617 drawn classes with many repeats. Sides, limits and totals stay right. The
proved rule in README.md allows it, since that speaks only of the furthest hold. Unlike item 3 in the
review below, the uneven counts gain no time.

### For the owner to decide
These follow README.md as it's written, but could hurt a class.
1. **A count or a repeat reaches back over a comma, with no warning.** `TAD, x3 (CAT COW)` does Mountain
   three times, and Cat and Cow once. `TAD, 5 CAT, 5 COW` holds Mountain and Cat for 5 breaths, and Cow
   for 1. Both exit with 0.
2. **A time or poses on a heading's line silently become its name.** With the three lines `DD`,
   `= Rest -2:00` (no `@`) and `SAV`, and `--minutes 5`, Savasana starts at 0:30 with no "Off time" line.
   `= Standing: W2 R ~, TRI R ~` above another pose gives those two no rows. The heading does show the
   text.
3. **Filling the last seconds can move a section by over a minute.** Take the lines `(CAT COW DD) x5`,
   `= Standing @ 2:05`, `(W1 R, W2 R) ~ x2` and `SAV 5:00`, with `--minutes 12`. Standing starts 1:15
   late, and you're told. On time, the class would end just 0:15 early. It's the order that you asked for.
4. **Names that look the same can count as two poses.** If two lines of the pose list say "Warrior II",
   one with a no-break space, then 3 breaths on the right by one and 3 on the left by the other get two
   "Uneven sides" lines. So does "Vīrabhadrāsana", with its accents encoded in two ways.

### What was tried
- The worst fit that the claims permit: about 32,000 classes, looking for like holds with unlike counts.
- 3,000 classes of up to 314 rows, too long for the last review's model, each compared with itself: with
  sides swapped, with untimed headings, and with times counted from the start and from the end. All
  agreed, and the check that each part makes up its total never failed.
- 20,000 jumbles of marks, headings and huge numbers, with huge options too. Each got a sheet or a refusal.
- Slips that look like shorthand, such as `DD 4 - 8`, `DD 1,000`, `4~8`, `x 3` and `SAV 5.00`, and names
  in Devanagari, Hebrew and emoji.
- Repeated, joined and malformed options, folders as files, a file name that isn't UTF-8, closed
  standard input, and a closed or full standard error.
- 71,000 rows with long names and headings, at the limit for 256 MB of memory. They took at most 96 MB.

README.md's list of what's proved wasn't checked again, as the issue asked.

## 2027-01-07, at 8505b4f
One minor bug. No wrong count, start or total, no lost pose and no panic. The classes below use
examples/poses.txt, unless a pose list is given.

### Bug
**`~` mirrors a name that says "right", if "angle" begins the next phrase.** It takes an unusual name.
- Input: the pose list `TW | Twist to the right, angle the knee | floor | sided | 3`, and the class
  `TW R ~`, with `--minutes 1`.
- The right answer is a mistake on line 1, with exit code 2. README.md and NOTES.md say that `~` refuses
  a name that says left or right. The one exception is "Right Angle", and this "right" is a side. The
  same name with "bend" for "angle", or "left" for "right", is refused.
- The program exits with 0, and cues the second side as `Twist to the right, angle the knee  left`.
  `Lunge Right (angle the back foot)` gets through too.

### For the owner to decide
These follow README.md or NOTES.md as they're written, but could hurt a class.
1. **A time is rounded with no warning, and the differences add up.** `(CAT 0:15, COW 0:15) x10` is
   five minutes as written. With `--minutes 5 --breath 4` it's an overrun of 0:20, and nothing says that
   rounding is the cause. And `SAV 0:31-0:33` is held for 0:30 at 5 seconds, though SPEC.md says that
   holds stay within your limits. This is the open question in NOTES.md.
2. **A `#` in a heading's name silently drops its time.** With the three lines `DD`, `= Flow #2 @ 1:00`
   and `SAV`, and `--minutes 5`, a section called "Flow" starts at 0:30 with no "Off time" line.
   `= Flow 2 @ 1:00` gets one.
3. **Filling the class can make like holds very unlike.** `CAT 1-8 x7, COW 1-8 x8` with `--minutes 6`
   gives each Cat 8 breaths and each Cow 2. With 4 and 5, the class would end just 0:20 early.
4. **A side that's written another way is mirrored as it is.** `Lunge (R)` is cued as
   `Lunge (R)  left`. You've already accepted this one.

### What was tried
- About 19,000 drawn classes, against a separate model that tries every choice of counts. They mixed
  times and breaths, usual holds, nested repeats and mirrors, and timed sections, at 1 to 11 seconds a
  breath. Every sheet and exit code agreed, apart from the columns' padding, which wasn't compared.
- The edges of holds and headings: malformed and mixed times, other dashes, times under a breath,
  `-0:00`, and the largest numbers that holds and options allow.
- Odd text: byte order marks, UTF-16, no-break spaces, accents, wide and control characters, and names
  or abbreviations that look like sides, repeats or comments.
- Files: empty, missing, swapped, doubled, cut short at each byte, through a link or a pipe, a sheet fed
  back as a class, and a full or closed output.
- Size: a million lines of times (1.3 s), 80,000 written poses (3.7 s), 200,000 nested brackets, and
  215,000 rows with memory set to 256 MB.
