# Reviews

## 2027-01-07, at 8505b4f
One minor bug. No wrong count, start or total, no lost pose and no panic. The classes below use
examples/poses.txt, unless a pose list is given.

### Bug
**`~` mirrors a name that says "right", if "angle" begins the next phrase.** It takes an unusual name.
- Input: the pose list `TW | Twist to the right, angle the knee | floor | sided | 3`, and the class
  `TW R ~`, with `--minutes 1`.
- The right answer is a mistake on line 1, with exit code 2. README.md and NOTES.md say that `~` refuses
  a name that says left or right. The one exception is "Right Angle", and this "right" is a side. The
  same name with "bend" for "angle", or "left" for "right", is refused.
- The program exits with 0, and cues the second side as `Twist to the right, angle the knee  left`.
  `Lunge Right (angle the back foot)` gets through too.

### For the owner to decide
These follow README.md or NOTES.md as they're written, but could hurt a class.
1. **A time is rounded with no warning, and the differences add up.** `(CAT 0:15, COW 0:15) x10` is
   five minutes as written. With `--minutes 5 --breath 4` it's an overrun of 0:20, and nothing says that
   rounding is the cause. And `SAV 0:31-0:33` is held for 0:30 at 5 seconds, though SPEC.md says that
   holds stay within your limits. This is the open question in NOTES.md.
2. **A `#` in a heading's name silently drops its time.** With the three lines `DD`, `= Flow #2 @ 1:00`
   and `SAV`, and `--minutes 5`, a section called "Flow" starts at 0:30 with no "Off time" line.
   `= Flow 2 @ 1:00` gets one.
3. **Filling the class can make like holds very unlike.** `CAT 1-8 x7, COW 1-8 x8` with `--minutes 6`
   gives each Cat 8 breaths and each Cow 2. With 4 and 5, the class would end just 0:20 early.
4. **A side that's written another way is mirrored as it is.** `Lunge (R)` is cued as
   `Lunge (R)  left`. You've already accepted this one.

### What was tried
- About 19,000 drawn classes, against a separate model that tries every choice of counts. They mixed
  times and breaths, usual holds, nested repeats and mirrors, and timed sections, at 1 to 11 seconds a
  breath. Every sheet and exit code agreed, apart from the columns' padding, which wasn't compared.
- The edges of holds and headings: malformed and mixed times, other dashes, times under a breath,
  `-0:00`, and the largest numbers that holds and options allow.
- Odd text: byte order marks, UTF-16, no-break spaces, accents, wide and control characters, and names
  or abbreviations that look like sides, repeats or comments.
- Files: empty, missing, swapped, doubled, cut short at each byte, through a link or a pipe, a sheet fed
  back as a class, and a full or closed output.
- Size: a million lines of times (1.3 s), 80,000 written poses (3.7 s), 200,000 nested brackets, and
  215,000 rows with memory set to 256 MB.
