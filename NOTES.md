# Notes

## Open questions
- The spec doesn't say what makes a transition abrupt. Here it's a move straight from a standing
  pose to a floor pose, or back. With only those two levels no class could avoid the mark, so the
  pose list may also call a pose `between`, such as a forward fold or a lunge.
- The spec doesn't say where the teacher's limits are written. Here each hold in the class has its
  own, and the pose list may give a usual hold for when the class gives none. The class wins if
  both do.
- The spec doesn't say what happens if the holds can't stretch far enough. Here the class ends
  early, and the sheet says by how much.
- The spec only asks for the same counts in a mirrored passage. Here all the rounds of a repeat share
  a count too, and so does a sided pose wherever it has the same limits. That can leave time spare:
  `DD 1-2 x20` leaves 1:20 of 3 minutes, and `W2 R 3-8 ~, DD 2, W2 R 3-8 ~` leaves 0:10 of 2.
  Fitting each round or passage separately would fill both, less evenly.
- The spec doesn't say whether two sides that are written out by hand are a mirrored passage. Here
  they only stay even if their limits are the same, so `W2 R 3-8, W2 L 3-9` can get 7 and 8. They
  could share a count wherever their limits overlap.
- The spec doesn't say how far back the mark reaches. Here it takes one pose or one bracket, so
  `W2 R, TRI R ~` does W2 on the right only, with no warning. It could take the whole line, or the
  sheet could point out a pose that's done on just one side.
- The spec swaps every left and right, but doesn't say whether that includes a pose's name. Here `~`
  refuses a name with either word. It could rewrite the name instead. A side that's written another
  way, such as "Lunge (R)" or in another language, isn't noticed.
- The spec gives no largest class. Here one is refused if either file, its poses or its length could
  need more than half of the computer's memory, so the limit differs between computers.

## Rules that must always hold
1. Every pose that I planned is on the sheet, in my order, even if the class runs over.
2. The other side that `~` adds swaps every left and right, and holds each pose for just as many
   breaths.
3. Every hold is a whole number of breaths within my limits.
4. If my class can fit, it doesn't run over, and it ends as near to the end as my limits and the
   shared counts allow. The reason that I'm given for any spare time is true.
5. If it can't fit, I'm told by how much, and no hold is longer than it has to be.
6. Each pose starts when the one before it ends.
7. Every abrupt transition is marked, and no other is.
8. My holds stretch in proportion to their ranges, as far as filling the class allows.
9. Each printed row has its pose's start, name, side, breaths and mark.

## Other rules
- A pose without sides is fitted afresh each time that it's written.
- Two lines of the pose list that differ only in their abbreviations are the same pose.
- Filling the class comes before proportion, even where that gains just one breath.
- A hold's share may be rounded down or up, and not always to the nearer whole breath.
- An abbreviation is one word, and can't be `L`, `R`, a breath count or a repeat such as `x2`.
- `~` is refused after a passage with no sides, and straight after another `~`, since both are
  nearly always slips. Empty brackets, `x0`, a hold of 0 and a class with no poses are refused too.
- A mirrored passage repeats its poses that have no sides too.
- A mistake stops the program before it prints a sheet. Only the first is reported, with its line.
- An overrun is reported on standard error as well as on the sheet.
- Times are minutes and seconds, so an hour and a quarter is 75:00.
