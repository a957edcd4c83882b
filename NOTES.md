# Notes

## Open questions about the spec
- **Should a name whose own brackets don't pair up be marked in some other way?** It gets the usual
  one pair, so `(A) × (B) × (C)` could be from seed of a lot named `(A)` or of one named `A) × (B`.
  That falls short of rule 8 in a chart that has such names. The picture still tells them apart.

## Rules that must always hold
1. The parent that bore the seed is on the left of every cross.
2. A folded run says exactly how many generations it stands for.
3. A lot that's used anywhere else in the chart is never hidden in a run.
4. Pollen that I don't know is never shown as selfing.
5. Every ancestor of my lot is drawn or counted in a run, and no other lot is.
6. Each dated lot that's drawn is in its own season's row, below its parents, and nothing covers it.
7. A notebook that contradicts itself is refused, with the line to mend, and is never overwritten.
8. From the outline alone, I can tell which parent bore the seed, even when lots are named after
   their crosses.
9. A name in Latin, Greek or Cyrillic letters stays inside its box.

## Other rules
- A lot that's named as both parents is selfed. A breeder writes `sib` for two plants of that lot.
- The first cross isn't a backcross. Donor × R, and then three more crosses to R, is drawn as one
  cross and a run of 3 generations, as in the usual "BC3".
- A run of backcrosses is split where its direction changes, since one step can't have the seed parent
  on the left for both.
- A cross is a backcross if one side is a parent of the other, or a parent of the cross that the other
  was selfed from. A cross to a more distant ancestor is an ordinary cross.
- A lot that's used more than once is drawn in full at the highest step that uses it.
- A parent may be from the same season as its offspring, but not from a later one.
- A winter belongs to the year in which it begins, so it follows that year's autumn.
- A year by itself comes before that year's named or numbered seasons. So a lot dated `2020` with a
  parent from `2020 spring` or `2020-1` is refused, and the message says to give the lot a season.
  No other message about a later season says that.
- A mistake anywhere in the notebook stops the chart, even if it's outside the chosen lot's history.
- Lots' names are matched whatever their case and spacing, and the words for kinds of pollen, such as
  `self` and `OP`, can't be names.
- If the notebook comes through a pipe, `-o` replaces only an earlier chart or an empty file, since
  any other file could be the notebook.
- In the outline and in a run's tooltip, a name in a script such as Hebrew or Arabic has an invisible
  left-to-right mark at each end, so that the seed parent is still shown on the left. The marks go
  inside any brackets that the outline adds.
- One year can't have both named and numbered seasons.
- A season in which only folded lots were made has no row.
