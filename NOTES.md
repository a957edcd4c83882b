# Notes

## Open questions about the spec
None.

## Rules that must always hold
1. The parent that bore the seed is on the left of every cross.
2. A folded run says exactly how many generations it stands for. An inbred step also says exactly how
   many of them were sibling crosses, and all the rest were selfings.
3. A lot that's used anywhere else in the chart is never hidden in a run.
4. Pollen that I don't know is never shown as selfing.
5. Every ancestor of my lot is drawn or counted in a run, and no other lot is.
6. Each dated lot that's drawn is in its own season's row, below its parents, and nothing covers it.
7. A notebook that contradicts itself is refused, with the line to mend, and is never overwritten.
8. From the outline alone, I can tell which parent bore the seed, even when lots are named after
   their crosses, so long as a name's own brackets pair up.
9. A name in Latin, Greek or Cyrillic letters stays inside its box, and inside the makeup's panel.
10. Before rounding, my lot's shares add up to exactly the whole. Every founder in its history has one,
    and unknown pollen's share never goes to a founder.
11. A label counts every generation, folded or not, and never counts on across unknown pollen.
12. With `--makeup`, `--short` changes no lot's label, no share and no cytoplasm.
13. `-o` never replaces a notebook, however I run it.
14. The outline's words for unknown pollen and for a sibling never stand for a lot.
15. A name that I copy from the start of an outline's line finds that same lot, unless it shows a `�`.

## Other rules
- A row may leave off its last cells, which count as blank, so a file that's cut short may not be
  noticed.
- A lot whose parents are both unknown is a founder.
- Accents matter in names, and so does whether there's a space: `PI 128216` isn't `PI128216`.
- `--short` doesn't fold a year of unknown pollen.
- A lot that's named as both parents is selfed. A breeder writes `sib` for two plants of that lot.
- The first cross isn't a backcross. Donor × R, and then three more crosses to R, is drawn as one
  cross and a run of 3 generations, as in the usual "BC3".
- A run of backcrosses is split where its direction changes, since one step can't have the seed parent
  on the left for both.
- The chart calls a cross a backcross if one side is a parent of the other, or a parent of the cross
  that the other was selfed from. A cross to a more distant ancestor is drawn as an ordinary cross.
- A lot that's used more than once is drawn in full at the highest step that uses it.
- A parent may be from the same season as its offspring, but not from a later one.
- A winter belongs to the year in which it begins, so it follows that year's autumn.
- A year by itself comes before that year's named or numbered seasons. So a lot dated `2020` with a
  parent from `2020 spring` or `2020-1` is refused, and the message says to give the lot a season.
  No other message about a later season says that.
- A mistake anywhere in the notebook stops the chart, even if it's outside the chosen lot's history.
- In looking for ditto marks, any white space is a space, except a line break or the notebook's
  separator. Every row that has them is reported, even the header or a row that's otherwise blank.
- Lots' names are matched whatever their case, and however many spaces are around or between their
  words. `i`, `ı`, `I` and `İ` are one letter, and a name is shown as its own row spells it.
- The words for kinds of pollen, such as `self` and `OP`, can't be names. `unknown pollen` and
  `its sibling` are matched as names are, so `İTS SİBLİNG` is one of them. The shorter words are matched
  in ASCII letters only, so `Sıb` is a name, though `SIB` in a parent's cell is still the word.
- `-o` says that it would overwrite the notebook if it's known to be that file, and otherwise that it
  isn't a chart. A mistake in the notebook is told before either. A file that can't be read to check it
  is left alone too, with exit code 3.
- A chart with other text before or after it isn't an earlier chart, and nor is half of a picture.
- `-o /dev/stdout >> log` adds to the log, and so does `/dev/stderr`. If the notebook is piped in, the
  log has to be empty or a chart, since it could be the notebook.
- In the outline and in a run's tooltip, a name in a script such as Hebrew or Arabic has an invisible
  left-to-right mark at each end, so that the seed parent is still shown on the left. The marks go
  inside any brackets that the outline adds.
- One year can't have both named and numbered seasons.
- A season in which only folded lots were made has no row.
- A name whose own brackets don't pair up gets the usual one pair, and no other mark.
- `--makeup` draws and folds the same lots. So a lot can have a `BC` label, and be drawn as an ordinary
  cross.
- A founder, or a lot from unknown pollen, has no label. Selfing from there gives `S1`, `S2` and so on,
  and a sibling cross there keeps its seed parent's label, or lack of one.
- An ordinary cross is `F1`, and each later selfing or sibling cross adds one. For labels, a cross of
  two `F1` lots that have the same two parents, either way round, is a sibling cross. No other cross of
  close relatives is.
- A backcross is `BC1F1`, and selfing or sibling crosses go on to `BC1F2`. The first number rises if the
  lot that's crossed back has a `BC` label for that same parent, whichever bears the seed. A backcross
  to another parent starts again at 1.
- For labels, a backcross is whatever the chart calls one. So is a cross where one side, followed back
  past all its selfing and sibling crosses, reaches a lot that has the other side as a parent.
- In that test, and in numbering backcrosses, a lot that comes from a founder by selfing and sibling
  crosses alone counts as that founder.
- A founder is all itself, a cross gets half from each parent, and selfing and sibling crosses change
  nothing. A lot from unknown pollen gets half from its seed parent and half from unknown pollen.
- The cytoplasm is from the founder that's reached by following seed parents only.
- Shares are exact until they're rounded to a tenth of a percent, halves up. `<0.1%` stands for `0.0%`,
  and `>99.9%` for a `100.0%` that's short of the whole.
- Founders come largest exact share first, with ties in the order of the notebook's rows. All unknown
  pollen is one line after them, if there's any.
- In the outline, a label follows the name that begins its line, and the makeup follows the last
  season. The makeup's names get no round brackets.
- In the picture, a label has its own line under the name, only where its lot is drawn in full, and
  doesn't look like a note. The makeup is in a panel below the last row that covers nothing, with a bar
  in proportion to each share.
- With `--short`, each unbroken line of selfings and `sib` crosses is one step, and only its last lot
  is drawn. A line is split at a lot that's used elsewhere in the chart. Unknown pollen breaks it, and
  so does any cross of two lots, even of two `F1` sisters.
- Such a line, or each part of one that's split, is a selfing step if it has no sibling cross, and a
  cross if it's just one sibling cross. Otherwise it's an inbred step.
- `--short` doesn't change which crosses are backcrosses, or how those fold. So the chart doesn't look
  back past a sibling cross for a backcross, even if it's inside an inbred step.
- In the outline, an inbred step reads `A inbred for 4 generations, 3 by sibling cross, through B, C, D`,
  or `all by sibling cross` if the counts are equal. Brackets, labels and the last lot's note go where
  they do for a selfing step.
- In the picture, an inbred step is rounded, has a color of its own, and is straight below the lot that
  it starts from, with no ×. It reads `Inbred, 4 generations`, and under that `3 by sibling cross` or
  `all by sibling cross`. Its row, seasons and tooltip are as for a selfing step. Its last lot's box
  doesn't also say "sibling cross".
