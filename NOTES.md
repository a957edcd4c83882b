# Notes

## Open questions about the spec
None.

## Rules that must always hold
1. The parent that bore the seed is on the left of every cross.
2. A folded run says exactly how many generations it stands for. An inbred step also says exactly how
   many of them were sibling crosses, and all the rest were selfings.
3. A lot that's used anywhere else in the chart is never hidden in a run.
4. Pollen that I don't know is never shown as selfing.
5. Every ancestor of my lot is drawn or counted in a run, and no other lot is.
6. Each dated lot that's drawn is in its own season's row, below its parents, and nothing covers it.
7. A notebook that contradicts itself is refused, with the line to mend.
8. From the outline alone, I can tell which parent bore the seed, even when lots are named after
   their crosses, so long as a name's own brackets pair up.
9. A name in Latin, Greek or Cyrillic letters stays inside its box, and inside the makeup's panel.
10. Before rounding, my lot's shares add up to exactly the whole. Every founder in its history has one,
    and unknown pollen's share never goes to a founder.
11. A label counts every generation, folded or not, and never counts on across unknown pollen.
12. With `--makeup`, `--short` changes no lot's label, no share and no cytoplasm.
13. `-o` never replaces a notebook, however I run it.
14. The outline's words for unknown pollen and for a sibling never stand for a lot.
15. A name that I copy from the start of an outline's line finds that same lot, unless it shows a `�`.

## Other rules
These are the rules that neither SPEC.md nor README.md gives.

### Reading the notebook
- A mistake anywhere in the notebook stops the chart, even if it's outside the chosen lot's history.
- A winter belongs to the year in which it begins, so it follows that year's autumn.
- A parent may be from the same season as its offspring. A year by itself comes before that year's named
  or numbered seasons, so a lot dated `2020` with a parent from `2020 spring` or `2020-1` is refused. That
  message alone says to give the lot a season.
- In looking for ditto marks, any white space is a space, except a line break or the notebook's
  separator. Every row that has them is reported, even the header or a row that's otherwise blank.
- `unknown pollen` and `its sibling` are matched as names are, so `İTS SİBLİNG` is one of them. The
  shorter words for pollen are matched in ASCII letters only, so `Sıb` is a name, though `SIB` in a
  parent's cell is still the word.

### Backcrosses
- The chart calls a cross a backcross if one side is a parent of the other, or a parent of the cross
  that the other was selfed from. It doesn't look back past a sibling cross, even inside an inbred step,
  and a cross to a more distant ancestor is drawn as an ordinary cross.
- A run of backcrosses is split where its direction changes, since one step can't have the seed parent
  on the left for both.
- For labels, a backcross is whatever the chart calls one. So is a cross where one side, followed back
  past all its selfing and sibling crosses, reaches a lot that has the other side as a parent. In that
  test, and in numbering, a lot that comes from a founder by selfing and sibling crosses alone counts as
  that founder.
- A backcross's number rises if the lot that's crossed back has a `BC` label for that same parent,
  whichever bears the seed. A backcross to another parent starts again at 1.

### Showing the chart
- A season in which only folded lots were made has no row.
- A lot that's used more than once is drawn in full at the highest step that uses it, and only that box
  has its generation's label.
- In the outline and in a run's tooltip, a name in a script such as Hebrew or Arabic has an invisible
  left-to-right mark at each end, so that the seed parent is still shown on the left. The marks go
  inside any brackets that the outline adds.
- In the picture, an inbred step has no ×. It reads `Inbred, 4 generations`, and under that
  `3 by sibling cross` or `all by sibling cross`. Its last lot's box doesn't also say "sibling cross".
- In the makeup, founders come largest exact share first, with ties in the order of the notebook's rows.
  All unknown pollen is one line after them, if there's any. In the picture, each bar is in proportion to
  its share.

### Saving
- `-o` says that it would overwrite the notebook if it's known to be that file, and otherwise that it
  isn't a chart. A mistake in the notebook is told before either. A file that can't be read to check it
  is left alone too, with exit code 3.
- A chart with other text before or after it isn't an earlier chart, and nor is half of a picture.
- `-o /dev/stdout >> log` adds to the log, and so does `/dev/stderr`. If the notebook is piped in, the
  log has to be empty or a chart, since it could be the notebook.
