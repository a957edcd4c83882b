# Reviews

## 2027-01-07, of the program as it was at aa53208
No wrong chart was found. There are two rare ways to overwrite the notebook, and one small fault in
matching names.

### Bugs, worst first
1. **`-o` overwrites a long notebook that's given as a here-string.** In bash 5.2:

       { echo 'lot,season,seed parent,pollen parent'; echo A; seq -f 'L%g,2020,A,self' 5000; } > book.csv
       tmp/main - L1 -o book.csv <<< "$(cat book.csv)"

   It should exit with 2 and leave book.csv alone, since the notebook is never to be overwritten (rule 7
   in NOTES.md). It does so when this notebook comes by `cat book.csv |`, and when the here-string is
   examples/tomatoes.csv. With this one, of 89 KB, it exits with 0, and book.csv is now the SVG.
2. **`-o` overwrites a notebook that's saved again during the run.** Start
   `tmp/main book.csv t1 --makeup -o book.csv`, and before it ends do `mv copy.csv book.csv`, as an
   editor does when it saves. It should exit with 2, since `-o` is the notebook's very name. It exits
   with 0, and book.csv is the SVG. That happened 3 times out of 3, with 131,071 lots and the `mv` after
   0.25 s. With a notebook of the usual size there's hardly time for it.
3. **A Turkish name isn't matched in another case.** With the rows `Kırmızı` and `F1,2020,KIRMIZI,self`,
   F1 should be Kırmızı selfed, since NOTES.md says that names are matched whatever their case. It's
   refused with `the parent "KIRMIZI" has no row of its own`. Nor does `ipek` find the lot `İpek`. If both
   `Kırmızı` and `KIRMIZI` have rows, they're charted as two founders, and not refused as one name twice.

### For the owner to decide
These look deliberate, or are limits that README.md names, but each could hurt.
- **A file that's cut short can give a wrong chart with no warning.** A row may leave off its last
  cells, which neither README.md nor NOTES.md says. If `C,2020,A,B` is cut to `C,2020,A`, C is from unknown
  pollen. If it's cut to `C,2020`, C is a founder, and 100% itself.
- **The shell's `>` and `>>` can spoil the notebook.** `>> book.csv` adds the outline to it and exits
  with 0, and the next run refuses the notebook. `> book.csv` empties it before the program starts.
- **A backcross program can be labeled `F1`.** Cross two `BC1F1` sisters, and then cross that lot to the
  recurrent parent: both lots are `F1`, though the second is 87.5% that parent. A `BC1F1` lot that's crossed to
  renewed seed of its recurrent parent is `F1` too, if that parent is your own line and not a founder.
- **A pure variety can be labeled as a backcross.** With `W16,2016,W,self` and `x,2017,W16,W`, x is
  `BC1F1` and "backcrossed to W", though it's 100% W.
- **Names can make the outline unclear.** A founder named `unknown pollen` or `its sibling` reads just like
  those words, and the makeup can then have two lines for `unknown pollen`. `A) × (B` crossed with `(C)`
  gives `(A) × (B) × (C)`, as README.md warns.
- **A long name can just cross its box's edge in another font.** In DejaVu Sans alone,
  `Cherokee Purple x Green Zebra selection 2019-04` is 393 pixels wide, in a box of 392.

### What was tried, and held
- 10,000 generated notebooks, with and without `--short`, against a model written for this review from
  NOTES.md: folds, counts, labels, shares, their order and the cytoplasm. In their pictures, each dated
  lot was in its row and below its parents, and no box or line crossed another.
- Unknown pollen inside an inbred line. It breaks the line, as the open question in NOTES.md says.
- A byte-order mark, CR and CR LF, cells of several lines, unclosed quotes, control characters, markup
  in names, cycles, an empty file, the same notebook twice, and the program's output piped into it.
- `-o` on the notebook by odd paths, descriptors and pipes, and printing to a full disk.
- Long Latin, Greek and Cyrillic names, measured in Chromium with the chart's own fonts.
- A population of 200,000 lots, 65,536 tied founders, 100,000 mistakes, a cycle of 100,000 lots and a
  note of 2 MB. None took over 2 s.
