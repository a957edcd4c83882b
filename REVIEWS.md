# Reviews

## 2027-01-07, second review, of the program as it was at 8c85385
The code is the same as in the review below, so its three bugs are still open. This one looked where
that one didn't. It found two small faults with invisible direction marks, and neither gives a wrong
chart or loses data.

### Bugs, worst first
The commands are for bash in a UTF-8 locale.
1. **A Hebrew or Arabic name that's taken from the outline isn't recognized.**

       printf 'lot,season,seed parent,pollen parent\nאדום\n' > book.csv
       name=$(tmp/main book.csv אדום --text | awk 'NR == 2 { print $1 }')
       tmp/main book.csv "$name" --text

   It should chart that lot, since the name is just as the program printed it. It exits with 1 and
   `the notebook has no lot named "\xe2\x80\x8eאדום\xe2\x80\x8e"`, which shows the outline's own
   left-to-right marks. Put that name in a parent's cell, and the whole notebook is refused. If a mark is
   in the lot's own cell, the message gives no hint: with the rows `Roma\u200e` and `F1,2020,Roma,self`, it
   says `the parent "Roma" has no row of its own`, though the two names look the same.
2. **The outline shows a name's invisible direction mark as `�`.** Such marks come with pasted text.

       printf 'lot,season,seed parent,pollen parent\nRoma\u200e\n' | tmp/main - $'Roma\u200e' --text

   The name should read `Roma`, as it does in the notebook and in the picture. It reads `Roma�`, on every
   line that names it. So does a Hebrew name with a right-to-left mark, U+200F. A test asks for `�` in
   place of the override U+202E, which is fair, but these two marks override nothing.

### For the owner to decide
- **Two ditto marks can give a lot another row's parents, with no warning.** Under the header
  `lot,season,bed,seed parent,pollen parent`, type `C,2020,",A,B` and then `D,2020,",B,A`. The chart has
  `C = B × A`, with the cytoplasm from B, and D is gone. That's valid CSV, in which the two quotes enclose
  one cell, so it only happens to a file that's typed by hand. In a last column for notes, the lost row
  shows up as C's note.
- **A lot whose parents are both unknown is called a founder.** `V,2020,?,OP` is `100.0% V`, with no
  share for unknown pollen, though README.md says that a founder leaves both cells blank. A lot with an
  unknown seed parent and a known pollen parent is refused, and stops every chart.
- **"Whatever their case and spacing" in NOTES.md promises a little too much.** `PI 128216` and
  `PI128216` are different names, and if both have rows, they're two founders of 50% each. `ΝΤΟΜΑΤΑ`
  doesn't match `Ντομάτα`, since Greek capitals drop the accent.
- **`-o` replaces another notebook without asking.** `tmp/main squash.csv LOT -o corn.csv` exits with 0,
  and corn.csv is the SVG. If the notebook is piped in, the same `-o` is refused.
- **A row of emoji can cross its box's edge,** which README.md says isn't measured. In Chromium, the
  note `heat` with ten 🌶️ does, and with eight it doesn't.

### What was tried, and held
- The ticket's third rule, against a build of 8f56f36, from before `--short`. On 3,000 generated
  notebooks, the picture and the outline were the same byte for byte, with and without `--makeup`.
- Those notebooks written another way, which gave the same picture: each separator, columns in any order,
  an extra column full of separators, and parents in capitals, with decomposed accents or with no-break
  spaces. Later lots changed nothing, and shuffled rows changed only the order of the outline's lines.
- 9,000 copies with damaged bytes. None crashed, and every picture was well-formed XML.
- All 27,389 pieces of text in 400 pictures, measured in Chromium, including notes, titles, headings,
  signs and the key. None left its box or the page, or ran into another box.
- Odd seasons, the lines and names in messages about cycles, and lines after a cell of several lines.
- Options in any order and spelling, links to other folders, a dangling link, a named pipe, a partly
  read standard input and closed streams. A save that failed halfway left the earlier chart, and 80 saves
  to one file at once left one whole chart. Neither left a stray file.
- Exports with 16,384 columns or a million blank rows, and 200 generations of 500 lots crossed at random.
  None took over 2 s.

## 2027-01-07, of the program as it was at aa53208
No wrong chart was found. There are two rare ways to overwrite the notebook, and one small fault in
matching names.

### Bugs, worst first
1. **`-o` overwrites a long notebook that's given as a here-string.** In bash 5.2:

       { echo 'lot,season,seed parent,pollen parent'; echo A; seq -f 'L%g,2020,A,self' 5000; } > book.csv
       tmp/main - L1 -o book.csv <<< "$(cat book.csv)"

   It should exit with 2 and leave book.csv alone, since the notebook is never to be overwritten (rule 7
   in NOTES.md). It does so when this notebook comes by `cat book.csv |`, and when the here-string is
   examples/tomatoes.csv. With this one, of 89 KB, it exits with 0, and book.csv is now the SVG.
2. **`-o` overwrites a notebook that's saved again during the run.** Start
   `tmp/main book.csv t1 --makeup -o book.csv`, and before it ends do `mv copy.csv book.csv`, as an
   editor does when it saves. It should exit with 2, since `-o` is the notebook's very name. It exits
   with 0, and book.csv is the SVG. That happened 3 times out of 3, with 131,071 lots and the `mv` after
   0.25 s. With a notebook of the usual size there's hardly time for it.
3. **A Turkish name isn't matched in another case.** With the rows `Kırmızı` and `F1,2020,KIRMIZI,self`,
   F1 should be Kırmızı selfed, since NOTES.md says that names are matched whatever their case. It's
   refused with `the parent "KIRMIZI" has no row of its own`. Nor does `ipek` find the lot `İpek`. If both
   `Kırmızı` and `KIRMIZI` have rows, they're charted as two founders, and not refused as one name twice.

### For the owner to decide
These look deliberate, or are limits that README.md names, but each could hurt.
- **A file that's cut short can give a wrong chart with no warning.** A row may leave off its last
  cells, which neither README.md nor NOTES.md says. If `C,2020,A,B` is cut to `C,2020,A`, C is from unknown
  pollen. If it's cut to `C,2020`, C is a founder, and 100% itself.
- **The shell's `>` and `>>` can spoil the notebook.** `>> book.csv` adds the outline to it and exits
  with 0, and the next run refuses the notebook. `> book.csv` empties it before the program starts.
- **A backcross program can be labeled `F1`.** Cross two `BC1F1` sisters, and then cross that lot to the
  recurrent parent: both lots are `F1`, though the second is 87.5% that parent. A `BC1F1` lot that's crossed to
  renewed seed of its recurrent parent is `F1` too, if that parent is your own line and not a founder.
- **A pure variety can be labeled as a backcross.** With `W16,2016,W,self` and `x,2017,W16,W`, x is
  `BC1F1` and "backcrossed to W", though it's 100% W.
- **Names can make the outline unclear.** A founder named `unknown pollen` or `its sibling` reads just like
  those words, and the makeup can then have two lines for `unknown pollen`. `A) × (B` crossed with `(C)`
  gives `(A) × (B) × (C)`, as README.md warns.
- **A long name can just cross its box's edge in another font.** In DejaVu Sans alone,
  `Cherokee Purple x Green Zebra selection 2019-04` is 393 pixels wide, in a box of 392.

### What was tried, and held
- 10,000 generated notebooks, with and without `--short`, against a model written for this review from
  NOTES.md: folds, counts, labels, shares, their order and the cytoplasm. In their pictures, each dated
  lot was in its row and below its parents, and no box or line crossed another.
- Unknown pollen inside an inbred line. It breaks the line, as the open question in NOTES.md says.
- A byte-order mark, CR and CR LF, cells of several lines, unclosed quotes, control characters, markup
  in names, cycles, an empty file, the same notebook twice, and the program's output piped into it.
- `-o` on the notebook by odd paths, descriptors and pipes, and printing to a full disk.
- Long Latin, Greek and Cyrillic names, measured in Chromium with the chart's own fonts.
- A population of 200,000 lots, 65,536 tied founders, 100,000 mistakes, a cycle of 100,000 lots and a
  note of 2 MB. None took over 2 s.
