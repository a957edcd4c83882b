# Breeding Scheme Chart

Traces one seed lot through a breeder's crossing notebook, and draws its history as an SVG chart with
a row for each season. Runs of selfing and of backcrossing are folded into counted steps.

    stet build
    tmp/main examples/tomatoes.csv "Amber Dwarf" -o chart.svg
    tmp/main examples/tomatoes.csv 22-02 --text
    tmp/main examples/tomatoes.csv "Amber Dwarf" --makeup -o chart.svg
    tmp/main examples/tomatoes.csv "Amber Dwarf" --short -o chart.svg

Without `-o` it prints, and a notebook named `-` is standard input. `--text` gives an outline:

    Undated
      Brandywine = founder  (heirloom, the flavor to keep)
    2016
      Wild currant = founder  (resists late blight)
    2017 summer
      17-01 = Brandywine × Wild currant  (F1)
    2020 summer
      20-03 = 17-01 × Brandywine, backcrossed to Brandywine for 3 generations, through 18-04, 19-02  (large fruit, clean leaves in a wet year)
    2022 summer
      22-02 = 20-03 selfed for 2 generations, through 21-01  (blight resistance fixed)

After the `=`, a name that looks like a cross gets a pair of round brackets, even if it has its own:
`21-1 = (Sungold × Brandywine) × Currant`. That's a name with a × anywhere, or with an `x` or `X` that
has a space on each side. Names get no brackets anywhere else.

A name whose own brackets don't pair up gets the usual one pair and no other mark, so the outline may
not show where it ends. `(A) × (B) × (C)` could be from seed of a lot named `(A)`, or of one named
`A) × (B`. The picture still tells them apart.

`-o` replaces a file only if it's empty, or an earlier picture or outline. Any other file is left as it
is. New files, devices and pipes are simply written.

It exits with 1 for a mistake in the notebook or a lot that isn't there, 2 for a wrong command line, a
notebook that can't be read or a file that `-o` won't replace, and 3 if the chart can't be written.

## The notebook
It's a UTF-8 CSV file with a header and a row for each lot, in any order. Semicolons or tabs can stand
for the commas, and other columns are ignored.

| Column | What it holds |
|-|-|
| `lot` | The lot's name. Every parent needs a row of its own. |
| `season` | When the seed was made: `2021`, `2021 spring` (summer, autumn or fall, winter), or `2021-1` to `2021-12`. Use numbers if your seasons come in another order. A founder may leave it blank. |
| `seed parent` | The lot that bore the seed. A founder, such as a bought variety, leaves both parents blank. A lot whose parents are both unknown is a founder too. |
| `pollen parent` | A lot, `self`, or `sib` or `its sibling` for another plant of the seed parent's lot. Naming the seed parent again means `self`. Blank, `?`, `OP`, `open`, `unknown` and `unknown pollen` all mean that it isn't known. These words can be in any case, and none can name a lot. |
| `note` | Optional. It's written under the lot's name, unless the lot is folded. |

A row may leave off its last cells, which count as blank. So a file that's cut short may not be noticed:
`C,2020,A` is from unknown pollen, and `C,2020` is a founder.

Names are matched whatever their case, and each is shown as its own row spells it. Accents matter, and so
does whether there's a space: `PI 128216` isn't `PI128216`. For Turkish, `i`, `ı`, `I` and `İ` count as
one letter. So `KIRMIZI` finds `Kırmızı`, but two lots can't be named `Kır` and `Kir`: they're refused as
one name twice.

The invisible marks U+200E, U+200F, U+061C and U+200B are ignored, in the notebook and in the lot on the
command line. Other invisible characters count. A name that's copied from the start of an outline's line
finds the same lot, unless it shows a `�`. If it begins with `-`, give it last, after `--`.

Three things are refused with their line, and aren't repaired:
- A quote in an unquoted cell. Put the cell in quotes and double the one inside it, so that `6" fruit`
  is written `"6"" fruit"`.
- A quoted cell that holds the notebook's separator and, spaces aside, both begins and ends with that
  separator or a line break. That's how CSV reads two ditto marks, as in `C,2020,",",A,B`, so write the
  value out. A real cell such as `",1,"` is refused too.
- A line that ends in CR alone. Save the file with LF or CR LF.

## The chart
- The seed parent ♀ is on the left of each ×, and the pollen parent ♂ is on the right.
- A rounded step is a run, in the row of its last season. In a browser, point at it to see its lots.
  A run is split at any lot that's also used elsewhere in the chart.
- A lot that's used more than once is drawn in full once, and is repeated in a dashed box of the same
  color. Repeats and undated founders stand beside the step that uses them.

## A shorter chart
`--short` folds the years in which you only carry a line on. Each unbroken line of selfings and `sib`
crosses becomes one step, and only its last lot is drawn:

    21-4 = 17-W1 inbred for 4 generations, 3 by sibling cross, through 18-2, 19-7, 20-4

The first count is all its generations, and the second is those that were sibling crosses, so the rest
were selfings. If there were no selfings it says `all by sibling cross`. In the picture it's a rounded
magenta step, straight below the lot that it starts from. A line with no sibling cross is the usual
selfing step, and a single sibling cross is still drawn as a cross.

Three things break a line:
- A lot that's also used elsewhere in the chart, which is always drawn.
- A year of unknown pollen, which is never folded, since it would be taken for a selfing.
- A cross of two lots, however closely they're related.

Backcrosses are found and folded as they are without `--short`, and `--makeup` gives the same labels,
shares and cytoplasm.

## Generations and makeup
`--makeup` draws and folds the same lots, and gives each its generation. In the outline that follows
the name, as in `20-03 [BC3F1] = …`. In the picture it's the bold, colored line under the name.

| Label | What it's for |
|-|-|
| none | A founder, or a lot from unknown pollen. |
| `S1`, `S2` | Each selfing from there. A sibling cross there changes nothing. |
| `F1`, `F2` | An ordinary cross, and each selfing or sibling cross after it. A cross of two `F1` lots with the same two parents is a sibling cross. |
| `BC1F1`, `BC1F2`, `BC2F1` | A backcross, each selfing or sibling cross after it, and the next backcross to the same parent. |

Labels find more backcrosses than the chart folds. They look back past sibling crosses, and count a
founder's seed that was renewed by selfing or sibling crosses as that founder. NOTES.md has the rules.

Only `sib`, and two `F1` lots with the very same parents, count as sibling crosses. Other crosses of
close relatives don't, so a label can understate how inbred a lot is. Each of these is labeled `F1`: a
cross of two `BC1F1` or two `F2` sister lots, of two lots selfed from one founder, or of `Waltham × A`
with `Waltham-16 × A`, where Waltham-16 is Waltham's renewed seed.

After the last season comes what your lot is made of, which in the picture is a panel with bars:

    Makeup of Amber Dwarf
      25.0% Sungold
      25.0% Dwarf Stone
      23.4% Brandywine
      1.6% Wild currant
      25.0% unknown pollen
      Cytoplasm from Brandywine

These shares are expected ones, before selection: a cross gets half from each parent, whichever plants
you kept. Each is worked out exactly and then rounded by itself, so the printed figures needn't add up
to 100. `<0.1%` is a share that would round to nothing, and `>99.9%` one that's just short of the whole.
The cytoplasm is from the founder that's reached by following seed parents only.

## What's proved and what's tested
**Proved,** for every notebook that gets a chart. The proofs are about what the chart is worked out to
be, from the cells of your notebook. Reading the file, following your options, and writing out the
words, numbers and picture are only tested.

Your lot's history:
- It has your lot and each of its ancestors once, and no other lot. Each has the seed parent and the
  pollen parent that its row gives.
- A lot is only selfed if its pollen cell says `self` or names its seed parent again. A lot from
  unknown pollen is never folded, or shown as selfed.
- No lot is named `unknown pollen`, `its sibling` or any other word for a kind of pollen, and a parent's
  cell with such a word never stands for a lot of that name.
- No chart is printed or saved if two rows have one name, a parent has no row or a later season, a
  lot is its own ancestor, or a year has both named and numbered seasons.

Folding:
- A run is an unbroken line of lots, and counts them all, including the last, which is the one that's
  drawn. In a selfing step they were all selfed. In a backcross step they were all crossed to one parent,
  in one direction. A step that isn't a run has exactly its lot's parents.
- An inbred step's second count is exactly the number of its `sib` crosses, and all the rest were
  selfings. It has two or more generations, and at least one is a `sib` cross. Only a short chart has
  such steps.
- Each lot is either drawn in full once, or is hidden inside one run and has no box at all.
- Folding never hides your lot, a lot that another step names, or a lot with two offspring in the
  history.

The picture:
- Each lot that's drawn in full, except a founder, has its own cross or run leading to it.
- Each cross has exactly two parents. The seed parent's whole box is on its left, and the pollen
  parent's is on its right. ♀ is only ever chosen for the left, and ♂ for the right.

The makeup:
- Before rounding, each share is exactly what you get by taking half from each parent, and they add up
  to exactly the whole. Every founder in the history has one, and so does any unknown pollen.
- A share is rounded from its exact value to a tenth of a percent, halves up.
- The cytoplasm is from the founder that's reached by following seed parents only.
- Labels count every generation, folded or not. A selfing adds exactly one, and so does a `sib` cross
  after an `F` or `BC` label. A lot from unknown pollen has no label, so no count goes on across it.
- A backcross's number is 1, or one more than a parent's. Which of those it gets is only tested, and so
  is whether a cross of two lots is labeled as an ordinary cross, a sibling cross or a backcross.

The proofs rely on Stet's libraries, and cover only the runs that don't crash. Deciding which names are
the same, and which seasons are later, is only tested.

**Checked on every run,** both before the notebook is read and just before the chart is saved: that `-o`
isn't the notebook, or any other file but an empty one or an earlier chart. It's proved that the file to
be written always goes through the last check, but that the checks tell those files apart is only
tested. They can't see a file that another program puts under that name while the chart is being saved.
The shell's own `>` and `>>` aren't checked.

**Only tested:**
- Splitting the file into headings and cells, refusing ditto marks, and reading seasons and notes.
- That a sound notebook is accepted, that a refusal names the right line, and that a failed save
  leaves the earlier chart as it was.
- Which crosses count as backcrosses, that runs are folded as far as they can be, and the outline's
  words. These are compared with a slow model on generated notebooks, with and without `--short`.
- That `--short` changes no backcross, no label and not the order of the shares. The proofs about
  labels, shares and the cytoplasm hold either way.
- The label on a cross of two lots, which is compared with a slow model too.
- The order of the shares, and how labels and percentages are written, including `<0.1%` and `>99.9%`.
- That lots are in their seasons' rows and below their parents, and that nothing overlaps.
- That a name in Latin, Greek or Cyrillic letters stays inside its box and the makeup's panel. Text
  widths are estimates. They're tested against Liberation Sans, whose widths are Arial's, and against
  DejaVu only for the letters that it lacks. Other fonts, other scripts and emoji aren't measured.
- That the outline shows which parent bore the seed when lots are named after their crosses, so long
  as a name's own brackets pair up.
- That names written from right to left keep their places in the outline.
- That invisible marks are ignored, and that a name copied from the outline finds its lot.
- The SVG itself, including its labels, counts, signs and key. A script follows the lines of 300
  charts, and checks them against their notebooks. Those have sibling crosses, unknown pollen, every
  kind of season, notes and long names. It reads each again with `--makeup`, and checks the
  generations' places, the panel's words and bars, and that the panel covers nothing. Those
  with selfing or sibling crosses are read both ways with `--short` too.
