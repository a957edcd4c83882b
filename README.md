# Breeding Scheme Chart

This command is for vegetable breeders who keep a notebook of their crosses. You pick one lot of seed,
and it traces that lot's history and draws it as a chart, with a row for each season.

Two kinds of work tend to go on for years. In *selfing*, a plant pollinates itself. In *backcrossing*,
the offspring of a cross are crossed to one of its parents again. The chart folds each run of either
kind into one step, which says how many generations it stands for.

## A first chart
Save this notebook as `beans.csv`. Each row is a *lot*, which is one batch of seed. Its *seed parent*
bore the seed, and its *pollen parent* gave the pollen.

    lot,season,seed parent,pollen parent,note
    Blue Lake,,,,good flavor
    Wild,2018,,,resists rust
    19-1,2019,Wild,Blue Lake,
    20-1,2020,19-1,Blue Lake,
    21-1,2021,20-1,Blue Lake,
    22-1,2022,21-1,self,
    23-1,2023,22-1,self,ready for trials

Build the program, and ask for the history of lot 23-1 as an outline in plain text:

    stet build
    tmp/main beans.csv 23-1 --text

It prints this:

    Undated
      Blue Lake = founder  (good flavor)
    2018
      Wild = founder  (resists rust)
    2019
      19-1 = Wild × Blue Lake
    2021
      21-1 = 19-1 × Blue Lake, backcrossed to Blue Lake for 2 generations, through 20-1
    2023
      23-1 = 21-1 selfed for 2 generations, through 22-1  (ready for trials)

A *founder* is a lot with no known parents, such as a bought variety. The seed parent is always on the
left of the ×. The first cross isn't counted as a backcross, so 21-1 has two generations and not three.

Without `--text` you get an SVG picture, which any web browser can open. This saves it to a file:

    tmp/main beans.csv 23-1 -o chart.svg

Two more options are described below. `--short` folds more of the chart, and `--makeup` adds each lot's
generation and says what your lot is made of. There's a larger notebook to try them on:

    tmp/main examples/tomatoes.csv "Amber Dwarf" --makeup -o chart.svg

## The notebook
The notebook is a UTF-8 CSV file with a header and a row for each lot, in any order. Semicolons, tabs or
`|` can stand for the commas. To read it from standard input, give `-` as its name.

| Column | What it holds |
|-|-|
| `lot` | This is the lot's name. Every parent needs a row of its own. |
| `season` | This says when the seed was made, as `2021`, `2021 spring` (summer, autumn or fall, winter), or `2021-1` to `2021-12`. Use numbers if your seasons come in another order. A founder may leave it blank. |
| `seed parent` | This names the lot that bore the seed. A founder leaves both parents blank. A lot whose parents are both unknown is a founder too. |
| `pollen parent` | This names the lot that gave the pollen, or has one of the words below. |
| `note` or `notes` | This column is optional. A note is written under the lot's name, unless the lot is folded. |

The columns can be in any order, and other columns are ignored. Headings can be in any case, with `_` or
`-` for the space, so `Seed_Parent` and `pollen-parent` both work.

The words for pollen can be in any case too, and none of them can name a lot:
- `self` says that the plant pollinated itself. Naming the seed parent again means the same.
- `sib` or `its sibling` says that the pollen came from another plant of the seed parent's lot. That's
  a *sibling cross*.
- A blank cell, `?`, `OP`, `open`, `unknown` and `unknown pollen` all say that the pollen isn't known.

## The chart
- The seed parent ♀ is on the left of each ×, and the pollen parent ♂ is on the right.
- A rounded step is a run, in the row of its last season. In a browser, point at it to see its lots.
  A run is split at any lot that's also used elsewhere in the chart.
- A lot that's used more than once is drawn in full once, and is repeated in a dashed box of the same
  color. Repeats and undated founders stand beside the step that uses them.

## A shorter chart
`--short` folds the years in which you only carry a line on. Each unbroken line of selfings and `sib`
crosses becomes one step, and only its last lot is drawn:

    21-4 = 17-W1 inbred for 4 generations, 3 by sibling cross, through 18-2, 19-7, 20-4

The first count is all its generations, and the second is those that were sibling crosses, so the rest
were selfings. If there were no selfings it says `all by sibling cross`. In the picture it's a rounded
magenta step, straight below the lot that it starts from. A line with no sibling cross is the usual
selfing step, and a single sibling cross is still drawn as a cross.

Three things break a line, and each part is then folded by itself:
- A lot that's also used elsewhere in the chart is always drawn.
- A year of unknown pollen is never folded, since it would be taken for a selfing.
- A cross of two lots is never part of the line, however closely they're related.

Backcrosses are found and folded as they are without `--short`, and `--makeup` gives the same labels,
shares and cytoplasm.

## Generations and makeup
`--makeup` draws and folds the same lots, and gives each its generation. In the outline that follows
the name, as in `20-03 [BC3F1] = …`. In the picture it's the bold, colored line under the name.

| Label | What it's for |
|-|-|
| none | A founder, or a lot from unknown pollen. |
| `S1`, `S2` | Each selfing from there. A sibling cross there changes nothing. |
| `F1`, `F2` | An ordinary cross, and each selfing or sibling cross after it. A cross of two `F1` lots with the same two parents, either way round, is a sibling cross. |
| `BC1F1`, `BC1F2`, `BC2F1` | A backcross, each selfing or sibling cross after it, and the next backcross to the same parent. |

Labels find more backcrosses than the chart folds. They look back past sibling crosses, and count a
founder's seed that was renewed by selfing or sibling crosses as that founder. NOTES.md has the rules.

Only `sib`, and two `F1` lots with the very same parents, count as sibling crosses. Other crosses of
close relatives don't, so a label can understate how inbred a lot is. Each of these is labeled `F1`: a
cross of two `BC1F1` or two `F2` sister lots, of two lots selfed from one founder, or of `Waltham × A`
with `Waltham-16 × A`, where Waltham-16 is Waltham's renewed seed.

After the last season comes what your lot is made of, which in the picture is a panel with bars:

    Makeup of Amber Dwarf
      25.0% Sungold
      25.0% Dwarf Stone
      23.4% Brandywine
      1.6% Wild currant
      25.0% unknown pollen
      Cytoplasm from Brandywine

These shares are expected ones, before selection: a cross gets half from each parent, whichever plants
you kept. A founder is all itself, selfing and sibling crosses change nothing, and unknown pollen gives
its own half. Each share is worked out exactly and then rounded by itself, so the printed figures needn't
add up to 100. `<0.1%` is a share that would round to nothing, and `>99.9%` one that's just short of the
whole.

The *cytoplasm* is the part of a plant's cells that it inherits from its seed parent. So it's from the
founder that's reached by following seed parents only.

## Saving, and exit codes
Without `-o`, the chart is printed. `-o` replaces a file only if it's empty, or an earlier picture or
outline. Any other file is left as it is. New files, devices and pipes are simply written.

The command exits with 1 for a mistake in the notebook or a lot that isn't there. It exits with 2 for a
wrong command line, a notebook that can't be read or a file that `-o` won't replace, and with 3 if the
chart can't be written.

## Details and limits
### Rows and quotes
A row may leave off its last cells, which count as blank. So a file that's cut short may not be noticed:
`C,2020,A` is from unknown pollen, and `C,2020` is a founder.

Three things are refused with their line, and aren't repaired:
- An unquoted cell can't hold a quote. Put the cell in quotes and double the one inside it, so that
  `6" fruit` is written `"6"" fruit"`.
- A quoted cell that holds the notebook's separator can't, spaces aside, both begin and end with that
  separator or a line break. That's how CSV reads two ditto marks, as in `C,2020,",",A,B`, so write the
  value out. A real cell such as `",1,"` is refused too.
- A line can't end in CR alone. Save the file with LF or CR LF.

### Matching names
Names are matched whatever their case, and however many spaces are around or between their words. Each is
shown as its own row spells it. Accents matter, and so does whether there's a space: `PI 128216` isn't
`PI128216`. For Turkish, `i`, `ı`, `I` and `İ` count as one letter. So `KIRMIZI` finds `Kırmızı`, but two
lots can't be named `Kır` and `Kir`: they're refused as one name twice.

The invisible marks U+200E, U+200F, U+061C and U+200B are ignored, in the notebook and in the lot on the
command line. Other invisible characters count. A name that's copied from the start of an outline's line
finds the same lot, unless it shows a `�`. If it begins with `-`, give it last, after `--`.

### Names that look like crosses
After the `=` in an outline, a name that looks like a cross gets a pair of round brackets, even if it has
its own: `21-1 = (Sungold × Brandywine) × Currant`. That's a name with a × anywhere, or with an `x` or `X`
that has a space on each side. Names get no brackets anywhere else.

A name whose own brackets don't pair up gets the usual one pair and no other mark, so the outline may
not show where it ends. `(A) × (B) × (C)` could be from seed of a lot named `(A)`, or of one named
`A) × (B`. The picture still tells them apart.

## What's proved and what's tested
A rule that's proved has been shown to hold for every notebook that gets a chart. One that's only tested
has been tried on examples, many of them made up at random. The proofs are about what the chart is
worked out to be, from the cells of your notebook. Reading the file, following your options, and writing
out the words, numbers and picture are only tested.

### Proved
These rules are proved of your lot's history:
- It has your lot and each of its ancestors once, and no other lot. Each has the seed parent and the
  pollen parent that its row gives.
- A lot is only selfed if its pollen cell says `self` or names its seed parent again. A lot from
  unknown pollen is never folded, or shown as selfed.
- No lot is named `unknown pollen`, `its sibling` or any other word for a kind of pollen, and a parent's
  cell with such a word never stands for a lot of that name.
- No chart is printed or saved if two rows have one name, a parent has no row or a later season, a
  lot is its own ancestor, or a year has both named and numbered seasons.

These are proved of folding:
- A run is an unbroken line of lots, and counts them all, including the last, which is the one that's
  drawn. In a selfing step they were all selfed. In a backcross step they were all crossed to one parent,
  in one direction. A step that isn't a run has exactly its lot's parents.
- An inbred step's second count is exactly the number of its `sib` crosses, and all the rest were
  selfings. It has two or more generations, and at least one is a `sib` cross. Only a short chart has
  such steps.
- Each lot is either drawn in full once, or is hidden inside one run and has no box at all.
- Folding never hides your lot, a lot that another step names, or a lot with two offspring in the
  history.

These are proved of the picture:
- Each lot that's drawn in full, except a founder, has its own cross or run leading to it.
- Each cross has exactly two parents. The seed parent's whole box is on its left, and the pollen
  parent's is on its right. ♀ is only ever chosen for the left, and ♂ for the right.

These are proved of the makeup:
- Before rounding, each share is exactly what you get by taking half from each parent, and they add up
  to exactly the whole. Every founder in the history has one, and so does any unknown pollen.
- A share is rounded from its exact value to a tenth of a percent, halves up.
- The cytoplasm is from the founder that's reached by following seed parents only.
- Labels count every generation, folded or not. A selfing adds exactly one, and so does a `sib` cross
  after an `F` or `BC` label. A lot from unknown pollen has no label, so no count goes on across it.
- A backcross's number is 1, or one more than a parent's. Which of those it gets is only tested, and so
  is whether a cross of two lots is labeled as an ordinary cross, a sibling cross or a backcross.

The proofs rely on Stet's libraries, and cover only the runs that don't crash. Deciding which names are
the same, and which seasons are later, is only tested.

### Checked on every run
The file that `-o` names is checked both before the notebook is read and just before the chart is saved.
It's left alone if, at either check, it's the notebook or any other file but an empty one or an earlier
chart. It's proved that the file to be written always goes through the last check, but that the checks
tell those files apart is only tested. They can't see a file that another program puts under that name
while the chart is being saved. The shell's own `>` and `>>` aren't checked.

### Only tested
- The file is split into the right headings and cells, ditto marks are refused, and seasons and notes are
  read as written.
- A sound notebook is accepted, a refusal names the right line, and a failed save leaves the earlier
  chart as it was.
- The right crosses count as backcrosses, runs are folded as far as they can be, and the outline has the
  right words. These are compared with a slow model, which is a second and simpler program, on generated
  notebooks, with and without `--short`.
- `--short` changes no backcross, no label and not the order of the shares. The proofs about labels,
  shares and the cytoplasm hold either way.
- A cross of two lots gets the right label. That's compared with a slow model too.
- The shares are in order, and labels and percentages are written correctly, including `<0.1%` and
  `>99.9%`.
- Lots are in their seasons' rows and below their parents, and nothing overlaps.
- A name in Latin, Greek or Cyrillic letters stays inside its box and the makeup's panel. Text widths are
  estimates. They're tested against Liberation Sans, whose widths are Arial's, and against DejaVu only for
  the letters that it lacks. Other fonts, other scripts and emoji aren't measured.
- The outline shows which parent bore the seed when lots are named after their crosses, so long as a
  name's own brackets pair up.
- Names written from right to left keep their places in the outline.
- Invisible marks are ignored, and a name copied from the outline finds its lot.
- The SVG itself is right, including its labels, counts, signs and key. A script follows the lines of 300
  charts, and checks them against their notebooks. Those have sibling crosses, unknown pollen, every
  kind of season, notes and long names. It reads each again with `--makeup`, and checks the
  generations' places, the panel's words and bars, and that the panel covers nothing. Those
  with selfing or sibling crosses are read both ways with `--short` too.
