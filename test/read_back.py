#!/usr/bin/env python3
"""Reads the built program's SVG as a breeder would, by following its lines, and checks what it says
against the notebook. Left and right come only from the coordinates, and the signs and the key have
to give each parent the same role as its side does."""
import collections
import csv
import fractions
import io
import itertools
import os
import pathlib
import random
import re
import subprocess
import unicodedata
import xml.etree.ElementTree as ElementTree

SVG = "{http://www.w3.org/2000/svg}"
FEMALE = "\N{FEMALE SIGN}\N{VARIATION SELECTOR-15}"
MALE = "\N{MALE SIGN}\N{VARIATION SELECTOR-15}"

NAMES = ["L", "L", "L", "Aunt Ruby's German Green ", "Cœur de Bœuf ", 'W&M <"Mammoth">, row ', "Selfish ill "]
NAMES += ["Бычье сердце розовое крупноплодное ", "Τοματάκι Σαντορίνης ", "Malinowy Ożarowski żółty "]
NOTES = ["", "", "", "F1", "self", "large fruit, clean leaves in a wet year; " * 3 + "keep", "x" * 60 + " <&>"]
SEASON_NAMES = [["spring"], ["Summer"], ["autumn", "fall"], ["WINTER"]]

# Helvetica's widths, in thousandths of an em. These come from the font, and not from the program.
HELVETICA = {
    "normal": {
        191: "'", 222: "ijl", 278: " ,.:;/Ift", 333: "-r", 355: '"', 500: "Jcksvxyz", 556: "0123456789?L_abdeghnopqu–",
        584: "<>×", 611: "FTZ", 667: "&ABEKPSVXY", 722: "CDHNRUw", 750: "♀♂", 778: "GOQ", 833: "Mm", 889: "%",
        944: "W",
    },
    "bold": {
        238: "'", 278: " ,./Iijl", 333: "-:;ft", 389: "r", 474: '"', 500: "z", 556: "0123456789J_aceksvxy–",
        584: "<>×", 611: "?FLTZbdghnopqu", 667: "EPSVXY", 722: "&ABCDHKNRU", 778: "GOQw", 833: "M", 889: "m", 944: "W",
    },
}

WIDTHS = {weight: {char: width for width, chars in rows.items() for char in chars} for weight, rows in HELVETICA.items()}
for row in pathlib.Path(__file__).with_name("letter_widths.txt").read_text("utf-8").splitlines():
    if not row.startswith("#"):
        weight, width, letters = row.split(" ")
        WIDTHS[weight].update(dict.fromkeys(letters, int(width)))

Area = collections.namedtuple("Area", "left top right bottom")

# `when` is the season's position in time, or none if it's undated, and `season` is how it's written.
# The pollen is a name, "self", "sib" or "?". A founder has "" for both parents.
Lot = collections.namedtuple("Lot", "when season seed pollen note")


def make_seasons(rng):
    """Yields seasons in order, each as the ways to write it. A year has names, numbers or neither."""
    for year in itertools.count(2000):
        named = [[f"{year} {name}" for name in names] + [f"{names[0]} {year}"] for names in SEASON_NAMES]
        numbered = [[f"{year}-{number}", f"{year}/{number:02}"] for number in (1, 2, 9, 10, 12)]
        yield from (ways for ways in [[str(year)]] + rng.choice([[], named, numbered]) if rng.random() < 0.7)


def make_notebook(rng):
    """Returns {name: Lot}, with parents before their offspring, and the name of the lot to chart."""
    lots, seasons, now = {}, list(itertools.islice(make_seasons(rng), 50)), 0

    def add(when, seed="", pollen=""):
        name = f"{rng.choice(NAMES)}{len(lots)}"
        season = "" if when is None else rng.choice(seasons[when])
        lots[name] = Lot(when, season, seed, "self" if seed and seed == pollen else pollen, rng.choice(NOTES))
        return name

    line = [add(None), add(0), add(None)][0]
    for _ in range(rng.randint(1, 12)):
        mate = rng.choice(list(lots)) if rng.random() < 0.8 else add(rng.choice([None, rng.randint(0, now)]))
        kind = rng.choice(["self", "self", "?", "sib", "to mate", "from mate"])
        if rng.random() < 0.2:
            line = rng.choice(list(lots))
        for _ in range(rng.randint(1, 4)):
            now += rng.randint(0, 1)
            line = add(now, *{"to mate": (line, mate), "from mate": (mate, line)}.get(kind, (line, kind)))
    return lots, line


def written(lots, rng):
    """The notebook as a file, with its rows and columns in any order, and its parents in any case."""
    rows = []
    for name, lot in lots.items():
        ways = {"?": ["", "?", "OP", "open", "unknown"], "self": ["self", lot.seed]}.get(lot.pollen, [lot.pollen])
        seed, pollen = (rng.choice([cell, cell.upper(), f" {cell} "]) for cell in (lot.seed, rng.choice(ways)))
        rows.append({"lot": name, "season": lot.season, "seed parent": seed, "pollen parent": pollen, "note": lot.note})
    file = io.StringIO()
    writer = csv.DictWriter(file, rng.sample(list(rows[0]), 5), delimiter=rng.choice(",;\t"))
    writer.writeheader()
    writer.writerows(rng.sample(rows, len(rows)))
    return file.getvalue()


def area_of(text, shift=0):
    widths = WIDTHS[text.get("font-weight", "normal")]
    x, y, size = (int(text.get(name)) for name in ("x", "y", "font-size"))
    chars = unicodedata.normalize("NFC", text.text.replace("\N{VARIATION SELECTOR-15}", ""))
    width = size * sum(widths[char] for char in chars) / 1000
    left = shift + x - width * {"start": 0, "middle": 0.5, "end": 1}[text.get("text-anchor")]
    return Area(left, y - 0.75 * size, left + width, y + 0.25 * size)


def is_inside(a, b):
    return b.left < a.left and a.right < b.right and b.top < a.top and a.bottom < b.bottom


def are_apart(areas):
    pairs = itertools.combinations(areas, 2)
    return all(a.right < b.left or b.right < a.left or a.bottom < b.top or b.bottom < a.top for a, b in pairs)


class Figure:
    def __init__(self, group):
        self.kind, *self.marks = group.get("class").split()
        self.texts = [text.text for text in group.iter(SVG + "text") if text.get("class") != "generation"]
        self.labels = [text.text for text in group.iter(SVG + "text") if text.get("class") == "generation"]
        self.weights = [text.get("font-weight") for text in group.iter(SVG + "text")]
        self.text_areas = [area_of(text) for text in group.iter(SVG + "text")]
        self.tooltip = group.findtext(SVG + "title")
        self.inputs = []
        self.signs = []  # The signs that are written over the line from this figure to its cross.
        if self.kind == "cross":
            x, y = map(int, re.findall(r"-?\d+", group[0].get("d"))[:2])
            self.left, self.top, width, height = x - 11, y - 11, 22, 22
        else:
            rect = group.find(SVG + "rect")
            self.left, self.top, width, height = (int(rect.get(n)) for n in ("x", "y", "width", "height"))
        self.right, self.bottom = self.left + width, self.top + height

    def touches(self, x, y):
        return self.left <= x <= self.right and self.top <= y <= self.bottom


def is_over_line(text, from_x, to_x, y):
    return min(from_x, to_x) < int(text.get("x")) < max(from_x, to_x) and 0 < y - int(text.get("y")) < 10


def read_figures(tree):
    figures = [Figure(group) for group in tree.findall(SVG + "g")]
    signs = tree.findall(SVG + "text")
    for path in tree.findall(SVG + "path"):
        if path.get("class") == "arrow":
            continue
        numbers = list(map(int, re.findall(r"-?\d+", path.get("d"))))
        x, y = numbers[:2]
        if "H" not in path.get("d"):
            end = (x, numbers[2] + 6)  # The arrowhead covers the rest.
        else:
            end = (numbers[-1], numbers[2] + numbers[-2] if "q" in path.get("d") else y)
        [source] = [figure for figure in figures if figure.touches(x, y)]
        [target] = [figure for figure in figures if figure.touches(*end)]
        target.inputs.append(source)
        if target.kind == "cross":
            source.signs = [sign.text for sign in signs if is_over_line(sign, x, *end)]
    assert len(signs) == sum(len(figure.signs) for figure in figures)
    return figures


def parents_at(cross):
    assert cross.kind == "cross"
    [seed] = [parent for parent in cross.inputs if parent.right < cross.left]
    [pollen] = [parent for parent in cross.inputs if parent.left > cross.right]
    assert (seed.signs, pollen.signs) == ([FEMALE], [MALE])
    return seed.texts[0], "sib" if pollen.texts[0] == seed.texts[0] else pollen.texts[0]


def check_key(picture):
    words = " ".join(text.text for text in picture.findall(SVG + "text"))
    roles = re.findall(r"the (\w+) parent (\S+) is on the (\w+)", words)
    assert sorted(roles) == [("pollen", MALE, "right"), ("seed", FEMALE, "left")]


def parents_of(lot):
    return lot.seed, lot.pollen


def check_step(lots, box):
    """Checks how the chart says that a lot was made, and returns the lots that this accounts for."""
    name = box.texts[0]
    if not box.inputs:
        assert parents_of(lots[name]) == ("", "")
        return [name]
    [step] = box.inputs
    if step.kind == "cross":
        assert parents_of(lots[name]) == parents_at(step)
        return [name]

    [source] = step.inputs
    action, count = re.fullmatch(r"(\w+), (\d+) generations?", step.texts[0]).groups()
    assert action == {"selfing": "Selfed", "inbreeding": "Inbred", "backcross": "Backcrossed"}[step.kind]
    first = parents_at(source) if action == "Backcrossed" else (source.texts[0], "self")
    same = step.texts[1].removeprefix("to ") if action == "Backcrossed" else "self"
    side = first.index(same)
    counted = []
    for _ in range(int(count)):
        counted.append(name)
        assert parents_of(lots[name])[side] == same or (action, lots[name].pollen) == ("Inbred", "sib")
        name = parents_of(lots[name])[1 - side]
    assert name == first[1 - side]

    if action == "Inbred":
        sibs = [name for name in counted if lots[name].pollen == "sib"]
        assert sibs and len(counted) > 1
        assert step.texts[1] == f"{'all' if sibs == counted else len(sibs)} by sibling cross"
        assert source.left + source.right == step.left + step.right and source.bottom < step.top

    assert step.tooltip == " → ".join(reversed(counted))
    oldest, newest = lots[counted[-1]], lots[counted[0]]
    span = [] if oldest.when == newest.when else [f"{oldest.season} – {newest.season}"]
    assert step.texts[1 if action == "Selfed" else 2:] == span
    return counted


def check_words(lots, chosen, figures):
    """Checks what's written under each name, and the marks that tie a lot to its repeats."""
    boxes = {figure.texts[0]: figure for figure in figures if figure.kind == "lot"}
    for name, box in boxes.items():
        is_inbred = any(step.kind == "inbreeding" for step in box.inputs)
        kind = "" if is_inbred else {"": "founder", "sib": "sibling cross"}.get(lots[name].pollen, "")
        assert " ".join(box.texts[1:]) == f"{kind} {lots[name].note}".strip()
        assert ("chosen" in box.marks) == (name == chosen)
    for figure in figures:
        if figure.kind == "repeat":
            name, source = figure.texts
            assert source == (f"from {lots[name].season}" if lots[name].season else "founder")
            assert figure.marks and figure.marks == boxes[name].marks
        if figure.texts[:1] == ["?"]:
            assert (figure.kind, figure.texts[1:]) == ("unknown", ["unknown pollen"])


def check_rows(lots, rows, boxes):
    when_of = {lot.season: lot.when for lot in lots.values()}
    bands = [(int(band.get("y")), int(band.get("height")), when_of[heading.text]) for band, heading in rows]
    assert [when for _, _, when in sorted(bands)] == sorted({lots[box.texts[0]].when for box in boxes} - {None})

    by_name = {box.texts[0]: box for box in boxes}
    for name, box in by_name.items():
        around = [when for top, height, when in bands if top < box.top and box.bottom < top + height]
        assert lots[name].when is None or around == [lots[name].when]
        assert all(by_name[parent].bottom < box.top for parent in parents_of(lots[name]) if parent in by_name)


def check_nothing_is_covered(picture, rows, tree, figures):
    for figure in figures:
        assert are_apart(figure.text_areas) and all(is_inside(area, figure) for area in figure.text_areas)

    # These are all measured from the tree's origin.
    [x, _], [_, y] = (map(int, re.findall(r"-?\d+", g.get("transform"))) for g in (tree, picture.find(SVG + "g")))
    page = Area(-x, -y, int(picture.get("width")) - x, int(picture.get("height")) - y)
    signs = [area_of(sign) for sign in tree.findall(SVG + "text")]
    headings = [area_of(heading, -x) for _, heading in rows]
    captions = [area_of(text, -x) for text in picture.findall(SVG + "text")]
    captions = [area._replace(top=area.top - y, bottom=area.bottom - y) for area in captions]
    areas = figures + signs + headings + captions
    assert are_apart(areas) and all(is_inside(area, page) for area in areas)


def check_labels(outline, figures):
    """Checks that the picture has the outline's labels, each as the only bold line under its name."""
    labels = dict(re.findall(r"^  (.*) \[(\w+)\] = ", outline, re.MULTILINE))
    for figure in figures:
        label = labels.pop(figure.texts[0], None) if figure.kind == "lot" else None
        assert figure.labels == ([label] if label else [])
        if label:
            assert figure.weights == ["bold", "bold"] + ["normal"] * (len(figure.texts) - 1)
            assert figure.text_areas[0].bottom < figure.text_areas[1].top
    assert not labels


def shares_of(lots, chosen, notebook):
    """Returns (name, exact share) for each line of the makeup, in order."""
    mixes = {"?": {"?": 1}}
    for name, lot in lots.items():
        mixes[name] = collections.Counter({} if lot.seed else {name: 1})
        for parent in [lot.seed, lot.seed if lot.pollen in ("self", "sib") else lot.pollen] if lot.seed else []:
            mixes[name].update({source: fractions.Fraction(share, 2) for source, share in mixes[parent].items()})

    separator = re.search("[,;\t]", notebook)[0]
    order = [row["lot"] for row in csv.DictReader(io.StringIO(notebook), delimiter=separator)]
    mix = mixes[chosen]
    founders = sorted(((name, mix[name]) for name in order if name in mix), key=lambda each: -each[1])
    return founders + ([("unknown pollen", mix["?"])] if "?" in mix else [])


def percent(share):
    tenths = int(share * 1000 + fractions.Fraction(1, 2))
    return "<0.1%" if tenths == 0 else ">99.9%" if tenths == 1000 and share < 1 else f"{tenths / 10}%"


def area_of_rect(rect):
    x, y, width, height = (float(rect.get(name, 0)) for name in ("x", "y", "width", "height"))
    return Area(x, y, x + width, y + height)


def check_panel(lots, chosen, notebook, outline, picture):
    shares, mother = shares_of(lots, chosen, notebook), chosen
    while lots[mother].seed:
        mother = lots[mother].seed
    lines = [f"Makeup of {chosen}", *(f"{percent(share)} {name}" for name, share in shares), f"Cytoplasm from {mother}"]
    assert outline.endswith("\n  ".join(lines) + "\n")

    chart, panel = picture.findall(SVG + "g")
    texts = sorted(panel.findall(SVG + "text"), key=lambda text: (int(text.get("y")), int(text.get("x"))))
    rows = [list(row) for _, row in itertools.groupby(texts, lambda text: text.get("y"))]
    assert [" ".join(text.text for text in row) for row in rows] == lines

    frame, *rects = map(area_of_rect, panel.findall(SVG + "rect"))
    tracks, bars = rects[0::2], rects[1::2]
    assert len(bars) == len(shares) and len({(track.left, track.right) for track in tracks}) == 1
    for (_, share), (_, name), track, bar in zip(shares, rows[1:], tracks, bars):
        assert bar._replace(right=track.right) == track and bar.top < int(name.get("y")) <= bar.bottom
        assert abs(fractions.Fraction(bar.right - bar.left) / int(track.right - track.left) - share) * 2000 <= 1
    contents = tracks + [area_of(text) for text in texts]
    assert are_apart(contents) and all(is_inside(area, frame) for area in contents)

    [_, y] = map(int, re.findall(r"-?\d+", chart.get("transform")))
    assert frame.top > y + max(area_of_rect(band).bottom for band, _ in chart[:-1])
    assert is_inside(frame, Area(0, 0, int(picture.get("width")), int(picture.get("height"))))
    assert are_apart([frame] + [area_of(text) for text in picture.findall(SVG + "text")])


def output_of(chosen, notebook, *options):
    command = [os.environ["PROGRAM"], "-", chosen, *options]
    return subprocess.run(command, input=notebook.encode(), capture_output=True, check=True).stdout.decode()


def check(lots, chosen, notebook, options):
    pictures = (output_of(chosen, notebook, *options, *way) for way in ([], ["--makeup"]))
    plain, with_makeup = map(ElementTree.fromstring, pictures)
    before, after = (check_chart(lots, chosen, picture, "--short" in options) for picture in (plain, with_makeup))
    assert [(each.kind, each.texts) for each in before] == [(each.kind, each.texts) for each in after]
    assert len(plain.findall(SVG + "g")) == 1 and not any(figure.labels for figure in before)

    outline = output_of(chosen, notebook, *options, "--makeup", "--text")
    check_labels(outline, after)
    check_panel(lots, chosen, notebook, outline, with_makeup)


def check_chart(lots, chosen, picture, is_short):
    """Checks all that a picture has with or without --makeup, and returns its figures."""
    check_key(picture)
    *rows, tree = picture.find(SVG + "g")
    figures = read_figures(tree)
    boxes = [figure for figure in figures if figure.kind == "lot"]

    ancestors = {chosen}
    for name in reversed(lots):
        if name in ancestors:
            ancestors |= set(parents_of(lots[name])) & set(lots)
    assert sorted(name for box in boxes for name in check_step(lots, box)) == sorted(ancestors)

    uses = [parent for name in ancestors for parent in parents_of(lots[name])]
    hidden = ancestors - {box.texts[0] for box in boxes}
    if is_short:
        carried_on = {name for name in ancestors if lots[name].pollen in ("self", "sib")}
        in_a_line = carried_on & {lots[name].seed for name in carried_on}
        assert hidden & carried_on == {name for name in in_a_line if uses.count(name) == 1}
    else:
        uses += [lots[name].seed for name in ancestors if lots[name].pollen == "sib"]
        assert not any(figure.kind == "inbreeding" for figure in figures)
    assert all(uses.count(name) == 1 for name in hidden)
    summary = picture.findall(SVG + "text")[1].text
    assert re.findall(r"\d+", summary) == [str(len(each)) for each in (ancestors, hidden) if each]

    check_words(lots, chosen, figures)
    check_rows(lots, rows, boxes)
    check_nothing_is_covered(picture, rows, tree, figures)
    return figures


def notebook_in_letter(letter):
    """Has names of just this letter in a box, a repeat, a run, the title and the panel. They're so long
    that no padding can make up for a letter that has too little room."""
    mate, chosen = letter * 200, letter * 300
    lots = {
        mate: Lot(None, "", "", "", ""),
        "0": Lot(None, "", "", "", ""),
        "1": Lot(0, "2000", mate, "0", ""),
        chosen: Lot(1, "2001", mate, "1", ""),
    }
    rows = [f"{name},{lot.season},{lot.seed},{lot.pollen}" for name, lot in lots.items()]
    return lots, chosen, "\n".join(["lot,season,seed parent,pollen parent", *rows])


def notebook_of_cross(seed, pollen):
    lots = {seed: Lot(None, "", "", "", ""), pollen: Lot(None, "", "", "", ""), "X": Lot(0, "2000", seed, pollen, "")}
    return lots, "X", f"lot,season,seed parent,pollen parent\n{seed}\n{pollen}\nX,2000,{seed},{pollen}"


def notebooks():
    for rng in map(random.Random, range(300)):
        lots, chosen = make_notebook(rng)
        yield lots, chosen, written(lots, rng)

    # The longest line in the panel is one of the shares, and not its title.
    for letter in "GOQWшω":
        yield notebook_of_cross("0", letter * 400)

    # An accent may be typed as part of its letter, or after it.
    letters = set(filter(str.isalpha, WIDTHS["bold"]))
    yield from map(notebook_in_letter, sorted(letters | {unicodedata.normalize("NFD", letter) for letter in letters}))


for lots, chosen, notebook in notebooks():
    try:
        check(lots, chosen, notebook, [])
        if any(lot.pollen in ("self", "sib") for lot in lots.values()):
            check(lots, chosen, notebook, ["--short"])
    except Exception:
        print(f"failed on {chosen} in\n{notebook}")
        raise
