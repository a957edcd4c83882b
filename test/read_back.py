#!/usr/bin/env python3
"""Reads the built program's SVG as a breeder would, by following its lines, and checks what it says
against the notebook. Left and right come only from the coordinates, and the signs and the key have
to give each parent the same role as its side does."""
import os
import random
import re
import subprocess
import xml.etree.ElementTree as ElementTree

SVG = "{http://www.w3.org/2000/svg}"
FEMALE = "\N{FEMALE SIGN}\N{VARIATION SELECTOR-15}"
MALE = "\N{MALE SIGN}\N{VARIATION SELECTOR-15}"


def make_notebook(rng):
    """Returns {name: (year, seed, pollen)}. The pollen is a name, "self" or "?"."""
    lots = {"A": (None, "", ""), "B": (2000, "", ""), "C": (None, "", "")}
    line, year = "A", 2000
    for _ in range(rng.randint(1, 12)):
        mate = rng.choice(list(lots))
        kind = rng.choice(["self", "self", "?", "to mate", "from mate"])
        if rng.random() < 0.2:
            line = rng.choice(list(lots))
        for _ in range(rng.randint(1, 4)):
            year += rng.randint(0, 1)
            seed, pollen = {"to mate": (line, mate), "from mate": (mate, line)}.get(kind, (line, kind))
            line = f"L{len(lots)}"
            lots[line] = (year, seed, "self" if seed == pollen else pollen)
    return lots, line


class Figure:
    def __init__(self, group):
        self.kind = group.get("class").split()[0]
        self.texts = [text.text for text in group.iter(SVG + "text")]
        self.inputs = []
        self.signs = []  # The signs that are written over the line from this figure to its cross.
        if self.kind == "cross":
            x, y = map(int, re.findall(r"-?\d+", group[0].get("d"))[:2])
            self.left, self.top, width, height = x - 11, y - 11, 22, 22
        else:
            rect = group.find(SVG + "rect")
            self.left, self.top, width, height = (int(rect.get(n)) for n in ("x", "y", "width", "height"))
        self.right, self.bottom = self.left + width, self.top + height

    def touches(self, x, y):
        return self.left <= x <= self.right and self.top <= y <= self.bottom


def is_over_line(text, from_x, to_x, y):
    return min(from_x, to_x) < int(text.get("x")) < max(from_x, to_x) and 0 < y - int(text.get("y")) < 10


def read_figures(tree):
    figures = [Figure(group) for group in tree.findall(SVG + "g")]
    signs = tree.findall(SVG + "text")
    for path in tree.findall(SVG + "path"):
        if path.get("class") == "arrow":
            continue
        numbers = list(map(int, re.findall(r"-?\d+", path.get("d"))))
        x, y = numbers[:2]
        if "H" not in path.get("d"):
            end = (x, numbers[2] + 6)  # The arrowhead covers the rest.
        else:
            end = (numbers[-1], numbers[2] + numbers[-2] if "q" in path.get("d") else y)
        [source] = [figure for figure in figures if figure.touches(x, y)]
        [target] = [figure for figure in figures if figure.touches(*end)]
        target.inputs.append(source)
        if target.kind == "cross":
            source.signs = [sign.text for sign in signs if is_over_line(sign, x, *end)]
    assert len(signs) == sum(len(figure.signs) for figure in figures)
    return figures


def parents_at(cross):
    assert cross.kind == "cross"
    [seed] = [parent for parent in cross.inputs if parent.right < cross.left]
    [pollen] = [parent for parent in cross.inputs if parent.left > cross.right]
    assert (seed.signs, pollen.signs) == ([FEMALE], [MALE])
    return seed.texts[0], pollen.texts[0]


def check_key(picture):
    words = " ".join(text.text for text in picture.findall(SVG + "text"))
    roles = re.findall(r"the (\w+) parent (\S+) is on the (\w+)", words)
    assert sorted(roles) == [("pollen", MALE, "right"), ("seed", FEMALE, "left")]


def check_step(lots, box):
    """Checks how the chart says that a lot was made, and returns the lots that this accounts for."""
    name = box.texts[0]
    if not box.inputs:
        assert lots[name][1:] == ("", "")
        return [name]
    [step] = box.inputs
    if step.kind == "cross":
        assert lots[name][1:] == parents_at(step)
        return [name]

    [source] = step.inputs
    first = (source.texts[0], "self") if step.kind == "selfing" else parents_at(source)
    same = "self" if step.kind == "selfing" else step.texts[1].removeprefix("to ")
    side = first.index(same)
    counted = []
    for _ in range(int(re.search(r"(\d+) generation", step.texts[0])[1])):
        counted.append(name)
        assert lots[name][1:][side] == same
        name = lots[name][1:][1 - side]
    assert name == first[1 - side]
    return counted


def check(lots, chosen):
    text = "lot,season,seed parent,pollen parent\n"
    text += "".join(f"{name},{year or ''},{seed},{pollen}\n" for name, (year, seed, pollen) in lots.items())
    run = subprocess.run([os.environ["PROGRAM"], "-", chosen], input=text.encode(), capture_output=True, check=True)
    picture = ElementTree.fromstring(run.stdout)
    check_key(picture)
    *rows, tree = picture.find(SVG + "g")
    figures = read_figures(tree)
    boxes = [figure for figure in figures if figure.kind == "lot"]

    ancestors = {chosen}
    for name in reversed(lots):
        if name in ancestors:
            ancestors |= set(lots[name][1:]) & set(lots)
    assert sorted(name for box in boxes for name in check_step(lots, box)) == sorted(ancestors)

    drawn = {box.texts[0] for box in boxes}
    assert all(figure.texts[0] in drawn for figure in figures if figure.kind == "repeat")
    assert all(sum(name in lots[child][1:] for child in ancestors) == 1 for name in ancestors - drawn)

    tops = [(int(row[0].get("y")), row[1].text) for row in rows]
    for box in boxes:
        year = lots[box.texts[0]][0]
        assert year is None or str(year) == [heading for top, heading in tops if top < box.top][-1]

    shift = int(re.search(r"\d+", tree.get("transform"))[0])
    assert all(0 < shift + each.left and shift + each.right < int(picture.get("width")) for each in figures)


for number in range(300):
    notebook = make_notebook(random.Random(number))
    try:
        check(*notebook)
    except Exception:
        print("failed on", notebook)
        raise
