#!/usr/bin/env python3
"""Revises random lists, and compares what `number` and `changes` print with the files that `draw`
writes, and with model.py. Then draws each area of one revision among the other's stamped sheets.
"""
import os
import random
import re
import shutil
from dataclasses import dataclass
from pathlib import Path
from xml.etree import ElementTree

from model import ROLES, Process, changes, in_area, in_order, random_list, with_some_numbers, wrong_sheet_above
from program import run_program, try_program

SVG = "{http://www.w3.org/2000/svg}"


@dataclass
class Revision:
    """A list, and the name of its file. Its activities and its sheets' bytes go by number."""
    name: str
    process: Process
    activities: dict
    sheets: dict


def sheets_in_folder():
    return {path.stem: path.read_bytes() for path in Path("out").iterdir()}


def revised(source, draw):
    """Makes a few edits to the arrows, bundles, titles and steps, and leaves the numbers alone."""
    lines = source.split("\n")
    for edit in range(draw.randrange(4)):
        at = draw.randrange(len(lines))
        indent = re.match(" *", lines[at])[0]
        if lines[at].startswith("bundle"):
            lines[at] += f", Part {edit}"
        elif not lines[at].startswith(f"{indent}- "):
            lines[at] = "" if "retired" not in lines[at] else lines[at]
        elif indent and draw.random() < 0.3:
            lines.insert(at, f"{indent}- New job {edit}\n{indent}  output: a")
        elif draw.random() < 0.5:
            lines[at] += " again"
        else:
            lines.insert(at + 1, f"{indent}  {draw.choice(ROLES)}: {draw.choice(['a', 'f', 'Zinc'])}")
    return "\n".join(lines)


def read_revision(name, source):
    """Saves and draws a list, and checks that `number` keeps its sheets."""
    Path(name).write_text(source, encoding="utf-8")
    run_program("draw", name, "-o", "out")
    sheets = sheets_in_folder()

    # Each title is on one line, and no two are the same.
    process, index = Process(source), run_program("check", name)[1].split("\n\n")[0]
    numbers = {title: number for number, title in re.findall(r"(\S+) (.*)", index)}
    activities = {numbers[activity["title"]]: activity for activity in process.activities()}
    assert len(activities) == len(numbers)
    assert all(activity["fixed"] in [None, number] for number, activity in activities.items())
    assert not any(number in activities for activity in activities.values() for number in activity["retired"])

    lines = source.split("\n")
    for number, activity in activities.items():
        if not activity["fixed"]:
            lines[activity["line"] - 1] = lines[activity["line"] - 1].replace("- ", f"- [{number}] ", 1)
    assert run_program("number", name) == (0, "\n".join(lines))
    Path("numbered").write_text("\n".join(lines), encoding="utf-8")
    run_program("draw", "numbered", "-o", "out")
    assert sheets_in_folder() == sheets
    return Revision(name, process, activities, sheets)


def check_changes(old, new):
    reissue = [number for number, svg in new.sheets.items() if old.sheets.get(number) != svg]
    withdraw = [number for number in old.sheets if number not in new.sheets]
    lines = changes(old.process, old.activities, new.process, new.activities) + [
        f"{heading}: {', '.join(in_order(numbers)) or 'none'}"
        for heading, numbers in [("Reissue", reissue), ("Withdraw", withdraw)]]
    assert run_program("changes", old.name, new.name) == (1 if reissue or withdraw else 0, "\n".join(lines) + "\n")


def with_stamp(svg):
    """Python's XML library saves the sheet with namespace prefixes."""
    root = ElementTree.fromstring(svg)
    for group in list(root.iter(f"{SVG}g")):
        group.set("class", f"{group.get('class', '')} approved")
        group.insert(0, ElementTree.Element(f"{SVG}title"))
        group[0].text = "Approved by QA"
    ElementTree.SubElement(root, f"{SVG}text").text = "Approved"
    return ElementTree.tostring(root)


def check_areas(old, new):
    for stamp in [lambda svg: svg.replace(b"</svg>", b"<text>Approved</text></svg>"), with_stamp]:
        check_stamped_areas(old, {number: stamp(svg) for number, svg in old.sheets.items()}, new)


def check_stamped_areas(old, stamped, new):
    report = re.findall(r"(D\d+ \(line (\d+)\): .*\n)", run_program("check", new.name)[1])
    for area in new.sheets.keys() - {"A-0"}:
        shutil.rmtree("out")
        Path("out").mkdir()
        for number, svg in stamped.items():
            Path(f"out/{number}.svg").write_bytes(svg)
        run = try_program("draw", new.name, "-o", "out", "--only", area)
        left = sheets_in_folder()
        if sheet := wrong_sheet_above(area, old.process, old.activities, new.process, new.activities):
            assert (run.returncode, run.stdout, left) == (3, "", stamped) and f" {sheet}.svg " in run.stderr, area
            continue

        drawn = {number: svg for number, svg in new.sheets.items() if in_area(area, number)}
        assert left == drawn | {number: svg for number, svg in stamped.items() if not in_area(area, number)}, area
        lines = [text for text, line in report if int(line) in [new.activities[number]["line"] for number in drawn]]
        total = f"{len(drawn)} sheet{'s' * (len(drawn) != 1)}, {len(lines)} difference{'s' * (len(lines) != 1)}\n"
        assert (run.returncode, run.stdout, run.stderr) == (1 if lines else 0, "".join(lines) + total, ""), area


for seed in range(int(os.environ.get("SEEDS", 40))):
    source = with_some_numbers(random_list(seed), seed)
    try:
        old = read_revision("old", source)
        if seed % 2:
            source = Path("numbered").read_text(encoding="utf-8")
        new = read_revision("new", revised(source, random.Random(seed)))
        check_changes(old, new)
        check_changes(new, old)
        check_areas(old, new)
        check_areas(new, old)
    except Exception:
        print(f"Seed {seed} failed:", source, sep="\n")
        raise
