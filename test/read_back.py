#!/usr/bin/env python3
"""Draws processes with $PROGRAM, reads the SVG files back as a person would, and compares them with
model.py.
"""
import os
import re
import subprocess
import xml.etree.ElementTree as xml
from pathlib import Path

from model import Process, random_list

HEADINGS = {"input": (1, 0), "rule": (0, 1), "output": (1, 0), "equipment": (0, -1)}


def words(element):
    return " ".join(text.text for text in element.iter("text"))


def points(text):
    return [(int(x), int(y)) for x, y in re.findall(r"(-?\d+),(-?\d+)", text)]


def heading(a, b):
    return ((b[0] > a[0]) - (b[0] < a[0]), (b[1] > a[1]) - (b[1] < a[1]))


def read_line(group):
    """Returns a line's two ends, each as (box or "outside", role, name), and its corners."""
    ends = [re.fullmatch(r"(\S+) (\w+): (.*)", end).groups() for end in group.findtext("title").split(" → ")]
    path = group.find("path").get("d")
    corners = points(" ".join(re.findall(r"[MQ](\S+)", path)))
    return ends[0], ends[1], corners + points(group.find("polygon").get("points"))[:1]


def check_side(rect, role, point, direction):
    left, top, width, height = (int(rect.get(name)) for name in ["x", "y", "width", "height"])
    x, y = point[0] - left, point[1] - top
    assert direction == HEADINGS[role]
    assert {"input": x == 0 and 0 < y < height, "output": x == width and 0 < y < height,
            "rule": y == 0 and 0 < x < width, "equipment": y == height and 0 < x < width}[role]


def check_tracing(lines):
    """Following the ink from a source, through any fork or join, reaches just its own targets."""
    tracks, pieces = {}, {}
    for index, (_, _, corners) in enumerate(lines):
        for at, (a, b) in enumerate(zip(corners, corners[1:])):
            dx, dy = heading(a, b)
            track = (dx, dy, a[1] if dx else a[0])
            pieces[index, at] = (track, a[0] * dx + a[1] * dy, b[0] * dx + b[1] * dy)
            tracks.setdefault(track, []).append((index, at))
    for (index, _), ((dx, dy, position), start, end) in pieces.items():
        for other in tracks.get((-dx, -dy, position), []):
            its_start, its_end = -pieces[other][1], -pieces[other][2]
            is_fork = start == its_start and lines[index][0] == lines[other[0]][0]
            is_join = end == its_end and lines[index][1] == lines[other[0]][1]
            assert end < its_end or its_start < start or is_fork or is_join, "lines meet head on"

    for source, first in {line[0]: index for index, line in enumerate(lines)}.items():
        reached, seen, pending = set(), set(), [((first, 0), pieces[first, 0][1])]
        while pending:
            state = (index, at), entry = pending.pop()
            if state in seen:
                continue
            seen.add(state)
            track, _, end = pieces[index, at]
            pending += [(other, max(entry, pieces[other][1])) for other in tracks[track]
                        if pieces[other][1] <= end and entry < pieces[other][2]]
            if (index, at + 1) in pieces:
                pending.append(((index, at + 1), pieces[index, at + 1][1]))
            else:
                reached.add(lines[index][1])
        assert reached == {to for start, to, _ in lines if start == source}, source


def check_lines(process, parent, steps, boxes, lines):
    ports = {(number, *arrow) for number, step in steps.items() for arrow in step["arrows"]}
    assert {end for line in lines for end in line[:2] if end[0] != "outside"} == ports
    assert {line[:2] for line in lines if "outside" not in (line[0][0], line[1][0])} == {
        (a, b) for a in ports for b in ports
        if a[0] != b[0] and a[1] == "output" != b[1] and process.parts(a[2]) & process.parts(b[2])}
    for number, step in steps.items():
        outside = [edge[1:] for a, b, _ in lines for edge, port in [(a, b), (b, a)]
                   if edge[0] == "outside" and port[0] == number]
        assert process.plain(outside) == process.crossing(parent, steps.values(), step)

    for source, target, corners in lines:
        if source[0] != "outside":
            check_side(boxes[source[0]].find("rect"), source[1], corners[0], heading(*corners[:2]))
        if target[0] != "outside":
            check_side(boxes[target[0]].find("rect"), target[1], corners[-1], heading(*corners[-2:]))
    check_tracing(lines)


def check_marks(process, own, steps, sheet, tags):
    """Each difference is tagged beside an arrow that carries it, and is explained in a note."""
    found = {(number, kind, arrow) for number, activity in {**own, **steps}.items()
             for kind, arrows in zip(["lost", "added"], process.differences(activity)) for arrow in arrows}
    notes = [words(note) for note in sheet.findall(".//g[@class='note']")]
    assert sorted(note.split(":")[0] for note in notes if note[0] == "D") == sorted(tags[key] for key in found)

    marked = [label for label in sheet.findall("g[@class='diagram']/g[@class='label']") if len(label) == 2]
    assert len(marked) == len(sheet.findall("g[@class='diagram']/g[@class='mark']"))
    shown = {(tag, words(label[0])) for label in marked for tag in words(label[1]).split(", ")}
    expected = {tags[key]: key[2][1] for key in found if key[0] in own or key[1] == "lost"}
    assert {tag for tag, _ in shown} == set(expected)
    assert all(expected[tag] in process.parts(name) for tag, name in shown)


def check_sheet(process, number, parent, way_up, tags):
    """Checks a sheet and those that it links to. Returns the names of their files."""
    with open(f"out/{number}.svg", encoding="utf-8") as file:
        sheet = xml.fromstring(file.read().replace(' xmlns="http://www.w3.org/2000/svg"', "", 1))
    assert sheet.findtext("title") == f"{number} · {parent['title']}"
    assert [link.get("href") for link in sheet.findall("a")] == way_up

    boxes = {box.get("id"): box for box in sheet.findall(".//g[@class='box']")}
    by_title = {step["title"]: step for step in (parent["steps"] if way_up else [parent])}
    steps = {name: by_title.pop(words(box[1])) for name, box in boxes.items()}
    prefix = "A" if number == "A0" else f"{number}."
    assert not by_title and all(words(box[2]) == name for name, box in boxes.items())
    assert list(boxes) == ([f"{prefix}{at + 1}" for at in range(len(boxes))] if way_up else ["A0"])

    lines = [read_line(group) for group in sheet.findall("g[@class='diagram']/g[@class='arrow']")]
    check_lines(process, parent, steps, boxes, lines)
    check_marks(process, {number: parent} if way_up else {}, steps, sheet, tags)

    links = {link[0].get("id"): link.get("href") for link in sheet.findall("g[@class='diagram']/a")}
    assert links == {name: f"{name}.svg" for name, step in steps.items() if step["steps"]}
    return [f"{number}.svg"] + [
        file_name for name in links
        for file_name in check_sheet(process, name, steps[name], [f"{number}.svg#{name}"], tags)]


def count_differences(process, activity):
    own = sum(map(len, process.differences(activity)))
    return own + sum(count_differences(process, step) for step in activity["steps"])


def check_list(source):
    process = Process(source)
    Path("list").write_text(source, encoding="utf-8")
    run = subprocess.run([os.environ["PROGRAM"], "draw", "list", "-o", "out"], capture_output=True, encoding="utf-8")
    report = re.findall(r'(D\d+) .*?The (\w+) "(.*)" on (box|detail sheet) (\S+)', run.stdout)
    tags = {(number, "lost" if place == "box" else "added", (role, name)): tag
            for tag, role, name, place, number in report}
    assert len(report) == len(set(tags.values())) == count_differences(process, process.top)
    assert (run.returncode, run.stderr) == (1 if tags else 0, "")
    assert sorted(check_sheet(process, "A-0", process.top, [], tags)) == sorted(os.listdir("out"))


example = (Path(__file__).parent.parent / "examples/pump.txt").read_text(encoding="utf-8")
for source in [example, *map(random_list, range(int(os.environ.get("SEEDS", 120))))]:
    try:
        check_list(source)
    except Exception:
        print("This list failed:", source, sep="\n")
        raise
