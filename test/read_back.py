#!/usr/bin/env python3
"""Draws processes with $PROGRAM, reads the SVG files back as a person would, and compares them with
model.py.
"""
import math
import os
import re
import xml.etree.ElementTree as xml
from itertools import combinations
from pathlib import Path

from model import Process, random_list, with_some_numbers
from picture import (WIDTHS, around, grown, heading, is_inside, mark_area, on_page, overlaps, points, read_line,
                     rect_area, rows, seen_from, text_area, words)
from program import run_program

HEADINGS = {"input": (1, 0), "rule": (0, 1), "output": (1, 0), "equipment": (0, -1)}
OPPOSITE = {"input": "output", "rule": "equipment", "output": "input", "equipment": "rule"}
RED = "#d01c1c"


def check_side(rect, role, point, direction):
    left, top, width, height = (int(rect.get(name)) for name in ["x", "y", "width", "height"])
    x, y = point[0] - left, point[1] - top
    assert direction == HEADINGS[role]
    assert {"input": x == 0 and 0 < y < height, "output": x == width and 0 < y < height,
            "rule": y == 0 and 0 < x < width, "equipment": y == height and 0 < x < width}[role]


def check_tracing(lines):
    """Following the ink from a source, through any fork or join, reaches just its own targets."""
    tracks, pieces = {}, {}
    for index, (_, _, corners) in enumerate(lines):
        for at, (a, b) in enumerate(zip(corners, corners[1:])):
            dx, dy = heading(a, b)
            track = (dx, dy, a[1] if dx else a[0])
            pieces[index, at] = (track, a[0] * dx + a[1] * dy, b[0] * dx + b[1] * dy)
            tracks.setdefault(track, []).append((index, at))
    for (index, _), ((dx, dy, position), start, end) in pieces.items():
        for other in tracks.get((-dx, -dy, position), []):
            its_start, its_end = -pieces[other][1], -pieces[other][2]
            is_fork = start == its_start and lines[index][0] == lines[other[0]][0]
            is_join = end == its_end and lines[index][1] == lines[other[0]][1]
            assert end < its_end or its_start < start or is_fork or is_join, "lines meet head on"

    for source, first in {line[0]: index for index, line in enumerate(lines)}.items():
        reached, seen, pending = set(), set(), [((first, 0), pieces[first, 0][1])]
        while pending:
            state = (index, at), entry = pending.pop()
            if state in seen:
                continue
            seen.add(state)
            track, _, end = pieces[index, at]
            pending += [(other, max(entry, pieces[other][1])) for other in tracks[track]
                        if pieces[other][1] <= end and entry < pieces[other][2]]
            if (index, at + 1) in pieces:
                pending.append(((index, at + 1), pieces[index, at + 1][1]))
            else:
                reached.add(lines[index][1])
        assert reached == {to for start, to, _ in lines if start == source}, source


def check_lines(process, parent, steps, boxes, lines):
    ports = {(number, *arrow) for number, step in steps.items() for arrow in step["arrows"]}
    assert {end for line in lines for end in line[:2] if end[0] != "outside"} == ports
    assert {line[:2] for line in lines if "outside" not in (line[0][0], line[1][0])} == {
        (a, b) for a in ports for b in ports
        if a[0] != b[0] and a[1] == "output" != b[1] and process.parts(a[2]) & process.parts(b[2])}
    for number, step in steps.items():
        outside = [edge[1:] for a, b, _ in lines for edge, port in [(a, b), (b, a)]
                   if edge[0] == "outside" and port[0] == number]
        assert process.plain(outside) == process.crossing(parent, steps.values(), step)

    for source, target, corners in lines:
        if source[0] != "outside":
            check_side(boxes[source[0]].find("rect"), source[1], corners[0], heading(*corners[:2]))
        if target[0] != "outside":
            check_side(boxes[target[0]].find("rect"), target[1], corners[-1], heading(*corners[-2:]))
    check_tracing(lines)


def counted(count, noun):
    return f"{count:,} {noun}{'' if count == 1 else 's'}"


def findings_of(process, activities, tags):
    """The tag, the sentence and the activity's line for each of these activities' differences."""
    return [(tags[number, kind, arrow], process.sentence(activity, number, kind, arrow), activity["line"])
            for number, activity in activities.items()
            for kind, arrows in zip(["lost", "added"], process.differences(activity)) for arrow in arrows]


def check_flow(process, steps, areas, lines):
    """Boxes go down the diagonal. Only a loop runs back: over them to a rule, and otherwise under."""
    numbers = list(steps)
    assert all(areas[a][2] < areas[b][0] and areas[a][3] < areas[b][1] for a, b in zip(numbers, numbers[1:]))
    for (source, _, _), (target, role, _), corners in lines:
        if "outside" not in (source, target):
            leftward = [a[1] for a, b in zip(corners, corners[1:]) if b[0] < a[0]]
            if numbers.index(source) < numbers.index(target):
                assert not leftward
            else:
                [y] = leftward
                assert y < areas[target][1] if role == "rule" else y > areas[source][3]
                assert process.leads_to(steps.values(), steps[target], steps[source]), "it's not in a loop"


def check_legible(sheet, diagram, boxes, lines):
    """Nothing is drawn over a box or a word, and nothing is outside its box, its frame or the page."""
    def check_apart(areas):
        assert not any(overlaps(*pair) for pair in combinations(areas, 2))

    areas = [rect_area(box.find("rect")) for box in boxes.values()]
    for box, area in zip(boxes.values(), areas):
        check_apart(rows(box))
        assert is_inside(text_area(box), area)

    labels = [row for label in diagram.findall("g[@class='label']") for row in rows(label)]
    marks = [mark_area(mark) for mark in diagram.findall("g[@class='mark']")]
    pieces = {around(pair) for _, _, corners in lines for pair in zip(corners, corners[1:])}
    check_apart(areas + labels)
    check_apart(marks + labels)
    assert not any(overlaps(piece, solid) for solid in areas + [grown(row, 1) for row in labels] for piece in pieces)

    page, frame = map(rect_area, sheet.findall("rect"))
    assert sheet.get("viewBox") == " ".join(map(str, page))
    assert all(is_inside(on_page(area, diagram), frame) for area in [*areas, *labels, *marks, *pieces])
    footer = sheet.find("g[@class='footer']")
    parts = [frame] + [on_page(row, footer) for row in rows(footer)] + [
        row for part in sheet if part.get("class") is None for row in rows(part)]
    check_apart(parts)
    assert all(is_inside(part, page) for part in parts)


def read_ends(lines):
    """Returns where each line's end is. An outside arrow's lines all cross the edge at one point."""
    ends = {}
    for source, target, corners in lines:
        for end, point in [(source, corners[0]), (target, corners[-1])]:
            assert ends.setdefault(end, point) == point, f"{end} is in two places"
    return ends


def read_stubs(diagram):
    """Returns an end for each dashed stub, which points in from the side of its role."""
    sides = {(1, 0): "input", (0, 1): "rule", (-1, 0): "output", (0, -1): "equipment"}
    stubs = {}
    for number, mark in enumerate(diagram.findall("g[@class='mark'][path]")):
        dashes, cross = mark
        start, stop = points(dashes.get("d"))
        assert dashes.get("stroke-dasharray") and points(cross.get("d"))[0] == stop
        stubs["stub", sides[heading(start, stop)], number] = start
    return stubs


def is_beside(area, end, point):
    """A label at the edge is just past its line's end. One at a box is above or right of its line."""
    ahead, low, high = seen_from(point, end[1], area)
    if end[0] in ["outside", "stub"]:
        return 0 < ahead < 25 and abs(low + high) / 2 < 3
    return 0 < ahead < 25 and 0 < (-high if end[1] in ["input", "output"] else low) < 10


def read_labels(diagram, ends):
    """Returns the name and the tags at each end, going only by where the text is."""
    labels = {}
    for label in diagram.findall("g[@class='label']"):
        area = text_area(label)
        owners = [end for end, point in ends.items() if is_beside(area, end, point)]
        assert len(owners) == 1 and owners[0] not in labels, f"{words(label)} is beside {owners}"
        name, *tags = label
        assert all(group.get("fill") == RED for group in tags)
        labels[owners[0]] = (words(name), sorted(tag for group in tags for tag in words(group).split(", ")))
    return labels


def expected_labels(process, own, steps, lines, tags):
    """A line is named where it starts, at the edge, where its name changes and where it's marked."""
    def tags_at(end):
        place, role, name = end
        kind, activities = ("added", own) if place == "outside" else ("lost", {place: steps[place]})
        return sorted(tags[number, kind, arrow] for number, activity in activities.items()
                      for arrow in process.plain([(role, name)]) & process.differences(activity)[kind == "added"])

    labels = {}
    for source, target, corners in lines:
        is_renamed = source[2] != target[2]
        only_runs_to_edge = target[0] == "outside" and len(corners) == 2 and not is_renamed
        for end, is_named in [(source, not only_runs_to_edge), (target, target[0] == "outside" or is_renamed)]:
            if is_named or tags_at(end):
                labels[end] = (end[2], tags_at(end))
    return labels


def check_labels_and_marks(process, own, steps, diagram, lines, tags):
    """Each arrow has its own name beside it, and just those that differ have a tag and a mark. Returns
    the ends that have a ring.
    """
    ends, stubs = read_ends(lines), read_stubs(diagram)
    for end, point in {**ends, **stubs}.items():
        if end[0] in ["outside", "stub"]:
            assert all(seen_from(point, OPPOSITE[end[1]], rect_area(rect))[0] > 0
                       for rect in diagram.iter("rect")), f"{end} isn't past the boxes on its side"

    labels = read_labels(diagram, {**ends, **stubs})
    assert sorted((stub[1], *labels.pop(stub)) for stub in stubs) == sorted(
        (role, name, [tags[number, "lost", (role, name)]])
        for number, activity in own.items() for role, name in process.differences(activity)[0])
    assert labels == expected_labels(process, own, steps, lines, tags)

    ringed = []
    for ring in diagram.findall("g[@class='mark']/circle"):
        center, radius = (int(ring.get("cx")), int(ring.get("cy"))), int(ring.get("r"))
        inside = [end for end, point in ends.items() if math.dist(center, point) < radius]
        assert len(inside) == 1, f"the ring at {center} is around {inside}"
        ringed += [end for end in inside if seen_from(ends[end], end[1], around([center]))[1] == 0]
    assert sorted(ringed) == sorted(end for end, (_, its_tags) in labels.items() if its_tags)
    return ringed


def check_inks(sheet, diagram, numbers, lines, ringed):
    """Everything shows on white paper. A line has its color in the key, or is red if it was added."""
    def is_dark(color):
        return re.fullmatch("#[0-9a-f]{6}", color) and sum(bytes.fromhex(color[1:])) < 3 * 150

    assert all(is_dark(group.get("fill")) for group in sheet.iter("g") if group.findall("text"))
    assert all(int(part.get("stroke-width")) > 0 for part in diagram.iter() if part.get("stroke"))
    assert all(mark.get("stroke") == RED for mark in diagram.findall("g[@class='mark']"))

    key = {sample.findtext("title").split()[0].lower(): sample.find("path").get("stroke")
           for sample in sheet.findall("g[@class='footer']/g[@class='arrow']")}
    assert len({RED, *key.values()}) == 6 and all(map(is_dark, key.values()))
    for (source, target, _), group in zip(lines, diagram.findall("g[@class='arrow']")):
        edge = next((end for end in [source, target] if end[0] == "outside"), None)
        if edge:
            color = RED if edge in ringed else key[edge[1]]
        else:
            color = key["feedback" if numbers.index(target[0]) < numbers.index(source[0]) else "output"]
        assert group.find("path").get("stroke") == group.find("polygon").get("fill") == color, (source, target)


def check_heading(sheet, number, title, parent_sheet):
    """The way back up is right on paper as well as on a screen."""
    heading = f"{number} · {title}"
    printed = [words(group) for group in sheet.findall("g") if group.get("class") is None]
    links = [(words(link), link.get("href")) for link in sheet.findall("a")]
    assert sheet.findtext("title") == heading
    if parent_sheet:
        assert printed == [heading]
        assert links == [(f"↑ Detail of box {number} on sheet {parent_sheet}", f"{parent_sheet}.svg#{number}")]
    else:
        assert (printed, links) == ([heading, "Overview of the whole process"], [])


def check_captions(process, steps, boxes):
    """A box has its title and number, and counts its differences if it has any."""
    for number, step in steps.items():
        count = sum(map(len, process.differences(step)))
        assert [words(group) for group in boxes[number].findall("g")] == [
            step["title"], number, *([counted(count, "difference")] if count else [])]


def check_footer(process, activities, sheet, tags):
    """Each difference and bundle is spelled out, and the key explains each mark."""
    differences = [f"{tag}: {sentence}" for tag, sentence, _ in findings_of(process, activities, tags)]
    names = [name for activity in activities.values() for _, name in activity["arrows"]]
    bundles = [f"Bundle: {name} = {' + '.join(process.bundles[name])}" for name in process.bundles_in(names)]
    footer = sheet.findall("g[@class='footer']/g")
    assert sorted(words(note) for note in footer if note.get("class") == "note") == sorted(differences + bundles)
    assert [words(entry) for entry in footer if entry.get("class") is None] == [
        "Input (left)", "Rule (top)", "Output (right)", "Equipment (bottom)", "Feedback",
        *(["No match", "Disappeared"] if differences else [])]


def check_sheet(process, number, parent, parent_sheet, tags):
    """Checks a sheet and those that it links to. Returns their boxes' activities, by number."""
    svg = Path(f"out/{number}.svg").read_text(encoding="utf-8")
    sheet = xml.fromstring(svg.replace(' xmlns="http://www.w3.org/2000/svg"', "", 1))
    check_heading(sheet, number, parent["title"], parent_sheet)

    boxes = {box.get("id"): box for box in sheet.findall(".//g[@class='box']")}
    by_title = {step["title"]: step for step in (parent["steps"] if parent_sheet else [parent])}
    steps = {name: by_title.pop(words(box[1])) for name, box in boxes.items()}
    assert not by_title
    assert list(boxes) == (process.step_numbers(number, parent, steps.values()) if parent_sheet else ["A0"])
    check_captions(process, steps, boxes)

    own = {number: parent} if parent_sheet else {}
    diagram = sheet.find("g[@class='diagram']")
    lines = [read_line(group) for group in diagram.findall("g[@class='arrow']")]
    check_lines(process, parent, steps, boxes, lines)
    check_flow(process, steps, {name: rect_area(box.find("rect")) for name, box in boxes.items()}, lines)
    check_legible(sheet, diagram, boxes, lines)
    ringed = check_labels_and_marks(process, own, steps, diagram, lines, tags)
    check_inks(sheet, diagram, list(steps), lines, ringed)
    check_footer(process, {**own, **steps}, sheet, tags)

    links = {link[0].get("id"): link.get("href") for link in diagram.findall("a")}
    assert links == {name: f"{name}.svg" for name, step in steps.items() if step["steps"]}
    numbered = {}
    for name, step in steps.items():
        numbered[name] = step
        if name in links:
            numbered.update(check_sheet(process, name, step, number, tags))
    return numbered


def check_list(source):
    process = Process(source)
    Path("list").write_text(source, encoding="utf-8")
    exit_code, report = run_program("draw", "list", "-o", "out")
    tags = {(number, "lost" if place == "box" else "added", (role, name)): tag for tag, role, name, place, number
            in re.findall(r'(D\d+) .*?The (\w+) "(.*)" on (box|detail sheet) (\S+)', report)}
    numbered = check_sheet(process, "A-0", process.top, None, tags)
    sheets = ["A-0"] + [number for number, activity in numbered.items() if activity["steps"]]
    assert sorted(os.listdir("out")) == sorted(f"{number}.svg" for number in sheets)

    # What both commands print agrees with the sheets.
    findings = sorted(findings_of(process, numbered, tags), key=lambda finding: int(finding[0][1:]))
    assert [tag for tag, _, _ in findings] == [f"D{at + 1}" for at in range(len(findings))]
    assert exit_code == (1 if findings else 0)
    assert report.splitlines() == [f"{tag} (line {line}): {sentence}" for tag, sentence, line in findings] + [
        f"{counted(len(sheets), 'sheet')}, {counted(len(findings), 'difference')}"]
    index = "".join(f"{'  ' * activity['depth']}{number} {activity['title']}\n" for number, activity in numbered.items())
    assert run_program("check", "list") == (exit_code, f"{index}\n{report}")


example = (Path(__file__).parent.parent / "examples/pump.txt").read_text(encoding="utf-8")
# What random lists don't reach.
awkward = [
    "- One box",
    f"- {'Electroencephalograph' * 9} {'and more ' * 40}here\n  - Step\n    input: {'Wide' * 60}",
    f"bundle Kit: {'Member' * 40}, a\n- Top\n  rule: Kit",
    *(f"- a{letter * 60}\n  output: a{letter * 60}" for letter in WIDTHS if letter not in " ,"),
]
seeds = range(int(os.environ.get("SEEDS", 120)))
partly_fixed = [with_some_numbers(random_list(seed), seed) for seed in seeds[::2]]
for source in [example, *awkward, *map(random_list, seeds), *partly_fixed]:
    try:
        check_list(source)
    except Exception:
        print("This list failed:", source, sep="\n")
        raise
