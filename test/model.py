"""What the sheets should show for a list. It follows SPEC.md, README.md and NOTES.md, and shares
nothing with the program.
"""
import random
import re
from itertools import count

ROLES = ["input", "rule", "output", "equipment"]
WITH_ARTICLE = {"input": "an input", "rule": "a rule", "output": "an output", "equipment": "equipment"}


def random_list(seed):
    """Uses few names, so that forks, joins and loops are common."""
    draw, lines = random.Random(seed), []
    names = ["a", "R&D <notes>", "Work order", "Lötpaste", "A rather long name for it", "f"]
    for number in range(draw.randrange(4)):
        lines.append(f"bundle Kit {number}: {', '.join(draw.sample(names, draw.randint(1, 3)))}")
        names.append(f"Kit {number}")

    def add_activity(depth):
        lines.append(f"{'  ' * depth}- Job {len(lines)}{' with more to say' * (len(lines) % 4)}")
        lines.extend(f"{'  ' * depth}  {role}: {name}"
                     for role in ROLES for name in draw.sample(names, draw.randrange(3)))
        for _ in range(draw.choice([[1, 3, 5, 12], [0, 0, 2, 4], [0, 0, 0, 2], [0]][depth])):
            add_activity(depth + 1)

    add_activity(0)
    return "\n".join(lines)


def with_some_numbers(source, seed):
    """Fixes and retires some numbers in a random list. They skip, are out of order, and may be long."""
    draw, lines, parents = random.Random(seed), [], {}
    for line in source.split("\n"):
        indent, bullet, title = line.partition("- ")
        if not bullet:
            lines.append(line)
            continue
        depth = len(indent) // 2
        free = parents.get(depth - 1) if depth else ["A0"]
        number = free.pop() if free and draw.random() < 0.6 else None
        lines.append(f"{indent}- [{number}] {title}" if number else line)
        prefix = "A" if depth == 0 else number and f"{number}."
        parents[depth] = prefix and [f"{prefix}{at}" for at in draw.sample([*range(1, 20), 888888888], 20)]
        if prefix and draw.random() < 0.4:
            lines.append(f"{indent}  retired: {parents[depth].pop()}, {parents[depth].pop()}")
    return "\n".join(lines)


class Process:
    def __init__(self, source):
        """Reads a list that's indented by twos, and has no quotes and one spelling of each name."""
        self.bundles, latest = {}, {}
        for number, line in enumerate(source.split("\n"), 1):
            content = line.lstrip()
            depth = (len(line) - len(content)) // 2
            before, _, listed = content.partition(": ")
            if content.startswith("- "):
                fixed, title = re.fullmatch(r"- (?:\[(A[0-9.]+)\] )?(.*)", content).groups()
                latest[depth] = {"title": title, "line": number, "depth": depth, "arrows": [], "steps": [],
                                 "fixed": fixed, "retired": []}
                if depth > 0:
                    latest[depth - 1]["steps"].append(latest[depth])
            elif content.startswith("bundle "):
                self.bundles[before[len("bundle "):]] = listed.split(", ")
            elif before in ROLES:
                latest[depth - 1]["arrows"] += [(before, name) for name in listed.split(", ")]
            elif before == "retired":
                latest[depth - 1]["retired"] += listed.split(", ")
        self.top = latest[0]

    def activities(self):
        found = [self.top]
        for activity in found:
            found += activity["steps"]
        return found

    def step_numbers(self, number, parent, steps):
        """The numbers of an activity's steps, which are given in order of flow."""
        prefix = "A" if number == "A0" else f"{number}."
        given = parent["retired"] + [step["fixed"] for step in steps if step["fixed"]]
        counter = count(max((int(taken[len(prefix):]) for taken in given), default=0) + 1)
        return [step["fixed"] or f"{prefix}{next(counter)}" for step in steps]

    def parts(self, name):
        return set().union(*map(self.parts, self.bundles[name])) if name in self.bundles else {name}

    def plain(self, arrows):
        return {(role, part) for role, name in arrows for part in self.parts(name)}

    def crossing(self, parent, steps, step):
        """The plain arrows of a step that come from outside its sheet, or go there."""
        def stays_inside(role, name):
            this_end, other_end = (self.made, self.taken) if role == "output" else (self.taken, self.made)
            if name in self.taken(step) & self.made(step):
                return any(name in other_end(other) - this_end(other) for other in steps)
            return any(name in other_end(other) for other in steps)

        return {arrow for arrow in self.plain(step["arrows"])
                if arrow in self.plain(parent["arrows"]) or not stays_inside(*arrow)}

    def made(self, step):
        return {name for role, name in self.plain(step["arrows"]) if role == "output"}

    def taken(self, step):
        return {name for role, name in self.plain(step["arrows"]) if role != "output"}

    def feeds(self, source, target):
        return bool(self.made(source) & self.taken(target))

    def leads_to(self, steps, source, target):
        reached = [source]
        for step in reached:
            reached += [other for other in steps if other not in reached and self.feeds(step, other)]
        return target in reached

    def differences(self, activity):
        """The lost and the added arrows."""
        steps, on_box = activity["steps"], self.plain(activity["arrows"])
        on_sheet = set().union(*(self.crossing(activity, steps, step) for step in steps))
        return (on_box - on_sheet, on_sheet - on_box) if steps else (set(), set())

    def sentence(self, activity, number, kind, arrow):
        role, name = arrow
        if kind == "added":
            return f'The {role} "{name}" on detail sheet {number} isn\'t on its box.'
        _, added = self.differences(activity)
        instead = [f", where it's {WITH_ARTICLE[other]} instead" for other in ROLES if (other, name) in added]
        return f'The {role} "{name}" on box {number} disappears on its detail sheet{"".join(instead[:1])}.'

    def bundles_in(self, names):
        """The bundles among these names, and those inside them."""
        return {inner for name in names if name in self.bundles
                for inner in {name} | self.bundles_in(self.bundles[name])}


def in_order(numbers):
    """Position by position, with A-0 first."""
    return sorted(numbers, key=lambda number: [] if number == "A-0" else [*map(int, number[1:].split("."))])


def changes(old_process, old, new_process, new):
    """The lines about two lists' activities, which are given by number."""
    lines = []
    for number in in_order({*old, *new}):
        if number not in new:
            lines.append(f'{number} removed "{old[number]["title"]}"')
        elif number not in old:
            lines.append(f'{number} added "{new[number]["title"]}"')
        else:
            if old[number]["title"] != new[number]["title"]:
                lines.append(f'{number} retitled from "{old[number]["title"]}" to "{new[number]["title"]}"')
            had, has = old_process.plain(old[number]["arrows"]), new_process.plain(new[number]["arrows"])
            lines += [f'{number} {verb} {role} "{name}"' for verb, arrows in [("loses", had - has), ("gains", has - had)]
                      for role in ROLES for its_role, name in sorted(arrows) if its_role == role]
    return lines


def boxes_down_to(number):
    """The sheet and the box at each level, from the overview down to an activity."""
    positions = [] if number == "A0" else number.split(".")
    numbers = ["A-0", "A0"] + [".".join(positions[:size + 1]) for size in range(len(positions))]
    return list(zip(numbers, numbers[1:]))


def in_area(area, number):
    return number != "A-0" and area in [box for _, box in boxes_down_to(number)]


def wrong_sheet_above(area, old_process, old, new_process, new):
    """The highest of the old list's sheets that would be wrong about the new list's area, if any.
    Activities are given by number, and no two in a list have the same title.
    """
    for sheet, box in boxes_down_to(area):
        if not any(boxes_down_to(number)[-1][0] == sheet for number in old):
            continue
        if box not in old or old[box]["title"] != new[box]["title"]:
            return sheet
        was, now = old[box], new[box]
        if box == area and old_process.plain(was["arrows"]) != new_process.plain(now["arrows"]):
            return sheet
        if box == area and old_process.differences(was) != new_process.differences(now):
            return sheet
    return None
