"""Reads where things are in a sheet's SVG. An area is (left, top, right, bottom)."""
import re

# Liberation Sans has Helvetica's widths. These were read from its font file, in thousandths of its size.
WIDTHS = {letter: width for width, letters in {
    191: "'", 222: "ijl", 260: "|", 278: " !,./:;I[\\]ft·", 333: "()-`r", 334: "{}", 355: '"', 389: "*", 469: "^",
    500: "Jcksvxyz↑", 556: "#$0123456789?L_abdeghnopquö", 584: "+<=>~", 611: "FTZ", 667: "&ABEKPSVXY",
    722: "CDHNRUw", 778: "GOQ", 833: "Mm", 889: "%", 944: "W", 1015: "@",
}.items() for letter in letters}


def words(element):
    return " ".join(text.text for text in element.iter("text"))


def points(text):
    return [(int(x), int(y)) for x, y in re.findall(r"(-?\d+),(-?\d+)", text)]


def heading(a, b):
    return ((b[0] > a[0]) - (b[0] < a[0]), (b[1] > a[1]) - (b[1] < a[1]))


def read_line(group):
    """Returns a line's two ends, each as (box or "outside", role, name), and its corners."""
    ends = [re.fullmatch(r"(\S+) (\w+): (.*)", end).groups() for end in group.findtext("title").split(" → ")]
    path = group.find("path").get("d")
    corners = points(" ".join(re.findall(r"[MQ](\S+)", path)))
    return ends[0], ends[1], corners + points(group.find("polygon").get("points"))[:1]


def around(spots):
    xs, ys = zip(*spots)
    return min(xs), min(ys), max(xs), max(ys)


def rows(element):
    """The area that the letters of each row of text take."""
    areas = []
    for group in element.iter("g"):
        for text in group.findall("text"):
            size, x, y = int(group.get("font-size")), int(text.get("x")), int(text.get("y"))
            width = sum(WIDTHS[letter] for letter in text.text) * size / 1000
            left = x - width * {"start": 0, "middle": 0.5, "end": 1}[group.get("text-anchor")]
            areas.append((left, y - 0.75 * size, left + width, y + 0.22 * size))
    return areas


def text_area(element):
    return around(corner for row in rows(element) for corner in [row[:2], row[2:]])


def seen_from(point, side, area):
    """Looks toward a side from a point. Returns how far ahead an area begins, and how far it reaches
    each way across the line of sight, where up and left are negative.
    """
    left, top, right, bottom = (edge - point[at % 2] for at, edge in enumerate(area))
    return {"input": (-right, top, bottom), "output": (left, top, bottom),
            "rule": (-bottom, left, right), "equipment": (top, left, right)}[side]
