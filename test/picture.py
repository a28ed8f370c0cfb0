"""Reads where things are in a sheet's SVG. An area is (left, top, right, bottom)."""
import re

# Liberation Sans has Helvetica's widths. These were read from its font file, in thousandths of its size.
WIDTHS = {letter: width for width, letters in {
    191: "'", 222: "ijl", 260: "|", 278: " !,./:;I[\\]ft·", 333: "()-`r", 334: "{}", 355: '"', 389: "*", 469: "^",
    500: "Jcksvxyz↑", 556: "#$0123456789?L_abdeghnopquö", 584: "+<=>~", 611: "FTZ", 667: "&ABEKPSVXY",
    722: "CDHNRUw", 778: "GOQ", 833: "Mm", 834: "¼½¾", 889: "%æ", 944: "Wœ", 1000: "ÆŒ—…‰™←→", 1015: "@",
}.items() for letter in letters}


def words(element):
    return " ".join(text.text or "" for text in element.iter("text"))


def points(text):
    return [(int(x), int(y)) for x, y in re.findall(r"(-?\d+),(-?\d+)", text)]


def heading(a, b):
    return ((b[0] > a[0]) - (b[0] < a[0]), (b[1] > a[1]) - (b[1] < a[1]))


def read_line(group):
    """Returns a line's two ends, each as (box or "outside", role, name), and its corners."""
    ends = [re.fullmatch(r"(\S+) (\w+): (.*)", end).groups() for end in group.findtext("title").split(" → ")]
    path = group.find("path").get("d")
    tip, *barbs = points(group.find("polygon").get("points"))
    corners = points(" ".join(re.findall(r"[MQ](\S+)", path))) + [tip]

    # The ink runs straight from corner to corner, and ends at the middle of its arrowhead's base.
    drawn = points(path) + [tip]
    assert [heading(*pair) for pair in zip(drawn, drawn[1:])] == [
        heading(*pair) for pair in zip(corners, corners[1:]) for _ in range(3)][1:], path
    assert all(0 in heading(*pair) for pair in zip(corners, corners[1:])), path
    assert barbs[0] != barbs[1] and tuple((a + b) / 2 for a, b in zip(*barbs)) == drawn[-2]
    return ends[0], ends[1], corners


def around(spots):
    xs, ys = zip(*spots)
    return min(xs), min(ys), max(xs), max(ys)


def grown(area, by):
    return area[0] - by, area[1] - by, area[2] + by, area[3] + by


def overlaps(a, b):
    return a[0] < b[2] and b[0] < a[2] and a[1] < b[3] and b[1] < a[3]


def is_inside(inner, outer):
    return outer[0] <= inner[0] and outer[1] <= inner[1] and inner[2] <= outer[2] and inner[3] <= outer[3]


def on_page(area, group):
    """Where an area is once its group has been moved into place."""
    offset = re.fullmatch(r"translate\((\d+) (\d+)\)", group.get("transform")).groups()
    return tuple(edge + int(offset[at % 2]) for at, edge in enumerate(area))


def rect_area(rect):
    left, top, width, height = (int(rect.get(name, 0)) for name in ["x", "y", "width", "height"])
    return left, top, left + width, top + height


def mark_area(mark):
    if mark[0].tag == "circle":
        return grown(around([(int(mark[0].get("cx")), int(mark[0].get("cy")))]), int(mark[0].get("r")))
    return grown(around(points(mark[0].get("d"))), 5)


def rows(element):
    """The area that the letters of each row of text take."""
    areas = []
    for group in element.iter("g"):
        for text in group.findall("text"):
            size, x, y = int(group.get("font-size")), int(text.get("x")), int(text.get("y"))
            width = sum(WIDTHS[letter] for letter in text.text) * size / 1000
            left = x - width * {"start": 0, "middle": 0.5, "end": 1}[group.get("text-anchor")]
            areas.append((left, y - 0.75 * size, left + width, y + 0.22 * size))
    return areas


def text_area(element):
    return around(corner for row in rows(element) for corner in [row[:2], row[2:]])


def seen_from(point, side, area):
    """Looks toward a side from a point. Returns how far ahead an area begins, and how far it reaches
    each way across the line of sight, where up and left are negative.
    """
    left, top, right, bottom = (edge - point[at % 2] for at, edge in enumerate(area))
    return {"input": (-right, top, bottom), "output": (left, top, bottom),
            "rule": (-bottom, left, right), "equipment": (top, left, right)}[side]
