#!/usr/bin/env python3
# Prints the built program's pages to PDF with Chromium, and measures what lands on each sheet.
import os
import re
import shutil
import subprocess
import sys
import zlib
from pathlib import Path

MM_PER_POINT = 25.4 / 72
MARGIN = 10

# A browser rounds a picture's size to whole pixels, which are 0.26 mm each.
SLACK = 0.27

PAPERS = {"a4": (210, 297), "a3": (297, 420), "letter": (215.9, 279.4), "tabloid": (279.4, 431.8)}


def print_to_pdf(svg):
    subprocess.run(
        ["chromium", "--headless", "--no-sandbox", "--disable-gpu",
         "--disable-background-networking", "--user-data-dir=profile", "--no-pdf-header-footer",
         "--print-to-pdf=printed.pdf", svg.resolve().as_uri()],
        check=True, capture_output=True, timeout=120,
    )
    return Path("printed.pdf").read_bytes()


def sheets_in(pdf):
    """Yields each sheet's size in millimeters, and the commands that draw it."""
    objects = dict(re.findall(rb"(\d+) 0 obj(.*?)endobj", pdf, re.S))
    for sheet in objects.values():
        if re.search(rb"/Type /Page\b", sheet):
            size = re.search(rb"/MediaBox \[0 0 (\S+) (\S+)\]", sheet).groups()
            stream = objects[re.search(rb"/Contents (\d+)", sheet)[1]].split(b"stream\n", 1)[1]
            commands = zlib.decompressobj().decompress(stream).decode("latin-1")
            yield [float(points) * MM_PER_POINT for points in size], commands


def strokes_in(commands):
    """Yields each stroke's corners, in millimeters from the bottom left, and its kind."""
    transforms, saved, corners, kind = [], [], [], "open"
    for line in commands.splitlines():
        *operands, operator = line.split() or [""]
        if operator == "q":
            saved.append(transforms)
        elif operator == "Q":
            transforms = saved.pop()
        elif operator == "cm":
            transforms = [list(map(float, operands))] + transforms
        elif operator in ("m", "l"):
            x, y = map(float, operands)
            for a, b, c, d, e, f in transforms:
                x, y = a * x + c * y + e, b * x + d * y + f
            corners.append((x * MM_PER_POINT, y * MM_PER_POINT))
        elif operator == "h":
            kind = "closed"
        elif operator in ("S", "f") and corners:
            # Chromium prints a dashed line by filling in its dashes.
            yield corners, "dashed" if operator == "f" else kind
            corners, kind = [], "open"


def check(svg, paper):
    pages = svg.read_text(encoding="utf-8").split('class="page"')[1:]
    sheets = list(sheets_in(print_to_pdf(svg)))
    assert len(sheets) == len(pages) > 0, f"{svg}: {len(pages)} pages took {len(sheets)} sheets"

    for number, (page, ((width, height), commands)) in enumerate(zip(pages, sheets), 1):
        where = f"{svg}, sheet {number}"
        assert abs(width - paper[0]) < SLACK and abs(height - paper[1]) < SLACK, f"{where}: its size"

        # Only an outline is closed, and the 50 mm line is drawn last.
        strokes = list(strokes_in(commands))
        outlines = [corners for corners, kind in strokes if kind == "closed"]
        tabs = [corners for corners, kind in strokes if kind == "dashed"]
        ruler = strokes[-1][0]
        for corners in outlines + tabs + [ruler]:
            room = min(min(x, y, width - x, height - y) for x, y in corners)
            assert room > MARGIN - SLACK, f"{where}: a line is {room:.2f} mm from the paper's edge"

        assert len(outlines) == page.count('class="outline"'), f"{where}: {len(outlines)} outlines"
        assert len(tabs) == page.count('class="tab"'), f"{where}: {len(tabs)} tabs"
        assert abs(ruler[-1][0] - ruler[0][0] - 50) < 0.03, f"{where}: the 50 mm line"


if not shutil.which("chromium"):
    Path(os.environ["SKIP_FILE"]).write_text("chromium isn't installed")
    sys.exit()

for name, paper in PAPERS.items():
    # This globe takes from 72 to 126 pages.
    command = [os.environ["PROGRAM"], "--diameter", "1000", "--gores", "18", "--paper", name]
    long_svg = Path(f"{name}.svg")
    long_svg.write_bytes(subprocess.check_output(command, input=b""))
    check(long_svg, paper)

    subprocess.run(command + ["--out", name], input=b"", check=True)
    check(max(Path(name).iterdir()), paper)

# With their tabs, these gores are within a millimeter of both side margins.
tabbed = Path("tabbed.svg")
command = [os.environ["PROGRAM"], "--diameter", "432", "--gores", "8", "--tab", "20"]
tabbed.write_bytes(subprocess.check_output(command, input=b""))
check(tabbed, PAPERS["a4"])
