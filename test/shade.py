#!/usr/bin/env python3
# Opens shaded pages in Chromium, one of them with a million points, and reads back their colors.
import math
import os
import re
import shutil
import struct
import subprocess
import sys
import zlib
from pathlib import Path

LAND, SEA, PAPER = "e4dca8", "e6f3fb", "ffffff"
DIAMETER = 100
PIXELS_PER_MM = 96 / 25.4


def screenshot(svg):
    subprocess.run(
        ["chromium", "--headless", "--no-sandbox", "--disable-gpu",
         "--disable-background-networking", "--user-data-dir=profile", "--window-size=500,800",
         "--screenshot=shown.png", svg.resolve().as_uri()],
        check=True, capture_output=True, timeout=120,
    )
    return Path("shown.png").read_bytes()


def pixels_in(png):
    """Returns the rows of a PNG, as lists of colors in hex."""
    width, height, _, kind = struct.unpack(">IIBB", png[16:26])
    depth, packed, at = {2: 3, 6: 4}[kind], b"", 8
    while at < len(png):
        size, name = struct.unpack(">I4s", png[at:at + 8])
        if name == b"IDAT":
            packed += png[at + 8:at + 8 + size]
        at += size + 12

    data, stride = zlib.decompress(packed), width * depth + 1
    rows, above = [], bytearray(stride + depth)
    for start in range(0, height * stride, stride):
        row = bytearray(depth) + data[start + 1:start + stride]
        for i in range(depth, len(row)):
            left, up, corner = row[i - depth], above[i], above[i - depth]
            nearest = min(left, up, corner, key=lambda byte: abs(left + up - corner - byte))
            row[i] = (row[i] + (0, left, up, (left + up) // 2, nearest)[data[start]]) % 256
        rows.append([row[i:i + 3].hex() for i in range(depth, len(row), depth)])
        above = row
    return rows


def check(point_count):
    # This island is all on gore 1. It's 80 degrees long and 24 wide, with a ragged shore.
    with open("island", "w") as island:
        for step in range(point_count + 1):
            angle = math.tau * (step % point_count) / point_count
            reach = 1 + 0.01 * math.sin(5001 * angle)
            print(f"{40 * reach * math.sin(angle):.3f} {15 + 12 * reach * math.cos(angle):.3f}",
                  file=island)

    command = [os.environ["PROGRAM"], "island", "--diameter", str(DIAMETER), "--shade", "-o", "."]
    subprocess.run(command, check=True, timeout=60)
    page = Path("page-1-of-2.svg")
    placing = re.search(r'class="gore" transform="translate\((\S+) (\S+)\)"', page.read_text("utf-8"))
    rows = pixels_in(screenshot(page))

    def color_at(latitude, longitude):
        mm_per_degree = math.pi * DIAMETER / 360
        x = float(placing[1]) + (longitude - 15) * math.cos(math.radians(latitude)) * mm_per_degree
        y = float(placing[2]) + (90 - latitude) * mm_per_degree
        return rows[int(y * PIXELS_PER_MM)][int(x * PIXELS_PER_MM)]

    # This tries every row of pixels, so a seam between two paths would show.
    for tenths in range(-650, 651):
        latitude = tenths / 10
        is_on_parallel = abs((latitude + 7.5) % 15 - 7.5) < 0.5
        if not is_on_parallel and not 32 < abs(latitude) < 43:
            color = color_at(latitude, 20)
            expected = LAND if abs(latitude) <= 32 else SEA
            assert color == expected, f"{point_count} points: {latitude},20 is {color}"
        assert color_at(latitude, -2) == PAPER, f"{point_count} points: outside at {latitude}"


if not shutil.which("chromium"):
    Path(os.environ["SKIP_FILE"]).write_text("chromium isn't installed")
    sys.exit()

check(100)
check(1_000_000)
