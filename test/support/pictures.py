"""Has `stet eval` take pictures of the page, and reads their pixels."""
import json
import struct
import subprocess
import sys
import zlib
from pathlib import Path

# Given the same steps twice, Chromium shades a few pixels differently, by some tens of levels in
# all. One calf in another color would come to thousands.
NOISE = 1_000


def evaluate(module, lines):
    """Runs lines of Stet against a module, and returns the text that each one gives."""
    command = ["stet", "eval", module, "--json", "--for", "8m", *lines]
    run = subprocess.run(command, capture_output=True, text=True)
    try:
        answers = json.loads(run.stdout)["lines"]
        texts = [json.loads(answer["cases"][0]["results"][-1]) for answer in answers]
    except (ValueError, LookupError):
        texts = []
    if len(texts) != len(lines):
        sys.exit(f"The pictures weren't all taken:\n{run.stdout}\n{run.stderr}")
    return texts


class Picture:
    """A screenshot, which Chromium saves as a PNG with three bytes to a pixel."""

    def __init__(self, name):
        png = Path(f"tmp/screenshots/{name}.png").read_bytes()
        self.width, height, *layout = struct.unpack(">IIBBBBB", png[16:29])
        assert layout == [8, 2, 0, 0, 0], f"{name}.png isn't plain RGB"

        packed, at = b"", 8
        while at < len(png):
            size, kind = struct.unpack(">I4s", png[at : at + 8])
            if kind == b"IDAT":
                packed += png[at + 8 : at + 8 + size]
            at += size + 12

        filtered, stride = zlib.decompress(packed), 3 * self.width + 1
        self.rows, row = [], bytes(stride - 1)
        for start in range(0, height * stride, stride):
            row = unfilter(filtered[start], filtered[start + 1 : start + stride], row)
            self.rows.append(row)

    def color_at(self, x, y):
        return tuple(self.rows[int(y)][3 * int(x) : 3 * int(x) + 3])


def pixels_within(name, edges):
    """The bytes in some boxes of a screenshot. Each is "LEFT TOP RIGHT BOTTOM", with ";" between."""
    picture, rows = Picture(name), []
    for box in edges.split(";"):
        left, top, right, bottom = (round(float(edge)) for edge in box.split())
        rows += [row[3 * left : 3 * right] for row in picture.rows[top:bottom]]
    assert len(set(rows)) > len(rows) / 2, f"{name}.png is blank"
    return b"".join(rows)


def levels_apart(pixels, others):
    return sum(abs(a - b) for a, b in zip(pixels, others))


def nearest_neighbor(left, up, corner):
    return min(left, up, corner, key=lambda byte: abs(left + up - corner - byte))


# A PNG stores each byte as its difference from one of these guesses, which each row chooses.
GUESSES = [
    lambda left, up, corner: 0,
    lambda left, up, corner: left,
    lambda left, up, corner: up,
    lambda left, up, corner: (left + up) // 2,
    nearest_neighbor,
]


def unfilter(kind, differences, above):
    guess, row = GUESSES[kind], bytearray(3)
    for difference, up, corner in zip(differences, above, bytes(3) + above):
        row.append((difference + guess(row[-3], up, corner)) & 255)
    return bytes(row[3:])
