#!/usr/bin/env python3
"""Looks for the canopy's focus ring in screenshots. A page test can only read the canvas's own
pixels, and the browser draws the ring over those."""
import struct
import subprocess
import sys
import zlib

# The notebook takes the rest of the window.
WIDTH, HEIGHT, CANOPY_WIDTH = 720, 360, 400

OPEN = (
    f'tab = open_blank_tab(); tab.add_gpu(); tab.resize({WIDTH}, {HEIGHT}); tab.visit("/"); '
    'tab.set_frame_rate(2); wait(1s)'
)
TAB_AND_BACK = 'tab.press("tab"); tab.press("shift+tab")'
PRESS = 'tab.point_at(css("canvas"), 200.0, 100.0); tab.pointer_down()'
TAP = f"{PRESS}; tab.pointer_up()"
DRAG = f'{PRESS}; tab.point_at(css("canvas"), 300.0, 200.0); tab.pointer_up()'
TOUCH = 'tab.finger_down(css("canvas"), 200.0, 100.0)'
SLIDE = 'tab.finger_move(css("canvas"), 300.0, 200.0)'
BLOOMED = 'wait(1s); expect tab.is_visible("That\'s all 10,800 drops that have ever bloomed.")'

# What the viewer does, one thing after another, and whether there's then a ring. These are all the
# ways for the focus to come to the canopy, and the ways to use it with a pointer.
STEPS = [
    ("the page opens", OPEN, False),
    ("Tab and Shift+Tab", TAB_AND_BACK, True),
    ("Tab", 'tab.press("tab")', False),
    ("a tap", f"{TAP}; {BLOOMED}", False),
    ("a drag", DRAG, False),
    ("a drag with Shift", f'tab.key_down("shift"); {DRAG}; tab.key_up("shift")', False),
    ("Escape from the guide", 'tab.press("?"); tab.press("escape")', True),
    ("a tap on the ringed canopy", TAP, False),
    ("a click to close the guide", 'tab.press("?"); tab.click("Back to the bees")', False),
    ("Shift+Tab from a clicked button", 'tab.click("Follow a spy"); tab.press("shift+tab")', True),
    ("a finger's tap", f"{TOUCH}; tab.finger_up()", False),
    ("a finger's drag", f'tab.press("tab"); {TOUCH}; {SLIDE}; tab.finger_up()', False),
    ("Tab and Shift+Tab again", TAB_AND_BACK, True),
]


def read_png(path):
    """Returns rows of pixels, for a picture such as Chromium writes."""
    with open(path, "rb") as file:
        data = file.read()
    width, height, depth, kind = struct.unpack(">IIBB", data[16:26])
    assert (width, height, depth) == (WIDTH, HEIGHT, 8)
    size = {2: 3, 6: 4}[kind]
    packed, at = b"", 8
    while at < len(data):
        length, name = struct.unpack(">I4s", data[at : at + 8])
        if name == b"IDAT":
            packed += data[at + 8 : at + 8 + length]
        at += length + 12

    raw, stride = zlib.decompress(packed), width * size + 1
    rows, above = [], bytes(size + stride)
    for start in range(0, len(raw), stride):
        row = bytearray(size) + raw[start + 1 : start + stride]
        for k in range(size, len(row)):
            row[k] = (row[k] + predict(raw[start], row[k - size], above[k], above[k - size])) % 256
        rows.append([row[k : k + 3] for k in range(size, len(row), size)])
        above = row
    return rows


def predict(method, left, up, corner):
    if method == 4:
        return min(left, up, corner, key=lambda value: abs(left + up - corner - value))
    return (0, left, up, (left + up) // 2)[method]


def ringed_share(rows):
    """How much of the canopy's edge has a pale line along it that's at least two pixels thick."""
    across, down, inward = range(10, CANOPY_WIDTH - 10), range(10, HEIGHT - 10), range(8)
    cuts = [[rows[k][x] for k in inward] for x in across]
    cuts += [[rows[HEIGHT - 1 - k][x] for k in inward] for x in across]
    cuts += [[rows[y][k] for k in inward] for y in down]
    cuts += [[rows[y][CANOPY_WIDTH - 1 - k] for k in inward] for y in down]
    return sum(sum(min(pixel) > 180 for pixel in cut) >= 2 for cut in cuts) / len(cuts)


def main():
    line = "; ".join(f'{code}; tab.screenshot("ring-{k}")' for k, (_, code, _) in enumerate(STEPS))
    command = ["stet", "eval", "site/src/app.stet", "--for", "5m"]
    run = subprocess.run(command, input=line + '; "all" + " done"', text=True, capture_output=True)
    if run.returncode != 0 or "all done" not in run.stdout:
        sys.exit(run.stdout + run.stderr)

    faults = []
    for k, (name, _, has_ring) in enumerate(STEPS):
        share = ringed_share(read_png(f"tmp/screenshots/ring-{k}.png"))
        if share < 0.99 if has_ring else share > 0.05:
            faults.append(f"After {name}, {share:.0%} of the canopy's edge is ringed.")
    if faults:
        sys.exit("\n".join(faults))


main()
