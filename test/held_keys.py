#!/usr/bin/env python3
# Holds keys down on long pieces in the built program. Each hold has to pick once, and the table has
# to be ready within a second of letting go.
import os, shutil, sys, time
from terminal import BUTTERFLY, Table, washes

colorings, hold_seconds = map(int, sys.argv[1:]) if len(sys.argv) > 1 else (2000, 2)

ROSE, POPPY = 211, 167


def open_table(folder):
    return Table(folder, opening="Gentle Pattern Painter", patience=100)


# Holds the key on a keyboard that waits 0.5 s and then repeats 30 times a second, and then opens the
# menu. Returns the output that came meanwhile.
def hold(table, key, seconds):
    pressed, shown = time.monotonic(), ""
    for due in [0] + [0.5 + repeat / 30 for repeat in range(int(30 * (seconds - 0.5)))]:
        shown += table.read_until(pressed + due)
        table.type(key)

    let_go = time.monotonic()
    shown += table.type_and_wait("m", "Stroke length")
    wait = time.monotonic() - let_go
    print(f"{table.folder}: ready {wait:.3f} s after {key!r} was let go")
    assert wait < 1
    return shown


# Types the keys, and then saves and quits. Returns the latest card.
def finish(table, keys=""):
    table.type_and_wait(keys + "fq", "Saved as")
    assert table.wait_for_exit() == 0
    table.close()
    return table.card(max(name for name in os.listdir(table.folder) if name.startswith("card-")))


finish(open_table("stroke"), BUTTERFLY + "64c" + "12" * 250)
table = open_table("stroke")
table.type_and_wait("1", "Lift the pen")
hold(table, "2", 10)
assert finish(table) == finish(open_table("short"), BUTTERFLY + "64c2d2")

finish(open_table("rose"), BUTTERFLY + "64c" + "12" * 125)
table = open_table("rose")
table.type_and_wait("1c ", "> Rose")
assert "Lines that meet" not in hold(table, " ", 3)
assert washes(finish(table)) & {ROSE, POPPY} == {ROSE}
assert washes(finish(open_table("rose"), "1u")) & {ROSE, POPPY} == {POPPY}

# Pieces that are slow to work out in each way: one large shape that's colored over and over, a fresh
# line between every two colorings of it, and over 400 shapes that are colored at once.
colors = "".join(str(1 + count % 8) for count in range(colorings))
rows = "".join(f"6c{1 + count % 8}d" + ("l" + "4x" * 9 + "2l") * (count % 9 == 8) for count in range(189))
crosses = "x".join("39" * 5 + "l2l" + "71" * 5) * 20
pieces = {
    "recolored": "64c" + colors,
    "lined": "exel" + "8x" * 10 + "l" + rows,
    "crossed": "l8x8x8x8x8lexe" + crosses + "ca" + colors[:100],
}

# The keys that come first, and the one that's held. Tab only moves the light, but on the shelf and
# among the patterns, that shows another picture.
holds = [("1", "u"), ("1c\t\t\t", " "), ("1g", "\t"), ("1p\t\r", "\t")]

for name, marks in pieces.items():
    finish(open_table(name), BUTTERFLY + marks)
    for number, (keys, key) in enumerate(holds):
        held, tapped = (open_table(shutil.copytree(name, f"{name}-{number}-{how}")) for how in ("held", "tapped"))
        held.type(keys)
        hold(held, key, hold_seconds)
        assert finish(held) == finish(tapped, keys + key)
