#!/usr/bin/env python3
# Makes more marks than a painter would, and checks that the built program keeps up and saves a
# symmetrical card. The picture is worked out from all its marks at each key.
import re, sys
from terminal import Table

colorings = int(sys.argv[1]) if len(sys.argv) > 1 else 100

table = Table(patience=100)
table.type_and_wait("64" * colorings + "c", "Next shape")  # twice as many strokes
table.type_and_wait("12" * (colorings // 2) + "d", "Lift the pen")  # each covers the whole background

seconds = table.seconds_for("c", "Next shape")
print(f"the last key took {seconds:.3f} s")
assert seconds < 2

table.type_and_wait("fq", "Saved as cards/card-001.txt")
assert table.wait_for_exit() == 0

rows = re.sub(r"\x1b\[[0-9;]*m", "", table.card()).splitlines()
assert len(rows) == 23 and all(len(row) == 45 and row == row[::-1] for row in rows)
assert "▀▀▀▀█▀▀▀▀" in rows[11]
