#!/usr/bin/env python3
# Holds keys down on long pieces in the built program. Each hold has to pick once, and the table has
# to be ready within a second of letting go.
import fcntl, os, pty, re, select, shutil, struct, sys, termios, time

colorings, hold_seconds = map(int, sys.argv[1:]) if len(sys.argv) > 1 else (2000, 2)

ROSE, POPPY = "211", "167"
BUTTERFLY = "p\t\rx\t\t\t\t\r"  # An x does nothing, but lets the same key count again at once.


class Painter:
    def __init__(self, folder):
        self.pid, self.terminal = pty.fork()
        if self.pid == 0:
            os.execv(os.environ["PROGRAM"], ["painter", folder])
        fcntl.ioctl(self.terminal, termios.TIOCSWINSZ, struct.pack("HHHH", 24, 80, 0, 0))
        self.folder = folder
        self.type_and_wait("", "Gentle Pattern Painter")

    # Returns the output that came up to the text.
    def type_and_wait(self, keys, text):
        unsent, output, start = keys.encode(), bytearray(), 0
        while output.find(text.encode(), start) < 0 or unsent:
            start = max(len(output) - 100, 0)
            readable, writable, _ = select.select([self.terminal], [self.terminal] * bool(unsent), [], 100)
            assert readable or writable, f"it never showed {text}"
            if readable:
                output += os.read(self.terminal, 1 << 16)
            if writable:
                unsent = unsent[os.write(self.terminal, unsent[:100]) :]
        return output.decode(errors="replace")

    # Holds the key on a keyboard that waits 0.5 s and then repeats 30 times a second, and then opens
    # the menu. Returns the output that came meanwhile.
    def hold(self, key, seconds):
        start, output = time.monotonic(), b""
        for due in [0] + [0.5 + repeat / 30 for repeat in range(int(30 * (seconds - 0.5)))]:
            while (left := start + due - time.monotonic()) > 0:
                if select.select([self.terminal], [], [], left)[0]:
                    output += os.read(self.terminal, 1 << 16)
            os.write(self.terminal, key.encode())

        let_go = time.monotonic()
        shown = output.decode(errors="replace") + self.type_and_wait("m", "Stroke length")
        wait = time.monotonic() - let_go
        print(f"{self.folder}: ready {wait:.3f} s after {key!r} was let go")
        assert wait < 1
        return shown

    # Types the keys, and then saves and quits. Returns the card.
    def finish(self, keys=""):
        self.type_and_wait(keys + "fq", "Saved as")
        assert os.waitpid(self.pid, 0)[1] == 0
        os.close(self.terminal)
        cards = sorted(name for name in os.listdir(self.folder) if name.startswith("card-"))
        with open(f"{self.folder}/{cards[-1]}", encoding="utf-8") as card:
            return card.read()


def washes(card):
    return set(re.findall(r"48;5;(\d+)m", card)) & {ROSE, POPPY}


Painter("stroke").finish(BUTTERFLY + "64c" + "12" * 250)
painter = Painter("stroke")
painter.type_and_wait("1", "Lift the pen")
painter.hold("2", 10)
assert painter.finish() == Painter("short").finish(BUTTERFLY + "64c2d2")

Painter("rose").finish(BUTTERFLY + "64c" + "12" * 125)
painter = Painter("rose")
painter.type_and_wait("1c ", "> Rose")
assert "Lines that meet" not in painter.hold(" ", 3)
assert washes(painter.finish()) == {ROSE}
assert washes(Painter("rose").finish("1u")) == {POPPY}

# Pieces that are slow to work out in each way: one large shape that's colored over and over, a fresh
# line between every two colorings of it, and over 400 shapes that are colored at once.
colors = "".join(str(1 + count % 8) for count in range(colorings))
rows = "".join(f"6c{1 + count % 8}d" + ("l" + "4x" * 9 + "2l") * (count % 9 == 8) for count in range(189))
crosses = "x".join("39" * 5 + "l2l" + "71" * 5) * 20
pieces = {
    "recolored": "64c" + colors,
    "lined": "exel" + "8x" * 10 + "l" + rows,
    "crossed": "l8x8x8x8x8lexe" + crosses + "ca" + colors[:100],
}

# The keys that come first, and the one that's held. Tab only moves the light, but on the shelf and
# among the patterns, that shows another picture.
holds = [("1", "u"), ("1c\t\t\t", " "), ("1g", "\t"), ("1p\t\r", "\t")]

for name, marks in pieces.items():
    Painter(name).finish(BUTTERFLY + marks)
    for number, (keys, key) in enumerate(holds):
        held, tapped = (Painter(shutil.copytree(name, f"{name}-{number}-{how}")) for how in ("held", "tapped"))
        os.write(held.terminal, keys.encode())
        held.hold(key, hold_seconds)
        assert held.finish() == tapped.finish(keys + key)
