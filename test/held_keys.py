#!/usr/bin/env python3
# Holds keys down on long pieces in the built program. Each hold has to pick once, and the table has
# to be ready within a second of letting go.
import fcntl, os, pty, re, select, struct, termios, time

ROSE, POPPY = "211", "167"
BUTTERFLY = "p\t\rx\t\t\t\t\r"  # An x does nothing, but lets the same key count again at once.


class Painter:
    def __init__(self, folder):
        self.pid, self.terminal = pty.fork()
        if self.pid == 0:
            os.execv(os.environ["PROGRAM"], ["painter", folder])
        fcntl.ioctl(self.terminal, termios.TIOCSWINSZ, struct.pack("HHHH", 24, 80, 0, 0))
        self.folder = folder
        self.type_and_wait("", "Gentle Pattern Painter")

    # Returns the output that came up to the text.
    def type_and_wait(self, keys, text):
        os.write(self.terminal, keys.encode())
        output = b""
        while text.encode() not in output:
            assert select.select([self.terminal], [], [], 100)[0], f"it never showed {text}"
            output += os.read(self.terminal, 1 << 16)
        return output.decode(errors="replace")

    # Holds the key on a keyboard that waits 0.5 s and then repeats 30 times a second, and then opens
    # the menu. Returns the output that came meanwhile.
    def hold(self, key, seconds):
        start, output = time.monotonic(), b""
        for due in [0] + [0.5 + repeat / 30 for repeat in range(int(30 * (seconds - 0.5)))]:
            while (left := start + due - time.monotonic()) > 0:
                if select.select([self.terminal], [], [], left)[0]:
                    output += os.read(self.terminal, 1 << 16)
            os.write(self.terminal, key.encode())

        let_go = time.monotonic()
        shown = output.decode(errors="replace") + self.type_and_wait("m", "Stroke length")
        wait = time.monotonic() - let_go
        print(f"{self.folder}: ready {wait:.3f} s after {key!r} was let go")
        assert wait < 1
        return shown

    # Types the keys, and then saves and quits. Returns the card.
    def finish(self, keys=""):
        self.type_and_wait(keys + "fq", "Saved as")
        assert os.waitpid(self.pid, 0)[1] == 0
        os.close(self.terminal)
        cards = sorted(name for name in os.listdir(self.folder) if name.startswith("card-"))
        with open(f"{self.folder}/{cards[-1]}", encoding="utf-8") as card:
            return card.read()


def washes(card):
    return set(re.findall(r"48;5;(\d+)m", card)) & {ROSE, POPPY}


one_stroke = Painter("short").finish(BUTTERFLY + "64c2d2")
for pairs in (250, 500):
    Painter(f"stroke-{pairs}").finish(BUTTERFLY + "64c" + "12" * pairs)
    painter = Painter(f"stroke-{pairs}")
    painter.type_and_wait("1", "Lift the pen")
    painter.hold("2", 10)
    assert painter.finish() == one_stroke

Painter("rose").finish(BUTTERFLY + "64c" + "12" * 125)
painter = Painter("rose")
painter.type_and_wait("1c ", "> Rose")
assert "Lines that meet" not in painter.hold(" ", 3)
assert washes(painter.finish()) == {ROSE}
assert washes(Painter("rose").finish("1u")) == {POPPY}
