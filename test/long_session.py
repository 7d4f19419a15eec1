#!/usr/bin/env python3
# Makes more marks than a painter would, and checks that the built program keeps up and saves a
# symmetrical card. The picture is worked out from all its marks at each key.
import fcntl, os, pty, re, select, struct, sys, termios, time

colorings = int(sys.argv[1]) if len(sys.argv) > 1 else 100

pid, terminal = pty.fork()
if pid == 0:
    os.execv(os.environ["PROGRAM"], ["painter"])
fcntl.ioctl(terminal, termios.TIOCSWINSZ, struct.pack("HHHH", 24, 80, 0, 0))


def type_and_wait(keys, text):
    os.write(terminal, keys.encode())
    output = b""
    while text.encode() not in output:
        assert select.select([terminal], [], [], 100)[0], f"it never showed {text}"
        output += os.read(terminal, 1 << 16)


type_and_wait("", "Lift the pen")
type_and_wait("64" * colorings + "c", "Next shape")  # twice as many strokes
type_and_wait("12" * (colorings // 2) + "d", "Lift the pen")  # each covers the whole background

start = time.monotonic()
type_and_wait("c", "Next shape")
seconds = time.monotonic() - start
print(f"the last key took {seconds:.3f} s")
assert seconds < 2

type_and_wait("fq", "Saved as cards/card-001.txt")
assert os.waitpid(pid, 0)[1] == 0

with open("cards/card-001.txt", encoding="utf-8") as card:
    rows = re.sub(r"\x1b\[[0-9;]*m", "", card.read()).splitlines()
assert len(rows) == 23 and all(len(row) == 45 and row == row[::-1] for row in rows)
assert "▀▀▀▀█▀▀▀▀" in rows[11]
