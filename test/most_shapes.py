#!/usr/bin/env python3
# Inks every other dot of a Butterfly, which leaves over 400 shapes, and checks that the built
# program keeps up while Color the rest is lit and when it's picked.
import fcntl, os, pty, re, select, struct, termios, time

pid, terminal = pty.fork()
if pid == 0:
    os.execv(os.environ["PROGRAM"], ["painter"])
fcntl.ioctl(terminal, termios.TIOCSWINSZ, struct.pack("HHHH", 24, 80, 0, 0))


# Returns how many seconds it took.
def type_and_wait(keys, text):
    start = time.monotonic()
    os.write(terminal, keys.encode())
    output = b""
    while text.encode() not in output:
        assert select.select([terminal], [], [], 100)[0], f"it never showed {text}"
        output += os.read(terminal, 1 << 16)
    return time.monotonic() - start


# An x does nothing, but lets the same key count again at once.
def apart(keys):
    return "x".join(keys) + "x"


type_and_wait("", "Lift the pen")
type_and_wait(apart("p\t\r\t\t\t\t\r"), "Butterfly")
row = "39" * 5 + "l2l" + "71" * 5  # crosses from the mirror to the edge and back
type_and_wait(apart("l88888lee" + row * 20) + "m", "Stroke length")

opening = type_and_wait("c", "Next shape")
type_and_wait("\t" * 10, "> No color")
lighting = type_and_wait("\t", "> Color the rest")
picking = type_and_wait("\r", "> Next shape")
print(f"the color page took {opening:.3f} s, lighting {lighting:.3f} s and picking {picking:.3f} s")
assert lighting < 1 and picking < 1

type_and_wait("a", "Every shape has a color already.")
type_and_wait("fq", "Saved as cards/card-001.txt")
assert os.waitpid(pid, 0)[1] == 0

with open("cards/card-001.txt", encoding="utf-8") as card:
    shades = set(re.findall(r"48;5;(\d+)m", card.read()))
assert shades >= {"221", "211", "117", "107", "140", "215", "73", "167"}
