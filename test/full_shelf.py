#!/usr/bin/env python3
# Kills the built program, and starts it again on a shelf of 200 pieces of 100 strokes, among files
# that a fake disk doesn't have: a pipe and a huge one.
import fcntl, os, pty, select, shutil, signal, struct, termios, time


def start():
    pid, terminal = pty.fork()
    if pid == 0:
        os.execv(os.environ["PROGRAM"], ["painter"])
    fcntl.ioctl(terminal, termios.TIOCSWINSZ, struct.pack("HHHH", 24, 80, 0, 0))
    return pid, terminal


def type_and_wait(keys, text):
    began = time.monotonic()
    os.write(terminal, keys.encode())
    output = b""
    while text.encode() not in output:
        assert select.select([terminal], [], [], 30)[0], f"it never showed {text}"
        output += os.read(terminal, 1 << 16)
    return time.monotonic() - began, output.decode(errors="replace")


os.environ["TZ"] = "<+14>-14"
time.tzset()
days = {time.strftime("Flower, %-d %b", time.localtime(time.time() + wait)) for wait in (0, 60)}

pid, terminal = start()
type_and_wait("", "Lift the pen")
type_and_wait("6284" * 25 + "l", "Lower the pen")
time.sleep(2)
os.kill(pid, signal.SIGKILL)
os.waitpid(pid, 0)
assert os.listdir("cards") == ["pieces"] and os.listdir("cards/pieces") == ["piece-001"]

for number in range(2, 201):
    shutil.copy("cards/pieces/piece-001", f"cards/pieces/piece-{number:03}")
os.mkfifo("cards/pieces/pipe")
with open("cards/pieces/film", "wb") as film:
    film.truncate(1 << 33)

pid, terminal = start()
seconds, screen = type_and_wait("", "2 pieces can't be read.")
print(f"the table opened in {seconds:.3f} s")
assert seconds < 2 and any(day in screen for day in days)

type_and_wait("1", "Lower the pen")
seconds, _ = type_and_wait("l", "Lift the pen")
print(f"a key took {seconds:.3f} s")
assert seconds < 1

type_and_wait("fq", "Saved as cards/card-001.txt")
assert os.waitpid(pid, 0)[1] == 0 and len(os.listdir("cards/pieces")) == 202
os.remove("cards/pieces/film")
