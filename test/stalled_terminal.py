#!/usr/bin/env python3
# Runs the built program on a real terminal that takes no output for a while, as on a poor link.
import fcntl, os, pty, select, signal, struct, termios, time


class Painter:
    def __init__(self, folder):
        self.folder = folder
        self.terminal, self.inner = pty.openpty()
        fcntl.ioctl(self.terminal, termios.TIOCSWINSZ, struct.pack("HHHH", 24, 80, 0, 0))
        self.pid = os.fork()
        if self.pid == 0:
            os.close(self.terminal)
            os.setsid()
            fcntl.ioctl(self.inner, termios.TIOCSCTTY, 0)
            for stream in range(3):
                os.dup2(self.inner, stream)
            os.execv(os.environ["PROGRAM"], ["painter", folder])
        self.type_and_wait("", "Lift the pen")

    def type_and_wait(self, keys, text=""):
        os.write(self.terminal, keys.encode())
        output = b""
        while text.encode() not in output:
            assert select.select([self.terminal], [], [], 30)[0], f"it never showed {text}"
            output += os.read(self.terminal, 1 << 16)

    def stall(self):
        termios.tcflow(self.inner, termios.TCOOFF)

    def resume(self):
        termios.tcflow(self.inner, termios.TCOON)

    def card(self):
        self.type_and_wait("", "Saved as")
        os.waitpid(self.pid, 0)
        with open(f"{self.folder}/card-001.txt", "rb") as card:
            return card.read()


painter = Painter("plain")
painter.type_and_wait("3fq")
one_stroke = painter.card()

# A signal leaves the program long enough to save.
painter = Painter("signaled")
painter.type_and_wait("3c", "Next shape")
painter.stall()
os.kill(painter.pid, signal.SIGTERM)
time.sleep(7)
painter.resume()
assert painter.card() == one_stroke

# A key that's held while the screen lags is still one press.
painter = Painter("held")
painter.stall()
painter.type_and_wait("3")
for repeat in range(60):
    if repeat == 40:
        painter.resume()
    time.sleep(0.03)
    painter.type_and_wait("3")
painter.type_and_wait("fq")
assert painter.card() == one_stroke
