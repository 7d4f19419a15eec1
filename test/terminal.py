# A real terminal of 80 by 24, for the scripts in this folder to type into.
import fcntl, os, pty, re, select, struct, termios, time


class Terminal:
    # A wait fails after `patience` seconds in which nothing happens.
    def __init__(self, command, settings={}, patience=30):
        self.patience = patience
        self.outer, inner = pty.openpty()
        self.device = os.ttyname(inner)
        fcntl.ioctl(self.outer, termios.TIOCSWINSZ, struct.pack("HHHH", 24, 80, 0, 0))
        self.pid = os.fork()
        if self.pid == 0:
            os.setsid()
            fcntl.ioctl(inner, termios.TIOCSCTTY, 0)
            for stream in range(3):
                os.dup2(inner, stream)
            os.execvpe(command[0], command, {**os.environ, **settings})
        os.close(inner)

    def type(self, keys):
        os.write(self.outer, keys.encode())

    # Returns the output that came up to the text. It reads as it types, so that neither side of a
    # long run of keys fills up.
    def type_and_wait(self, keys, text):
        unsent, output, start = keys.encode(), bytearray(), 0
        while output.find(text.encode(), start) < 0 or unsent:
            start = max(len(output) - 100, 0)
            readable, writable, _ = select.select([self.outer], [self.outer] * bool(unsent), [], self.patience)
            assert readable or writable, f"it never showed {text}"
            if readable:
                output += os.read(self.outer, 1 << 16)
            if writable:
                unsent = unsent[os.write(self.outer, unsent[:100]) :]
        return output.decode(errors="replace")

    # Types the keys, and returns how long the text took to show.
    def seconds_for(self, keys, text):
        start = time.monotonic()
        self.type_and_wait(keys, text)
        return time.monotonic() - start

    # Returns the output that comes before this time on the monotonic clock.
    def read_until(self, deadline):
        output = b""
        while (left := deadline - time.monotonic()) > 0:
            if select.select([self.outer], [], [], left)[0]:
                output += os.read(self.outer, 1 << 16)
        return output.decode(errors="replace")

    # Takes no output until `resume`.
    def stall(self):
        self._set_flow(termios.TCOOFF)

    def resume(self):
        self._set_flow(termios.TCOON)

    def _set_flow(self, action):
        inner = os.open(self.device, os.O_RDWR | os.O_NOCTTY)
        termios.tcflow(inner, action)
        os.close(inner)

    # Returns 0 if it ended cleanly.
    def wait_for_exit(self):
        return os.waitpid(self.pid, 0)[1]

    def close(self):
        os.close(self.outer)


# The built program on a terminal of its own, once it has shown `opening`.
class Table(Terminal):
    def __init__(self, folder=None, opening="Lift the pen", **options):
        super().__init__([os.environ["PROGRAM"]] + ([folder] if folder else []), **options)
        self.folder = folder or "cards"
        self.first_screen = self.type_and_wait("", opening)

    def card(self, name="card-001.txt"):
        with open(f"{self.folder}/{name}", encoding="utf-8", newline="") as card:
            return card.read()


# The shades that a card has as backgrounds.
def washes(card):
    return {int(shade) for shade in re.findall(r"48;5;(\d+)m", card)}


# An x does nothing, but lets the same key count again at once.
def apart(keys):
    return "x".join(keys) + "x"


# The keys that switch to this pattern.
BUTTERFLY = apart("p\t\r\t\t\t\t\r")
