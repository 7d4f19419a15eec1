#!/usr/bin/env python3
# Starts, suspends and resumes the built program from a real shell, on a terminal that sends CR LF for
# Enter. The shell only takes the CR, and the LF mustn't pick anything.
import fcntl, os, pty, select, struct, termios

pid, terminal = pty.fork()
if pid == 0:
    os.execvpe("sh", ["sh", "-i"], {**os.environ, "PS1": "ready> ", "ENV": ""})
fcntl.ioctl(terminal, termios.TIOCSWINSZ, struct.pack("HHHH", 24, 80, 0, 0))


def type_and_wait(keys, text):
    os.write(terminal, keys.encode())
    output = b""
    while text.encode() not in output:
        assert select.select([terminal], [], [], 30)[0], f"it never showed {text}"
        output += os.read(terminal, 1 << 16)


type_and_wait("", "ready> ")
type_and_wait('"$PROGRAM" --pace 1m\r\n', "Lift the pen")
type_and_wait("\x1a", "ready> ")
type_and_wait("fg\r\n", "Lift the pen")
type_and_wait("fq", "ready> ")
assert os.listdir("cards") == []

# A line feed that's sent once the table shows is a press.
type_and_wait('"$PROGRAM" --pace 1m\r\n', "Lift the pen")
type_and_wait("\nfq", "Saved as")
os.write(terminal, b"exit\r")
os.waitpid(pid, 0)
