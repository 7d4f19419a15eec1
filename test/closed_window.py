#!/usr/bin/env python3
# Closes the terminal under the built program, and checks that the picture is saved. A fake terminal
# gets the signal too, but it still takes output, and a real one doesn't.
import fcntl, os, pty, select, struct, termios, time


def card_after(folder, end):
    pid, terminal = pty.fork()
    if pid == 0:
        os.execv(os.environ["PROGRAM"], ["painter", folder])
    fcntl.ioctl(terminal, termios.TIOCSWINSZ, struct.pack("HHHH", 24, 80, 0, 0))

    def type_and_wait(keys, text):
        os.write(terminal, keys.encode())
        output = b""
        while text.encode() not in output:
            assert select.select([terminal], [], [], 30)[0], f"it never showed {text}"
            output += os.read(terminal, 1 << 16)

    type_and_wait("", "Lift the pen")
    type_and_wait("63c", "Next shape")
    if end == "quit":
        type_and_wait("fq", "Saved as")
    os.close(terminal)

    deadline = time.monotonic() + 30
    while os.waitpid(pid, os.WNOHANG)[0] == 0:
        if time.monotonic() > deadline:
            os.kill(pid, 9)
            raise AssertionError("it kept running with no terminal")
        time.sleep(0.05)

    assert sorted(os.listdir(folder)) == ["card-001.txt", "pieces"]
    assert os.listdir(f"{folder}/pieces") == ["piece-001"]
    with open(f"{folder}/card-001.txt", "rb") as card:
        return card.read()


assert card_after("closed", "close") == card_after("finished", "quit")
