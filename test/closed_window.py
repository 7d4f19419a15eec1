#!/usr/bin/env python3
# Closes the terminal under the built program, and checks that the picture is saved. A fake terminal
# gets the signal too, but it still takes output, and a real one doesn't.
import os, time
from terminal import Table


def card_after(folder, end):
    table = Table(folder)
    table.type_and_wait("63c", "Next shape")
    if end == "quit":
        table.type_and_wait("fq", "Saved as")
    table.close()

    deadline = time.monotonic() + 30
    while os.waitpid(table.pid, os.WNOHANG)[0] == 0:
        if time.monotonic() > deadline:
            os.kill(table.pid, 9)
            raise AssertionError("it kept running with no terminal")
        time.sleep(0.05)

    assert sorted(os.listdir(folder)) == ["card-001.txt", "pieces"]
    assert os.listdir(f"{folder}/pieces") == ["piece-001"]
    return table.card()


assert card_after("closed", "close") == card_after("finished", "quit")
