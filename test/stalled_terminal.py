#!/usr/bin/env python3
# Runs the built program on a real terminal that takes no output for a while, as on a poor link.
import os, signal, time
from terminal import Table


def closing_card(table):
    table.type_and_wait("", "Saved as")
    table.wait_for_exit()
    return table.card()


table = Table("plain")
table.type("3fq")
one_stroke = closing_card(table)

# A signal leaves the program long enough to save.
table = Table("signaled")
table.type_and_wait("3c", "Next shape")
table.stall()
os.kill(table.pid, signal.SIGTERM)
time.sleep(7)
table.resume()
assert closing_card(table) == one_stroke

# A key that's held while the screen lags is still one press.
table = Table("held")
table.stall()
table.type("3")
for repeat in range(60):
    if repeat == 40:
        table.resume()
    time.sleep(0.03)
    table.type("3")
table.type("fq")
assert closing_card(table) == one_stroke
