#!/usr/bin/env python3
# Starts, suspends and resumes the built program from a real shell, on a terminal that sends CR LF for
# Enter. The shell only takes the CR, and the LF mustn't pick anything.
import os
from terminal import Terminal

shell = Terminal(["sh", "-i"], {"PS1": "ready> ", "ENV": ""})
shell.type_and_wait("", "ready> ")
shell.type_and_wait('"$PROGRAM" --pace 1m\r\n', "Lift the pen")
shell.type_and_wait("\x1a", "ready> ")
shell.type_and_wait("fg\r\n", "Lift the pen")
shell.type_and_wait("fq", "ready> ")
assert os.listdir("cards") == []

# A line feed that's sent once the table shows is a press.
shell.type_and_wait('"$PROGRAM" --pace 1m\r\n', "Lift the pen")
shell.type_and_wait("\nfq", "Saved as")
shell.type("exit\r")
shell.wait_for_exit()
