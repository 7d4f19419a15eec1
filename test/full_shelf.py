#!/usr/bin/env python3
# Kills the built program, and starts it again on a shelf of 200 pieces of 100 strokes, among files
# that a fake disk doesn't have: a pipe and a huge one.
import os, shutil, signal, time
from terminal import Table

os.environ["TZ"] = "<+14>-14"
time.tzset()
days = {time.strftime("Flower, %-d %b", time.localtime(time.time() + wait)) for wait in (0, 60)}

table = Table()
table.type_and_wait("6284" * 25 + "l", "Lower the pen")
time.sleep(2)
os.kill(table.pid, signal.SIGKILL)
table.wait_for_exit()
assert os.listdir("cards") == ["pieces"] and os.listdir("cards/pieces") == ["piece-001"]

for number in range(2, 201):
    shutil.copy("cards/pieces/piece-001", f"cards/pieces/piece-{number:03}")
os.mkfifo("cards/pieces/pipe")
with open("cards/pieces/film", "wb") as film:
    film.truncate(1 << 33)

began = time.monotonic()
table = Table(opening="2 pieces can't be read.")
seconds = time.monotonic() - began
print(f"the table opened in {seconds:.3f} s")
assert seconds < 2 and any(day in table.first_screen for day in days)

table.type_and_wait("1", "Lower the pen")
seconds = table.seconds_for("l", "Lift the pen")
print(f"a key took {seconds:.3f} s")
assert seconds < 1

table.type_and_wait("fq", "Saved as cards/card-001.txt")
assert table.wait_for_exit() == 0 and len(os.listdir("cards/pieces")) == 202
os.remove("cards/pieces/film")
