#!/usr/bin/env python3
# Inks every other dot of a Butterfly, which leaves over 400 shapes, and checks that the built
# program keeps up while Color the rest is lit and when it's picked.
from terminal import BUTTERFLY, Table, apart, washes

table = Table(patience=100)
table.type_and_wait(BUTTERFLY, "Butterfly")
row = "39" * 5 + "l2l" + "71" * 5  # crosses from the mirror to the edge and back
table.type_and_wait(apart("l88888lee" + row * 20) + "m", "Stroke length")

opening = table.seconds_for("c", "Next shape")
table.type_and_wait("\t" * 10, "> No color")
lighting = table.seconds_for("\t", "> Color the rest")
picking = table.seconds_for("\r", "> Next shape")
print(f"the color page took {opening:.3f} s, lighting {lighting:.3f} s and picking {picking:.3f} s")
assert lighting < 1 and picking < 1

table.type_and_wait("a", "Every shape has a color already.")
table.type_and_wait("fq", "Saved as cards/card-001.txt")
assert table.wait_for_exit() == 0
assert washes(table.card()) >= {221, 211, 117, 107, 140, 215, 73, 167}
