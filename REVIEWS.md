# Reviews

## 2027-01-07, at d90b175
Two bugs, and three things for the owner to decide. All were seen in the built program, on a terminal of 80 by 24.

### What I tried
- 96 random pieces, four in each pattern, against a painter of my own: strokes, hops, colors, Color the rest and its preview, undo and redo after a restart, own twins in other patterns, and the card. All matched.
- A whole piece with Enter alone, keys held on short and long pieces, odd paces, time zones and window sizes.
- Odd names for folders and pieces, links, one folder inside another, and pieces that were cut short, renamed or deleted.
- Three tables changing one piece, 25 kills during changes, four signals, Ctrl-Z, a closed window, and a shelf that goes bad and recovers.
- I didn't try a real power cut, a really full disk, or two users.

### Bug 1: on a much-colored piece, a held key picks more than once
**Input.** Pick Butterfly, type `6 4 c`, type `1 2` 125 times, and then `f q`. That's 250 colorings of the background. Start again, type `1 c`, and press Space to start the light. When it's on Rose, hold Space for 3 s, on a keyboard that waits 0.5 s and then repeats 30 times a second.

**Right answer.** Rose is picked, and nothing else. Rule 6 in NOTES.md says "however long I hold a key down, it picks one choice at most", and its only limit is a keyboard that waits 0.75 s or more.

**What it did.** It picked Rose and then Next shape, so the bottom line said `Lines that meet will make more shapes.` It also changes the picture, and stays busy after the key is let go:

| Piece | Held key | Right answer | What it did |
|-|-|-|-|
| The same, with 300 colorings | `u` on the color page, for 3 s | One color undone | Two undone |
| With 500 | `2` on the drawing page, for 1.5 s | One stroke, and 13 dots of ink | Two strokes, and 17 dots |
| With 500 | `2` on the drawing page, for 10 s | The same | Three strokes and 21 dots, and busy for 4 s more |
| With 500 | Space on Up, for 3 s | One stroke | Two strokes |
| README.md's Flower of 1,000 strokes and 500 colorings | Space on Rose, for 3 s | Rose | Rose, and then Next shape |

With 150 colorings, a hold of 10 s counted once, and with 200 it didn't. That was on an idle machine with four cores. These are long pieces, but a piece now goes on from day to day, and its painter may be slow to let go of a key.

### Bug 2: a piece that was cleared away comes back when another table begins one
**Input.** In an empty folder, type `6` and leave that table open. Delete cards/pieces/piece-001. Start a second table on the folder, type `9` there, and wait 2 s. Press nothing more at the first.

**Right answer.** The shelf has one piece, the second table's. NOTES.md says "A piece that's cleared away by hand while it's on a table stays away, unless it's changed again."

**What it did.** The shelf has two. The deleted piece is back as piece-002, byte for byte, with no notice. Likewise, if piece-001 is renamed instead, and the second table types `n 9`, the shelf has three pieces where it should have two. Nothing is lost.

### For the owner to decide
NOTES.md allows each of these, but each could hurt a painter.

1. **Should Color the rest in one pattern paint over colors that were picked by hand in another?** Make README.md's first piece, which is gold, rose and sky. Pick Tiles, type `c a`, and go back to Flower. All 904 gold and rose dots are now teal and violet. Or type `6 6 2 2 7 7 c 8`, pick Pinwheel, and type `c a`: back in Flower, the violet triangles are gold and the background is still bare. Undo brings the colors back, but nothing warns of it, and the painter chose neither the shapes nor the colors.
2. **Should a new piece look for its card, as a reopened one does?** Type `6 s`, give card-001.txt away, and type `s` and then `f q`. It says `Your card is saved as card-001.txt.` and `Saved as cards/card-001.txt`, and exits with 0, but the folder has no card. If another table saved meanwhile, that name holds someone else's picture. The piece is still on the shelf.
3. **Should leaving a piece be refused if it can't be kept?** Type `6`, put a plain file in the place of `pieces`, and type `9 f n`. The sheet is cleared, and the bottom line says `The piece you left wasn't kept:`. Once `pieces` is put back, the piece opens without its second stroke, which is only on the card. The same press saves the card and gives the work up, so a painter with one key gets no second chance.

## 2027-01-07, at df86c43
A second look, where the review above didn't. Two more bugs, and three more things for the owner to decide, all seen in the built program. The code hasn't changed, so bugs 1 and 2 are still open, and the numbers go on from there.

### What I tried
- Other terminals: several values of `TERM`, tmux, other codes for the steering keys, stray escape codes before the switch, slow key repeats, and output that stalls.
- Under a real shell: Ctrl-Z and then `fg`, `bg`, `kill`, `exit` or a closed window, and pipes in and out.
- Errors put into the program's system calls: a full, read-only or failing disk, slow syncs, a disk that hangs for 40 s, and one table stuck in a keep while another changes the same piece. Each piece was kept whole, or else the painter was told.
- 390 random steps of drawing, leaving, reopening, restarting and giving cards away, against a model of the shelf. Also 450 pieces that were left the moment they were begun, 3,000 random keys, a folder that's moved while in use, 10,000 pieces and cards, and memory over 12,000 keys. All held up.
- A signal while the terminal stays stalled ends the program after about a minute, with no card. The piece is on the shelf.
- I didn't try a real power cut or two users, and the full disk was only a made-up error.

### Bug 3: on some terminals with 256 colors, Gold can't be seen, and three colors look the same
**Input.** Start tmux with `set -g default-terminal screen`, and with `COLORTERM` unset. It shows 256 colors, which is all that README.md asks for. Type `6 6 2 2 7 7 m`, and then `c 4 m` to color the triangles gold. Setting `TERM=xterm` does the same.

**Right answer.** The triangles turn gold, as they are on the card. If the table can't show its colors, it should at least say so. The painter chooses by what the screen shows.

**What it did.** The screen was exactly the same before and after, since Gold and bare paper are both bright yellow. Rose, Poppy and Apricot are all one bright red, in the list and in the picture. There's no warning. After `f q`, the same terminal showed the card in its true colors, with 168 gold dots that the painter had never seen. Gold is also the first color that Color the rest gives. With `TERM=xterm-256color` or `COLORTERM=truecolor`, the colors are right.

### Bug 4: a picture that looks the same in another pattern gets a second card
**Input.** In an empty folder, type `6 s`. Pick Pinwheel, which shows the same cross, and type `f q`.

**Right answer.** One card. NOTES.md says "A blank picture makes no card, and nor does the one that was last saved." A reopened piece gets this right: after `6 f q`, a restart, `1`, Pinwheel and `s`, it says `Your card is saved as card-001.txt.`

**What it did.** It made card-002.txt, which is the same as card-001.txt, byte for byte. Nothing is lost.

### For the owner to decide
4. **Should a held key count once on a keyboard that's set to repeat slowly?** People who are slow to let go may well have that setting. Make README.md's first piece without `f q`, type `d`, start the light, and hold Space on Undo for 10 s, at two repeats a second. The whole picture is undone. One more press, on Up, ends the chance to redo, so the picture is then on neither a card nor the shelf. A held `u` empties it at two, three or four repeats a second, and counts once at five. At the usual rate, one gap of 0.3 s, as on a poor link, makes a held Space draw two strokes. All this follows the 0.25 s in NOTES.md, which README.md gives under "What's proved". But rule 6, and README.md's advice on setting the keyboard, name only the wait before the first repeat.
5. **Should a press pick a choice that the screen hasn't shown as lit?** Type `6 f`, start the light, and stall the terminal's output while it's on Save and start afresh. Press Space 3 s later, when the screen still shows that. Once the output goes on, the program picks Save and quit, and ends. The card is saved.
6. **Should the Enter that starts the program also draw?** In an empty folder, type the command at a shell and hold Enter for 1 s. The table opens and draws a stroke that nobody chose, so `f q` leaves a card and a piece.
