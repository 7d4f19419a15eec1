# Notes

## Open questions
None.

## Rules that must always hold
1. My stroke appears in all its symmetrical places and nowhere else, with no mismatch at the seams.
2. If I switch to another pattern and back, my picture is exactly as it was.
3. Coloring a shape colors all of it and all its twins, and never crosses or covers a line.
4. I can do everything with the single key. Whatever keys a helper pressed before me, I can reach every choice with my one switch, whether it sends Space or Enter. The one exception is a light that was left standing on Save and quit: my press picks it, and nothing is lost.
5. Nothing has a deadline, not even the cycling light. Waiting never acts, and a choice that I missed comes round again.
6. A slip costs me nothing: however long I hold a key down, and however long my piece is, it picks one choice at most, and a stroke or a color can be undone. The limit is a keyboard that leaves 0.75 s or more, before its repeats or between them, where a held key counts more than once.
7. My picture isn't lost when I finish, and no card is ever written over or removed.
8. A color that I put on a shape stays with my own twin of it, in every pattern where that twin is still a shape, unless a later color lands there.
9. A piece comes back exactly as I left it, undo and redo included, unless I was told that it wasn't being kept. On a healthy disk, a kill or a power cut loses only the last second, and never leaves half a change.
10. No table ever writes over another's work, or over a file that can't be read as a piece. The program never removes a piece.
11. I can reach every piece with the single key, with no deadline.
12. Color the rest leaves no bare shape in the picture that I see, and changes no dot there that had ink or a color.
13. One Undo takes all of Color the rest back.
14. A color is the same on the screen as on my card. The limit is a terminal that really has fewer than 256 colors.
15. When I'm told that my card is saved, that file holds my picture.

## Other rules
- The sheet is 41 dots square, and borders and wallpapers repeat every 16 dots.
- Patterns have half and quarter turns only. Thirds and sixths can't be exact on square dots, and exact copies matter more.
- A table's first sheet is a Flower rosette, with the pen down at the center.
- A stroke is 2, 4 or 8 dots long, and stops early at the edge of the paper.
- A line through a colored shape leaves both parts colored.
- My own strokes are the dots that the lowered pen really passed over, without their copies or any that were undone. My own twin of a shape is the one, as they lie on the sheet, with the most dots just above, below, left or right of them.
- If twins tie, my own is the one that has the dot nearest the center. If that's a tie too, it's the higher of those dots, and then the one further left.
- Picking *No color* puts a spot in my own twin, as any color does. Later strokes, undo, redo and changes of pattern never move a spot.
- Picking the color that a shape already shows makes a mark only if my own twin lacks that color in another pattern where it's still a shape. Undoing that mark changes nothing in this pattern.
- The background is a shape too. Hops go from the center outward, by each shape's nearest twin, and coloring starts at the first shape with no color.
- Color the rest takes the bare shapes in the order of hops. Each gets the color that the fewest shapes have so far, counting those that it has just colored, and a shape and its twins count as one. A tie goes to the first of gold, rose, sky, leaf, violet, apricot, teal and poppy.
- It puts a spot in my own twin of each of those shapes, just as if I had colored them in that order. So where another pattern joins two of them, the later one's color shows. It acts once, and shapes that come later aren't given new colors.
- After Color the rest, the same shape is chosen, and the light and the glow do what they do after any color. If no shape is bare, it makes no mark, leaves the light and the glow as they are, and says `Every shape has a color already.`
- Undo takes back a stroke, a move of the lifted pen, a color or all of Color the rest, but not a change of pattern. Undoing Color the rest chooses the first shape that it colored. A new mark ends the chance to redo.
- The light stays 2 s on each choice at first, and 1 s longer after a press. It can be made as slow as you like, but no faster than 1 s.
- The single key counts again only once it has been left alone for 0.75 s, whatever came between, so steady quick tapping counts once. Space and Enter share that timing, and the light waits while either is held.
- Every other key that picks a choice has to be left alone for the same time, unless another key came between, even if its first press opened another page. Being ignored changes nothing. Keys that only move the light count every time.
- The time that the table takes to work out a choice or a picture, or waits for a save, the shelf or a slow terminal's redraw, doesn't count as a pause between presses, or toward the light's time on a choice.
- The table is ready within a second of my letting go of a held key, however long the piece is.
- A letter is the same key with Shift or Caps Lock. An arrow and its digit are different keys, and a key that does nothing still counts as one that came between. A line feed, which is also what Ctrl-J sends, is the same key as Enter. So one that follows a carriage return within 0.75 s is part of that press. Line feeds that are already waiting when the table opens or resumes, with no other key before them, are the end of the shell's command and do nothing.
- A Tab, Up or Down that only brings the light back counts as moving it by hand.
- A shortcut or a rest puts the light out. The next press only brings it back.
- A folder is refused at the start if it can't be made or listed, or can't take a blank card, as on a full disk. The trial file loses its name at once, so an empty tmp- file is only left if the program is stopped in that instant or the disk fails to remove it.
- A card takes the lowest free number in its folder. A blank picture makes no card.
- Every piece, new or reopened, looks for its card each time one is due. It makes none if its picture is on its own last card or the table's, and a file of that name still holds just that text.
- A table that closes on a blank sheet shows and names the last card that it saved, if that file still holds it. If not, it names none and makes none.
- If a card can't be saved, starting afresh and opening another piece are refused. At the end, the card is printed instead and the exit code is 1. Ctrl-C exits with 130.
- Ctrl-C and the signals that ask a program to stop wait for the last card, however long it takes. But after a signal, the screen has only a minute to close.
- While the window is too small, the light waits and only Ctrl-C, Ctrl-Z and Ctrl-L work. A key that's held through that is still one press.
- A sheet becomes a piece at its first line or color, and stays one. A change is any difference in its pattern, its marks, what can be redone, the pen or the stroke's length. Opening it and making its card aren't changes.
- A piece is kept at each change, while the keys go on working. The table only waits for that when I leave the piece, open the shelf, suspend with Ctrl-Z or close. A try that takes over 15 s has failed.
- If the last try on leaving a piece fails, I still leave it, and the bottom line says `The piece you left wasn't kept:` and why. It isn't tried again.
- If a piece is kept and only the note of its last card can't be written, nothing is said. It may make a second card another day.
- A piece's file takes the lowest free number, as in pieces/piece-001. It can be renamed.
- If another table has changed my piece's file, or it's damaged, my version becomes a new piece at my next change. If I've already changed it since I opened it, that happens within a second.
- A piece that's cleared away by hand while it's on a table stays away, unless it's changed again.
- The shelf's order and dates go by the computer's clock at each piece's last change. If the time zone isn't known, dates are in UTC.
- Folders and hidden files in `pieces` are neither listed nor counted. If `pieces` can't be listed, the table still opens, and the bottom line says why.
- The bottom line says first that the piece isn't being kept, then what can't be read, and then what the last choice did. Whatever doesn't fit goes under the choices.
