# Notes

## Open questions
None.

## Rules that must always hold
1. My stroke appears in all its symmetrical places and nowhere else, with no mismatch at the seams.
2. If I switch to another pattern and back, my picture is exactly as it was.
3. Coloring a shape colors all of it and all its twins, and never crosses or covers a line.
4. I can do everything with the single key. Whatever keys a helper pressed before me, I can reach every choice with my one switch, whether it sends Space or Enter. The one exception is a light that was left standing on Save and quit: my press picks it, and nothing is lost.
5. Nothing has a deadline, not even the cycling light. Waiting never acts, and a choice that I missed comes round again.
6. A slip costs me nothing: however long I hold a key down, and however long my piece is, it picks one choice at most, and a stroke or a color can be undone. The limit is a keyboard that leaves 0.75 s or more, before its repeats or between them, where a held key counts more than once.
7. My picture isn't lost when I finish, and no card is ever written over or removed.
8. A color that I put on a shape stays with my own twin of it, in every pattern where that twin is still a shape, unless a later color lands there.
9. A piece comes back exactly as I left it, undo and redo included, unless I was told that it wasn't being kept. On a healthy disk, a kill or a power cut loses only the last second, and never leaves half a change.
10. No table ever writes over another's work, or over a file that can't be read as a piece. The program never removes a piece.
11. I can reach every piece with the single key, with no deadline.
12. Color the rest leaves no bare shape in the picture that I see, and changes no dot there that had ink or a color.
13. One Undo takes all of Color the rest back.
14. A color is the same on the screen as on my card. The limit is a terminal that really has fewer than 256 colors.
15. When I'm told that my card is saved, that file holds my picture.

## Other rules
**The sheet**
- The sheet is 41 dots square, and borders and wallpapers repeat every 16 dots.
- Patterns have half and quarter turns only. Thirds and sixths can't be exact on square dots, and exact copies matter more.
- A table's first sheet is a Flower rosette. Every new sheet has the pen down at the center, and keeps the pattern and the stroke's length from the sheet before.
- A stroke is 2, 4 or 8 dots long, and stops early at the edge of the paper. A line through a colored shape leaves both parts colored.
- A *mark* is one step for undo: a stroke, a move of the lifted pen, a color or all of Color the rest, but not a change of pattern. Undoing a color chooses its shape again, or the first that Color the rest colored. A new mark ends the chance to redo.

**Colors**
- The background is a shape too. Hops are ordered by how far each shape's nearest twin reaches from the center, the shortest reach first. Coloring starts at the first shape with no color.
- My own twin of a shape is the one, as they lie on the sheet, with the most dots just above, below, left or right of my own strokes, not counting their copies or any that were undone. A tie goes to the twin that has the dot nearest the center, then to the higher of those dots, and then to the one further left.
- Every color puts its spot in my own twin, even *No color*, and nothing later moves it. So picking the color that a shape already shows makes a mark only if my own twin lacks it in another pattern where it's still a shape. Undoing that mark changes nothing in this pattern.
- Color the rest is as if I had colored each bare shape by hand, in the order of hops, except that the same shape stays chosen. So where another pattern joins two of them, the later one's color shows. If no shape is bare, it makes no mark, leaves the light and the glow as they are, and says `Every shape has a color already.`
- In finding the rarest color, Color the rest counts a shape and its twins as one, and includes those that it has just colored. A tie goes to the first of gold, rose, sky, leaf, violet, apricot, teal and poppy.

**Keys and the light**
- The light stays 2 s on each choice at first, and 1 s longer after a press. It can be made as slow as I like, but no faster than 1 s.
- A shortcut or a rest puts the light out, and the next press only brings it back. If that's Tab, Up or Down, it counts as moving the light by hand.
- Space and Enter, as the single key, share one wait of 0.75 s that no other key ends, and the light waits while either is held. Any other key's wait lasts even if its press opened another page, and is ended by any key between, even one that does nothing. A press that's ignored changes nothing.
- A letter is the same key with Shift or Caps Lock, but an arrow and its digit are different keys. A line feed, which is also what Ctrl-J sends, is the same key as Enter.
- Line feeds that are already waiting when the table opens or resumes, with no other key before them, are the end of the shell's command and do nothing.
- The time that the table spends working, or waiting for a save, the shelf or a slow terminal, doesn't count as a pause between presses, or toward the light's time on a choice. It's ready within a second of my letting go of a held key, however long the piece is.
- While the window is too small, the light waits and only Ctrl-C, Ctrl-Z and Ctrl-L work. A key that's held through that is still one press.

**Cards**
- A folder is refused at the start if it can't be made or listed, or can't take a blank card, as on a full disk. The trial file loses its name at once, so an empty tmp- file is only left if the program is stopped in that instant or the disk fails to remove it.
- A card takes the lowest free number in its folder. None is made for a blank picture, or if the piece's last card or the table's still holds just that text, which is checked each time a card is due.
- A table that closes on a blank sheet shows and names the last card that it saved, if that file still holds it. If not, it names none and makes none.
- If a card can't be saved, starting afresh and opening another piece are refused. At the end, the card is printed instead and the exit code is 1.
- Ctrl-C and the signals that ask a program to stop wait for the last card, however long it takes. But after a signal, the screen has only a minute to close. Ctrl-C exits with 130.

**Pieces**
- A sheet that has become a piece stays one. A change is any difference in its pattern, its marks, what can be redone, the pen or the stroke's length. Opening it and making its card aren't changes.
- The keys go on working while a change is kept. The table only waits for that when I leave the piece, open the shelf, suspend with Ctrl-Z or close. A try that takes over 15 s has failed.
- If a piece is kept and only the note of its last card can't be written, nothing is said. It may make a second card another day.
- A piece's file takes the lowest free number. It can be renamed.
- If another table has changed my piece's file, or it's damaged, my version becomes a new piece at my next change. If I've already changed it since I opened it, that happens within a second.
- A piece that's cleared away by hand while it's on a table stays away, unless it's changed again. The exception is a known limit: if I've changed it at this table, and another table's new piece takes the name that it had, it comes back under a new number, with no notice. For a piece that was renamed, that makes a second copy.
- The shelf's order and dates go by the computer's clock at each piece's last change. If the time zone isn't known, dates are in UTC.
- Picking the piece that's already on the table only goes back to drawing.
- Folders and hidden files in `pieces` are neither listed nor counted. If `pieces` can't be listed, the table still opens, and the bottom line says why.
- The bottom line says first that the piece isn't being kept, then what can't be read, and then what the last choice did. Whatever doesn't fit goes under the choices.
