# Notes

## Open questions
- **Are half and quarter turns enough?** Thirds and sixths of a turn don't land on a terminal's square dots, so their copies would mismatch. They're left out.
- **Is a cycling light a deadline?** The spec asks for cycling directions and for no deadline. We take it to mean that waiting never does anything, and that a missed choice always comes round again.
- **Should an unfinished piece be reopened another day?** The spec only speaks of saving finished cards, so a card is a picture and can't be drawn on again.

## Rules that must always hold
1. My stroke appears in all its symmetrical places and nowhere else, with no mismatch at the seams.
2. If I switch to another pattern and back, my picture is exactly as it was.
3. Coloring a shape colors all of it and all its twins, and never crosses or covers a line.
4. I can do everything with the single key.
5. Nothing has a deadline. Waiting changes nothing, and a choice that I missed comes round again.
6. A slip costs me nothing: a held key counts once, and a stroke or a color can be undone.
7. My picture isn't lost when I finish, and no card is ever written over.
