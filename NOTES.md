# Notes

## Open questions
None.

## Rules that must always hold
1. The terminal ends up showing exactly the new characters and attributes. When I ask for the cursor to be left alone, it ends where the student had it. Otherwise it ends where I put it.
2. Nothing that a student is typing is touched, not even by writing the same character over it. Nor is it copied anywhere else.
3. Whatever a student has typed, the rest of the screen comes out right.
4. An update never takes more bytes than clearing the screen and repainting it, leaving out the cells that are being typed in. If the cursor is left alone, that repaint has 2 bytes in place of its last jump.
5. No bytes from the line can crash or hang the terminal. A stream that it refuses changes nothing.
6. Every screen of up to 62 rows and 160 columns, with up to a few fields or unknown stretches for each cell, is coded in well under a millisecond, whether or not I allow block copies. One with more rows, columns, fields or stretches is still coded correctly, and may take longer.
7. No screen, or list of fields or unknown stretches, can crash or hang the host.
8. A terminal is never sent a block copy unless I allowed it for that update, and allowing it never costs a byte.
9. Whatever the terminal really had in the cells that I name as unknown, it ends up showing the new screen, apart from what's being typed.
10. If I allow no block copies and name no unknown cells, I get exactly the bytes that I got before I could do either, as quickly, and my calls needn't change.

## Other rules
- A blank cell is a space with attribute 0. Every byte is a valid character and a valid attribute, and neither has any other meaning here.
- The wire format is this package's own. Delivering each stream whole, undamaged and just once is the line's job. If it doesn't, a terminal can show a wrong screen with no warning, until the next `repaint`.
- The host knows neither what's in a typed cell nor where the typist's cursor is, so a stream depends on neither.
- If the new screen changes a typed cell, the typist wins. That's the one exception to rule 1's cells.
- The limit in rule 4 is the plain full repaint, which erases all the untyped cells and then writes them all. `repaint` is usually much shorter, and `encode` is never longer than that either.
- If the encoder goes wrong, the host gets that full repaint, and isn't told. If only the search for blocks does, it gets the stream without them.
- A row that has a typed cell is never copied whole, or copied over. A block copy can move the rest of it, but never covers a typed cell or copies from one. Text that comes out from under a field is painted.
- A repaint never has a block copy.
- If block copies are allowed, text that moves as one block costs about ten bytes, however many rows it has, plus painting what's new. The package finds what moved. Where finding every move would take too long, rule 6 wins, and README.md says what's missed.
- An update's unknown cells are a list of stretches, with the same rules as fields. They may run on into the next row, overlap, be empty and come in any order, and one that leaves the screen is refused. If both lists have such a fault, the field is the one that's named.
- A cell that's both unknown and being typed in is left alone. The host isn't told, and names it again once the typing is over.
- A stream depends on which cells are unknown, but not on how they're listed, or on what the old screen has in them.
- Mending unknown cells costs about as much as painting them. A row or a block that has some may still be copied, and whatever came from them is then painted over.
- A host can prove `claim never panics` of its calls, and that's enough. It needn't be able to write `must not panic`.
- A stream needn't be the shortest possible. But emptying a table or a form whose rows end up alike takes about as many bytes as emptying one row and copying it down, or fewer.
- bench/day.stet's total of bytes mustn't rise, with block copies or without.
- A row is only copied from up to 64 rows away. One that has moved further is painted.
- `encode` ignores the old screen's cursor. An empty stream isn't "no change": it sends the cursor to the top left corner. The stream that changes nothing is `bf ff`.
- A screen can be any size from one cell up. A move or a run of more than 4,096 cells takes several orders.
