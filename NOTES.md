# Notes

## Open questions
Does rule 6 have to hold without AVX-512? The slowest update that's known then takes about a millisecond, which isn't well under one.

## Rules that must always hold
1. Outside the cells that are being typed in, the terminal ends up showing exactly the new characters and attributes, whatever has been typed and whatever it had in the cells that I name as unknown. The cursor ends where I put it, or where the student had it if I ask for it to be left alone.
2. Nothing that a student is typing is touched, not even by writing the same character over it, and even if the new screen changes that cell or I name it as unknown. Nor is it copied anywhere else.
3. An update never takes more bytes than `repaint`, and that never takes more than a plain full repaint. A full repaint erases all the untyped cells, writes them all, and then places the cursor or takes 2 bytes to leave it alone.
4. A terminal is never sent a block copy unless I allowed it for that update, and allowing it never costs a byte.
5. No bytes from the line can crash or hang the terminal, and a stream that it refuses changes nothing. No screen, or list of fields or unknown stretches, can crash or hang the host.
6. Every screen of up to 62 rows and 160 columns, with up to a few fields or unknown stretches for each cell, is coded in well under a millisecond, whether or not I allow block copies. One with more rows, columns, fields or stretches is still coded correctly, and may take longer.

## Other rules
- A blank cell is a space with attribute 0. Every byte is a valid character and a valid attribute, and neither has any other meaning here.
- A screen can be any size from one cell up. A move or a run of more than 4,096 cells takes several orders.
- `encode` ignores the old screen's cursor. An empty stream isn't "no change": it sends the cursor to the top left corner. The stream that changes nothing is `bf ff`.
- If a field and an unknown stretch both leave the screen, the field is the one that's named.
- A row that has a typed cell is never copied whole, or copied over, though a block copy can move the rest of it. Text that comes out from under a field is painted. A row or a block that has unknown cells may still be copied, and whatever came from them is then painted over.
- bench/day.stet's total of bytes mustn't rise, with block copies or without.
