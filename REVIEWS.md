# Reviews

## 2027-01-07, at fb4ceae
I found two bugs. Both cost bytes, and neither spoils a screen.

### What I tried
All of it was through optimized callers outside the project.

- 280,000 generated updates, from one cell to 130 rows of 256, with typing, unknown cells and both kinds of cursor, with blocks and without. Some had many ties, or different cells with the same digest. The 80,000 on 62 rows of 160 also ran without AVX-512. None gave a wrong screen or a panic, or was longer than `repaint`'s stream.
- Time on 62 rows of 160. The slowest took about 0.7 ms, or 0.8 ms without AVX-512, as README.md says. Some runs without AVX-512 took up to 1.4 ms, but the same updates were back to 0.8 ms or less in other runs.
- A million unknown cells as a square, one row and one column. They came out right, in 0.2 to 1.4 s.
- Known moves, inserts, deletes and scrolls in 16 kinds of page, such as listings, logs, dumps and forms, against streams made by hand. Ten shapes of unknown cells, against moving first and mending afterward.
- 20,000 forms that were emptied or abandoned. None took over 7 bytes more than copying its first row down.

### Bugs
Rows and columns count from 0, attributes are 0, there's no typing, and the cursor is left alone.

**1. Without blocks, a scroll past wide unknown stretches paints rows that it should copy.** The input is TICKET.md's case 3, where the listing scrolls from line r + 1 to line r + 2, with other unknown cells. To compare, I sent the scroll with no unknown cells to a terminal that had "#" in attribute 9 in them, and then a second update to mend what it showed.

| Screen | Unknown cells | Scroll, then mend | `encode` |
|-|-|-:|-:|
| 24 rows of 80 | 35 from row 9, column 44, where the old screen is blank | 78 + 6 | 123 |
| 24 rows of 80 | Columns 20 to 59 of rows 6 to 17, as for a message | 78 + 350 | 570 |
| 24 rows of 80 | Columns 40 to 79 of every row | 78 + 278 | 821 |
| 62 rows of 160 | Columns 120 to 159 of every row, blank in both screens | 96 + 250 | 1,859 |

The right answer is about the sum, plus 2 bytes for each repaired row. NOTES.md says that mending unknown cells costs about as much as painting them, and the ticket that rows are still copied. In the first case, the stream spells out nearly all of line 10, though the terminal has it in known cells one row down. The last holds a 9600-baud line for about 2 s, where 0.5 s would do.

README.md lets a row be painted if its source has more unknown cells than the row has changed ones. That doesn't cover the first case, which has 35 unknown and 40 changed. And if the third case keeps only the 14 stretches whose target rows have 40 or more changed cells, it takes 560 bytes against 78 + 218. With blocks allowed, all of these are thrifty.

**2. A wide block of one or a few rows can be missed in repetitive text.** Give each row r the numbers ((37(r + 1) + k)³ mod 10007) mod 256, for k from 0, as eight binary digits each, with a space between, cut off at the row's end. The new screen is the same, but for one copied stretch. Blocks are allowed.

| Screen | The stretch | `encode` | Without blocks |
|-|-|-:|-:|
| 24 rows of 80 | 73 cells from row 3, column 6 to row 19, column 1 | 57 | 61 |
| 62 rows of 160 | 157 cells from row 22, column 3 to row 0, column 0 | 119 | 136 |

One block copy does each in 9 bytes, and NOTES.md promises about ten. README.md's list of missed moves has "a very narrow one in repetitive text", but these are nearly a row wide, on a screen that's otherwise unchanged. Of random moves of 1 to 6 rows and 20 or more columns, 1 in 70 took 30 bytes or more on the smaller screen, and 1 in 17 on the larger. In a job log of similar lines it was 1 in 130 and 1 in 30, and at most 47 bytes.

### For the owner to decide
README.md or NOTES.md names each of these gaps.

- **A damaged stream can give a wrong screen with no warning.** The listing's scroll takes 78 bytes, and `apply` accepts 30 of the 78 ways to cut it short. It also accepts it twice, and then shows the wrong screen. Does the line rule out repeats, as well as damage?
- **A cell that's both unknown and typed in stays wrong, and the host isn't told.** With the ticket's ten cells in both lists, the stream is just `bf ff`. A host that then forgets them keeps a wrong screen. This is the open question in NOTES.md.
- **A block of long runs can be missed altogether.** Moving most of a bar chart down a row, on 62 rows of 160, took 240 bytes where 13 would do.
- **Rows are only copied from 64 rows away.** Without blocks, the listing on 130 rows of 80 takes 2,984 bytes to scroll by 64 lines, and 5,835 by 65.

## 2027-01-07, a second look, at ebcf9bd
I found two more bugs. One costs bytes and the other time, and neither spoils a screen. The code hasn't changed since the review above, so its two bugs are still open.

### What I tried
All of it was through optimized callers outside the project, with a decoder of my own.

- A search for slow updates on 62 rows of 160, which kept each change that made one slower. Lists of up to four stretches for each cell, and screens of 4 million cells.
- 25,000 updates on up to 20,000 cells, made of short runs and repeating patterns, with long fields and scattered unknown cells, with blocks and without. None gave a wrong screen, or was longer than `repaint`'s stream or the best one from left to right, which I worked out separately. None depended on a typed or unknown cell, the order of a list or AVX-512. Leaving the cursor alone never cost over 2 bytes.
- 18,000 known moves in 15 kinds of page, such as striped, colored and EBCDIC ones, half of them past a field in every row. The only ones that took over 20 bytes a block left little but blanks, which README.md allows.
- Scrolls and shifts past up to 32 scattered fields, and tables whose columns move, against streams made by hand.
- README.md's first example and the demo. Both work.

### Bugs
Rows and columns count from 0, the screen has 62 rows of 160, blocks are allowed, and the cursor is left alone.

**3. The search finds only 15 to 22 tall blocks, where README.md promises about 50 moves.** Make a table whose columns are each w cells wide, from the left edge. In row r, its column k has (37(r + 1) + k)³ mod 10007, aligned to the right in the first w - 1 cells, and then a blank. Attributes are 0, but in a colored table those w - 1 cells have attribute 1 + (k mod 3).

| Table | Update | By hand | `encode` | Blocks sent |
|-|-|-:|-:|-:|
| 26 columns of 6 | It scrolls up a row, with each column's last cell being typed in, in every row | 341 | 1,893 | 22 |
| 20 columns of 8 | The columns are put in reverse order | 142 | 902 | 18 |
| 20 columns of 8, colored | The same | 142 | 3,084 | 15 |
| 26 columns of 6, colored | The same | 184 | 5,112 | 15 |

The streams made by hand copy one block for each column, and paint the scroll's new last row. That's the right answer, since NOTES.md has a block cost about ten bytes "however many rows it has". README.md's exception allows "about 50 different moves" at this size, or about 10 "if nearly every cell has its own attribute". These have 20 or 26 blocks, the first is a single move, and at most a third of the cells change attribute. The last holds a 9600-baud line for over 5 s, where 0.2 s would do. With blocks of one row each, all of 62 were found.

**4. Text with many doubled letters takes a millisecond or more.** Let letter k, from 0, be the one that's 1 + (k³ mod 10007) mod 25 places after the one before, going round from "z" to "a", and starting after "a". Write each twice, or once if k mod 3 is 2, until the new screen is full. It begins "bbddmppeefwwppc". The old screen is blank, but for the last 157 cells of the new screen's row 30, which it has at the start of that row. Attributes are 0, and there's no typing.

| Unknown cells | With AVX-512 | Without |
|-|-:|-:|
| None | 0.87 ms | 1.05 ms |
| Every even cell of rows 31 to 61, where the old screen also has the new one's rows, a column to the left | 1.01 ms | 1.14 ms |
| Two stretches for each cell, on the first case's screens. Stretch i begins at cell s = 4960 + (37i mod 4960), and its length is (i³ mod 10007) mod (9920 - s) | 1.17 ms | 1.34 ms |

Rule 6 in NOTES.md has every such update coded in well under a millisecond, and README.md's slowest takes 0.65 ms, or 0.8 ms without AVX-512. The text is contrived, but the rule says every screen. It isn't noise: each time is the best of 1,200 calls, and three batches agreed within 3%. On the same machine, bench/limits.stet's slowest update at this size took 0.45 ms, or 0.63 ms. Without blocks, these cases took 0.5 to 0.9 ms.

### For the owner to decide
README.md names each of these gaps, and the review above doesn't list them.

- **On a large screen, a few blocks use up the search.** Fill each row of 256 rows of 256 with text, and scroll it past a one-cell field in every 32nd column of every row. That takes 43,344 bytes, where eight blocks and the new row take 357. README.md only gives a number of moves for 62 rows of 160.
- **One row or column past 256 turns blocks off.** The listing, with a field in columns 74 to 79 of every row, scrolls in 55 bytes on 256 rows of 80, and 12,583 on 257. The order could still reach all but the last row.
- **Without blocks, a field in every row makes a scroll cost as much as a repaint.** The listing's scroll takes 78 bytes, but 1,175 if column 79 of each row is being typed in. Older terminals have no way around that.
