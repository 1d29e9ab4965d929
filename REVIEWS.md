# Reviews

## 2027-01-07, at fb4ceae
I found two bugs. Both cost bytes, and neither spoils a screen.

### What I tried
All of it was through optimized callers outside the project.

- 280,000 generated updates, from one cell to 130 rows of 256, with typing, unknown cells and both kinds of cursor, with blocks and without. Some had many ties, or different cells with the same digest. The 80,000 on 62 rows of 160 also ran without AVX-512. None gave a wrong screen or a panic, or was longer than `repaint`'s stream.
- Time on 62 rows of 160. The slowest took about 0.7 ms, or 0.8 ms without AVX-512, as README.md says. Some runs without AVX-512 took up to 1.4 ms, but the same updates were back to 0.8 ms or less in other runs.
- A million unknown cells as a square, one row and one column. They came out right, in 0.2 to 1.4 s.
- Known moves, inserts, deletes and scrolls in 16 kinds of page, such as listings, logs, dumps and forms, against streams made by hand. Ten shapes of unknown cells, against moving first and mending afterward.
- 20,000 forms that were emptied or abandoned. None took over 7 bytes more than copying its first row down.

### Bugs
Rows and columns count from 0, attributes are 0, there's no typing, and the cursor is left alone.

**1. Without blocks, a scroll past wide unknown stretches paints rows that it should copy.** The input is TICKET.md's case 3, where the listing scrolls from line r + 1 to line r + 2, with other unknown cells. To compare, I sent the scroll with no unknown cells to a terminal that had "#" in attribute 9 in them, and then a second update to mend what it showed.

| Screen | Unknown cells | Scroll, then mend | `encode` |
|-|-|-:|-:|
| 24 rows of 80 | 35 from row 9, column 44, where the old screen is blank | 78 + 6 | 123 |
| 24 rows of 80 | Columns 20 to 59 of rows 6 to 17, as for a message | 78 + 350 | 570 |
| 24 rows of 80 | Columns 40 to 79 of every row | 78 + 278 | 821 |
| 62 rows of 160 | Columns 120 to 159 of every row, blank in both screens | 96 + 250 | 1,859 |

The right answer is about the sum, plus 2 bytes for each repaired row. NOTES.md says that mending unknown cells costs about as much as painting them, and the ticket that rows are still copied. In the first case, the stream spells out nearly all of line 10, though the terminal has it in known cells one row down. The last holds a 9600-baud line for about 2 s, where 0.5 s would do.

README.md lets a row be painted if its source has more unknown cells than the row has changed ones. That doesn't cover the first case, which has 35 unknown and 40 changed. And if the third case keeps only the 14 stretches whose target rows have 40 or more changed cells, it takes 560 bytes against 78 + 218. With blocks allowed, all of these are thrifty.

**2. A wide block of one or a few rows can be missed in repetitive text.** Give each row r the numbers ((37(r + 1) + k)³ mod 10007) mod 256, for k from 0, as eight binary digits each, with a space between, cut off at the row's end. The new screen is the same, but for one copied stretch. Blocks are allowed.

| Screen | The stretch | `encode` | Without blocks |
|-|-|-:|-:|
| 24 rows of 80 | 73 cells from row 3, column 6 to row 19, column 1 | 57 | 61 |
| 62 rows of 160 | 157 cells from row 22, column 3 to row 0, column 0 | 119 | 136 |

One block copy does each in 9 bytes, and NOTES.md promises about ten. README.md's list of missed moves has "a very narrow one in repetitive text", but these are nearly a row wide, on a screen that's otherwise unchanged. Of random moves of 1 to 6 rows and 20 or more columns, 1 in 70 took 30 bytes or more on the smaller screen, and 1 in 17 on the larger. In a job log of similar lines it was 1 in 130 and 1 in 30, and at most 47 bytes.

### For the owner to decide
README.md or NOTES.md names each of these gaps.

- **A damaged stream can give a wrong screen with no warning.** The listing's scroll takes 78 bytes, and `apply` accepts 30 of the 78 ways to cut it short. It also accepts it twice, and then shows the wrong screen. Does the line rule out repeats, as well as damage?
- **A cell that's both unknown and typed in stays wrong, and the host isn't told.** With the ticket's ten cells in both lists, the stream is just `bf ff`. A host that then forgets them keeps a wrong screen. This is the open question in NOTES.md.
- **A block of long runs can be missed altogether.** Moving most of a bar chart down a row, on 62 rows of 160, took 240 bytes where 13 would do.
- **Rows are only copied from 64 rows away.** Without blocks, the listing on 130 rows of 80 takes 2,984 bytes to scroll by 64 lines, and 5,835 by 65.
