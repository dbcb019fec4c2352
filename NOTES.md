# Notes

## Open questions
- The spec doesn't say what colour the tiles are. They're taken to be black with white pips, so more pips are brighter. For white tiles, give the command the picture's negative.
- A thousand sets make no square: the nearest rectangle is 275 by 400 cells. The picture is cropped to the board, and never stretched or padded. So a square picture loses 31% of its area, and with 997 sets it loses 89%, without a warning. Should it be padded, or should the command say so?
- Should a binary file be refused if anything at all follows its pixels? Blanks are allowed there, as some programs end with a line end. But greys 9 to 13 and 32 look like blanks, so a file that has gained a byte and ends in one of those is read out of step.

## Rules that must always hold
1. I use every tile that I own exactly once: each of the 55 kinds appears once for each set.
2. Every cell is covered once, by a tile that lies on two neighbouring cells of the board.
3. For the places in my plan, no other way of laying the same tiles has less mismatch.
4. I get the same winning bids and the same plan however many threads run.
5. A thousand sets take seconds, even if the picture is blank and every place wants the same tile.
6. A damaged picture is refused with a message, and never turned into a plan. PGM has no checksum, so damage that leaves a valid file can't be seen.

## Other rules
- The picture is cropped evenly from both sides, and each cell takes the mean grey of the area that it covers. Greys are used as they're stored, with no gamma correction. If white isn't 255, each pixel is first rounded to the nearest of 256 greys.
- An invented face is never cropped. On a board of another shape, it gets more background.
- A picture, a number of sets and a seed give the same output from one version to the next, down to the fingerprint.
- A square picture gets an upright board.
- A number of sets with few factors gets a narrow board: 997 sets make 110 by 997 cells.
- A PGM file holds one picture. Anything but blanks after its last pixel is refused, apart from comments in a plain file.
- A binary file whose header ends in CR LF, as when it's saved as text, is refused. The LF only counts as the first pixel if no byte is then left over.
- A plain file that stops right after its last digit is refused if another digit could have followed, since it may have been cut. With a white of 255, that's a last pixel of 25 or less. A line end makes it whole.
- A picture's file that's written to while it's being read is either read again, or refused with exit code 2. A change is only noticed by the file's size and time, so a write that was already under way, or that puts the time back, may give a plan of parts of two pictures.
- If a place's two cells are the same grey, the tile's higher end goes on the left or on top.
- `--threads` only lowers the number of threads, from one for each core. The variable STET_CORES sets the number of cores. At most four threads work out bids.
- `--sets` goes up to 39,045,157, because cells are numbered in 32 bits. Memory, at 2 to 3 KB a set, will usually run out first.
- A preview has 16 by 16 pixels for each cell.
