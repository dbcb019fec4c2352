# Notes

## Rules that must always hold
1. I use every tile that I own exactly once: each of the 55 kinds appears once for each set.
2. Every cell is covered once, by a tile that lies on two neighbouring cells of the board.
3. For the places in my plan, no other way of laying the same tiles has less mismatch. In panels, that's over the whole board.
4. I get the same winning bids and the same plan however many threads run.
5. A thousand sets take seconds, at any width and with panels of any size, even if the picture is blank and every place wants the same tile.
6. A damaged picture is refused with a message, and never turned into a plan. PGM has no checksum, so damage that leaves a valid file can't be seen.
7. Every tile lies wholly on one panel, and is on that panel's sheet alone.
8. A sheet's fetch list, chart and tile lines give the same tiles, and `--only` gives just the sheet that the whole plan has.
9. Every sheet gives the seed and the fingerprint of the plan that it's from.
10. Only blanks may follow a picture's last pixel, and in a plain file comments too. A binary picture has to have exactly the bytes that its header calls for if its white is above 255, or if its header ends in CR LF. The LF then counts as a pixel's byte, so a file that was saved as text is refused.

## Other rules
### The picture and the board
- A picture is cropped, and never stretched or padded, however much of it a width loses. Without `--columns`, the board lies the way the picture does, and is upright for a square one. Of two boards that crop the same, the longer and narrower is chosen.
- The crop warning comes before the output, so it's given even if the output then can't be written. Just over half is given as 50%.
- Greys are used as they're stored, with no gamma correction. If white isn't 255, each pixel is first rounded to the nearest of 256 greys.
- An invented face is never cropped. On a very wide board, its background fades to black and to white, which takes the darkest and lightest tiles from the face. On a very tall one, its shoulders end in an oval, with background below them.
- A plain file that stops right after its last digit is refused if another digit could have followed, since it may have been cut. With a white of 255, that's a last pixel of 25 or less. A line end makes it whole.
- A picture's file that's written to while it's being read is either read again, or refused with exit code 2. A change is only noticed by the file's size and time, so a write that was already under way, or that puts the time back, may give a plan of parts of two pictures.

### The options
- A picture, a number of sets, a seed, any `--columns` and any panel size give the same output from one version to the next, down to the fingerprint.
- `--threads` only lowers the number of threads, from one for each core. The variable STET_CORES sets the number of cores. At most four threads work out bids.
- `--sets` goes up to 39,045,157, because cells are numbered in 32 bits. Memory, at 2 to 3 KB a set, will usually run out first.
- A panel's size and number are written without signs, and the size with a small `x`. A size has no upper limit, since a panel is cut short to fit the board.
- A malformed size, an `--only` below 1, an `--only` without `--panel` and a `--columns` that's malformed or doesn't divide the cells are refused before the picture is read, so they exit with 2 even if it's damaged.
- An odd panel is refused even if `--only` names another, or is past the last.
