# Reviews

## 2027-01-07, at bd4399b: no bug found

### What was tried
- About 4,900 random runs of 1 to 64 sets, with P2 and P5 files, 8 and 16 bits, odd seeds, `--columns`, `--panel` and `--only`. Each plan was read back against a board fitted separately in exact fractions, for tiles, cover, seams, least mismatch and the preview. Each was the same from a file, and from a pipe on one thread. The 750 with an odd panel were refused.
- About 1,500 pictures made to cause ties and price wars, in a thousand sets, from one column to one row. The slowest took 0.5 s.
- Small files cut at every byte or saved with CR LF were refused, or gave the same plan. 2,400 with a byte changed, gained or lost gave no crash, and the same answer from a file as from a pipe.
- Malformed and huge options, links, odd file names, two pictures in one file, a partly read standard input, the program's own preview piped in, and an output that's closed or too large.
- A file that's renamed over, cut short or rewritten during a run.
- A picture of 70,000 by 70,000 pixels took 1.3 s. A million sets took 208 s and 1.7 GB. The largest `--sets` needs too much memory to try.

### For the owner to decide
NOTES.md names each of these, so none counts as a bug. Each gives a poor plan with exit code 0 and no warning.

1. **A binary file that has gained a byte is accepted if its last byte looks like a blank.** In a 16-bit picture that scrambles every grey. A gradient of 275 by 400 whose last pixel is 0x8020, with one space too many in its header (`P5 275 400 65535 \n`), got a plan in which 54,908 of the 55,000 tile lines were different. Refusing everything after a binary file's last pixel would catch this, but would also refuse whole files that end in a spare line end.
2. **A picture that's saved during a run can give a plan of two pictures.** With a 48 MB file changed on purpose at about the time it was read, that happened in 33 of 50 runs if the writer used a memory map, and in 1 of 50 if it overwrote the file in place. It never happened if the file was emptied first, or replaced by renaming.
3. **Much of a picture can be cropped without a word.** 997 sets make a board of 110 by 997, which loses 89% of a square picture. The only hint is the board's size in the heading.
4. **An invented face is washed out on a very wide board.** At `--columns 1100`, the background is black on the left and white on the right, and the face is left in middle greys.

## 2027-01-07, at 32c0699: no bug found

### What was tried
- Readers that stall for 70 s, at the start or near the end, on pipes, sockets and terminals, blocking or not, and with the run stopped and resumed. Writers that stall within a header, and a named pipe whose writer comes late. No byte was lost.
- Every number of sets from 65 to 1,300, and both sides of each size at which bids are packed more tightly, up to 19,066. The pictures were noisy, nearly blank, or had every pair of greys. Each gave the same plan on one thread as on several, and 60 plans of up to 4,767 sets were read back for tiles, cover and least mismatch.
- A search of about 12,000 runs that kept changing a picture to slow the auction. The worst took 0.3 s for a thousand sets, and 2.4 s for ten thousand.
- 1,000 random runs against builds from before tuning (21018dc), panels (7268c6a) and `--columns` (88ddef8), and in panels against the last of those. No byte differed, nor did one when `--columns` named the width that a plan had anyway.
- 5,000 valid files with odd comments, blanks and leading zeros, headers of about 4,096 bytes, and pixels that look like blanks or `#`. Each gave the plan of a tidy file with the same greys.
- Pictures of over 4 GB in 8 and 16 bits, a plain one of 770 MB, and strips of 300 million by 2 pixels. Each was the same from a file as from a pipe. A preview with a single row of 4.5 GB had the right length.
- 64 runs at once, 64 cores claimed on one real one, valgrind's emulated processor, a deleted file that's still open, and file times from 1938 to 2445.

### For the owner to decide
None of these counts as a bug. The four above are still open.

5. **A replacement sheet can be from another plan, and nothing shows it.** The heading doesn't record the seed, and a sheet from `--only` has no fingerprint. With a picture laid by `--seed 7 --panel 25x20`, asking for `--only 5` and forgetting the seed gave a sheet with the same title and exit code 0. Of its 250 tile lines, 145 were different, and it fetched 28 tiles that the plan uses on other panels. README.md says to give the same seed, but the artist has to remember it.
6. **Most walls' widths are refused.** From 150 to 450 columns, a thousand sets take only 176, 200, 220, 250, 275, 400 and 440. So a wall with room for 399 gets 275. The message says so. This is the open question in NOTES.md.
7. **An invented face floats on a tall board.** At `--columns 125` or `--sets 997`, the shoulders end in an oval, with background below them for about the last third of the board.
8. **A file that isn't a picture is read whole before it's refused.** One of 4 GB took 4 GB of memory to get "it isn't a greyscale PGM picture". So naming a large video by mistake could use up the memory.

## 2027-01-07: what the owner decided
Points 3, 5 and 8 are mended, and so is 1 for 16-bit pictures. README.md gives the limit that's left for 8-bit ones. Points 2, 4, 6 and 7 stay as they are.
