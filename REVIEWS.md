# Reviews

## 2027-01-07, at bd4399b: no bug found

### What was tried
- About 4,900 random runs of 1 to 64 sets, with P2 and P5 files, 8 and 16 bits, odd seeds, `--columns`, `--panel` and `--only`. Each plan was read back against a board fitted separately in exact fractions, for tiles, cover, seams, least mismatch and the preview. Each was the same from a file, and from a pipe on one thread. The 750 with an odd panel were refused.
- About 1,500 pictures made to cause ties and price wars, in a thousand sets, from one column to one row. The slowest took 0.5 s.
- Small files cut at every byte or saved with CR LF were refused, or gave the same plan. 2,400 with a byte changed, gained or lost gave no crash, and the same answer from a file as from a pipe.
- Malformed and huge options, links, odd file names, two pictures in one file, a partly read standard input, the program's own preview piped in, and an output that's closed or too large.
- A file that's renamed over, cut short or rewritten during a run.
- A picture of 70,000 by 70,000 pixels took 1.3 s. A million sets took 208 s and 1.7 GB. The largest `--sets` needs too much memory to try.

### For the owner to decide
NOTES.md names each of these, so none counts as a bug. Each gives a poor plan with exit code 0 and no warning.

1. **A binary file that has gained a byte is accepted if its last byte looks like a blank.** In a 16-bit picture that scrambles every grey. A gradient of 275 by 400 whose last pixel is 0x8020, with one space too many in its header (`P5 275 400 65535 \n`), got a plan in which 54,908 of the 55,000 tile lines were different. Refusing everything after a binary file's last pixel would catch this, but would also refuse whole files that end in a spare line end.
2. **A picture that's saved during a run can give a plan of two pictures.** With a 48 MB file changed on purpose at about the time it was read, that happened in 33 of 50 runs if the writer used a memory map, and in 1 of 50 if it overwrote the file in place. It never happened if the file was emptied first, or replaced by renaming.
3. **Much of a picture can be cropped without a word.** 997 sets make a board of 110 by 997, which loses 89% of a square picture. The only hint is the board's size in the heading.
4. **An invented face is washed out on a very wide board.** At `--columns 1100`, the background is black on the left and white on the right, and the face is left in middle greys.
