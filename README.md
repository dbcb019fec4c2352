# Domino Portraits by Auction

Arranges a thousand complete double-nine domino sets into a portrait, and prints the plan for laying all 55,000 tiles. The tiles are black with white pips.

    stet build                                     # writes tmp/main
    tmp/main > tmp/plan.txt                        # invents a face
    tmp/main --seed 7 --preview > tmp/face.pgm     # another face, drawn as laid tiles
    tmp/main tmp/face.pgm --sets 48 --threads 2    # a picture from a file, in fewer sets

A picture is a greyscale PGM file (P2 or P5, up to 16 bits), or `-` for standard input. The board is the rectangle that the sets fill exactly and that crops the least from the picture, such as 275 by 400 cells for an upright photograph.

The exit code is 1 for a damaged picture, 2 for a wrong option or a file that can't be read, and 3 if the output couldn't be written.

## The plan
Lines that begin with `#` give the board's size, the total mismatch and a fingerprint of all the winning bids. Each other line is a tile, in reading order:

    1 3 down 9-7

That tile has its 9 in row 1, column 3, counting from 1 at the top left, and its 7 in the cell below. With `across`, the second end is in the cell to the right.

## How it works
- **Mismatch.** A cell of grey `g`, from 0 to 255, that shows `p` pips has a mismatch of `(85p - 3g)²`.
- **Pairing** (src/pairing.stet). Most tiles have unequal ends, so cells are paired across the picture's contrasts, and at random where it has none. `--seed` chooses the randomness.
- **The auction** (src/auction.stet). In each round, the unfilled places bid against the same prices. The copies of a tile are one lot with one price, which is its lowest held bid, so they start no price war and there's no table of tiles against places. Epsilon shrinks fourfold from phase to phase, until it's too small to hide any improvement.
- **Ties.** A place that likes two kinds equally bids for the earlier in the order 0-0, 1-0, 1-1, 2-0 and so on. Of two equal bids, the earlier place wins, in an order that the seed shuffles.
- **Threads** share the bidders and then the lots, in rounds of more than 8,192 bids. They also share the reading of a picture, and one takes the fingerprint while the auction goes on.

## Speed
On four cores, a thousand sets from a photograph of 3000 by 4000 pixels take about 0.07 s and 11 MB, with or without `--preview`. Ten thousand sets take 0.5 s and 33 MB, and a hundred thousand take 8 s and 225 MB. Threads save only about a quarter, because most rounds are small and each waits for the last. bench/load.sh times an artist's run of trials, which takes 2 s.

- A binary file whose white is 255 is read in bands (src/photo.stet). Any other picture, or one from a pipe, is held whole.
- The choice for a pair of shades is kept until a price that it rests on changes (src/desk.stet).
- A lot holds its bids in a level for each amount, and sorts only the lowest (src/lot.stet).

## What's proved, and what isn't
These rules are **checked on every run,** before anything is printed, and the program stops if one fails. It's **proved** that no plan skips the checks, and that in a plan that passes them:
- each of the 55 tiles is used once for each set;
- each cell is covered once, by a place that lies within the board;
- no other arrangement of those tiles on those places has less mismatch, whichever way around they're turned.

It's also proved that the mismatch is the formula above, and that the board has just as many cells as the tiles have ends.

The rest is only **tested:**
- The pairing and the auction finish, and pass the checks. The auction is compared with exhaustive search on tiny cases, and bid for bid with a plain version.
- The pairing, the scaling and the preview agree with plain versions, and test/same_answers.py holds digests of whole outputs from before they were tuned.
- The winning bids' fingerprint and the plan are the same on 1, 2, 3, 4 and 16 threads.
- The printed plan is the one that was checked. test/full_size.py reads it back for a thousand sets, and confirms all three rules by its own means.
- Reading, cropping and scaling pictures, the invented face, and the preview.
