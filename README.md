# Domino Portraits by Auction

This command turns a greyscale picture into a portrait that's made of dominoes. It's for a mosaic artist who owns a thousand complete double-nine sets, black with white pips, and wants to use all 55,000 tiles. It pairs the board's cells into places, gives the tiles to the places so that their pips suit the picture best, and prints a plan for laying them.

The program checks every plan before it prints it, and it's proved that a plan which passes uses each tile once, covers each cell once and has the least mismatch for its places. That it always finds such a plan, that it's quick, and that it reads a picture rightly are only tested. [The last section](#whats-proved-and-what-isnt) has the details.

## From a picture to a sheet
Run these commands from the top of the project. The first builds the program as tmp/main, and the second writes a picture of 4 by 4 pixels.

    $ stet build
    $ printf 'P2 4 4 255\n0 60 120 180\n240 200 30 90\n10 255 140 70\n220 40 170 110\n' > tmp/picture.pgm

The program prints a plan for the picture, here with just one set:

    $ tmp/main tmp/picture.pgm --sets 1 | head -n 12
    # sets: 1
    # tiles: 55
    # columns: 10
    # rows: 11
    # mismatch: 426495
    # rounds: 1243
    # winning bids: 2318
    # fingerprint of the winning bids: d004fafc93b3cc04
    # row column direction pips
    1 1 across 0-0
    1 3 across 1-2
    1 5 across 1-5

The heading gives the board's size, the total mismatch and a fingerprint of all the winning bids. Each other line is a tile, in reading order. The tile `1 3 across 1-2` has its 1 in row 1, column 3, counting from 1 at the top left, and its 2 in the cell to the right. With `down`, the second end is in the cell below.

A large portrait is easier to glue in panels. This command makes a plan for panels of 4 by 4 cells, and prints the sheet for the fifth:

    $ tmp/main tmp/picture.pgm --sets 1 --panel 4x4 --only 5
    # panel 5: rows 5-8, columns 5-8, tiles 8
    # plan: seed 1, fingerprint 9a3813b8390befce
    # fetch: 3-1 x1, 4-0 x1, 6-4 x1, 7-4 x1, 8-1 x1, 9-4 x1, 9-5 x1, 9-6 x1
    # 8-1 0 1
    #     | |
    # 9-4 4 3
    #
    # 9-5 7-4
    #
    # 9-6 6-4
    5 5 across 8-1
    5 7 down 0-4
    5 8 down 1-3
    6 5 across 9-4
    7 5 across 9-5
    7 7 across 7-4
    8 5 across 9-6
    8 7 across 6-4

A sheet has a title, the plan's seed and fingerprint, the tiles to fetch, a chart and the panel's tile lines. Their rows and columns are still those of the whole board.

## Making a portrait
A picture is a greyscale PGM file (P2 or P5, up to 16 bits), or `-` for standard input. Without one, the program invents a face. It uses a thousand sets unless `--sets` gives another number, and `--help` lists all the options.

    tmp/main > tmp/plan.txt                        # invents a face
    tmp/main --seed 7 --preview > tmp/face.pgm     # another face, drawn as laid tiles
    tmp/main tmp/face.pgm --sets 48 --threads 2    # a picture from a file, in fewer sets
    tmp/main --columns 250 > tmp/narrow.txt        # for a wall that has room for 250 cells
    tmp/main --panel 25x20 > tmp/sheets.txt        # in panels, with a sheet for each
    tmp/main --panel 25x20 --only 5                # one of those sheets again

`--preview` prints a PGM picture of the laid tiles in place of the plan. It has 16 by 16 pixels for each cell, and no marks for seams.

### The board
The board is the rectangle that the sets fill exactly and that crops the least from the picture, such as 275 by 400 cells for an upright photograph. The picture is centred and cropped evenly to fit, and each cell takes the mean grey of the area that it covers.

`--columns N` makes the board N cells wide instead, so a thousand sets with `--columns 250` get 440 rows. An invented face gets more background to fill the board. A set covers 110 cells, and N has to divide their total, or tiles would be left over. Any other N is refused, and the message gives the next width down that works. Few widths do: from 150 to 450 columns, a thousand sets take only 176, 200, 220, 250, 275, 400 and 440.

### Panels
`--panel WxH` cuts the board into panels of W columns and H rows, from the top left, and no tile crosses a seam. Those at the right and bottom edges are cut short to fit, and a size that leaves any panel with an odd number of cells is refused. The whole board shares the sets, so a panel needn't hold complete ones.

The heading then gives the number of panels, and their sheets follow, numbered from 1 in reading order. `--only N` prints just panel N's sheet, or with `--preview` draws just that panel.

## When something goes wrong
### A sheet is lost
Take the seed from the `# plan:` line of any other sheet, and run `--only` with the same picture, sets, `--columns` and panel size as before. **Before you glue, compare the new sheet's `# plan:` line with that one.** If they differ, the new sheet is from another plan, and won't fit.

**A matching `# plan:` line isn't a guarantee.** The fingerprint is of the winning bids, and not of where the places lie. So sheets of a blank picture at two widths can have the same line and different tiles.

### Much of the picture is cropped
A number of sets with few factors gets a narrow board, and a chosen width may not suit the picture. If more than half of a picture's area is cropped, a line on standard error gives the share that's lost, rounded down, and the board's size:

    $ tmp/main tmp/picture.pgm --sets 997 > tmp/plan.txt
    dominoes: 88% of the picture is cropped to fit a board of 110x997

The output and the exit code are the same as without the warning. An invented face and a run that's refused never get it.

### The picture is damaged
A damaged picture is refused with a message. Input that doesn't begin with `P2` or `P5` is refused at once, even if it never ends. Only those two bytes are checked first, so a file that's damaged further on may be read whole before it's refused.

In a binary picture (P5) whose white is above 255, nothing may follow the last pixel, not even a line end. Such a file can't be told from one that has gained a byte, which would scramble every grey. Blanks may usually follow an 8-bit binary picture. So one that has gained a byte isn't noticed if its last byte looks like a blank (9 to 13, or 32), and its pixels from there on are read one place late.

### Exit codes
| Code | Meaning |
|-|-|
| 1 | The picture is damaged. |
| 2 | An option is wrong, the sets can't fill the width, a panel is odd, or the file can't be read or changed while it was read. |
| 3 | The plan, the preview or the help couldn't be written. |
| 101 | One of the program's checks failed. |
| 141 | The reader of the output went away. |

## How it works
- **Mismatch.** A cell of grey `g`, from 0 to 255, that shows `p` pips has a mismatch of `(85p - 3g)²`.
- **Pairing** (src/pairing.stet). Most tiles have unequal ends, so cells are paired across the picture's contrasts, and at random where it has none. `--seed` chooses the randomness. It starts within each panel, and never turns places over a seam.
- **The auction** (src/auction.stet). In each round, the unfilled places bid against the same prices. The copies of a tile are one lot with one price, which is its lowest held bid, so they start no price war and there's no table of tiles against places. Epsilon shrinks fourfold from phase to phase, until it's too small to hide any improvement.
- **Ties.** A place that likes two kinds equally bids for the earlier in the order 0-0, 1-0, 1-1, 2-0 and so on. Of two equal bids, the earlier place wins, in an order that the seed shuffles.
- **Threads** share the bidders and then the lots, in rounds of more than 8,192 bids. They also share the reading of a picture, and one takes the fingerprint while the auction goes on.

## Speed
On four cores, a thousand sets from a photograph of 3000 by 4000 pixels take about 0.07 s and 11 MB, with or without `--preview`. Ten thousand sets take 0.5 s and 33 MB, and a hundred thousand take 8 s and 225 MB. A million take minutes, and 1.7 GB. Threads save only about a quarter, because most rounds are small and each waits for the last. bench/load.sh times an artist's run of trials, which takes 2 s. Panels of any size take less than twice as long, and `--only` still works out the whole plan.

- A binary file whose white is 255 is read in bands (src/photo.stet), and rows of cells that lie on the same pixels share one read. Any other picture, or one from a pipe, is held whole.
- A preview is drawn a row of cells at a time, which takes 256 bytes for each column. So a hundred thousand sets in a single row need 2.8 GB.
- The choice for a pair of shades is kept until a price that it rests on changes (src/desk.stet).
- A lot holds its bids in a level for each amount, and sorts only the lowest (src/lot.stet).

## What's proved, and what isn't
A proof covers the runs that don't stop at a failed check or run out of memory. It starts from the options and the pixels as they were read. The longer arguments are in src/proofs/.

### Checked on every run
These rules are checked before anything is printed, and the program stops if one fails. It's **proved** that no plan skips the checks, and that in a plan that passes them:
- each of the 55 tiles is used once for each set;
- each cell is covered once, by a place that lies within the board;
- with `--panel`, each tile lies wholly on one panel, and no other panel has any of it;
- no other arrangement of those tiles on those places has less mismatch, whichever way around they're turned. Pairing the cells into other places might give less.

The auction also checks that prices only rise within a phase. The proofs below about remembered choices and about its ending rest on that check.

### Proved
- **The plan that's printed** is the one that was checked. Each tile has one line, with its own row, column and direction, in reading order on the board or on its panel's sheet. Its higher end is on the brighter cell, or on the first if they're the same. The stated mismatch is that of the tiles as they're printed, by the formula above, and no moving or turning of them gives less.
- **Exit code 0** means that all of the plan, sheet, preview or help was written, and a run that ends with some of it lost exits with 3, unless its reader went away.
- **The panels** leave no gap, don't overlap, and are numbered in reading order. The first odd panel is found, if there is one.
- **The sheets** are printed once each, in order. A sheet's title counts its tile lines, and its fetch list and chart give the same tiles as they do. Each gives the seed that the plan was made with, and the heading's fingerprint. `--only` prints just the bytes that the whole plan has for that sheet.
- **The preview** draws that same plan: every pixel follows from the end that lies on its cell, and a cell shows as many pips as that end has. With `--only`, it has just that panel's pixels.
- **A picture that's refused** gives no plan and no preview. However a file is damaged, decoding it can't crash or hang. Binary pixels whose white is above 255 are accepted only if they fill the rest of the file exactly, going by the header's numbers as they were read.
- **The crop warning** is given once before any output of a picture that loses more than half of its area, with the right share and size. Other pictures, an invented face and a refused run never get it.
- **The board** has just as many cells as the tiles have ends, and is centred on the picture and as large as will fit. Each cell is the mean grey of its area, to the nearest grey. That assumes that the file doesn't change while it's read.
- **A chosen width** is the width of the board that's printed or drawn, for a picture or an invented face.
- **A place bids for its cheapest kind,** counting both mismatch and price, and ties go to the earlier kind. Remembering a choice, and packing several numbers into one for speed, change no bid.
- **Prices** never overflow.
- **The auction ends.** Every round uses up some of a finite amount of work, every phase lowers epsilon, and each thread's share of a round ends. That's proved for each loop separately, so a new loop would need its own proof. It doesn't say how soon the auction ends, and it trusts Stet to return once the threads have finished.

### Threads
The compiler checks that the code which invents a face, fits a whole picture, pairs the cells and runs the auction can't learn how many threads there are, or which finished first. So the bids, the fingerprint and the plan are the same on any number. That takes Stet's word that a parallel loop gives a plain loop's result, and so does the proof about the board's greys.

Real threads are tested too, on 1, 2, 3, 4 and 16. test/full_size.py does that for a thousand sets, and test/panels.py tries them in panels on all of those but 2. test/threads.py does it for a file in bands, for its preview, and for 2,400 sets, where bids are packed more tightly.

### Only tested
- The pairing ends, and it and the auction always pass the checks above. The auction is compared with exhaustive search on tiny cases.
- A lot gives its copies to the highest bids. The auction is compared bid for bid with a plain version, and so is the fingerprint.
- The pairing agrees with a plain version, in panels too.
- The output stays the same from one version to the next. test/same_answers.py holds digests of whole outputs.
- Without `--columns`, the board has the shape that crops the least.
- One panel that covers the board gives the same tiles and bids as no `--panel`.
- `--columns` gives the plan that a picture of that board's greys would, and changes nothing if the board has that width anyway. It takes the widths that divide the cells, and names the next one down when it refuses another.
- A picture's header and pixels are read rightly, and damage is noticed. A file that's cut anywhere, or whose line ends became CR LF, is refused or gives the same picture.
- Input that doesn't begin with `P2` or `P5` is refused at once and in little memory, from a file, a pipe, a socket or a device (test/streams.py).
- A file that comes up short or is rewritten while its bands are read is refused.
- A thousand sets take seconds, even for a blank picture, a single row or column, a very wide picture in one column, or the smallest panels.
- The options are read rightly, and a malformed one exits with 2. The refusals of `--panel` and `--only`, and the exit codes other than 0 and 3, are as described above.
- The crop warning has the wording that's shown above, and failing to write it changes nothing.
- A preview's pips have the right shape and pattern, and an invented face is lit, has dark hair and stays in the middle of any board.

The tests of the whole command are in src/main.tests and src/command/. The scripts test/full_size.py, test/threads.py, test/panels.py and test/columns.py run the built program, and also read the printed plans back to confirm the checked rules by their own means.
