# Reviews

## 2027-01-07, at 122c6f2

One small bug, in reading line endings. None was found in the coast, the colors, the tabs or the layout.

### What was tried
- About 23,000 random globes, from 0.001 mm to over a meter, on every paper, against a separate model:
  land and sea, where the coast lands, the tabs' shape, margins, overlaps and labels. Coast was put on
  seams, cuts and poles, and the new pole on the coast or opposite it. All agreed.
- A million points as dots, as small islands and as Antarctica, shaded, with tabs and a moved pole.
  Each took about a second.
- Line endings, a byte-order mark, UTF-16, odd numbers, the edges of `--tab`, a file cut short, the same
  map twice, links, pipes, the program piped into itself, a full disk and two runs into one folder.
- Looking at pages with tabs in Chromium, and printing very long SVGs to PDF.

### Bug: a CR beside an LF can break a coastline in two
It takes mixed line endings, with a bare CR between the same two LFs, so few files will meet it.

    printf '0 0\r0 20\r\r\n20 20\r0 0\n' | tmp/main -d 100 --shade

- **Right answer:** one closed triangle, shaded as land, and nothing on standard error. NOTES.md says
  "Any CRs beside an LF count with it as one ending", so this input has no blank line. The program
  gives that answer if `\r\r\n` is changed to `\r\n`.
- **What it did:** it left out the side from `0 20` to `20 20`, drew no land, wrote
  `open coastlines aren't shaded: 2, the first on line 1` and exited with 0. Without `--shade`, nothing
  says that the side is missing.

A CR after the LF does it too: `0 0\n\r0 20\r20 20\n\r0 0\n\r` loses its first side, and line 2 is
called line 3.

### For the owner to decide
README.md or NOTES.md allows each of these, but they could hurt a user. Each exits with 0 and no message.

1. **A very long SVG loses pages in print.** `-d 3000 -n 54` makes 1,026 pages, and Chromium printed only
   468 sheets. A globe of 468 pages printed whole. README.md says to use `--out` for "many hundreds of
   pages". Should the program say so when it writes one that long?
2. **An old globe's pages stay in the folder.** `samples/earth.txt -d 100 -o pages`, and then the same with
   `--tab 10`, leaves five pages. Sorted by name, the two globes alternate, and their footers differ only
   in the page count. Trying out tabs makes this likely. Should the program mention the old pages?
3. **A map that's given twice is all sea.** With `--shade`, two copies of samples/earth.txt, a blank
   line apart, show every coast and no land. That follows from the rule for overlaps, and can happen
   when files that share an island are joined. Should a repeated coastline get a message?
4. **A polar cap that's written as a box is sea.** `-60 -180`, `-60 180`, `-90 180`, `-90 -180`, `-60 -180`
   has no land with `--shade`, and no coast along 60 south. That -180 to 180 is a dot was settled before
   there was shading. Should such a segment get a message?

## 2027-01-07, at f7f5dad

This looked where the review above didn't. No new bug was found in any page, and just one wrong line
number in a message. The code hasn't changed, so the bug and the four questions above still stand.

### What was tried
- About 3,300 shaded globes whose coastlines have 1,000 to 60,000 points, against a separate model of
  the land. Over 500 were filled from the fine grid. They had spirals, tangles and rings that hug a
  pole, with the new pole on the coast, opposite it or at the south pole. All agreed.
- 1,500 runs without `--tab`, against the program as it was before tabs. All gave the same bytes.
- A moved coast on a 3 m globe, measured between its points. It was never 0.07 mm out.
- Five million points in a file with CR endings, input that comes a byte at a time or from a terminal,
  pipes that don't block, closed streams, signals while reading and saving, and huge exponents.
- Other ways to write the options, about 40 odd paths, and README.md's commands with a release build.
- 360,000 gores, a million points on one gore, and 250,000 islands that touch the new pole. The slowest
  took 95 seconds, and wrote 4 GB.
- In Chromium, measuring long captions and footers for overlaps, and printing dots, 70,000 shaded
  islands and a shaded million points to PDF.

### Bug: a wrong line number in a file with CR endings
It was seen only where the file has just one line that isn't blank, so it hardly matters. It's worth
trying along with the bug above, though this one needs no mixed endings.

    printf '\r\rbad\r' | tmp/main -d 100

- **Right answer:** the mistake is on line 3, since NOTES.md says that a line may end in CR. The program
  says so for `\n\nbad\n`.
- **What it did:** it exited with 1, as it should, but said `line 1`.

### For the owner to decide
README.md allows both of these, but they could hurt a user.

5. **Two maps that are put together with `cat` get a false coast between them.** Only a blank line ends
   a coastline, and samples/earth.txt has none at its end.

       printf '# My island\n-30 -120\n-30 -110\n-40 -115\n-30 -120\n' | cat samples/earth.txt - | tmp/main -d 100

   This draws a line from Antarctica to the island, across gores 9 to 12, and exits with 0 and no
   message. With `--shade`, Antarctica turns to sea, and the message about open coastlines points at
   it. Should a coastline that closes, and then goes on after a comment line, get a message?
6. **An ordinary globe can have labels of about 1 mm.** `samples/earth.txt -d 100 -n 72` has some of
   1.1 mm, and exits with 0 and no message. More gores lie flatter, but once they're cut out,
   only the labels give their order. Should the program say when a label is under 2 mm?
