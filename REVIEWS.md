# Reviews

## 2027-01-07, at 2dfbec6 (after the kerf)

One bug, which refuses a good part. I found no wrong cutting file, wrong bending sheet or panic.
The cases below use this table, with any column that they name added:

    material,thickness,radius,correction
    steel,1,1,1.8

### Bug: a tab that passes through an opening is refused as an overlap

    part p material=steel thickness=1
    base width=100 depth=60
    flap wall on=base edge=back height=30
    flap top on=wall edge=tip height=30
    flap tab on=top edge=tip height=35 from=40 to=60
    cutout on=base x=50 y=30.5 width=30 height=10
    size a

- **Right answer:** accepted, with a blank of 100.00 x 149.60. Once folded, the tab passes through the
  base at x 40 to 60 and y 30 to 31. The cutout is x 35 to 65 and y 25.5 to 35.5, so there's at least 4.5
  of air all round. README.md says that faces which are found to clash do meet, and that any other part
  which keeps the rules is accepted. Its one exception, like NOTES.md's, is the square around a bend.
- **It did:** exit 1, with `p.part:5: size a: flap tab overlaps base once the part is folded`. It accepts
  a tab of 29, which stops level with the base, and refuses 29.01. A tab through a window in the next
  wall is refused in the same way.

### For the owner to decide

These gaps are known, and I tried each. The flaps are on the back of a 100 by 60 base.
- **A kerf of a thickness or more refuses any part with a plain relief** (the open question in NOTES.md).
  In 0.2 sheet with a kerf of 0.2, a flap `from=10 to=90` is refused, and an order can't ask for a wider relief.
- **The program's own relief can break the least width.** With a `least_width` of 2, a flap `from=2` is
  refused for the tooth of 1.00 that its relief leaves, while `from=1.99` is accepted.
- **A blank kerf lets any gap through.** Flaps `to=50` and `from=50.01` are accepted, with a relief of 0.01.
- **A kerf of 0.125 refuses the whole table,** since it has three decimals. A shop has to round it.
- **Nothing checks that a part can be bent.** A channel 4.01 across with walls of 100 is accepted. And if
  a wall has both a lip and a tab, it can still be listed before a neighbor whose tab has to swing under
  that lip, though the other sequence would work. The sheet does say that its sequence is only a guide.

### What else I tried

- About 280,000 random orders, with sheets of 0.01 to 2, corrections and limits at their edges, and kerfs
  from 0 to 1000 thicknesses. A separate script read back the 52,000 that were accepted, and checked the
  path's distance from the metal, the page, the bend lines, the reliefs and the holes.
- The ticket's example, openings 0.01 over the kerf, and corner radii near half of it. A relief with a
  kerf of 0.99 is rounded at the bottom, but not as far up as the bend.
- Tables with repeated columns, short and long rows, odd numbers, a byte order mark and markup in a name.
  Odd formulas, and files that were empty, cut short or not UTF-8.
- Inputs from pipes, the output as an input, linked folders and files, and 40 pairs of runs into one folder.
  No file was lost or mixed up. If standard output is full, the exit code is 101, which README.md doesn't list.
- 100000 openings took 0.5 s as a grid, and 9 s as shuffled lines. Twenty sizes of that grid took 9 s and 1.1 GB.

## 2027-01-07, at 7513ae5 (a second look at the same code)

Two small bugs. Neither gives a wrong cutting file or a wrong figure, and the bug above is still open.
The cases use the table above, unless they give other figures.

### Bug: on the bending sheet's sketch, one bend's number hides another's

    part p material=steel thickness=1
    base width=2400 depth=300
    flap left on=base edge=left height=15
    flap right on=base edge=right height=15
    flap front on=base edge=front height=15
    flap lip on=front edge=tip height=10 bend=down
    size a

- **Right answer:** the sketch of this shelf shows 1 to 4, since the numbers tie its lines to the rows
  of the table of bends.
- **It did:** exit 0, and only 2, 3 and 4 can be seen. Label 1 is at (913.45, 312.30). Label 4 is drawn
  over it, as a solid disc of radius 38.88 at (913.82, 299.10), which covers the whole digit. So the
  lip's line, which is to be bent first and down, runs into a blue 4, which means last and up.
- The labels still overlap at a width of 1200. So do 5 and 9 of examples/tray.part, with its own table,
  at `W=2000 D=100 H=30`. I read all this from the sheet's coordinates, as I had no browser.

### Bug: an output folder that ends in `/.` can't be written

    mkdir cut
    tmp/main examples/bracket.part --table examples/bends.csv --out cut/.

- **Right answer:** exit 0, with the files in cut, as for `--out cut/./`. The folder can be written, and
  `--out .` works too. A script gets such a path from `"$PWD/$(dirname p.part)"`.
- **It did:** exit 3 with no files, and a message that names no path: `not all the files were written:
  "(an invalid path, such as one with a name that's empty, . or .., or contains a slash)": the path or
  the operation is invalid`. So did `./.`, and a whole path that ends in `/.`.

### For the owner to decide

Each of these follows README.md or NOTES.md, and I tried each. The base is 100 by 60.
- **The sheet doesn't say that "Tip to line" is measured after the lip is bent.** For a wall of 30 with a
  lip of 10, it gives 29.10, while the line is 37.30 from the edge of the flat blank. An operator who
  bends the wall first, since the sequence is only a guide, would be 8.20 out. Only NOTES.md explains it.
- **A tab's default start can be refused in a sheet with a tight radius.** Take a wall `from=30 to=70`
  with a tab on its `start`. With radius 0.5, correction 1.7 and kerf 0.3, the tab is refused for a gap
  of 0.30 to the base. `from=2.5` on the tab is accepted, but the refusal doesn't suggest it.
- **A flap in the hollow of a bend is refused, though it's well clear.** With radius 5 and correction 3.4,
  take a left wall of 30 with a lip `from=12`, and a front wall of 30 `from=5`. A tab of 20 on that wall's
  `start`, with `to=25`, "overlaps lip once the part is folded". It has 3.5 of air.
- **A mistyped correction is taken as it is.** 0.18 for 1.8 is accepted, and cuts the blank 1.62 too long
  for each bend. It would need 3.82 of metal in a curve whose outside is only 3.14 long.
- **Parts with different names can replace each other's files.** Part `tray` in size `lid-a`, and part
  `tray-lid` in size `a`, both write tray-lid-a.svg with no warning.
- **A spreadsheet's empty row, `,,,`, refuses the whole table** with "the material is missing".

### What else I tried

- 72,000 random parts of up to nine flaps, of which 33,000 were accepted. Each was also mirrored, had x
  and y swapped, had every bend reversed, and had its lines shuffled. None changed between accepted and
  refused, and the cutting file's points moved just as they should.
- A separate script folded 22,000 of those from the sheet's sketch. No flat metal collided, and every
  bend was joined along its length, with no flat metal against its ends.
- Rules 14 and 12 of NOTES.md, against builds of ed39b63 (36,000 orders) and ebd6aad (25,000). Nothing differed.
- 300 runs stopped by signals at random moments, and writes cut short by a limit on file size. No sheet
  was left beside the wrong outline, and no stray file was left after the next run.
- Other forms and sequences of the options, and paths with odd characters or bytes that aren't UTF-8.
- 3000 flaps with 100000 holes took 6 s, 2000 sizes 1.5 s, and a chain of 2000 flaps of 1,000,000 mm 0.1 s.
- A slot of 6 by 6 is drawn as a circle, where NOTES.md says that a slot is a path. It cuts the same.
