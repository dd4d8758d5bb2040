# Reviews

## 2027-01-07, at 2dfbec6 (after the kerf)

One bug, which refuses a good part. I found no wrong cutting file, wrong bending sheet or panic.
The cases below use this table, with any column that they name added:

    material,thickness,radius,correction
    steel,1,1,1.8

### Bug: a tab that passes through an opening is refused as an overlap

    part p material=steel thickness=1
    base width=100 depth=60
    flap wall on=base edge=back height=30
    flap top on=wall edge=tip height=30
    flap tab on=top edge=tip height=35 from=40 to=60
    cutout on=base x=50 y=30.5 width=30 height=10
    size a

- **Right answer:** accepted, with a blank of 100.00 x 149.60. Once folded, the tab passes through the
  base at x 40 to 60 and y 30 to 31. The cutout is x 35 to 65 and y 25.5 to 35.5, so there's at least 4.5
  of air all round. README.md says that faces which are found to clash do meet, and that any other part
  which keeps the rules is accepted. Its one exception, like NOTES.md's, is the square around a bend.
- **It did:** exit 1, with `p.part:5: size a: flap tab overlaps base once the part is folded`. It accepts
  a tab of 29, which stops level with the base, and refuses 29.01. A tab through a window in the next
  wall is refused in the same way.

### For the owner to decide

These gaps are known, and I tried each. The flaps are on the back of a 100 by 60 base.
- **A kerf of a thickness or more refuses any part with a plain relief** (the open question in NOTES.md).
  In 0.2 sheet with a kerf of 0.2, a flap `from=10 to=90` is refused, and an order can't ask for a wider relief.
- **The program's own relief can break the least width.** With a `least_width` of 2, a flap `from=2` is
  refused for the tooth of 1.00 that its relief leaves, while `from=1.99` is accepted.
- **A blank kerf lets any gap through.** Flaps `to=50` and `from=50.01` are accepted, with a relief of 0.01.
- **A kerf of 0.125 refuses the whole table,** since it has three decimals. A shop has to round it.
- **Nothing checks that a part can be bent.** A channel 4.01 across with walls of 100 is accepted. And if
  a wall has both a lip and a tab, it can still be listed before a neighbor whose tab has to swing under
  that lip, though the other sequence would work. The sheet does say that its sequence is only a guide.

### What else I tried

- About 280,000 random orders, with sheets of 0.01 to 2, corrections and limits at their edges, and kerfs
  from 0 to 1000 thicknesses. A separate script read back the 52,000 that were accepted, and checked the
  path's distance from the metal, the page, the bend lines, the reliefs and the holes.
- The ticket's example, openings 0.01 over the kerf, and corner radii near half of it. A relief with a
  kerf of 0.99 is rounded at the bottom, but not as far up as the bend.
- Tables with repeated columns, short and long rows, odd numbers, a byte order mark and markup in a name.
  Odd formulas, and files that were empty, cut short or not UTF-8.
- Inputs from pipes, the output as an input, linked folders and files, and 40 pairs of runs into one folder.
  No file was lost or mixed up. If standard output is full, the exit code is 101, which README.md doesn't list.
- 100000 openings took 0.5 s as a grid, and 9 s as shuffled lines. Twenty sizes of that grid took 9 s and 1.1 GB.
