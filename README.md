# flatpattern

flatpattern is a command for the estimator at a laser cutting shop. Trays and brackets are ordered by
their finished dimensions, but have to be cut flat. It unfolds such a part, allows for the metal in
the bends, and adds reliefs, which are small notches that keep a bend from tearing.

## Running it

The command reads an order, which describes one part and the sizes wanted, and the shop's table of bend
corrections. To build it and unfold the sample bracket, run these from the top of the project:

    $ stet build
    $ tmp/main examples/bracket.part --table examples/bends.csv --out tmp/cut
    bracket-short: cut 10, blank 60.00 x 82.80 mm
    bracket-tall: cut 4, blank 60.00 x 130.30 mm

For each size, it writes a cutting outline for the laser, such as `tmp/cut/bracket-short.svg`, and a
bending sheet to print for the press brake, such as `tmp/cut/bracket-short.html`.

Use a folder for each order. It's made if it's missing. A run replaces files of the same name with no
warning and leaves the rest, including those of a size that's no longer ordered.

If any size can't be made, the command names the place and writes nothing:

    $ sed 's/H=35/H=20/' examples/bracket.part > tmp/low.part
    $ tmp/main tmp/low.part --table examples/bends.csv --out tmp/cut
    flatpattern: tmp/low.part:6: size short: the hole at x=30.00 y=10.00 on wall is 2.75 from the bend of flap wall, and has to stay 4.00 clear
    flatpattern: the order is refused, and nothing was written

| Exit code | Meaning |
|-|-|
| 0 | Every size's files were written. |
| 1 | The order or the bend table was refused, and nothing was written. |
| 2 | An option was wrong or a file couldn't be read, and nothing was written. |
| 3 | Not all the files could be written. |
| 101 | Standard output was full, so the files were written but their summary was lost. A panic, which would be a bug, has this code too. |
| 141 | Standard output was a pipe that had been closed. The files were written. |

## An order

This is examples/bracket.part. examples/tray.part has a tray with tabs and flanges, and
examples/vented.part has slots, cutouts and rows.

    part bracket material=steel thickness=2 radius=2
    base width=W depth=40
    flap wall on=base edge=back height=H
    flap lip  on=wall edge=tip  height=15 from=10 to=W-10
    hole on=base x=W/2 y=15  diameter=8
    hole on=wall x=W/2 y=H/2 diameter=6.5
    size short W=60 H=35   quantity=10
    size tall  W=60 H=82.5 quantity=4

Lengths are millimeters with up to two decimals, and are measured to the **outside** of each bend.
`#` starts a comment, at the start of a line or after a space. A material with a space in it goes in
quotes.

| Line | Settings |
|-|-|
| `part NAME`, first | `material` and `thickness`, and `radius` if the bend table has several for them |
| `base`, second | `width` (x, left to right) and `depth` (y, front to back) |
| `flap NAME` | `on` the base or an earlier flap, `edge` and `height`. Optionally `bend`, and `from` and `to` along the edge |
| `hole` | `on`, the `x` and `y` of its center, and `diameter` |
| `slot` | `on`, the `x` and `y` of its center, `width` along the face's x and `height` along its y. Its ends are half circles, as wide as its smaller dimension |
| `cutout` | The same, for a rectangle. Optionally a corner `radius`, from 0 to half its smaller dimension |
| `size NAME` | A value for each name that the part uses, and optionally `quantity` |

- The base's edges are `front`, `back`, `left` and `right`. A flap's are `tip`, and its sides `start`
  (low x) and `end` (high x).
- A flap's x carries on the coordinate that runs along its parent's edge. So on a front wall it's the
  base's x, and on a left wall it's the base's y. A flap's y is its height, from the outside
  of its bend. For a tray's outward flange, that's the surface of the wall that faces into the tray.
- `bend` is `up` (the default) or `down`, as you look at the flat blank in the drawing. So on a wall
  that goes up, `up` makes an inward lip and `down` an outward flange.
- Without `from` and `to`, a flap runs the length of its edge. It stops one thickness short of a
  corner that it shares with another flap, and on the side of a flap it starts above the bend.
- Holes, slots and cutouts are all *openings*, and keep the same rules. Distances are from the true
  edge, rounded corners included.
- The numbers of a base, flap or opening can be formulas, with no spaces or parentheses, such as
  `3*W/4-10` or `H-thickness`. One whose total would need rounding is refused.

## Rows and grids

    slot on=base x=20 y=20 width=6.5 height=24 to_x=W-20 max_pitch_x=25
    hole on=base x=10 y=70 diameter=4          to_x=W-10 count_x=N

Any opening's line may repeat it along x, by a `to_x` that's no less than `x`, and one of these:

| Setting | Makes |
|-|-|
| `count_x` | That many, a whole number from 2 up, spread evenly from `x` to `to_x` |
| `max_pitch_x` | The fewest, spread the same way, that leave no two neighboring centers farther apart than this |
| `pitch_x` | Centers exactly this far apart, from `x`, as many as don't pass `to_x` |

- The same settings ending in `_y` repeat along y, and both together make a grid.
- A pitch is more than 0. If `to_x` equals `x`, either kind of pitch gives one opening.
- A spread center is rounded to the nearest hundredth. A tie goes toward the nearer end of the row, or
  down in the very middle.
- The rows and grids of one size may make 100000 openings in all.
- Openings are checked in the order of their lines, and within a line by y and then x. A refusal gives
  the center of the one at fault.
- The bending sheet has a row for each line of openings, with how many it makes and their first and
  last centers, as ordered on their face.

## Tabs in slots

    flap tab on=top edge=tip height=35 from=40 to=60
    slot on=base x=50 y=30.5 width=20.2 height=2.6

Once folded, two faces don't overlap if all the space that they'd share lies inside a single opening
of either one. That's any hole, slot or cutout, on any face, including one from a row or a grid.
- The opening counts as ordered, whatever the kerf, to its true edge, and a flap may rest against that.
  So a tab of 20 by 1 just fits the slot above, and is refused if that's 20.19 wide.
- A bend belongs to its flap, and fills the whole square around its curve.
- Whether the tab can swing into place isn't checked.

## The bend table

A CSV file like examples/bends.csv, whose figures are only samples. A row whose cells are all empty or
only spaces is skipped, even above the header.

| Column | Meaning |
|-|-|
| `material`, `thickness`, `radius` | Which sheet the row is for. The radius is on the inside of the bend |
| `correction` | The deduction for one 90° bend: legs of 40 and 30 with a correction of 1.80 are cut 68.20 long. A table of bend allowances, or of inside dimensions, has to be converted first |
| `hole_clearance` | Optional. The least distance from an opening's rim to the curve of a bend. If it's blank, twice the thickness |
| `least_leg` | Optional. The least that either face at a bend may measure. If it's blank, the radius plus three thicknesses |
| `least_width` | Optional. The narrowest that the metal may be. If it's blank, one thickness |
| `kerf` | Optional. The width of the laser's cut. If it's blank, 0 |

A leg is measured square to its bend, as ordered: the flap's height, and the whole dimension of the
face that it's on. Width is measured on the flat blank, bends included, by the shortest straight line
through the metal:
- between two openings, or an opening and the outline
- between two sides of the outline that face each other
- between two inside corners that face each other diagonally

A corner or a small step isn't thin metal, and nor is a narrow gap. Exactly the least is enough, and
a limit of 0 refuses nothing.

## The kerf

The cutting file gives the path of the beam's center, so it shouldn't be offset again.
- Each side of the outline moves half the kerf away from the metal, and corners stay square.
- An opening keeps its center, and its diameter, or its width and height, shrink by the whole kerf. A
  corner's radius shrinks by half the kerf, but not below 0.
- Nothing is rounded, and the page has a margin of 1 mm around the path.

With a kerf of 0.15, a 100 by 60 plate is drawn 100.15 by 60.15, and a hole of 6 has a radius of 2.925.
The terminal's lines, the bending sheet and its sketch still describe the metal, and clearances and the
least width are measured on it. The sheet gives the kerf, unless it's 0.

An opening whose smaller dimension is no more than the kerf is refused. So is a relief or a gap between
flaps that's no wider than the kerf, since the path would cross or touch itself there.

## The sequence of bends

The bending sheet lists the outermost flaps first. Among flaps equally far out, those that have a flap
on their `start` or `end` come first, and otherwise they keep the order's sequence. That won't always
work: the sequence is a guide, and isn't checked for collisions. "Tip to line" is measured once any lip
on that flap is bent, from the outside of the lip.

On the sketch, each bend's number is centered on its line, or joined to it by a solid leader. On a
crowded sketch the numbers shrink, so one with hundreds of bends has to be enlarged to be read.

## What's proved

`stet prove --thorough` proves these rules for every input. They cover the geometry, from a part's
dimensions to the pieces of its blank, its bend lines and the beam's path. They rely on the jobs before
and after that, which are listed under [What's only tested](#whats-only-tested).

Every accepted part keeps these rules:
- **Faces.** Each has the dimensions that the order gives, and lies on the sheet where its parent's
  edge and the correction put it. Its flat metal is the ordered rectangle, cut back only at edges that
  have a bend, and by no more than a relief's depth.
- **Lengths.** Across every bend, the flat length plus the correction is exactly the two ordered
  dimensions added together. Each flat length on the bending sheet runs between bend lines, or to an
  edge that has none, and its row adds up to the ordered dimension.
- **Bends.** Each flap has a strip of the right width to bend, with its bend line down the middle. Each
  is listed once, the outermost first, and so before the face that it's on.
- **Reliefs.** The face that a flap is on has no flat metal in the bend. Nor has it any against the
  bend's ends for half a thickness past the curve, leaving aside an end where the next flap starts.
- **Overlaps.** No two pieces of the blank use the same metal. Given where the pieces and the openings
  lie once it's folded, no two have metal in the same space, and two faces run into each other only
  inside a single opening of either one.
- **Openings.** Each is in its own face, with the ordered center, width, height and corners. It's at
  least the clearance from every bend of that face, and doesn't touch the outline. No two touch, and
  none is inside another.
- **Rows.** A spread row's ends are exact, and its other centers are within half a hundredth of even
  spacing, with ties as above. A `max_pitch` is kept even after rounding, by the fewest openings that
  could keep it. A `pitch` is exact, and stops only where the next center would pass the end. A grid has
  each of its centers, in order, and no others.
- **Legs.** Both faces at each bend measure at least the least leg.
- **Width.** Each opening's true edge is at least the least width from the outline and from every other
  opening. Any two sides or inside corners that face each other across metal are at least that far apart.
- **Kerf.** Each side of the beam's path is half the kerf outside its side of the outline, and the path
  never crosses or touches itself. Each opening is wider than the kerf, and the beam cuts it to its
  ordered center and size, and burns nothing outside it. Its corners are as ordered, unless they're
  sharper than the beam.
- **Bend numbers.** The disc that's found for each is wholly in the picture, touches no other, and is
  tied to a point of its own bend line.

Refusals keep these rules:
- Nothing is written, not even the folder, until every size has been accepted. Each size's files are
  then drawn from that size's own pattern.
- An opening that's on its face, has a possible size and radius, is wider than the kerf and keeps the
  rules under Openings can be refused only for the least width. A bend that's found to be too near is
  too near.
- Two faces that are found to clash on the flat blank do meet there. Two that are found to overlap once
  it's folded do share space, and no one opening of either has all of it. Their metal may still not meet,
  since a bend counts as the whole square around its curve, and two openings don't count as one.
- The checks for a short leg and thin metal refuse a part only if it's under the limit that they're
  given. The check for a narrow gap refuses only if the beam's path wouldn't be one clean loop, and never
  with a kerf of 0.

One more rule is checked on every run: the outline is one closed path that never crosses or touches
itself. The check is proved to let no other path through, and the program would stop before writing one.

## What's only tested

`stet test --thorough --scripts` tries these on many cases, but none of them is proved.

Every proved rule relies on these four jobs:
- The order and the bend table are read correctly, including formulas and the defaults for blank cells.
- The outline is traced around the blank's pieces, with the metal on the side that the checks expect,
  and it always passes its own check.
- The blank's overall size is measured correctly, and so is each bend line's distance from its left or
  bottom.
- The two files show what was worked out, and are saved under the right names. The cutting file is drawn
  with the table's kerf, and is never a mirror image.

The proofs also leave these out:
- **Faces.** A flap with no `from` or `to` ends where this page says.
- **Bends.** Each has the right length, and is joined to metal all along it. Flaps that are equally far
  out are listed in the right sequence.
- **Reliefs.** Each has the right width, and a bend that ends just where the next flap starts has one.
- **Overlaps.** The pieces and the openings are put in the right places once the part is folded.
- **Openings and rows.** A line's settings make the right row, its centers become openings, and the limit
  of 100000 is kept. The bending sheet's table of openings is right.
- **Kerf.** The beam burns no other part of the blank on its way round the outline.
- **Bend numbers.** Room is always found, and the sketch draws the discs and leaders there. The digits
  fit their discs, and no leader goes under another disc.
- **Refusals.** The checks are given the table's own figures, and any part that keeps the rules is
  accepted. Each refusal has the right line, words and figures, and names the thinnest metal or the
  narrowest gap.
- **Files.** A run never replaces its own inputs. A kill, a disk fault or a second run can't leave a
  bending sheet beside the wrong outline.

Fixed orders go through the command in src/main.tests, src/part_rules.tests and src/file_safety.tests,
and the largest in test/run.sh. Other tests make small random parts, some with openings, limits or a kerf:
- src/workshop.tests bends each blank, and compares it and its openings with what was ordered.
- src/verdicts.tests compares each verdict, word for word, with the faults that a plain model finds. That
  includes tabs that only just fit an opening, or only just don't.
- src/limits.tests tries every short cut across a blank, which has to be refused just when one would take
  a piece off. It also checks that the two limits don't change a cutting file.
- src/read_back.tests reads both files back, and compares their figures with the model's.
- src/sketch.tests stretches the parts until their bends are crowded, and reads each number.
- src/random_orders.tests runs the command on whole orders of them, in three sizes.

## What isn't checked

The model follows this page and NOTES.md, so it can't show that their rules suit a shop.

No rule counts the metal that a round beam leaves in an inside corner. Nor does the program check that
the press brake's tools can reach each bend, or that flaps clear each other while they're being bent.
