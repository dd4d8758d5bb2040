# Notes

## Open questions
None.

## What must always hold
1. The outer outline is one closed path that never crosses or touches itself, both on the blank and
   in the cutting file.
2. Flat lengths plus bend corrections equal the ordered dimensions, to the hundredth of a millimeter.
3. A part whose flaps overlap, flat or folded, is refused, and the flaps are named. So no accepted part
   has metal in the same space twice. A flap that fits inside an opening isn't refused for overlapping
   that opening's face.
4. No accepted opening, of any shape, is too near a bend or touches anything. One that's too near a
   bend is refused, and the opening and the bend are named.
5. No bend ends against flat metal, where it would tear: there's a relief or an open edge.
6. The drawing is never a mirror image of the part.
7. If any size of an order is refused, nothing is written.
8. A run that fails or is killed never leaves a bending sheet beside an outline that it isn't for.
9. No accepted part has metal narrower than the least width, or a leg shorter than the least leg. These
   limits only refuse: a part that keeps both gets the cutting file that it would get without them.
10. A row has just the openings ordered. A spread row's ends are exact, and its other centers are
    within half a hundredth of even spacing.
11. A beam as wide as the kerf, following the cutting file, leaves the blank and its openings at their
    ordered sizes, apart from its rounding of inside corners.
12. No number on a sketch covers any part of another. Each is wholly in the picture, and is centered
    on its own bend line or joined to it by a leader.

## Other rules
These are the ones that neither SPEC.md nor README.md gives.

### The order and the bend table
- Lines end with LF or CR LF. Any other line break inside a line of an order refuses the order. So does
  a backslash at the end of a line, unless it's escaped or in a comment.
- Names of parts, flaps and sizes have only A to Z, digits and `_ - .`. Sizes can't differ only in case.
- A size that gives a dimension which the part doesn't use is refused, as is any unknown setting.
- A length in either file, even the kerf, has at most two decimals. No length, and no formula's value,
  may be over 1,000,000 mm or under -1,000,000.
- A formula that can't be worked out for a size is quoted with its setting, as in `width=W/3`, if it's a
  dimension of a slot or a cutout, or a setting of a row. No other formula's setting is named.
- An order needs an exact row of the bend table. Materials match in either case of A to Z, and
  nothing is interpolated. A bad row, a repeated row or an unknown column refuses the whole table.
- A correction can't be negative. It's shared equally by the two faces at its bend, and the flap takes
  an odd hundredth.

### Flaps and reliefs
- A relief is a square-ended slot in the parent, one thickness wide, that goes half a thickness past
  the curve. It's widened to the next flap or the corner if it would leave a tooth narrower than a
  thickness, but never for the kerf. Between flaps that are less than a thickness apart, it's only as
  wide as their gap. A bend that runs to the end of its edge needs none there.
- Where two bends would meet at a corner, both stop at a square notch of that same depth. They count
  as meeting if each flap ends less than that depth and two thicknesses from the corner.
- A flap with no `from` or `to` leaves room at a corner only for a neighbor that has none there either,
  or that ends less than a thickness from it.
- The part of an edge that has no flap keeps its full dimension, level with the outside of the flap.
- A face has to be longer than the bends and reliefs at its opposite edges put together.
- On the sheet, flaps may not even touch, but any gap that's wider than the kerf is enough. The beam's
  path has square corners, so a diagonal gap counts as the larger of its x and y.
- Once folded, flaps may rest against each other. One that only reaches into the hollow of a bend is
  still refused.

### Openings and thin metal
- An opening that touches an edge, a relief or another opening is refused, even if the least width is
  0. Two also touch if one is inside the other, or if a `count_x` whose `to_x` equals `x` puts them in
  one place. The later of the two is blamed.
- Only the bends of an opening's own face count as near it. If the hole clearance is 0, an opening may
  reach the curve of a bend, but not cut into it.
- Two inside corners that are exactly level, with their notches on opposite sides, count as facing each
  other. So do the two sides of a tooth, however short it is.

### Which fault is reported
- Only the first fault of each size is reported. Its formulas, its rows and the limit on them are checked
  line by line. Then come its faces, overlaps, its openings, a short leg, thin metal, and last a gap
  that's no wider than the kerf. An opening's width and height are checked before its radius.
- Every line with a `to_x` or a `to_y` is a row, even if it makes just one opening. Only those lines
  count toward the limit of 100000.
- An opening that breaks a rule still lets a flap through, and is then refused itself, unless its
  dimensions make no shape at all.
- A short leg is blamed on the line of the first flap that has one. The flap's own height is looked at
  before the face that it's on.
- Of all the thin metal in a part, the thinnest is reported, rounded down to a hundredth. Between two
  openings, it's blamed on the later one. Between two stretches of the outline, it's blamed on the
  face that has the middle of it, and a bend belongs to its flap.
- Of places that are equally thin, the first along the blank's longer side is reported. But if the order
  has a slot, a cutout or a row, the outline's own come first, and then the first opening to be checked.
- Of the gaps that are no wider than the kerf, the narrowest is reported, on the line of the later of its
  two faces.

### The files
- The cutting file has only what's to be cut, and so no bend lines. The openings come first, in the
  order that they're checked. One that's wholly round is a circle, even if it was ordered as a slot or a
  cutout, and any other is a path.
- The bending sheet explains "Tip to line" if any flap has a flap on its tip.
- A bend's number moves along its line if it's in another's way, and failing that goes at the end of a
  short, slanting leader. Leaders may cross, but never go under another number. If one number still has
  no room, all of that sketch's numbers shrink, as far as it takes. From 100 bends on, the digits are smaller.
- A refused order leaves an earlier run's files as they were. If the order or the table itself would be
  replaced, nothing is written, and it counts as a wrong option.
- A run that stops partway may leave some sizes as they were, and in place of one bending sheet, a
  page that says to run the order again.
- Runs into one folder take turns, if its disk has locks. Runs on different machines may not.
