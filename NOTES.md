# Notes

## Open questions
None.

## What must always hold
1. The outer outline is one closed path that never crosses or touches itself, both on the blank and
   in the cutting file.
2. Flat lengths plus bend corrections equal the ordered dimensions, to the hundredth of a millimeter.
3. A part whose flaps overlap, flat or folded, is refused, and the flaps are named. So no accepted part
   has metal in the same space twice. A flap that fits inside an opening isn't refused for overlapping
   that opening's face.
4. No accepted opening, of any shape, is too near a bend or touches anything. One that's too near a
   bend is refused, and the opening and the bend are named.
5. No bend ends against flat metal, where it would tear: there's a relief or an open edge.
6. The drawing is never a mirror image of the part.
7. If any size of an order is refused, nothing is written.
8. A run that fails or is killed never leaves a bending sheet beside an outline that it isn't for.
9. No accepted part has metal narrower than the least width, or a leg shorter than the least leg.
10. Those two limits only refuse. A part that keeps both gets the cutting file that it would get
    without them, and no outline is altered to pass.
11. A row has just the openings ordered. A spread row's ends are exact, and its other centers are
    within half a hundredth of even spacing.
12. With no kerf, an order with no slot, cutout or row gets the verdict and cutting files that it got
    before there were any, unless a flap passes through one of its holes.
13. A beam as wide as the kerf, following the cutting file, leaves the blank and its openings at their
    ordered sizes, apart from its rounding of inside corners.
14. With no kerf, or 0, no verdict or file makes any allowance for one.
15. No number on a sketch covers any part of another. Each is wholly in the picture, and is centered
    on its own bend line or joined to it by a leader.

## Other rules
- A correction is the bend deduction, on outside dimensions. A table of bend allowances, or of inside
  dimensions, has to be converted first. A negative correction is refused.
- A correction is shared equally by the two faces at its bend, and the flap takes an odd hundredth.
- An order needs an exact row of the bend table. Materials match in either case of A to Z, and
  nothing is interpolated. A bad row, a repeated row or an unknown column refuses the whole table.
- A relief is a square-ended slot in the parent, one thickness wide, that goes half a thickness past
  the curve. It's widened to the next flap or the corner if it would leave a tooth narrower than a
  thickness. Between flaps that are less than a thickness apart, it's only as wide as their gap. A
  bend that runs to the end of its edge needs none there.
- Where two bends would meet at a corner, both stop at a square notch of that same depth. They count
  as meeting if each flap ends less than that depth and two thicknesses from the corner.
- A flap with no `from` or `to` leaves room at a corner only for a neighbor that has none there either,
  or that ends less than a thickness from it.
- The part of an edge that has no flap keeps its full dimension, level with the outside of the flap.
- A face has to be longer than the bends and reliefs at its opposite edges put together.
- On the sheet, flaps may not even touch, but any gap that's wider than the kerf is enough. Once folded,
  they may rest against each other. A bend fills the whole square around its curve, so a flap that only
  reaches into its hollow is refused.
- Overlaps are looked for before the faults of openings. An opening that breaks a rule still lets a flap
  through, and is then refused itself, unless its dimensions make no shape at all.
- A relief or a gap that's no wider than the kerf is refused, and no relief is widened for it.
- Of the gaps that are no wider than the kerf, the narrowest is reported, on the line of the later of its
  two faces. The path's corners are square, so a diagonal gap counts as the larger of its x and y.
- Only the cutting file allows for the kerf. Every other figure, and every limit, is of the metal as it
  was ordered, without the beam's rounding of inside corners.
- An opening's width and height have to be more than the kerf, and are checked before its radius.
- A kerf has at most two decimals, like any other length.
- An opening that touches an edge, a relief or another opening is refused, even if the least width is
  0. So is one that's inside another or around it, and the later of the two is blamed.
- The hole clearance is two thicknesses unless the table says, and only the bends of an opening's own
  face count as near it. If it's 0, an opening may reach the curve of a bend, but not cut into it.
- A `count_x` whose `to_x` equals `x` puts its openings in one place, so they're refused for touching.
- Every line with a `to_x` or a `to_y` counts toward the limit of 100000 openings, even if it makes just
  one, and no other line does. A size's formulas, rows and that limit are checked line by line, before
  its faces or any opening.
- Only the first fault of each size is reported. The last kinds to be looked for are a short leg, then
  thin metal, and then a gap that's no wider than the kerf.
- A short leg is blamed on the line of the first flap that has one. The flap's own height is looked at
  before the face that it's on.
- Of all the thin metal in a part, the thinnest is reported, rounded down to a hundredth. Between two
  openings, it's blamed on the later one. Between two stretches of the outline, it's blamed on the
  face that has the middle of it, and a bend belongs to its flap.
- Of places that are equally thin, the outline's own comes first, and then the first opening to be
  checked. But in an order with no slot, cutout or row, it's the first along the blank's longer side.
- Two inside corners that are exactly level, with their notches on opposite sides, count as facing each
  other. So do the two sides of a tooth, however short it is.
- A size that gives a dimension which the part doesn't use is refused, as is any unknown setting.
- Lines end with LF or CR LF. Any other line break inside a line of an order refuses the order.
- A line can't be continued with a backslash. One that ends in a backslash is refused, unless that's
  escaped or in a comment.
- Names of parts, flaps and sizes have only A to Z, digits and `_ - .`. Sizes can't differ only in case.
- No length in an input, and no formula's value, may be over 1,000,000 mm or under -1,000,000.
- The cutting file has only what's to be cut, with the openings first, in the order that they're
  checked. A hole is a circle, and a slot or a cutout is a path. The bend lines are on the bending
  sheet, whose "Tip to line" is measured once any lip on that flap has been bent, from the outside of
  the lip. The sheet says so if any flap has a flap on its tip.
- A bend's number moves along its line if it's in another's way, and failing that goes at the end of a
  short, slanting leader. Leaders may cross, but never go under another number. If one number still has
  no room, all of that sketch's numbers shrink, as far as it takes. From 100 bends on, the digits are smaller.
- Files of the same name in the output folder are replaced with no warning, even another order's, and
  the rest are left alone. A refused order leaves an earlier run's files as they were. If the order or
  the table itself would be replaced, nothing is written, and it counts as a wrong option.
- A run that stops partway may leave some sizes as they were, and in place of one bending sheet, a
  page that says to run the order again.
- Runs into one folder take turns, if its disk has locks. Runs on different machines may not.
