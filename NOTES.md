# Notes

## Open questions
- **What does the shop's correction mean?** It's read as the bend deduction: two legs, each measured
  to the outside of the other, are that much longer than their blank. A table of bend allowances, or
  of inside dimensions, has to be converted first. Negative corrections are refused, not guessed at.
- **How near is too near for a hole?** The spec doesn't say. It's twice the thickness, from the
  hole's rim to where the curve begins, unless the shop's table gives its own figure.
- **Do flaps overlap on the sheet, or in the finished part?** Either one is refused. So is a flap
  that only reaches into the hollow of another's bend, though it would fit if the radius is large.
- **How thin may metal or a slot be?** Anything over 0 is accepted, so a part can fall apart on the
  laser. In 1 mm steel, a wall 4.6 high with a short lip has ends that hang on by 0.10, and a wall 5.1
  wide with two tabs has a bend 0.10 long. A hole may be 0.01 from an edge or another hole, two flaps
  may be 0.01 apart, and a flap may go just 0.01 past its curve. The shop could give a least width and
  a least flap height, and parts under them would be refused.
- **Must the bends work in the order that they're listed?** Only the finished part is checked. Walls
  are listed as the order has them, so one with a lip can come before one whose tab then can't swing
  in under that lip. The sheet could be sorted to avoid that, or say that its order is only a guide.
- **May a run replace another order's files?** It does, with no warning, if they have the same name,
  as part `a-b` in size `c` and part `a` in size `b-c` do. It also leaves the files of a size that's no
  longer ordered, or is now refused. The alternative is to insist on a new folder for each run.

## What must always hold
1. The outer outline is one closed path that never crosses or touches itself.
2. Flat lengths plus bend corrections equal the ordered dimensions, to the hundredth of a millimeter.
3. A part whose flaps overlap, flat or folded, is refused, and the flaps are named.
4. A hole that's too near a bend is refused, and the hole and the bend are named.
5. No bend ends against flat metal, where it would tear: there's a relief or an open edge.
6. The drawing is never a mirror image of the part.
7. If any size of an order is refused, nothing is written.
8. A run that fails or is killed never leaves a bending sheet beside an outline that it isn't for.

## Other rules
- A correction is shared equally by the two faces at its bend, and the flap takes an odd hundredth.
- An order needs an exact row of the bend table. Materials match in either case of A to Z, and
  nothing is interpolated. A bad row, a repeated row or an unknown column refuses the whole table.
- A relief is a square-ended slot in the parent, one thickness wide, that goes half a thickness past
  the curve. It's widened to the next flap or the corner if it would leave a tooth narrower than a
  thickness. Between flaps that are less than a thickness apart, it's only as wide as their gap. A
  bend that runs to the end of its edge needs none there.
- Where two bends would meet at a corner, both stop at a square notch of that same depth. They count
  as meeting if each flap ends less than that depth and two thicknesses from the corner.
- A flap with no `from` or `to` leaves room at a corner only for a neighbor that has none there either,
  or that ends less than a thickness from it.
- The part of an edge that has no flap keeps its full dimension, level with the outside of the flap.
- A face has to be longer than the bends and reliefs at its opposite edges put together.
- On the sheet, flaps may not even touch. Once folded, they may rest against each other, and a bend
  counts as filling the square around its curve.
- Holes are round. One that touches an edge, a relief or another hole is refused. Only the bends of a
  hole's own face count as near it.
- Only the first fault of each size is reported.
- A size that gives a dimension which the part doesn't use is refused, as is any unknown setting.
- Lines end with LF or CR LF. Any other line break inside a line of an order refuses the order.
- Names of parts, flaps and sizes have only A to Z, digits and `_ - .`. Sizes can't differ only in case.
- No length in an input, and no formula's value, may be over 1,000,000 mm.
- The cutting file has only what's to be cut, with the holes first. Its bend lines are on the bending
  sheet, which lists the outermost flaps first. Its "Tip to line" is measured once any lip on that
  flap has been bent, from the outside of the lip.
- Files of the same name in the output folder are replaced, and others are left alone. A refused
  order leaves an earlier run's files as they were. If the order or the table itself would be
  replaced, nothing is written, and it counts as a wrong option.
- A run that stops partway may leave some sizes as they were, and in place of one bending sheet, a
  page that says to run the order again.
- Runs into one folder take turns, if its disk has locks. Runs on different machines may not.
