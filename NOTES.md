# Notes

## Open questions
- **What does the shop's correction mean?** It's read as the bend deduction: two legs, each measured
  to the outside of the other, are that much longer than their blank. A table of bend allowances, or
  of inside dimensions, has to be converted first. Negative corrections are refused, not guessed at.
- **How near is too near for a hole?** The spec doesn't say. It's twice the thickness, from the
  hole's rim to where the curve begins, unless the shop's table gives its own figure.
- **Do flaps overlap on the sheet, or in the finished part?** Either one is refused.

## What must always hold
1. The outer outline is one closed path that never crosses or touches itself.
2. Flat lengths plus bend corrections equal the ordered dimensions, to the hundredth of a millimeter.
3. A part whose flaps overlap, flat or folded, is refused, and the flaps are named.
4. A hole that's too near a bend is refused, and the hole and the bend are named.
5. No bend ends against flat metal, where it would tear: there's a relief or an open edge.
6. The drawing is never a mirror image of the part.
7. If any size of an order is refused, nothing is written.

## Other rules
