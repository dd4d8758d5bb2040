// Puts an ordered opening on the flat pattern, or refuses it.
import ./blame
import ./boxes { Boxes }
import ./frame { Frame }
import ./geometry { Rect }
import ./openings { Cut }
import ./part { Form, Opening }
import ./pattern { Pattern }

// Whether the cut is this opening: in its face, at its center, and of its size and shape.
pub spec fn is_cut_as_ordered(opening: Opening, cut: Cut, frames: [Frame]) -> Bool {
  cut.face == opening.face
    and opening.face < frames.size
    and frames[opening.face].puts(opening.center, cut.center)
    and has_form(cut, opening.form, frames[opening.face].is_turned)
}

spec fn has_form(cut: Cut, form: Form, is_turned: Bool) -> Bool {
  (along_x, along_y) = if is_turned { (cut.height, cut.width) } else { (cut.width, cut.height) }
  match form {
    :hole(diameter) => along_x == diameter and along_y == diameter and cut.diameter == diameter
    :slot(width, height) =>
      along_x == width and along_y == height and cut.diameter == min(width, height)
    :cutout(width, height, radius) =>
      along_x == width and along_y == height and cut.diameter == 2 * radius
  }
}

spec fn has_room_for(pattern: Pattern, cut: Cut) -> Bool {
  openings.clears_its_bends(cut, pattern.pieces, pattern.sheet.hole_clearance)
    and openings.has_metal_around(cut, pattern.pieces, pattern.outline)
    and every other in pattern.cuts { openings.are_apart(other, cut) }
}

// Puts the next of a part's openings on the sheet. `sides` are those of the outline, and `around`
// has the bounds of the cuts so far.
pub fn place(pattern: Pattern, opening: Opening, sides: [Rect], around: Boxes) -> Cut {
  proved require pattern.outline.has_sides(sides) and openings.are_boxed(pattern.cuts, around)
  claim if succeeds {
    is_cut_as_ordered(opening, result, pattern.frames)
      and result.is_wider_than(pattern.sheet.kerf)
      and has_room_for(pattern, result)
  }

  // An opening that's on its face and wider than the kerf, and that there's room for, is never
  // refused.
  claim every cut: Cut {
    if is_cut_as_ordered(opening, cut, pattern.frames)
        and pattern.faces[opening.face].area.holds(opening.center) {
      succeeds == (cut.is_wider_than(pattern.sheet.kerf) and has_room_for(pattern, cut))
    }
  }

  cut = cut_for(pattern, opening)
  if not pattern.faces[opening.face].area.touches(Rect.between(opening.center, opening.center)) {
    fail blame.bad_opening(pattern, opening, :off_face)
  }

  if cut.find_near_bend(pattern.pieces, pattern.sheet.hole_clearance) is some(strip) {
    fail blame.bad_opening(pattern, opening, :near_bend(strip.face, cut.gap_to(strip.rect)))
  }

  if not cut.is_enclosed(pattern.pieces, sides) {
    fail blame.bad_opening(pattern, opening, :breaks_out)
  }

  if cut.find_touching(pattern.cuts, around) is some(index) {
    fail blame.bad_opening(pattern, opening, :touches(pattern.ordered[index]))
  }

  cut
}

// The opening as it lies on the sheet. Fails if its dimensions don't make a shape that the beam can
// cut.
fn cut_for(pattern: Pattern, opening: Opening) -> Cut {
  (ordered, kerf) = (opening.form.dimensions(), pattern.sheet.kerf)
  if ordered.width <= kerf { fail blame.bad_opening(pattern, opening, :too_narrow) }
  if ordered.height <= kerf { fail blame.bad_opening(pattern, opening, :too_low) }

  frame = pattern.frames[opening.face]
  on_sheet = if frame.is_turned { ordered.turned() } else { ordered }
  Cut.at(opening.face, frame.point(opening.center), on_sheet)
    else fail blame.bad_opening(pattern, opening, :bad_radius)
}
