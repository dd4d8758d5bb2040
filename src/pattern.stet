// Unfolds a part into its flat pattern, or refuses it.
import ./beam
import ./bend_table { Sheet }
import ./blame
import ./boxes { Boxes }
import ./folded
import ./frame { Frame }
import ./geometry { Rect }
import ./openings { Cut }
import ./layout
import ./legs
import ./outline { Outline }
import ./overlap { Clash, Piece }
import ./part { Face, Form, Opening, Part }
import ./placement
import ./relief { Shape }
import ./ties { Ties }
import ./widths

// `faces`, `shapes` and `frames` have an item for each face, and `cuts` for each of the `ordered`
// openings. The pieces, the outline and the cuts are in the sheet's coordinates.
pub type Pattern {
  pub readonly sheet: Sheet,
  pub readonly faces: List<Face>,
  pub readonly shapes: List<Shape>,
  pub readonly frames: List<Frame>,
  pub readonly pieces: List<Piece>,
  pub readonly outline: Outline,
  pub readonly ordered: List<Opening>,
  pub readonly cuts: List<Cut>,
}
  claim every face in @faces { face.area.y.low == 0 }
  claim layout.every_bend_adds_up(@faces, @frames, @sheet.correction)
  claim layout.every_face_is_in_place(@faces, @frames, @sheet.correction)
  claim relief.fit_faces(@shapes, @faces, @sheet)
  claim relief.are_relieved(@shapes, @faces, @sheet)
  claim placement.are_placed(@pieces, @faces, @shapes, @frames, @sheet)
  claim overlap.use_no_metal_twice(@pieces)
  claim every cut in @cuts { cut.is_wider_than(@sheet.kerf) }
  claim every cut in @cuts {
    openings.clears_its_bends(cut, @pieces, @sheet.hole_clearance)
      and openings.has_metal_around(cut, @pieces, @outline)
  }
  claim every j in 0..@cuts.size {
    every i in 0..j { openings.are_apart(@cuts[i], @cuts[j]) }
  }

// Whether the cut is this opening: in its face, at its center, and of its size and shape.
spec fn is_cut_as_ordered(opening: Opening, cut: Cut, frames: [Frame]) -> Bool {
  cut.face == opening.face
    and opening.face < frames.size
    and frames[opening.face].puts(opening.center, cut.center)
    and has_form(cut, opening.form, frames[opening.face].is_turned)
}

spec fn has_form(cut: Cut, form: Form, is_turned: Bool) -> Bool {
  (along_x, along_y) = if is_turned { (cut.height, cut.width) } else { (cut.width, cut.height) }
  match form {
    :hole(diameter) => along_x == diameter and along_y == diameter and cut.diameter == diameter
    :slot(width, height) =>
      along_x == width and along_y == height and cut.diameter == min(width, height)
    :cutout(width, height, radius) =>
      along_x == width and along_y == height and cut.diameter == 2 * radius
  }
}

pub fn unfold(part: Part) -> Pattern {
  claim if succeeds { result.sheet == part.sheet and part.has_faces(result.faces) }
  claim if succeeds {
    result.ordered == part.openings
      and result.cuts.size == part.openings.size
      and every i, opening in part.openings {
        is_cut_as_ordered(opening, result.cuts[i], result.frames)
      }
  }

  claim if succeeds {
    folded.fill_no_space_twice(
      folded.fold(result.faces, result.shapes, result.sheet),
      folded.place_openings(result.faces, part.openings, result.sheet),
    )
  }

  claim if succeeds { legs.are_long_enough(result.faces, part.sheet.least_leg) }
  claim if succeeds {
    widths.is_wide_enough(result.outline, result.cuts, part.sheet.least_width)
  }

  claim if succeeds {
    outline.is_simple_loop(beam.path_around(result.outline, part.sheet.kerf))
  }

  // A part is refused only for a fault that one of these found.
  claim if fails {
    Part.faces failed
      or relief.shapes failed
      or overlap.find_clash returned some(_)
      or folded.find_clash returned some(_)
      or Pattern.place_opening failed
      or legs.check failed
      or widths.thinnest returned some(_)
      or beam.find_narrow_gap returned some(_)
  }

  sheet = part.sheet
  faces = part.faces()
  shapes = relief.shapes(faces, sheet)
  frames = layout.lay_out(faces, sheet.correction)
  pieces = placement.place_pieces(faces, shapes, frames, sheet)
  if overlap.find_clash(pieces) is some(clash) { fail blame.flat_clash(faces, clash) }

  windows = folded.place_openings(faces, part.openings, sheet)
  if folded.find_clash(folded.fold(faces, shapes, sheet), windows) is some(clash) {
    fail blame.folded_clash(faces, clash)
  }

  traced = outline.trace(pieces.map(piece => piece.rect))
    else panic("faces that are whole and don't clash make one piece")
  var pattern = Pattern {
    sheet,
    faces,
    shapes,
    frames,
    pieces,
    outline: traced,
    ordered: part.openings,
    cuts: [],
  }

  sides = traced.sides()
  var around = Boxes()
  for opening in part.openings {
    cut = pattern.place_opening(opening, sides, around)
    pattern.cuts.push(cut)
    around.push(cut.bounds())
  }

  legs.check(faces, sheet.least_leg)
  if widths.thinnest(pattern.outline, pattern.cuts, sheet.least_width, Ties.of(part))
      is some(neck) {
    fail blame.thin_metal(pattern, neck)
  }

  if beam.find_narrow_gap(pattern.outline, sheet.kerf) is some(gap) {
    fail blame.narrow_gap(pattern, gap)
  }

  pattern
}

spec fn Pattern.has_room_for(self, cut: Cut) -> Bool {
  openings.clears_its_bends(cut, @pieces, @sheet.hole_clearance)
    and openings.has_metal_around(cut, @pieces, @outline)
    and every other in @cuts { openings.are_apart(other, cut) }
}

// Puts the next of a part's openings on the sheet. `sides` are those of the outline, and `around`
// has the bounds of the cuts so far.
fn Pattern.place_opening(self, opening: Opening, sides: [Rect], around: Boxes) -> Cut {
  proved require @outline.has_sides(sides) and openings.are_boxed(@cuts, around)
  claim if succeeds {
    is_cut_as_ordered(opening, result, @frames)
      and result.is_wider_than(@sheet.kerf)
      and @has_room_for(result)
  }

  // An opening that's on its face and wider than the kerf, and that there's room for, is never
  // refused.
  claim every cut: Cut {
    if is_cut_as_ordered(opening, cut, @frames)
        and @faces[opening.face].area.holds(opening.center) {
      succeeds == (cut.is_wider_than(@sheet.kerf) and @has_room_for(cut))
    }
  }

  cut = @cut_for(opening)
  if not @faces[opening.face].area.touches(Rect.between(opening.center, opening.center)) {
    fail blame.bad_opening(self, opening, :off_face)
  }

  if cut.find_near_bend(@pieces, @sheet.hole_clearance) is some(strip) {
    fail blame.bad_opening(self, opening, :near_bend(strip.face, cut.gap_to(strip.rect)))
  }

  if not cut.is_enclosed(@pieces, sides) { fail blame.bad_opening(self, opening, :breaks_out) }

  if cut.find_touching(@cuts, around) is some(index) {
    fail blame.bad_opening(self, opening, :touches(@ordered[index]))
  }

  cut
}

// The opening as it lies on the sheet. Fails if its dimensions don't make a shape that the beam can
// cut.
fn Pattern.cut_for(self, opening: Opening) -> Cut {
  (width, height, diameter) = opening.form.dimensions()
  if width <= @sheet.kerf { fail blame.bad_opening(self, opening, :too_narrow) }
  if height <= @sheet.kerf { fail blame.bad_opening(self, opening, :too_low) }
  if not (0 <= diameter <= min(width, height)) {
    fail blame.bad_opening(self, opening, :bad_radius)
  }

  frame = @frames[opening.face]
  (x, y) = if frame.is_turned { (height, width) } else { (width, height) }
  Cut { face: opening.face, center: frame.point(opening.center), width: x, height: y, diameter }
}
