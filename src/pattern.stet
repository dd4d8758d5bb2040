// Unfolds a part into its flat pattern, or refuses it.
import ./beam
import ./bend_table { Sheet }
import ./blame
import ./boxes { Boxes }
import ./folded
import ./frame { Frame }
import ./layout
import ./legs
import ./opening_placement
import ./openings { Cut }
import ./outline { Outline }
import ./overlap { Piece }
import ./part { Face, Opening, Part }
import ./placement
import ./relief { Shape }
import ./ties { Ties }
import ./widths

// `faces`, `shapes` and `frames` have an item for each face, and `cuts` for each of the `ordered`
// openings. The pieces, the outline and the cuts are in the sheet's coordinates.
pub type Pattern {
  pub readonly sheet: Sheet,
  pub readonly faces: List<Face>,
  pub readonly shapes: List<Shape>,
  pub readonly frames: List<Frame>,
  pub readonly pieces: List<Piece>,
  pub readonly outline: Outline,
  pub readonly ordered: List<Opening>,
  pub readonly cuts: List<Cut>,
}
  claim every face in @faces { face.area.y.low == 0 }
  claim layout.every_bend_adds_up(@faces, @frames, @sheet.correction)
  claim layout.every_face_is_in_place(@faces, @frames, @sheet.correction)
  claim relief.fit_faces(@shapes, @faces, @sheet)
  claim relief.are_relieved(@shapes, @faces, @sheet)
  claim placement.are_placed(@pieces, @faces, @shapes, @frames, @sheet)
  claim overlap.use_no_metal_twice(@pieces)
  claim every cut in @cuts { cut.is_wider_than(@sheet.kerf) }
  claim every cut in @cuts {
    openings.clears_its_bends(cut, @pieces, @sheet.hole_clearance)
      and openings.has_metal_around(cut, @pieces, @outline)
  }
  claim every j in 0..@cuts.size {
    every i in 0..j { openings.are_apart(@cuts[i], @cuts[j]) }
  }

pub fn unfold(part: Part) -> Pattern {
  claim if succeeds { result.sheet == part.sheet and part.has_faces(result.faces) }
  claim if succeeds {
    result.ordered == part.openings
      and result.cuts.size == part.openings.size
      and every i, opening in part.openings {
        opening_placement.is_cut_as_ordered(opening, result.cuts[i], result.frames)
      }
  }

  claim if succeeds {
    folded.fill_no_space_twice(
      folded.fold(result.faces, result.shapes, result.sheet),
      folded.place_openings(result.faces, part.openings, result.sheet),
    )
  }

  claim if succeeds { legs.are_long_enough(result.faces, part.sheet.least_leg) }
  claim if succeeds {
    widths.is_wide_enough(result.outline, result.cuts, part.sheet.least_width)
  }

  claim if succeeds {
    outline.is_simple_loop(beam.path_around(result.outline, part.sheet.kerf))
  }

  // A part is refused only for a fault that one of these found.
  claim if fails {
    Part.faces failed
      or relief.shapes failed
      or overlap.find_clash returned some(_)
      or folded.find_clash returned some(_)
      or opening_placement.place failed
      or legs.check failed
      or widths.thinnest returned some(_)
      or beam.find_narrow_gap returned some(_)
  }

  sheet = part.sheet
  faces = part.faces()
  shapes = relief.shapes(faces, sheet)
  frames = layout.lay_out(faces, sheet.correction)
  pieces = placement.place_pieces(faces, shapes, frames, sheet)
  if overlap.find_clash(pieces) is some(clash) { fail blame.flat_clash(faces, clash) }

  windows = folded.place_openings(faces, part.openings, sheet)
  if folded.find_clash(folded.fold(faces, shapes, sheet), windows) is some(clash) {
    fail blame.folded_clash(faces, clash)
  }

  traced = outline.trace(pieces.map(piece => piece.rect))
    else panic("faces that are whole and don't clash make one piece")
  var pattern = Pattern {
    sheet,
    faces,
    shapes,
    frames,
    pieces,
    outline: traced,
    ordered: part.openings,
    cuts: [],
  }

  sides = traced.sides()
  var around = Boxes()
  for opening in part.openings {
    cut = opening_placement.place(pattern, opening, sides, around)
    pattern.cuts.push(cut)
    around.push(cut.bounds())
  }

  legs.check(faces, sheet.least_leg)
  if widths.thinnest(pattern.outline, pattern.cuts, sheet.least_width, Ties.of(part))
      is some(neck) {
    fail blame.thin_metal(pattern, neck)
  }

  if beam.find_narrow_gap(pattern.outline, sheet.kerf) is some(gap) {
    fail blame.narrow_gap(pattern, gap)
  }

  pattern
}
