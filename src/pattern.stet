// Unfolds a part into its flat pattern, or refuses it.
import ./bend_table { Sheet }
import ./folded
import ./frame { Frame }
import ./geometry { Rect, Span }
import ./layout
import ./outline { Outline }
import ./overlap { Clash, Piece }
import ./part { Face, Part }
import ./refusal { Refusal }
import ./relief { Shape }

// `faces`, `shapes` and `frames` have an item for each face. The pieces and the outline are in the
// sheet's coordinates.
pub type Pattern {
  pub readonly sheet: Sheet,
  pub readonly faces: List<Face>,
  pub readonly shapes: List<Shape>,
  pub readonly frames: List<Frame>,
  pub readonly pieces: List<Piece>,
  pub readonly outline: Outline,
}
  claim layout.every_bend_adds_up(@faces, @frames, @sheet.correction)
  claim overlap.use_no_metal_twice(@pieces)

pub fn unfold(part: Part) -> Pattern {
  claim if succeeds { result.sheet == part.sheet and part.has_faces(result.faces) }
  claim if succeeds {
    folded.fill_no_space_twice(folded.fold(result.faces, result.shapes, result.sheet))
  }

  sheet = part.sheet
  faces = part.faces()
  shapes = relief.shapes(faces, sheet)
  frames = layout.lay_out(faces, sheet.correction)
  pieces = place_pieces(faces, shapes, frames, sheet)
  if overlap.find_clash(pieces) is some(clash) {
    fail clash_refusal(faces, clash, "overlaps or touches", "in the flat pattern")
  }

  if folded.find_clash(folded.fold(faces, shapes, sheet)) is some(clash) {
    fail clash_refusal(faces, clash, "overlaps", "once the part is folded")
  }

  traced = outline.trace(pieces.map(piece => piece.rect))
    else panic("faces that are whole and don't clash make one piece")
  Pattern { sheet, faces, shapes, frames, pieces, outline: traced }
}

fn place_pieces(faces: [Face], shapes: [Shape], frames: [Frame], sheet: Sheet) -> List<Piece> {
  var pieces = List<Piece>()
  for face, shape in shapes {
    frame = frames[face]
    for rect in shape.plate {
      pieces.push(Piece { rect: frame.rect(rect), face, joins: none })
    }

    if shape.bend is some(bend) {
      strip = Rect {
        x: bend,
        y: Span.between(sheet.setback() - sheet.allowance(), sheet.setback()),
      }

      pieces.push(Piece { rect: frame.rect(strip), face, joins: faces[face].hinge?.parent })
    }
  }

  pieces
}

fn clash_refusal(faces: [Face], clash: Clash, verb: Str, place: Str) -> Refusal {
  flap = faces[clash.later]
  Refusal { line: flap.line, reason: "flap {flap.name} {verb} {faces[clash.earlier].name} {place}" }
}
