// Puts each face's plate, and each flap's bend, on the flat sheet.
import ./bend_table { Sheet }
import ./frame { Frame }
import ./geometry { Rect, Span }
import ./overlap { Piece }
import ./part { Face }
import ./relief { Shape }

// Whether the piece is this rectangle of a face's plate.
spec fn is_plate(piece: Piece, rect: Rect, frame: Frame) -> Bool {
  piece.joins is none and frame.puts_rect(rect.x, rect.y.low, rect.y.high, piece.rect)
}

// Whether the piece is the metal for a flap's bend. On each of the two faces, the curve starts a
// radius and a thickness from the outside of the other.
spec fn is_strip(piece: Piece, flap: Face, shape: Shape, frame: Frame, sheet: Sheet) -> Bool {
  curve = sheet.radius + sheet.thickness
  flap.hinge is some(hinge)
    and piece.joins == hinge.parent
    and shape.bend is some(bend)
    and frame.puts_rect(bend, sheet.correction - curve, curve, piece.rect)
}

// The pieces are each face's plate and each flap's strip, and nothing else.
pub spec fn are_placed(
  pieces: [Piece],
  faces: [Face],
  shapes: [Shape],
  frames: [Frame],
  sheet: Sheet,
) -> Bool {
  shapes.size <= faces.size
    and shapes.size <= frames.size
    and (every piece in pieces {
      face = piece.face
      face < shapes.size
        and (is_strip(piece, faces[face], shapes[face], frames[face], sheet)
          or any rect in shapes[face].plate { is_plate(piece, rect, frames[face]) })
    })
    and every face, shape in shapes {
      has_plate(pieces, face, shape.plate, frames[face])
        and (faces[face].hinge is none or any piece in pieces {
          piece.face == face and is_strip(piece, faces[face], shape, frames[face], sheet)
        })
    }
}

spec fn has_plate(pieces: [Piece], face: Int, plate: [Rect], frame: Frame) -> Bool {
  every rect in plate {
    any piece in pieces { piece.face == face and is_plate(piece, rect, frame) }
  }
}

pub fn place_pieces(faces: [Face], shapes: [Shape], frames: [Frame], sheet: Sheet) -> List<Piece> {
  proved require relief.fit_faces(shapes, faces, sheet) and frames.size == faces.size
  claim are_placed(result, faces, shapes, frames, sheet)

  var pieces = List<Piece>()
  for face, shape in shapes {
    invariant are_placed(pieces, faces, shapes[..face], frames, sheet)

    frame = frames[face]
    spec earlier = pieces
    for done, rect in shape.plate {
      invariant earlier.is_prefix_of(pieces) and pieces.size == earlier.size + done
      invariant every i in 0..done {
        pieces[earlier.size + i].face == face
          and is_plate(pieces[earlier.size + i], shape.plate[i], frame)
      }

      pieces.push(Piece { rect: frame.rect(rect), face, joins: none })
    }

    if shape.bend is some(bend) {
      strip = Rect {
        x: bend,
        y: Span.between(sheet.setback() - sheet.allowance(), sheet.setback()),
      }

      pieces.push(Piece { rect: frame.rect(strip), face, joins: faces[face].hinge?.parent })
    }
  }

  pieces
}
