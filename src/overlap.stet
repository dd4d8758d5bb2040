// Finds metal that's needed twice on the flat sheet.
import ./geometry { Point, Rect }

// A rectangle of the blank. It's part of a face's plate, or else it's the strip that bends between
// that face and the one that it `joins`.
pub data Piece { rect: Rect, face: Size, joins: Size? }

// Two faces that are in each other's way.
pub data Clash { earlier: Size, later: Size }

pub fn Clash.of(a: Size, b: Size) -> Clash { Clash { earlier: min(a, b), later: max(a, b) } }

pub spec fn Clash.is_between(self, a: Size, b: Size) -> Bool {
  @earlier <= @later and ((@earlier == a and @later == b) or (@earlier == b and @later == a))
}

// Whether the two are meant to be one piece of metal where they meet.
fn Piece.continues(self, other: Piece) -> Bool {
  @face == other.face
    or (@joins == other.face and other.joins is none)
    or (other.joins == @face and @joins is none)
}

// Other pieces mustn't even touch, since the laser would have nowhere to pass between them.
fn Piece.clashes(self, other: Piece) -> Bool {
  @rect.touches(other.rect) and (@rect.overlaps(other.rect) or not @continues(other))
}

// Whether some square hundredth of the sheet is in both.
spec fn share_metal(a: Rect, b: Rect) -> Bool {
  any x: Int, y: Int {
    a.x.low <= x < a.x.high
      and a.y.low <= y < a.y.high
      and b.x.low <= x < b.x.high
      and b.y.low <= y < b.y.high
  }
}

pub spec fn use_no_metal_twice(pieces: [Piece]) -> Bool {
  every j in 0..pieces.size {
    every i in 0..j { not share_metal(pieces[i].rect, pieces[j].rect) }
  }
}

pub fn find_clash(pieces: [Piece]) -> Clash? {
  // The faces that are named do meet on the sheet.
  claim if result is some(clash) {
    any j in 0..pieces.size {
      any i in 0..j {
        clash.is_between(pieces[i].face, pieces[j].face)
          and pieces[i].clashes(pieces[j])
          and any point: Point { pieces[i].rect.holds(point) and pieces[j].rect.holds(point) }
      }
    }
  }

  claim if result is none { use_no_metal_twice(pieces) }
  claim (result is none) == every j in 0..pieces.size {
    every i in 0..j { not pieces[i].clashes(pieces[j]) }
  }

  for j, piece in pieces {
    for i in 0..j {
      if pieces[i].clashes(piece) { return Clash.of(pieces[i].face, piece.face) }
    }
  }

  none
}
