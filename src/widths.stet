// Finds where the metal of a blank is thinnest.
//
// Nothing here asks whether a line stays in the metal. One that crosses a gap is longer than the
// line from its end to that gap, so it's never the thinnest.
part widths_rules

import ./boxes { Boxes }
import ./geometry { Point, Rect, Span, square }
import ./openings { Cut }
import ./outline { Outline }
import ./ties { Ties, position_along }

// Metal that's too thin. Its width is rounded down.
pub data Neck { width: Int, place: Place }

// An opening is given by its position in the part's list.
pub type Place =
  | within_outline(middle: Point)
  | beside_opening(Size)
  | between_openings(earlier: Size, later: Size)

// A side of the outline or one of its inside corners, and the way from there into the metal.
data Border { rect: Rect, inward: Point } where -1 <= inward.x <= 1, -1 <= inward.y <= 1

// Somewhere that the metal ends, and a rectangle around it.
data Feature { bounds: Rect, kind: Kind }

type Kind = border(Border) | opening(index: Size, cut: Cut)

// Returns the thinnest metal, if it's under the least width.
pub fn thinnest(outline: Outline, cuts: [Cut], least: Int, ties: Ties) -> Neck? {
  require least >= 0
  claim (result is none) == is_wide_enough(outline, cuts, least)

  blank = outline.bounds()
  features = features_of(outline, cuts).sorted_by(feature => position_along(blank, feature.bounds))
  proof features_settle_the_width(features, outline, cuts, least)
  proof far_features_are_clear(features, least)
  thinnest_among(features, least, ties)
}

// Each feature is compared only with those near it. They're quick to find, since the features are
// in order along the blank.
fn thinnest_among(features: [Feature], least: Int, ties: Ties) -> Neck? {
  proved require are_clear_if_far(features, least)
  claim (result is none) == are_all_clear(features, least)

  var all = Boxes()
  for done, feature in features {
    invariant all.rects.size == done and every i in 0..done { all.rects[i] == features[i].bounds }

    all.push(feature.bounds)
  }

  var found: Neck? = none, under = least
  for i, feature in features {
    var from: Size = i + 1
    while all.next_near(feature.bounds, under, from) is some(j) {
      invariant i < from <= features.size
      invariant if found is none {
        under == least
          and are_first_clear(features, i, least)
          and every b in i + 1..from { are_clear(feature.kind, features[b].kind, least) }
      } else {
        not are_all_clear(features, least)
      }

      from = j + 1
      neck = neck_between(feature.kind, features[j].kind, under) else continue
      if found is some(best) and not ties.prefers(neck, best) { continue }

      found = neck
      under = ties.width_to_beat(neck)
    }
  }

  found
}

fn features_of(outline: Outline, cuts: [Cut]) -> List<Feature> {
  claim are_features_of(result, outline.corners, cuts)
  claim has_no_opening_twice(result)
  claim every feature in result { feature.is_within_bounds() }

  sides(outline).map(border => border.feature())
    + inside_corners(outline).map(border => border.feature())
    + List.filled_by(cuts.size, index => opening_feature(index, cuts[index]))
}

fn Border.feature(self) -> Feature { Feature { bounds: @rect, kind: :border(self) } }

fn opening_feature(index: Size, cut: Cut) -> Feature {
  Feature { bounds: cut.bounds(), kind: :opening(index, cut) }
}

// The metal between the two, if it's under this width.
fn neck_between(a: Kind, b: Kind, under: Int) -> Neck? {
  claim (result is none) == are_clear(a, b, under)

  match (a, b) {
    (:border(border), :border(other)) => border.neck_to(other, under)
    (:opening(index, cut), :border(border)) | (:border(border), :opening(index, cut)) => {
      if not cut.is_too_near(border.rect, under) { return none }
      Neck { width: cut.gap_to(border.rect), place: :beside_opening(index) }
    }
    (:opening(i, cut), :opening(j, other)) => {
      if not cut.is_too_near_opening(other, under) { return none }
      Neck { width: cut.gap_to_opening(other), place: :between_openings(min(i, j), max(i, j)) }
    }
  }
}

fn sides(outline: Outline) -> List<Border> {
  claim result.size == outline.corners.size
  claim every i, border in result { border.is_side(outline.corners, i) }

  List.filled_by(outline.corners.size, i => {
    turn = outline.turn(i)
    Border { rect: turn.side(), inward: turn.inward_from_side() }
  })
}

fn inside_corners(outline: Outline) -> List<Border> {
  claim every border in result {
    any i in 0..outline.corners.size { border.is_corner(outline.corners, i) }
  }

  claim every i in 0..outline.corners.size {
    if is_inside_corner(outline.corners, i) {
      any border in result { border.is_corner(outline.corners, i) }
    }
  }

  var borders = List<Border>()
  for i, corner in outline.corners {
    turn = outline.turn(i)
    if turn.is_inside() {
      borders.push(Border { rect: Rect.between(corner, corner), inward: turn.inward() })
    }
  }

  borders
}

// The metal between two borders, if they face each other and it's under this width.
fn Border.neck_to(self, other: Border, under: Int) -> Neck? {
  claim (result is none) == @is_clear_of(other, under)

  if @inward.x != -other.inward.x or @inward.y != -other.inward.y { return none }

  x = try stretch_between(@rect.x, other.rect.x, @inward.x)
  y = try stretch_between(@rect.y, other.rect.y, @inward.y)
  squared = square(@inward.x * x.length()) + square(@inward.y * y.length())
  if squared >= square(under) { return none }

  middle = Point { x: x.low + x.length() / 2, y: y.low + y.length() / 2 }
  Neck { width: Int(squared).isqrt(), place: :within_outline(middle) }
}

// On one axis, the stretch from `near` to `far` if that's the way inward. On the axis that two
// sides run along, it's the stretch that they share.
fn stretch_between(near: Span, far: Span, inward: Int) -> Span? {
  if inward == 0 {
    if not near.overlaps(far) { return none }
    return Span { low: max(near.low, far.low), high: min(near.high, far.high) }
  }

  (low, high) = if inward > 0 { (near.high, far.low) } else { (far.high, near.low) }
  if low <= high { Span { low, high } } else { none }
}
