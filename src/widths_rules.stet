// What's claimed of the metal's width. The metal is taken to be on the left of the outline.
part of widths

pub spec fn is_wide_enough(path: Outline, cuts: [Cut], least: Int) -> Bool {
  corners = path.corners
  (every i in 0..corners.size {
    every j in 0..corners.size {
      sides_are_apart(corners, i, j, least) and corners_are_apart(corners, i, j, least)
    }
  })
    and (every cut in cuts {
      every i in 0..corners.size { openings.keeps_clear(cut, side_from(corners, i), least) }
    })
    and every j in 0..cuts.size {
      every i in 0..j { openings.keep_apart(cuts[i], cuts[j], least) }
    }
}

spec fn side_from(corners: [Point], index: Int) -> Rect {
  Rect.between(corners[index], outline.after(corners, index))
}

// If side i has metal above it or to its right, and side j faces it from there, it's at least this
// far away.
spec fn sides_are_apart(corners: [Point], i: Int, j: Int, least: Int) -> Bool {
  (a, a_end) = (corners[i], outline.after(corners, i))
  (b, b_end) = (corners[j], outline.after(corners, j))
  faces_up = max(a.x, b_end.x) < min(a_end.x, b.x) and a.y <= b.y
  faces_right = max(a_end.y, b.y) < min(a.y, b_end.y) and a.x <= b.x
  (if faces_up { b.y - a.y >= least }) and if faces_right { b.x - a.x >= least }
}

// Whether the outline turns right at this corner.
spec fn is_inside_corner(corners: [Point], index: Int) -> Bool {
  (from, at, to) = (outline.before(corners, index), corners[index], outline.after(corners, index))
  (from.x < at.x and to.y < at.y)
    or (from.x > at.x and to.y > at.y)
    or (from.y < at.y and to.x > at.x)
    or (from.y > at.y and to.x < at.x)
}

// Whether the notch at an inside corner is to its right, and whether it's above it.
spec fn notch_at(corners: [Point], index: Int) -> (Bool, Bool) {
  (from, at, to) = (outline.before(corners, index), corners[index], outline.after(corners, index))
  (max(from.x, to.x) > at.x, max(from.y, to.y) > at.y)
}

// If these are inside corners, each with its notch on the side away from the other, they're at
// least this far apart.
spec fn corners_are_apart(corners: [Point], i: Int, j: Int, least: Int) -> Bool {
  (a, b) = (corners[i], corners[j])
  (is_right, is_above) = notch_at(corners, j)
  face_each_other = is_inside_corner(corners, i)
    and is_inside_corner(corners, j)
    and notch_at(corners, i) == (not is_right, not is_above)
    and (if is_right { a.x <= b.x } else { b.x <= a.x })
    and (if is_above { a.y <= b.y } else { b.y <= a.y })
  if face_each_other { openings.squared_distance(a, b) >= least * least }
}

// The rest ties those rules to the features that the search compares.

spec fn Border.is_side(self, corners: [Point], index: Int) -> Bool {
  (from, to) = (corners[index], outline.after(corners, index))
  @rect == side_from(corners, index)
    and @inward.x == (from.y - to.y).sign()
    and @inward.y == (to.x - from.x).sign()
}

spec fn Border.is_corner(self, corners: [Point], index: Int) -> Bool {
  (is_right, is_above) = notch_at(corners, index)
  is_inside_corner(corners, index)
    and @rect == Rect.between(corners[index], corners[index])
    and @inward.x == (if is_right { -1 } else { 1 })
    and @inward.y == (if is_above { -1 } else { 1 })
}

spec fn Kind.belongs_to(self, corners: [Point], cuts: [Cut]) -> Bool {
  match self {
    :border(border) => any i in 0..corners.size {
      border.is_side(corners, i) or border.is_corner(corners, i)
    }
    :opening(index, cut) => cuts.get(index) == cut
  }
}

// These are the blank's sides, inside corners and openings, and nothing else.
spec fn are_features_of(features: [Feature], corners: [Point], cuts: [Cut]) -> Bool {
  (every feature in features { feature.kind.belongs_to(corners, cuts) })
    and (every i in 0..corners.size {
      any feature in features {
        feature.kind is :border(border) and border.is_side(corners, i)
      }
    })
    and (every i in 0..corners.size {
      if is_inside_corner(corners, i) {
        any feature in features {
          feature.kind is :border(border) and border.is_corner(corners, i)
        }
      }
    })
    and every i, cut in cuts {
      any feature in features {
        feature.kind is :opening(index, same) and index == i and same == cut
      }
    }
}

spec fn has_no_opening_twice(features: [Feature]) -> Bool {
  every j in 0..features.size {
    every i in 0..j {
      if features[i].kind is :opening(a, _) and features[j].kind is :opening(b, _) { a != b }
    }
  }
}

spec fn Feature.is_within_bounds(self) -> Bool {
  match @kind {
    :border(border) => @bounds == border.rect
    :opening(_, cut) => cut.is_within(@bounds)
  }
}

// On one axis, how far it is inward from `near` to `far`. It's negative if `far` isn't that way.
spec fn distance_inward(near: Span, far: Span, inward: Int) -> Int {
  if inward > 0 {
    far.low - near.high
  } else if inward < 0 {
    near.low - far.high
  } else if max(near.low, far.low) < min(near.high, far.high) {
    0
  } else {
    -1
  }
}

spec fn Border.is_clear_of(self, other: Border, least: Int) -> Bool {
  x = distance_inward(@rect.x, other.rect.x, @inward.x)
  y = distance_inward(@rect.y, other.rect.y, @inward.y)
  if @inward.x == -other.inward.x and @inward.y == -other.inward.y and x >= 0 and y >= 0 {
    x * x + y * y >= least * least
  }
}

spec fn are_clear(a: Kind, b: Kind, least: Int) -> Bool {
  match (a, b) {
    (:border(border), :border(other)) => border.is_clear_of(other, least)
    (:opening(_, cut), :border(border)) | (:border(border), :opening(_, cut)) =>
      openings.keeps_clear(cut, border.rect, least)
    (:opening(_, cut), :opening(_, other)) => openings.keep_apart(cut, other, least)
  }
}

// Whether each of the first `count` features is clear of all those after it.
spec fn are_first_clear(features: [Feature], count: Int, least: Int) -> Bool {
  every j in 0..features.size {
    every i in 0..min(j, count) { are_clear(features[i].kind, features[j].kind, least) }
  }
}

spec fn are_all_clear(features: [Feature], least: Int) -> Bool {
  every j in 0..features.size {
    every i in 0..j { are_clear(features[i].kind, features[j].kind, least) }
  }
}

spec fn are_clear_if_far(features: [Feature], least: Int) -> Bool {
  every a in features {
    every b in features {
      if boxes.are_far(a.bounds, b.bounds, least) { are_clear(a.kind, b.kind, least) }
    }
  }
}

proof fn far_features_are_clear(features: [Feature], least: Int) {
  require least >= 0, every feature in features { feature.is_within_bounds() }
  claim are_clear_if_far(features, least)

  prove every a in features {
    every b in features {
      if boxes.are_far(a.bounds, b.bounds, least) { are_clear(a.kind, b.kind, least) }
    }
  } by {
    far_pair_is_clear(a, b, least)
  }
}

proof fn far_pair_is_clear(a: Feature, b: Feature, least: Int) {
  require a.is_within_bounds(), b.is_within_bounds()
  require least >= 0, boxes.are_far(a.bounds, b.bounds, least)
  claim are_clear(a.kind, b.kind, least)

  match (a.kind, b.kind) {
    (:border(_), :border(_)) => {}
    (:opening(_, cut), :border(border)) =>
      openings.far_rect_is_clear(cut, a.bounds, border.rect, least)
    (:border(border), :opening(_, cut)) =>
      openings.far_rect_is_clear(cut, b.bounds, border.rect, least)
    (:opening(_, cut), :opening(_, other)) =>
      openings.far_cuts_are_apart(cut, a.bounds, other, b.bounds, least)
  }
}

proof fn features_settle_the_width(features: [Feature], path: Outline, cuts: [Cut], least: Int) {
  require least >= 0, are_features_of(features, path.corners, cuts), has_no_opening_twice(features)
  claim are_all_clear(features, least) == is_wide_enough(path, cuts, least)

  if are_all_clear(features, least) { clear_features_are_wide_enough(features, path, cuts, least) }

  if is_wide_enough(path, cuts, least) {
    prove every j in 0..features.size {
      every i in 0..j { are_clear(features[i].kind, features[j].kind, least) }
    } by {
      wide_features_are_clear(features[i].kind, features[j].kind, path, cuts, least)
    }
  }
}

proof fn clear_features_are_wide_enough(
  features: [Feature],
  path: Outline,
  cuts: [Cut],
  least: Int,
) {
  require least >= 0, are_features_of(features, path.corners, cuts), are_all_clear(features, least)
  claim is_wide_enough(path, cuts, least)

  prove every a in features {
    every b in features { a.kind == b.kind or are_clear(a.kind, b.kind, least) }
  }

  corners = path.corners
  prove every i in 0..corners.size {
    every j in 0..corners.size { sides_are_apart(corners, i, j, least) }
  } by {
    prove every a: Border, b: Border {
      if a.is_side(corners, i) and b.is_side(corners, j) and (a == b or a.is_clear_of(b, least)) {
        sides_are_apart(corners, i, j, least)
      }
    } by {
      clear_sides_are_apart(path, i, j, a, b, least)
    }
  }

  prove every i in 0..corners.size {
    every j in 0..corners.size { corners_are_apart(corners, i, j, least) }
  } by {
    prove every a: Border, b: Border {
      if a.is_corner(corners, i)
          and b.is_corner(corners, j)
          and (a == b or a.is_clear_of(b, least)) {
        corners_are_apart(corners, i, j, least)
      }
    }
  }
}

proof fn clear_sides_are_apart(path: Outline, i: Int, j: Int, a: Border, b: Border, least: Int) {
  require least >= 0, 0 <= i < path.corners.size, 0 <= j < path.corners.size
  require a.is_side(path.corners, i), b.is_side(path.corners, j), a == b or a.is_clear_of(b, least)
  claim sides_are_apart(path.corners, i, j, least)
}

proof fn wide_features_are_clear(a: Kind, b: Kind, path: Outline, cuts: [Cut], least: Int) {
  require least >= 0, is_wide_enough(path, cuts, least)
  require a.belongs_to(path.corners, cuts), b.belongs_to(path.corners, cuts)
  require if a is :opening(i, _) and b is :opening(j, _) { i != j }
  claim are_clear(a, b, least)
}
