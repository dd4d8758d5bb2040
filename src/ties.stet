// Decides which thin place is reported. It's the thinnest, in whole hundredths, and of those it's
// the first along the blank's longer side. But if the order has a slot, a cutout or a row, a place
// that's checked in an earlier turn comes before that.
import ./geometry { Rect }
import ./part { Part }
import ./widths { Neck, Place }

pub type Ties = first_along_blank | first_checked

pub fn Ties.of(part: Part) -> Ties {
  has_only_holes = part.openings.all(opening => opening.form is :hole(_))
  if has_only_holes and not part.has_rows { :first_along_blank } else { :first_checked }
}

// Where a rectangle starts along the blank's longer side. Thin places are found in this order.
pub fn position_along(blank: Rect, rect: Rect) -> Int {
  if blank.y.length() > blank.x.length() { rect.y.low } else { rect.x.low }
}

// Whether a neck is reported in place of one that was found before it.
pub fn Ties.prefers(self, neck: Neck, earlier: Neck) -> Bool {
  if neck.width != earlier.width { return neck.width < earlier.width }

  self == :first_checked and turn_of(neck.place) < turn_of(earlier.place)
}

// Only metal under this width could be preferred to the neck, so the search can pass over the rest.
pub fn Ties.width_to_beat(self, neck: Neck) -> Int {
  match self {
    :first_along_blank => neck.width
    // A later place can win a tie, and all that's under the next hundredth rounds down to a tie.
    :first_checked => neck.width + 1
  }
}

// The outline's own places share the first turn. Then each opening is measured to the outline, and
// to each opening before it.
fn turn_of(place: Place) -> (Int, Int) {
  the_outline = -1
  match place {
    :within_outline(_) => (the_outline, the_outline)
    :beside_opening(index) => (index, the_outline)
    :between_openings(earlier, later) => (later, earlier)
  }
}
