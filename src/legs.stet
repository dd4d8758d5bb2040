// Refuses a bend that has a face so short that it would drop into the press brake's die.
import ./length { mm }
import ./part { Face }
import ./refusal { Refusal }

// Both faces at each bend measure at least this, square to the bend.
pub spec fn are_long_enough(faces: [Face], least: Int) -> Bool {
  every flap in faces {
    if flap.hinge is some(hinge) {
      flap.area.y.high - flap.area.y.low >= least
        and faces.get(hinge.parent) is some(parent)
        and match hinge.edge {
          :front | :back => parent.area.y.high - parent.area.y.low >= least
          :left | :right => parent.area.x.high - parent.area.x.low >= least
        }
    }
  }
}

pub fn check(faces: [Face], least: Int) {
  claim succeeds == are_long_enough(faces, least)

  for flap in faces {
    hinge = flap.hinge else continue
    check_leg(flap, flap, is_y: true, least: least)
    check_leg(flap, faces[hinge.parent], is_y: hinge.edge.runs_along_x, least: least)
  }
}

// `face` is the flap itself, or the face that it's on.
fn check_leg(flap: Face, face: Face, is_y: Bool, least: Int) {
  leg = if is_y { face.area.y.length() } else { face.area.x.length() }
  if leg < least {
    dimension = "the {face.dimension_name(is_y)} of {face.name} is {mm(leg)}"
    fail Refusal {
      line: flap.line,
      reason: "flap {flap.name} can't be bent: {dimension}, and the least leg is {mm(least)}",
    }
  }
}
