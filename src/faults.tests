// Finds what's wrong with a part, by looking through the plain model one square or cube at a time.
import ./model { Bounds, Model, Vector, mm }
import ./part { Opening, Part }
import ./thin_metal

// Each way of refusing the part that would be right. If there's none, it can be made.
pub fn of(part: Part) -> List<Text> {
  {
    plain = model.of(part)
    model.refuse_if_any(clashes(plain, meet_on_sheet, "overlaps or touches", "in the flat pattern"))
    model.refuse_if_any(clashes(plain, collide, "overlaps", "once the part is folded"))
    for index, hole in part.openings {
      place = "x={mm(hole.center.x)} y={mm(hole.center.y)} on {plain.panels[hole.face].name}"
      reasons = hole_faults(plain, hole, part.openings[..index])
      model.refuse_if_any(reasons.map(reason => "{hole.line}: the hole at {place} {reason}"))
    }

    model.refuse_if_any(short_legs(plain).first_items(1))
    model.refuse_if_any(thin_metal.faults(plain))
  } catch e {
    return e.messages
  }

  []
}

fn clashes(
  plain: Model,
  clash: fn(Model, Size, Size) -> Bool,
  verb: Str,
  place: Str,
) -> List<Text> {
  var messages = List<Text>()
  for later, flap in plain.panels {
    for earlier, other in plain.panels[..later] {
      if clash(plain, earlier, later) {
        messages.push("{flap.line}: flap {flap.name} {verb} {other.name} {place}")
      }
    }
  }

  messages
}

// Whether any cube of `a` passes the test, among those that are in `b` or within `margin` of it.
fn any_cube(a: Bounds, b: Bounds, margin: Int, passes: fn(Vector) -> Bool) -> Bool {
  for z in max(a.low[2], b.low[2] - margin)..min(a.high[2], b.high[2] + margin) {
    for y in max(a.low[1], b.low[1] - margin)..min(a.high[1], b.high[1] + margin) {
      for x in max(a.low[0], b.low[0] - margin)..min(a.high[0], b.high[0] + margin) {
        if passes([x, y, z]) { return true }
      }
    }
  }

  false
}

// Two faces may touch only where one's curve joins the other's plate.
fn meet_on_sheet(plain: Model, earlier: Size, later: Size) -> Bool {
  is_parent = plain.panels[later].hinge?.parent == earlier
  any_cube(plain.flat_bounds(later), plain.flat_bounds(earlier), 1, cube => {
    mine = plain.stuff_on_sheet(later, cube[0], cube[1])
    if mine == :air { return false }

    for dx in -1..=1 {
      for dy in -1..=1 {
        theirs = plain.stuff_on_sheet(earlier, cube[0] + dx, cube[1] + dy)
        is_joint = is_parent and mine == :curve and theirs == :plate and (dx, dy) != (0, 0)
        if theirs != :air and not is_joint { return true }
      }
    }

    false
  })
}

fn collide(plain: Model, earlier: Size, later: Size) -> Bool {
  any_cube(folded_bounds(plain, earlier), folded_bounds(plain, later), 0, cube => {
    fills(plain, earlier, cube) and fills(plain, later, cube)
  })
}

fn folded_bounds(plain: Model, face: Size) -> Bounds {
  panel = plain.panels[face]
  Bounds.between(
    panel.folded.point(panel.from, 0, -plain.part.sheet.radius),
    panel.folded.point(panel.to, panel.height, plain.setback),
  )
}

// A bend fills the square around its curve, which is on the side that the flap was bent toward.
fn fills(plain: Model, face: Size, cube: Vector) -> Bool {
  panel = plain.panels[face]
  cell = panel.folded.cell(cube)
  (x, y, z) = (cell[0], cell[1], cell[2])
  thickness = plain.part.sheet.thickness
  if panel.bend.0 <= x < panel.bend.1 and 0 <= y < plain.setback {
    from_outside = if panel.hinge?.direction == :up { z } else { thickness - 1 - z }
    return 0 <= from_outside < plain.setback
  }

  0 <= z < thickness and plain.stuff(face, x, y) == :plate
}

// Four times the square of the distance from a point to the nearest part of a square. That compares
// with the square of a diameter.
fn reach_to(point: Vector, x: Int, y: Int) -> Int {
  dx = max(max(x - point[0], point[0] - x - 1), 0)
  dy = max(max(y - point[1], point[1] - y - 1), 0)
  4 * (dx * dx + dy * dy)
}

// The least `reach_to` any square that passes the test, and is at most `limit` away in x and y.
fn nearest(point: Vector, limit: Int, passes: fn(Int, Int) -> Bool) -> Int? {
  var reaches = List<Int>()
  for y in point[1] - limit - 1..=point[1] + limit {
    for x in point[0] - limit - 1..=point[0] + limit {
      if passes(x, y) { reaches.push(reach_to(point, x, y)) }
    }
  }

  reaches.min()
}

fn center_of(plain: Model, hole: Opening) -> Vector {
  plain.panels[hole.face].flat.point(hole.center.x, hole.center.y)
}

fn hole_faults(plain: Model, hole: Opening, earlier: [Opening]) -> List<Text> {
  panel = plain.panels[hole.face]
  if model.diameter_of(hole) <= 0 { return ["needs a diameter of more than 0"] }
  if not (panel.from <= hole.center.x <= panel.to and 0 <= hole.center.y <= panel.height) {
    x = "{mm(panel.from)} to {mm(panel.to)}"
    return ["is off that face, where x is {x} and y is 0.00 to {mm(panel.height)}"]
  }

  // A bend that's too near has to be named, whatever else is wrong.
  near_bends = bend_faults(plain, hole)
  if not near_bends.is_empty() { return near_bends }

  center = center_of(plain, hole)
  own = nearest(center, 0, (x, y) => plain.stuff_on_sheet(hole.face, x, y) != :air)
  air = nearest(center, model.diameter_of(hole) / 2, (x, y) => is_air(plain, x, y))
  if own is none or (air is some(reach) and reach <= model.diameter_of(hole).pow(2)) {
    return ["breaks through an edge or a relief"]
  }

  earlier.filter_map(other => {
    there = center_of(plain, other)
    reach = 4 * ((there[0] - center[0]).pow(2) + (there[1] - center[1]).pow(2))
    if reach > (model.diameter_of(hole) + model.diameter_of(other)).pow(2) { return none }
    "runs into the hole on line {other.line}"
  })
}

fn is_air(plain: Model, x: Int, y: Int) -> Bool {
  for face in 0..plain.panels.size {
    if plain.stuff_on_sheet(face, x, y) != :air { return false }
  }

  true
}

fn bend_faults(plain: Model, hole: Opening) -> List<Text> {
  clearance = plain.part.sheet.hole_clearance
  var reasons = List<Text>()
  for index, flap in plain.panels {
    if index != hole.face and flap.hinge?.parent != hole.face { continue }

    to_curve = nearest(center_of(plain, hole), model.diameter_of(hole) / 2 + clearance, (x, y) => {
      plain.stuff_on_sheet(index, x, y) == :curve
    })

    reach = to_curve else continue
    if reach >= (model.diameter_of(hole) + 2 * clearance).pow(2) { continue }

    var gap = -1
    while (model.diameter_of(hole) + 2 * (gap + 1)).pow(2) <= reach { gap += 1 }
    how_near = if gap < 0 { "cuts into" } else { "is {mm(gap)} from" }
    reasons.push("{how_near} the bend of flap {flap.name}, and has to stay {mm(clearance)} clear")
  }

  reasons
}

// Each face at a bend is measured from the outside of that bend to its own far side.
fn short_legs(plain: Model) -> List<Text> {
  least = plain.part.sheet.least_leg
  var messages = List<Text>()
  for flap in plain.panels {
    hinge = flap.hinge else continue
    parent = plain.panels[hinge.parent]
    (name, across) = if hinge.edge is :left | :right {
      ("width", parent.to - parent.from)
    } else {
      (if hinge.parent == 0 { "depth" } else { "height" }, parent.height)
    }

    for (what, leg) in [
      ("height of {flap.name}", flap.height),
      ("{name} of {parent.name}", across),
    ] {
      if leg >= least { continue }

      figures = "the {what} is {mm(leg)}, and the least leg is {mm(least)}"
      messages.push("{flap.line}: flap {flap.name} can't be bent: {figures}")
    }
  }

  messages
}
