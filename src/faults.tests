// Finds what's wrong with a part, by looking through the plain model one square or cube at a time.
import ./model { Bounds, Milled, Model, Vector, mm }
import ./narrow_gaps
import ./part { Opening, Part }
import ./thin_metal

// Each way of refusing the part that would be right. If there's none, it can be made.
pub fn of(part: Part) -> List<Text> {
  {
    plain = model.of(part)
    model.refuse_if_any(clashes(plain, meet_on_sheet, "overlaps or touches", "in the flat pattern"))
    model.refuse_if_any(clashes(plain, collide, "overlaps", "once the part is folded"))
    var milled = List<Milled>()
    for opening in part.openings {
      place =
        "x={mm(opening.center.x)} y={mm(opening.center.y)} on {plain.panels[opening.face].name}"
      start = "{opening.line}: the {model.kind_of(opening)} at {place}"
      model.refuse_if_any(form_faults(opening, part.sheet.kerf).map(reason => "{start} {reason}"))

      cleared = plain.mill(opening)
      reasons = place_faults(plain, opening, cleared, milled)
      model.refuse_if_any(reasons.map(reason => "{start} {reason}"))
      milled.push(cleared)
    }

    model.refuse_if_any(short_legs(plain).first_items(1))
    model.refuse_if_any(thin_metal.faults(plain))
    model.refuse_if_any(narrow_gaps.faults(plain))
  } catch e {
    return e.messages
  }

  []
}

fn clashes(
  plain: Model,
  clash: fn(Model, Size, Size) -> Bool,
  verb: Str,
  place: Str,
) -> List<Text> {
  var messages = List<Text>()
  for later, flap in plain.panels {
    for earlier, other in plain.panels[..later] {
      if clash(plain, earlier, later) {
        messages.push("{flap.line}: flap {flap.name} {verb} {other.name} {place}")
      }
    }
  }

  messages
}

// Whether any cube of `a` passes the test, among those that are in `b` or within `margin` of it.
fn any_cube(a: Bounds, b: Bounds, margin: Int, passes: fn(Vector) -> Bool) -> Bool {
  for z in max(a.low[2], b.low[2] - margin)..min(a.high[2], b.high[2] + margin) {
    for y in max(a.low[1], b.low[1] - margin)..min(a.high[1], b.high[1] + margin) {
      for x in max(a.low[0], b.low[0] - margin)..min(a.high[0], b.high[0] + margin) {
        if passes([x, y, z]) { return true }
      }
    }
  }

  false
}

// Two faces may touch only where one's curve joins the other's plate.
fn meet_on_sheet(plain: Model, earlier: Size, later: Size) -> Bool {
  is_parent = plain.panels[later].hinge?.parent == earlier
  any_cube(plain.flat_bounds(later), plain.flat_bounds(earlier), 1, cube => {
    mine = plain.stuff_on_sheet(later, cube[0], cube[1])
    if mine == :air { return false }

    for dx in -1..=1 {
      for dy in -1..=1 {
        theirs = plain.stuff_on_sheet(earlier, cube[0] + dx, cube[1] + dy)
        is_joint = is_parent and mine == :curve and theirs == :plate and (dx, dy) != (0, 0)
        if theirs != :air and not is_joint { return true }
      }
    }

    false
  })
}

fn collide(plain: Model, earlier: Size, later: Size) -> Bool {
  cubes = shared_cubes(plain, earlier, later)
  not cubes.is_empty() and not plain.part.openings.any(opening => {
    [earlier, later].has(opening.face) and clears_all(plain, opening, cubes)
  })
}

// What two folded faces would both fill, if neither had openings.
pub fn shared_cubes(plain: Model, a: Size, b: Size) -> List<Vector> {
  var cubes = List<Vector>()
  _ = any_cube(folded_bounds(plain, a), folded_bounds(plain, b), 0, cube => {
    if fills(plain, a, cube) and fills(plain, b, cube) { cubes.push(cube) }
    false
  })

  cubes
}

// Whether each cube is within the thickness of the face, and the cutter gets to its four corners.
fn clears_all(plain: Model, opening: Opening, cubes: [Vector]) -> Bool {
  if not form_faults(opening, kerf: 0).is_empty() { return false }

  (panel, cleared) = (plain.panels[opening.face], plain.mill(opening))
  cubes.all(cube => {
    cell = panel.folded.cell(cube)
    0 <= cell[2] < plain.part.sheet.thickness
      and [(0, 0), (0, 1), (1, 0), (1, 1)].all(((dx, dy)) => {
        corner = panel.flat.point(cell[0] + dx, cell[1] + dy)
        cleared.spots.any(((x, y)) => {
          (2 * corner[0] - x).pow(2) + (2 * corner[1] - y).pow(2) <= cleared.diameter.pow(2)
        })
      })
  })
}

fn folded_bounds(plain: Model, face: Size) -> Bounds {
  panel = plain.panels[face]
  Bounds.between(
    panel.folded.point(panel.from, 0, -plain.part.sheet.radius),
    panel.folded.point(panel.to, panel.height, plain.setback),
  )
}

// A bend fills the square around its curve, which is on the side that the flap was bent toward.
fn fills(plain: Model, face: Size, cube: Vector) -> Bool {
  panel = plain.panels[face]
  cell = panel.folded.cell(cube)
  (x, y, z) = (cell[0], cell[1], cell[2])
  thickness = plain.part.sheet.thickness
  if panel.bend.0 <= x < panel.bend.1 and 0 <= y < plain.setback {
    from_outside = if panel.hinge?.direction == :up { z } else { thickness - 1 - z }
    return 0 <= from_outside < plain.setback
  }

  0 <= z < thickness and plain.stuff(face, x, y) == :plate
}

// The least `reach_to` any square that passes the test, of those within `limit` of the opening.
fn nearest(cleared: Milled, limit: Int, passes: fn(Int, Int) -> Bool) -> Int? {
  (center, range) = (cleared.center, cleared.extent + limit)
  var reaches = List<Int>()
  for y in center[1] - range - 1..=center[1] + range {
    for x in center[0] - range - 1..=center[0] + range {
      if passes(x, y) { reaches.push(cleared.reach_to(x, y)) }
    }
  }

  reaches.min()
}

fn form_faults(opening: Opening, kerf: Int) -> List<Text> {
  (kind, width, height, diameter) = model.measure(opening)
  limit = if kerf > 0 { "{mm(kerf)}, which is the kerf" } else { "0" }
  if width <= kerf {
    return ["needs a {if kind == "hole" { "diameter" } else { "width" }} of more than {limit}"]
  }

  if height <= kerf { return ["needs a height of more than {limit}"] }
  if diameter < 0 or diameter > width or diameter > height {
    return ["needs a radius from 0 to half its smaller dimension"]
  }

  []
}

// `earlier` has an item for each of the part's openings before this one.
fn place_faults(plain: Model, opening: Opening, cleared: Milled, earlier: [Milled]) -> List<Text> {
  panel = plain.panels[opening.face]
  if not (panel.from <= opening.center.x <= panel.to and 0 <= opening.center.y <= panel.height) {
    x = "{mm(panel.from)} to {mm(panel.to)}"
    return ["is off that face, where x is {x} and y is 0.00 to {mm(panel.height)}"]
  }

  // A bend that's too near has to be named, whatever else is wrong.
  near_bends = bend_faults(plain, opening.face, cleared)
  if not near_bends.is_empty() { return near_bends }

  is_in_face = [(0, 0), (0, 1), (1, 0), (1, 1)].any(((left, down)) => {
    plain.stuff_on_sheet(opening.face, cleared.center[0] - left, cleared.center[1] - down) != :air
  })

  air = nearest(cleared, 0, (x, y) => is_air(plain, x, y))
  if not is_in_face or (air is some(reach) and reach <= cleared.diameter.pow(2)) {
    return ["breaks through an edge or a relief"]
  }

  var reasons = List<Text>()
  for index, other in earlier {
    reach = cleared.reach_between(other, 0) else continue
    if reach <= (cleared.diameter + other.diameter).pow(2) {
      named = plain.part.openings[index]
      reasons.push("runs into the {model.kind_of(named)} on line {named.line}")
    }
  }

  reasons
}

fn is_air(plain: Model, x: Int, y: Int) -> Bool {
  for face in 0..plain.panels.size {
    if plain.stuff_on_sheet(face, x, y) != :air { return false }
  }

  true
}

fn bend_faults(plain: Model, face: Size, cleared: Milled) -> List<Text> {
  clearance = plain.part.sheet.hole_clearance
  var reasons = List<Text>()
  for index, flap in plain.panels {
    if index != face and flap.hinge?.parent != face { continue }

    reach = nearest(cleared, clearance, (x, y) => plain.stuff_on_sheet(index, x, y) == :curve)
      else continue

    // A cutter with no diameter takes metal only where it's inside a square.
    is_in_curve = cleared.spots.any(((x, y)) => {
      x % 2 != 0 and y % 2 != 0 and plain.stuff_on_sheet(index, (x - 1) / 2, (y - 1) / 2) == :curve
    })

    if not is_in_curve and reach >= (cleared.diameter + 2 * clearance).pow(2) { continue }

    var gap = -1
    while (cleared.diameter + 2 * (gap + 1)).pow(2) <= reach { gap += 1 }
    how_near = if gap < 0 or is_in_curve { "cuts into" } else { "is {mm(gap)} from" }
    reasons.push("{how_near} the bend of flap {flap.name}, and has to stay {mm(clearance)} clear")
  }

  reasons
}

// Each face at a bend is measured from the outside of that bend to its own far side.
fn short_legs(plain: Model) -> List<Text> {
  least = plain.part.sheet.least_leg
  var messages = List<Text>()
  for flap in plain.panels {
    hinge = flap.hinge else continue
    parent = plain.panels[hinge.parent]
    (name, across) = if hinge.edge is :left | :right {
      ("width", parent.to - parent.from)
    } else {
      (if hinge.parent == 0 { "depth" } else { "height" }, parent.height)
    }

    for (what, leg) in [
      ("height of {flap.name}", flap.height),
      ("{name} of {parent.name}", across),
    ] {
      if leg >= least { continue }

      figures = "the {what} is {mm(leg)}, and the least leg is {mm(least)}"
      messages.push("{flap.line}: flap {flap.name} can't be bent: {figures}")
    }
  }

  messages
}
