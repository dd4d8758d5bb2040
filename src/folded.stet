// Folds a part up, to find flaps that would run into each other. The base lies in x and y, with its
// underside at z = 0.
import ./bend_table { Sheet }
import ./frame { Ruler }
import ./geometry { Point, Rect, Span }
import ./openings { Cut }
import ./overlap { Clash }
import ./part { Face, Hinge, Opening }
import ./relief { Shape }

type Axis = x | y | z

// One of a face's axes, and the axis of the folded part that it lies along.
data Heading { axis: Axis, ruler: Ruler = Ruler {} }

// A face's z runs through the sheet, from 0 on its underside to the thickness on its top.
data Pose { x: Heading, y: Heading, z: Heading }

// A box that a face fills, with a span for each Axis.
pub data Block { face: Size, spans: [Span; 3] }

fn Pose.block(self, face: Size, rect: Rect, through: Span) -> Block {
  var spans = [through; 3]
  for (heading, span) in [(@x, rect.x), (@y, rect.y), (@z, through)] {
    spans[Int(heading.axis)] = heading.ruler.span(span)
  }

  Block { face, spans }
}

// The pose of a flap on this face. The outside of the flap is level with the face's edge, and its
// height starts from the outside of the face. Bending up turns the flap's top inward.
fn Pose.beyond(self, area: Rect, hinge: Hinge, thickness: Int) -> Pose {
  edge = hinge.edge
  (along, across) = if edge.runs_along_x { (@x, @y) } else { (@y, @x) }
  (height, through) = match hinge.direction {
    :up => (@z.ruler, across.ruler.restart(edge.inset(area, 0), edge.side.opposite()))
    :down => (
      @z.ruler.restart(thickness, :low),
      across.ruler.restart(edge.inset(area, thickness), edge.side),
    )
  }

  Pose {
    x: along,
    y: Heading { axis: @z.axis, ruler: height },
    z: Heading { axis: across.axis, ruler: through },
  }
}

fn poses_of(faces: [Face], sheet: Sheet) -> List<Pose> {
  var poses = List<Pose>()
  for face in faces {
    pose = if face.hinge is some(hinge) {
      poses[hinge.parent].beyond(faces[hinge.parent].area, hinge, sheet.thickness)
    } else {
      Pose { x: Heading { axis: :x }, y: Heading { axis: :y }, z: Heading { axis: :z } }
    }

    poses.push(pose)
  }

  poses
}

// Returns the space that the folded part would take up with no openings. A bend is taken to fill
// the box around its curve.
pub fn fold(faces: [Face], shapes: [Shape], sheet: Sheet) -> List<Block> {
  poses = poses_of(faces, sheet)
  var blocks = List<Block>()
  for index, face in faces {
    pose = poses[index]
    for rect in shapes[index].plate {
      blocks.push(pose.block(index, rect, Span { low: 0, high: sheet.thickness }))
    }

    if face.hinge is some(hinge) and shapes[index].bend is some(bend) {
      curve = match hinge.direction {
        :up => Span.between(0, sheet.setback())
        :down => Span.between(-sheet.radius, sheet.thickness)
      }

      blocks.push(pose.block(index, Rect { x: bend, y: Span.between(0, sheet.setback()) }, curve))
    }
  }

  blocks
}

// Whether some cubic hundredth is in both. Flaps may rest against each other.
spec fn share_space(a: Block, b: Block) -> Bool {
  any x: Int, y: Int, z: Int { a.fills(x, y, z) and b.fills(x, y, z) }
}

spec fn Block.fills(self, x: Int, y: Int, z: Int) -> Bool {
  @spans[0].low <= x < @spans[0].high
    and @spans[1].low <= y < @spans[1].high
    and @spans[2].low <= z < @spans[2].high
}

fn Block.overlaps(self, other: Block) -> Bool {
  claim result == share_space(self, other)

  spec x = max(@spans[0].low, other.spans[0].low)
  spec y = max(@spans[1].low, other.spans[1].low)
  spec z = max(@spans[2].low, other.spans[2].low)
  overlaps = @spans[0].overlaps(other.spans[0])
    and @spans[1].overlaps(other.spans[1])
    and @spans[2].overlaps(other.spans[2])
  prove if overlaps { @fills(x, y, z) and other.fills(x, y, z) }
  overlaps
}

// The space that an opening leaves in the folded part. The cut is in the coordinates of the axes
// `x` and `y`, and goes `through` its face on `z`.
pub data Window { cut: Cut, through: Span, x: Axis, y: Axis, z: Axis }

// The openings as they were ordered, whatever the kerf. One whose dimensions make no shape is left
// out, and refused later.
pub fn place_openings(faces: [Face], ordered: [Opening], sheet: Sheet) -> List<Window> {
  poses = poses_of(faces, sheet)
  ordered.filter_map(opening => {
    (width, height, diameter) = opening.form.dimensions()
    if min(width, height) <= 0 or not (0 <= diameter <= min(width, height)) { return none }

    pose = poses[opening.face]
    center = Point { x: pose.x.ruler.at(opening.center.x), y: pose.y.ruler.at(opening.center.y) }
    Window {
      cut: Cut { face: opening.face, center, width, height, diameter },
      through: pose.z.ruler.span(Span { low: 0, high: sheet.thickness }),
      x: pose.x.axis,
      y: pose.y.axis,
      z: pose.z.axis,
    }
  })
}

spec fn Block.reaches(self, axis: Axis, mark: Int) -> Bool {
  @spans[Int(axis)].low <= mark <= @spans[Int(axis)].high
}

// Each point that's in both blocks is in the opening or on its edge.
spec fn Window.surrounds(self, a: Block, b: Block) -> Bool {
  every point: Point, depth: Int {
    if a.reaches(@x, point.x)
        and a.reaches(@y, point.y)
        and a.reaches(@z, depth)
        and b.reaches(@x, point.x)
        and b.reaches(@y, point.y)
        and b.reaches(@z, depth) {
      @cut.reaches(point) and @through.low <= depth <= @through.high
    }
  }
}

spec fn Window.parts(self, a: Block, b: Block) -> Bool { not share_space(a, b) or @surrounds(a, b) }

fn Window.has_all_shared_by(self, a: Block, b: Block) -> Bool {
  claim result == @parts(a, b)

  if not a.overlaps(b) { return true }

  depth = a.shared_span(b, @z)
  @through.low <= depth.low
    and depth.high <= @through.high
    and @cut.contains(Rect { x: a.shared_span(b, @x), y: a.shared_span(b, @y) })
}

fn Block.shared_span(self, other: Block, axis: Axis) -> Span {
  @spans[Int(axis)].intersection(other.spans[Int(axis)])
}

// All the space that two faces would share is inside a single opening of either one.
spec fn meet_in_one_window(faces: Clash, blocks: [Block], windows: [Window]) -> Bool {
  any window in windows {
    (window.cut.face == faces.earlier or window.cut.face == faces.later) and every a in blocks {
      every b in blocks {
        if a.face == faces.earlier and b.face == faces.later { window.parts(a, b) }
      }
    }
  }
}

fn is_let_through(
  faces: Clash,
  blocks: Map<Size, List<Block>>,
  windows: Map<Size, List<Window>>,
) -> Bool {
  var pairs = List<(Block, Block)>()
  for a in blocks[faces.earlier] {
    for b in blocks[faces.later] {
      if a.overlaps(b) { pairs.push((a, b)) }
    }
  }

  [faces.earlier, faces.later].any(face => {
    windows.get(face) is some(own)
      and own.any(window => pairs.all(((a, b)) => window.has_all_shared_by(a, b)))
  })
}

pub spec fn fill_no_space_twice(blocks: [Block], windows: [Window]) -> Bool {
  every j in 0..blocks.size {
    every i in 0..j {
      if share_space(blocks[i], blocks[j]) {
        meet_in_one_window(Clash.of(blocks[i].face, blocks[j].face), blocks, windows)
      }
    }
  }
}

pub fn find_clash(blocks: [Block], windows: [Window]) -> Clash? {
  claim (result is none) == fill_no_space_twice(blocks, windows)

  // The faces that are named do run into each other, and no opening lets one through.
  claim if result is some(clash) {
    not meet_in_one_window(clash, blocks, windows) and any j in 0..blocks.size {
      any i in 0..j {
        clash.is_between(blocks[i].face, blocks[j].face) and share_space(blocks[i], blocks[j])
      }
    }
  }

  blocks_by_face = blocks.group_by(block => block.face)
  windows_by_face = windows.group_by(window => window.cut.face)
  var checked = Set<Clash>()
  for j, block in blocks {
    for i in 0..j {
      if not blocks[i].overlaps(block) { continue }

      faces = Clash.of(blocks[i].face, block.face)
      if checked.add(faces) and not is_let_through(faces, blocks_by_face, windows_by_face) {
        return faces
      }
    }
  }

  none
}
