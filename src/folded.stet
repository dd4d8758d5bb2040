// Folds a part up, to find flaps that would run into each other. The base lies in x and y, with its
// underside at z = 0.
import ./bend_table { Sheet }
import ./frame { Ruler }
import ./geometry { Rect, Span }
import ./overlap { Clash }
import ./part { Face, Hinge }
import ./relief { Shape }

type Axis = x | y | z

// One of a face's axes, and the axis of the folded part that it lies along.
data Heading { axis: Axis, ruler: Ruler = Ruler {} }

// A face's z runs through the sheet, from 0 on its underside to the thickness on its top.
data Pose { x: Heading, y: Heading, z: Heading }

// A box that a face fills, with a span for each Axis.
pub data Block { face: Size, spans: [Span; 3] }

fn Pose.block(self, face: Size, rect: Rect, through: Span) -> Block {
  var spans = [through; 3]
  for (heading, span) in [(@x, rect.x), (@y, rect.y), (@z, through)] {
    spans[Int(heading.axis)] = heading.ruler.span(span)
  }

  Block { face, spans }
}

// The pose of a flap on this face. The outside of the flap is level with the face's edge, and its
// height starts from the outside of the face. Bending up turns the flap's top inward.
fn Pose.beyond(self, area: Rect, hinge: Hinge, thickness: Int) -> Pose {
  edge = hinge.edge
  (along, across) = if edge.runs_along_x { (@x, @y) } else { (@y, @x) }
  (height, through) = match hinge.direction {
    :up => (@z.ruler, across.ruler.restart(edge.inset(area, 0), edge.side.opposite()))
    :down => (
      @z.ruler.restart(thickness, :low),
      across.ruler.restart(edge.inset(area, thickness), edge.side),
    )
  }

  Pose {
    x: along,
    y: Heading { axis: @z.axis, ruler: height },
    z: Heading { axis: across.axis, ruler: through },
  }
}

// Returns the space that the folded part takes up. A bend is taken to fill the box around its
// curve.
pub fn fold(faces: [Face], shapes: [Shape], sheet: Sheet) -> List<Block> {
  var poses = List<Pose>(), blocks = List<Block>()
  for index, face in faces {
    pose = if face.hinge is some(hinge) {
      poses[hinge.parent].beyond(faces[hinge.parent].area, hinge, sheet.thickness)
    } else {
      Pose { x: Heading { axis: :x }, y: Heading { axis: :y }, z: Heading { axis: :z } }
    }

    poses.push(pose)
    for rect in shapes[index].plate {
      blocks.push(pose.block(index, rect, Span { low: 0, high: sheet.thickness }))
    }

    if face.hinge is some(hinge) and shapes[index].bend is some(bend) {
      curve = match hinge.direction {
        :up => Span.between(0, sheet.setback())
        :down => Span.between(-sheet.radius, sheet.thickness)
      }

      blocks.push(pose.block(index, Rect { x: bend, y: Span.between(0, sheet.setback()) }, curve))
    }
  }

  blocks
}

// Whether some cubic hundredth is in both. Flaps may rest against each other.
spec fn share_space(a: Block, b: Block) -> Bool {
  any x: Int, y: Int, z: Int { a.fills(x, y, z) and b.fills(x, y, z) }
}

spec fn Block.fills(self, x: Int, y: Int, z: Int) -> Bool {
  @spans[0].low <= x < @spans[0].high
    and @spans[1].low <= y < @spans[1].high
    and @spans[2].low <= z < @spans[2].high
}

fn Block.overlaps(self, other: Block) -> Bool {
  claim result == share_space(self, other)

  spec x = max(@spans[0].low, other.spans[0].low)
  spec y = max(@spans[1].low, other.spans[1].low)
  spec z = max(@spans[2].low, other.spans[2].low)
  overlaps = @spans[0].overlaps(other.spans[0])
    and @spans[1].overlaps(other.spans[1])
    and @spans[2].overlaps(other.spans[2])
  prove if overlaps { @fills(x, y, z) and other.fills(x, y, z) }
  overlaps
}

pub spec fn fill_no_space_twice(blocks: [Block]) -> Bool {
  every j in 0..blocks.size {
    every i in 0..j { not share_space(blocks[i], blocks[j]) }
  }
}

pub fn find_clash(blocks: [Block]) -> Clash? {
  claim (result is none) == fill_no_space_twice(blocks)

  // The faces that are named do run into each other.
  claim if result is some(clash) {
    any j in 0..blocks.size {
      any i in 0..j {
        clash.is_between(blocks[i].face, blocks[j].face) and share_space(blocks[i], blocks[j])
      }
    }
  }

  for j, block in blocks {
    for i in 0..j {
      if blocks[i].overlaps(block) { return Clash.of(blocks[i].face, block.face) }
    }
  }

  none
}
