// Folds a part up, to find flaps that would run into each other. The base lies in x and y, with its
// underside at z = 0.
part folded_rules

import ./bend_table { Sheet }
import ./frame { Ruler }
import ./geometry { Point, Rect, Span }
import ./openings { Cut }
import ./overlap { Clash }
import ./part { Face, Hinge, Opening }
import ./relief { Shape }

type Axis = x | y | z

// One of a face's axes, and the axis of the folded part that it lies along.
data Heading { axis: Axis, ruler: Ruler = Ruler {} }

// A face's z runs through the sheet, from 0 on its underside to the thickness on its top.
data Pose { x: Heading, y: Heading, z: Heading }

// A box that a face fills, with a span for each Axis.
pub data Block { face: Size, spans: [Span; 3] }

fn Pose.block(self, face: Size, rect: Rect, through: Span) -> Block {
  var spans = [through; 3]
  for (heading, span) in [(@x, rect.x), (@y, rect.y), (@z, through)] {
    spans[Int(heading.axis)] = heading.ruler.span(span)
  }

  Block { face, spans }
}

// The pose of a flap on this face. The outside of the flap is level with the face's edge, and its
// height starts from the outside of the face. Bending up turns the flap's top inward.
fn Pose.beyond(self, area: Rect, hinge: Hinge, thickness: Int) -> Pose {
  edge = hinge.edge
  (along, across) = if edge.runs_along_x { (@x, @y) } else { (@y, @x) }
  (height, through) = match hinge.direction {
    :up => (@z.ruler, across.ruler.restart(edge.inset(area, 0), edge.side.opposite()))
    :down => (
      @z.ruler.restart(thickness, :low),
      across.ruler.restart(edge.inset(area, thickness), edge.side),
    )
  }

  Pose {
    x: along,
    y: Heading { axis: @z.axis, ruler: height },
    z: Heading { axis: across.axis, ruler: through },
  }
}

fn poses_of(faces: [Face], sheet: Sheet) -> List<Pose> {
  var poses = List<Pose>()
  for face in faces {
    pose = if face.hinge is some(hinge) {
      poses[hinge.parent].beyond(faces[hinge.parent].area, hinge, sheet.thickness)
    } else {
      Pose { x: Heading { axis: :x }, y: Heading { axis: :y }, z: Heading { axis: :z } }
    }

    poses.push(pose)
  }

  poses
}

// Returns the space that the folded part would take up with no openings. A bend is taken to fill
// the box around its curve.
pub fn fold(faces: [Face], shapes: [Shape], sheet: Sheet) -> List<Block> {
  poses = poses_of(faces, sheet)
  var blocks = List<Block>()
  for index, face in faces {
    pose = poses[index]
    for rect in shapes[index].plate {
      blocks.push(pose.block(index, rect, Span { low: 0, high: sheet.thickness }))
    }

    if face.hinge is some(hinge) and shapes[index].bend is some(bend) {
      curve = match hinge.direction {
        :up => Span.between(0, sheet.setback())
        :down => Span.between(-sheet.radius, sheet.thickness)
      }

      blocks.push(pose.block(index, Rect { x: bend, y: Span.between(0, sheet.setback()) }, curve))
    }
  }

  blocks
}

fn Block.overlaps(self, other: Block) -> Bool {
  claim result == share_space(self, other)

  spec x = max(@spans[0].low, other.spans[0].low)
  spec y = max(@spans[1].low, other.spans[1].low)
  spec z = max(@spans[2].low, other.spans[2].low)
  overlaps = @spans[0].overlaps(other.spans[0])
    and @spans[1].overlaps(other.spans[1])
    and @spans[2].overlaps(other.spans[2])
  prove if overlaps { @fills(x, y, z) and other.fills(x, y, z) }
  overlaps
}

// The space that an opening leaves in the folded part. The cut is in the coordinates of the axes
// `x` and `y`, and goes `through` its face on `z`.
pub data Window { cut: Cut, through: Span, x: Axis, y: Axis, z: Axis }

// The openings as they were ordered, whatever the kerf. One whose dimensions make no shape is left
// out, and refused later.
pub fn place_openings(faces: [Face], ordered: [Opening], sheet: Sheet) -> List<Window> {
  poses = poses_of(faces, sheet)
  ordered.filter_map(opening => {
    pose = poses[opening.face]
    center = Point { x: pose.x.ruler.at(opening.center.x), y: pose.y.ruler.at(opening.center.y) }
    Window {
      cut: try Cut.at(opening.face, center, opening.form.dimensions()),
      through: pose.z.ruler.span(Span { low: 0, high: sheet.thickness }),
      x: pose.x.axis,
      y: pose.y.axis,
      z: pose.z.axis,
    }
  })
}

fn Window.contains_overlap(self, a: Block, b: Block) -> Bool {
  claim if share_space(a, b) { result == @surrounds(a, b) }

  depth = shared_span(a, b, @z)
  prove both_reach(a, b, @z, depth.low) and both_reach(a, b, @z, depth.high)
  @through.low <= depth.low
    and depth.high <= @through.high
    and @cut.contains(Rect { x: shared_span(a, b, @x), y: shared_span(a, b, @y) })
}

fn shared_span(a: Block, b: Block, axis: Axis) -> Span {
  a.spans[Int(axis)].intersection(b.spans[Int(axis)])
}

// Each face's own blocks and windows, since thousands of flaps may pass through as many openings.
data ByFace { blocks: Map<Size, List<Block>>, windows: Map<Size, List<Window>> }

fn ByFace.blocks_of(self, face: Size) -> [Block] {
  if @blocks.get(face) is some(own) { own } else { [] }
}

fn ByFace.windows_of(self, face: Size) -> [Window] {
  if @windows.get(face) is some(own) { own } else { [] }
}

fn ByFace.of(blocks: [Block], windows: [Window]) -> ByFace {
  claim result.has_just(blocks, windows)

  ByFace {
    blocks: blocks.group_by(block => block.face),
    windows: windows.group_by(window => window.cut.face),
  }
}

fn ByFace.has_window_for(self, faces: Clash) -> Bool {
  claim every blocks: List<Block>, windows: List<Window> {
    if @has_just(blocks, windows) { result == meet_in_one_window(faces, blocks, windows) }
  }

  pairs = overlapping_pairs(@blocks_of(faces.earlier), @blocks_of(faces.later))
  one_contains_all(@windows_of(faces.earlier), pairs)
    or one_contains_all(@windows_of(faces.later), pairs)
}

fn one_contains_all(windows: [Window], pairs: [(Block, Block)]) -> Bool {
  proved require every pair in pairs { share_space(pair.0, pair.1) }
  claim result == any window in windows {
    every pair in pairs { window.surrounds(pair.0, pair.1) }
  }

  windows.any(window => pairs.all(((a, b)) => window.contains_overlap(a, b)))
}

fn overlapping_pairs(first: [Block], second: [Block]) -> List<(Block, Block)> {
  claim every a: Block, b: Block {
    result.has((a, b)) == (first.has(a) and second.has(b) and share_space(a, b))
  }

  first.flat_map(a => second.filter(b => a.overlaps(b)).map(b => (a, b)))
}

pub fn find_clash(blocks: [Block], windows: [Window]) -> Clash? {
  claim (result is none) == fill_no_space_twice(blocks, windows)

  // The faces that are named do run into each other, and no opening lets one through.
  claim if result is some(clash) {
    not meet_in_one_window(clash, blocks, windows) and any j in 0..blocks.size {
      any i in 0..j {
        clash.is_between(blocks[i].face, blocks[j].face) and share_space(blocks[i], blocks[j])
      }
    }
  }

  by_face = ByFace.of(blocks, windows)
  var checked = Set<Clash>()
  for j, block in blocks {
    invariant every faces in checked { meet_in_one_window(faces, blocks, windows) }
    invariant every done in 0..j {
      every i in 0..done { not collide(blocks[i], blocks[done], blocks, windows) }
    }

    for i in 0..j {
      invariant every done in 0..i { not collide(blocks[done], block, blocks, windows) }

      if not blocks[i].overlaps(block) { continue }

      faces = Clash.of(blocks[i].face, block.face)
      if checked.add(faces) and not by_face.has_window_for(faces) { return faces }
    }
  }

  none
}
