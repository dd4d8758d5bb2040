// What it means for the faces of a folded part to keep out of each other's way.
part of folded

// Whether some cubic hundredth is in both. Flaps may rest against each other.
spec fn share_space(a: Block, b: Block) -> Bool {
  any x: Int, y: Int, z: Int { a.fills(x, y, z) and b.fills(x, y, z) }
}

spec fn Block.fills(self, x: Int, y: Int, z: Int) -> Bool {
  @spans[0].low <= x < @spans[0].high
    and @spans[1].low <= y < @spans[1].high
    and @spans[2].low <= z < @spans[2].high
}

spec fn both_reach(a: Block, b: Block, axis: Axis, mark: Int) -> Bool {
  a.spans[Int(axis)].low <= mark <= a.spans[Int(axis)].high
    and b.spans[Int(axis)].low <= mark <= b.spans[Int(axis)].high
}

// Each point that's in both blocks is in the opening or on its edge.
spec fn Window.surrounds(self, a: Block, b: Block) -> Bool {
  (every depth: Int {
    if both_reach(a, b, @z, depth) { @through.low <= depth <= @through.high }
  })
    and every point: Point {
      if both_reach(a, b, @x, point.x) and both_reach(a, b, @y, point.y) { @cut.reaches(point) }
    }
}

// The opening is in one of the two faces, and has all the space that they would share.
spec fn Window.separates(self, faces: Clash, blocks: [Block]) -> Bool {
  (@cut.face == faces.earlier or @cut.face == faces.later) and every a in blocks {
    every b in blocks {
      if a.face == faces.earlier and b.face == faces.later and share_space(a, b) {
        @surrounds(a, b)
      }
    }
  }
}

spec fn meet_in_one_window(faces: Clash, blocks: [Block], windows: [Window]) -> Bool {
  any window in windows { window.separates(faces, blocks) }
}

spec fn ByFace.has_just(self, blocks: [Block], windows: [Window]) -> Bool {
  (every face: Size, block: Block {
    @blocks_of(face).has(block) == (blocks.has(block) and block.face == face)
  })
    and every face: Size, window: Window {
      @windows_of(face).has(window) == (windows.has(window) and window.cut.face == face)
    }
}

// Whether the two blocks share space, and no one opening has all that their faces share.
spec fn collide(a: Block, b: Block, blocks: [Block], windows: [Window]) -> Bool {
  share_space(a, b) and not meet_in_one_window(Clash.of(a.face, b.face), blocks, windows)
}

pub spec fn fill_no_space_twice(blocks: [Block], windows: [Window]) -> Bool {
  every j in 0..blocks.size {
    every i in 0..j { not collide(blocks[i], blocks[j], blocks, windows) }
  }
}

// Whether a block has metal in the cubic hundredth at this spot. It does unless its face has an
// opening with all of that cube in it.
spec fn Block.has_metal_at(self, spot: [Int; 3], windows: [Window]) -> Bool {
  @fills(spot[0], spot[1], spot[2])
    and not any window in windows { window.cut.face == @face and window.empties(spot) }
}

spec fn Window.empties(self, spot: [Int; 3]) -> Bool {
  (x, y, z) = (spot[Int(@x)], spot[Int(@y)], spot[Int(@z)])
  @through.low <= z < @through.high and every corner: Point {
    if x <= corner.x <= x + 1 and y <= corner.y <= y + 1 { @cut.reaches(corner) }
  }
}

// What the rule is for: whatever passes through an opening, no metal is where other metal is.
pub proof fn no_metal_is_in_one_place_twice(
  blocks: [Block],
  windows: [Window],
  i: Size,
  j: Size,
  spot: [Int; 3],
) {
  require fill_no_space_twice(blocks, windows), i < j < blocks.size
  claim not (blocks[i].has_metal_at(spot, windows) and blocks[j].has_metal_at(spot, windows))

  (a, b) = (blocks[i], blocks[j])
  if a.fills(spot[0], spot[1], spot[2]) and b.fills(spot[0], spot[1], spot[2]) {
    prove every window in windows {
      if window.surrounds(a, b) { window.empties(spot) }
    } by {
      prove both_reach(a, b, window.z, spot[Int(window.z)])
      prove both_reach(a, b, window.z, spot[Int(window.z)] + 1)
    }
  }
}
