import random
import ./samples { rect }

test "the search finds just what a look at every rectangle would, over several runs" (seed: u64) {
  var rng = random.new(seed), all = Boxes()
  for i in 0..3 * run + rng.below(3) - 1 {
    (x, y) = (i / 4 + rng.below(9), rng.below(20))
    all.push(rect(x, y, x + rng.below(5), y + rng.below(5)))
  }

  for _ in 0..50 {
    (x, y, distance) = (rng.below(220), rng.below(30), 1 + rng.below(4))
    from = rng.below(all.rects.size + 1)
    grown = rect(x - distance + 1, y - distance + 1, x + distance - 1, y + distance - 1)
    expect all.next_near(rect(x, y, x, y), distance, from)
      == all.rects[from..].find_where(other => other.touches(grown)).map(i => from + i)
  }
}
