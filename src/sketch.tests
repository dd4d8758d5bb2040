import ./bend_numbers
import ./bend_table { Sheet }
import ./bending_sheet { page, page_for, z_bracket }
import ./part { Part }
import ./random_parts
import ./samples { base_with, flap, steel }

test "the sketch shows which way each bend goes" {
  html = page("z", 1, pattern.unfold(z_bracket()))
  expect html.contains(`<line x1="7.25" y1="14.12" x2="107.25" y2="14.12" stroke="#c5221f"`)
  expect html.contains(`<line x1="8.12" y1="91.50" x2="8.12" y2="61.50" stroke="#0b57d0"`)
}

test "a long shelf shows all four of its numbers, at full size" {
  html = page_for("""
    part p material=steel thickness=1
    base width=2400 depth=300
    flap left on=base edge=left height=15
    flap right on=base edge=right height=15
    flap front on=base edge=front height=15
    flap lip on=front edge=tip height=10 bend=down
    size a
    """)
  expect html.contains("The blank is 2426.40 by 321.40.")
  _ = bend_numbers.expect_numbers(html)
  expect html.contains(`viewBox="-58.32 -58.32 2543.04 438.04"`) and html.count(`r="38.88"`) == 4
}

const tray: Str = embed "../examples/tray.part"

test "a long tray shows all ten of its numbers, at full size" {
  (thickness, radius) = each((100, "33.52"), (150, "33.44"))
  html = page_for("{tray}size long W=2000 D=100 H=30", thickness)
  expect html.count("r=\"{radius}\"") == 10
  _ = bend_numbers.expect_numbers(html)
}

// Stretches a random part's base up to a million times, which crowds its bends together. Returns
// how many of its numbers have a leader, unless the stretched part is refused.
fn leaders_when_stretched(seed: u64) -> Int? {
  part = random_parts.accepted(seed)
  (along, across) = (Int(seed % 21), Int(seed / 21 % 8))
  stretched = Part { ..part, width: part.width << along, depth: part.depth << across, openings: [] }
  unfolded = pattern.unfold(stretched) catch _ { return none }
  bend_numbers.expect_numbers(page("p", 1, unfolded))
}

test "however long a part is, each number can be seen and tied to its own line" (seed: u64) {
  _ = leaders_when_stretched(seed)
}

test "each number can be read on 500 stretched parts, of which many need leaders and many don't" {
  set_time_limit(120s)
  counts = List.filled_by(500, seed => u64(seed)).filter_map(leaders_when_stretched)
  expect counts.count(count => count > 0) >= 50 and counts.count(count => count == 0) >= 25
}

test "each number can be read for 120 bends that are a hundredth apart, on a base of any length" {
  sheet = Sheet { ..steel, thickness: 1, radius: 0, correction: 1 }
  teeth = List.filled_by(60, i => flap("tooth{i}", 0, :front, 3, from: 2 * i, to: 2 * i + 1))
  lips = List.filled_by(60, i => flap("lip{i}", i + 1, :back, 2))
  part = Part { ..base_with(teeth + lips), sheet, width: each(119, 100_000_000), depth: 3 }
  _ = bend_numbers.expect_numbers(page("p", 1, pattern.unfold(part)))
}

test "numbers that have room are staggered along their own lines" {
  html = page("z", 1, pattern.unfold(z_bracket()))
  expect html.contains(`<circle cx="44.75" cy="14.12" r="1.76"`)
  expect html.contains(`<circle cx="57.25" cy="32.37" r="1.76"`)
  expect html.contains(`<circle cx="8.12" cy="72.75" r="1.76"`)
}
