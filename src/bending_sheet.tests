import ./bend_table { Sheet }
import ./order
import ./page_reader { tables_of }
import ./part { Part }
import ./random_parts
import ./samples { base_with, flap, steel }
import ./sizing
import ./sketches

fn z_bracket() -> Part {
  base_with([
    flap("web", 0, :back, 2000),
    flap("foot", 1, :back, 1500, direction: :down),
    flap("ear", 0, :left, 900, to: 3000),
  ])
}

test "the sheet gives each bend, and shows how each dimension adds up" {
  html = page("z-small", 25, pattern.unfold(z_bracket()))
  expect html.contains("<b>Make 25</b> from steel, 1.00 thick")
  expect html.contains("The blank is 107.25 by 91.50.")
  expect html.contains("inside radius of 1.00 and a correction of 1.75")
  [listed_bends, dimensions] = tables_of(html) else panic("there are two tables")
  expect listed_bends == [
    ["1", "foot", "web", "down", "100.00", "14.12", "77.38 from the bottom"],
    ["2", "web", "base", "up", "100.00", "19.12", "59.13 from the bottom"],
    ["3", "ear", "base", "up", "30.00", "8.12", "8.12 from the left"],
  ]
  expect dimensions == [
    ["base", "width", "99.13", "0.87", "100.00"],
    ["base", "depth", "59.13", "0.87", "60.00"],
    ["web", "width", "100.00", "0.00", "100.00"],
    ["web", "height", "18.25", "1.75", "20.00"],
    ["foot", "width", "100.00", "0.00", "100.00"],
    ["foot", "height", "14.12", "0.88", "15.00"],
    ["ear", "width", "30.00", "0.00", "30.00"],
    ["ear", "height", "8.12", "0.88", "9.00"],
  ]
}

test "the sketch shows which way each bend goes" {
  html = page("z", 1, pattern.unfold(z_bracket()))
  expect html.contains(`<line x1="7.25" y1="14.12" x2="107.25" y2="14.12" stroke="#c5221f"`)
  expect html.contains(`<line x1="8.12" y1="91.50" x2="8.12" y2="61.50" stroke="#0b57d0"`)
}

test "a material's name can't add markup" {
  part = Part { ..z_bracket(), sheet: Sheet { ..steel, material: "<i>" } }
  expect page("z", 1, pattern.unfold(part)).contains("from &lt;i&gt;,")
}

test "the sheet has a row for each line of openings, as it was ordered on its face" {
  wanted = order.parse("""
    part p material=steel thickness=1
    base width=100 depth=60
    flap wall on=base edge=left height=30
    cutout on=wall x=30 y=16 width=50 height=20 radius=3
    slot on=base x=20 y=25 width=6.5 height=30 to_x=90 pitch_x=25
    hole on=base x=10 y=45 diameter=4 to_x=90 count_x=4 to_y=55 count_y=2
    cutout on=base x=90 y=10 width=5 height=4
    size a
    """)
  html = page("p", 1, pattern.unfold(sizing.part_for(wanted, wanted.sizes[0], steel)))
  [_, _, openings] = tables_of(html) else panic("there are three tables")
  expect openings == [
    ["wall", "cutout", "50.00 by 20.00, radius 3.00", "1", "x=30.00 y=16.00", "x=30.00 y=16.00"],
    ["base", "slot", "6.50 by 30.00", "3", "x=20.00 y=25.00", "x=70.00 y=25.00"],
    ["base", "hole", "diameter 4.00", "8", "x=10.00 y=45.00", "x=90.00 y=55.00"],
    ["base", "cutout", "5.00 by 4.00", "1", "x=90.00 y=10.00", "x=90.00 y=10.00"],
  ]
  expect not page("z", 1, pattern.unfold(z_bracket())).contains("Openings")
}

// The sheet for an order's last size, in steel whose radius is its thickness.
fn page_for(text: Str, thickness: Int = 100) -> Text {
  wanted = order.parse(text)
  sheet = Sheet { ..steel, thickness, radius: thickness, correction: thickness * 9 / 5 }
  page("p", 1, pattern.unfold(sizing.part_for(wanted, wanted.sizes[wanted.sizes.size - 1], sheet)))
}

test "a long shelf shows all four of its numbers, at full size" {
  html = page_for("""
    part p material=steel thickness=1
    base width=2400 depth=300
    flap left on=base edge=left height=15
    flap right on=base edge=right height=15
    flap front on=base edge=front height=15
    flap lip on=front edge=tip height=10 bend=down
    size a
    """)
  expect html.contains("The blank is 2426.40 by 321.40.")
  _ = sketches.expect_numbers(html)
  expect html.contains(`viewBox="-58.32 -58.32 2543.04 438.04"`) and html.count(`r="38.88"`) == 4
}

const tray: Str = embed "../examples/tray.part"

test "a long tray shows all ten of its numbers, at full size" {
  (thickness, radius) = each((100, "33.52"), (150, "33.44"))
  html = page_for("{tray}size long W=2000 D=100 H=30", thickness)
  expect html.count("r=\"{radius}\"") == 10
  _ = sketches.expect_numbers(html)
}

// Stretches a random part's base up to a million times, which crowds its bends together. Returns
// how many of its numbers have a leader, unless the stretched part is refused.
fn leaders_when_stretched(seed: u64) -> Int? {
  part = random_parts.accepted(seed)
  (along, across) = (Int(seed % 21), Int(seed / 21 % 8))
  stretched = Part { ..part, width: part.width << along, depth: part.depth << across, openings: [] }
  unfolded = pattern.unfold(stretched) catch _ { return none }
  sketches.expect_numbers(page("p", 1, unfolded))
}

test "however long a part is, each number can be seen and tied to its own line" (seed: u64) {
  _ = leaders_when_stretched(seed)
}

test "each number can be read on 500 stretched parts, of which many need leaders and many don't" {
  set_time_limit(120s)
  counts = List.filled_by(500, seed => u64(seed)).filter_map(leaders_when_stretched)
  expect counts.count(count => count > 0) >= 50 and counts.count(count => count == 0) >= 25
}

test "each number can be read for 120 bends that are a hundredth apart, on a base of any length" {
  sheet = Sheet { ..steel, thickness: 1, radius: 0, correction: 1 }
  teeth = List.filled_by(60, i => flap("tooth{i}", 0, :front, 3, from: 2 * i, to: 2 * i + 1))
  lips = List.filled_by(60, i => flap("lip{i}", i + 1, :back, 2))
  part = Part { ..base_with(teeth + lips), sheet, width: each(119, 100_000_000), depth: 3 }
  _ = sketches.expect_numbers(page("p", 1, pattern.unfold(part)))
}

test "numbers that have room are staggered along their own lines" {
  html = page("z", 1, pattern.unfold(z_bracket()))
  expect html.contains(`<circle cx="44.75" cy="14.12" r="1.76"`)
  expect html.contains(`<circle cx="57.25" cy="32.37" r="1.76"`)
  expect html.contains(`<circle cx="8.12" cy="72.75" r="1.76"`)
}

test "the sheet says that a wall's tip is measured once its lip is bent" {
  html = page_for("""
    part p material=steel thickness=1
    base width=100 depth=60
    flap wall on=base edge=front height=30
    flap lip on=wall edge=tip height=10
    size a
    """)
  expect tables_of(html)[0][1]
    == ["2", "wall", "base", "up", "100.00", "29.10", "37.30 from the bottom"]
  expect html.contains("Tip to line is measured once any lip on that flap is bent")
}
