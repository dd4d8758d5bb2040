import ./bend_table { Sheet }
import ./order
import ./page_reader { tables_of }
import ./part { Part }
import ./samples { base_with, flap, steel }
import ./sizing

pub fn z_bracket() -> Part {
  base_with([
    flap("web", 0, :back, 2000),
    flap("foot", 1, :back, 1500, direction: :down),
    flap("ear", 0, :left, 900, to: 3000),
  ])
}

test "the sheet gives each bend, and shows how each dimension adds up" {
  html = page("z-small", 25, pattern.unfold(z_bracket()))
  expect html.contains("<b>Make 25</b> from steel, 1.00 thick")
  expect html.contains("The blank is 107.25 by 91.50.")
  expect html.contains("inside radius of 1.00 and a correction of 1.75")
  [listed_bends, dimensions] = tables_of(html) else panic("there are two tables")
  expect listed_bends == [
    ["1", "foot", "web", "down", "100.00", "14.12", "77.38 from the bottom"],
    ["2", "web", "base", "up", "100.00", "19.12", "59.13 from the bottom"],
    ["3", "ear", "base", "up", "30.00", "8.12", "8.12 from the left"],
  ]
  expect dimensions == [
    ["base", "width", "99.13", "0.87", "100.00"],
    ["base", "depth", "59.13", "0.87", "60.00"],
    ["web", "width", "100.00", "0.00", "100.00"],
    ["web", "height", "18.25", "1.75", "20.00"],
    ["foot", "width", "100.00", "0.00", "100.00"],
    ["foot", "height", "14.12", "0.88", "15.00"],
    ["ear", "width", "30.00", "0.00", "30.00"],
    ["ear", "height", "8.12", "0.88", "9.00"],
  ]
}

test "a material's name can't add markup" {
  part = Part { ..z_bracket(), sheet: Sheet { ..steel, material: "<i>" } }
  expect page("z", 1, pattern.unfold(part)).contains("from &lt;i&gt;,")
}

test "the sheet has a row for each line of openings, as it was ordered on its face" {
  wanted = order.parse("""
    part p material=steel thickness=1
    base width=100 depth=60
    flap wall on=base edge=left height=30
    cutout on=wall x=30 y=16 width=50 height=20 radius=3
    slot on=base x=20 y=25 width=6.5 height=30 to_x=90 pitch_x=25
    hole on=base x=10 y=45 diameter=4 to_x=90 count_x=4 to_y=55 count_y=2
    cutout on=base x=90 y=10 width=5 height=4
    size a
    """)
  html = page("p", 1, pattern.unfold(sizing.part_for(wanted, wanted.sizes[0], steel)))
  [_, _, openings] = tables_of(html) else panic("there are three tables")
  expect openings == [
    ["wall", "cutout", "50.00 by 20.00, radius 3.00", "1", "x=30.00 y=16.00", "x=30.00 y=16.00"],
    ["base", "slot", "6.50 by 30.00", "3", "x=20.00 y=25.00", "x=70.00 y=25.00"],
    ["base", "hole", "diameter 4.00", "8", "x=10.00 y=45.00", "x=90.00 y=55.00"],
    ["base", "cutout", "5.00 by 4.00", "1", "x=90.00 y=10.00", "x=90.00 y=10.00"],
  ]
  expect not page("z", 1, pattern.unfold(z_bracket())).contains("Openings")
}

// The sheet for an order's last size, in steel whose radius is its thickness.
pub fn page_for(text: Str, thickness: Int = 100) -> Text {
  wanted = order.parse(text)
  sheet = Sheet { ..steel, thickness, radius: thickness, correction: thickness * 9 / 5 }
  page("p", 1, pattern.unfold(sizing.part_for(wanted, wanted.sizes[wanted.sizes.size - 1], sheet)))
}

test "the sheet says that a wall's tip is measured once its lip is bent" {
  html = page_for("""
    part p material=steel thickness=1
    base width=100 depth=60
    flap wall on=base edge=front height=30
    flap lip on=wall edge=tip height=10
    size a
    """)
  expect tables_of(html)[0][1]
    == ["2", "wall", "base", "up", "100.00", "29.10", "37.30 from the bottom"]
  expect html.contains("Tip to line is measured once any lip on that flap is bent")
}
