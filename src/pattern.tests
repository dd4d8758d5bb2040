import ./geometry { Point }
import ./length { mm }
import ./part { Flap, Form }
import ./refusal { Refusal }
import ./samples { base_with, flap, rect, tray_with, with_kerf }

fn verdict(part: Part) -> Text {
  _ = unfold(part) catch e { return e.reason }
  "accepted"
}

test "a part with no flaps is its base" {
  expect unfold(base_with([])).outline.corners == rect(0, 0, 10_000, 6000).corners()[..]
}

test "a channel is a rectangle, two corrections shorter than its three legs" {
  channel = unfold(base_with([flap("a", 0, :left, 2000), flap("b", 0, :right, 3000)]))
  expect channel.outline.corners == rect(-1825, 0, 12_825, 6000).corners()[..]
}

test "a tray's corner is open, with a relief behind its walls" {
  corners = unfold(tray_with([])).outline.corners.map(corner => (corner.x, corner.y))
  expect corners.size == 4 * 7
  expect corners.filter(((x, y)) => x < 1000 and y < 1000)
    == [(100, -1825), (-1825, 100), (-25, 100), (-25, 250), (250, 250), (250, -25), (100, -25)]
}

test "tabs from two walls can't share a corner of the sheet" {
  tab = flap("tab", 1, :left, 1000)
  expect verdict(tray_with([tab])) == "accepted"
  expect verdict(tray_with([tab, flap("other", 3, :left, 1000)]))
    == "flap other overlaps or touches tab in the flat pattern"
}

test "flaps on one edge need a gap between them" {
  first = flap("a", 0, :front, 2000, to: 5000)
  expect verdict(base_with([first, flap("b", 0, :front, 900, from: 5001)])) == "accepted"
  expect verdict(base_with([first, flap("b", 0, :front, 900, from: 5000)]))
    == "flap b overlaps or touches a in the flat pattern"
  expect verdict(base_with([first, flap("b", 0, :front, 900, from: 4999)]))
    == "flap b overlaps a from 49.99 to 50.00 along the edge of base"
  expect verdict(base_with([first, flap("b", 0, :front, 900, from: 0)]))
    == "flap b overlaps a from 0.00 to 50.00 along the edge of base"
}

test "a flap can't start in the relief below its neighbor's tab" {
  tabbed = [flap("a", 0, :front, 2000, to: 5000), flap("tab", 1, :right, 900, from: 600)]
  expect verdict(base_with(tabbed + [flap("b", 0, :front, 300, from: 4800, direction: :down)]))
    == "flap b overlaps a from 48.00 to 50.00 along the edge of base"
}

test "a tab can't reach into the next flap along" {
  ears = [flap("a", 0, :front, 2000, to: 3000), flap("b", 0, :front, 2000, from: 4000)]
  expect verdict(base_with(ears + [flap("tab", 1, :right, 1174)])) == "accepted"
  expect verdict(base_with(ears + [flap("tab", 1, :right, 1175)]))
    == "flap tab overlaps or touches b in the flat pattern"
}

test "lips that cross at a tray's corner are refused until one is cut back" {
  lip = flap("lip", 1, :back, 1000)
  expect verdict(tray_with([lip, flap("other", 3, :back, 1000, from: 1000)])) == "accepted"
  expect verdict(tray_with([lip, flap("other", 3, :back, 1000, from: 999)]))
    == "flap other overlaps lip once the part is folded"
}

test "lips from opposite walls may meet, but not pass" {
  lip = flap("lip", 1, :back, 3000)
  expect verdict(tray_with([lip, flap("other", 2, :back, 3000)])) == "accepted"
  expect verdict(tray_with([lip, flap("other", 2, :back, 3001)]))
    == "flap other overlaps lip once the part is folded"
}

test "a flap can't be folded down through the base" {
  walls = [flap("wall", 0, :front, 2000), flap("top", 1, :back, 3000)]
  expect verdict(base_with(walls + [flap("prop", 2, :back, 1900)])) == "accepted"
  expect verdict(base_with(walls + [flap("prop", 2, :back, 1901)]))
    == "flap prop overlaps base once the part is folded"
}

test "walls that both run to a corner collide only if they're bent the same way" {
  front = flap("front", 0, :front, 2000, from: 0)
  expect verdict(base_with([front, flap("left", 0, :left, 2000, from: 0)]))
    == "flap left overlaps front once the part is folded"
  expect verdict(base_with([front, flap("left", 0, :left, 2000, from: 0, direction: :down)]))
    == "accepted"
}

fn hole(face: Size, x: Int, y: Int, diameter: Int = 600) -> Opening {
  Opening { line: 12, face, center: Point { x, y }, form: :hole(diameter) }
}

// A base with an ear on its front edge, from 30 to 50 mm.
fn ear_with(holes: [Opening]) -> Part {
  Part { ..base_with([flap("ear", 0, :front, 2000, from: 3000, to: 5000)]), openings: holes }
}

test "a hole in a flap moves in by the correction" {
  expect unfold(ear_with([hole(1, 3500, 1200)])).cuts[0].center == Point { x: 3500, y: -1025 }
}

test "a hole's rim has to be the clearance away from the curve, on either side of a bend" {
  expect verdict(ear_with([hole(0, 4000, 700), hole(1, 4000, 700)])) == "accepted"
  expect verdict(ear_with([hole(0, 4000, 699)]))
    == "the hole at x=40.00 y=6.99 on base is 1.99 from the bend of flap ear, and has to stay 2.00 clear"
  expect verdict(ear_with([hole(1, 4000, 700, diameter: 601)]))
    == "the hole at x=40.00 y=7.00 on ear is 1.99 from the bend of flap ear, and has to stay 2.00 clear"
  expect verdict(ear_with([hole(1, 4000, 100)]))
    == "the hole at x=40.00 y=1.00 on ear cuts into the bend of flap ear, and has to stay 2.00 clear"
}

test "past the end of a bend, the distance is to its corner" {
  expect verdict(ear_with([hole(0, 5300, 600)])) == "accepted"
  expect verdict(ear_with([hole(0, 5299, 600)])).contains("is 1.99 from the bend")
  expect verdict(ear_with([hole(0, 8000, 301)])) == "accepted"
}

test "a hole needs metal all around it" {
  expect verdict(ear_with([hole(0, 8000, 300)]))
    == "the hole at x=80.00 y=3.00 on base breaks through an edge or a relief"
  expect verdict(ear_with([hole(1, 1000, 1000)]))
    == "the hole at x=10.00 y=10.00 on ear is off that face, where x is 30.00 to 50.00 and y is 0.00 to 20.00"
  expect verdict(ear_with([hole(0, 8000, 3000, diameter: each(0, -1))])).ends_with("of more than 0")

  in_relief = ear_with([hole(0, 5050, 100, diameter: 10)])
  expect verdict(Part { ..in_relief, sheet: Sheet { ..in_relief.sheet, hole_clearance: 0 } })
    .ends_with("breaks through an edge or a relief")
}

test "holes can't touch each other" {
  expect verdict(ear_with([hole(0, 2000, 3000), hole(0, 2601, 3000)])) == "accepted"
  expect verdict(ear_with([hole(0, 2000, 3000), hole(0, 2600, 3000)]))
    == "the hole at x=26.00 y=30.00 on base runs into the hole on line 12"
}

// The same part, in a shop whose least leg is 4.00 and whose least width is 1.00.
fn limited(part: Part) -> Part {
  Part { ..part, sheet: Sheet { ..part.sheet, least_leg: 400, least_width: 100 } }
}

test "a hole's rim has to be the least width from an edge" {
  expect verdict(limited(ear_with([hole(1, 3400, 1600)]))) == "accepted"
  expect verdict(limited(ear_with([hole(1, 3400, 1200, diameter: 601)])))
    == "the hole at x=34.00 y=12.00 on ear is 0.99 from an edge or a relief, and the least width is 1.00"
}

test "holes are measured on the diagonal, and both are named" {
  first = Opening { ..hole(0, 2000, 3000), line: 11 }
  expect verdict(limited(ear_with([first, hole(0, 1580, 3560)]))) == "accepted"
  expect unfold(limited(ear_with([first, hole(0, 1581, 3560)]))) fails Refusal {
    line: 12,
    reason: "the hole at x=15.81 y=35.60 on base is 0.99 from the hole on line 11, at x=20.00 y=30.00 on base, and the least width is 1.00",
  }
}

test "holes on two sides of a narrow gap aren't measured across it" {
  ears = base_with([flap("a", 0, :front, 2000, to: 5000), flap("b", 0, :front, 2000, from: 5001)])
  expect verdict(limited(Part { ..ears, openings: [hole(1, 4680, 1000), hole(2, 5311, 1000)] }))
    .starts_with("the hole at x=53.11 y=10.00 on b is 0.10 from an edge")
}

test "a short leg comes after the other faults, and thin metal after that" {
  (thin, broken) = (hole(0, 8000, 301), hole(0, 9000, 300))
  low = base_with([flap("ear", 0, :back, 399)])
  expect verdict(limited(Part { ..low, openings: [thin, broken] })).contains("breaks through")
  expect verdict(limited(Part { ..low, openings: [thin] })).contains("least leg")
  expect verdict(limited(ear_with([thin]))).contains("least width")
}

fn on_base(x: Int, y: Int, form: Form) -> Opening {
  Opening { line: 13, face: 0, center: Point { x, y }, form }
}

test "a slot or a cutout needs dimensions that make its shape" {
  (form, need) = each(
    (Form.slot(0, 600), "a width of more than 0"),
    (Form.slot(600, -1), "a height of more than 0"),
    (Form.cutout(-1, 600, 0), "a width of more than 0"),
    (Form.cutout(600, 0, 0), "a height of more than 0"),
    (Form.cutout(900, 600, -1), "a radius from 0 to half its smaller dimension"),
    (Form.cutout(900, 601, 301), "a radius from 0 to half its smaller dimension"),
  )
  expect verdict(ear_with([on_base(2000, 3000, form)]))
    == "the {form.kind()} at x=20.00 y=30.00 on base needs {need}"
  expect verdict(ear_with([on_base(2000, 3000, :cutout(900, 600, 300))])) == "accepted"
}

test "with no clearance, a square cutout may reach a bend, but not cut into it or cross it" {
  sheet = Sheet { ..samples.steel, hole_clearance: 0 }
  expect verdict(Part { ..ear_with([on_base(4000, 700, :cutout(600, 1000, 0))]), sheet })
    == "accepted"
  expect verdict(Part {
    ..ear_with([on_base(4000, 700, :cutout(600, each(1001, 3000), 0))]),
    sheet,
  })
    == "the cutout at x=40.00 y=7.00 on base cuts into the bend of flap ear, and has to stay 0.00 clear"
}

test "an opening can't cross another, lie inside it or surround it" {
  window = on_base(5000, 3000, :cutout(4000, 1000, 0))
  other = each(hole(0, 4500, 3000), on_base(6000, 3000, :slot(200, 3000)))
  expect verdict(ear_with([window, other])).ends_with("runs into the cutout on line 13")
  expect verdict(ear_with([other, window]))
    == "the cutout at x=50.00 y=30.00 on base runs into the {other.form.kind()} on line {other.line}"
}

test "a cutout can't surround the whole blank" {
  expect verdict(Part {
    ..base_with([]),
    openings: [on_base(5000, 3000, :cutout(20_000, 9000, 0))],
  }).ends_with("breaks through an edge or a relief")
}

test "the least width is measured from a rounded corner, and not from the box around it" {
  window = on_base(3000, 3000, :cutout(2000, 2000, 500))
  expect verdict(limited(ear_with([window, hole(0, 4100, 4300, diameter: 800)]))) == "accepted"
  expect verdict(limited(ear_with([window, hole(0, 4100, 4299, diameter: 800)])))
    == "the hole at x=41.00 y=42.99 on base is 0.99 from the cutout on line 13, at x=30.00 y=30.00 on base, and the least width is 1.00"
}

test "an opening has to be wider than the kerf, both ways" {
  (narrow, enough, dimension) = each(
    (Form.hole(20), Form.hole(21), "diameter"),
    (Form.hole(0), Form.hole(21), "diameter"),
    (Form.slot(20, 600), Form.slot(21, 600), "width"),
    (Form.cutout(600, 19, 0), Form.cutout(600, 21, 0), "height"),
  )
  expect verdict(with_kerf(ear_with([on_base(2000, 3000, enough)]), 20)) == "accepted"
  expect verdict(with_kerf(ear_with([on_base(2000, 3000, narrow)]), 20))
    == "the {narrow.kind()} at x=20.00 y=30.00 on base needs a {dimension} of more than 0.20, which is the kerf"
}

test "an opening's size is checked before its place, but after the openings before it" {
  (tiny, broken) = (hole(0, -500, 0, diameter: 20), hole(0, 9000, 300))
  expect verdict(with_kerf(ear_with([tiny, broken]), 20)).contains("kerf")
  expect verdict(with_kerf(ear_with([broken, tiny]), 20)).contains("breaks through")
}

// Two flaps on the front edge, with this gap between them.
fn ears_apart(gap: Int) -> Part {
  second = flap("b", 0, :front, 900, from: 5000 + gap)
  base_with([flap("a", 0, :front, 2000, to: 5000), Flap { ..second, line: 10 }])
}

test "a gap between flaps has to be wider than the kerf" {
  expect verdict(with_kerf(ears_apart(21), 20)) == "accepted"
  gap = each(1, 19, 20)
  expect unfold(with_kerf(ears_apart(gap), 20)) fails Refusal { line: 10, .. }
  expect verdict(with_kerf(ears_apart(gap), 20))
    == "the gap between b and a is {mm(gap)}, and needs a width of more than 0.20, which is the kerf"
}

test "a relief has to be wider than the kerf" {
  expect verdict(with_kerf(ear_with([]), 99)) == "accepted"
  expect verdict(with_kerf(ear_with([]), each(100, 100_000_000)))
    .starts_with("the gap between ear and base is 1.00,")
}

test "at a tray's corner, the path's square corners mustn't meet" {
  expect verdict(with_kerf(tray_with([]), 124)) == "accepted"
  expect verdict(with_kerf(tray_with([]), 125))
    .starts_with("the gap between right and front is 1.25,")
}

test "a narrow gap comes after thin metal" {
  part = Part { ..ears_apart(20), openings: [hole(0, 8000, 5699)] }
  expect verdict(with_kerf(limited(part), 20)).contains("least width")
}

// A tab that comes down through the base at x 40 to 60 and y 30 to 31, as face 3, and more flaps.
fn tab_with(openings: [Opening], height: Int = 3500, flaps: [Flap] = []) -> Part {
  hood = [flap("wall", 0, :back, 3000), flap("top", 1, :back, 3000)]
  tab = flap("tab", 2, :back, height, from: 4000, to: 6000)
  Part { ..base_with(hood + [tab] + flaps), openings }
}

const tab_overlaps = "flap tab overlaps base once the part is folded"

test "a tab may rest against an opening's true edge, whatever the kerf" {
  (enough, tight) = each(
    (Form.cutout(2000, 100, 0), Form.cutout(1999, 100, 0)),
    (Form.cutout(2000, 100, 0), Form.cutout(2000, 99, 0)),
    (Form.cutout(2000, 300, 100), Form.cutout(2000, 300, 101)),
    (Form.slot(2020, 260), Form.slot(2019, 260)),
    (Form.hole(2003), Form.hole(2002)),
  )
  kerf = each(0, 50)
  expect verdict(with_kerf(tab_with([on_base(5000, 3050, enough)]), kerf)) == "accepted"
  expect verdict(with_kerf(tab_with([on_base(5000, 3050, tight)]), kerf)) == tab_overlaps
}

test "a bend in an opening needs room for the square around its curve, and is blamed on its flap" {
  foot = [flap("foot", 3, :back, 1000)]
  expect verdict(tab_with([on_base(5000, 3100, :cutout(2000, 200, 0))], 3100, foot)) == "accepted"
  expect verdict(tab_with([on_base(5000, 3099, :cutout(2000, 200, 0))], 3100, foot))
    == "flap foot overlaps base once the part is folded"
}

test "the two prongs of a tab need one opening, and not one each" {
  foot = [flap("foot", 3, :back, 1000, from: 4700, to: 5300)]
  expect verdict(tab_with([on_base(5000, 3500, :cutout(2000, 1000, 0))], 3000, foot)) == "accepted"

  three = [4300, 5000, 5700].map(x => on_base(x, 3500, :cutout(600, 1000, 0)))
  expect verdict(tab_with(three, 3000, foot)) == tab_overlaps
}

test "another opening's fault is reported if the tab fits, and after the overlap if it doesn't" {
  bad = on_base(
    1000,
    1000,
    each(Form.hole(-90_000), Form.cutout(500, 500, -90_000), Form.slot(0, 0)),
  )
  expect verdict(tab_with([bad])) == tab_overlaps
  expect verdict(tab_with([bad, hole(0, 5000, 3050, diameter: 2500)]))
    .contains("at x=10.00 y=10.00 on base needs")
}
