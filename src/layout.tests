import ./part { Part }
import ./samples { base_with, flap, rect, tray_with }

fn placed(part: Part, index: Size) -> Rect {
  faces = part.faces()
  lay_out(faces, part.sheet.correction)[index].rect(faces[index].area)
}

test "each wall starts one correction inside its edge of the base" {
  expect placed(tray_with([]), 0) == rect(0, 0, 10_000, 6000)
  expect placed(tray_with([]), 1) == rect(100, -1825, 9900, 175)
  expect placed(tray_with([]), 2) == rect(100, 5825, 9900, 7825)
  expect placed(tray_with([]), 3) == rect(-1825, 100, 175, 5900)
  expect placed(tray_with([]), 4) == rect(9825, 100, 11_825, 5900)
}

test "a lip carries on from its wall, and a tab turns aside" {
  part = base_with([
    flap("wall", 0, :left, 2000, from: 1000, to: 3000),
    flap("lip", 1, :back, 1000, from: 1500),
    flap("tab", 1, :left, 800, from: 500, to: 1200),
  ])
  expect placed(part, 2) == rect(-2650, 1500, -1650, 3000)
  expect placed(part, 3) == rect(-1025, 375, -325, 1175)
}
