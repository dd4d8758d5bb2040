const header = "material,thickness,radius,correction\n"

fn refusal_of(text: Str) -> Text {
  _ = parse(text) catch e { return "{e.line}: {e.reason}" }
  "accepted"
}

test "a row is read in hundredths, and its limits follow from its thickness and radius" {
  expect parse("{header}steel,1.5,1,2.61\n") == [
    Sheet {
      material: "steel",
      thickness: 150,
      radius: 100,
      correction: 261,
      hole_clearance: 300,
      least_leg: 550,
      least_width: 150,
      kerf: 0,
    },
  ]
}

test "a spreadsheet's export is read, with the shop's own hole clearance" {
  text = "\u{feff}Radius, Material,Thickness,Correction,Hole_clearance\r\n1, brass ,1,1.8,5\r\n2,brass,1,2.2,\r\n"
  expect parse(text).map(sheet => (sheet.radius, sheet.hole_clearance)) == [(100, 500), (200, 200)]
}

test "the shop's own least leg is used, even if it's 0, and a blank one is worked out" {
  text = "material,thickness,radius,correction,Least_leg\na,1,2,2,7.5\nb,1,2,2,0\nc,1,2,2, \n"
  expect parse(text).map(sheet => sheet.least_leg) == [750, 0, 500]
}

test "the shop's own least width is used, even if it's 0, and a blank one is the thickness" {
  text = "material,thickness,radius,correction,Least_width\na,1,2,2,0.5\nb,1,2,2,0\nc,1,2,2,\n"
  expect parse(text).map(sheet => sheet.least_width) == [50, 0, 100]
}

test "a blank kerf is 0" {
  text = "material,thickness,radius,correction,Kerf\na,1,2,2,0.15\nb,1,2,2,0\nc,1,2,2,\n"
  expect parse(text).map(sheet => sheet.kerf) == [15, 0, 0]
}

test "a limit or a kerf has to be a length of 0 or more" {
  column = each("hole_clearance", "least_leg", "least_width", "kerf")
  text = each("-0.01", "0.005", "x")
  expect refusal_of("material,thickness,radius,correction,{column}\nsteel,1,1,2,{text}")
    == "2: {column} must be 0 to 1000000 mm, with at most two decimals, but it's '{text}'"
}

test "a bad table is refused at its line" {
  expect refusal_of("material,thickness,radius\n") == "1: there's no column called correction"
  expect refusal_of("material,thickness,radius,correction,hole\n")
    == "1: 'hole' isn't a column of a bend table"
  expect refusal_of("{header},1,1,2") == "2: the material is missing"
  expect refusal_of("{header}steel,0,1,1") == "2: thickness must be more than 0"
  expect refusal_of("{header}steel,1,1,-2")
    == "2: correction must be 0 to 1000000 mm, with at most two decimals, but it's '-2'"
  expect refusal_of("{header}steel,1,1,1.755").ends_with("but it's '1.755'")
  expect refusal_of("{header}steel,1,1,4")
    == "2: the correction leaves no metal to bend: it must be under 4.00"
  expect refusal_of("{header}steel,1,1,2\n\nSteel,1.0,1,2.1")
    == "4: an earlier row has the same material, thickness and radius"
  expect refusal_of("{header}steel,1,1").starts_with("2: ")
  expect refusal_of("") == "1: there's no column called material"
}

test "a header that follows blank lines is blamed at its own line" {
  expect refusal_of("\n\nmaterial,thickness,radius\n") == "3: there's no column called correction"
}

test "each kind of fault moves down with the lines that are put above it" {
  (line, text) = each(
    (1, "material,thickness,radius\n"),
    (1, "material,thickness,radius,correction,hole\n"),
    (1, "material,thickness,radius,correction,Radius\n"),
    (2, "{header},1,1,2"),
    (2, "{header}steel,0,1,1"),
    (2, "{header}steel,1,1,x"),
    (2, "{header}steel,1,1,4"),
    (2, "{header}steel,1,1"),
    (3, "{header}steel,1,1,2\nsteel,1,1,2"),
  )
  blanks = each(0..3)
  expect refusal_of(each("\n", "\r\n").repeat(blanks) + text).starts_with("{line + blanks}: ")
}

test "an empty row of any length, anywhere in any table, is the same as a blank line" {
  last = each("tin,1,1,2", "steel,1,1,2", ",,,2", ",2", ",,,,,2", ",\"")
  lines = "{header}steel,1,1,1.8\n{last}".lines()
  (at, ending) = (each(0..=2), each("\n", "\r\n"))
  row = List.filled(each(1, 2, 4, 9), each("", "  ", "\"\"", "\" \n\"")).join(",")
  [exported, plain] = [row, "\n".repeat(row.count("\n"))].map(empty => {
    (lines[..at] + [empty[..], empty[..]] + lines[at..]).join(ending)
  }) else panic("there are two")

  expect refusal_of(exported) == refusal_of(plain)
  if last.starts_with("tin") {
    expect parse("\u{feff}{exported}{ending}{row}") == parse(lines.join("\n"))
  }
}

test "a row that's partly filled isn't skipped, and empty rows aren't a header" {
  expect refusal_of("{header},,,2") == "2: the material is missing"
  expect refusal_of("{header},,,,,2").starts_with("2: ")
  expect refusal_of(",,,\n , \n").ends_with("there's no column called material")
}

test "an order gets exactly one row, or is refused" {
  sheets = parse("{header}steel,1,1,1.8\nsteel,2,2,3.6\nsteel,2,4,4.4\n")
  steel = SheetChoice { line: 7, material: "STEEL", thickness: 100, radius: none }
  expect find(sheets, steel).correction == 180
  expect find(sheets, SheetChoice { ..steel, thickness: 200, radius: 400 }).correction == 440
  expect find(sheets, SheetChoice { ..steel, thickness: 150 }) fails Refusal {
    line: 7,
    reason: "the bend table has no row for STEEL 1.50 thick",
  }

  expect find(sheets, SheetChoice { ..steel, radius: 200 }) fails Refusal {
    line: 7,
    reason: "the bend table has no row for STEEL 1.00 thick with radius 2.00",
  }

  expect find(sheets, SheetChoice { ..steel, thickness: 200 }) fails Refusal {
    line: 7,
    reason: "the bend table has several radii for STEEL 2.00 thick, so choose one with radius=: 2.00, 4.00",
  }
}
