// The shop's table of length corrections, which has a row for each material, thickness and radius.
import csv
import ./length { Length, mm }
import ./refusal { Refusal }

// How one kind of sheet takes a right-angle bend.
pub data Sheet {
  material: Text,
  thickness: Int,
  radius: Int,          // on the inside of the bend
  correction: Int,      // how much longer two outside dimensions are than their blank
  hole_clearance: Int,  // the least distance from an opening's rim to the curve of a bend
  least_leg: Int,       // the least that either face at a bend may measure, square to the bend
  least_width: Int,     // the narrowest that the metal of a blank may be
  kerf: Int,            // the width of the laser's cut
}
  where thickness > 0,
    radius >= 0,
    hole_clearance >= 0,
    correction >= 0,
    least_leg >= 0,
    least_width >= 0,
    kerf >= 0

// The distance from the outside of a bend's corner back to where the metal is flat again.
pub fn Sheet.setback(self) -> Int { @radius + @thickness }

// The width of the strip of flat metal that becomes the curve of a bend.
pub fn Sheet.allowance(self) -> Int { 2 * @setback() - @correction }

// How far a relief is cut into a face from its edge: half a thickness past the curve of the bend.
pub fn Sheet.relief_depth(self) -> Int { @setback() + @thickness.ceil_div(2) }

// The part of a correction that comes off the face that a flap is on.
pub fn Sheet.parent_share(self) -> Int { @correction / 2 }

// The part that comes off the flap, which takes the odd hundredth if there is one.
pub fn Sheet.flap_share(self) -> Int {
  claim result + @parent_share() == @correction
  claim 0 <= result - @parent_share() <= 1

  @correction - @parent_share()
}

const required_columns: List<Text> = ["material", "thickness", "radius", "correction"]
const optional_columns: List<Text> = ["hole_clearance", "least_leg", "least_width", "kerf"]

pub fn parse(text: Str) -> List<Sheet> {
  read_rows(with_empty_rows_blanked(text)) catch csv.ParseError(e) {
    fail Refusal { line: e.line, reason: "{e.kind.message()}" }
  }
}

// A spreadsheet saves an empty row as commas. As a blank line, it's skipped but still counted.
fn with_empty_rows_blanked(text: Str) -> Text {
  var lines = text.split('\n').list(), reader = csv.reader(text, ',')

  // Bad CSV is left for `read_rows`, which may find an earlier fault.
  while reader.next() catch _ { false } {
    if not reader.row.all(cell => cell.trim().is_empty()) { continue }

    last_line = reader.line + reader.row.sum(cell => cell.count("\n"))
    for line in reader.line..=last_line { lines[line - 1] = "" }
  }

  lines.join("\n")
}

fn read_rows(text: Str) -> List<Sheet> {
  var reader = csv.named_reader(text, ',')
  reader.rename_columns(name => name.trim().lower_ascii())
  check_columns(reader.names, reader.line)

  var sheets = List<Sheet>(), seen = Set<(Text, Int, Int)>()
  while reader.next() {
    sheet = read_row(reader)
    if not seen.add((sheet.material.lower_ascii(), sheet.thickness, sheet.radius)) {
      fail Refusal {
        line: reader.line,
        reason: "an earlier row has the same material, thickness and radius",
      }
    }

    sheets.push(sheet)
  }

  sheets
}

// An unknown column is refused, since a misspelled hole_clearance would otherwise go unnoticed.
fn check_columns(names: [Text], line: Int) {
  for name in required_columns {
    if not names.has(name) {
      fail Refusal { line, reason: "there's no column called {name}" }
    }
  }

  for name in names {
    if not required_columns.has(name) and not optional_columns.has(name) {
      fail Refusal { line, reason: "'{name}' isn't a column of a bend table" }
    }
  }
}

fn read_row(reader: csv.Reader) -> Sheet {
  line = reader.line
  material = cell(reader, "material")
  if material.is_empty() { fail Refusal { line, reason: "the material is missing" } }

  thickness = length_cell(reader, "thickness")
  if thickness == 0 {
    fail Refusal { line, reason: "thickness must be more than 0" }
  }

  radius = length_cell(reader, "radius")
  sheet = Sheet {
    material,
    thickness,
    radius,
    correction: length_cell(reader, "correction"),
    hole_clearance: optional_length_cell(reader, "hole_clearance") else (2 * thickness),
    least_leg: optional_length_cell(reader, "least_leg") else (radius + 3 * thickness),
    least_width: optional_length_cell(reader, "least_width") else thickness,
    kerf: optional_length_cell(reader, "kerf") else 0,
  }

  if sheet.allowance() <= 0 {
    fail Refusal {
      line,
      reason: "the correction leaves no metal to bend: it must be under {mm(2 * sheet.setback())}",
    }
  }

  sheet
}

// An optional column that the table leaves out reads as a blank cell.
fn cell(reader: csv.Reader, column: Str) -> Text { (reader.get(column) else "").trim() }

fn optional_length_cell(reader: csv.Reader, column: Str) -> Int? {
  if cell(reader, column).is_empty() { none } else { length_cell(reader, column) }
}

fn length_cell(reader: csv.Reader, column: Str) -> Int {
  text = cell(reader, column)
  if length.parse(text) is some(value) and value >= 0 { return value }

  fail Refusal {
    line: reader.line,
    reason: "{column} must be 0 to 1000000 mm, with at most two decimals, but it's '{text}'",
  }
}

// The sheet that an order asks for on this line. It needs a radius only if the table has several.
pub data SheetChoice { line: Int, material: Text, thickness: Length, radius: Length? }

fn SheetChoice.accepts(self, sheet: Sheet) -> Bool {
  sheet.material.equals_no_case_ascii(@material)
    and sheet.thickness == @thickness
    and (@radius is none or @radius == sheet.radius)
}

// Finds the one row for an order. A correction is never estimated from the rows nearby.
pub fn find(sheets: [Sheet], choice: SheetChoice) -> Sheet {
  claim if succeeds { sheets.has(result) and choice.accepts(result) }
  claim succeeds == (sheets.count(sheet => choice.accepts(sheet)) == 1)

  matches = sheets.filter(sheet => choice.accepts(sheet))
  if matches is [only] { return only }

  var wanted = "{choice.material} {mm(choice.thickness)} thick"
  if choice.radius is some(radius) { wanted.add(" with radius {mm(radius)}") }
  radii = matches.map(sheet => "{mm(sheet.radius)}").join(", ")
  fail Refusal {
    line: choice.line,
    reason: if matches.is_empty() {
      "the bend table has no row for {wanted}"
    } else {
      "the bend table has several radii for {wanted}, so choose one with radius=: {radii}"
    },
  }
}
