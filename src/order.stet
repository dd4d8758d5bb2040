// An order: the description of one part, and the sizes of it that are wanted.
import ./bend_table { Sheet, SheetChoice }
import ./edges { Edge }
import ./formula { Formula }
import ./length { Length, mm }
import ./part { Direction, Flap, Form, Hinge, Opening, Part }
import ./refusal { Refusal }
import ./rows { Row }
import ./statement { Statement }

// The most that the rows and grids of one size may make, in all.
const most_in_rows = 100_000

pub type Order {
  pub readonly name: Text,
  pub readonly sheet: SheetChoice,
  pub readonly sizes: List<OrderedSize> = [],
  base: BaseLine,
  flaps: List<FlapLine> = [],
  openings: List<OpeningLine> = [],
}

pub data OrderedSize { name: Text, line: Int, quantity: Int, dimensions: Map<Text, Length> }

data BaseLine { line: Int, width: Formula, depth: Formula }
data FlapLine { name: Text, line: Int, hinge: Hinge, height: Formula, from: Formula?, to: Formula? }

data OpeningLine {
  line: Int,
  face: Size,
  x: Formula,
  y: Formula,
  form: WrittenForm,
  along_x: Repeat?,
  along_y: Repeat?,
}

// A grid counts as a row, and so does a row that comes to just one opening.
fn OpeningLine.is_row(self) -> Bool { @along_x is not none or @along_y is not none }

// The settings that make a row along one axis. `amount` is a count or a pitch.
data Repeat { axis: Text, to: Formula, spacing: Spacing, amount: Formula }

type Spacing = count | max_pitch | pitch

type WrittenForm =
  | hole(diameter: Formula)
  | slot(width: Formula, height: Formula)
  | cutout(width: Formula, height: Formula, radius: Formula?)

pub fn parse(text: Str) -> Order {
  var statements = Deque<Statement>()
  for index, line in text.trim_prefix("\u{feff}").lines() {
    if statement.parse(line, index + 1) is some(parsed) { statements.push_back(parsed) }
  }

  var heading = expect_line(edit statements, "part", 1)
  name = heading.name()
  sheet = SheetChoice {
    line: heading.line,
    material: heading.text("material"),
    thickness: heading.length("thickness"),
    radius: if heading.has("radius") { heading.length("radius") } else { none },
  }

  heading.finish()

  var second = expect_line(edit statements, "base", heading.line)
  base = BaseLine {
    line: second.line,
    width: second.formula("width"),
    depth: second.formula("depth"),
  }

  second.finish()

  var order = Order { name, sheet, base }
  while statements.pop_front() is some(next) { order.add(next) }
  if order.sizes.is_empty() {
    fail heading.refusal("no size is ordered: add a line such as `size standard`")
  }

  order.check_dimensions()
  order
}

fn expect_line(edit statements: Deque<Statement>, keyword: Str, line_if_missing: Int) -> Statement {
  reason = "an order begins with a part line, and then a base line"
  next = statements.pop_front() else fail Refusal { line: line_if_missing, reason }
  if next.keyword != keyword { fail next.refusal(reason) }
  next
}

fn Order.add(edit self, take source: Statement) {
  match source.keyword {
    "flap" => @flaps.push(@read_flap(edit source))
    "hole" | "slot" | "cutout" => @openings.push(@read_opening(edit source))
    "size" => @sizes.push(@read_size(edit source))
    else =>
      fail source.refusal("expected flap, hole, slot, cutout or size, but found '{source.keyword}'")
  }

  source.finish()
}

fn Order.find_face(self, name: Str) -> Size? {
  if name == "base" { 0 } else { 1 + (try @flaps.find_where(flap => flap.name == name)) }
}

fn Order.read_face(self, edit source: Statement) -> Size {
  name = source.text("on")
  @find_face(name)
    else fail source.refusal("on={name} should be base, or a flap from an earlier line")
}

table flap_edge(word: Str) -> Edge? {
  "tip"   => :back
  "start" => :left
  "end"   => :right
  else    => none
}

fn Order.read_flap(self, edit source: Statement) -> FlapLine {
  name = source.name()
  if @find_face(name) is not none { fail source.refusal("there's already a face called {name}") }

  parent = @read_face(edit source)
  edge_name = source.text("edge")
  edge = if parent == 0 {
    Edge.from_name(edge_name)
      else fail source.refusal("an edge of the base is front, back, left or right")
  } else {
    flap_edge(edge_name) else fail source.refusal("an edge of a flap is tip, start or end")
  }

  direction: Direction = if source.has("bend") {
    Direction.from_name(source.text("bend")) else fail source.refusal("a bend is up or down")
  } else {
    :up
  }

  FlapLine {
    name,
    line: source.line,
    hinge: Hinge { parent, edge, direction },
    height: source.formula("height"),
    from: if source.has("from") { source.formula("from") } else { none },
    to: if source.has("to") { source.formula("to") } else { none },
  }
}

fn Order.read_opening(self, edit source: Statement) -> OpeningLine {
  OpeningLine {
    line: source.line,
    face: @read_face(edit source),
    x: source.formula("x"),
    y: source.formula("y"),
    form: read_form(edit source),
    along_x: read_repeat(edit source, "x"),
    along_y: read_repeat(edit source, "y"),
  }
}

fn read_form(edit source: Statement) -> WrittenForm {
  if source.keyword == "hole" { return :hole(source.formula("diameter")) }

  (width, height) = (source.formula("width"), source.formula("height"))
  if source.keyword == "slot" { return :slot(width, height) }
  :cutout(width, height, if source.has("radius") { source.formula("radius") } else { none })
}

fn read_repeat(edit source: Statement, axis: Str) -> Repeat? {
  given = Spacing.all.filter(spacing => source.has("{spacing.name}_{axis}"))
  spacing = given.first() else {
    if not source.has("to_{axis}") { return none }
    fail source.refusal(
      "to_{axis}= needs one of count_{axis}=, max_pitch_{axis}= and pitch_{axis}="
    )
  }

  key = "{spacing.name}_{axis}"
  if given.size > 1 {
    keys = given.map(each_one => "{each_one.name}_{axis}=").join(" and ")
    fail source.refusal("{keys} can't be given together")
  }

  if not source.has("to_{axis}") { fail source.refusal("{key}= needs to_{axis}=") }

  to = source.formula("to_{axis}")
  if spacing != :count {
    return Repeat { axis, to, spacing, amount: source.formula(key) }
  }

  text = source.text(key)
  amount = formula.parse(text) else fail source.refusal(bad_count(key, text))
  Repeat { axis, to, spacing, amount }
}

// This is also what's said of a count that's too large to be read, so it gives the limit.
fn bad_count(key: Str, written: Str) -> Text {
  "{key}={written} should come to a whole number, from 2 up to the limit of {most_in_rows} openings"
}

fn WrittenForm.names(self) -> List<Text> {
  match self {
    :hole(diameter) => diameter.names()
    :slot(width, height) | :cutout(width, height, none) => width.names() + height.names()
    :cutout(width, height, some(radius)) => width.names() + height.names() + radius.names()
  }
}

fn Order.read_size(self, edit source: Statement) -> OrderedSize {
  // Names that differ only in case would be the same file on some disks.
  name = source.name()
  if @sizes.any(size => size.name.equals_no_case_ascii(name)) {
    fail source.refusal("there's already a size called {name}")
  }

  quantity = if source.has("quantity") { source.text("quantity").to_int() } else { 1 }
  if quantity is not some(count) or count < 1 {
    fail source.refusal("a quantity is a whole number, from 1 up")
  }

  if source.has("thickness") { fail source.refusal("the thickness is set on the part line") }

  var dimensions = Map<Text, Length>()
  for key in source.keys() { dimensions[key] = source.length(key) }
  OrderedSize { name, line: source.line, quantity: count, dimensions }
}

// A dimension that nothing uses is refused, since the part would be made without it.
fn Order.check_dimensions(self) {
  var used = Set.of(@base.width.names() + @base.depth.names())
  for flap in @flaps {
    used.extend(flap.height.names())
    if flap.from is some(from) { used.extend(from.names()) }
    if flap.to is some(to) { used.extend(to.names()) }
  }

  for opening in @openings {
    used.extend(opening.x.names() + opening.y.names() + opening.form.names())
    if opening.along_x is some(row) { used.extend(row.to.names() + row.amount.names()) }
    if opening.along_y is some(row) { used.extend(row.to.names() + row.amount.names()) }
  }

  for size in @sizes {
    if size.dimensions.keys().first_where(name => not used.has(name)) is some(name) {
      fail Refusal { line: size.line, reason: "nothing in the part uses {name}" }
    }
  }
}

// The part at one of the order's sizes.
pub fn Order.part(self, size: OrderedSize, sheet: Sheet) -> Part {
  var dimensions = copy size.dimensions
  dimensions["thickness"] = @sheet.thickness

  Part {
    sheet,
    base_line: @base.line,
    width: value(@base.width, @base.line, dimensions),
    depth: value(@base.depth, @base.line, dimensions),
    flaps: @flaps.map(flap => Flap {
      name: flap.name,
      line: flap.line,
      hinge: flap.hinge,
      height: value(flap.height, flap.line, dimensions),
      from: flap.from.map(from => value(from, flap.line, dimensions)),
      to: flap.to.map(to => value(to, flap.line, dimensions)),
    }),
    openings: openings_at(@openings, dimensions),
    has_rows: @openings.any(written => written.is_row()),
  }
}

// Every opening that the lines make, in the order that they're checked.
fn openings_at(lines: [OpeningLine], dimensions: Map<Text, Length>) -> List<Opening> {
  var openings = List<Opening>(), in_rows = 0
  for written in lines {
    line = written.line
    (x, y) = (value(written.x, line, dimensions), value(written.y, line, dimensions))
    form = written.form.at(line, dimensions)
    along_x = row_from(x, written.along_x, line, dimensions)
    along_y = row_from(y, written.along_y, line, dimensions)

    if written.is_row() { in_rows += along_x.count * along_y.count }
    if in_rows > most_in_rows {
      reason =
        "this line brings the rows and grids to {in_rows} openings, and the limit is {most_in_rows}"
      fail Refusal { line, reason }
    }

    for center in rows.grid(along_x, along_y) {
      openings.push(Opening { line, face: written.face, center, form })
    }
  }

  openings
}

// An opening that isn't repeated along an axis is a row of one.
fn row_from(first: Length, written: Repeat?, line: Int, dimensions: Map<Text, Length>) -> Row {
  repeat = written else return Row { first, last: first, count: 1 }
  axis = repeat.axis
  to = setting("to_{axis}", repeat.to, line, dimensions)
  if to < first {
    fail Refusal { line, reason: "to_{axis}={mm(to)} can't be less than {axis}={mm(first)}" }
  }

  key = "{repeat.spacing.name}_{axis}"
  match repeat.spacing {
    :count => Row { first, last: to, count: count_of(key, repeat.amount, line, dimensions) }
    :max_pitch => rows.with_max_pitch(first, to, pitch_of(key, repeat.amount, line, dimensions))
    :pitch => rows.with_pitch(first, to, pitch_of(key, repeat.amount, line, dimensions))
  }
}

// A formula works in hundredths, so a count of 4 comes to 400.
fn count_of(key: Str, written: Formula, line: Int, dimensions: Map<Text, Length>) -> Size {
  refusal = Refusal { line, reason: bad_count(key, written.text) }
  hundredths = written.evaluate(dimensions) catch fault {
    fail if fault is :missing(_) { setting_refusal(key, written, line, fault) } else { refusal }
  }

  if hundredths < 200 or hundredths % 100 != 0 { fail refusal }
  hundredths / 100
}

fn pitch_of(key: Str, written: Formula, line: Int, dimensions: Map<Text, Length>) -> Length {
  pitch = setting(key, written, line, dimensions)
  if pitch <= 0 {
    fail Refusal { line, reason: "{key}={written.text} must be more than 0" }
  }

  pitch
}

fn WrittenForm.at(self, line: Int, dimensions: Map<Text, Length>) -> Form {
  match self {
    :hole(diameter) => :hole(value(diameter, line, dimensions))
    :slot(width, height) =>
      :slot(setting("width", width, line, dimensions), setting("height", height, line, dimensions))
    :cutout(width, height, radius) => :cutout(
      setting("width", width, line, dimensions),
      setting("height", height, line, dimensions),
      if radius is some(given) { setting("radius", given, line, dimensions) } else { 0 },
    )
  }
}

fn value(written: Formula, line: Int, dimensions: Map<Text, Length>) -> Length {
  written.evaluate(dimensions) catch fault {
    fail Refusal { line, reason: fault.reason(written.text) }
  }
}

// The same, with a refusal that names the setting.
fn setting(key: Str, written: Formula, line: Int, dimensions: Map<Text, Length>) -> Length {
  written.evaluate(dimensions) catch fault { fail setting_refusal(key, written, line, fault) }
}

fn setting_refusal(key: Str, written: Formula, line: Int, fault: formula.Fault) -> Refusal {
  named = "{key}={written.text}"
  reason = fault.reason(named)
  Refusal { line, reason: if fault is :missing(_) { "{reason}, for {named}" } else { reason } }
}
