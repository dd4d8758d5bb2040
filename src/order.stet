// Reads an order: the description of one part, and the sizes of it that are wanted. Its formulas
// are left for sizing.stet to work out.
import ./bend_table { SheetChoice }
import ./edges { Edge }
import ./formula { Formula }
import ./length { Length }
import ./part { Direction, Hinge }
import ./refusal { Refusal }
import ./statement { Statement }

// The most that the rows and grids of one size may make, in all.
pub const most_in_rows = 100_000

pub type Order {
  pub readonly name: Text,
  pub readonly sheet: SheetChoice,
  pub readonly sizes: List<OrderedSize> = [],
  pub readonly base: BaseLine,
  pub readonly flaps: List<FlapLine> = [],
  pub readonly openings: List<OpeningLine> = [],
}

pub data OrderedSize { name: Text, line: Int, quantity: Int, dimensions: Map<Text, Length> }

pub data BaseLine { line: Int, width: Formula, depth: Formula }

pub data FlapLine {
  name: Text,
  line: Int,
  hinge: Hinge,
  height: Formula,
  from: Formula?,
  to: Formula?,
}

pub data OpeningLine {
  line: Int,
  face: Size,
  x: Formula,
  y: Formula,
  form: WrittenForm,
  along_x: Repeat?,
  along_y: Repeat?,
}

// A grid counts as a row, and so does a row that comes to just one opening.
pub fn OpeningLine.is_row(self) -> Bool { @along_x is not none or @along_y is not none }

// The settings that make a row along one axis. `amount` is a count or a pitch.
pub data Repeat { axis: Text, to: Formula, spacing: Spacing, amount: Formula }

pub type Spacing = count | max_pitch | pitch

pub type WrittenForm =
  | hole(diameter: Formula)
  | slot(width: Formula, height: Formula)
  | cutout(width: Formula, height: Formula, radius: Formula?)

pub fn parse(text: Str) -> Order {
  var statements = Deque<Statement>()
  for index, line in text.trim_prefix("\u{feff}").lines() {
    if statement.parse(line, index + 1) is some(parsed) { statements.push_back(parsed) }
  }

  var heading = expect_line(edit statements, "part", 1)
  name = heading.name()
  sheet = SheetChoice {
    line: heading.line,
    material: heading.text("material"),
    thickness: heading.length("thickness"),
    radius: if heading.has("radius") { heading.length("radius") } else { none },
  }

  heading.finish()

  var second = expect_line(edit statements, "base", heading.line)
  base = BaseLine {
    line: second.line,
    width: second.formula("width"),
    depth: second.formula("depth"),
  }

  second.finish()

  var order = Order { name, sheet, base }
  while statements.pop_front() is some(next) { order.add(next) }
  if order.sizes.is_empty() {
    fail heading.refusal("no size is ordered: add a line such as `size standard`")
  }

  order.check_dimensions()
  order
}

fn expect_line(edit statements: Deque<Statement>, keyword: Str, line_if_missing: Int) -> Statement {
  reason = "an order begins with a part line, and then a base line"
  next = statements.pop_front() else fail Refusal { line: line_if_missing, reason }
  if next.keyword != keyword { fail next.refusal(reason) }
  next
}

fn Order.add(edit self, take source: Statement) {
  match source.keyword {
    "flap" => @flaps.push(@read_flap(edit source))
    "hole" | "slot" | "cutout" => @openings.push(@read_opening(edit source))
    "size" => @sizes.push(@read_size(edit source))
    else =>
      fail source.refusal("expected flap, hole, slot, cutout or size, but found '{source.keyword}'")
  }

  source.finish()
}

fn Order.find_face(self, name: Str) -> Size? {
  if name == "base" { 0 } else { 1 + (try @flaps.find_where(flap => flap.name == name)) }
}

fn Order.read_face(self, edit source: Statement) -> Size {
  name = source.text("on")
  @find_face(name)
    else fail source.refusal("on={name} should be base, or a flap from an earlier line")
}

table flap_edge(word: Str) -> Edge? {
  "tip"   => :back
  "start" => :left
  "end"   => :right
  else    => none
}

fn Order.read_flap(self, edit source: Statement) -> FlapLine {
  name = source.name()
  if @find_face(name) is not none { fail source.refusal("there's already a face called {name}") }

  parent = @read_face(edit source)
  edge_name = source.text("edge")
  edge = if parent == 0 {
    Edge.from_name(edge_name)
      else fail source.refusal("an edge of the base is front, back, left or right")
  } else {
    flap_edge(edge_name) else fail source.refusal("an edge of a flap is tip, start or end")
  }

  direction: Direction = if source.has("bend") {
    Direction.from_name(source.text("bend")) else fail source.refusal("a bend is up or down")
  } else {
    :up
  }

  FlapLine {
    name,
    line: source.line,
    hinge: Hinge { parent, edge, direction },
    height: source.formula("height"),
    from: if source.has("from") { source.formula("from") } else { none },
    to: if source.has("to") { source.formula("to") } else { none },
  }
}

fn Order.read_opening(self, edit source: Statement) -> OpeningLine {
  OpeningLine {
    line: source.line,
    face: @read_face(edit source),
    x: source.formula("x"),
    y: source.formula("y"),
    form: read_form(edit source),
    along_x: read_repeat(edit source, "x"),
    along_y: read_repeat(edit source, "y"),
  }
}

fn read_form(edit source: Statement) -> WrittenForm {
  if source.keyword == "hole" { return :hole(source.formula("diameter")) }

  (width, height) = (source.formula("width"), source.formula("height"))
  if source.keyword == "slot" { return :slot(width, height) }
  :cutout(width, height, if source.has("radius") { source.formula("radius") } else { none })
}

fn read_repeat(edit source: Statement, axis: Str) -> Repeat? {
  given = Spacing.all.filter(spacing => source.has("{spacing.name}_{axis}"))
  spacing = given.first() else {
    if not source.has("to_{axis}") { return none }
    fail source.refusal(
      "to_{axis}= needs one of count_{axis}=, max_pitch_{axis}= and pitch_{axis}="
    )
  }

  key = "{spacing.name}_{axis}"
  if given.size > 1 {
    keys = given.map(each_one => "{each_one.name}_{axis}=").join(" and ")
    fail source.refusal("{keys} can't be given together")
  }

  if not source.has("to_{axis}") { fail source.refusal("{key}= needs to_{axis}=") }

  to = source.formula("to_{axis}")
  if spacing != :count {
    return Repeat { axis, to, spacing, amount: source.formula(key) }
  }

  text = source.text(key)
  amount = formula.parse(text) else fail source.refusal(bad_count(key, text))
  Repeat { axis, to, spacing, amount }
}

// This is also what's said of a count that's too large to be read, so it gives the limit.
pub fn bad_count(key: Str, written: Str) -> Text {
  "{key}={written} should come to a whole number, from 2 up to the limit of {most_in_rows} openings"
}

fn WrittenForm.names(self) -> List<Text> {
  match self {
    :hole(diameter) => diameter.names()
    :slot(width, height) | :cutout(width, height, none) => width.names() + height.names()
    :cutout(width, height, some(radius)) => width.names() + height.names() + radius.names()
  }
}

fn Order.read_size(self, edit source: Statement) -> OrderedSize {
  // Names that differ only in case would be the same file on some disks.
  name = source.name()
  if @sizes.any(size => size.name.equals_no_case_ascii(name)) {
    fail source.refusal("there's already a size called {name}")
  }

  quantity = if source.has("quantity") { source.text("quantity").to_int() } else { 1 }
  if quantity is not some(count) or count < 1 {
    fail source.refusal("a quantity is a whole number, from 1 up")
  }

  if source.has("thickness") { fail source.refusal("the thickness is set on the part line") }

  var dimensions = Map<Text, Length>()
  for key in source.keys() { dimensions[key] = source.length(key) }
  OrderedSize { name, line: source.line, quantity: count, dimensions }
}

// A dimension that nothing uses is refused, since the part would be made without it.
fn Order.check_dimensions(self) {
  var used = Set.of(@base.width.names() + @base.depth.names())
  for flap in @flaps {
    used.extend(flap.height.names())
    if flap.from is some(from) { used.extend(from.names()) }
    if flap.to is some(to) { used.extend(to.names()) }
  }

  for opening in @openings {
    used.extend(opening.x.names() + opening.y.names() + opening.form.names())
    if opening.along_x is some(row) { used.extend(row.to.names() + row.amount.names()) }
    if opening.along_y is some(row) { used.extend(row.to.names() + row.amount.names()) }
  }

  for size in @sizes {
    if size.dimensions.keys().first_where(name => not used.has(name)) is some(name) {
      fail Refusal { line: size.line, reason: "nothing in the part uses {name}" }
    }
  }
}
