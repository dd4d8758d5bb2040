// Works an order out for one of its sizes: formulas become lengths, and rows become openings.
import ./bend_table { Sheet }
import ./formula { Fault, Formula }
import ./length { Length, mm }
import ./order {
  FlapLine, OpeningLine, Order, OrderedSize, Repeat, WrittenForm, bad_count, most_in_rows,
}
import ./part { Flap, Form, Opening, Part }
import ./refusal { Refusal }
import ./rows { Row }

pub fn part_for(order: Order, size: OrderedSize, sheet: Sheet) -> Part {
  var dimensions = copy size.dimensions
  dimensions["thickness"] = order.sheet.thickness

  base = Line { number: order.base.line, dimensions }
  Part {
    sheet,
    base_line: base.number,
    width: base.value(order.base.width),
    depth: base.value(order.base.depth),
    flaps: order.flaps.map(written => flap_for(written, dimensions)),
    openings: openings_for(order.openings, dimensions),
    has_rows: order.openings.any(written => written.is_row()),
  }
}

// A line of the order, and the dimensions of the size that it's being worked out for.
data Line { number: Int, dimensions: read Map<Text, Length> }

fn Line.refusal(self, reason: Str) -> Refusal { Refusal { line: @number, reason } }

// A refusal quotes the formula, as in `W/3`, or with a key the whole setting, as in `width=W/3`.
fn Line.value(self, written: Formula, key: Str? = none) -> Length {
  written.evaluate(@dimensions) catch fault { fail @refusal(explain(fault, written, key)) }
}

fn explain(fault: Fault, written: Formula, key: Str?) -> Text {
  name = key else return fault.reason(written.text)
  setting = "{name}={written.text}"
  reason = fault.reason(setting)
  if fault is :missing(_) { "{reason}, for {setting}" } else { reason }
}

fn flap_for(written: FlapLine, dimensions: Map<Text, Length>) -> Flap {
  line = Line { number: written.line, dimensions }
  Flap {
    name: written.name,
    line: line.number,
    hinge: written.hinge,
    height: line.value(written.height),
    from: written.from.map(from => line.value(from)),
    to: written.to.map(to => line.value(to)),
  }
}

// Every opening that the lines make, in the order that they're checked.
fn openings_for(lines: [OpeningLine], dimensions: Map<Text, Length>) -> List<Opening> {
  var openings = List<Opening>(), in_rows = 0
  for written in lines {
    line = Line { number: written.line, dimensions }
    (x, y) = (line.value(written.x), line.value(written.y))
    form = line.form(written.form)
    (along_x, along_y) = (line.row(x, written.along_x), line.row(y, written.along_y))

    if written.is_row() { in_rows += along_x.count * along_y.count }
    if in_rows > most_in_rows {
      fail line.refusal(
        "this line brings the rows and grids to {in_rows} openings, and the limit is {most_in_rows}"
      )
    }

    for center in rows.grid(along_x, along_y) {
      openings.push(Opening { line: line.number, face: written.face, center, form })
    }
  }

  openings
}

// A slot or a cutout has several dimensions, so a refusal says which. A hole has only the one.
fn Line.form(self, written: WrittenForm) -> Form {
  match written {
    :hole(diameter) => :hole(@value(diameter))
    :slot(width, height) => :slot(@value(width, "width"), @value(height, "height"))
    :cutout(width, height, radius) => :cutout(
      @value(width, "width"),
      @value(height, "height"),
      if radius is some(given) { @value(given, "radius") } else { 0 },
    )
  }
}

// An opening that isn't repeated along an axis is a row of one.
fn Line.row(self, first: Length, written: Repeat?) -> Row {
  repeat = written else return Row { first, last: first, count: 1 }
  axis = repeat.axis
  to = @value(repeat.to, "to_{axis}")
  if to < first {
    fail @refusal("to_{axis}={mm(to)} can't be less than {axis}={mm(first)}")
  }

  key = "{repeat.spacing.name}_{axis}"
  match repeat.spacing {
    :count => Row { first, last: to, count: @count(repeat.amount, key) }
    :max_pitch => rows.with_max_pitch(first, to, @pitch(repeat.amount, key))
    :pitch => rows.with_pitch(first, to, @pitch(repeat.amount, key))
  }
}

// A formula works in hundredths, so a count of 4 comes to 400.
fn Line.count(self, written: Formula, key: Str) -> Size {
  not_a_count = @refusal(bad_count(key, written.text))
  hundredths = written.evaluate(@dimensions) catch fault {
    fail if fault is :missing(_) { @refusal(explain(fault, written, key)) } else { not_a_count }
  }

  if hundredths < 200 or hundredths % 100 != 0 { fail not_a_count }
  hundredths / 100
}

fn Line.pitch(self, written: Formula, key: Str) -> Length {
  pitch = @value(written, key)
  if pitch <= 0 { fail @refusal("{key}={written.text} must be more than 0") }
  pitch
}
