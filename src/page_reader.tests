// Reads the tags, figures and tables of a cutting file or a bending sheet, for other tests.
import html { Tag }

pub fn tags_of(text: Str) -> List<Tag> {
  html.tokens(text).filter_map(token => if token is :start(tag) { tag } else { none })
}

pub fn attribute(tag: Tag, name: Str) -> Text { tag.get(name) else panic("{tag.name} has {name}") }

// The part of a millimeter that a figure is read in, and how many decimals it may be written with.
pub table Unit    | fewest_places: Int | places: Int {
  hundredths      | 2                  | 2
  thousandths     | 3                  | 3
  ten_thousandths | 2                  | 4
}

pub fn figure(text: Str, unit: Unit = :hundredths) -> Int {
  (whole, some(fraction)) = text.cut('.') else panic("{text} has decimals")
  expect unit.fewest_places <= fraction.size <= unit.places
  "{whole}{fraction.pad_end(unit.places, '0')}".to_int() else panic("{text} is a number")
}

// A point of a drawing, as its x and y.
pub type Spot = (Int, Int)

pub fn spot(tag: Tag, x: Str, y: Str, unit: Unit = :hundredths) -> Spot {
  (figure(attribute(tag, x), unit), figure(attribute(tag, y), unit))
}

// The rows of each of the page's tables, without their headings.
pub fn tables_of(page: Str) -> List<List<List<Text>>> {
  var tables = List<List<List<Text>>>(), row = List<Text>(), text = ""
  for token in html.tokens(page) {
    match token {
      :start(tag) => {
        text.clear()
        if tag.name == "table" { tables.push([]) }
      }
      :text(more) => text.add(more)
      :end("td") => row.push(text)
      :end("tr") if not row.is_empty() => tables[tables.size - 1].push(replace(edit row, []))
      else => {}
    }
  }

  tables
}
