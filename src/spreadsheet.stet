// Reads a CSV file with a header, as a clerk or a spreadsheet writes one.
import csv
import unicode

// A mistake that stops the run.
pub data Unreadable { message: Text }

pub data BadCell { message: Text }

// One row's cells, by the names of their columns.
pub type Cells = Map<Text, Text>

// A column that may be absent. A slip in its heading would silently drop it, so any other heading
// that contains its stem is refused.
pub data OptionalColumn { name: Text, stem: Text }

// Passes on each row that isn't empty, with its line. An optional column that's absent is blank.
pub fn each_row(
  text: Str,
  required: [Text],
  optional: [OptionalColumn],
  handle: fn(Int, Cells) fails Unreadable,
) {
  {
    var reader = csv.reader(text, ',')
    names = read_header(edit reader, required, optional)
    while next_filled_row(edit reader) {
      line = reader.line
      if reader.row.size != names.size {
        fail Unreadable {
          message: "line {line}: the row doesn't have the header's {names.size} cells",
        }
      }

      if reader.row.any(value => may_hold_a_row(value, names.size)) {
        fail Unreadable { message: "line {line}: a quote mark runs on into another row" }
      }

      var cells = Cells()
      for column in optional { cells[column.name] = "" }
      for i, name in names { cells[name] = unicode.trim(reader.row[i]) }
      handle(line, cells)
    }
  } catch csv.ParseError(e) {
    fail Unreadable { message: "{e}" }
  }
}

// Returns the names that a cell lists between semicolons, without spaces or empty items.
pub fn names_in(cell: Str) -> List<Text> {
  var names = List<Text>()
  for name in cell.split(';') {
    if not name.is_blank() { names.push(unicode.trim(name)) }
  }

  names
}

// Returns the names of the file's columns.
fn read_header(
  edit reader: csv.Reader,
  required: [Text],
  optional: [OptionalColumn],
) -> List<Text> {
  headings: List<Text> = if next_filled_row(edit reader) { reader.row } else { [] }
  names = headings.map(heading => unicode.trim(heading).lower_ascii())
  known = required + optional.map(column => column.name)
  for column in known {
    times = names.count(name => name == column)
    if times == 0 and required.has(column) {
      fail Unreadable { message: "there's no {column} column" }
    }

    if times > 1 {
      fail Unreadable { message: "there's more than one {column} column" }
    }
  }

  for i, name in names {
    if known.has(name) { continue }
    column = optional.first_where(each => name.contains(each.stem)) else continue
    fail Unreadable {
      message: "the heading \"{headings[i]}\" resembles the {column.name} column; rename it",
    }
  }

  names
}

fn next_filled_row(edit reader: csv.Reader) -> Bool {
  while reader.next() {
    if reader.row.any(value => not value.is_blank()) { return true }
  }

  false
}

// Two stray quotes, such as ditto marks, make one cell of all that's between them. If they're on
// different rows and the cells still add up, that includes at least a whole row's commas.
fn may_hold_a_row(value: Str, width: Int) -> Bool {
  value.has('\n') and value.count(",") >= width - 1
}
