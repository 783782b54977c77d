// Reads a CSV file with a header, as a clerk or a spreadsheet writes one.
import csv
import unicode

// A mistake that stops the run.
pub data Unreadable { message: Text }

pub data BadCell { message: Text }

// One row's cells, by the names of their columns.
pub type Cells = Map<Text, Text>

// A column that may be absent. A slip in its heading would silently drop it, so any other heading
// that contains its stem is refused.
pub data OptionalColumn { name: Text, stem: Text }

// Passes on each row that isn't empty, with its line. An optional column that's absent is blank.
pub fn each_row(
  text: Str,
  required: [Text],
  optional: [OptionalColumn],
  handle: fn(Int, Cells) fails Unreadable,
) {
  var rows = Rows { reader: csv.reader(text, ',') }
  headings: List<Text> = if rows.next() { rows.reader.row } else { [] }
  names = column_names(headings, required, optional)
  while rows.next() {
    var cells = Cells()
    for column in optional { cells[column.name] = "" }
    for i, name in names { cells[name] = unicode.trim(rows.reader.row[i]) }
    handle(rows.reader.line, cells)
  }
}

// Returns the names that a cell lists between semicolons, without spaces or empty items.
pub fn names_in(cell: Str) -> List<Text> {
  var names = List<Text>()
  for name in cell.split(';') {
    if not name.is_blank() { names.push(unicode.trim(name)) }
  }

  names
}

fn column_names(headings: [Text], required: [Text], optional: [OptionalColumn]) -> List<Text> {
  names = headings.map(heading => unicode.trim(heading).lower_ascii())
  known = required + optional.map(column => column.name)
  for column in known {
    times = names.count(name => name == column)
    if times == 0 and required.has(column) {
      fail Unreadable { message: "there's no {column} column" }
    }

    if times > 1 {
      fail Unreadable { message: "there's more than one {column} column" }
    }
  }

  for i, name in names {
    if known.has(name) { continue }
    column = optional.first_where(each => name.contains(each.stem)) else continue
    fail Unreadable {
      message: "the heading \"{headings[i]}\" resembles the {column.name} column; rename it",
    }
  }

  names
}

// Reads the header and then each row, and refuses a file in which a row may have been swallowed.
data Rows { reader: csv.Reader, count: Int = 0, header: List<Text> = [], header_line: Int = 1 }

// Moves the reader to the next row that isn't empty. Returns false at the end of the file.
fn Rows.next(edit self) -> Bool {
  has_row = next_filled_row(edit @reader) catch e { fail Unreadable { message: "{e}" } }
  if not has_row {
    if @count == 1 and may_end_in_a_row(@header) { fail quote_runs_on(@header_line) }
    return false
  }

  @count += 1
  line = @reader.line
  if @count == 1 { (@header, @header_line) = (@reader.row, line) }
  if @reader.row.size != @header.size {
    fail Unreadable {
      message: "line {line}: the row doesn't have the header's {@header.size} cells",
    }
  }

  if may_hold_a_row(@reader.row) { fail quote_runs_on(line) }
  true
}

fn next_filled_row(edit reader: csv.Reader) -> Bool {
  while reader.next() {
    if reader.row.any(value => not value.is_blank()) { return true }
  }

  false
}

// Two stray quotes, such as ditto marks, make one cell of all that's between them. If they're on
// different rows and the cells still add up, that includes at least a whole row's commas.
fn may_hold_a_row(row: [Text]) -> Bool {
  row.any(value => value.has('\n') and value.count(",") >= row.size - 1)
}

// Stray quotes in different columns change the header's width, which only a later row would show.
// Without one, the sign is that a later line of the header has as many commas as its first.
fn may_end_in_a_row(headings: [Text]) -> Bool {
  commas = headings.join(",").lines().map(line => line.count(","))
  commas is [first, ..] and first > 0 and commas[1..].any(count => count >= first)
}

fn quote_runs_on(line: Int) -> Unreadable {
  Unreadable { message: "line {line}: a quote mark runs on into another row" }
}
