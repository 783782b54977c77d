// Reads the clerk's sheet, which is a CSV file with a row for each board.
import csv
import unicode
import ./board { Board }

// A row that's wrong doesn't stop the others, so it carries what's wrong with it.
pub type Details = measured(Board) | invalid(Text)
pub data Entry { label: Text, line: Int, details: Details, recordings: List<Text> }

pub fn Entry.length(self) -> F64? {
  claim if @details is :measured(board) { identical(result, some(board.length)) }

  if @details is :measured(board) { board.length } else { none }
}

// A mistake that leaves it unclear which boards the sheet lists.
pub data Unreadable { message: Text }

// One row's cells, by the names of their columns.
type Cells = Map<Text, Text>

data BadCell { message: Text }

const columns: List<Text> = ["board", "length", "width", "thickness", "weight", "recordings"]

// Whether no label is lost or made up, and a board has measurements only from its one row.
spec fn accounts_for(entries: [Entry], rows: [Entry]) -> Bool {
  rows.all(row => entries.any(entry => entry.label == row.label))
    and entries.all(entry => stands_for(entry, rows))
}

spec fn stands_for(entry: Entry, rows: [Entry]) -> Bool {
  repeats = rows.count(row => row.label == entry.label)
  if repeats > 1 { entry.details is :invalid(_) } else { rows.any(row => identical(row, entry)) }
}

// Returns one entry for each label, in the sheet's order.
pub fn parse(text: Str) -> List<Entry> {
  claim if succeeds {
    every i in 0..result.size {
      every j in 0..i { result[i].label != result[j].label }
    }
  }

  claim if read_rows(text) returns rows { succeeds and accounts_for(result, rows) }

  merge_repeats(read_rows(text) catch csv.ParseError(e) { fail Unreadable { message: "{e}" } })
}

fn read_rows(text: Str) -> List<Entry> {
  var reader = csv.reader(text, ',')
  names = read_header(edit reader)
  var rows = List<Entry>()
  while next_filled_row(edit reader) {
    line = reader.line
    if reader.row.size != names.size {
      fail Unreadable {
        message: "line {line}: the row doesn't have the header's {names.size} cells",
      }
    }

    if reader.row.any(value => may_hold_a_row(value, names.size)) {
      fail Unreadable { message: "line {line}: a quote mark runs on into another row" }
    }

    var cells = Cells()
    for i, name in names { cells[name] = unicode.trim(reader.row[i]) }
    label = cells["board"]
    if label.is_empty() {
      fail Unreadable { message: "line {line}: the board has no label" }
    }

    recordings = recording_names(cells["recordings"])
    details = read_details(cells, recordings) catch e { Details.invalid(e.message) }
    rows.push(Entry { label, line, details, recordings })
  }

  rows
}

// Returns the names of the sheet's columns.
fn read_header(edit reader: csv.Reader) -> List<Text> {
  names: List<Text> = if next_filled_row(edit reader) {
    reader.row.map(name => name.trim().lower_ascii())
  } else {
    []
  }

  for column in columns {
    times = names.count(name => name == column)
    if times == 0 { fail Unreadable { message: "there's no {column} column" } }
    if times > 1 {
      fail Unreadable { message: "there's more than one {column} column" }
    }
  }

  names
}

fn next_filled_row(edit reader: csv.Reader) -> Bool {
  while reader.next() {
    if reader.row.any(value => not value.is_blank()) { return true }
  }

  false
}

// Two stray quotes, such as ditto marks, make one cell of all that's between them. If they're on
// different rows and the cells still add up, that includes at least a whole row's commas.
fn may_hold_a_row(value: Str, width: Int) -> Bool {
  value.has('\n') and value.count(",") >= width - 1
}

// Nobody could tell which of two boards with one label a result is for, so neither gets one.
fn merge_repeats(rows: [Entry]) -> List<Entry> {
  claim every i in 0..result.size {
    every j in 0..i { result[i].label != result[j].label }
  }

  claim accounts_for(result, rows)

  var by_label = Map<Text, Entry>()
  for at, row in rows {
    invariant every label, entry in by_label { entry.label == label }
    invariant every _, entry in by_label { stands_for(entry, rows[..at]) }

    if edit by_label.get(row.label) is some(first) {
      first.details = :invalid("lines {first.line} and {row.line} both have this label")
      first.recordings.extend(row.recordings)
    } else {
      by_label[row.label] = row
    }
  }

  by_label.values()
}

fn recording_names(text: Str) -> List<Text> {
  var names = List<Text>()
  for name in text.split(';') {
    if not name.is_blank() { names.push(name.trim()) }
  }

  names
}

fn read_details(cells: Cells, recordings: [Text]) -> Details {
  board = Board {
    length: read_quantity(cells, "length", lengths),
    width: read_quantity(cells, "width", lengths),
    thickness: read_quantity(cells, "thickness", lengths),
    weight: read_quantity(cells, "weight", weights),
  }

  if board.length <= max(board.width, board.thickness) {
    fail BadCell { message: "the length isn't the longest side" }
  }

  if recordings.is_empty() { fail BadCell { message: "no recording is named" } }
  :measured(board)
}

// The size is in meters or kilograms.
data Unit { name: Text, size: F64 }

const lengths: List<Unit> = [
  Unit { name: "mm", size: 0.001 },
  Unit { name: "cm", size: 0.01 },
  Unit { name: "m", size: 1.0 },
  Unit { name: "in", size: 0.0254 },
  Unit { name: "ft", size: 0.3048 },
]

const weights: List<Unit> = [
  Unit { name: "g", size: 0.001 },
  Unit { name: "kg", size: 1.0 },
  Unit { name: "lb", size: 0.45359237 },
]

fn read_quantity(cells: Cells, column: Str, units: [Unit]) -> F64 {
  text = cells[column]
  parse_quantity(text.lower_ascii(), units) else {
    names = units.map(unit => unit.name).join(", ")
    fail BadCell { message: "the {column} \"{text}\" needs a number above 0 and a unit ({names})" }
  }
}

// There's no default unit, since a wrong guess at one could still give a believable stiffness.
fn parse_quantity(text: Str, units: [Unit]) -> F64? {
  for unit in units {
    digits = text.strip_suffix(unit.name) else continue
    quantity = (digits.trim().to_float() else continue) * unit.size
    if quantity > 0.0 and quantity.is_finite() { return quantity }
  }

  none
}
