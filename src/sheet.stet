// Reads the clerk's sheet, which is a CSV file with a row for each board.
import ./board { Board }
import ./dimensions { Dimensions, Sides }
import ./quantity { read_quantity, weights }
import ./spreadsheet { Cells, Unreadable }

// A row that's wrong doesn't stop the others. It carries what's wrong with it, and its size if that
// is still known.
pub type Details = measured(Board) | invalid(Text, Dimensions?)

pub data Entry { label: Text, line: Int, details: Details, recordings: List<Text> }

pub fn Entry.size(self) -> Dimensions? {
  match @details {
    :measured(board) => board.size
    :invalid(_, size) => size
  }
}

pub fn Entry.length(self) -> F64? {
  claim if @details is :measured(board) { identical(result, some(board.length)) }

  if @details is :measured(board) { board.length } else { none }
}

const columns: List<Text> = ["board", "length", "width", "thickness", "weight", "recordings"]

// Whether no label is lost or made up, and a board has measurements only from its one row.
spec fn accounts_for(entries: [Entry], rows: [Entry]) -> Bool {
  rows.all(row => entries.any(entry => entry.label == row.label))
    and entries.all(entry => stands_for(entry, rows))
}

spec fn stands_for(entry: Entry, rows: [Entry]) -> Bool {
  repeats = rows.count(row => row.label == entry.label)
  if repeats > 1 {
    entry.details is :invalid(_, none)
  } else {
    rows.any(row => identical(row, entry))
  }
}

// Returns one entry for each label, in the sheet's order.
pub fn parse(text: Str) -> List<Entry> {
  claim if succeeds {
    every i in 0..result.size {
      every j in 0..i { result[i].label != result[j].label }
    }
  }

  claim if read_rows(text) returns rows { succeeds and accounts_for(result, rows) }

  merge_repeats(read_rows(text))
}

fn read_rows(text: Str) -> List<Entry> {
  var rows = List<Entry>()
  spreadsheet.each_row(text, columns, [], (line, cells) => {
    label = cells["board"]
    if label.is_empty() {
      fail Unreadable { message: "line {line}: the board has no label" }
    }

    recordings = spreadsheet.names_in(cells["recordings"])
    rows.push(Entry { label, line, details: read_details(cells, recordings), recordings })
  })

  rows
}

// Nobody could tell which of two boards with one label a result is for, so neither gets one.
fn merge_repeats(rows: [Entry]) -> List<Entry> {
  claim every i in 0..result.size {
    every j in 0..i { result[i].label != result[j].label }
  }

  claim accounts_for(result, rows)

  var by_label = Map<Text, Entry>()
  for at, row in rows {
    invariant every label, entry in by_label { entry.label == label }
    invariant every _, entry in by_label { stands_for(entry, rows[..at]) }

    if edit by_label.get(row.label) is some(first) {
      first.details = :invalid("lines {first.line} and {row.line} both have this label", none)
      first.recordings.extend(row.recordings)
    } else {
      by_label[row.label] = row
    }
  }

  by_label.values()
}

fn read_details(cells: Cells, recordings: [Text]) -> Details {
  sides = Sides.read(cells) catch e { return :invalid(e.message, none) }
  weight = read_quantity(cells, "weight", weights) catch e {
    return :invalid(e.message, Dimensions.of(sides))
  }

  board = Board(sides, weight.float)
  if board.length <= max(sides.width.float, sides.thickness.float) {
    return :invalid("the length isn't the longest side", board.size)
  }

  if recordings.is_empty() { return :invalid("no recording is named", board.size) }
  :measured(board)
}
