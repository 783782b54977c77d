import random
import unicode

const header = "order,count,length,width,thickness,stiffness,span,load\n"
const on_sheet: Set<Text> = Set.of(["A7", "B2", "old oak"])

fn order_of(row: Str, shop: [Bin] = bins.shop_bins) -> Order {
  parse("{header}{row}", shop, on_sheet)[0]
}

fn mistake_in(text: Str) -> Text {
  _ = parse(text, bins.shop_bins, on_sheet) catch e { return e.message }
  "none"
}

expect parse(header, [], on_sheet).is_empty()

test "reads orders as the sheet is read, without the optional columns" {
  text = "\u{feff}Count, Order,phone,length,width,thickness\r\n\r\n 2 , bench ,555,2 M,4cm,9cm\r\n"
  expect parse(text, [], on_sheet) == [order_of("bench,2,2m,9cm,4cm,,,")]
  expect parse(text, [], on_sheet) is [Order { name: "bench", count: 2, shelf: none, .. }]
}

fn stiffness_of(cell: Str) -> Text { order_of("a,1,2m,9cm,4cm,{cell},,").stiffness.text() }

test stiffness_of {
  ""         => "0.00"
  "utility"  => "0.00"
  "select"   => "14.00"
  "12.5 GPa" => "12.50"
  "11.79gpa" => "11.79"
  "0 GPa"    => "0.00"
}

test "the bins are this run's" {
  shop = [Bin { name: "boat", floor: 13_050 }]
  expect order_of("a,1,2m,9cm,4cm,boat,,", shop).stiffness == 13.05
  expect order_of("a,1,2m,9cm,4cm,utility,,", shop).stiffness == 0
  expect order_of("a,1,2m,9cm,4cm,select,,", shop) fails Unreadable { .. }
}

test "a span may be the whole length, in any unit" {
  (length, span) = (each("8 ft", "96 in", "2438.4 mm"), each("8 ft", "96 in", "2.4384 m"))
  expect order_of("a,1,{length},9cm,4cm,,{span},1 lb").shelf is not none
}

expect order_of("offcut,1,20cm,25cm,4cm,,,") succeeds

test "a bad cell is refused with its line and column" {
  (row, column) = each(
    (" ,1,2m,9cm,4cm,,,", "order"),
    ("a ,1,2m,9cm,4cm,,,", "order"),
    ("b,,2m,9cm,4cm,,,", "count"),
    ("b,0,2m,9cm,4cm,,,", "count"),
    ("b,-1,2m,9cm,4cm,,,", "count"),
    ("b,1.5,2m,9cm,4cm,,,", "count"),
    ("b,1,2,9cm,4cm,,,", "length"),
    ("b,1,2m,0cm,4cm,,,", "width"),
    ("b,1,2m,9cm,,,,", "thickness"),
    ("b,1,2m,9cm,4cm,Select,,", "stiffness"),
    ("b,1,2m,9cm,4cm,12.5,,", "stiffness"),
    ("b,1,2m,9cm,4cm,12.505 GPa,,", "stiffness"),
    ("b,1,2m,9cm,4cm,-1 GPa,,", "stiffness"),
    ("b,1,2m,9cm,4cm,,,5kg", "span"),
    ("b,1,2m,9cm,4cm,,2000.1mm,5kg", "span"),
    ("b,1,2m,9cm,4cm,,1m,", "load"),
    ("b,1,2m,9cm,4cm,,1m,5m", "load"),
  )
  expect mistake_in("{header}a,1,2m,9cm,4cm,,,\n\n{row}").starts_with("line 4: the {column} ")
}

test "a file is refused if a column is missing or repeated, or a row is malformed" {
  expect mistake_in("") == "there's no order column"
  expect mistake_in("order,count,length,width\n") == "there's no thickness column"
  expect mistake_in("Span,{header}") == "there's more than one span column"
  expect mistake_in(header + each("a,1,2m", "\"a,1,2m,9cm,4cm,,,")).contains("line 2")
}

const reserving = "order,count,length,width,thickness,reserved\na,1,2m,9cm,4cm,"

fn reserved_by(cell: Str) -> List<Text> { parse(reserving + cell, [], on_sheet)[0].reserved.keys() }

test reserved_by {
  ""           => []
  " ; "        => []
  "A7;B2"      => ["A7", "B2"]
  " B2 ;; A7;" => ["B2", "A7"]
  "A7;A7"      => ["A7"]
  "old oak"    => ["old oak"]
}

test "a reserved label has to be on the sheet, in the same case" {
  label = each("A9", "a7", "A7 B2")
  expect mistake_in("{reserving}B2; {label}")
    == "line 2: the reserved board \"{label}\" isn't in boards.csv"
}

expect mistake_in("Reserved,{reserving}") == "there's more than one reserved column"

test "a heading that resembles a column is read as it, or else is refused" (seed: u32) {
  var rng = random.new(seed)
  (column, stem, cell) = each(
    ("stiffness", "stif", "select"),
    ("span", "span", "1m"),
    ("load", "load", "5kg"),
    ("reserved", "reserv", "A7"),
  )
  (before, after) = (each("", " ", "max ", "un"), each("", "\u{a0}", "s", " (kg)", "\u{200b}"))
  word = column[..rng.between(stem.size, column.size)].char_list().map(letter => {
    if rng.chance(0.5) { "{letter}".upper_ascii() } else { "{letter}" }
  })

  var columns: List<(Text, Text)> = [
    ("order", "a"),
    ("count", "1"),
    ("length", "2m"),
    ("width", "9cm"),
    ("thickness", "4cm"),
    ("stiffness", "select"),
    ("span", "1m"),
    ("load", "5kg"),
    ("reserved", "A7"),
    ("phone", "555"),
  ]
  meant = parse(file_of(columns), bins.shop_bins, on_sheet)
  heading = "{before}{word.join("")}{after}"
  is_right = unicode.trim(heading).lower_ascii() == column

  // A heading that's wrong is refused even beside the right one.
  if is_right or rng.chance(0.5) { columns.retain(((name, _)) => name != column) }
  columns.push((heading, cell))
  rng.shuffle(edit columns)
  if is_right {
    expect parse(file_of(columns), bins.shop_bins, on_sheet) == meant
  } else {
    expect mistake_in(file_of(columns)).contains("\"{heading}\" resembles the {column} column")
  }
}

// Each column is a heading and its one cell.
fn file_of(columns: [(Text, Text)]) -> Text {
  "{columns.map(column => column.0).join(",")}\n{columns.map(column => column.1).join(",")}"
}
