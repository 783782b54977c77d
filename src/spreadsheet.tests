// Reads a file that has a name for each row, and may have tags.
fn rows_of(text: Str) -> List<Cells> {
  var rows = List<Cells>()
  each_row(
    text,
    ["name"],
    [OptionalColumn { name: "tags", stem: "tag" }],
    (_, cells) => rows.push(cells),
  )
  rows
}

// Unicode has no space past U+3000.
const spaces: List<Char> = List
  .filled_by(0x3001, code => u32(code))
  .filter_map(code => Char.of(code))
  .filter(char => char.is_space())

test "any space is ignored around a cell, a heading or an item between semicolons" {
  (space, quote) = (each(spaces), each("", "\""))
  if quote == "" and space is '\n' | '\r' { return }

  text = "'_name_','__Tags_'\n'_old oak_','_a_;_;__b c_'"
  [cells] = rows_of(text.replace("_", "{space}").replace("'", quote)) else panic("there's one row")
  expect cells["name"] == "old oak"
  expect names_in(cells["tags"]) == ["a", "b c"]
}
