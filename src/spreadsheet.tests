// Reads a file that has a name for each row, and may have tags.
fn rows_of(text: Str) -> List<Cells> {
  var rows = List<Cells>()
  each_row(
    text,
    ["name"],
    [OptionalColumn { name: "tags", stem: "tag" }],
    (_, cells) => rows.push(cells),
  )
  rows
}

// Unicode has no space past U+3000.
const spaces: List<Char> = List
  .filled_by(0x3001, code => u32(code))
  .filter_map(code => Char.of(code))
  .filter(char => char.is_space())

test "any space is ignored around a cell, a heading or an item between semicolons" {
  (space, quote) = (each(spaces), each("", "\""))
  if quote == "" and space is '\n' | '\r' { return }

  text = "'_name_','__Tags_'\n'_old oak_','_a_;_;__b c_'"
  [cells] = rows_of(text.replace("_", "{space}").replace("'", quote)) else panic("there's one row")
  expect cells["name"] == "old oak"
  expect names_in(cells["tags"]) == ["a", "b c"]
}

test "wherever two quote marks stray, even in the header, a file is refused or has every row" {
  (header, row) = each(("name,note,", "a,b,"), (",name,tags", ",a,b"), ("name,,,", "a,b,c,d"))
  (count, ending) = (each(1..=3), each("\n", "\r\n"))
  text = "{header}{ending}" + "{row}{ending}".repeat(count)
  for second in 0..=text.size {
    for first in 0..=second {
      marked = [text[..first], text[first..second], text[second..]].join("\"")
      rows = rows_of(marked) catch _ { continue }
      expect rows.size == count
    }
  }
}

test "a quoted heading may run over two lines" {
  expect rows_of("name,tags,\"phone,\nif any\",a,b,c\noak,,,,,").size == 1
  expect rows_of(each("name,tags,\"home\nphone\"", "\"home\nphone\",name,tags")).is_empty()
}
