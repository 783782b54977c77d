import ./fraction { Fraction }

const header = "board,length,width,thickness,weight,recordings\n"

fn details_of(row: Str) -> Details { parse("{header}{row}")[0].details }

test "reads a sheet as a spreadsheet or a person writes it" {
  text = "Weight, Board,note,length,width,thickness,recordings\r\n"
    + "4.5 kg, A1 ,knotty,2.5m,10 CM,40 mm,a.wav; b c.wav\r\n,,,,,,\r\n"
  size = Dimensions {
    length: Fraction(25, 10),
    width: Fraction(10, 100),
    thickness: Fraction(40, 1_000),
  }

  board = Board { size, length: 2.5, density: 4.5 / (2.5 * 0.1 * 0.04) }
  expect parse(text)
    == [Entry { label: "A1", line: 2, details: :measured(board), recordings: ["a.wav", "b c.wav"] }]
}

test "a bad row says what's wrong with it" {
  expect details_of("A,2m,9cm,4cm,4,a.wav")
    is :invalid(`the weight "4" needs a number above 0 and a unit (g, kg, lb)`, some(_))
  expect details_of("A,9cm,2m,4cm,4kg,a.wav")
    is :invalid("the length isn't the longest side", some(_))
  expect details_of("A,2m,9cm,4cm,4kg, ; ") is :invalid("no recording is named", some(_))
}

test "a repeated label gives one entry" {
  entries = parse(header + ["A", "B", "A "].map(label => "{label},2m,9cm,4cm,4kg,a.wav\n").join(""))
  expect entries.map(entry => entry.label) == ["A", "B"]
  expect entries[0].details == :invalid("lines 2 and 4 both have this label", none)
}

fn has_size(rows: Str) -> Bool { parse("{header}{rows}")[0].size() is not none }

test "a board has a size if its three sizes can be read, and its label is its own" {
  expect has_size(each("A,2m,9cm,4cm,4kg,", "A,2m,9cm,4cm,,a.wav", "A,9cm,2m,4cm,4kg,a.wav"))
  expect not has_size(each("A,2m,9cm,4,4kg,a.wav", "A,2m,9cm,4cm,4kg,\nA,2m,9cm,4cm,4kg,"))
}

table Filling     | cells: Str {
  whole           | "2m,9cm,4cm,4kg,a.wav"
  bad_weight      | "2m,9cm,4cm,4,a.wav"
  no_recording    | "2m,9cm,4cm,4kg,"
  label_only      | ",,,,"
  then_blank_rows | "2m,9cm,4cm,4kg,a.wav\n\n , ,,,,"
}

test "no row is lost, whatever it lacks" (rows: List<(u8, Filling)>) {
  labels = rows.map(row => "{["a", "A", "b,c", "d"][row.0 % 4]}")
  lines = List.filled_by(rows.size, i => "\"{labels[i]}\",{rows[i].1.cells}")
  expect parse(header + lines.join("\n")).map(entry => entry.label) == Set.of(labels).keys()
}

test "a sheet is refused if it's unclear which boards it lists" {
  expect parse("") fails Unreadable { message: "there's no board column" }
  expect details_of(",2m,9cm,4cm,4kg,a.wav") fails Unreadable {
    message: "line 2: the board has no label",
  }

  expect details_of("A,2m\n") fails Unreadable { .. }
  expect details_of("\"A,2m,9cm,4cm,4kg,a.wav\nB,2m,9cm,4cm,4kg,b.wav") fails Unreadable { .. }
}

test "two ditto marks don't swallow the board between them" {
  text = """
    board,length,width,thickness,weight,recordings,species
    A,2m,9cm,4cm,4kg,a.wav,fir
    B,2m,9cm,4cm,4kg,b.wav,"
    C,2m,9cm,4cm,4kg,c.wav,"
    """
  expect parse(text) fails Unreadable { message: "line 3: a quote mark runs on into another row" }
}

test "wherever two quote marks stray, the sheet is refused or has every board" {
  rows = ["A", "B", "C"].map(label => "{label},2m,9cm,4cm,4kg,a,\n").join("")
  for second in 0..=rows.size {
    for first in 0..=second {
      marked = [rows[..first], rows[first..second], rows[second..]].join("\"")
      entries = parse("{header.trim()},note\n{marked}") catch _ { continue }
      expect entries.size == 3
    }
  }
}

test "a quoted note may run over several lines" {
  expect parse("{header.trim()},note\nA,2m,9cm,4cm,4kg,a,\"knotty, bowed,\nand wet\"").size == 1
}

test "a line of spaces or a second note column doesn't stop the run" {
  row = "A,2m,9cm,4cm,4kg,a.wav"
  expect parse(each("{header}{row}\n  \n", "note,note,{header}wet,bowed,{row}")).size == 1
}

test "empty rows and extra columns change nothing, wherever they are" {
  var rows = [header.trim(), "A,2m,9cm,4cm,4kg,a.wav"].map(line => line.split(',').list())
  (name, column) = (each("", "note", "stiffness (GPa)"), each(0..=6))
  for extra in [name, "NOTE"] {
    rows[0].insert(column, extra)
    rows[1].insert(column, "1m")
  }

  var lines = rows.map(row => row.join(","))
  lines.insert(each(0..=2), each("", " \t", ",,", ",,,,,,,", " ,,,,,,,,,"))
  expect parse(lines.join("\n")) is [entry]
    and entry.label == "A"
    and entry.details == details_of("A,2m,9cm,4cm,4kg,a.wav")
    and entry.recordings == ["a.wav"]
}

test "a column that's needed can't be given twice, and a row can't be too wide" {
  expect parse("Weight,{header}3kg,A,2m,9cm,4cm,4kg,a.wav") fails Unreadable { .. }
  expect details_of("A,2m,9cm,4cm,4kg,a.wav,B") fails Unreadable { .. }
}
