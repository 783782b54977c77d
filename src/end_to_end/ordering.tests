// Picking boards for orders, and refusing orders that can't be read.
import server/scenarios { write_file }
import /src/main { with_tool }
import /src/studs { stud }
import /src/synthetic { recording_of }
import ./helpers {
  picks, plain_ring, record_board, refusal, report_lines, ringing_at, write_one_of_each,
  write_sheet, write_studs,
}

const orders_header = "order,count,length,width,thickness,stiffness,span,load\n"

fn write_planks() {
  write_sheet([
    record_board("S1", ringing_at(1_033.0), "8 ft,9.25 in,0.75 in,11.5 lb"),
    record_board("S2", ringing_at(954.0), "2438 mm,21 mm,237 mm,5.5 kg"),
    record_board("S3", ringing_at(1_020.0), "2738 mm,233 mm,17 mm,5.6 kg"),
    record_board("S4", ringing_at(1_004.0), "2739 mm,235 mm,19 mm,6.4 kg"),
    record_board("S5", ringing_at(1_082.0), "96 in,237.5 mm,19 mm,5.6 kg"),
  ])
}

test "a bench leaves the stiffest board for a mast" with scenarios {
  with_tool(() => {
    write_studs()
    wanted = """
      order,count,length,width,thickness,stiffness,span,load
      bench,2,2.4 m,100 mm,40 mm,standard,,
      mast,1,2.4 m,100 mm,40 mm,select,,
      """
    expect picks(wanted) == """
      PICKED
      Order  Board  Bin      Sure  Sag
      bench  A2     stiff   11.78    -
      bench  A3     stiff   11.78    -
      mast   A4     select  14.70    -

      2 orders: 2 filled, 0 unfilled
      """
  })
}

test "an order that can't be filled gets nothing, and says what it could have had" with scenarios {
  with_tool(() => {
    write_studs()
    wanted = """
      order,count,length,width,thickness,stiffness,span,load
      oars,1,2.4 m,100 mm,40 mm,stiff,,
      keel,3,2.4 m,100 mm,40 mm,stiff,,
      crate,3,2.4 m,100 mm,40 mm,utility,,
      spare,1,2.4 m,100 mm,40 mm,,,
      beam,1,4 m,100 mm,40 mm,,,
      """
    expect picks(wanted) == """
      PICKED
      Order  Board  Bin        Sure  Sag
      oars   A4     select    14.70    -
      crate  A2     stiff     11.78    -
      crate  A3     stiff     11.78    -
      crate  A1     standard   9.37    -

      UNFILLED
      Order  Wanted  Available  Retest
      keel        3          2  A5, A6
      spare       1          0  A5, A6
      beam        1          0  -

      5 orders: 2 filled, 3 unfilled
      """
  })
}

test "an order can ask for a figure, or for one of the shop's own bins" with scenarios {
  with_tool(() => {
    write_studs()
    wanted = """
      order,count,length,width,thickness,stiffness,phone
      hull,1,2.4 m,100 mm,40 mm,11.79 GPa,555
      deck,1,2.4 m,100 mm,40 mm,11.78 GPa,
      mast,1,2.4 m,100 mm,40 mm,boat,
      """
    expect picks(wanted, " --bin boat=13 --bin shelf=9") == """
      PICKED
      Order  Board  Bin     Sure  Sag
      hull   A4     boat   14.70    -
      deck   A2     shelf  11.78    -

      UNFILLED
      Order  Wanted  Available  Retest
      mast        1          0  A5, A6

      3 orders: 2 filled, 1 unfilled
      """
  })
}

test "shelves get boards of the right size that won't sag" with scenarios {
  with_tool(() => {
    write_planks()
    wanted = """
      order,count,length,width,thickness,stiffness,span,load
      library,3,8 ft,9.25 in,0.75 in,,800 mm,31 kg
      pantry,2,8 ft,9.25 in,0.75 in,,800 mm,31 kg
      trim,2,8 ft,9.25 in,0.75 in,,,
      spices,1,8 ft,9.25 in,0.75 in,,2 ft,20 lb
      """
    expect picks(wanted) == """
      PICKED
      Order   Board  Bin        Sure  Sag
      pantry  S1     stiff     11.76  1.3
      pantry  S2     standard   9.51  1.2
      spices  S3     select    15.62  0.2

      UNFILLED
      Order    Wanted  Available  Retest
      library       3          2  -
      trim          2          1  -

      4 orders: 2 filled, 2 unfilled
      """
  })
}

test "a board with two taps and their echoes is only offered for a retest" with scenarios {
  hits = [(0.03, 1.0), (0.25, 0.1), (0.47, 1.0), (0.69, 0.1)]
  with_tool(() => {
    write_sheet([record_board("E1", recording_of(plain_ring, hits, rate: 11_025))])
    expect report_lines()[2] == "E1 2 0 0 0 fewer than three clean taps"
    expect picks("order,count,length,width,thickness\nbench,1,2.4 m,100 mm,40 mm\n") == """
      UNFILLED
      Order  Wanted  Available  Retest
      bench       1          0  E1

      1 order: 0 filled, 1 unfilled
      """
  })
}

test "a row that can't be used is offered for a retest if its size is known" with scenarios {
  with_tool(() => {
    write_sheet([
      record_board("A", ringing_at(1_000.0)),
      record_board("B", ringing_at(1_000.0)),
      "C,{stud},",
      "C,{stud},",
      "D,2.5 m,40 mm,100 mm,4.86,",
      "E,100 mm,2.5 m,40 mm,4.86 kg,",
      "F,{stud},boards.csv",
      "G,{stud},../g.wav",
      "H,2.5 m,100,40 mm,4.86,",
    ])
    expect report_lines()[2..10].join("\n") == """
      A 3 0 0 0 A.wav: the same recording is listed more than once
      B 3 0 0 0 B.wav: the same recording is listed more than once
      C 0 0 0 0 lines 4 and 5 both have this label
      D 0 0 0 0 the weight "4.86" needs a number above 0 and a unit (g, kg, lb)
      E 0 0 0 0 the length isn't the longest side
      F 0 0 0 0 boards.csv: not a WAV file
      G 0 0 0 0 ../g.wav: not a path inside the folder
      H 0 0 0 0 the width "100" needs a number above 0 and a unit (mm, cm, m, in, ft)
      """
    expect picks("order,count,length,width,thickness\nbench,1,2.4 m,100 mm,40 mm\n") == """
      UNFILLED
      Order  Wanted  Available  Retest
      bench       1          0  A, B, D, F, G

      1 order: 0 filled, 1 unfilled
      """
  })
}

test "a file with no orders gives just the totals" with scenarios {
  with_tool(() => {
    write_sheet([])
    expect picks(orders_header) == "0 orders: 0 filled, 0 unfilled"
  })
}

test "a no-break space after its heading doesn't drop an order's stiffness" with scenarios {
  with_tool(() => {
    write_one_of_each()
    wanted = """
      order,count,length,width,thickness,stiffness\u{a0},phone
      mast,2,8 ft,3.5 in,1.5 in,select,555
      """
    expect picks(wanted) == """
      UNFILLED
      Order  Wanted  Available  Retest
      mast        2          1  -

      1 order: 0 filled, 1 unfilled
      """
  })
}

test "orders that can't be read stop the run" with scenarios {
  with_tool(() => {
    write_sheet(["A,{stud},"])
    expect refusal("yard --orders bad.csv") == "taptest: \"bad.csv\": no such file or folder\n"

    rows = "bench,2,2.4 m,100 mm,40 mm,standard,,\npantry,1,2.4 m,100 mm,40 mm,,800 mm,\n"
    write_file("bad.csv", orders_header + rows)
    expect refusal("yard --orders bad.csv")
      == "taptest: bad.csv: line 3: the load \"\" needs a number above 0 and a unit (g, kg, lb)\n"
    expect refusal("yard --orders bad.csv --bin boat=13")
      .starts_with(`taptest: bad.csv: line 2: the stiffness "standard" needs a bin (boat, utility)`)
  })
}

test "a heading that's nearly right stops the run" with scenarios {
  (heading, cell, column) =
    each(("stiffness (GPa)", "14", "stiffness"), ("Reserve", "A1", "reserved"))
  with_tool(() => {
    write_sheet(["A1,{stud},"])
    wanted = "order,count,length,width,thickness,{heading}\nmast,2,8 ft,3.5 in,1.5 in,{cell}\n"
    write_file("slip.csv", wanted)
    expect refusal("yard --orders slip.csv")
      == "taptest: slip.csv: the heading \"{heading}\" resembles the {column} column; rename it\n"
  })
}
