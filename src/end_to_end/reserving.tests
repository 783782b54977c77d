// Orders that reserve boards, and the warnings about those that they can't have.
import server/scenarios { write_file }
import /src/main { with_tool }
import ./helpers { picks, refusal, write_one_of_each, write_studs }

const reserving_header = "order,count,length,width,thickness,stiffness,reserved\n"

test "an order gets the board that it reserves, though stiffer ones are free" with scenarios {
  with_tool(() => {
    write_studs()
    wanted = """
      order,count,length,width,thickness,stiffness,reserved
      bench,2,2.4 m,100 mm,40 mm,standard,A1
      mast,1,2.4 m,100 mm,40 mm,select,
      """
    expect picks(wanted) == """
      PICKED
      Order  Board  Bin        Sure  Sag
      bench  A2     stiff     11.78    -
      bench  A1     standard   9.37    -
      mast   A4     select    14.70    -

      2 orders: 2 filled, 0 unfilled
      """
  })
}

test "a board that a later order reserves is kept from the earlier ones" with scenarios {
  with_tool(() => {
    write_studs()
    wanted = """
      order,count,length,width,thickness,stiffness,reserved
      mast,1,2.4 m,100 mm,40 mm,select,
      oars,1,2.4 m,100 mm,40 mm,stiff,
      shelf,1,2.4 m,100 mm,40 mm,,A4
      """
    expect picks(wanted) == """
      PICKED
      Order  Board  Bin      Sure  Sag
      oars   A2     stiff   11.78    -
      shelf  A4     select  14.70    -

      UNFILLED
      Order  Wanted  Available  Retest
      mast        1          0  A5, A6

      3 orders: 2 filled, 1 unfilled
      """
  })
}

test "an unfilled order keeps its reserved board, and counts it as available" with scenarios {
  with_tool(() => {
    write_studs()
    wanted = """
      order,count,length,width,thickness,stiffness,reserved
      keel,4,2.4 m,100 mm,40 mm,stiff,A4
      oars,1,2.4 m,100 mm,40 mm,stiff,
      crate,3,2.4 m,100 mm,40 mm,,
      """
    expect picks(wanted) == """
      PICKED
      Order  Board  Bin     Sure  Sag
      oars   A2     stiff  11.78    -

      UNFILLED
      Order  Wanted  Available  Retest
      keel        4          3  A5, A6
      crate       3          2  A5, A6

      3 orders: 1 filled, 2 unfilled
      """
  })
}

test "an order can reserve its whole count" with scenarios {
  with_tool(() => {
    write_studs()
    wanted = """
      order,reserved,count,length,width,thickness,stiffness,span,load
      stool,,2,2.4 m,100 mm,40 mm,,,
      table, A1 ; A2;,2,2.4 m,100 mm,40 mm,,1 m,40 kg
      """
    expect picks(wanted) == """
      PICKED
      Order  Board  Bin        Sure  Sag
      stool  A4     select    14.70    -
      stool  A3     stiff     11.78    -
      table  A2     stiff     11.78  0.9
      table  A1     standard   9.37  1.1

      2 orders: 2 filled, 0 unfilled
      """
  })
}

test "a blank cell reserves nothing" with scenarios {
  with_tool(() => {
    write_studs()
    wanted = """
      order,count,length,width,thickness,stiffness,reserved
      bench,2,2.4 m,100 mm,40 mm,standard,
      mast,1,2.4 m,100 mm,40 mm,select, ;
      """
    expect picks(wanted) == """
      PICKED
      Order  Board  Bin      Sure  Sag
      bench  A2     stiff   11.78    -
      bench  A3     stiff   11.78    -
      mast   A4     select  14.70    -

      2 orders: 2 filled, 0 unfilled
      """
  })
}

test "no-break spaces don't drop the boards that an order reserves" with scenarios {
  with_tool(() => {
    write_one_of_each()
    wanted = """
      order,count,length,width,thickness,\u{a0}reserved\u{a0}
      bench,1,8 ft,3.5 in,1.5 in,
      table,2,8 ft,3.5 in,1.5 in,B2;\u{a0}A1;\u{a0};
      """
    expect picks(wanted) == """
      PICKED
      Order  Board  Bin       Sure  Sag
      bench  C3     utility   6.62    -
      table  A1     select   15.37    -
      table  B2     stiff    11.85    -

      2 orders: 2 filled, 0 unfilled
      """
  })
}

test "a reserved board that's unsorted or unsuitable is only warned about" with scenarios {
  with_tool(() => {
    write_studs()
    wanted = """
      order,count,length,width,thickness,stiffness,reserved
      mast,1,2.4 m,100 mm,40 mm,select,A1;A5
      beam,1,4 m,100 mm,40 mm,,A2
      crate,2,2.4 m,100 mm,40 mm,,
      """
    warnings: List<Text> = [
      "mast can't have its reserved board A1: its size, stiffness or sag doesn't suit the order",
      "mast can't have its reserved board A5: it's on the retest list",
      "beam can't have its reserved board A2: its size, stiffness or sag doesn't suit the order",
    ]
    expect picks(wanted, warnings: warnings) == """
      PICKED
      Order  Board  Bin      Sure  Sag
      mast   A4     select  14.70    -

      UNFILLED
      Order  Wanted  Available  Retest
      beam        1          0  -
      crate       2          1  A5, A6

      3 orders: 1 filled, 2 unfilled
      """
  })
}

test "a board that two orders reserve goes to neither" with scenarios {
  with_tool(() => {
    write_studs()
    wanted = """
      order,count,length,width,thickness,stiffness,reserved
      mast,1,2.4 m,100 mm,40 mm,select,A4
      oars,1,2.4 m,100 mm,40 mm,,A4
      """
    warnings: List<Text> = [
      "mast can't have its reserved board A4: another order reserves it too",
      "oars can't have its reserved board A4: another order reserves it too",
    ]
    expect picks(wanted, warnings: warnings) == """
      PICKED
      Order  Board  Bin     Sure  Sag
      oars   A2     stiff  11.78    -

      UNFILLED
      Order  Wanted  Available  Retest
      mast        1          0  A5, A6

      2 orders: 1 filled, 1 unfilled
      """
  })
}

test "an order that reserves too many gets its count, and the rest are kept" with scenarios {
  with_tool(() => {
    write_studs()
    wanted = """
      order,count,length,width,thickness,stiffness,reserved
      stool,1,2.4 m,100 mm,40 mm,,A1;A3;A3
      crate,3,2.4 m,100 mm,40 mm,,
      """
    warnings: List<Text> = [
      "stool can't have its reserved board A1: the order reserves more than its count",
    ]
    expect picks(wanted, warnings: warnings) == """
      PICKED
      Order  Board  Bin     Sure  Sag
      stool  A3     stiff  11.78    -

      UNFILLED
      Order  Wanted  Available  Retest
      crate       3          2  A5, A6

      2 orders: 1 filled, 1 unfilled
      """
  })
}

test "a reserved board that isn't on the sheet stops the run" with scenarios {
  label = each("A9", "a4")
  with_tool(() => {
    write_studs()
    rows = "bench,2,2.4 m,100 mm,40 mm,standard,A1\nmast,1,2.4 m,100 mm,40 mm,select,{label}\n"
    write_file("slip.csv", reserving_header + rows)
    expect refusal("yard --orders slip.csv")
      == "taptest: slip.csv: line 3: the reserved board \"{label}\" isn't in boards.csv\n"
  })
}
