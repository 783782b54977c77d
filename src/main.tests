// These tests run the real main on a simulated machine, and cover the sheet and the command line.
// Those in end_to_end/ run it in the same way, with a file for each subject.
import server/scenarios { CommandResult, run_command, write_file }
import ./end_to_end/helpers {
  expect_row, header, record_board, refusal, report_lines, three_taps, write_sheet, write_sound,
}
import ./studs { light_stud, stud }
import ./synthetic { recording, wav_of }

pub fn with_tool(scene: fn()) { scenarios.run(main, autostart: false, scene) }

table Label | text: Str {
  a         | "a"
  b         | "b"
  c         | "c"
  d         | "d"
}

table Source | text: Str {
  good       | "good.wav"
  few        | "few.wav"
  missing    | "gone.wav"
  blank      | ""
}

const good_file = wav_of(recording(1_000.0, three_taps, rate: 8_000))
const few_file = wav_of(recording(1_000.0, [(0.1, 1.0)], rate: 8_000))

test "sorts boards from their recordings" with scenarios {
  poor_taps = [(0.1, 1.0), (0.3, 3.0), (0.5, 1.0), (0.52, 0.5), (0.8, 1.0)]
  with_tool(() => {
    write_sheet([
      record_board("edge", recording(1_090.0, three_taps), light_stud),
      record_board("poor", recording(1_000.0, poor_taps), light_stud),
      "best,{light_stud},one.wav; ./more/two.wav",
    ])
    write_sound("one.wav", recording(1_200.0, [(0.1, 1.0), (0.3, 3.0)]))
    write_sound("more/two.wav", recording(1_200.0, [(0.1, 1.0), (0.3, 0.5)]))
    expect report_lines().join("\n") == """
      SORTED, stiffest first
      Board Bin GPa Uncertainty Spread Hz kg/m3 Agree Clipped Double Unclear
      best select 17.28 16.76-17.80 0.0% 1200 480 3/4 1 0 0
      edge stiff 14.26 13.82-14.69 0.0% 1090 480 3/3 0 0 0

      RETEST
      Board Taps Clipped Double Unclear Why
      poor 4 1 1 0 fewer than three clean taps

      3 boards: 2 sorted, 1 to retest
      11 taps: 8 measured, 2 clipped, 1 double hit, 0 unclear
      """
  })
}

test "every board is printed once" (rows: List<(Label, Source)>) with scenarios {
  boards = rows.first_items(6)
  with_tool(() => {
    write_sheet(boards.map(((label, source)) => "{label.text},{stud},{source.text}"))
    write_file("yard/good.wav", good_file)
    write_file("yard/few.wav", few_file)
    lines = report_lines()
    for label in Label.all {
      expected = if boards.any(board => board.0 == label) { 1 } else { 0 }
      expect lines.count(line => line.starts_with("{label.text} ")) == expected
    }
  })
}

test "a density that's absurd isn't printed" with scenarios {
  tiny = "0.{"0".repeat(200)}1 m"
  (cells, density) = each(
    ("{tiny},{tiny},4 kg", "that dense"),
    ("0.1 mm,0.04 mm,4 kg", "that dense"),
    ("100 mm,40 mm,40 kg", "5000 kg/m3"),
  )
  sound = recording(1_000.0, three_taps, rate: 8_000)
  expect_row(sound, "A 3 0 0 0 no wood is {density}; check the size and weight", "2 m,{cells}")
}

test "a sheet that can't be read stops the run" with scenarios {
  with_tool(() => {
    expect run_command("yard") == CommandResult {
      exit_code: 2,
      stderr: "taptest: \"yard/boards.csv\": no such file or folder\n",
    }

    write_file("yard/boards.csv", "board,width\n")
    expect run_command("yard")
      == CommandResult { exit_code: 2, stderr: "taptest: boards.csv: there's no length column\n" }
  })
}

test "a stray quote in the header stops the run" with scenarios {
  with_tool(() => {
    rows = "A1,2.44 m,89 mm,38 mm,4.13 kg,,\"\nB2,2.44 m,89 mm,38 mm,4.13 kg,,\n"
    write_file("yard/boards.csv", "{header.trim()},\"\n{rows}")
    expect refusal("yard") == "taptest: boards.csv: line 1: a quote mark runs on into another row\n"

    write_sheet([])
    write_file(
      "o.csv",
      "order,count,length,width,thickness,\"\na,1,2m,9cm,4cm,\"\nb,1,2m,9cm,4cm,\n",
    )
    expect refusal("yard --orders o.csv")
      == "taptest: o.csv: line 1: a quote mark runs on into another row\n"
  })
}

test "the shop can name its own bins" with scenarios {
  with_tool(() => {
    write_sheet([record_board("A", recording(1_000.0, three_taps), light_stud)])
    expect report_lines("yard --bin shelf=9 --bin boat=11.5")[2].starts_with("A boat 12.00")
    expect report_lines("yard --bin boat=11.9 --bin shelf=9")[2].starts_with("A shelf 12.00")
    expect report_lines("yard --bin boat=13")[2].starts_with("A utility 12.00")
  })
}

test "bins that make no sense are refused" with scenarios {
  with_tool(() => {
    write_sheet([])
    for bin in ["boat", "=9", "boat=0", "boat=-1", "boat=x", "boat=90000000000000000"] {
      run = run_command("yard --bin {bin}")
      expect run.exit_code == 2 and run.stderr.contains("such as boat=12.5")
    }

    for clash in ["a=9 --bin a=10", "a=9 --bin b=9.0", "utility=5"] {
      run = run_command("yard --bin {clash}")
      expect run.exit_code == 2 and run.stderr.contains("the same name or stiffness")
    }
  })
}
