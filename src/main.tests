// These tests run the real main on a simulated machine.
import server/scenarios { CommandResult, run_command, write_file }
import ./synthetic {
  Blow, Wave, chunk, format_fields, hammered, harmonics, recording, recording_of, rising_harmonics,
  through_recorder, wav_file, wav_of, with_offset,
}
import ./wav

fn with_tool(scene: fn()) { scenarios.run(main, autostart: false, scene) }

const header = "board,length,width,thickness,weight,recordings\n"

// A board's size and weight. At 1,000 Hz, a stud is 12.15 GPa, and a light one is 12.
const stud = "2.5 m,100 mm,40 mm,4.86 kg"
const light_stud = "2.5 m,100 mm,40 mm,4.8 kg"

fn write_sheet(rows: [Text]) {
  write_file("yard/boards.csv", header + rows.map(row => "{row}\n").join(""))
}

fn write_sound(name: Str, sound: wav.Sound) { write_file("yard/{name}", wav_of(sound)) }

// Writes a board's one recording, and returns its row for the sheet.
fn record_board(label: Str, sound: wav.Sound, board: Str = stud) -> Text {
  write_sound("{label}.wav", sound)
  "{label},{board},{label}.wav"
}

// Each is a time in seconds, and a strength.
const three_taps = [(0.1, 1.0), (0.5, 0.7), (0.9, 1.2)]

// Returns the report's lines, with one space between columns.
fn report_lines(arguments: Str = "yard") -> List<Text> {
  run = run_command(arguments)
  expect run.exit_code == 0 and run.stderr == ""
  run.stdout.lines().map(line => line.words().list().join(" "))
}

test "sorts boards from their recordings" with scenarios {
  poor_taps = [(0.1, 1.0), (0.3, 3.0), (0.5, 1.0), (0.52, 0.5), (0.8, 1.0)]
  with_tool(() => {
    write_sheet([
      record_board("edge", recording(1_090.0, three_taps), light_stud),
      record_board("poor", recording(1_000.0, poor_taps), light_stud),
      "best,{light_stud},one.wav; ./more/two.wav",
    ])
    write_sound("one.wav", recording(1_200.0, [(0.1, 1.0), (0.3, 3.0)]))
    write_sound("more/two.wav", recording(1_200.0, [(0.1, 1.0), (0.3, 0.5)]))
    expect report_lines().join("\n") == """
      SORTED, stiffest first
      Board Bin GPa Uncertainty Spread Hz kg/m3 Agree Clipped Double Unclear
      best select 17.28 16.76-17.80 0.0% 1200 480 3/4 1 0 0
      edge stiff 14.26 13.82-14.69 0.0% 1090 480 3/3 0 0 0

      RETEST
      Board Taps Clipped Double Unclear Why
      poor 4 1 1 0 fewer than three clean taps

      3 boards: 2 sorted, 1 to retest
      11 taps: 8 measured, 2 clipped, 1 double hit, 0 unclear
      """
  })
}

// Each tone is a frequency and an amplitude, and has the damping of wood.
fn wood(tones: [(F64, F64)]) -> List<Wave> {
  tones.map(((frequency, amplitude)) => Wave { frequency, amplitude, damping_ratio: 0.008 })
}

const plain_ring = wood([(1_000.0, 0.3), (2_000.0, 0.15), (3_000.0, 0.07)])
const plain_row = "A stiff 12.15 11.78-12.52 0.0% 1000 486 3/3 0 0 0"

const unclear_advice = "no clear lengthwise ring; check the length and supports, "
  + "and tap the end squarely with a hard hammer"

const unclear_row = "A 3 0 0 3 {unclear_advice}"

// Checks the report's row for a board with this recording.
fn expect_row(sound: wav.Sound, row: Str, board: Str = stud) {
  with_tool(() => {
    write_sheet([record_board("A", sound, board)])
    expect report_lines()[2] == row
  })
}

test "a soft mallet's ring has no overtones, and the advice gives the cure" with scenarios {
  expect_row(recording_of(plain_ring, three_taps), plain_row)
  expect_row(recording_of(plain_ring[..1], three_taps), unclear_row)
}

test "a limp board whose odd harmonics are faint isn't sold as select" with scenarios {
  amplitudes = each([0.025, 0.3, 0.0, 0.15], [0.0, 0.3, 0.04, 0.15])
  sound = recording_of(harmonics(650.0, amplitudes, 0.008), three_taps + [(1.1, 1.0)])
  expect_row(sound, "A 4 0 0 4 {unclear_advice}")
}

test "a limp board whose odd harmonics die like a thud isn't sold as select" with scenarios {
  thuds: List<Wave> = [
    Wave { frequency: 650.0, amplitude: 0.4, damping_ratio: 0.09 },
    Wave { frequency: 1_950.0, amplitude: 0.1, damping_ratio: 0.09 },
  ]
  sound = recording_of(thuds + harmonics(1_300.0, [0.2, 0.1], 0.008), three_taps)
  expect_row(sound, unclear_row)
}

test "a limp board that rang true before the supports shifted isn't sold as select" with scenarios {
  free = recording_of(harmonics(650.0, [0.3, 0.3, 0.1, 0.05], 0.01), three_taps[..2])
  muffled = recording_of(harmonics(650.0, [0.0, 0.3, 0.0, 0.15], 0.01), three_taps)
  with_tool(() => {
    write_sheet(["A,{stud},free.wav;muffled.wav"])
    write_sound("free.wav", free)
    write_sound("muffled.wav", muffled)
    expect report_lines()[2].starts_with("A 5 0 0 0 a tap rang at half or a third of the pitch")
  })
}

test "a rotten board isn't sold as stiff" with scenarios {
  rotten = wood([(360.0, 0.022), (1_080.0, 0.3), (2_160.0, 0.15)])
  expect_row(recording_of(rotten, three_taps), unclear_row)
}

test "one faint bending tone doesn't keep a good board unsorted" with scenarios {
  bending = each((505.0, 0.009), (1_500.0, 0.015), (2_530.0, 0.02))
  expect_row(recording_of(plain_ring + wood([bending]), three_taps), plain_row)
}

test "a loud bending tone, or a faint pair, keeps a good board unsorted" with scenarios {
  bending = each(wood([(505.0, 0.03)]), wood([(505.0, 0.009), (1_500.0, 0.015)]))
  expect_row(recording_of(plain_ring + bending, three_taps), unclear_row)
}

test "bending just above the pitch doesn't lift a board into a better bin" with scenarios {
  bending: List<Wave> = [Wave { frequency: 1_100.0, amplitude: 0.25, damping_ratio: 0.008 }]
  sound = recording_of(bending + harmonics(1_070.0, [0.2, 0.15, 0.08], 0.008), three_taps)
  expect_row(sound, "A stiff 13.74 13.32-14.16 0.0% 1070 480 3/3 0 0 0", light_stud)
}

test "an offset doesn't get a limp board sold as select" with scenarios {
  limp = wood([(640.0, 0.004), (1_280.0, 0.03), (2_560.0, 0.025)])
  expect_row(with_offset(recording_of(limp, three_taps), each(0.0, 0.005)), unclear_row)
}

test "an offset doesn't make a quiet ring unclear" with scenarios {
  quiet = recording_of(plain_ring, three_taps.map(((time, _)) => (time, 0.1)))
  expect_row(with_offset(quiet, each(0.0, 0.01)), plain_row)
}

fn with_repeats(delay: F64, strength: F64) -> wav.Sound {
  recording_of(plain_ring, three_taps + three_taps.map(((time, _)) => (time + delay, strength)))
}

test "a faint echo isn't counted as a double hit, but a bounce is" with scenarios {
  delay = each(0.05, 0.066, 0.067, 0.068, 0.069, 0.071)
  expect_row(with_repeats(delay, 0.03), plain_row)
  expect_row(with_repeats(delay, 0.3), "A 3 0 3 0 fewer than three clean taps")
}

test "late echoes don't sort a board that was tapped only twice" with scenarios {
  delay = each(0.16, 0.22, 0.49)
  hits = [(0.1, 1.0), (0.1 + delay, 0.1), (1.1, 1.0), (1.1 + delay, 0.1)]
  expect_row(recording_of(plain_ring, hits), "A 2 0 0 0 fewer than three clean taps")
}

test "a coarse recorder with an offset of half its scale changes no board's row" with scenarios {
  bounced = three_taps + three_taps.map(((time, _)) => (time + 0.05, 0.3))
  (waves, hits, row): (List<Wave>, [(F64, F64)], Str) = each(
    (plain_ring, three_taps, plain_row),
    (plain_ring + wood([(505.0, 0.009)]), three_taps, plain_row),
    (plain_ring + wood([(1_500.0, 0.015)]), three_taps, plain_row),
    (plain_ring + wood([(2_530.0, 0.02)]), three_taps, plain_row),
    (plain_ring + wood([(505.0, 0.03)]), three_taps, unclear_row),
    (plain_ring + wood([(505.0, 0.009), (1_500.0, 0.015)]), three_taps, unclear_row),
    (wood([(360.0, 0.022), (1_080.0, 0.3), (2_160.0, 0.15)]), three_taps, unclear_row),
    (wood([(640.0, 0.032), (1_280.0, 0.24), (2_560.0, 0.2)]), three_taps, unclear_row),
    (wood([(1_000.0, 0.3)]), three_taps, unclear_row),
    (plain_ring, bounced, "A 3 0 3 0 fewer than three clean taps"),
  )
  expect_row(coarsely_recorded(recording_of(waves, hits, rate: 11_025)), row)
}

fn coarsely_recorded(sound: wav.Sound) -> wav.Sound {
  var coarse = with_offset(sound, 0.5)
  for edit sample in coarse.samples { sample = (sample * 512.0).round() / 512.0 }
  coarse
}

test "taps that were clipped and then filtered are counted, and sort no board" with scenarios {
  sound = recording(1_000.0, [(0.1, 2.0), (0.3, 0.8), (0.5, 2.5), (0.7, 0.9)], 44_100)
  filtered = through_recorder(sound, ceiling: 0.6, cutoff: 20.0, poles: 1)
  expect_row(filtered, "A 4 2 0 0 fewer than three clean taps")
}

test "a bad recording sends just its own board to be retested" with scenarios {
  with_tool(() => {
    write_sheet([
      "A,{stud},gone.wav",
      "B,{stud},boards.csv",
      "C,{stud},../c.wav",
      "D,{light_stud},d.wav",
    ])
    write_sound("d.wav", recording(1_000.0, three_taps))
    lines = report_lines()
    expect lines[2].starts_with("D stiff 12.00")
    expect lines[6] == "A 0 0 0 0 yard/gone.wav: no such file or folder"
    expect lines[7] == "B 0 0 0 0 boards.csv: not a WAV file"
    expect lines[8] == "C 0 0 0 0 ../c.wav: not a path inside the folder"
  })
}

test "three good taps don't sort a board whose other recording is missing" with scenarios {
  names = each("a.wav;gone.wav", "gone.wav;a.wav")
  with_tool(() => {
    write_sheet(["A,{stud},{names}"])
    write_sound("a.wav", recording(1_000.0, three_taps))
    expect report_lines()[2] == "A 3 0 0 0 yard/gone.wav: no such file or folder"
  })
}

test "a recording that's listed twice sorts no board" with scenarios {
  with_tool(() => {
    write_sheet(["A,{stud},a.wav;a.wav;a.wav", "B,{stud},b.wav", "C,{stud},copy.wav"])
    write_sound("a.wav", recording(1_000.0, [(0.1, 1.0)]))
    for name in ["b.wav", "copy.wav"] { write_sound(name, recording(1_000.0, three_taps)) }
    expect report_lines()[..5].join("\n") == """
      RETEST
      Board Taps Clipped Double Unclear Why
      A 3 0 0 0 a.wav: the same recording is listed more than once
      B 3 0 0 0 b.wav: the same recording is listed more than once
      C 3 0 0 0 copy.wav: the same recording is listed more than once
      """
  })
}

test "a recording sorts no board if a row that can't be used lists it too" with scenarios {
  others = each("B,{stud},b.wav\nB,{stud},a.wav", "B,2.5 m,100 mm,40 mm,4.8,a.wav")
  with_tool(() => {
    write_sheet(["A,{stud},a.wav", others])
    write_sound("a.wav", recording(1_000.0, three_taps))
    lines = report_lines()
    expect lines[2] == "A 3 0 0 0 a.wav: the same recording is listed more than once"
    expect lines[3].starts_with("B 0 0 0 0 ") and not lines[3].contains(".wav")
  })
}

test "a recording sorts no board if another board lists it beside a missing file" with scenarios {
  with_tool(() => {
    write_sheet(["A,{stud},a.wav", "B,{stud},gone.wav;a.wav"])
    write_sound("a.wav", recording(1_000.0, three_taps))
    expect report_lines()[2] == "A 3 0 0 0 a.wav: the same recording is listed more than once"
  })
}

test "one tap doesn't agree with copies of itself that are tagged differently" with scenarios {
  file = wav_of(recording(1_000.0, [(0.1, 1.0)]))
  with_tool(() => {
    write_sheet(["A,{stud},a.wav;b.wav;c.wav"])
    for name in ["a.wav", "b.wav", "c.wav"] {
      write_file("yard/{name}", chunk("RIFF", concat([file[8..], chunk("id3 ", name)])))
    }

    expect report_lines()[2] == "A 3 0 0 0 a.wav: the same recording is listed more than once"
  })
}

test "the same samples are the same recording, however they're stored" with scenarios {
  original = wav_of(recording(1_000.0, three_taps, rate: 8_000))
  (tag, bits) = each((1, 16), (1, 24), (1, 32), (3, 32))
  gains: List<F64> = each([1.0], [1.0, 1.0], [0.0, 1.0])
  frames = wav.decode(original).samples.flat_map(sample => gains.flat_map(gain => {
    level = gain * sample
    whole = (level * 2.0.powi(31)).to_int() else panic("a sample is finite")
    word = if tag == 3 { F32(level).bits() } else { u32.wrap(whole) }
    copy word.le_bytes()[4 - bits / 8..]
  }))

  format = format_fields(u16(tag), u16(bits), channels: u16(gains.size))
  with_tool(() => {
    write_sheet(["A,{stud},a.wav", "B,{stud},b.wav"])
    write_file("yard/a.wav", original)
    write_file("yard/b.wav", wav_file(format, frames))
    expect report_lines().count(line => line.ends_with("is listed more than once")) == 2
  })
}

table Label | text: Str {
  a         | "a"
  b         | "b"
  c         | "c"
  d         | "d"
}

table Source | text: Str {
  good       | "good.wav"
  few        | "few.wav"
  missing    | "gone.wav"
  blank      | ""
}

const good_file = wav_of(recording(1_000.0, three_taps, rate: 8_000))
const few_file = wav_of(recording(1_000.0, [(0.1, 1.0)], rate: 8_000))

test "every board is printed once" (rows: List<(Label, Source)>) with scenarios {
  boards = rows.first_items(6)
  with_tool(() => {
    write_sheet(boards.map(((label, source)) => "{label.text},{stud},{source.text}"))
    write_file("yard/good.wav", good_file)
    write_file("yard/few.wav", few_file)
    lines = report_lines()
    for label in Label.all {
      expected = if boards.any(board => board.0 == label) { 1 } else { 0 }
      expect lines.count(line => line.starts_with("{label.text} ")) == expected
    }
  })
}

test "a sheet that can't be read stops the run" with scenarios {
  with_tool(() => {
    expect run_command("yard") == CommandResult {
      exit_code: 2,
      stderr: "taptest: \"yard/boards.csv\": no such file or folder\n",
    }

    write_file("yard/boards.csv", "board,width\n")
    expect run_command("yard")
      == CommandResult { exit_code: 2, stderr: "taptest: boards.csv: there's no length column\n" }
  })
}

test "the shop can name its own bins" with scenarios {
  with_tool(() => {
    write_sheet([record_board("A", recording(1_000.0, three_taps), light_stud)])
    expect report_lines("yard --bin shelf=9 --bin boat=11.5")[2].starts_with("A boat 12.00")
    expect report_lines("yard --bin boat=11.9 --bin shelf=9")[2].starts_with("A shelf 12.00")
    expect report_lines("yard --bin boat=13")[2].starts_with("A utility 12.00")
  })
}

test "bins that make no sense are refused" with scenarios {
  with_tool(() => {
    write_sheet([])
    for bin in ["boat", "=9", "boat=0", "boat=-1", "boat=x", "boat=90000000000000000"] {
      run = run_command("yard --bin {bin}")
      expect run.exit_code == 2 and run.stderr.contains("such as boat=12.5")
    }

    for clash in ["a=9 --bin a=10", "a=9 --bin b=9.0", "utility=5"] {
      run = run_command("yard --bin {clash}")
      expect run.exit_code == 2 and run.stderr.contains("the same name or stiffness")
    }
  })
}

const orders_header = "order,count,length,width,thickness,stiffness,span,load\n"

// Returns what these orders add to the report, which has to be otherwise unchanged.
fn picks(wanted: Str, options: Str = "", warnings: [Text] = []) -> Text {
  write_file("orders.csv", wanted)
  plain = run_command("yard{options}").stdout
  run = run_command("yard --orders orders.csv{options}")
  expect run.exit_code == 0
  expect run.stderr == warnings.map(warning => "taptest: warning: {warning}\n").join("")
  expect run.stdout.starts_with("{plain}\n") and run.stdout.ends_with("\n")
  run.stdout[plain.size + 1..run.stdout.size - 1]
}

// Returns three clean taps at this pitch.
fn ringing_at(frequency: F64) -> wav.Sound {
  recording_of(harmonics(frequency, [0.3, 0.15, 0.07], 0.008), three_taps, rate: 11_025)
}

// A1 is standard, A2 and A3 are stiff, and A4 is select. The rest are to be retested.
fn write_studs() {
  write_sheet([
    record_board("A1", ringing_at(891.8)),
    record_board("A2", ringing_at(999.9)),
    record_board("A3", ringing_at(1_000.1)),
    record_board("A4", ringing_at(1_117.0)),
    record_board("A5", recording(1_000.0, three_taps[..2])),
    "A6,{stud},",
    "A7,3 m,100 mm,40 mm,4.86 kg,",
  ])
}

test "a bench leaves the stiffest board for a mast" with scenarios {
  with_tool(() => {
    write_studs()
    wanted = """
      order,count,length,width,thickness,stiffness,span,load
      bench,2,2.4 m,100 mm,40 mm,standard,,
      mast,1,2.4 m,100 mm,40 mm,select,,
      """
    expect picks(wanted) == """
      PICKED
      Order  Board  Bin      Sure  Sag
      bench  A2     stiff   11.78    -
      bench  A3     stiff   11.78    -
      mast   A4     select  14.70    -

      2 orders: 2 filled, 0 unfilled
      """
  })
}

test "an order that can't be filled gets nothing, and says what it could have had" with scenarios {
  with_tool(() => {
    write_studs()
    wanted = """
      order,count,length,width,thickness,stiffness,span,load
      oars,1,2.4 m,100 mm,40 mm,stiff,,
      keel,3,2.4 m,100 mm,40 mm,stiff,,
      crate,3,2.4 m,100 mm,40 mm,utility,,
      spare,1,2.4 m,100 mm,40 mm,,,
      beam,1,4 m,100 mm,40 mm,,,
      """
    expect picks(wanted) == """
      PICKED
      Order  Board  Bin        Sure  Sag
      oars   A4     select    14.70    -
      crate  A2     stiff     11.78    -
      crate  A3     stiff     11.78    -
      crate  A1     standard   9.37    -

      UNFILLED
      Order  Wanted  Available  Retest
      keel        3          2  A5, A6
      spare       1          0  A5, A6
      beam        1          0  -

      5 orders: 2 filled, 3 unfilled
      """
  })
}

test "an order can ask for a figure, or for one of the shop's own bins" with scenarios {
  with_tool(() => {
    write_studs()
    wanted = """
      order,count,length,width,thickness,stiffness,phone
      hull,1,2.4 m,100 mm,40 mm,11.79 GPa,555
      deck,1,2.4 m,100 mm,40 mm,11.78 GPa,
      mast,1,2.4 m,100 mm,40 mm,boat,
      """
    expect picks(wanted, " --bin boat=13 --bin shelf=9") == """
      PICKED
      Order  Board  Bin     Sure  Sag
      hull   A4     boat   14.70    -
      deck   A2     shelf  11.78    -

      UNFILLED
      Order  Wanted  Available  Retest
      mast        1          0  A5, A6

      3 orders: 2 filled, 1 unfilled
      """
  })
}

fn write_planks() {
  write_sheet([
    record_board("S1", ringing_at(1_033.0), "8 ft,9.25 in,0.75 in,11.5 lb"),
    record_board("S2", ringing_at(954.0), "2438 mm,21 mm,237 mm,5.5 kg"),
    record_board("S3", ringing_at(1_020.0), "2738 mm,233 mm,17 mm,5.6 kg"),
    record_board("S4", ringing_at(1_004.0), "2739 mm,235 mm,19 mm,6.4 kg"),
    record_board("S5", ringing_at(1_082.0), "96 in,237.5 mm,19 mm,5.6 kg"),
  ])
}

test "shelves get boards of the right size that won't sag" with scenarios {
  with_tool(() => {
    write_planks()
    wanted = """
      order,count,length,width,thickness,stiffness,span,load
      library,3,8 ft,9.25 in,0.75 in,,800 mm,31 kg
      pantry,2,8 ft,9.25 in,0.75 in,,800 mm,31 kg
      trim,2,8 ft,9.25 in,0.75 in,,,
      spices,1,8 ft,9.25 in,0.75 in,,2 ft,20 lb
      """
    expect picks(wanted) == """
      PICKED
      Order   Board  Bin        Sure  Sag
      pantry  S1     stiff     11.76  1.3
      pantry  S2     standard   9.51  1.2
      spices  S3     select    15.62  0.2

      UNFILLED
      Order    Wanted  Available  Retest
      library       3          2  -
      trim          2          1  -

      4 orders: 2 filled, 2 unfilled
      """
  })
}

test "a board with two taps and their echoes is only offered for a retest" with scenarios {
  hits = [(0.03, 1.0), (0.25, 0.1), (0.47, 1.0), (0.69, 0.1)]
  with_tool(() => {
    write_sheet([record_board("E1", recording_of(plain_ring, hits, rate: 11_025))])
    expect report_lines()[2] == "E1 2 0 0 0 fewer than three clean taps"
    expect picks("order,count,length,width,thickness\nbench,1,2.4 m,100 mm,40 mm\n") == """
      UNFILLED
      Order  Wanted  Available  Retest
      bench       1          0  E1

      1 order: 0 filled, 1 unfilled
      """
  })
}

test "a file with no orders gives just the totals" with scenarios {
  with_tool(() => {
    write_sheet([])
    expect picks(orders_header) == "0 orders: 0 filled, 0 unfilled"
  })
}

fn refusal(arguments: Str) -> Text {
  run = run_command(arguments)
  expect run.exit_code == 2 and run.stdout == ""
  run.stderr
}

test "orders that can't be read stop the run" with scenarios {
  with_tool(() => {
    write_sheet(["A,{stud},"])
    expect refusal("yard --orders bad.csv") == "taptest: \"bad.csv\": no such file or folder\n"

    rows = "bench,2,2.4 m,100 mm,40 mm,standard,,\npantry,1,2.4 m,100 mm,40 mm,,800 mm,\n"
    write_file("bad.csv", orders_header + rows)
    expect refusal("yard --orders bad.csv")
      == "taptest: bad.csv: line 3: the load \"\" needs a number above 0 and a unit (g, kg, lb)\n"
    expect refusal("yard --orders bad.csv --bin boat=13")
      .starts_with(`taptest: bad.csv: line 2: the stiffness "standard" needs a bin (boat, utility)`)
  })
}

const reserving_header = "order,count,length,width,thickness,stiffness,reserved\n"

test "a reserved board that isn't on the sheet stops the run" with scenarios {
  label = each("A9", "a4")
  with_tool(() => {
    write_studs()
    rows = "bench,2,2.4 m,100 mm,40 mm,standard,A1\nmast,1,2.4 m,100 mm,40 mm,select,{label}\n"
    write_file("slip.csv", reserving_header + rows)
    expect refusal("yard --orders slip.csv")
      == "taptest: slip.csv: line 3: the reserved board \"{label}\" isn't in boards.csv\n"
  })
}

test "an order gets the board that it reserves, though stiffer ones are free" with scenarios {
  with_tool(() => {
    write_studs()
    wanted = """
      order,count,length,width,thickness,stiffness,reserved
      bench,2,2.4 m,100 mm,40 mm,standard,A1
      mast,1,2.4 m,100 mm,40 mm,select,
      """
    expect picks(wanted) == """
      PICKED
      Order  Board  Bin        Sure  Sag
      bench  A2     stiff     11.78    -
      bench  A1     standard   9.37    -
      mast   A4     select    14.70    -

      2 orders: 2 filled, 0 unfilled
      """
  })
}

test "a board that a later order reserves is kept from the earlier ones" with scenarios {
  with_tool(() => {
    write_studs()
    wanted = """
      order,count,length,width,thickness,stiffness,reserved
      mast,1,2.4 m,100 mm,40 mm,select,
      oars,1,2.4 m,100 mm,40 mm,stiff,
      shelf,1,2.4 m,100 mm,40 mm,,A4
      """
    expect picks(wanted) == """
      PICKED
      Order  Board  Bin      Sure  Sag
      oars   A2     stiff   11.78    -
      shelf  A4     select  14.70    -

      UNFILLED
      Order  Wanted  Available  Retest
      mast        1          0  A5, A6

      3 orders: 2 filled, 1 unfilled
      """
  })
}

test "an unfilled order keeps its reserved board, and counts it as available" with scenarios {
  with_tool(() => {
    write_studs()
    wanted = """
      order,count,length,width,thickness,stiffness,reserved
      keel,4,2.4 m,100 mm,40 mm,stiff,A4
      oars,1,2.4 m,100 mm,40 mm,stiff,
      crate,3,2.4 m,100 mm,40 mm,,
      """
    expect picks(wanted) == """
      PICKED
      Order  Board  Bin     Sure  Sag
      oars   A2     stiff  11.78    -

      UNFILLED
      Order  Wanted  Available  Retest
      keel        4          3  A5, A6
      crate       3          2  A5, A6

      3 orders: 1 filled, 2 unfilled
      """
  })
}

test "an order can reserve its whole count" with scenarios {
  with_tool(() => {
    write_studs()
    wanted = """
      order,reserved,count,length,width,thickness,stiffness,span,load
      stool,,2,2.4 m,100 mm,40 mm,,,
      table, A1 ; A2;,2,2.4 m,100 mm,40 mm,,1 m,40 kg
      """
    expect picks(wanted) == """
      PICKED
      Order  Board  Bin        Sure  Sag
      stool  A4     select    14.70    -
      stool  A3     stiff     11.78    -
      table  A2     stiff     11.78  0.9
      table  A1     standard   9.37  1.1

      2 orders: 2 filled, 0 unfilled
      """
  })
}

test "a blank cell reserves nothing" with scenarios {
  with_tool(() => {
    write_studs()
    wanted = """
      order,count,length,width,thickness,stiffness,reserved
      bench,2,2.4 m,100 mm,40 mm,standard,
      mast,1,2.4 m,100 mm,40 mm,select, ;
      """
    expect picks(wanted) == """
      PICKED
      Order  Board  Bin      Sure  Sag
      bench  A2     stiff   11.78    -
      bench  A3     stiff   11.78    -
      mast   A4     select  14.70    -

      2 orders: 2 filled, 0 unfilled
      """
  })
}

test "a reserved board that's unsorted or unsuitable is only warned about" with scenarios {
  with_tool(() => {
    write_studs()
    wanted = """
      order,count,length,width,thickness,stiffness,reserved
      mast,1,2.4 m,100 mm,40 mm,select,A1;A5
      beam,1,4 m,100 mm,40 mm,,A2
      crate,2,2.4 m,100 mm,40 mm,,
      """
    warnings: List<Text> = [
      "mast can't have its reserved board A1: its size, stiffness or sag doesn't suit the order",
      "mast can't have its reserved board A5: it's on the retest list",
      "beam can't have its reserved board A2: its size, stiffness or sag doesn't suit the order",
    ]
    expect picks(wanted, warnings: warnings) == """
      PICKED
      Order  Board  Bin      Sure  Sag
      mast   A4     select  14.70    -

      UNFILLED
      Order  Wanted  Available  Retest
      beam        1          0  -
      crate       2          1  A5, A6

      3 orders: 1 filled, 2 unfilled
      """
  })
}

test "a board that two orders reserve goes to neither" with scenarios {
  with_tool(() => {
    write_studs()
    wanted = """
      order,count,length,width,thickness,stiffness,reserved
      mast,1,2.4 m,100 mm,40 mm,select,A4
      oars,1,2.4 m,100 mm,40 mm,,A4
      """
    warnings: List<Text> = [
      "mast can't have its reserved board A4: another order reserves it too",
      "oars can't have its reserved board A4: another order reserves it too",
    ]
    expect picks(wanted, warnings: warnings) == """
      PICKED
      Order  Board  Bin     Sure  Sag
      oars   A2     stiff  11.78    -

      UNFILLED
      Order  Wanted  Available  Retest
      mast        1          0  A5, A6

      2 orders: 1 filled, 1 unfilled
      """
  })
}

test "an order that reserves too many gets its count, and the rest are kept" with scenarios {
  with_tool(() => {
    write_studs()
    wanted = """
      order,count,length,width,thickness,stiffness,reserved
      stool,1,2.4 m,100 mm,40 mm,,A1;A3;A3
      crate,3,2.4 m,100 mm,40 mm,,
      """
    warnings: List<Text> = [
      "stool can't have its reserved board A1: the order reserves more than its count",
    ]
    expect picks(wanted, warnings: warnings) == """
      PICKED
      Order  Board  Bin     Sure  Sag
      stool  A3     stiff  11.78    -

      UNFILLED
      Order  Wanted  Available  Retest
      crate       3          2  A5, A6

      2 orders: 1 filled, 1 unfilled
      """
  })
}

// Writes a select board, a stiff one and a utility one, all of 8 ft.
fn write_one_of_each() {
  board = "2.44 m,89 mm,38 mm,4.11 kg"
  write_sheet([
    record_board("A1", ringing_at(1_156.0), board),
    record_board("B2", ringing_at(1_015.0), board),
    record_board("C3", ringing_at(759.0), board),
  ])
}

test "a no-break space after its heading doesn't drop an order's stiffness" with scenarios {
  with_tool(() => {
    write_one_of_each()
    wanted = """
      order,count,length,width,thickness,stiffness\u{a0},phone
      mast,2,8 ft,3.5 in,1.5 in,select,555
      """
    expect picks(wanted) == """
      UNFILLED
      Order  Wanted  Available  Retest
      mast        2          1  -

      1 order: 0 filled, 1 unfilled
      """
  })
}

test "no-break spaces don't drop the boards that an order reserves" with scenarios {
  with_tool(() => {
    write_one_of_each()
    wanted = """
      order,count,length,width,thickness,\u{a0}reserved\u{a0}
      bench,1,8 ft,3.5 in,1.5 in,
      table,2,8 ft,3.5 in,1.5 in,B2;\u{a0}A1;\u{a0};
      """
    expect picks(wanted) == """
      PICKED
      Order  Board  Bin       Sure  Sag
      bench  C3     utility   6.62    -
      table  A1     select   15.37    -
      table  B2     stiff    11.85    -

      2 orders: 2 filled, 0 unfilled
      """
  })
}

test "a heading that's nearly right stops the run" with scenarios {
  (heading, cell, column) =
    each(("stiffness (GPa)", "14", "stiffness"), ("Reserve", "A1", "reserved"))
  with_tool(() => {
    write_sheet(["A1,{stud},"])
    wanted = "order,count,length,width,thickness,{heading}\nmast,2,8 ft,3.5 in,1.5 in,{cell}\n"
    write_file("slip.csv", wanted)
    expect refusal("yard --orders slip.csv")
      == "taptest: slip.csv: the heading \"{heading}\" resembles the {column} column; rename it\n"
  })
}

test "a stray quote in the header stops the run" with scenarios {
  with_tool(() => {
    rows = "A1,2.44 m,89 mm,38 mm,4.13 kg,,\"\nB2,2.44 m,89 mm,38 mm,4.13 kg,,\n"
    write_file("yard/boards.csv", "{header.trim()},\"\n{rows}")
    expect refusal("yard") == "taptest: boards.csv: line 1: a quote mark runs on into another row\n"

    write_sheet([])
    write_file(
      "o.csv",
      "order,count,length,width,thickness,\"\na,1,2m,9cm,4cm,\"\nb,1,2m,9cm,4cm,\n",
    )
    expect refusal("yard --orders o.csv")
      == "taptest: o.csv: line 1: a quote mark runs on into another row\n"
  })
}

test "a density that's absurd isn't printed" with scenarios {
  tiny = "0.{"0".repeat(200)}1 m"
  (cells, density) = each(
    ("{tiny},{tiny},4 kg", "that dense"),
    ("0.1 mm,0.04 mm,4 kg", "that dense"),
    ("100 mm,40 mm,40 kg", "5000 kg/m3"),
  )
  sound = recording(1_000.0, three_taps, rate: 8_000)
  expect_row(sound, "A 3 0 0 0 no wood is {density}; check the size and weight", "2 m,{cells}")
}

// Returns three taps, each of which is made of these blows.
fn tapped_thrice(waves: [Wave], tap: [Blow], rate: Int) -> wav.Sound {
  blows =
    three_taps.flat_map(((start, _)) => tap.map(blow => Blow { ..blow, time: start + blow.time }))
  hammered(waves, blows, rate)
}

test "sharp taps sort a long board" with scenarios {
  hit = Blow { time: 0.0, push: 0.0004, peak: 0.4 }
  long = tapped_thrice(rising_harmonics(463.0, 6), [hit], 11_025)
  hard = tapped_thrice(rising_harmonics(693.0, 6), [Blow { ..hit, push: 0.0002 }], 11_025)
  with_tool(() => {
    write_sheet([
      record_board("long", coarsely_recorded(long), "4.88 m,89 mm,38 mm,8.22 kg"),
      record_board("hard", coarsely_recorded(hard), "3.05 m,89 mm,38 mm,5.12 kg"),
    ])
    expect report_lines()[2..4].join("\n") == """
      long standard 10.17 9.86-10.48 0.0% 463 498 3/3 0 0 0
      hard standard 8.87 8.60-9.14 0.0% 693 496 3/3 0 0 0
      """
  })
}

test "three hits with dull bounces don't sort a board" with scenarios {
  (frequency, figures) =
    each((1_025.0, "stiff 12.61 12.23-13.00"), (1_184.0, "select 16.83 16.32-17.34"))
  waves = harmonics(frequency, [1.0, 0.5, 0.2], 0.01)
  hit = Blow { time: 0.0, push: 0.0005, peak: 0.4 }
  bounce = Blow { time: 0.015, push: 0.001, peak: 0.12 }
  board = "2.44 m,89 mm,38 mm,4.16 kg"
  with_tool(() => {
    write_sheet([
      record_board("clean", coarsely_recorded(tapped_thrice(waves, [hit], 11_025)), board),
      record_board("dull", coarsely_recorded(tapped_thrice(waves, [hit, bounce], 11_025)), board),
    ])
    lines = report_lines()
    expect lines.has("clean {figures} 0.0% {frequency} 504 3/3 0 0 0")
    expect lines.has("dull 3 0 3 0 fewer than three clean taps")
  })
}

test "sharp taps sort a board behind a gentle low-cut filter" with scenarios {
  hit = Blow { time: 0.0, push: 0.0004, peak: 0.4 }
  sound = tapped_thrice(rising_harmonics(450.0, 8), [hit], 48_000)
  expect_row(
    through_recorder(sound, 1.0, cutoff: 40.0, poles: 1),
    "A utility 7.38 7.16-7.61 0.0% 450 500 3/3 0 0 0",
    "4.27 m,89 mm,38 mm,7.22 kg",
  )
}

test "clipped taps sort no board behind a low-cut filter of 150 Hz" with scenarios {
  (length, frequency) = each((2.44, 1_025.0), (4.88, 500.0))
  hit = Blow { time: 0.0, push: 0.0004, peak: 0.8 }
  sound = tapped_thrice(harmonics(frequency, [1.0, 0.5, 0.2], 0.01), [hit], 48_000)
  expect_row(
    through_recorder(sound, 0.4, cutoff: 150.0, poles: 2),
    "A 3 3 0 0 fewer than three clean taps",
    "{length} m,89 mm,38 mm,6 kg",
  )
}

test "a low-cut filter doesn't make double hits of five clean taps" with scenarios {
  blows = List.filled_by(5, i => Blow { time: 0.1 + 0.5 * F64(i), push: 0.0004, peak: 0.4 })
  sound = hammered(harmonics(500.0, [1.0, 0.5, 0.2], 0.01), blows)
  expect_row(
    through_recorder(sound, 1.0, cutoff: 150.0, poles: 2),
    "A stiff 11.91 11.54-12.27 0.0% 500 500 5/5 0 0 0",
    "4.88 m,89 mm,38 mm,8.252 kg",
  )
}

test "behind a low-cut filter, clean taps sort a board and bounced ones don't" with scenarios {
  (length, weight, frequency, figures) = each(
    (4.88, 8.42, 500.0, "stiff 12.15 11.78-12.52 0.0% 500 510"),
    (4.27, 7.54, 610.0, "stiff 14.17 13.74-14.60 0.0% 610 522"),
    (4.88, 7.91, 440.0, "standard 8.84 8.57-9.11 0.0% 440 479"),
    (4.88, 8.43, 558.0, "select 15.15 14.69-15.61 0.0% 558 511"),
    (2.44, 4.16, 1_025.0, "stiff 12.61 12.23-13.00 0.0% 1025 504"),
  )
  (cutoff, poles) = each((150.0, 2), (120.0, 2), (80.0, 1))
  rate = each(11_025, 48_000)
  hit = Blow { time: 0.0, push: 0.0004, peak: 0.4 }
  boards: List<(Text, List<Blow>)> = [
    ("clean", [hit]),
    ("dull", [hit, Blow { time: 0.015, push: 0.0008, peak: 0.12 }]),
    ("sharp", [hit, Blow { ..hit, time: 0.008, peak: 0.2 }]),
  ]
  with_tool(() => {
    write_sheet(boards.map(((label, tap)) => {
      sound = tapped_thrice(harmonics(frequency, [1.0, 0.5, 0.2], 0.01), tap, rate)
      board = "{length} m,89 mm,38 mm,{weight} kg"
      record_board(label, through_recorder(sound, 1.0, cutoff, poles), board)
    }))

    lines = report_lines()
    expect lines[2] == "clean {figures} 3/3 0 0 0"
    expect lines.has("dull 3 0 3 0 fewer than three clean taps")
    expect lines.has("sharp 3 0 3 0 fewer than three clean taps")
  })
}
