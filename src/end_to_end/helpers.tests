// What the end-to-end tests share: first the sounds, then writing a yard, then running the tool.
import server/scenarios { run_command, write_file }
import /src/main { with_tool }
import /src/studs { stud }
import /src/synthetic {
  Blow, Wave, hammered, harmonics, recording, recording_of, wav_of, with_offset,
}
import /src/wav

// Each is a time in seconds, and a strength.
pub const three_taps = [(0.1, 1.0), (0.5, 0.7), (0.9, 1.2)]

// Each tone is a frequency and an amplitude, and has the damping of wood.
pub fn wood(tones: [(F64, F64)]) -> List<Wave> {
  tones.map(((frequency, amplitude)) => Wave { frequency, amplitude, damping_ratio: 0.008 })
}

pub const plain_ring = wood([(1_000.0, 0.3), (2_000.0, 0.15), (3_000.0, 0.07)])
pub const plain_row = "A stiff 12.15 11.78-12.52 0.0% 1000 486 3/3 0 0 0"

pub const unclear_advice = "no clear lengthwise ring; check the length and supports, "
  + "and tap the end squarely with a hard hammer"

pub const unclear_row = "A 3 0 0 3 {unclear_advice}"

// Returns three clean taps at this pitch.
pub fn ringing_at(frequency: F64) -> wav.Sound {
  recording_of(harmonics(frequency, [0.3, 0.15, 0.07], 0.008), three_taps, rate: 11_025)
}

// Returns three taps, each of which is made of these blows.
pub fn tapped_thrice(waves: [Wave], tap: [Blow], rate: Int) -> wav.Sound {
  blows =
    three_taps.flat_map(((start, _)) => tap.map(blow => Blow { ..blow, time: start + blow.time }))
  hammered(waves, blows, rate)
}

pub fn coarsely_recorded(sound: wav.Sound) -> wav.Sound {
  var coarse = with_offset(sound, 0.5)
  for edit sample in coarse.samples { sample = (sample * 512.0).round() / 512.0 }
  coarse
}

pub const header = "board,length,width,thickness,weight,recordings\n"

pub fn write_sheet(rows: [Text]) {
  write_file("yard/boards.csv", header + rows.map(row => "{row}\n").join(""))
}

pub fn write_sound(name: Str, sound: wav.Sound) { write_file("yard/{name}", wav_of(sound)) }

// Writes a board's one recording, and returns its row for the sheet.
pub fn record_board(label: Str, sound: wav.Sound, board: Str = stud) -> Text {
  write_sound("{label}.wav", sound)
  "{label},{board},{label}.wav"
}

// A1 is standard, A2 and A3 are stiff, and A4 is select. The rest are to be retested.
pub fn write_studs() {
  write_sheet([
    record_board("A1", ringing_at(891.8)),
    record_board("A2", ringing_at(999.9)),
    record_board("A3", ringing_at(1_000.1)),
    record_board("A4", ringing_at(1_117.0)),
    record_board("A5", recording(1_000.0, three_taps[..2])),
    "A6,{stud},",
    "A7,3 m,100 mm,40 mm,4.86 kg,",
  ])
}

// Writes a select board, a stiff one and a utility one, all of 8 ft.
pub fn write_one_of_each() {
  board = "2.44 m,89 mm,38 mm,4.11 kg"
  write_sheet([
    record_board("A1", ringing_at(1_156.0), board),
    record_board("B2", ringing_at(1_015.0), board),
    record_board("C3", ringing_at(759.0), board),
  ])
}

// Returns the report's lines, with one space between columns.
pub fn report_lines(arguments: Str = "yard") -> List<Text> {
  run = run_command(arguments)
  expect run.exit_code == 0 and run.stderr == ""
  run.stdout.lines().map(line => line.words().list().join(" "))
}

// Checks the report's row for a board with this recording.
pub fn expect_row(sound: wav.Sound, row: Str, board: Str = stud) {
  with_tool(() => {
    write_sheet([record_board("A", sound, board)])
    expect report_lines()[2] == row
  })
}

// Returns what these orders add to the report, which has to be otherwise unchanged.
pub fn picks(wanted: Str, options: Str = "", warnings: [Text] = []) -> Text {
  write_file("orders.csv", wanted)
  plain = run_command("yard{options}").stdout
  run = run_command("yard --orders orders.csv{options}")
  expect run.exit_code == 0
  expect run.stderr == warnings.map(warning => "taptest: warning: {warning}\n").join("")
  expect run.stdout.starts_with("{plain}\n") and run.stdout.ends_with("\n")
  run.stdout[plain.size + 1..run.stdout.size - 1]
}

// Returns the message of a run that has to be refused.
pub fn refusal(arguments: Str) -> Text {
  run = run_command(arguments)
  expect run.exit_code == 2 and run.stdout == ""
  run.stderr
}
