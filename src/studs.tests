// Makes up boards that have been tapped and judged, for the other tests.
import ./bins
import ./board { Board }
import ./outcome { Outcome }
import ./ring { Reading }
import ./sheet
import ./verdict { Tally }

// A board's size and weight. At 1,000 Hz, a stud is 12.15 GPa, and a light one is 12.
pub const stud = "2.5 m,100 mm,40 mm,4.86 kg"
pub const light_stud = "2.5 m,100 mm,40 mm,4.8 kg"

pub fn measured(cells: Str) -> Board {
  entries = sheet.parse("board,length,width,thickness,weight,recordings\nA,{cells},a.wav")
  :measured(board) = entries[0].details else panic("the cells are valid")
  board
}

pub fn taps_at(frequencies: [F64]) -> List<Reading> {
  frequencies.map(frequency => :hertz(frequency))
}

pub fn three_taps_at(frequency: F64) -> List<Reading> { taps_at([frequency; 3]) }

pub fn judged(label: Str, cells: Str, readings: [Reading]) -> Outcome {
  board = measured(cells)
  Outcome {
    label,
    verdict: verdict.judge(board, readings, bins.shop_bins),
    tally: Tally.of(readings),
    size: board.size,
  }
}
