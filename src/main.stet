// taptest FOLDER [--bin NAME=GPA]...
import cli
import io
import system
import ./bins
import ./report
import ./sheet
import ./yard

// Sorts boards by stiffness, from the sound of hammer taps on their ends.
//
// FOLDER holds the WAV recordings, and a boards.csv like this:
//
//   board,length,width,thickness,weight,recordings
//   A1,8 ft,3.5 in,1.5 in,9.4 lb,a1.wav
//   A2,2.4 m,140 mm,19 mm,3.1 kg,a2.wav;a2-again.wav
data Options {
  folder: cli.File,
  own_bins: List<bins.Bin>,  // a bin and its least GPa, as in boat=12.5; replaces the usual bins
} where bins.are_distinct(own_bins), "two bins have the same name or stiffness"

Options is cli.Cli { folder as "FOLDER", own_bins as "--bin BIN" }

fn main() -> u8 {
  // The boards are all those of the sheet, and the bins are the shop's own if it names any.
  claim before yard.assess_all(_, boards, used_bins) {
    (any sheet.parse(_) returned parsed { identical(parsed, boards) })
      and any cli.read<Options>(_, _, _, _, _) returned given {
        used_bins == if given.own_bins.is_empty() { bins.shop_bins } else { given.own_bins }
      }
  }

  // A run that succeeds prints the report on those boards, and nothing else.
  claim if result == 0 {
    any yard.assess_all(_, _, _) returned outcomes { io.printed() == report.render(outcomes).bytes }
  }

  options = cli.read<Options>("taptest") catch e { return cli.report(e) }
  folder = options.folder.path()
  text = io.read_text("{folder}/boards.csv") catch e { return io.report(2, "taptest: {e}") }
  entries = sheet.parse(text) catch e {
    return io.report(2, "taptest: boards.csv: {system.unquoted_line(e.message)}")
  }

  shop = if options.own_bins.is_empty() { bins.shop_bins } else { options.own_bins }
  output = report.render(yard.assess_all(folder, entries, shop))
  io.with_stdout(add => add(output)) catch e {
    return io.report(3, "taptest: the report is incomplete: {e}")
  }

  0
}
