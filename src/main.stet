// taptest FOLDER [--bin NAME=GPA]... [--orders FILE]
import cli
import io
import system
import ./bins
import ./orders { Order }
import ./outcome { Outcome }
import ./pick_list
import ./picking { Picks }
import ./report
import ./sheet
import ./spreadsheet { Unreadable }
import ./warnings
import ./yard

// Sorts boards by stiffness, from the sound of hammer taps on their ends.
//
// FOLDER holds the WAV recordings, and a boards.csv like this:
//
//   board,length,width,thickness,weight,recordings
//   A1,8 ft,3.5 in,1.5 in,9.4 lb,a1.wav
//   A2,2.4 m,140 mm,19 mm,3.1 kg,a2.wav;a2-again.wav
//
// The FILE of orders is like this, and its last four columns may be blank or absent:
//
//   order,count,length,width,thickness,stiffness,span,load,reserved
//   dinghy,4,12 ft,3.5 in,0.75 in,select,,,
//   pantry,2,8 ft,9.25 in,0.75 in,,800 mm,25 kg,
//   table,3,8 ft,5.5 in,0.75 in,stiff,,,A7;B2
//
// An order gets the boards that it reserves, if they suit it, and no other order does.
data Options {
  folder: cli.File,
  own_bins: List<bins.Bin>,  // a bin and its least GPa, as in boat=12.5; replaces the usual bins
  orders: cli.File?,         // a CSV file of customers' orders, to pick boards for
} where bins.are_distinct(own_bins), "two bins have the same name or stiffness"

Options is cli.Cli {
  folder as "FOLDER", own_bins as "--bin BIN", orders as "--orders FILE"
}

fn main() -> u8 {
  // The boards are all those of the sheet, and the bins are the shop's own if it names any.
  claim before yard.assess_all(_, boards, used_bins) {
    (any sheet.parse(_) returned parsed { identical(parsed, boards) })
      and any cli.read<Options>(_, _, _, _, _) returned given {
        used_bins == if given.own_bins.is_empty() { bins.shop_bins } else { given.own_bins }
      }
  }

  // A run that succeeds prints the report on those boards and any orders, and nothing else.
  claim if result == 0 {
    any yard.assess_all(_, _, _) returned outcomes {
      any read_orders(_, _, _) returned wanted {
        io.printed() == full_report(outcomes, pick_for(wanted, outcomes)).bytes
      }
    }
  }

  options = cli.read<Options>("taptest") catch e { return cli.report(e) }
  folder = options.folder.path()
  text = io.read_text("{folder}/boards.csv") catch e { return io.report(2, "taptest: {e}") }
  entries = sheet.parse(text) catch e {
    return io.report(2, "taptest: boards.csv: {system.unquoted_line(e.message)}")
  }

  shop = if options.own_bins.is_empty() { bins.shop_bins } else { options.own_bins }
  ordered = read_orders(options.orders, shop, entries) catch e {
    return io.report(2, "taptest: {system.unquoted_line(e.message)}")
  }

  assessed = yard.assess_all(folder, entries, shop)
  picks = pick_for(ordered, assessed)
  output = full_report(assessed, picks)
  io.with_stdout(add => add(output)) catch e {
    return io.report(3, "taptest: the report is incomplete: {e}")
  }

  if picks is some(picked) {
    for warning in warnings.about(picked, assessed) {
      Log.line("taptest: warning: {system.unquoted_line(warning)}")
    }
  }

  0
}

fn read_orders(given: cli.File?, shop: [bins.Bin], entries: [sheet.Entry]) -> List<Order>? {
  file = try given
  text = io.read_text(file.path()) catch e { fail Unreadable { message: "{e}" } }
  labels = Set.of(entries.map(entry => entry.label))
  orders.parse(text, shop, labels) catch e {
    fail Unreadable { message: "{file.text()}: {e.message}" }
  }
}

fn pick_for(ordered: List<Order>?, outcomes: [Outcome]) -> Picks? { Picks(try ordered, outcomes) }

fn full_report(outcomes: [Outcome], picks: Picks?) -> Text {
  // Orders only add to the report on the boards.
  claim result.starts_with(report.render(outcomes))
  claim if picks is none { result == report.render(outcomes) }

  boards = report.render(outcomes)
  if picks is some(picked) { "{boards}\n{pick_list.render(picked, outcomes)}" } else { boards }
}
