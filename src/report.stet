// Lays out the sorted boards and the retest list.
import unicode { Align }
import ./bins { gigapascals }
import ./outcome { Outcome }
import ./verdict { Placement, Reason, Tally, Verdict }

pub data Row { label: Text, cells: List<Text> }
data Tables { sorted: List<Row> = [], retest: List<Row> = [] }

pub fn render(outcomes: [Outcome]) -> Text {
  Tables { sorted, retest } = tabulate(outcomes)
  section("SORTED, stiffest first", "Board", sorted_columns, sorted)
    + section("RETEST", "Board", retest_columns, retest)
    + "{outcomes.size.with_noun("board", "boards")}: {sorted.size.with_commas()} sorted, "
    + "{retest.size.with_commas()} to retest\n"
    + tap_totals(outcomes.map(outcome => outcome.tally))
}

spec fn Tables.rows_for(self, label: Text) -> Int {
  @sorted.count(row => row.label == label) + @retest.count(row => row.label == label)
}

// Whether the board has a row in the table that its verdict calls for, which names its bin if any.
spec fn Tables.shows(self, outcome: Outcome) -> Bool {
  match outcome.verdict {
    :sorted(placement) => any row in @sorted {
      row.label == outcome.label and row.cells.first() == placement.bin.name
    }
    :retest(_) => any row in @retest { row.label == outcome.label }
  }
}

fn tabulate(outcomes: [Outcome]) -> Tables {
  // Each board gets one row, in one table or the other.
  claim every label: Text {
    result.rows_for(label) == outcomes.count(outcome => outcome.label == label)
  }

  claim every outcome in outcomes { result.shows(outcome) }

  ranked = outcomes.sorted_by(outcome => rank(outcome.verdict))
  var tables = Tables {}
  for at, outcome in ranked {
    invariant every label: Text {
      tables.rows_for(label) == ranked[..at].count(done => done.label == label)
    }

    invariant every done in ranked[..at] { tables.shows(done) }

    Outcome { label, tally, .. } = outcome
    match outcome.verdict {
      :sorted(placement) => tables.sorted.push(Row { label, cells: sorted_cells(placement, tally) })
      :retest(reason) => tables.retest.push(Row { label, cells: retest_cells(reason, tally) })
    }
  }

  tables
}

// Boards that rank the same stay in the sheet's order.
fn rank(verdict: Verdict) -> (Int, Int) {
  match verdict {
    :sorted(placement) => (-placement.bin.floor, -placement.estimate.median)
    :retest(_) => (0, 0)
  }
}

pub data Column { heading: Text, align: Align = :right }

const discard_columns: List<Column> = [
  Column { heading: "Clipped" },
  Column { heading: "Double" },
  Column { heading: "Unclear" },
]

fn discard_cells(tally: Tally) -> List<Text> {
  ["{tally.clipped}", "{tally.double_hits}", "{tally.unclear}"]
}

const estimate_columns: List<Column> = [
  Column { heading: "Bin", align: :left },
  Column { heading: "GPa" },
  Column { heading: "Uncertainty" },
  Column { heading: "Spread" },
  Column { heading: "Hz" },
  Column { heading: "kg/m3" },
  Column { heading: "Agree" },
]

const sorted_columns = estimate_columns + discard_columns

fn sorted_cells(placement: Placement, tally: Tally) -> List<Text> {
  Placement { bin, estimate, board } = placement
  cells: List<Text> = [
    bin.name,
    "{gigapascals(estimate.median, :half_up)}",
    "{bins.sure_stiffness(estimate)}-{gigapascals(estimate.at_most(), :up)}",
    "{estimate.spread_percent().to_fixed(1)}%",
    board.frequency_at(estimate.median).to_fixed(0),
    board.density.to_fixed(0),
    "{estimate.taps}/{tally.total()}",
  ]
  cells + discard_cells(tally)
}

const retest_columns: List<Column> =
  [Column { heading: "Taps" }] + discard_columns + [Column { heading: "Why", align: :left }]

fn retest_cells(reason: Reason, tally: Tally) -> List<Text> {
  ["{tally.total()}"] + discard_cells(tally) + [explain(reason)]
}

const max_printed_density = 1_000_000.0

fn explain(reason: Reason) -> Text {
  match reason {
    :bad_input(message) => message
    :odd_density(density) if density <= max_printed_density =>
      "no wood is {density.to_fixed(0)} kg/m3; check the size and weight"
    :odd_density(_) => "no wood is that dense; check the size and weight"
    :too_few_taps => "fewer than three clean taps"
    :unclear_taps => "no clear lengthwise ring; check the length and supports, "
      + "and tap the end squarely with a hard hammer"
    :taps_disagree => "no three taps agree"
    :taps_conflict => "sets of taps give different answers"
    :overtones => "a tap rang at half or a third of the pitch; check the supports"
  }
}

// The subject is the heading of the rows' labels.
pub fn section(title: Str, subject: Str, columns: [Column], rows: [Row]) -> Text {
  if rows.is_empty() { return "" }
  all_columns = [Column { heading: subject, align: :left }] + columns
  lines = [all_columns.map(column => column.heading)] + rows.map(row => [row.label] + row.cells)
  "{title}\n{unicode.format_table(lines, all_columns.map(column => column.align))}\n"
}

fn tap_totals(tallies: [Tally]) -> Text {
  counts = [
    "{tallies.sum(tally => tally.measured).with_commas()} measured",
    "{tallies.sum(tally => tally.clipped).with_commas()} clipped",
    tallies.sum(tally => tally.double_hits).with_noun("double hit", "double hits"),
    "{tallies.sum(tally => tally.unclear).with_commas()} unclear",
  ]
  "{tallies.sum(tally => tally.total()).with_noun("tap", "taps")}: {counts.join(", ")}\n"
}
