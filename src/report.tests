import ./studs { judged, light_stud, taps_at, three_taps_at }

expect render([])
  == "0 boards: 0 sorted, 0 to retest\n0 taps: 0 measured, 0 clipped, 0 double hits, 0 unclear\n"

test "lists the stiffest first, and then the retests in order" {
  text = render([
    judged("D", light_stud, taps_at([1_000.0]) + [:clipped, :clipped]),
    judged("A", light_stud, taps_at([999.0, 1_000.0, 1_001.0]) + [:double_hit]),
    judged("B", light_stud, taps_at([1_100.0, 1_100.0, 1_100.0, 700.0])),
    judged("C", light_stud, taps_at([900.0, 1_000.0, 1_100.0]) + [:unclear]),
  ])
  expect text == """
    SORTED, stiffest first
    Board  Bin       GPa  Uncertainty  Spread    Hz  kg/m3  Agree  Clipped  Double  Unclear
    B      select  14.52  14.08-14.96    0.0%  1100    480    3/4        0       0        0
    A      stiff   12.00  11.61-12.39    0.4%  1000    480    3/4        0       1        0

    RETEST
    Board  Taps  Clipped  Double  Unclear  Why
    D         3        2       0        0  fewer than three clean taps
    C         4        0       0        1  no three taps agree

    4 boards: 2 sorted, 2 to retest
    15 taps: 11 measured, 2 clipped, 1 double hit, 1 unclear

    """
}

test "a long report prints each board once, and each bin's stiffest first" {
  count = 120
  sorted =
    List.filled_by(count, i => judged("#s{i}", light_stud, three_taps_at(700.0 + 4.0 * F64(i))))
  untapped = List.filled_by(count, i => judged("#r{i}", light_stud, []))
  rows = render(sorted + untapped).lines().filter(line => line.starts_with("#"))
  expect rows.map(row => "{row.cut(' ').0}")
    == List.filled_by(count, i => "#s{count - 1 - i}") + List.filled_by(count, i => "#r{i}")
}

test "a label can't add a line of its own" {
  expect render([judged("A\nB", light_stud, [])]).lines().size
    == render([judged("A", light_stud, [])]).lines().size
}

fn blames_density(density: F64, figure: Str) -> Bool {
  explain(:odd_density(density)) == "no wood is {figure}; check the size and weight"
}

test "a density is printed only up to a million" (drawn: u32) {
  printable = each(drawn % 1_000_000, 1_000_000)
  expect blames_density(F64(printable), "{printable} kg/m3")

  absurd = each(1_000_000.01 + F64(drawn), 1e21, F64.max_value(), F64.infinity(), F64.nan())
  expect blames_density(absurd, "that dense")
}
