import random
import ./studs { judged, stud, taps_at, three_taps_at }

// The cells are the length, width, thickness, stiffness, span and load.
fn order_of(cells: Str) -> Order {
  orders.parse("order,count,length,width,thickness,stiffness,span,load\na,1,{cells}", [], Set())[0]
}

fn board_of(sure: Gigapascals, size: Str) -> SortedBoard {
  SortedBoard { label: "A", bin: "utility", sure, size: order_of("{size},,,").size }
}

test "boards are ranked by the printed figure, and those that tie stay in order" {
  outcomes = [("A", 892.0), ("B", 1_000.0), ("C", 1_000.1), ("D", 1_117.0)].map(
    ((label, frequency)) => judged(label, stud, three_taps_at(frequency))
  )
  unsorted = judged("E", stud, taps_at([1_200.0]))
  expect for_sale(outcomes + [unsorted]).map(each => "{each.label} {each.sure}")
    == ["D 14.70", "B 11.78", "C 11.78", "A 9.37"]
}

test "a board has to be stiff enough, and the right size" {
  plank = board_of(11.78, "2.5m,100mm,40mm")
  expect plank.suits(order_of("2.4m,40mm,100mm,11.78 GPa,,"))
  expect not plank.suits(order_of(each("2.4m,100mm,40mm,11.79 GPa,,", "2.1m,100mm,40mm,,,")))
}

test "a sag of exactly span/600 passes, and no more does" {
  plank = board_of(9.81, each("2m,300mm,20mm", "2m,20mm,300mm"))
  expect plank.suits(order_of("2m,298mm,18mm,,800mm,40kg"))
  expect not plank.suits(order_of("2m,302mm,22mm,,800mm,40.00000000000000000001kg"))
  expect not board_of(9.81, "2m,300mm,19.99mm").suits(order_of("2m,300mm,20mm,,800mm,40kg"))
}

test "absurd loads and spans are still worked out" {
  plank = board_of(9.81, "2m,300mm,20mm")
  expect not plank.suits(order_of("2m,300mm,20mm,,1m,1e308kg"))
  expect plank.suits(order_of("2m,300mm,20mm,,1e-300m,1e308kg"))
}

test "sag agrees with the formula in floats" (seed: u32) {
  var rng = random.new(seed)
  (width, thickness) = (6.0 + 6.0 * rng.float(), 0.5 + 0.5 * rng.float())
  (span, load) = (2.0 + 2.0 * rng.float(), 30.0 + 30.0 * rng.float())
  hundredths = 30 + rng.below(3_000)
  size = "8ft,{width}in,{thickness}in"
  shelf = order_of("{size},,{span}ft,{load}lb").shelf else panic("it has a span")
  sag = board_of(Gigapascals.units(hundredths), size).sag(shelf)
  expected = 5.0 * 9.81 * load * 0.45359237 * (span * 0.3048).powi(3)
    / (32.0 * F64(hundredths) * 1e7 * width * 0.0254 * (thickness * 0.0254).powi(3))
  expect sag.top.to_integer().divide_to_float(sag.bottom.to_integer()) is some(meters)
    and (meters / expected).is_near(1.0, 1e-12)
}

test "only right-sized boards on the retest list are worth retesting" {
  outcomes = [
    judged("untapped", stud, []),
    judged("sorted", stud, three_taps_at(1_000.0)),
    judged("long", "3m,100mm,40mm,4.86kg", []),
    Outcome { ..judged("unknown", stud, []), size: none },
    judged("few", stud, taps_at([1_000.0])),
  ]
  expect worth_retesting(outcomes, order_of("2.4m,100mm,40mm,99 GPa,,")) == ["untapped", "few"]
}
