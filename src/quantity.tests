test "converts units" {
  expect parse_quantity(each("8 ft", "96in"), lengths) is some(meters)
    and meters.float.is_near(2.4384, 1e-12)
  expect parse_quantity(each("10 lb", "4535.9237 g"), weights) is some(kg)
    and kg.float.is_near(4.5359237, 1e-12)
}

test "refuses a quantity that isn't a positive number and a unit" {
  text = each("", "8", "ft", "0 m", "-1 m", "1e999 m", "nan m", "8 kg", "2,4 m", "8 ft 2 in")
  expect parse_quantity(text, lengths) is none
}
