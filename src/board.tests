import ./studs { light_stud, measured }

test "sound at 5,000 m/s in wood of 480 kg/m3 means 12 GPa" {
  board = measured(light_stud)
  expect board.density.is_near(480.0, 1e-9)
  expect board.stiffness_at(1_000.0) == 12_000
  expect board.frequency_at(12_000).is_near(1_000.0, 1e-9)
}
