// The text is a length, a width and a thickness, with commas between them.
fn size_of(text: Str) -> Dimensions {
  cells = text.split(',').map(cell => "{cell}")
  Dimensions.of(Sides.read(Map.of_pairs([
    ("length", cells[0]),
    ("width", cells[1]),
    ("thickness", cells[2]),
  ])))
}

fn fits_shelf(board: Str) -> Bool { size_of(board).fits(size_of("8 ft,9.25 in,0.75 in")) }

test fits_shelf {
  "2438mm,235mm,19mm"         => true
  "2438mm,21mm,237mm"         => true
  "2437.5mm,232.5mm,16.5mm"   => true
  "2738.49mm,237.49mm,21.4mm" => true
  "2437.49mm,235mm,19mm"      => false
  "2738.5mm,235mm,19mm"       => false
  "96in,232.49mm,19mm"        => false
  "96in,237.5mm,19mm"         => false
  "96in,235mm,16.49mm"        => false
  "96in,235mm,21.5mm"         => false
  "1e300m,235mm,19mm"         => false
  "96in,235mm,1e-300m"        => false
}

fn rounded(text: Str) -> List<Integer> {
  size = size_of(text)
  [size.length, size.width, size.thickness].map(side => round_to_millimeter(side))
}

test "every half millimeter rounds up, in any unit" {
  for whole in 0..1_500 {
    expect rounded("{whole}.5mm,{whole}.5e-1cm,{whole}.5e-3m")
      == rounded("{whole + 1}mm,{whole + 1}mm,{whole + 1}mm")
  }

  expect rounded("8.125ft,7.5in,2.5in") == rounded("2477mm,191mm,64mm")
}
