test "pieces are written as an SVG path" {
  pieces = hobby.open_curve([Knot(0, 0), Knot(3, 0).corner(), Knot(3, 6)])
  expect path_data(pieces)
    == "M0.00,0.00 C1.00,0.00 2.00,0.00 3.00,0.00 C3.00,2.00 3.00,4.00 3.00,6.00"
}

test "the picture has all six figures" {
  svg = picture().text()
  expect svg.starts_with("<svg ") and svg.count("<g ") == 6
}
