test "pieces are written as an SVG path" {
  pieces = hobby.open_curve([Knot(0, 0), Knot(3, 0).corner(), Knot(3, 6)])
  expect path_data(pieces)
    == "M0.00,0.00 C1.00,0.00 2.00,0.00 3.00,0.00 C3.00,2.00 3.00,4.00 3.00,6.00"
}

test "the picture has all seven figures, and the diagram" {
  svg = picture().text()
  expect svg.starts_with("<svg ") and svg.count("<g transform") == 8 and svg.contains(">halfway<")
}

test "the racetrack has level sides and round ends" {
  track = figures().first_where(figure => figure.caption == "racetrack") else panic("no racetrack")
  svg = draw(track, 0, 0).text()
  expect svg.contains(
    "M70.00,85.00 C103.33,85.00 136.67,85.00 170.00,85.00 C210.00,85.00 210.00,145.00 "
  )
  expect svg.contains(
    " C136.67,145.00 103.33,145.00 70.00,145.00 C30.00,145.00 30.00,85.00 70.00,85.00"
  )
}

test "an arrow goes from edge to edge, with its label halfway" {
  (from, to) = (hobby.box(-10, -10, 10, 10), hobby.circle(100, 0, 20))
  svg = draw_arrow([Knot(0, 0), Knot(100, 0)], from, to, "sends").text()
  expect svg.contains(`d="M10.00,0.00 `)
  expect svg.contains(`points="80.00,0.00 64.00,6.00 64.00,-6.00"`)
  expect svg.contains(`<text x="45.00" y="0.00" dy="-10">sends</text>`)
}
