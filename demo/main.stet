// Prints an SVG picture of six curves, with their points and handles. In SVG, y points down.
import hobby { Knot, Piece, Point }
import markup

data Figure { caption: Text, pieces: List<Piece> }

const figure_size = 240
const columns = 3

fn figures() -> List<Figure> {
  spiral = [Knot(70, 180), Knot(166, 116), Knot(134, 36), Knot(86, 68), Knot(118, 100)]
  pebble = [Knot(40, 120), Knot(100, 50), Knot(200, 80), Knot(150, 120), Knot(130, 180)]
  steps = [Knot(35, 125), Knot(90, 85), Knot(150, 135), Knot(205, 95)]
  heart = [
    Knot(120, 75).corner(),
    Knot(190, 75).pinned(0, 1),
    Knot(120, 185).corner(),
    Knot(50, 75).pinned(0, -1),
  ]

  [
    Figure { caption: "open", pieces: hobby.open_curve(spiral) },
    Figure { caption: "closed", pieces: hobby.closed_curve(pebble) },
    Figure { caption: "two corners, two pins", pieces: hobby.closed_curve(heart) },
    Figure { caption: "left free", pieces: hobby.open_curve(steps) },
    Figure { caption: "pinned level", pieces: hobby.open_curve(steps.map(k => k.pinned(1, 0))) },
    Figure {
      caption: "tight in the middle",
      pieces: hobby.open_curve([steps[0], steps[1].with_tension(4), steps[2], steps[3]]),
    },
  ]
}

fn pair(point: Point) -> Text { "{point.x.to_fixed(2)},{point.y.to_fixed(2)}" }

// Returns the `d` attribute of an SVG path.
fn path_data(pieces: [Piece]) -> Text {
  first = pieces.first() else return ""
  curves = pieces.map(p => " C{pair(p.start_handle)} {pair(p.end_handle)} {pair(p.end)}")
  "M{pair(first.start)}{curves.join("")}"
}

fn draw(figure: Figure, left: Int, top: Int) -> Html {
  var handles = "", points = List<Html>()
  for piece in figure.pieces {
    for (point, handle) in [(piece.start, piece.start_handle), (piece.end, piece.end_handle)] {
      handles.add("M{pair(point)} L{pair(handle)} ")
      points.push("<circle cx='{point.x}' cy='{point.y}' r='4' fill='#c2410c'/>")
    }
  }

  """
    <g transform="translate({left} {top})">
    <path d="{handles}" fill="none" stroke="#94a3b8"/>
    <path d="{path_data(figure.pieces)}" fill="none" stroke="#1e3a8a" stroke-width="3"/>
    {points}
    <text x="120" y="226" text-anchor="middle" font-family="sans-serif" font-size="14">{figure.caption}</text>
    </g>
    """
}

fn picture() -> Html {
  var drawn = List<Html>()
  for at, figure in figures() {
    drawn.push(draw(figure, at % columns * figure_size, at / columns * figure_size))
  }

  (width, height) = (columns * figure_size, drawn.size.ceil_div(columns) * figure_size)
  """
    <svg xmlns="http://www.w3.org/2000/svg" width="{width}" height="{height}">
    <rect width="{width}" height="{height}" fill="white"/>
    {drawn}
    </svg>
    """
}

fn main() { Console.print(picture().text()) }
