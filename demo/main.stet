// Prints an SVG picture of seven curves, with their points and handles, and of two nodes joined by
// a labeled arrow. In SVG, y points down.
import hobby { Knot, Node, Piece, Point }
import markup

data Figure { caption: Text, pieces: List<Piece> }

const figure_size = 240
const columns = 3

fn figures() -> List<Figure> {
  spiral = [Knot(70, 180), Knot(166, 116), Knot(134, 36), Knot(86, 68), Knot(118, 100)]
  pebble = [Knot(40, 120), Knot(100, 50), Knot(200, 80), Knot(150, 120), Knot(130, 180)]
  steps = [Knot(35, 125), Knot(90, 85), Knot(150, 135), Knot(205, 95)]
  track = [Knot(70, 85).straight(), Knot(170, 85), Knot(170, 145).straight(), Knot(70, 145)]
  heart = [
    Knot(120, 75).corner(),
    Knot(190, 75).pinned(0, 1),
    Knot(120, 185).corner(),
    Knot(50, 75).pinned(0, -1),
  ]

  [
    Figure { caption: "open", pieces: hobby.open_curve(spiral) },
    Figure { caption: "closed", pieces: hobby.closed_curve(pebble) },
    Figure { caption: "two corners, two pins", pieces: hobby.closed_curve(heart) },
    Figure { caption: "left free", pieces: hobby.open_curve(steps) },
    Figure { caption: "pinned level", pieces: hobby.open_curve(steps.map(k => k.pinned(1, 0))) },
    Figure {
      caption: "tight in the middle",
      pieces: hobby.open_curve([steps[0], steps[1].with_tension(4), steps[2], steps[3]]),
    },
    Figure { caption: "racetrack", pieces: hobby.closed_curve(track) },
  ]
}

fn pair(point: Point) -> Text { "{point.x.to_fixed(2)},{point.y.to_fixed(2)}" }

// Returns the `d` attribute of an SVG path.
fn path_data(pieces: [Piece]) -> Text {
  first = pieces.first() else return ""
  curves = pieces.map(p => " C{pair(p.start_handle)} {pair(p.end_handle)} {pair(p.end)}")
  "M{pair(first.start)}{curves.join("")}"
}

fn draw(figure: Figure, left: Int, top: Int) -> Html {
  var handles = "", points = List<Html>()
  for piece in figure.pieces {
    for (point, handle) in [(piece.start, piece.start_handle), (piece.end, piece.end_handle)] {
      handles.add("M{pair(point)} L{pair(handle)} ")
      points.push("<circle cx='{point.x}' cy='{point.y}' r='4' fill='#c2410c'/>")
    }
  }

  """
    <g transform="translate({left} {top})">
    <path d="{handles}" fill="none" stroke="#94a3b8"/>
    <path d="{path_data(figure.pieces)}" fill="none" stroke="#1e3a8a" stroke-width="3"/>
    {points}
    <text x="120" y="226" text-anchor="middle" font-family="sans-serif" font-size="14">{figure.caption}</text>
    </g>
    """
}

fn draw_node(node: Node) -> Html {
  match node {
    :circle(center, radius) => "<circle cx='{center.x}' cy='{center.y}' r='{radius}'/>"
    :box(least, greatest) => {
      size = greatest - least
      "<rect x='{least.x}' y='{least.y}' width='{size.x}' height='{size.y}'/>"
    }
  }
}

// Draws the part of a curve that's between two nodes, with a head at its end and a label halfway.
fn draw_arrow(knots: [Knot], from: Node, to: Node, label: Str) -> Html {
  pieces = hobby.measure_open(hobby.open_curve(knots)).between(from, to)
  if pieces.is_empty() { return "" }

  arrow = hobby.measure_open(pieces)
  (middle, tip) = (arrow.spot(arrow.length() / 2.0).point, arrow.spot(arrow.length()))
  heading = tip.direction else return ""
  (base, side) = (tip.point - heading * 16.0, heading.perpendicular() * 6.0)

  // The line stops inside the head, so that its width doesn't blunt the tip.
  shaft = arrow.part(0, max(arrow.length() - 12.0, 0.0))
  """
    <path d="{path_data(shaft)}" fill="none" stroke="#1e3a8a" stroke-width="3"/>
    <polygon points="{pair(tip.point)} {pair(base + side)} {pair(base - side)}" fill="#1e3a8a"/>
    <text x="{middle.x.to_fixed(2)}" y="{middle.y.to_fixed(2)}" dy="-10">{label}</text>
    """
}

fn diagram(top: Int) -> Html {
  (from, to) = (hobby.box(90, 130, 210, 180), hobby.circle(570, 155, 40))
  """
    <g transform="translate(0 {top})" text-anchor="middle" font-family="sans-serif" font-size="14">
    <g fill="#fed7aa" stroke="#c2410c">{draw_node(from)}{draw_node(to)}</g>
    {draw_arrow([Knot(150, 155), Knot(270, 70), Knot(570, 155)], from, to, "halfway")}
    <text x="360" y="226">between two nodes</text>
    </g>
    """
}

fn picture() -> Html {
  var drawn = List<Html>()
  for at, figure in figures() {
    drawn.push(draw(figure, at % columns * figure_size, at / columns * figure_size))
  }

  diagram_top = drawn.size.ceil_div(columns) * figure_size
  (width, height) = (columns * figure_size, diagram_top + figure_size)
  """
    <svg xmlns="http://www.w3.org/2000/svg" width="{width}" height="{height}">
    <rect width="{width}" height="{height}" fill="white"/>
    {drawn}
    {diagram(diagram_top)}
    </svg>
    """
}

fn main() { Console.print(picture().text()) }
