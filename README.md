# hobby
This Stet package draws a pleasing open or closed curve through your points by Hobby's method, the one in METAFONT and MetaPost. You say where the curve goes, and it returns cubic Bézier pieces for SVG, PDF or a canvas. It can also measure a curve, find spots along it, and cut it to fit between two shapes in a diagram.

Add it to your project with `stet add PATH/TO/THIS/FOLDER sketch/hobby`. For a picture of seven curves and an arrow, run `stet run demo/main.stet > curves.svg` in this folder.

## Drawing a curve
A *knot* is a point for the curve to go through, and a *stretch* is the way from one knot to the next. Each stretch becomes one piece, which has two endpoints and two handles.

```stet
import sketch/hobby { Knot }

fn main() {
  pieces = hobby.open_curve([
    Knot(0, 0),
    Knot(60, 40).pinned(0, 1),     // The curve goes through here in the direction (0, 1).
    Knot(40, 90).with_tension(2),  // The stretch from here to the next knot is tighter.
    Knot(10, 70).corner(),         // The curve may turn sharply here.
    Knot(30, 50),
  ])

  for piece in pieces {
    points = [piece.start, piece.start_handle, piece.end_handle, piece.end]
    Console.print(points.map(p => "({p.x.to_fixed(1)}, {p.y.to_fixed(1)})").join(" "))
  }
}
```

It prints a line for each piece:

```text
(0.0, 0.0) (28.5, -11.9) (60.0, 9.1) (60.0, 40.0)
(60.0, 40.0) (60.0, 67.1) (59.8, 97.5) (40.0, 90.0)
(40.0, 90.0) (34.3, 87.9) (14.2, 74.4) (10.0, 70.0)
(10.0, 70.0) (16.7, 63.3) (23.3, 56.7) (30.0, 50.0)
```

| Call | What it does |
|-|-|
| `open_curve(knots)` | Returns the pieces from the first knot to the last. Piece i goes from knot i to knot i + 1. |
| `closed_curve(knots)` | Returns a loop. Its last piece goes back to the first knot, so don't list that again. |
| `Knot(x, y)` | Makes a knot that the curve goes through smoothly. |
| `knot.pinned(dx, dy)` | Pins the direction there. The vector's length doesn't matter. |
| `knot.corner()` | Lets each side take its own direction. |
| `knot.with_tension(t)` | Tightens the stretch that follows. A tension is 1 unless you set it, and at least 0.75. |
| `knot.straight()` | Marks the stretch that follows as a straight line, which the curve flows into and out of. |

A racetrack is `closed_curve([Knot(0, 0).straight(), Knot(100, 0), Knot(100, 60).straight(), Knot(0, 60)])`. A straight mark never overrides a pin or makes a kink. So a marked stretch bends to follow a pin at either end, or to flow out of another marked stretch that meets it at an angle. For a polygon, make the knots corners.

A point that's given twice in a row is a *repeat*, and acts as a corner. Pin the two copies differently to choose that corner's directions.

Drawing fails with a `Problem`. That's `bad_point`, `bad_direction` or `bad_tension`, with the knot's position, or `overflow` if the curve is too large for 64-bit floats.

## Cutting an arrow
Measure a curve once, and then ask for spots and parts by their distance from its start. A *node* is a circle or a box. This joins two nodes by a labeled arrow:

```stet
import sketch/hobby { Knot }

fn main() {
  curve = hobby.measure_open(hobby.open_curve([Knot(0, 0), Knot(100, 60), Knot(200, 0)]))

  // These are the pieces to draw, from the edge of the box to the edge of the circle.
  pieces = curve.between(start: hobby.box(-40, -15, 40, 15), end: hobby.circle(200, 0, 25))
  if pieces.is_empty() { return }

  arrow = hobby.measure_open(pieces)
  label = arrow.spot(arrow.length() / 2.0).point
  Console.print("The label goes at ({label.x.to_fixed(1)}, {label.y.to_fixed(1)}).")

  tip = arrow.spot(arrow.length())
  if tip.direction is some(heading) {
    (base, side) = (tip.point - heading * 8.0, heading.perpendicular() * 3.0)
    corners = [tip.point, base + side, base - side]
    Console.print(corners.map(p => "({p.x.to_fixed(1)}, {p.y.to_fixed(1)})").join(" "))
  }
}
```

It prints the label's place, and the arrowhead's corners:

```text
The label goes at (96.4, 59.9).
(185.9, 20.6) (182.9, 28.6) (178.4, 24.7)
```

| Call | What it does |
|-|-|
| `measure_open(pieces)`, `measure_closed(pieces)` | Returns a `MeasuredCurve`. The pieces may be a drawn curve's, a part's or your own. |
| `curve.length()`, `curve.knot_distances()` | Returns the length, or each knot's distance. A repeat's piece counts as 0. |
| `curve.spot(distance)` | Returns the `point` there, and the `direction` as a vector of length 1. Only a curve of length 0 has no direction. |
| `curve.part(from, to)` | Returns the pieces from one spot to the other. Only the first and last may be cut. A part of no length is one piece that stays at the spot. |
| `curve.between(start: node, end: node)` | Returns the part from where the curve first leaves the start's node to where it last enters the end's, or no pieces if nothing is left. An end stays as it is if it has no node, or isn't in it. |
| `circle(x, y, radius)`, `box(least_x, least_y, greatest_x, greatest_y)` | Returns a `Node`. It includes its edge, so a curve that runs along that edge hasn't left. |

On an open curve, a distance beyond an end counts as that end, even if the curve ends on its first point. On a closed curve, distances wrap round both ways, and a part may run through the first knot, for one lap at most. At a corner or a repeat, a spot has the point and direction with which the curve leaves, and at an open curve's end, those with which it arrives.

These calls fail with a `MeasureProblem`. Measuring refuses a piece that isn't finite (`bad_piece`), one that doesn't start exactly where the one before it ends (`gap`), and a length that's too large for a float (`too_long`). The other calls refuse a number that's `not_finite`, a second distance below the first (`backward`), a `negative_radius`, an `inverted_box`, and a curve with `no_knots`.

## What's proved and what's only tested
### Proved for any input
- No call panics. Each of a knot's methods sets what it says and keeps the rest, so the last of `pinned` and `corner` wins.
- A knot with a NaN, an infinity, a zero direction or too low a tension is refused, and the first such knot is named, with its fault. Other knots can only be refused with `overflow`.
- Every point is an endpoint, unchanged and in order, with exactly one piece between consecutive points. A repeat's piece has each handle on its own endpoint.
- Unless a point is a corner or a repeat, its handles are on one line through it, one behind and one ahead. At a pin, they follow the pin.
- A marked stretch that isn't a repeat's has its handles along its line. So is the handle just beyond each end, unless that end is a corner or a repeat. There are two exceptions. At a pinned end, the handles follow the pin. Where one marked stretch flows into another, they follow the first one's line.
- On an open path, no edit on one side of a pinned knot changes a bit of the pieces on its other side. The knot's own tension and mark belong to the side after it. Edits after a pin change no distance up to it, and no `spot` or `part` short of it. That leaves out `between`, which looks at the whole curve.
- Pieces that aren't finite or don't join up are refused, and others can only be refused with `too_long`. A spot or a part is refused only with `not_finite`, `backward` or `no_knots`, and exactly when one of those is true. `between` always refuses a bad node, or a curve with no knots.
- Distances start at 0 and never fall. A repeat's piece adds nothing, and any other adds something.
- A spot's point is finite. It's exactly a knot's at the distance where the curve leaves that knot, and exactly where an open curve arrives at or beyond its end.
- The pieces from `part` or `between` are finite and join up, and all but the first and last are the curve's own, in order. Those from `part` start exactly on the first spot. If its two distances are equal, they're one piece that stays there.

The proofs about directions say where a handle is put before it's rounded to floats, which could turn a very short one. They take the direction of a pin or a line as it's computed.

### Proved for ordinary paths
Valid knots are *ordinary* if none of their numbers is over 1e20 in size, each pin is at least 1e-20 long, and any two points are close enough to be a repeat or at least 1e-20 apart. Distances here are along x or y, whichever is more.
- The direction of a pin or a line is its vector scaled to length 1, but for rounding.
- Drawing succeeds.
- Outside a repeat's piece, no handle sits on its point. It's away by at least a sixteenth of the limit for a repeat, and a sixteenth of the distance between its piece's ends, divided by the tension.

The last two assume that Stet's `sin`, `cos` and `atan2` are about as accurate as documented, which is only tested.

### Checked on every call
No handle or distance is a NaN or an infinity. If one would be, the call fails with `overflow` or `too_long`.

### Only tested
- The curve is Hobby's, with balanced bending and handles of the right length. It's compared with MetaPost, with circles and with a separate model.
- The two sides of a corner or a repeat are separate curves. A pinned piece keeps its shape when it's turned.
- After rounding, the directions on the two sides of a point match to about a quarter of a degree at any tension, and to 1e-11 with everyday numbers. A cut turns a knot's handles by about a tenth of a degree at most.
- Coordinates within 1e307 of zero never give `overflow`. Huge and tiny paths and pins act like ordinary ones.
- Lengths, `knot_distances()` and spots agree with a slow, separate tracer. A spot's direction has length 1 and follows the curve, distances wrap round a closed curve, and `too_long` is given only when it's true.
- A part lies on its curve, has the right length and ends exactly on its second spot, except at a repeat. A first or last piece that isn't cut is the curve's own.
- `between` refuses no good node, and finds the first exit and the last entry, however brief. It doesn't take rounding along an edge as leaving, or leave a sliver between nodes that touch.
- The next section's rules about doubling back, marks, a part's ends and speed on an axis are only tested too, as is the longest that a handle can be, which NOTES.md gives.

## Rare cases and limits
### Repeats
- Two consecutive points are a repeat if they're equal, or if their x's and their y's each differ by less than 1e-12 of their largest coordinate, ignoring signs. So 0.3 and 0.1 + 0.2 count as the same. Each pair is judged by itself, in floats, and a closed path's last and first points are a pair.
- That limit can be wrong both ways. The points (1e13, 0) and (1e13, 5) are a repeat. But (0, 0) and (0, 1e-15) aren't, and the curve steers along the tiny step between them, so merge such points first.
- A pin steers only its own copy's side, so on the outer copy of a repeated end point it does nothing.
- A part leaves out repeats' pieces at its very ends. One that ends at a repeat, or just past it, ends on the copy where the curve arrives. If the copies differ, the parts on the two sides don't join exactly, and a lap from there doesn't close, so measuring them as one is refused with `gap`. Give both copies the very same numbers.

### Doubling back
- Where a path doubles straight back, the curve turns from the x axis toward the y axis, so a closed path of two points is a round loop. The steps out and back have to be exactly opposite as floats, as they are along an axis or with whole coordinates under 1e15.
- Any other turn goes to its own side, unless it's within about 1e-15 radians of straight back. There rounding chooses, even for points that are exactly in line. The path (0, 0), (3, 9), (1, 3) bulges to one side, and (0, 0), (0.3, 0.9), (0.1, 0.3) to the other. Pin the turning point to choose for yourself.
- A pin is taken the short way round from its stretch, or from x toward y if it points straight back. So pinning the direction that a curve already has can redraw it, if that's over half a turn from its stretch.
- Where a piece stops and doubles back, a spot may have either direction.

### Straight marks
- A line's handles are where they'd be between two corners, with the same tension. The stretches beyond it are drawn as if you'd pinned its direction at its ends, but beyond a corner or a repeat the curve is free.
- On a closed path, the last knot's mark is for the stretch back to the first. On an open path's last knot, or on a repeat's own stretch, a mark does nothing.
- A closed path of two points with one mark is flat, since its other stretch runs back along the line, past both ends. For a D, add a point and two corners, as in `closed_curve([Knot(0, 0).corner().straight(), Knot(100, 0).corner(), Knot(50, 50)])`.

### Accuracy and speed
- Lengths and points are right to 1e-9 of the curve's length, or to the limit for a repeat if that's more. A spot that's well within that of a knot is put on the knot, so that a cut can't leave a sliver with a kink.
- A spot that's put on a corner from just short of it has the arriving direction. That can happen at the corner's distance plus a lap, which is rounded. For the leaving direction, ask at the corner's own distance from `knot_distances()`.
- Directions and accuracy can fail in a piece whose coordinates are all under about 1e-308. NOTES.md has that limit, and the finer ones.
- Time and memory grow in step with the number of knots. A million take about 0.2 seconds to draw and 0.2 to measure, or 0.4 at a tension of 0.75. A million spots take 1.5 seconds. If every piece is very tight or doubles back, measuring takes up to about 12 seconds, and the spots 7. A gentle curve takes at most twice as long on an axis as off it.
