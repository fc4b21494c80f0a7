# hobby
A Stet package that draws a pleasing open or closed curve through your points by Hobby's method, the one in METAFONT and MetaPost. You say where the curve goes, and it returns cubic Bézier pieces for SVG, PDF or a canvas.

Add it to your project with `stet add PATH/TO/THIS/FOLDER sketch/hobby`, and then:

```stet
import sketch/hobby { Knot }

fn main() {
  pieces = hobby.open_curve([
    Knot(0, 0),
    Knot(60, 40).pinned(0, 1),     // The curve goes through here in the direction (0, 1).
    Knot(40, 90).with_tension(2),  // The stretch from here to the next knot is tighter.
    Knot(10, 70).corner(),         // The curve may turn sharply here.
    Knot(30, 50),
  ])

  for piece in pieces {
    points = [piece.start, piece.start_handle, piece.end_handle, piece.end]
    Console.print(points.map(p => "({p.x.to_fixed(1)}, {p.y.to_fixed(1)})").join(" "))
  }
}
```

It prints:

```text
(0.0, 0.0) (28.5, -11.9) (60.0, 9.1) (60.0, 40.0)
(60.0, 40.0) (60.0, 67.1) (59.8, 97.5) (40.0, 90.0)
(40.0, 90.0) (34.3, 87.9) (14.2, 74.4) (10.0, 70.0)
(10.0, 70.0) (16.7, 63.3) (23.3, 56.7) (30.0, 50.0)
```

| Call | What it does |
|-|-|
| `open_curve(knots)` | Returns the pieces from the first knot to the last. Piece i goes from knot i to knot i + 1. |
| `closed_curve(knots)` | Returns a loop. Its last piece goes back to the first knot, so don't list the first again. |
| `Knot(x, y)` | A point to go through smoothly. |
| `knot.pinned(dx, dy)` | Pins the direction there. The vector's length doesn't matter. |
| `knot.corner()` | Lets each side take its own direction. |
| `knot.with_tension(t)` | Tightens the stretch that follows. It's 1 unless you set it, and at least 0.75. |
| `knot.straight()` | Makes the stretch that follows a straight line, which the curve flows into and out of. |

- A racetrack is `closed_curve([Knot(0, 0).straight(), Knot(100, 0), Knot(100, 60).straight(), Knot(0, 60)])`. The stretches beyond a line are drawn as if you'd pinned its direction at its ends, but beyond a corner or a repeat the curve is free. A line's handles are where they'd be between two corners, with the same tension.
- The mark replaces nothing else on the knot, and nothing that you set later removes it. On a closed path, the last knot's mark is for the stretch back to the first. On an open path's last knot, or on a repeat's own stretch, it does nothing.
- A mark never overrides a pin or makes a kink, so a marked stretch bends in two cases. It follows a pin at either end that points another way. And if two marked stretches meet at an angle, the second flows out of the first. For two lines, make the knot between them a `corner()`.
- A closed path of two points with one straight mark is flat, and not a D: its other stretch runs back along the line, past both ends. For a D, add a point for the bulge, and make the line's ends corners, as in `closed_curve([Knot(0, 0).corner().straight(), Knot(100, 0).corner(), Knot(50, 50)])`.
- Two consecutive points are a *repeat* if they're equal, or if their x's and their y's each differ by less than 1e-12 times the largest of their four coordinates, ignoring signs. So 0.3 and 0.1 + 0.2 count as the same. Each pair is judged by itself, and on a closed path the last point and the first are a pair.
- That limit can be wrong both ways. Far from the origin, points that were meant to differ can count as a repeat, as (1e13, 0) and (1e13, 5) do. Right beside the origin, points that differ only by rounding may not, as with (0, 0) and (0, 1e-15). The curve then steers along the tiny step between them, so merge those first.
- A repeat acts as a corner. Both points stay as you gave them, and their piece goes from one to the other with each handle on its own endpoint. Pin the two copies differently for a corner whose directions you choose. A pin steers only its own copy's side, so a pin on the outer copy of a repeated end point does nothing.
- Where a path doubles straight back, the curve could bulge to either side. It turns from the x axis toward the y axis, but only if the steps out and back are exactly opposite as floats. Otherwise rounding may choose: (0, 0), (3, 9), (1, 3) bulges to one side, and (0, 0), (0.3, 0.9), (0.1, 0.3) to the other. Pin the turning point to choose for yourself.
- Both calls fail with a `Problem`: `bad_point`, `bad_direction` or `bad_tension`, with the knot's position, or `overflow` if the curve is too large for 64-bit floats.
- Time and memory grow in step with the number of knots. A million take about 0.2 seconds.

## Finding your way along a curve
Measure a curve once, and then ask for spots and parts by their distance along it from its start. This joins two nodes by a labeled arrow:

```stet
import sketch/hobby { Knot }

fn main() {
  curve = hobby.measure_open(hobby.open_curve([Knot(0, 0), Knot(100, 60), Knot(200, 0)]))

  // These are the pieces to draw, from the edge of the box to the edge of the circle.
  pieces = curve.between(start: hobby.box(-40, -15, 40, 15), end: hobby.circle(200, 0, 25))
  if pieces.is_empty() { return }

  arrow = hobby.measure_open(pieces)
  label = arrow.spot(arrow.length() / 2.0).point
  Console.print("The label goes at ({label.x.to_fixed(1)}, {label.y.to_fixed(1)}).")

  tip = arrow.spot(arrow.length())
  if tip.direction is some(heading) {
    (base, side) = (tip.point - heading * 8.0, heading.perpendicular() * 3.0)
    corners = [tip.point, base + side, base - side]
    Console.print(corners.map(p => "({p.x.to_fixed(1)}, {p.y.to_fixed(1)})").join(" "))
  }
}
```

It prints the label's place, and the arrowhead's corners:

```text
The label goes at (96.4, 59.9).
(185.9, 20.6) (182.9, 28.6) (178.4, 24.7)
```

| Call | What it does |
|-|-|
| `measure_open(pieces)`, `measure_closed(pieces)` | Returns a `MeasuredCurve`. The pieces may be a drawn curve's, a part's or your own. An open curve stays open even if it ends on its first point. |
| `curve.length()`, `curve.knot_distances()` | The length, and each knot's distance. A repeat's piece counts as 0. |
| `curve.spot(distance)` | Returns the `point` there, and the `direction` as a vector of length 1. Only a curve of length 0 has none. |
| `curve.part(from, to)` | Returns the pieces from one distance to the other. |
| `curve.between(start: node, end: node)` | Returns the part from where the curve first leaves the start's node to where it last enters the end's, or no pieces if nothing is left. An end stays as it is if you leave its node out, or if it isn't in it. |
| `circle(x, y, radius)`, `box(least_x, least_y, greatest_x, greatest_y)` | A `Node`, which includes its edge. A curve that runs along that edge hasn't left, and nothing is left where it passes between two nodes at a point where they touch. |

- On an open curve, a distance beyond an end counts as that end. On a closed curve, distances wrap round both ways, and a part may run through the first knot, for one lap at most.
- At a corner or a repeat, a spot has the point and direction with which the curve leaves. At an open curve's end, it has those with which it arrives. Where a piece stops and doubles back, it may have either direction.
- A part starts and ends exactly on the spots at its two distances, except that at a repeat it ends on the copy where it arrives. Only its first and last pieces may be cut. The others are kept bit for bit, but repeats' pieces at its very ends are left out. A part of no length is one piece that stays at the spot.
- At a repeat whose copies differ, such as 0.3 and 0.1 + 0.2, the parts on its two sides don't join exactly, and a whole lap from there doesn't close. Measuring them as one curve, or as a loop, is refused with `gap`. Give both copies the very same numbers, and don't list a closed path's first point again at its end.
- Lengths and points are right to 1e-9 of the curve's length, or to the limit for a repeat if that's more. A spot that's well within that of a knot is put on the knot, so that a cut can't leave a sliver with a kink. NOTES.md has the details.
- A spot that's put on a corner from just short of it has the arriving direction. That can happen at a corner's distance plus a lap, which is rounded. For the leaving direction, ask at the corner's own distance from `knot_distances()`, with no laps added.
- These calls fail with a `MeasureProblem`. Measuring refuses a piece with a number that isn't finite (`bad_piece`), a piece that doesn't start exactly where the one before it ends (`gap`), and a length that's too large for a float (`too_long`). The others refuse a number that isn't finite (`not_finite`), a second distance below the first (`backward`), a `negative_radius`, an `inverted_box`, and a curve with `no_knots`.
- Measuring takes time in step with the number of pieces. A million gentle ones take about 0.2 seconds, or 0.4 at a tension of 0.75, and a million spots on them 1.5 seconds, on an axis or off it. If every piece is very tight or doubles back, that's up to about 12 and 7 seconds.

## The demo
demo/main.stet draws seven curves, one of them a racetrack, and two nodes joined by a labeled arrow, as SVG: `stet run demo/main.stet > curves.svg`.

## What's proved
For any input:
- `pinned`, `corner`, `with_tension` and `straight` each set what they say and keep the rest of the knot, so the last of `pinned` and `corner` wins.
- A knot with a NaN, an infinity, a zero direction or too low a tension is always refused. The refusal names the first such knot, and what's wrong with it. Other input can only be refused with `overflow`.
- No call panics.

For every curve that's returned:
- Every point is an endpoint, unchanged and in order, with exactly one piece between consecutive points. A repeat's piece has each handle exactly on its own endpoint, whether or not its two points are equal.
- Unless a point is a corner or a repeat, its two handles are on one line through it, one behind and one ahead. At a pin, they follow the pin's direction.
- A stretch that's marked straight, and isn't a repeat's, has its handles along its line. The handle just beyond each end is on that line too, unless the end is a corner or a repeat. There are two exceptions. At a pinned end, the handles follow the pin. Where one marked stretch flows into another, they follow the first one's line.
- On an open path, moving, changing, adding or removing knots on one side of a pinned knot leaves the pieces on its other side the same, bit for bit. The pinned knot's own tension and straight mark belong to the side after it.

The rules about directions say where a handle is put before it's rounded to floats. They don't rule out a handle so short that rounding turns it, or puts it on its point. They also assume that the direction of a pin or a line is worked out correctly from its vector. The next list says what's proved about both.

A path of valid knots is *ordinary* if no coordinate, tension or part of a pin is over 1e20 in size, each pin is at least 1e-20 along x or y, and any two points are either close enough to be a repeat or at least 1e-20 apart along x or y. For an ordinary path, of any length:
- The direction of a pin or a line is its vector scaled to length 1, and is turned only by rounding.
- The call succeeds, so there's no `overflow`.
- Whatever the tension, and however short the piece, no handle sits on its point, except in a repeat's piece. Each is at least a sixteenth of the limit for a repeat from its point, and at least a sixteenth of the distance between the ends, divided by the tension. These distances are along x or y, whichever is more.

The last two assume that Stet's `sin`, `cos` and `atan2` are about as accurate as their documentation says, since the prover can't follow them. That assumption is only tested.

For measuring, with any input:
- Pieces that aren't finite or don't join up are always refused. Others can only be refused with `too_long`. It's only tested that they then really are too long, even for an ordinary path.
- The knots' distances start at 0 and never fall. A repeat's piece adds nothing, and any other piece adds something. It's only tested that `knot_distances()` lists the right one for each knot.
- A spot or a part is refused only for a distance that isn't finite, a second distance below the first, or a curve with no knots, and always with that reason. `between` always refuses a bad node, or a curve with no knots.
- A spot's point is finite. At the distance of a knot from which the curve leaves, it's exactly that knot's, and at or beyond an open curve's end, it's exactly where the curve arrives.
- The pieces from `part` or `between` are finite and join up. All but the first and last are consecutive pieces of the curve, bit for bit.
- A part starts exactly on the spot at its first distance. If its two distances are equal, it's one piece that stays there. Otherwise, where it ends is only tested.
- On an open path, edits after a pin change no distance up to that pin, and no answer from `spot` or `part` that's short of it, bit for bit. That leaves out `between`, which looks at the whole curve.

## What's checked on every call
Drawing returns no NaN or infinity. The handles are checked, and the call fails with `overflow` if one isn't finite. In the same way, measuring checks each distance, and fails with `too_long`.

## What's only tested
- The curve is Hobby's, with the bending balanced at each free point and handles of the right length. It's compared with two of MetaPost's curves, with circles, and with a separate, dense version of the equations. The balance is also measured along long, uneven paths, and between two stretches from across the range of floats.
- A line's handles are as long as they'd be between two corners, and the stretches beyond it have the shape that a pin would give them. A mark on an open path's last knot, or on a repeat's own stretch, does nothing.
- A path with no straight mark gives the same bits as it did before there were marks.
- The two sides of a corner or a repeat are drawn as separate curves.
- A pinned piece keeps its shape when it's turned, and no handle is over four times as long as the distance between its piece's ends.
- After rounding, the directions on the two sides of a point match to about a quarter of a degree at any tension, and to 1e-11 in a sketch of everyday numbers. That includes the shortest pieces that aren't a repeat's. It can fail where all of a piece's coordinates are under about 1e-308, as NOTES.md says.
- Which side the curve takes where a path doubles back, or misses doing so by as little as 1e-14 radians.
- On a path that isn't ordinary, there's no `overflow` while all coordinates are within 1e307 of zero, a pin is scaled correctly, and a huge or tiny path has the same shape as an ordinary one.
- Lengths and spots are as accurate as promised. They're compared with a slow, separate way of tracing a curve, which includes cusps, very high tensions, and huge and tiny pieces.
- A gentle curve that settles onto an axis takes no more than twice as long to measure, or to find spots on, as it does off the axis.
- A spot's direction is finite, has length 1 and follows the curve, and is missing only on a curve of length 0.
- Distances wrap round a closed curve, and a part of one stops after a lap.
- A part lies on its curve, has the right length, ends exactly on its second spot, and leaves out repeats' pieces at its ends. Its first and last pieces are the curve's own if they aren't cut.
- However near a knot a cut is, the handles at that knot keep their directions to about a tenth of a degree, at any tension. This too can fail under about 1e-308.
- `between` finds the first exit and the last entry, however brief, and refuses no good node. It doesn't take rounding along any of a box's sides as leaving the box, wherever the drawing is.
- Nothing is left where the curve passes between two nodes that touch, at any size or slant. A real gap keeps its part, and so does a curve that goes round outside them.
