# Reviews
Both bugs below, and the slow line, have since been fixed. The owner has kept each of the other cases as it is.

## 2027-01-07, after the straight mark (9946535)
I found one small bug, in `between`, and none in drawing, lengths, spots or parts.

### What I tried
I called the package from another project, added as README.md says, and compared its answers with separate models.
- 60,000 open and closed paths with pins, corners, tensions and marks, against a dense solution of Hobby's equations. Most were on small grids, so that repeats, ties and doubling back were common. 40,000 more were scaled by 2^-1000 to 2^1005, and the closed ones were also started at another knot.
- Lengths, spots and parts on 6,000 curves, with tensions up to 1e20, cuts at and just beside knots, and parts of a lap or a hair less. Also hand-made pieces with cusps and with handles on their ends, at every scale, and distances up to 1.7e308 round a loop.
- `between` on 25,000 curves against exact fractions, with tiny nodes and grazed ones, and on 25,000 more whose nodes' edges were on the knots' grid. The second set found the bug.
- The demo, whose SVG parses, and both scripts of a million, whose times are close to README.md's.

### Bug: `between` takes rounding along a box's side as leaving the box
NOTES.md says that a curve that passes a node's edge by less than about 1e-15 of its coordinates, and comes back, has only touched it. That fails where the curve runs along a side that's on or near an axis. It's rare, but the cut is then far out, and moving the whole drawing changes it.

1. Take `open_curve([Knot(0, 0).pinned(6.123233995736766e-17, 1), Knot(0, 100)])`, whose pin is the cosine and sine of 90 degrees. Measure it, and ask for `between(start: box(-40, -15, 0, 15))`.
   - Right answer: the part from (0, 15), of length 85. The curve passes the side by 1.5e-15 at most, which is 1.5e-17 of its coordinates, and comes back to it.
   - The program gives the whole curve, from (0, 0), of length 100. It gives the right answer if the pin is (0, 1), or if everything is moved 100 along x.
2. Take `open_curve([Knot(0, 0), Knot(10, 0).straight(), Knot(5, 0)])`, which goes to and fro along the x axis, from about -11 to 21. Measure it, and ask for `between(start: box(-20, 0, 40, 20))`.
   - Right answer: no pieces, since a node includes its edge. All the numbers given are whole, and the curve is off the axis only by the package's own rounding, which puts a handle at (-40, -4.9e-15).
   - The program gives the whole curve, of length 57.0174. It gives no pieces with the mirrored box, `box(-20, -20, 40, 0)`, or if everything is moved 100 along y.

### For the owner to decide
These do what README.md or NOTES.md says, but could hurt a user, and none gives a warning.
1. **Marked stretches that meet at an angle bend** (open question 2). In (0, 0) straight, (100, 0) straight, (100, 100), the second is 22.4 off its line. If all four sides of that square are marked and it's closed, none is straight, and its length is 474.3. Marking every side seems a likely way to ask for a polygon.
2. **A pin bends a marked stretch** (open question 1). (0, 0) straight and pinned to (0, 1), then (100, 0), is also 22.4 off its line.
3. **Rounding beside the origin isn't a repeat.** (-100, 0), (0, 0), (0, 1e-15), (100, 0) gives an S that swings 50 to each side, of length 317.2. With (0, 0) given twice, it's a line of length 200.
4. **Real steps far from the origin are repeats.** With x as a time in milliseconds, the points (1.8e12 + i, i mod 2) for i from 0 to 4 give four repeats' pieces, and a length of 0.
5. **Rounding picks the side where a path doubles back.** (0, 0), (3, 9), (1, 3) bulges to one side, and the same at a tenth of the size to the other.

The gap under 1e-308 is as NOTES.md describes it, and I see no harm in it.

## 2027-01-07, a second look at the same code (7867d89)
I found one more bug in `between`, which is very small. The one above is still open.

### What I tried
I called the package from other projects, and mostly compared its answers with each other.
- About 200,000 pairs of touching nodes with whole numbers: boxes that share a side, and circles crossed from center to center, at a slant and by short links. The last two found the bug.
- Answers fed back in, on 30,000 curves: dashes joined up and measured again, parts of parts four deep, and `between` on its own answer, on the reversed curve and on a moved one. They differed only where a curve grazed or ran along an edge.
- 20,000 paths up to 1e9 from the origin, mirrored, reversed, and pinned to the direction that `spot` gave.
- A million knots in nine shapes, such as all corners, all marks and long runs of repeats, each cut into 100,000 dashes. No step took 2 seconds but one: a line of the points (i, 0) that starts at (0, 1), with every tension 0.75, takes 5 seconds to measure, against 0.2 with no tension.
- The tests as JavaScript and as Wasm, a release of the package, both of README.md's examples, and a release of the second. All passed.

### Bug: `between` can leave a sliver between two circles that touch
NOTES.md says that nothing is left between two nodes that touch. That can fail where the radius is over about ten times the curve's length, as it did for about 1 in 1,000 such links.

Take `open_curve([Knot(-3, 8), Knot(3, -8)])`, measure it, and ask for `between(circle(-600, 0, 600), circle(600, 0, 600))`.
- Right answer: no pieces. The circles touch at (0, 0), and the line goes from one into the other through that very point.
- The program gives one piece of length 2.1e-13, which has a direction. So README.md's example would pass its `is_empty()` test, and draw a label and a whole arrowhead. It gives no pieces if everything is moved 100 along x.
- `Knot(-1, 0)` to `Knot(1, 0)` does the same between `circle(-800, 0, 800)` and `circle(800, 0, 800)`.

### For the owner to decide
These follow the documented rules, but could surprise a user.
1. **A line that the path doubles back along gives a flat curve, and no loop.** Closed, (0, 0) straight, (100, 0) looks like a way to ask for a D. Its second piece runs to and fro along the line, from x = -105 to 205. Without the mark, it's a round loop.
2. **Parts don't join up at a repeat whose copies differ.** In (0, 0), (0.3, 1), (0.1 + 0.2, 1), (1, 0), the parts before and after the repeat's distance are refused with `gap` when they're measured together. So is `measure_closed` of `part(0, length)`, for a circle that's sampled through a full turn and closed.
3. **A spot can be exactly on a corner, and have the direction that arrives there.** On the closed triangle of corners (0, 0), (100, 50), (0, 100), the second knot's distance gives the heading (-0.89, 0.45). That distance plus the length gives the same point, heading (0.89, 0.45).
4. **Pinning the direction that the curve already has can redraw it.** In (80, 60), (70, 60), (90, 90), (20, 10), pin the last knot to the direction of its own spot, and a handle moves by 330. The free curve there is over half a turn from its stretch, and a pin is taken the short way round. It happened in 7 of about 57,000 short paths with no tensions.
