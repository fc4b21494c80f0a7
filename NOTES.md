# Notes

## Rules that must always hold
1. The curve goes through my points: each is an endpoint, unchanged and in order, with exactly one piece between consecutive points, even where they count as a repeat.
2. The curve has no kink that I didn't ask for: directions match on both sides of a point, unless it's a corner or a repeat, however short its pieces are.
3. Where I pin a direction, each piece at that knot goes that way, unless it's a repeat's.
4. On an open path, an edit on one side of a pinned direction changes nothing on the other side.
5. The curve is Hobby's: the bending is balanced on either side of each point that I left free. The ends of a stretch that's marked straight aren't free.
6. I never get a NaN or an infinity. Drawing refuses an invalid knot with the reason, and a curve in which a handle or a distance is too large for a float, and nothing else. Measuring refuses only what README.md lists.
7. A part lies on the curve that it came from, and has no kink that the curve didn't have, however near a knot I cut.
8. On an open path, edits after a pin change no distance, spot or part short of that pin, bit for bit.
9. A stretch that I mark straight is a line, and the curve flows into it and out of it as if I'd pinned the line's direction there. It gives way only to rules 2 and 3: a pin beats a mark, and two marked stretches make no corner by themselves.
10. Rounding along a node's edge never counts as leaving it.
11. Nothing is left where the curve passes between two nodes at a point where they touch, whatever their size and the curve's slant. To keep its part, the curve has to be clear of both edges by more than their rounding, for over 1e-14 of its length and of its first point's coordinates, as it is across a real gap or where it goes round outside them. A knot that's outside a box is clear of it, however near. One that's outside a circle only by rounding makes no gap: the curve is cut there, but if it then stays on that edge until it's in the other node, nothing is left.

Rules 2, 3, 7 and 9 stop at a piece whose coordinates are all under about 1e-308, and so does the accuracy of its length and spots. Floats there are 5e-324 apart, so if it's also very short or very tight, rounding can turn its handles or put them on its points: (-5e-324, 0), (0, 0), (0, 5e-324) has a right angle, yet no repeat.

## Other rules
- No knots give no pieces. An open path of one point gives one piece that stays there.
- A stretch has one tension, for both of its ends. The tension on an open path's last knot has no effect, but has to be valid.
- A straight mark gives way only at the end where it has to. At its other end, the stretch still goes in its line's direction, and steers the curve beyond. So in a row of marked stretches with no corners, each starts in the direction of the line before it, and ends in that of its own.
- At a free end or a corner, the curve bends as much as at the next knot (METAFONT's curl of 1). A stretch that's free at both ends is a straight line.
- A handle is never more than four times as far from its endpoint as the piece's two ends are from each other, as in METAFONT. Where both of a piece's directions point straight back, its handles are that long however tight it is, up to a tension of about 1e28. Past that, rounding may shorten them.
- No tension brings a handle closer to its endpoint than 1e-13 of the largest coordinate of the piece's ends.
- Consecutive points that are further apart than the largest float are refused with `overflow`, even if the handles would fit.
- Within an invalid knot, a bad point is reported before a bad direction, and that before a bad tension.

### Measuring
- A piece is a repeat's if its ends are a repeat and each handle is on its own endpoint. So a loop that's cut out of one piece has its full length.
- Any other piece adds to the distance, by one float if it's too short to add more, so that its knots have distances of their own. It would take over four million such pieces in a row to put the length out by 1e-9.
- In measuring and cutting, a step between two control points counts as along an axis if it's off that axis by under 1e-130, and goes over 1e-100 along it. So a spot or a direction may lose a part that small.
- Only the pieces are measured, so an open path of one point has two knots' distances, both 0, like a point that's given twice.
- A spot is put on a knot, and keeps its own direction, if it's "very near": within 1e-10 of the distance of its piece's far end, or a third of the limit for a repeat if that's more. So a spot just short of a repeat is on the copy where the curve arrives. If the copies differ, a part from there starts with the repeat's piece, since it has to start on that spot.
- A cut never brings the handle at a knot closer to it than a third of "very near". At the cut itself, a handle that's closer than a twentieth of the limit for a repeat is put on its endpoint, so a part that short is a repeat's piece or a straight line.
- Between nodes, a closed curve starts and ends at its first knot. With no node, I get the part from 0 to the length.
- Each knot is in a node or not as floats say. Between knots, a curve that's past a box's side by less than about 1e-15 of its piece's largest coordinate, whether x or y, is still on that side. The handles count among those coordinates. A curve that goes further has left, however briefly, and is cut where it crossed that side. A circle's edge is known to about 1e-15 of its own numbers, which shows only if they're over a million times the curve's size, or the curve crosses at a shallow slant.
