# Notes

## Open questions about the spec
- **Should the rule that directions match outrank keeping the old answers, right at the bottom of the range of floats?** The ticket on repeats asks for both, and they clash for a piece whose coordinates are all under about 1e-308. Floats there are 5e-324 apart, so if it's also very short or very tight, rounding can turn its handles or put them on its points: (-5e-324, 0), (0, 0), (0, 5e-324) has a right angle, yet no repeat. The old answers were kept, so rules 2 and 3 can fail there. Keeping each handle at least 2e-321 from its point would mend it, but would change those answers, and make some handles over four times as long as their piece.

## Rules that must always hold
1. The curve goes through my points: each is an endpoint, unchanged and in order, with exactly one piece between consecutive points, even where they count as a repeat.
2. The curve has no kink that I didn't ask for: directions match on both sides of a point, unless it's a corner or a repeat, however short its pieces are.
3. Where I pin a direction, each piece at that knot goes that way, unless it's a repeat's.
4. On an open path, an edit on one side of a pinned direction changes nothing on the other side.
5. The curve is Hobby's: the bending is balanced on either side of each point that I left free.
6. I never get a NaN or an infinity to draw. An invalid knot is refused with the reason, and so is a curve in which a handle or a distance is too large for a float. Nothing else is.

## Other rules
- No knots give no pieces. An open path of one point gives one piece that stays there.
- A closed path that ends on its first point has a repeat there.
- A knot is smooth, pinned or a corner, and the last of `pinned` and `corner` to be called wins.
- A stretch has one tension, for both of its ends. The tension on an open path's last knot has no effect, but has to be valid.
- At a free end or a corner, the curve bends as much as at the next knot (METAFONT's curl of 1). A stretch that's free at both ends is a straight line.
- Two consecutive points are a repeat if they're equal, or if their x's and their y's each differ by less than 1e-12 times the largest of their four coordinates, ignoring signs. That's worked out in floats, so rounding decides a gap that's right at the limit.
- A pin on one copy of a repeat steers only that copy's side, and never passes to another copy.
- Where the path doubles straight back, the curve turns from the x axis toward the y axis. So a closed path of two points is a round loop. "Straight back" means that the step out and the step back, subtracted as floats, point in exactly opposite directions, as they do along an axis or with whole coordinates under 1e15.
- Any other turn goes to its own side, unless it's within about 1e-15 radians of straight back. There rounding chooses the side, even if the points are exactly in line, as (1, 3), (18, 54), (1.1, 3 × 1.1) are.
- A pin that points straight back along its stretch counts as half a turn from that stretch, from the x axis toward the y axis.
- A handle is never more than four times as far from its endpoint as the piece's two ends are from each other, as in METAFONT. Where both of a piece's directions point straight back, its handles are that long however tight it is, up to a tension of about 1e28. Past that, rounding may shorten them.
- No tension brings a handle closer to its endpoint than 1e-13 of the largest coordinate of the piece's ends.
- Consecutive points that are further apart than the largest float are refused with `overflow`, even if the handles would fit.
- If several knots are invalid, the first is reported. Within a knot, a bad point comes before a bad direction, and that before a bad tension.
