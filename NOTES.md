# Notes

## Open questions about the spec
- **What does an open path of one point give?** It has no consecutive points, yet every point has to appear as an endpoint. It gives one piece that stays at the point, so that the point isn't lost.
- **Is it a repeat when a closed path's last point equals its first?** It's taken as one, so the curve may have a corner there. To close smoothly, list the point once.

## Rules that must always hold
1. The curve goes through my points: each is an endpoint, unchanged and in order, with exactly one piece between consecutive points.
2. The curve has no kink that I didn't ask for: directions match on both sides of a point, unless it's a corner or a repeat.
3. Where I pin a direction, the curve goes that way.
4. On an open path, an edit on one side of a pinned direction changes nothing on the other side.
5. The curve is Hobby's: the bending is balanced on either side of each point that I left free.
6. I never get a NaN or an infinity to draw. Input that can't be drawn is refused with the reason, and nothing else is.
