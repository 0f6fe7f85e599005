// Cables can't be laid exactly, so two that pass very close may turn out to lie on each other.
import ./geometry { Point, Segment, metre }

// Cables that come closer than this without crossing *nearly miss*.
pub const min_clearance = 1 * metre

// The cables of one box can't help being close this near to it.
const fan_out_radius = 10 * metre

// Returns a place where a step of a later cable is too close to a step of an earlier one. They
// mustn't cross, since it's only then that one of them is nearest to the other at an end.
pub fn near_miss(later: Segment, earlier: Segment, shared_box: Point?) -> Point? {
  claim if result is not none { later.bounds().is_within(earlier.bounds(), min_clearance) }

  if not later.bounds().is_within(earlier.bounds(), min_clearance) { return none }
  parts: List<Segment> = if shared_box is some(box) {
    later.outside_circle(box, fan_out_radius)
  } else {
    [later]
  }

  for part in parts {
    if (end_near(part, earlier) else end_near(earlier, part)) is some(place) { return place }
  }

  none
}

fn end_near(segment: Segment, other: Segment) -> Point? {
  [segment.from, segment.to].first_where(end => other.enters_circle(end, min_clearance))
}
