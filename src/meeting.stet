// The proofs that `touches` and `forks_from` say exactly which segments have a point in common.
part of geometry

pub proof fn touching_is_meeting(s: Segment, t: Segment) {
  claim s.touches(t) == meet(s, t)

  prove every at: Fractions {
    if meet_at(s, t, at) { s.touches(t) }
  } by {
    shared_point_is_found(s, t, at.p, at.q, at.whole)
  }

  if s.touches(t) {
    if s.side(t.from) == s.side(t.to) {
      parallel_segments_meet(s, t)
    } else {
      crossing_segments_meet(s, t)
    }
  }
}

pub proof fn forking_is_meeting_only_at_start(s: Segment, t: Segment) {
  require s.from == t.from
  claim s.forks_from(t) == not meet_past_start(s, t)

  if s.forks_from(t) {
    prove every at: Fractions {
      if meet_at(s, t, at) { at.p == 0 or s.to == s.from }
    } by {
      forks_share_only_their_start(s, t, at.p, at.q)
    }
  } else {
    // They set off the same way, so they share a stretch.
    (p, q) = (dot(s.from, s.to, t.to), dot(s.from, s.to, s.to))
    prove meet_at(s, t, Fractions { p, q, whole: p + q })
  }
}

// No contact is missed: if the point that's p/whole of the way along s is also q/whole of the way
// along t, then s touches t.
proof fn shared_point_is_found(s: Segment, t: Segment, p: Int, q: Int, whole: Int) {
  require whole > 0, 0 <= p <= whole, 0 <= q <= whole
  require s.from.east * (whole - p) + s.to.east * p == t.from.east * (whole - q) + t.to.east * q
  require s.from.north * (whole - p) + s.to.north * p == t.from.north * (whole - q) + t.to.north * q
  claim s.touches(t)

  prove s.side(t.from) * (whole - q) + s.side(t.to) * q == 0
  prove t.side(s.from) * (whole - p) + t.side(s.to) * p == 0

  ranges_overlap(s.from.east, s.to.east, t.from.east, t.to.east, p, q, whole)
  ranges_overlap(s.from.north, s.to.north, t.from.north, t.to.north, p, q, whole)
}

// Nor is one excused as a fork, unless that point is where they both start.
proof fn forks_share_only_their_start(s: Segment, t: Segment, p: Int, q: Int) {
  require s.forks_from(t), p >= 0, q >= 0
  require (s.to.east - s.from.east) * p == (t.to.east - t.from.east) * q
  require (s.to.north - s.from.north) * p == (t.to.north - t.from.north) * q
  claim p == 0 or s.to == s.from

  prove s.side(t.to) * q == 0
  prove dot(s.from, s.to, t.to) * q == dot(s.from, s.to, s.to) * p
  prove if s.to != s.from { dot(s.from, s.to, s.to) > 0 }
  prove if p > 0 and s.to != s.from { dot(s.from, s.to, t.to) * q > 0 }
}

// Segments that share a point overlap along each axis.
proof fn ranges_overlap(a: Int, b: Int, c: Int, d: Int, p: Int, q: Int, whole: Int) {
  require whole > 0, 0 <= p <= whole, 0 <= q <= whole
  require a * (whole - p) + b * p == c * (whole - q) + d * q
  claim min(a, b) <= max(c, d) and min(c, d) <= max(a, b)
}

// The lines cross at one point, which divides each segment as its ends' distances from the other
// line do.
proof fn crossing_segments_meet(s: Segment, t: Segment) {
  require s.touches(t), s.side(t.from) != s.side(t.to)
  claim meet(s, t)

  (p, q, whole) = (t.side(s.from), -s.side(t.from), t.side(s.from) - t.side(s.to))
  if whole > 0 {
    prove meet_at(s, t, Fractions { p, q, whole })
  } else {
    prove meet_at(s, t, Fractions { p: -p, q: -q, whole: -whole })
  }
}

// They're on one line, and an end of one is within the other.
proof fn parallel_segments_meet(s: Segment, t: Segment) {
  require s.touches(t), s.side(t.from) == s.side(t.to)
  claim meet(s, t)

  if spans(s, t.from) {
    (p, whole) = fraction_along(s, t.from)
    prove meet_at(s, t, Fractions { p, q: 0, whole })
  } else if spans(s, t.to) {
    (p, whole) = fraction_along(s, t.to)
    prove meet_at(s, t, Fractions { p, q: whole, whole })
  } else {
    (q, whole) = fraction_along(t, s.from)
    prove meet_at(s, t, Fractions { p: 0, q, whole })
  }
}

// Whether the point is between the segment's ends, going east, or going north if it's upright.
spec fn spans(s: Segment, point: Point) -> Bool {
  bounds = s.bounds()
  if s.from.east == s.to.east {
    bounds.has(point)
  } else {
    bounds.west <= point.east <= bounds.east
  }
}

spec fn fraction_along(s: Segment, point: Point) -> (Int, Int) {
  if s.from == s.to { return (0, 1) }
  (part, whole) = if s.from.east == s.to.east {
    (point.north - s.from.north, s.to.north - s.from.north)
  } else {
    (point.east - s.from.east, s.to.east - s.from.east)
  }

  if whole > 0 { (part, whole) } else { (-part, -whole) }
}
