// The shape of the loops that use up a cable's spare length. They're meanders, like a river's: the
// heading swings to and fro as a sine wave, which spreads the bending along the whole loop. They
// stay on one side of their leg, join it smoothly and never cross themselves.
import math { tau }
import ./geometry { Point, Segment, distance, metre }

pub table Side | sign: F64 | opposite: Side {
  left         | 1.0       | :right
  right        | -1.0      | :left
}

pub const max_loops = 99  // On one leg.
pub type LoopCount = Int where 0 <= it <= max_loops

// The loops that the engineer has asked for on one leg. `side` is as seen from the box's end.
pub data Loops { count: LoopCount = 0, side: Side = :left }

// How far the heading swings from the leg's, in millionths of a radian. At the most, a loop is
// about 2.7 times as long as its share of the leg, and its neck is still wide open.
pub const max_sway = 1_750_000
pub type Sway = Int where 0 <= it <= max_sway

// A loop with this much of the leg bends no tighter than a radius of 2 m, whatever its sway.
pub const min_loop_width = 12 * metre

const steps_per_loop = 24

// The number of gentle loops that a leg has room for.
pub fn room_on(leg: Segment) -> LoopCount {
  min(distance(leg.from, leg.to) / min_loop_width, max_loops)
}

// A leg that has been shortened gets fewer loops than were asked for, and not tighter ones.
pub fn Loops.count_on(self, leg: Segment) -> LoopCount { min(@count, room_on(leg)) }

// Shares the loops between two legs. Each gets half, unless one has no room for its half and the
// other has some to spare.
pub fn Loops.split(self, first: Segment, second: Segment) -> (Loops, Loops) {
  (fills_first, fills_second) = (room_on(first), @count - room_on(second))
  share =
    (@count - @count / 2).clamp(min(fills_first, fills_second), max(fills_first, fills_second))
  (Loops { ..self, count: share }, Loops { ..self, count: @count - share })
}

// Returns the points between the leg's two ends, or none if they'd go off the chart.
pub fn Loops.points(self, leg: Segment, sway: Sway) -> List<Point>? {
  steps = @count_on(leg) * steps_per_loop
  headings = List.filled_by(steps, step => {
    @side.sign * F64(sway) / 1e6 * (tau * (F64(step) + 0.5) / F64(steps_per_loop)).sin()
  })

  // Steps are all of one size, which is chosen so that they end where the leg does.
  advance = headings.sum(heading => heading.cos())
  east = F64(leg.to.east - leg.from.east) / advance
  north = F64(leg.to.north - leg.from.north) / advance

  var points = List<Point>(), along = 0.0, across = 0.0
  for step in 0..steps - 1 {
    along += headings[step].cos()
    across += headings[step].sin()
    points.push(
      try Point.of(
        leg.from.east + try (along * east - across * north).round().to_int(),
        leg.from.north + try (along * north + across * east).round().to_int(),
      )
    )
  }

  points
}
