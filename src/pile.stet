// Which cables lie on which. Cables are known here by their turn in the laying order.
import ./geometry { Point, Segment, meet, meet_past_start }
import ./plan { Anchor, BoxId, Plan }
import ./track { Track }

// A place where a cable lies on the one whose turn is `lower`.
pub data Crossing { lower: Size, at: Point }

// `beneath` has an entry for each turn, with the crossings at which that cable is on top.
pub type Pile { pub readonly beneath: List<List<Crossing>> }
  // **The cable laid later is on top.**
  claim every upper in 0..@beneath.size {
    every crossing in @beneath[upper] { crossing.lower < upper }
  }

pub fn Pile.lies_on(self, upper: Size, lower: Size) -> Bool {
  @beneath.get(upper) is some(crossings) and crossings.any(crossing => crossing.lower == lower)
}

// Whether step i of one route has a point in common with step j of another, other than the box that
// they're both leaving, if they share one.
spec fn share_a_point(a: [Point], i: Size, b: [Point], j: Size, share_box: Bool) -> Bool {
  opaque

  require 1 <= i < a.size, 1 <= j < b.size

  // This is why the rectangles around routes can rule them out.
  claim if result {
    Segment { from: a[i - 1], to: a[i] }.bounds()
      .overlaps(Segment { from: b[j - 1], to: b[j] }.bounds())
  }

  first = Segment { from: a[i - 1], to: a[i] }
  second = Segment { from: b[j - 1], to: b[j] }
  proof geometry.touching_is_meeting(first, second)
  if share_box and first.from == second.from == a[0] == b[0] {
    meet_past_start(first, second)
  } else {
    meet(first, second)
  }
}

fn steps_meet(a: [Point], i: Size, b: [Point], j: Size, share_box: Bool) -> Bool {
  require 1 <= i < a.size, 1 <= j < b.size

  claim result == share_a_point(a, i, b, j, share_box)

  first = Segment { from: a[i - 1], to: a[i] }
  second = Segment { from: b[j - 1], to: b[j] }
  proof geometry.touching_is_meeting(first, second)
  proof if first.from == second.from { geometry.forking_is_meeting_only_at_start(first, second) }
  first.touches(second)
    and not (share_box and first.from == a[0] == b[0] and first.forks_from(second))
}

spec fn routes_meet(a: [Point], b: [Point], share_box: Bool) -> Bool {
  any i in 1..a.size {
    any j in 1..b.size { share_a_point(a, i, b, j, share_box) }
  }
}

spec fn cables_meet(a: Anchor, b: Anchor) -> Bool {
  a.link is some(first)
    and b.link is some(second)
    and routes_meet(
      first.cable.route.value,
      second.cable.route.value,
      first.plug.box == second.plug.box,
    )
}

// Returns the places where one route meets another.
fn contacts(top: Track, bottom: Track, share_box: Bool) -> List<Point> {
  claim result.is_empty() == not routes_meet(top.route.value, bottom.route.value, share_box)

  var found = List<Point>()
  pairs = top.close_steps(bottom)
  for done, (i, j) in pairs {
    invariant found.is_empty() == every pair in pairs[..done] {
      not share_a_point(top.route.value, pair.0, bottom.route.value, pair.1, share_box)
    }

    // A contact at the end of one step is also at the start of the next.
    if steps_meet(top.route.value, i, bottom.route.value, j, share_box) {
      found.push_unique(top.step(i).contact_with(bottom.step(j)))
    }
  }

  found
}

data Footprint { box: BoxId, track: Track }

fn footprint(anchor: Anchor) -> Footprint? {
  claim (result is none) == (anchor.link is none)
  claim if result is some(made) and anchor.link is some(link) {
    made.box == link.plug.box and made.track.route == link.cable.route
  }

  link = try anchor.link
  Footprint { box: link.plug.box, track: Track.of(link.cable.route) }
}

// Every crossing in the plan is here, and nothing else is.
pub spec fn Pile.describes(self, plan: Plan) -> Bool {
  @beneath.size == plan.anchors.size and every upper in 0..plan.anchors.size {
    every lower in 0..upper {
      @lies_on(upper, lower) == cables_meet(plan.anchors[upper], plan.anchors[lower])
    }
  }
}

pub fn Pile.of(plan: Plan) -> Pile {
  claim result.describes(plan)

  footprints = plan.anchors.map(footprint)
  Pile { beneath: List.filled_by(footprints.size, upper => crossings_beneath(footprints, upper)) }
}

spec fn footprints_meet(a: Footprint?, b: Footprint?) -> Bool {
  a is some(first)
    and b is some(second)
    and routes_meet(first.track.route.value, second.track.route.value, first.box == second.box)
}

fn crossings_beneath(footprints: [Footprint?], upper: Size) -> List<Crossing> {
  require upper < footprints.size

  claim every crossing in result { crossing.lower < upper }
  claim every lower in 0..upper {
    result.any(crossing => crossing.lower == lower)
      == footprints_meet(footprints[upper], footprints[lower])
  }

  var found = List<Crossing>()
  for lower in 0..upper {
    invariant every crossing in found { crossing.lower < lower }
    invariant every done in 0..lower {
      found.any(crossing => crossing.lower == done)
        == footprints_meet(footprints[upper], footprints[done])
    }

    if footprints[upper] is some(top) and footprints[lower] is some(bottom) {
      places = contacts(top.track, bottom.track, top.box == bottom.box)
      found.append(places.map(at => Crossing { lower, at }))
    }
  }

  found
}

// Whether one cable pins another down, directly or through others.
pub spec fn Pile.pins(self, upper: Size, lower: Size) -> Bool {
  decreases upper

  @lies_on(upper, lower)
    or any between in 0..upper { @lies_on(upper, between) and @pins(between, lower) }
}

// Returns the cables that have to be lifted before this one, in the order to lift them.
pub fn Pile.recovery_list(self, turn: Size) -> List<Size> {
  require turn < @beneath.size

  // **It has every cable that pins this one down,** and no other, uppermost first.
  claim every other in result { turn < other < @beneath.size }
  claim every other in 0..@beneath.size { result.has(other) == @pins(other, turn) }
  claim every i in 0..result.size {
    every j in 0..i { result[j] > result[i] }
  }

  // Nobody pulls on a cable while another is still lying on it.
  claim every upper in 0..@beneath.size {
    every i in 0..result.size {
      if @lies_on(upper, result[i]) { result[..i].has(upper) }
    }
  }

  claim every upper in 0..@beneath.size {
    if @lies_on(upper, turn) { result.has(upper) }
  }

  // A cable lies only on earlier ones, so one pass in laying order settles them all.
  var is_pinning = List.filled(@beneath.size, false)
  for upper, crossings in @beneath {
    invariant every done in 0..upper { is_pinning[done] == @pins(done, turn) }
    invariant every other in 0..is_pinning.size {
      if is_pinning[other] { turn < other }
    }

    is_pinning[upper] =
      crossings.any(crossing => crossing.lower == turn or is_pinning[crossing.lower])
  }

  var list = List<Size>()
  for other in reverse 0..is_pinning.size {
    if is_pinning[other] { list.push(other) }
  }

  list
}

// The harm that all of this prevents, in terms of the routes alone. Whoever follows a recovery
// list, and then lifts its cable, never pulls on a cable while a later one that meets it is still
// down.
pub proof fn nothing_is_dragged(plan: Plan, pile: Pile, turn: Size, pulled: Size, later: Size) {
  require pile.describes(plan), turn < plan.anchors.size, pulled < later < plan.anchors.size
  require cables_meet(plan.anchors[later], plan.anchors[pulled])

  spec list = pile.recovery_list(turn)
  claim if pulled == turn { list.has(later) }
  claim every i in 0..list.size {
    if list[i] == pulled { list[..i].has(later) }
  }
}
