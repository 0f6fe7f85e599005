// The search for crossings and near misses.
part of pile

// Whether step i of one route has a point in common with step j of another, other than the box that
// they're both leaving, if they share one.
spec fn share_a_point(a: [Point], i: Size, b: [Point], j: Size, share_box: Bool) -> Bool {
  opaque

  require 1 <= i < a.size, 1 <= j < b.size

  // This is why the rectangles around routes can rule them out.
  claim if result {
    Segment { from: a[i - 1], to: a[i] }.bounds()
      .overlaps(Segment { from: b[j - 1], to: b[j] }.bounds())
  }

  first = Segment { from: a[i - 1], to: a[i] }
  second = Segment { from: b[j - 1], to: b[j] }
  proof geometry.touching_is_meeting(first, second)
  if share_box and first.from == second.from == a[0] == b[0] {
    meet_past_start(first, second)
  } else {
    meet(first, second)
  }
}

fn steps_meet(a: [Point], i: Size, b: [Point], j: Size, share_box: Bool) -> Bool {
  require 1 <= i < a.size, 1 <= j < b.size

  claim result == share_a_point(a, i, b, j, share_box)

  first = Segment { from: a[i - 1], to: a[i] }
  second = Segment { from: b[j - 1], to: b[j] }
  proof geometry.touching_is_meeting(first, second)
  proof if first.from == second.from { geometry.forking_is_meeting_only_at_start(first, second) }
  first.touches(second)
    and not (share_box and first.from == a[0] == b[0] and first.forks_from(second))
}

spec fn routes_meet(a: [Point], b: [Point], share_box: Bool) -> Bool {
  any i in 1..a.size {
    any j in 1..b.size { share_a_point(a, i, b, j, share_box) }
  }
}

spec fn cables_meet(a: Anchor, b: Anchor) -> Bool {
  a.link is some(first)
    and b.link is some(second)
    and routes_meet(
      first.cable.route.value,
      second.cable.route.value,
      first.plug.box == second.plug.box,
    )
}

// Returns the place where step i of a later route is too close to step j of an earlier one.
fn near_miss_at(a: [Point], i: Size, b: [Point], j: Size, share_box: Bool) -> Point? {
  require 1 <= i < a.size, 1 <= j < b.size

  later = Segment { from: a[i - 1], to: a[i] }
  earlier = Segment { from: b[j - 1], to: b[j] }
  clearance.near_miss(later, earlier, if share_box { a[0] } else { none })
}

spec fn routes_nearly_miss(later: [Point], earlier: [Point], share_box: Bool) -> Bool {
  not routes_meet(later, earlier, share_box) and any i in 1..later.size {
    any j in 1..earlier.size { near_miss_at(later, i, earlier, j, share_box) is not none }
  }
}

spec fn cables_nearly_miss(later: Anchor, earlier: Anchor) -> Bool {
  later.link is some(first)
    and earlier.link is some(second)
    and routes_nearly_miss(
      first.cable.route.value,
      second.cable.route.value,
      first.plug.box == second.plug.box,
    )
}

// How a route lies in relation to an earlier one.
type Encounter = apart | crosses(List<Point>) | nearly_misses(Point)

fn encounter(top: Track, bottom: Track, share_box: Bool) -> Encounter {
  claim (result is :crosses(_)) == routes_meet(top.route.value, bottom.route.value, share_box)
  claim if result is :crosses(places) { not places.is_empty() }
  claim (result is :nearly_misses(_))
    == routes_nearly_miss(top.route.value, bottom.route.value, share_box)

  pairs = top.close_steps(bottom, min_clearance)
  places = contacts(top, bottom, pairs, share_box)
  if not places.is_empty() { return :crosses(places) }
  for (i, j) in pairs {
    if near_miss_at(top.route.value, i, bottom.route.value, j, share_box) is some(place) {
      return :nearly_misses(place)
    }
  }

  :apart
}

// Returns the places where these pairs of steps meet.
fn contacts(top: Track, bottom: Track, pairs: [(Size, Size)], share_box: Bool) -> List<Point> {
  proved require every (i, j) in pairs { 1 <= i < top.route.size and 1 <= j < bottom.route.size }

  claim result.is_empty() == every pair in pairs {
    not share_a_point(top.route.value, pair.0, bottom.route.value, pair.1, share_box)
  }

  var found = List<Point>()
  for (i, j) in pairs {
    // A contact at the end of one step is also at the start of the next.
    if steps_meet(top.route.value, i, bottom.route.value, j, share_box) {
      found.push_unique(top.step(i).contact_with(bottom.step(j)))
    }
  }

  found
}

data Footprint { box: BoxId, track: Track }

fn footprint(anchor: Anchor) -> Footprint? {
  claim (result is none) == (anchor.link is none)
  claim if result is some(made) and anchor.link is some(link) {
    made.box == link.plug.box and made.track.route == link.cable.route
  }

  link = try anchor.link
  Footprint { box: link.plug.box, track: Track.of(link.cable.route) }
}

// Every crossing and near miss in the plan is here, and nothing else is.
pub spec fn Pile.describes(self, plan: Plan) -> Bool {
  @beneath.size == plan.anchors.size and every upper in 0..plan.anchors.size {
    every lower in 0..upper {
      @lies_on(upper, lower) == cables_meet(plan.anchors[upper], plan.anchors[lower])
        and @passes_near(upper, lower)
          == cables_nearly_miss(plan.anchors[upper], plan.anchors[lower])
    }
  }
}

pub fn Pile.of(plan: Plan) -> Pile {
  claim result.describes(plan)

  footprints = plan.anchors.map(footprint)
  found = List.filled_by(footprints.size, upper => encounters_of(footprints, upper))
  Pile { beneath: found.map(own => own.crossings), beside: found.map(own => own.misses) }
}

spec fn footprints_meet(a: Footprint?, b: Footprint?) -> Bool {
  a is some(first)
    and b is some(second)
    and routes_meet(first.track.route.value, second.track.route.value, first.box == second.box)
}

spec fn footprints_nearly_miss(later: Footprint?, earlier: Footprint?) -> Bool {
  later is some(first)
    and earlier is some(second)
    and routes_nearly_miss(
      first.track.route.value,
      second.track.route.value,
      first.box == second.box,
    )
}

// What one cable lies on, and what it nearly misses.
data Encounters { crossings: List<Crossing>, misses: List<NearMiss> }

// Compares one cable with each that's laid before it.
fn encounters_of(footprints: [Footprint?], upper: Size) -> Encounters {
  require upper < footprints.size

  claim every crossing in result.crossings { crossing.lower < upper }
  claim every lower in 0..upper {
    result.crossings.any(crossing => crossing.lower == lower)
      == footprints_meet(footprints[upper], footprints[lower])
  }

  claim every miss in result.misses { miss.earlier < upper }
  claim every lower in 0..upper {
    result.misses.any(miss => miss.earlier == lower)
      == footprints_nearly_miss(footprints[upper], footprints[lower])
  }

  var crossings = List<Crossing>(), misses = List<NearMiss>()
  for lower in 0..upper {
    invariant every crossing in crossings { crossing.lower < lower }
    invariant every done in 0..lower {
      crossings.any(crossing => crossing.lower == done)
        == footprints_meet(footprints[upper], footprints[done])
    }

    invariant every miss in misses { miss.earlier < lower }
    invariant every done in 0..lower {
      misses.any(miss => miss.earlier == done)
        == footprints_nearly_miss(footprints[upper], footprints[done])
    }

    if footprints[upper] is some(top) and footprints[lower] is some(bottom) {
      match encounter(top.track, bottom.track, top.box == bottom.box) {
        :apart => {}
        :crosses(places) => crossings.append(places.map(at => Crossing { lower, at }))
        :nearly_misses(at) => misses.push(NearMiss { earlier: lower, at })
      }
    }
  }

  Encounters { crossings, misses }
}
