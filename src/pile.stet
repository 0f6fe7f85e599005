// Which cables lie on which, and which nearly do. Cables are known here by their turn in the laying
// order.
part encounters

import ./clearance { min_clearance }
import ./geometry { Point, Segment, meet, meet_past_start }
import ./plan { Anchor, BoxId, Plan }
import ./track { Track }

// A place where a cable lies on the one whose turn is `lower`.
pub data Crossing { lower: Size, at: Point }

// A place where a cable passes too close to the one whose turn is `earlier`, which it never
// crosses.
pub data NearMiss { earlier: Size, at: Point }

// Both lists have an entry for each turn. `beneath` has the crossings at which that cable is on
// top, and `beside` has one place for each earlier cable that it nearly misses.
pub type Pile {
  pub readonly beneath: List<List<Crossing>>,
  pub readonly beside: List<List<NearMiss>>,
}
  claim @beside.size == @beneath.size
  // **The cable laid later is on top.**
  claim every upper in 0..@beneath.size {
    every crossing in @beneath[upper] { crossing.lower < upper }
  }

  claim every later in 0..@beside.size {
    every miss in @beside[later] { miss.earlier < later }
  }

pub fn Pile.lies_on(self, upper: Size, lower: Size) -> Bool {
  @beneath.get(upper) is some(crossings) and crossings.any(crossing => crossing.lower == lower)
}

pub fn Pile.passes_near(self, later: Size, earlier: Size) -> Bool {
  @beside.get(later) is some(misses) and misses.any(miss => miss.earlier == earlier)
}

// Whether one cable pins another down, directly or through others.
pub spec fn Pile.pins(self, upper: Size, lower: Size) -> Bool {
  decreases upper

  @lies_on(upper, lower)
    or any between in 0..upper { @lies_on(upper, between) and @pins(between, lower) }
}

// Returns the cables that have to be lifted before this one, in the order to lift them.
pub fn Pile.recovery_list(self, turn: Size) -> List<Size> {
  require turn < @beneath.size

  // **It has every cable that pins this one down,** and no other, uppermost first.
  claim every other in result { turn < other < @beneath.size }
  claim every other in 0..@beneath.size { result.has(other) == @pins(other, turn) }
  claim every i in 0..result.size {
    every j in 0..i { result[j] > result[i] }
  }

  // Nobody pulls on a cable while another is still lying on it.
  claim every upper in 0..@beneath.size {
    every i in 0..result.size {
      if @lies_on(upper, result[i]) { result[..i].has(upper) }
    }
  }

  claim every upper in 0..@beneath.size {
    if @lies_on(upper, turn) { result.has(upper) }
  }

  // A cable lies only on earlier ones, so one pass in laying order settles them all.
  var is_pinning = List.filled(@beneath.size, false)
  for upper, crossings in @beneath {
    invariant every done in 0..upper { is_pinning[done] == @pins(done, turn) }
    invariant every other in 0..is_pinning.size {
      if is_pinning[other] { turn < other }
    }

    is_pinning[upper] =
      crossings.any(crossing => crossing.lower == turn or is_pinning[crossing.lower])
  }

  var list = List<Size>()
  for other in reverse 0..is_pinning.size {
    if is_pinning[other] { list.push(other) }
  }

  list
}

spec fn Pile.needs_checking(self, other: Size, turn: Size) -> Bool {
  not @pins(other, turn) and any missed in 0..other {
    @passes_near(other, missed) and (missed == turn or @pins(missed, turn))
  }
}

// Returns the cables that may turn out to be in the way of recovering this one.
pub fn Pile.check_list(self, turn: Size) -> List<Size> {
  require turn < @beneath.size

  // **It has every cable that nearly misses one that's to be lifted,** unless that's to be lifted
  // too, and no other, latest first.
  claim every other in result { turn < other < @beside.size }
  claim every other in 0..@beside.size { result.has(other) == @needs_checking(other, turn) }
  claim every i in 0..result.size {
    every j in 0..i { result[j] > result[i] }
  }

  to_lift = @recovery_list(turn)
  var list = List<Size>()
  for other in reverse turn + 1..@beside.size {
    invariant every listed in list { other <= listed < @beside.size }
    invariant every done in other..@beside.size { list.has(done) == @needs_checking(done, turn) }

    if @beside[other].any(miss => miss.earlier == turn or to_lift.has(miss.earlier))
        and not to_lift.has(other) {
      list.push(other)
    }
  }

  list
}

// A cable's recovery list and its check list.
pub data Obstacles { lift: List<Size>, check: List<Size> }

pub fn Pile.obstacles(self, turn: Size) -> Obstacles {
  require turn < @beneath.size

  Obstacles { lift: @recovery_list(turn), check: @check_list(turn) }
}

// Returns the *lift-now* and *check-now* lists, which are as if only the laid cables existed. Those
// all come before the planned ones, so none of them is in a list because of a planned cable.
pub fn Obstacles.now(self, plan: Plan) -> Obstacles {
  Obstacles { lift: only_laid(plan, @lift), check: only_laid(plan, @check) }
}

fn only_laid(plan: Plan, turns: [Size]) -> List<Size> {
  claim every turn in result { turn < plan.anchors.size }
  claim every turn in 0..plan.anchors.size {
    result.has(turn) == (turns.has(turn) and plan.is_laid(turn))
  }

  claim if is_latest_first(turns) { is_latest_first(result) }

  end = plan.laid_count()
  turns.filter(turn => turn < end)
}

pub fn Obstacles.is_empty(self) -> Bool { @lift.is_empty() and @check.is_empty() }

// Whether there's nothing to lift or to check before recovering this cable.
pub fn Pile.lifts_straight_out(self, turn: Size) -> Bool {
  require turn < @beneath.size

  claim result == every later in turn + 1..@beneath.size {
    not @lies_on(later, turn) and not @passes_near(later, turn)
  }

  (to_lift, to_check) = (@recovery_list(turn), @check_list(turn))
  proof if not to_lift.is_empty() { a_pinned_cable_is_lain_on(self, to_lift[0], turn) }
  prove if not to_check.is_empty() { @needs_checking(to_check[0], turn) }
  to_lift.is_empty() and to_check.is_empty()
}

proof fn a_pinned_cable_is_lain_on(pile: Pile, upper: Size, turn: Size) {
  require pile.pins(upper, turn)
  decreases upper

  claim any later in turn + 1..pile.beneath.size { later <= upper and pile.lies_on(later, turn) }

  if range_list(0, upper).first_where(between => pile.pins(between, turn)) is some(between) {
    a_pinned_cable_is_lain_on(pile, between, turn)
  }
}

// The harm that all of this prevents, in terms of the routes alone. Whoever follows a recovery
// list, and then lifts its cable, never pulls on a cable while a later one that meets it is still
// down.
pub proof fn nothing_is_dragged(plan: Plan, pile: Pile, turn: Size, pulled: Size, later: Size) {
  require pile.describes(plan), turn < plan.anchors.size, pulled < later < plan.anchors.size
  require cables_meet(plan.anchors[later], plan.anchors[pulled])

  spec list = pile.recovery_list(turn)
  claim if pulled == turn { list.has(later) }
  claim every i in 0..list.size {
    if list[i] == pulled { list[..i].has(later) }
  }
}

// Nor do they pull on one that a later cable nearly misses, unless they've lifted that cable or
// been told to check it.
pub proof fn nothing_is_overlooked(plan: Plan, pile: Pile, turn: Size, pulled: Size, later: Size) {
  require pile.describes(plan), turn < plan.anchors.size, pulled < later < plan.anchors.size
  require cables_nearly_miss(plan.anchors[later], plan.anchors[pulled])

  spec list = pile.recovery_list(turn)
  claim if pulled == turn or list.has(pulled) {
    list.has(later) or pile.check_list(turn).has(later)
  }
}

// **A cable lifts straight out only if no later one crosses it or nearly misses it.**
pub proof fn nothing_is_in_the_way(plan: Plan, pile: Pile, turn: Size, later: Size) {
  require pile.describes(plan), turn < later < plan.anchors.size, pile.lifts_straight_out(turn)

  claim not cables_meet(plan.anchors[later], plan.anchors[turn])
  claim not cables_nearly_miss(plan.anchors[later], plan.anchors[turn])
}

// **No planned cable is ever beneath a laid one.**
pub proof fn nothing_planned_is_buried(plan: Plan, pile: Pile, upper: Size, lower: Size) {
  require pile.describes(plan), upper < plan.anchors.size, pile.lies_on(upper, lower)

  claim if plan.is_laid(upper) { plan.is_laid(lower) }
}

// The lists for now have just the laid cables of the whole plan's lists, latest first.
pub proof fn lists_for_now_are_exact(plan: Plan, pile: Pile, turn: Size) {
  require pile.describes(plan), turn < plan.anchors.size

  spec now = pile.obstacles(turn).now(plan)
  claim every other in 0..plan.anchors.size {
    now.lift.has(other) == (plan.is_laid(other) and pile.pins(other, turn))
      and now.check.has(other) == (plan.is_laid(other) and pile.needs_checking(other, turn))
  }

  claim is_latest_first(now.lift) and is_latest_first(now.check)
}

spec fn is_latest_first(turns: [Size]) -> Bool {
  every i in 0..turns.size {
    every j in 0..i { turns[j] > turns[i] }
  }
}

// Whether a laid cable lies on this one, in terms of the routes alone.
pub spec fn is_under_laid_cable(plan: Plan, turn: Size) -> Bool {
  any later in turn + 1..plan.anchors.size {
    plan.is_laid(later) and cables_meet(plan.anchors[later], plan.anchors[turn])
  }
}

pub proof fn lift_now_is_empty_when_uncovered(plan: Plan, pile: Pile, turn: Size) {
  require pile.describes(plan), turn < plan.anchors.size

  spec list = pile.obstacles(turn).now(plan).lift
  claim list.is_empty() == not is_under_laid_cable(plan, turn)

  if not list.is_empty() { a_pinned_cable_is_lain_on(pile, list[0], turn) }
}
