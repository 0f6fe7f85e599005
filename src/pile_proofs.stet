// The proofs that connect the lists to the routes, by way of what the search has found.
part of pile

proof fn a_pinned_cable_is_lain_on(pile: Pile, upper: Size, turn: Size) {
  require pile.pins(upper, turn)
  decreases upper

  claim any later in turn + 1..pile.beneath.size { later <= upper and pile.lies_on(later, turn) }

  if range_list(0, upper).first_where(between => pile.pins(between, turn)) is some(between) {
    a_pinned_cable_is_lain_on(pile, between, turn)
  }
}

// The harm that all of this prevents, in terms of the routes alone. Whoever follows a recovery
// list, and then lifts its cable, never pulls on a cable while a later one that meets it is still
// down.
pub proof fn nothing_is_dragged(plan: Plan, pile: Pile, turn: Size, pulled: Size, later: Size) {
  require pile.describes(plan), turn < plan.anchors.size, pulled < later < plan.anchors.size
  require cables_meet(plan.anchors[later], plan.anchors[pulled])

  spec list = pile.recovery_list(turn)
  claim if pulled == turn { list.has(later) }
  claim every i in 0..list.size {
    if list[i] == pulled { list[..i].has(later) }
  }
}

// Nor do they pull on one that a later cable nearly misses, unless they've lifted that cable or
// been told to check it.
pub proof fn nothing_is_overlooked(plan: Plan, pile: Pile, turn: Size, pulled: Size, later: Size) {
  require pile.describes(plan), turn < plan.anchors.size, pulled < later < plan.anchors.size
  require cables_nearly_miss(plan.anchors[later], plan.anchors[pulled])

  spec list = pile.recovery_list(turn)
  claim if pulled == turn or list.has(pulled) {
    list.has(later) or pile.check_list(turn).has(later)
  }
}

// There's nothing to lift or to check exactly when no later cable crosses this one or nearly misses
// it.
pub proof fn no_obstacles_means_clear(pile: Pile, turn: Size) {
  require turn < pile.beneath.size

  claim pile.obstacles(turn).is_empty() == every later in turn + 1..pile.beneath.size {
    not pile.lies_on(later, turn) and not pile.passes_near(later, turn)
  }

  (to_lift, to_check) = (pile.recovery_list(turn), pile.check_list(turn))
  if not to_lift.is_empty() { a_pinned_cable_is_lain_on(pile, to_lift[0], turn) }
  prove if not to_check.is_empty() { pile.needs_checking(to_check[0], turn) }
}

// **A cable lifts straight out only if no later one crosses it or nearly misses it.**
pub proof fn nothing_is_in_the_way(plan: Plan, pile: Pile, turn: Size, later: Size) {
  require pile.describes(plan), turn < later < plan.anchors.size
  require pile.obstacles(turn).is_empty()

  claim not cables_meet(plan.anchors[later], plan.anchors[turn])
  claim not cables_nearly_miss(plan.anchors[later], plan.anchors[turn])

  no_obstacles_means_clear(pile, turn)
}

// **No planned cable is ever beneath a laid one.**
pub proof fn nothing_planned_is_buried(plan: Plan, pile: Pile, upper: Size, lower: Size) {
  require pile.describes(plan), upper < plan.anchors.size, pile.lies_on(upper, lower)

  claim if plan.is_laid(upper) { plan.is_laid(lower) }
}

// The lists for now have just the laid cables of the whole plan's lists, latest first.
pub proof fn lists_for_now_are_exact(plan: Plan, pile: Pile, turn: Size) {
  require pile.describes(plan), turn < plan.anchors.size

  spec now = pile.obstacles(turn).now(plan)
  claim every other in 0..plan.anchors.size {
    now.lift.has(other) == (plan.is_laid(other) and pile.pins(other, turn))
      and now.check.has(other) == (plan.is_laid(other) and pile.needs_checking(other, turn))
  }

  claim is_latest_first(now.lift) and is_latest_first(now.check)
}

// Whether a laid cable lies on this one, in terms of the routes alone.
pub spec fn is_under_laid_cable(plan: Plan, turn: Size) -> Bool {
  any later in turn + 1..plan.anchors.size {
    plan.is_laid(later) and cables_meet(plan.anchors[later], plan.anchors[turn])
  }
}

pub proof fn lift_now_is_empty_when_uncovered(plan: Plan, pile: Pile, turn: Size) {
  require pile.describes(plan), turn < plan.anchors.size

  spec list = pile.obstacles(turn).now(plan).lift
  claim list.is_empty() == not is_under_laid_cable(plan, turn)

  if not list.is_empty() { a_pinned_cable_is_lain_on(pile, list[0], turn) }
}
