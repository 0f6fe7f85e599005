import ./helpers/samples { add_cabled, at, crowded_plan, with_boxes }

test "a recovery list follows a chain, uppermost first" {
  var built = with_boxes([at(0, 0), at(20, -20), at(0, 40), at(60, 20), at(0, -90)])
  add_cabled(edit built, 5, [at(20, -10), at(40, -10)])  // This is beneath the second link.
  add_cabled(edit built, 1, [at(40, 0)])
  add_cabled(edit built, 2, [at(20, 60)])
  add_cabled(edit built, 4, [at(90, 20)])  // This is clear of them all.
  add_cabled(edit built, 3, [at(40, 40)])

  pile = Pile.of(built)
  expect pile.recovery_list(1) == [4, 2]
  expect pile.recovery_list(2) == [4]
  expect pile.recovery_list(each(3, 4)).is_empty()
}

// Starts with one cable, and adds any that lies on one that's already there until none does.
fn pinned_by_search(pile: Pile, turn: Size) -> Set<Size> {
  var found = Set<Size>(), waiting: List<Size> = [turn]
  while waiting.pop() is some(lower) {
    for upper in 0..pile.beneath.size {
      if pile.lies_on(upper, lower) and not found.has(upper) {
        found.add(upper)
        waiting.push(upper)
      }
    }
  }

  found
}

type Small = Int where 0 <= it <= 5
data Laying { box: Small, bend: (Small, Small), end: (Small, Small), voyage: Small }

test "recovery lists agree with a plain search" (layings: List<Laying>) {
  var built = with_boxes(List.filled_by(6, i => at(i, i % 2 * 5)))
  for Laying { box, bend, end, voyage } in layings.first_items(12) {
    add_cabled(edit built, box + 1, [at(bend.0, bend.1), at(end.0, end.1)], 2027 + voyage)
  }

  pile = Pile.of(built)
  for turn, anchor in built.anchors {
    list = pile.recovery_list(turn)
    expect list == pinned_by_search(pile, turn).keys().sorted().reversed()
    expect list.all(upper => built.anchors[upper].year >= anchor.year)
  }
}

test "check lists agree with a plain search" (seed: u32) {
  pile = Pile.of(crowded_plan(seed))
  for turn in 0..pile.beneath.size {
    pinning = pinned_by_search(pile, turn)
    var found = Set<Size>()
    for missed in pinning.keys() + [turn] {
      for later in missed + 1..pile.beneath.size {
        if pile.passes_near(later, missed) and not pinning.has(later) { found.add(later) }
      }
    }

    expect pile.check_list(turn) == found.keys().sorted().reversed()
  }
}
