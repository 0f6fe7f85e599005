import ./cable
import ./loops
import ./samples { add_anchor, add_cabled, at, with_boxes }

fn crossings(built: Plan) -> List<Text> {
  var found = List<Text>()
  for upper, beneath in Pile.of(built).beneath {
    for Crossing { lower, at: place } in beneath {
      names = "{built.anchors[upper].id} on {built.anchors[lower].id}"
      found.push("{names} at {place.east / 100},{place.north / 100}")
    }
  }

  found
}

test "the later voyage is on top, and then the later turn" {
  var built = with_boxes([at(0, 0), at(100, 0)])
  add_cabled(edit built, 1, [at(100, 100)], 2028)
  add_cabled(edit built, 2, [at(0, 100)], 2027)
  expect crossings(built) == ["A1 on A2 at 50,50"]
  built.set_year(0, 2028)
  expect crossings(built) == ["A2 on A1 at 50,50"]
  built.lay_later(0)
  expect crossings(built) == ["A1 on A2 at 50,50"]
}

test "cables that leave one box cross only if they meet again or run together" {
  var built = with_boxes([at(0, 0)])
  add_cabled(edit built, 1, [at(100, 0)])
  add_cabled(edit built, 1, [at(0, 0), at(-100, 0)])
  add_cabled(edit built, 1, [at(100, 1)])
  _ = add_anchor(edit built, at(50, 0))
  expect crossings(built).is_empty()

  add_cabled(edit built, 1, [at(-40, 0)])
  add_cabled(edit built, 1, [at(-70, 30), at(-70, -30)])
  expect crossings(built) == ["A5 on A2 at -40,0", "A6 on A2 at -70,0"]
}

test "cables that leave different boxes at one place do touch there" {
  var built = with_boxes([at(0, 0), at(0, 0)])
  add_cabled(edit built, 1, [at(100, 0)])
  add_cabled(edit built, 2, [at(0, 100)])
  expect crossings(built) == ["A2 on A1 at 0,0"]
}

test "each place is listed once, even at a bend" {
  var built = with_boxes([at(0, 0), at(20, -50)])
  add_cabled(edit built, 1, [at(20, 0), at(100, 0)])
  add_cabled(edit built, 2, [at(20, 0), at(20, 50), at(60, 50), at(60, -50)])
  expect crossings(built) == ["A2 on A1 at 20,0", "A2 on A1 at 60,0"]
}

test "a loop can make a crossing" {
  var built = with_boxes([at(0, 0), at(0, 20)])
  add_cabled(edit built, 2, [at(100, 20)])
  add_cabled(edit built, 1, [at(100, 0)])
  expect crossings(built).is_empty()
  built.connect(1, samples.plug(1, 1), 15_000, cable.Course { loops: [loops.Loops { count: 1 }] })
  expect crossings(built).size == 2
}

test "a recovery list follows a chain, uppermost first" {
  var built = with_boxes([at(0, 0), at(20, -20), at(0, 40), at(60, 20), at(0, -90)])
  add_cabled(edit built, 5, [at(20, -10), at(40, -10)])  // This is beneath the second link.
  add_cabled(edit built, 1, [at(40, 0)])
  add_cabled(edit built, 2, [at(20, 60)])
  add_cabled(edit built, 4, [at(90, 20)])  // This is clear of them all.
  add_cabled(edit built, 3, [at(40, 40)])

  pile = Pile.of(built)
  expect pile.recovery_list(1) == [4, 2]
  expect pile.recovery_list(2) == [4]
  expect pile.recovery_list(each(3, 4)).is_empty()
}

type Small = Int where 0 <= it <= 5
data Laying { box: Small, bend: (Small, Small), end: (Small, Small), voyage: Small }

// Starts with one cable, and adds any that lies on one that's already there until none does.
fn pinned_by_search(pile: Pile, turn: Size) -> Set<Size> {
  var found = Set<Size>(), waiting: List<Size> = [turn]
  while waiting.pop() is some(lower) {
    for upper in 0..pile.beneath.size {
      if pile.lies_on(upper, lower) and not found.has(upper) {
        found.add(upper)
        waiting.push(upper)
      }
    }
  }

  found
}

test "recovery lists agree with a plain search" (layings: List<Laying>) {
  var built = with_boxes(List.filled_by(6, i => at(i, i % 2 * 5)))
  for Laying { box, bend, end, voyage } in layings.first_items(12) {
    add_cabled(edit built, box + 1, [at(bend.0, bend.1), at(end.0, end.1)], 2027 + voyage)
  }

  pile = Pile.of(built)
  for turn, anchor in built.anchors {
    list = pile.recovery_list(turn)
    expect list == pinned_by_search(pile, turn).keys().sorted().reversed()
    expect list.all(upper => built.anchors[upper].year >= anchor.year)
  }
}
