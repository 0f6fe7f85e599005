import ./loops { Side }
import ./helpers/samples { at }

test "a cable can be pulled taut, and no further" {
  expect Cable.lay(at(0, 0), at(30, 40), 5000, Course {}).spare() == 0
  expect Cable.lay(at(0, 0), at(30, 40), 4999, Course {}) fails TooShort { needed: 5000 }
}

test "a bend uses up length" {
  course = Course { bends: [at(30, 0)], loops: [Loops {}, Loops {}] }
  cable = Cable.lay(at(0, 0), at(30, 40), 7500, course)
  expect cable.route.value == [at(0, 0), at(30, 0), at(30, 40)] and cable.spare() == 500
  expect Cable.lay(at(0, 0), at(30, 40), 6000, course) fails TooShort { needed: 7000 }
}

test "a new bend goes in the leg that it's beside" {
  var course = Course {}
  expect course.add_bend(at(0, 0), at(100, 0), at(50, 20)) == 0
  expect course.add_bend(at(0, 0), at(100, 0), at(80, 15)) == 1
  expect course.add_bend(at(0, 0), at(100, 0), at(10, 15)) == 0
  expect course.bends == [at(10, 15), at(50, 20), at(80, 15)]

  course.remove_bend(1)
  expect course.bends == [at(10, 15), at(80, 15)]
}

test "adding a bend shares out the leg's loops, and removing it joins them again" {
  before = Course { loops: [Loops { count: 3, side: :right }] }
  var course = copy before
  _ = course.add_bend(at(0, 0), at(100, 0), at(50, 20))
  expect course.loops.map(each => each.count) == [2, 1]
  course.remove_bend(0)
  expect course == before
}

test "a leg with no room for its half of the loops passes them to the other" {
  (east, count, shares) =
    each((20, 6, [1, 5]), (90, 6, [6, 0]), (20, 8, [2, 6]), (50, 20, [10, 10]))
  var course = Course { loops: [Loops { count }] }
  _ = course.add_bend(at(0, 0), at(100, 0), at(east, 0))
  expect course.loops.map(each => each.count) == shares
}

test "legs that are joined keep the side that had more loops" {
  (first, second, side) = each((1, 2, Side.right), (2, 1, Side.left), (0, 1, Side.right))
  loops: List<Loops> = [Loops { count: first }, Loops { count: second, side: :right }]
  var course = Course { bends: [at(50, 20)], loops }
  course.remove_bend(0)
  expect course.loops == [Loops { count: first + second, side }]
}

type Spare = Int where 0 <= it <= 10_000
type FewLoops = Int where 1 <= it <= 8

test "loops use up the spare length" (spare: Spare, count: FewLoops) {
  course = Course { bends: [at(0, 20)], loops: [Loops {}, Loops { count }] }
  cable = Cable.lay(at(0, 0), at(60, 100), 12_000 + spare, course)
  expect cable.spare() < geometry.metre
  expect cable.route.value[1] == at(0, 20)
}

test "what the widest loops can't use is left spare" {
  cable = Cable.lay(at(0, 0), at(100, 0), 50_000, Course { loops: [Loops { count: 2 }] })
  expect 22_000 < cable.spare() < 24_000
}

test "loops stop at the edge of the chart" {
  course = Course { loops: [Loops { count: 1 }] }
  cable = Cable.lay(at(0, 9_999_990), at(100, 9_999_990), 20_000, course)
  expect cable.route.value.map(point => point.north).max() == geometry.max_distance
}

test "rounding doesn't hide spare length, however many loops there are" {
  course = Course { bends: [at(0, 20)], loops: [Loops {}, Loops { count: 8 }] }
  expect Cable.lay(at(0, 0), at(60, 100), 12_100, course).spare() < 10

  length = each(130_100, 150_000)
  cable = Cable.lay(at(0, 0), at(500, 1200), length, Course { loops: [Loops { count: max_loops }] })
  laid = segments(cable.route.value).sum(step => {
    (
      F64(step.to.east - step.from.east).powi(2) + F64(step.to.north - step.from.north).powi(2)
    ).sqrt()
  })

  expect F64(length - 30) < laid <= F64(length)
}
