fn at(east: Int, north: Int) -> Point {
  Point { east: east * geometry.metre, north: north * geometry.metre }
}

test "a cable can be pulled taut, and no further" {
  expect Cable.lay(at(0, 0), at(30, 40), 5000, Course {}).spare() == 0
  expect Cable.lay(at(0, 0), at(30, 40), 4999, Course {}) fails TooShort { needed: 5000 }
}

test "a bend uses up length" {
  course = Course { bends: [at(30, 0)] }
  cable = Cable.lay(at(0, 0), at(30, 40), 7500, course)
  expect cable.route.value == [at(0, 0), at(30, 0), at(30, 40)] and cable.spare() == 500
  expect Cable.lay(at(0, 0), at(30, 40), 6000, course) fails TooShort { needed: 7000 }
}

test "a new bend goes in the leg that it's beside" {
  var course = Course {}
  expect course.add_bend(at(0, 0), at(100, 0), at(50, 20)) == 0
  expect course.add_bend(at(0, 0), at(100, 0), at(80, 15)) == 1
  expect course.add_bend(at(0, 0), at(100, 0), at(10, 15)) == 0
  expect course.bends == [at(10, 15), at(50, 20), at(80, 15)]

  course.remove_bend(1)
  expect course.bends == [at(10, 15), at(80, 15)]
}
