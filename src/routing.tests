import server/scenarios { read_file }
import ./helpers/choices { changes }
import ./helpers/desks { Desk, cramped_cable, one_cable }
import ./helpers/endings { leave }
import ./helpers/keyboard { back_tab, escape, left, right, up }
import ./helpers/samples { Spot, at, looped, plug }
import ./helpers/scenes { example_file, press, scene, shows, start_example }

test "a cable is bent around a landing area, and loops use up the rest" {
  var desk = one_cable()
  expect desk.press("g50\ra{back_tab}").contains("! runs through A2's")
  screen = desk.press("g50\t-20\rb")
  expect not screen.contains("runs through") and screen.contains("! has 12.29 m to lay")

  expect desk.press("{right}llf").contains("Leg 2 of 2 has 2 loops, on the right.")
  expect desk.app.survey.faults_of(desk.app.selected else panic("A1")).is_empty()
  expect desk.press("lll").contains("There's no room")
  expect desk.press("LLLLL").contains("This leg has no loops.")
}

test "a bend is refused if the cable can't reach it" {
  var desk = one_cable()
  expect desk.press("b").contains("Move the cursor")
  expect desk.press("g50\t34\rb")
    .contains("A1's cable is 120 m long, and that route takes 120.93 m.")
  expect desk.bends().is_empty()
}

test "a bend is refused where there already is one" with scenarios {
  scene(() => {
    program = start_example()
    press(program, "{back_tab}{back_tab}nb")
    expect shows(program, "Anchor A5")
    expect shows(program, "Move the cursor to where the bend should be.")
    expect leave(program, :quit) == 0 and read_file("site/plan.json") == example_file()
  })
}

test "a bend near one end of a leg leaves its loop on the route" {
  var desk = one_cable()
  expect desk.press("l").contains("0 problems")
  expect desk.press("g10\t0\rb").contains("0 problems")
}

test "n goes round the bends, and x removes one" {
  var desk = one_cable()
  expect desk.press("n").contains("has no bends")
  expect desk.press("g70\t10\rbg30\rb{up}x").contains("Put the cursor on a bend")
  expect desk.press("n").contains("E 30  N 10") and desk.press("n").contains("E 70  N 10")
  _ = desk.press("nx")
  expect desk.bends() == [at(70, 10)]
}

test "of two bends in the cursor's cell, x removes the nearer" {
  var desk = one_cable()
  _ = desk.press("g50\t10\rbg51\rbg{each("50", "50.4")}\rx")
  expect desk.bends() == [at(51, 10)]
}

test "n gets past a bend that has been moved onto another" {
  var desk = one_cable()
  _ = desk.press("g30\t10\rbg35\rbg70\rbnnm{left}\r")
  expect desk.bends() == [at(30, 10), at(30, 10), at(70, 10)]
  expect desk.press("n").contains("E 70  N 10")
}

test "n goes to every bend, from wherever it starts" (start: Spot, bends: List<Spot>, zoom: i8) {
  var desk = cramped_cable(start, bends, zoom), visited = List<geometry.Point>()
  for _ in desk.bends() {
    _ = desk.press("n")
    visited.push(desk.app.viewport.cursor)
  }

  expect Set.of(visited) == Set.of(desk.bends())
}

test "a leg can be given 99 loops, and no more" {
  var desk = Desk.new(Plan.new())
  _ = desk.press("jg1300\rac\r")
  desk.app.change((edit plan) => plan.connect(0, plug(1, 1), 140_000, Course {
    loops: [Loops { count: 98 }],
  }))

  expect desk.press("l").contains("has 99 loops")
  expect desk.press("l").contains("Add a bend for more than 99 loops.")
}

test "loops that a shortened leg has no room for come back when it's lengthened" {
  var desk = Desk.new(looped())
  _ = desk.press("\te40\t-20\r")
  expect desk.app.survey.plan.anchors[0].link?.cable.route.value[1] == at(50, -20)
  _ = desk.press("e0\t0\r")
  expect desk.app.survey.plan == looped()
}

test "flipping a shortened leg keeps the loops that it has no room for" {
  var desk = Desk.new(looped())
  expect desk.press("\te25\t-20\r\t\tg30\t-20\rf").contains("2 loops, on the right")
  _ = desk.press("{escape}\te0\t0\r")
  expect changes(looped(), desk.app.survey.plan) == "A1 loops 3 right, 1 right"
}

test "on a shortened leg, l is refused and L takes away a loop that's showing" {
  var desk = Desk.new(looped())
  expect desk.press("\te25\t-20\r\t\tg30\t-20\rl").contains("There's no room")
  expect changes(looped(), desk.app.survey.plan) == "J1 at 25,-20"
  expect desk.press("L").contains("Leg 1 of 2 has 1 loop,")
}
