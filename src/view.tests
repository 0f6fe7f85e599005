import ./desks { Desk, cramped_cable, one_cable }
import ./keyboard { back_tab, down, escape, far_right, left, right, up }
import ./plan { Plan }
import ./samples { Spot, add_cabled, at, chain, with_boxes }

test "the whole plan is on the first screen" {
  var desk = Desk.new(chain())
  screen = desk.screen()
  expect screen.contains("4 anchors, 2 crossings, 2 problems  ━ 2027  ━ 2028  ━ 2029")
  expect screen.count("●") == 4 and screen.count("■") == 3 and screen.count("×") == 2
}

test "arrows move the cursor by a cell at each zoom" {
  var desk = Desk.new(Plan.new())
  expect desk.press("{right}{up}{far_right}").contains("E 30  N 10")
  expect desk.press("-{left}{down}").contains("E 20  N 0")
  expect desk.press("+++{left}").contains("E 18  N 0")
}

test "a refusal is shown until the next key" {
  var desk = Desk.new(chain())
  expect desk.press("]").contains("Select an anchor first")
  expect desk.press("\td").contains("J1 still has cables plugged into it.")
  expect not desk.press(up).contains("still has") and desk.app.past.is_empty()
}

test "a bend is dragged until the cable is taut, as one change" {
  var desk = one_cable()
  expect desk.press("g50\t10\rbm{up}{up}{up}").contains("that route takes 128.07 m")
  _ = desk.press("\r")
  expect desk.bends() == [at(50, 30)] and desk.app.viewport.cursor == at(50, 30)
  _ = desk.press("u")
  expect desk.bends() == [at(50, 10)]
}

test "a site is dragged with its cable, and Esc puts it back" {
  var desk = one_cable()
  before = copy desk.app.survey.plan
  expect desk.press("{up}m{right}{right}").contains("120 m, 10 m spare")
  expect desk.press(escape).contains("120 m, 20 m spare") and desk.app.survey.plan == before
  expect desk.press("\tm{left}m\t").contains("120 m, 15 m spare")
}

test "the first plan in README.md ends with one problem" {
  var desk = Desk.new(Plan.new())
  expect desk.press("jg100\rac\t\t140\rg50\ra]{back_tab}").contains("! runs through A2's")
  screen = desk.press("g50\t-20\rb{right}llfp")
  expect screen.contains("1 problem ") and screen.contains("A2 has no cable")
}

test "m moves the selected anchor, and not a bend that its mark hides" {
  var desk = one_cable()
  _ = desk.press("g100\t3\rb\t\tm{left}\r")
  expect desk.bends() == [at(100, 3)] and desk.app.survey.plan.anchors[0].at == at(95, 0)
}

test "m picks up what the cursor has been put on" (end: Spot, bends: List<Spot>, zoom: i8) {
  var desk = cramped_cable(end, bends, zoom)
  for place in desk.bends() + [end.point()] {
    desk.app.viewport.move_to(place)
    _ = desk.press("m")
    move = desk.app.move else panic("nothing was picked up")
    held = if move.grip is :bend(_, bend) { desk.bends()[bend] } else { end.point() }
    expect held == place and (move.grip is :bend(_, _)) == desk.bends().has(place)
    _ = desk.press(escape)
  }
}

test "the top line keeps its status, however little room the counts leave" {
  var built = with_boxes(List.filled(50, at(0, 0)))
  for box in 1..=50 { add_cabled(edit built, box, [at(box, 5)], 2027 + box) }

  var desk = Desk.new(samples.sailed(built))
  desk.app.exported = :other
  for columns in 70..100 {
    desk.session = ui.Session.new((columns, 24))
    line = copy desk.screen().lines()[0]
    expect line.starts_with("50 anchors, 1,225 crossings, ")
    expect line.contains("  sailed to 2028  exports out of date")
  }
}
