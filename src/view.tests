import server/scenarios { read_file }
import ./plan { Plan }
import ./helpers/desks { Desk }
import ./helpers/endings { leave }
import ./helpers/keyboard { down, far_right, left, right, up }
import ./helpers/samples { add_cabled, at, chain, with_boxes }
import ./helpers/scenes { example_file, press, scene, shows, start_example }

test "the whole plan is on the first screen" {
  var desk = Desk.new(chain())
  screen = desk.screen()
  expect screen.contains("4 anchors, 2 crossings, 2 problems  ━ 2027  ━ 2028  ━ 2029")
  expect screen.count("●") == 4 and screen.count("■") == 3 and screen.count("×") == 2
}

test "arrows move the cursor by a cell at each zoom" {
  var desk = Desk.new(Plan.new())
  expect desk.press("{right}{up}{far_right}").contains("E 30  N 10")
  expect desk.press("-{left}{down}").contains("E 20  N 0")
  expect desk.press("+++{left}").contains("E 18  N 0")
}

test "=, - and 0 change the zoom, and not the plan" with scenarios {
  scene(() => {
    program = start_example()
    for (typed, scale) in [("", 10), ("=", 5), ("---", 20), ("0", 10)] {
      press(program, typed)
      expect shows(program, "Seabed, {scale} m to a column")
    }

    expect leave(program, :quit) == 0 and read_file("site/plan.json") == example_file()
  })
}

test "a refusal is shown until the next key" {
  var desk = Desk.new(chain())
  expect desk.press("]").contains("Select an anchor first")
  expect desk.press("\td").contains("J1 still has cables plugged into it.")
  expect not desk.press(up).contains("still has") and desk.app.past.is_empty()
}

test "the top line keeps its status, however little room the counts leave" {
  var built = with_boxes(List.filled(50, at(0, 0)))
  for box in 1..=50 { add_cabled(edit built, box, [at(box, 5)], 2027 + box) }

  var desk = Desk.new(samples.sailed(built))
  desk.app.exported = :out_of_date
  for columns in 70..100 {
    desk.session = ui.Session.new((columns, 24))
    line = copy desk.screen().lines()[0]
    expect line.starts_with("50 anchors, 1,225 crossings, ")
    expect line.contains("  sailed to 2028  exports out of date")
  }
}
