import server/scenarios { wait }
import ./helpers/choices { changes }
import ./helpers/desks { Desk, cramped_cable, one_cable }
import ./helpers/endings { Ending, ask_to_end }
import ./helpers/keyboard { down, escape, far_left, left, right, select_a1, up }
import ./helpers/samples { Spot, at }
import ./helpers/scenes { plan_on_disk, press, scene, start_example, start_on }
import ./helpers/table_files { plan_tables, read_tables, tables_of }

test "a site is dragged with its cable, and Esc puts it back" {
  var desk = one_cable()
  before = copy desk.app.survey.plan
  expect desk.press("{up}m{right}{right}").contains("120 m, 10 m spare")
  expect desk.press(escape).contains("120 m, 20 m spare") and desk.app.survey.plan == before
  expect desk.press("\tm{left}m\t").contains("120 m, 15 m spare")
}

test "a bend is dragged until the cable is taut, as one change" {
  var desk = one_cable()
  expect desk.press("g50\t10\rbm{up}{up}{up}").contains("that route takes 128.07 m")
  _ = desk.press("\r")
  expect desk.bends() == [at(50, 30)] and desk.app.viewport.cursor == at(50, 30)
  _ = desk.press("u")
  expect desk.bends() == [at(50, 10)]
}

test "Shift and an arrow drag a site five cells" {
  var desk = Desk.new(samples.example())
  expect desk.press(select_a1).contains("│E 90  N 40")
  _ = desk.press("m{far_left}\r")
  expect changes(samples.example(), desk.app.settled().plan) == "A1 at 40,40"
}

test "zooming in a move makes its steps finer, and undo leaves the zoom alone" {
  var desk = Desk.new(samples.example())
  _ = desk.press("{select_a1}m{left}={left}m")
  expect changes(samples.example(), desk.app.settled().plan) == "A1 at 75,40"
  expect desk.press("u").contains("Seabed, 5 m to a column")
  expect desk.app.survey.plan == samples.example()
}

test "m moves the selected anchor, and not a bend that its mark hides" {
  var desk = one_cable()
  _ = desk.press("g100\t3\rb\t\tm{left}\r")
  expect desk.bends() == [at(100, 3)] and desk.app.survey.plan.anchors[0].at == at(95, 0)
}

test "m picks up what the cursor has been put on" (end: Spot, bends: List<Spot>, zoom: i8) {
  var desk = cramped_cable(end, bends, zoom)
  for place in desk.bends() + [end.point()] {
    desk.app.viewport.move_to(place)
    _ = desk.press("m")
    move = desk.app.move else panic("nothing was picked up")
    held = if move.grip is :bend(_, bend) { desk.bends()[bend] } else { end.point() }
    expect held == place and (move.grip is :bend(_, _)) == desk.bends().has(place)
    _ = desk.press(escape)
  }
}

test "Ctrl-C keeps a move only if it has been put down" with scenarios {
  (last_key, east) = each(("", 90), ("\r", 80))
  scene(() => {
    program = start_example()
    program.type_text("{select_a1}]m{left}{last_key}\x03")
    expect program.wait_for_exit(1s) == 130
    a1 = plan_on_disk().anchors[4]
    expect (a1.id.number, a1.at, a1.year) == (1, samples.at(east, 40), 2028)
  })
}

// The keys that lead to it from J1.
table Hold | selected_by: Str {
  box      | ""
  anchor   | "\t\t"
  bend     | "\t\tn"
}

type KeyInMove = left | down | zoom | export | export_voyage | undo | quit | pause

// With no ending, the move is put back.
test "whatever is pressed in a move, and however it's cut short, the files don't have it" (
  hold: Hold,
  keys: List<KeyInMove>,
  ending: Ending?,
) with scenarios {
  var edited = samples.looped()
  edited.set_year(2, 2032)
  scene(() => {
    program = start_on(samples.looped())
    press(program, "w")

    // This edit is still waiting to be saved when the move begins.
    program.type_text("\x1b[Z]\t{hold.selected_by}m{left}")
    for key in keys.first_items(6) {
      match key {
        :left => program.type_text(left)
        :down => program.type_text("\x1b[B")
        :zoom => program.type_text("+")
        :export => program.type_text("w")
        :export_voyage => program.type_text("W")
        :undo => program.type_text("u")
        :quit => program.type_text("q")
        :pause => {
          wait(1s)
          expect plan_on_disk() == edited
        }
      }
    }

    wait(if ending?.is_orderly() == false { 1s } else { 10ms })
    if ending is some(how) { ask_to_end(program, how) } else { press(program, escape) }
    wait(1s)
    expect plan_on_disk() == edited
    expect read_tables() == tables_of(samples.looped(), plan_tables)
  })
}
