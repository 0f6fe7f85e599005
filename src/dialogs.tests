import ./geometry
import ./plan { Plan }
import ./helpers/desks { Desk }
import ./helpers/keyboard { back_tab, down, up }
import ./helpers/samples { add_cabled, at, box_at, chain, names, with_boxes }

test "the laying order is listed, and can be changed there" {
  var desk = Desk.new(chain())
  rows = desk.press("v").lines().map(line => line.words().list().join(" "))
  expect rows.any(row => row.contains("2027 1 A2 J2/1 80 m A3 A1"))

  _ = desk.press("{down}>{up}[")
  expect names(desk.app.survey.plan) == "A2 A3 A1 A4"
  expect desk.press("\r").contains("Anchor A3") and desk.app.mode is :browsing
}

test "the list of problems leads to each one" {
  var desk = Desk.new(chain())
  expect desk.press("p").contains("A3 has 30 m to lay in loops")
  expect desk.press("{down}\r").contains("Anchor A4") and desk.app.viewport.cursor == at(0, 60)
  expect desk.press("d{back_tab}dp\r").contains("There are none.")
}

test "a near miss is counted and listed, and the list leads to it" {
  expect Desk.new(samples.side_by_side()).screen().contains("2 anchors, 0 crossings, 1 problem ")

  var desk = Desk.new(samples.dipping(98))
  expect desk.press("p{down}").contains("A2 passes within 1 m of A1")
  expect desk.press("\r").contains("! passes within 1 m of A1")
  expect geometry.distance(desk.app.viewport.cursor, at(50, 0)) <= 200
}

test "a recovery list that's too long for the side panel can be read to its end" {
  var built = with_boxes([at(0, 0)])
  add_cabled(edit built, 1, [at(1000, 0)])
  for i in 1..=30 {
    built.add_box(built.unused_box_id(), box_at(at(30 * i, -30)))
    add_cabled(edit built, i + 1, [at(30 * i, 30)])
  }

  var desk = Desk.new(built)
  expect not desk.press("g1000\t0\r\r").contains("30. A2 ")
  expect desk.press("i\x1b[F").contains("30. A2 (2027) directly")
}

test "the help fits on the screen, and q only closes it" {
  var desk = Desk.new(Plan.new())
  screen = desk.press("?")
  expect keys.help.lines().all(line => screen.contains(line))
  expect screen.contains("W       export the next voyage's table")
  expect not desk.press("q").contains("undo or redo") and not desk.session.has_quit()
}
