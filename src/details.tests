import ./helpers/desks { Desk }
import ./helpers/keyboard { back_tab, escape, up }
import ./helpers/samples { at, chain }

test "Tab goes round the sites, and shows each cable's recovery list" {
  var desk = Desk.new(chain())
  box = desk.press("\t")
  expect box.contains("Junction box J1")
    and box.contains("1 of 12 sockets")
    and box.contains("5  A1 (2028)")

  bottom = desk.press("\t\t\t")
  expect bottom.contains("1. A3 (2028) indirectly") and bottom.contains("2. A1 (2028) directly")
  expect desk.press("{escape}{back_tab}").contains("! has no cable")

  top = desk.press(back_tab)
  expect top.contains("Can be lifted straight out") and top.contains("Lies on A1")
}

test "the status line says which cable is on top, and Enter selects" {
  var desk = Desk.new(chain())
  desk.app.viewport.move_to(at(85, 0))
  expect desk.screen().contains("E 85  N 0  A3 lies on A1")
  desk.app.viewport.move_to(at(100, 1))
  expect desk.press("\r").contains("Anchor A1")
  expect desk.press("{up}\r").contains("Nothing selected")
}

test "a cable that a later one nearly misses isn't said to lift straight out" {
  var desk = Desk.new(samples.side_by_side())
  expect desk.press("\t\t").contains("Anchor A1")
  expect desk.recovery_advice() == "Near misses to check first A2"
  expect desk.press("\t").contains("Anchor A2")
  expect desk.recovery_advice() == "Can be lifted straight out"
}

test "the check list comes after the recovery list" {
  var desk = Desk.new(samples.dipping_over_another())
  expect desk.press("\t\t\t\t").contains("Anchor A3")
  expect desk.recovery_advice()
    == "To recover it, first lift 1. A1 (2027) directly Near misses to check first A2"
}
