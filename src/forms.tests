import ./helpers/desks { Desk }
import ./helpers/keyboard { back_tab, escape, select_a1 }
import ./helpers/samples { chain, looped }

test "a form moves the cursor to an exact position" {
  var desk = Desk.new(Plan.new())
  expect desk.press("g12.34\t-4000000\r").contains("E 12.34  N -4000000")
  expect desk.press("g\t7\r").contains("E 12.34  N 7")
  expect desk.press("g99{escape}").contains("E 12.34  N 7")
  expect desk.press("gten\r").contains("Give a position in metres")
  expect desk.press("{escape}g10000001\r").contains("The chart ends 10,000 km from 0.")
}

test "a new cable is offered the nearest free socket and an ample length" {
  var desk = Desk.new(chain())
  screen = desk.press("{back_tab}c\r")
  expect screen.contains("Socket 1 of J1") and screen.contains("70 m, 10 m spare")

  // The length is kept, and the socket follows the box.
  expect desk.press("cj2\r").contains("A4's cable is 70 m long, and that route takes 107.71 m.")
  expect desk.press("\t\t110\r").contains("Socket 2 of J2")
  expect desk.press("C").contains("! has no cable")
}

test "a cable's form refuses what can't be plugged in" {
  (typed, message) = each(
    ("\t5", "A1's cable is in socket 5 of J1."),
    ("\t13", "J1 has no socket 13."),
    ("\t0", "Sockets are numbered from 1."),
    ("9", "There's no box J9."),
    ("x", "Name a box"),
    ("\t\t0", "The length has to be from 1 cm to 10,000 km."),
  )

  var desk = Desk.new(chain())
  expect desk.press("{back_tab}c{typed}\r").contains(message)
  expect desk.app.survey.plan == chain() and desk.app.mode is :filling_in(_)
}

test "a full box isn't offered" {
  var desk = Desk.new(chain())
  expect desk.press("\t\te\t\t\t1\r").contains("1 of 1 sockets")
  expect desk.press("g40\t-70\rac2\r").contains("J2 has no free socket.")
  expect desk.press("{escape}c\r").contains("Socket 2 of J3")
}

test "an anchor's form is one change, or none" {
  var desk = Desk.new(chain())
  expect desk.press("\t\t\t\te\t41\t5\t2030\r").contains("A2's cable is 80 m long")
  expect desk.app.survey.plan == chain()

  screen = desk.press("{escape}e\t39\t5\t2030\r")
  expect screen.contains("Landing radius 5 m") and screen.contains("Voyage 2030")
  expect desk.press("u").contains("Voyage 2027") and desk.app.survey.plan == chain()
}

test "a form that's canceled or refused changes nothing" {
  (typed, message) = each(
    ("\te5{escape}", "Junction box J1"),
    ("{select_a1}e95{escape}", "Anchor A1"),
    ("{select_a1}c\t\t170{escape}", "161 m,"),
    ("\te5\t\t\t0\r", "A box has 1 or more sockets."),
    ("\te5\t\t\t3\r", "A3's cable is in socket 4 of J1."),
    ("\te-55\r", "A3's cable is 163 m long, and that route takes 163.91 m."),
    ("{select_a1}e95\t\t0\r", "The landing radius has to be from 1 cm"),
    ("{select_a1}e95\t\t\t31\r", "A year has four digits."),
  )

  var desk = Desk.new(looped())
  expect desk.press(typed).contains(message)
  expect desk.app.survey.plan == looped() and desk.app.past.is_empty()
}

test "a form stays open if a distance has three decimal places" {
  var desk = Desk.new(samples.example())
  expect desk.press("{select_a1}e\t\t1.234\r")
    .contains("Give the landing radius in metres, with at most two decimal places.")
  expect desk.app.mode is :filling_in(_)
  expect desk.press(escape).contains("Landing radius 10 m")
}

test "a form that's accepted as it's offered changes nothing" {
  var desk = Desk.new(looped())
  _ = desk.press(each("\te\r", "{select_a1}e\r", "{select_a1}c\r", "{select_a1}m\r"))
  expect desk.app.survey.plan == looped() and desk.app.past.is_empty()
  expect desk.app.mode is :browsing and desk.app.move is none
}
