import ./plan { Plan }
import ./helpers/choices { changes }
import ./helpers/desks { Desk }
import ./helpers/keyboard { back_tab, far_right, left, right, select_a1 }
import ./helpers/samples { at, chain, looped }

test "sites are placed at the cursor, and a new anchor joins the selected one's voyage" {
  var desk = Desk.new(Plan.new())
  expect desk.press("j").contains("Junction box J1")
  expect desk.press("{far_right}a").contains("Voyage 2027, planned no. 1")
  expect desk.press("]{far_right}a").contains("Voyage 2028, planned no. 2")
  expect desk.app.survey.plan.anchors.map(anchor => anchor.at) == [at(25, 0), at(50, 0)]
}

test "changing the laying order changes which cable is on top" {
  var desk = Desk.new(chain())
  expect desk.press("\t\t\t\t\t>").contains("Lies on A2, A3")
  expect desk.press(">").contains("A1 is already the last of its voyage.")
  expect desk.press("<").contains("1. A3 (2028) directly")
  expect desk.press("[[").contains("2. A2 (2027) directly")
}

test "[ and ] keep a year to four digits" {
  var desk = Desk.new(samples.example())
  _ = desk.select("A6")
  expect desk.press("e\t\t\t9999\r]").contains("A year has four digits.")
  expect desk.press("e\t\t\t1000\r[").contains("A year has four digits.")
  _ = desk.press("u")
  expect changes(samples.example(), desk.app.survey.plan) == "A6 year 9999"
}

test "an edit changes what it should and nothing else, as one step for undo" {
  (typed, expected) = each(
    ("\tm{left}{left}\r", "J1 at -20,0"),
    ("\te-3\t4\r", "J1 at -3,4"),
    ("\te\t\t9\t4\r", "J1 radius 900; J1 sockets 4"),
    ("g7\t60\rj", "J3 at 7,60; J3 radius 800; J3 sockets 6"),
    ("{select_a1}m{right}{right}\r", "A1 at 120,0"),
    ("{select_a1}e90\t-5\r", "A1 at 90,-5"),
    ("{select_a1}e\t\t9\r", "A1 radius 900"),
    ("{select_a1}e\t\t\t2031\r", "order A2 A3 A1; A1 year 2031"),
    ("{select_a1}]", "order A2 A3 A1; A1 year 2031"),
    ("{back_tab}[", "A3 year 2030"),
    ("{select_a1}>", "order A2 A1 A3"),
    ("{select_a1}\t<", "order A2 A1 A3"),
    ("{select_a1}c\t5\r", "A1 plug J1/5"),
    ("{select_a1}c\t\t170\r", "A1 length 17000"),
    ("{back_tab}c2\r", "A3 plug J2/1"),
    ("{select_a1}C", "no A1 plug; no A1 length; no A1 bends; no A1 loops"),
    ("{select_a1}nm{left}\r", "A1 bends [40,-20]"),
    ("{select_a1}g20\t-15\rb", "A1 bends [20,-15 50,-20]; A1 loops 2 left, 1 left, 1 right"),
    ("{select_a1}nx", "A1 bends []; A1 loops 4 left"),
    ("{select_a1}l", "A1 loops 3 left, 2 right"),
    ("{select_a1}g20\rL", "A1 loops 2 left, 1 right"),
    ("{select_a1}f", "A1 loops 3 left, 1 left"),
    ("{select_a1}g7\t60\ra", "order A1 A2 A4 A3; A4 at 7,60; A4 radius 400; A4 year 2030"),
    ("g7\t60\ra", "order A1 A2 A3 A4; A4 at 7,60; A4 radius 600; A4 year 2031"),
    (
      "{select_a1}\td",
      "order A1 A3; no A2 at; no A2 radius; no A2 year; no A2 plug; no A2 length; no A2 bends; no A2 loops",
    ),
  )

  var desk = Desk.new(looped())
  _ = desk.press(typed)
  edited = copy desk.app.survey.plan
  expect changes(looped(), edited) == expected
  expect desk.press("uu").contains("nothing to undo") and desk.app.survey.plan == looped()
  expect desk.press("UU").contains("nothing to redo") and desk.app.survey.plan == edited
}
