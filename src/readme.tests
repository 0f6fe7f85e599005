// The examples in README.md.
import ./exports
import ./plan { Plan }
import ./saved
import ./helpers/desks { Desk }
import ./helpers/keyboard { back_tab, right, select_a2 }

const readme: [u8] = embed "../README.md"
const example: [u8] = embed "../example/plan.json"

test "the example has the screen and the table that README.md shows" {
  var desk = Desk.new(saved.decode(example))
  rows = desk.press(select_a2).lines().map(row => "{row.trim_end()}\n")
  expect readme.contains(rows.join(""))
  expect readme.contains(exports.recovery(desk.app.survey.value))
}

test "the first plan in README.md ends with one problem" {
  var desk = Desk.new(Plan.new())
  expect desk.press("jg100\rac\t\t140\rg50\ra]{back_tab}").contains("! runs through A2's")
  screen = desk.press("g50\t-20\rb{right}llfp")
  expect screen.contains("1 problem ") and screen.contains("A2 has no cable")
}
