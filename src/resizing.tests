// What happens when the window changes size.
import ./helpers/desks { Desk }
import ./helpers/keyboard { all_keys, down, left, select_a1 }
import ./helpers/samples { at, chain, with_boxes }

test "a screen of any size can be drawn" (columns: u8, rows: u8) {
  var desk = Desk.not_yet_drawn(chain(), (Int(columns), Int(rows)))
  _ = desk.press("\t0")
}

// Draws the screen at each of these sizes in turn.
fn Desk.resize(edit self, sizes: [(Int, Int)]) {
  for size in sizes {
    @session.resize(size)
    _ = @screen()
  }
}

test "a held anchor or bend stays put while the window is tiny" {
  var desk = Desk.new(samples.example())
  for (name, keys) in [("A1", "m"), ("A5", "nm")] {
    _ = desk.select(name)
    _ = desk.press("{keys}{left}")
    desk.resize([(32, 24), (80, 3), (80, 24)])
    _ = desk.press("{left}\r")
  }

  anchors = desk.app.survey.plan.anchors
  expect anchors[0].at == at(70, 40) and anchors[4].link?.cable.course.bends == [at(120, -75)]
}

test "the cursor and the zoom stay put while the window is tiny" {
  var desk = Desk.new(samples.example())
  _ = desk.press("g300\r")
  desk.resize([(1, 1), (80, 24)])
  expect desk.press("a").contains("10 m to a column")
  expect desk.app.survey.plan.anchors[6].at == at(300, 0)
}

test "a plan that opens in a tiny window is fitted once there's room" {
  first_size = each((32, 24), (80, 3), (0, 0))
  far = with_boxes([at(500_000, 4_000_000), at(500_300, 4_000_100)])
  var desk = Desk.not_yet_drawn(far, first_size)
  desk.resize([first_size, (80, 24)])
  expect desk.screen() == Desk.new(far).screen()
}

// The chart has no room in about half of these windows.
type Columns = Int where 0 <= it <= 100
type Rows = Int where 0 <= it <= 24

// Types the keys, and tries each size after each of them.
fn check_resizing(first_size: (Int, Int), typed: [Text], sizes: [(Columns, Rows)]) {
  var desk = Desk.not_yet_drawn(samples.example(), first_size)
  var has_been_large = first_size == (80, 24)
  for key in typed {
    _ = desk.press(key)
    before = copy desk.app
    for size in sizes + [(80, 24)] {
      desk.resize([size])
      expect desk.app.viewport.cursor == before.viewport.cursor
      expect desk.app.survey.plan == before.survey.plan and desk.app.move?.grip == before.move?.grip
      expect desk.app.selected == before.selected and desk.app.mode == before.mode
      if has_been_large { expect desk.app.viewport.scale() == before.viewport.scale() }
    }

    has_been_large = true
  }
}

test "resizing moves nothing, whatever has been pressed" (
  opens_at: (Columns, Rows)?,
  choices: List<u16>,
  sizes: List<(Columns, Rows)>,
) {
  typed = choices.first_items(10).map(choice => all_keys[choice % all_keys.size])
  check_resizing(opens_at else (80, 24), typed, sizes.first_items(4))
}

test "resizing moves nothing on any screen, even if the window was tiny at the start" {
  first_size = each((80, 24), (32, 24), (80, 3), (0, 0))
  opening = each("g900\r", "m{left}", "e", "c", "g", "v", "p", "i", "?")
  check_resizing(first_size, ["{select_a1}{opening}", down], [(33, 6), (32, 24), (80, 3), (0, 0)])
}
