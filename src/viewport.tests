import ./helpers/samples { at }

// A cell is 5 m by 10 m.
fn screen() -> Viewport {
  var viewport = Viewport.new()
  viewport.resize(40, 20)
  viewport
}

test "north is up and east is right" {
  expect screen().cell_of(at(0, 0)) == (20, 10)
  expect screen().cell_of(at(12, 14)) == (22, 9)
  expect screen().cell_of(at(-13, -16)) == (17, 12)
}

test "a step rounds only the coordinate that it changes" {
  var viewport = screen()
  viewport.move_to(at(13, 7))
  expect viewport.step(1, 0) == at(20, 7) and viewport.step(0, -2) == at(13, -10)

  viewport.move_to(at(10_000_000, 0))
  expect viewport.step(1, 0) is none
}

test "the cursor stays on the screen" (moves: List<(Point, i8)>) {
  var viewport = screen()
  for (point, zoom) in moves {
    viewport.zoom_out(zoom)
    viewport.move_to(point)
    (column, row) = viewport.cell_of(point)
    expect 0 <= column < 40 and 0 <= row < 20
  }
}

type Place = Int where -5000 <= it <= 5000

test "fitting shows both corners" (a: (Place, Place), b: (Place, Place)) {
  corners = [at(a.0, a.1), at(b.0, b.1)]
  var viewport = screen()
  viewport.fit(Bounds.around(corners) else panic("there are two"))
  for point in corners[..] + [viewport.cursor] {
    (column, row) = viewport.cell_of(point)
    expect 0 <= column < 40 and 0 <= row < 20
  }
}
