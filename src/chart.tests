import ./plan { AnchorId }
import ./helpers/samples { add_cabled, at, chain, with_boxes }

fn drawn(survey: Survey, viewport: Viewport, selected: SiteId? = none) -> List<Text> {
  var frame = Frame.new((viewport.columns, viewport.rows))
  draw(edit frame, survey, viewport, selected)
  frame.text().lines().map(line => copy line.trim_end())
}

fn around(point: Point, columns: Size, rows: Size) -> Viewport {
  var viewport = Viewport.new()
  viewport.move_to(point)
  viewport.resize(columns, rows)
  viewport
}

test "a small plan is drawn" {
  picture = drawn(Survey.of(chain()), around(at(50, 10), 30, 13), :anchor(AnchorId { number: 3 }))
  expect picture == [
    "   ⢀⠔⠒⠒⢄",
    "   ⢸ ●A4",
    "    ⠑⠒⠒⠁   ⢀⠔⠒⠒⢄ ⢀⠔⠒⠒⢄",
    "           ⢸ ●A2 A3●⡄⢸",
    "            ⠑⢸⠒⠁  ⠑⠒⠈⢢",
    "             ⢸        ◇",
    "   ⢀⠔⠒⠒⢄     ⢸ +      ⢸⢀⠔⠒⠒⢄",
    "   J1■⠒⠒⠒⠒⠒⠒⠒×⠒⠒⠒⠒⠒⠒⠒⠒×⠒⠒●A1",
    "    ⠑⠒⠒⠁     ⢸        ⢸ ⠑⠒⠒⠁",
    "             ⢸        ◇",
    "           ⢀⠔⢸⠒⢄ ⢀⠔⠒⢠⠊",
    "           ⢸ ■J2 J3■⠁⢸",
    "            ⠑⠒⠒⠁  ⠑⠒⠒⠁",
  ]
}

test "a cable's recovery list is picked out" {
  survey = Survey.of(chain())
  expect cable_styles(survey, 1)
    == [voyage_style(2027), selected_style, pinning_style, voyage_style(2029)]
}

test "any view can be drawn" (centre: Point, zoom: i8, columns: u8, rows: u8) {
  var built = with_boxes([at(-9_999_999, -9_999_999), at(0, 0)])
  add_cabled(edit built, 2, [at(30, 4000), at(-50, 7)])
  built.set_landing_radius(0, geometry.max_distance)
  var viewport = around(centre, columns, rows)
  viewport.zoom_out(zoom)
  _ = drawn(Survey.of(built), viewport)
}

test "what's laid has its own marks and thicker cables" {
  picture = drawn(Survey.of(samples.sailed(samples.dipping(1500))), around(at(50, 20), 30, 9))
  expect picture == [
    "",
    "       ⢀⠔⠒⠒⢄       ⢀⠔⠒⠒⢄",
    "       J2■⢄⢸       ⢸⣀●A2",
    "        ⠑⠒⠒⠉⠢⡀    ⡠⠊⠑⠒⠒⠁",
    "             ⠈⠒⢄⠔⠉",
    "   ⢀⠔⠒⠒⢄               ⢀⠔⠒⠒⢄",
    "   J1▣⠶⠶⠶⠶⠶⠶⠶⠶⠶⠶⠶⠶⠶⠶⠶⠶⠶⠶⠶▼A1",
    "    ⠑⠒⠒⠁                ⠑⠒⠒⠁",
  ]
}
