// The part of the seabed that's on the screen, and the cursor. The seabed is divided into cells,
// which are twice as tall as they're wide, like a terminal's. Their centres are at round numbers.
import ./geometry { Bounds, Point }

// The width of a cell at each zoom, in centimetres.
const scales = [10, 20, 50, 100, 150, 200, 300, 500, 1000, 1500, 2000, 3000, 5000, 10_000, 50_000]
const max_zoom = 14
type Zoom = Int where 0 <= it <= max_zoom

// The screen scrolls when the cursor is this near to its edge.
const margin = 2

pub type Viewport {
  pub readonly cursor: Point = Point { east: 0, north: 0 },
  // This is in the middle of the screen.
  centre: Point = Point { east: 0, north: 0 },
  zoom: Zoom = 7,
  pub readonly columns: Size = 0,
  pub readonly rows: Size = 0,
}

pub fn Viewport.new() -> Viewport { Viewport {} }

// The width of a cell, in centimetres.
pub fn Viewport.scale(self) -> Int { scales[@zoom] }

// Returns the number of the cell that a coordinate is in, along an axis with cells of this size.
fn cell_number(coordinate: Int, size: Int) -> Int { (coordinate + size / 2).floor_div(size) }

// A cell has 2 by 4 dots, as a Braille character does, so dots are square. Returns the column and
// row of a point's dot, from the top left of the screen.
pub fn Viewport.dot_of(self, point: Point) -> (Int, Int) {
  scale = @scale()
  left = cell_number(@centre.east, scale) - @columns / 2
  top = cell_number(@centre.north, 2 * scale) + @rows / 2
  (
    (2 * point.east + scale).floor_div(scale) - 2 * left,
    4 * top + 3 - (2 * point.north + 2 * scale).floor_div(scale),
  )
}

pub fn Viewport.cell_of(self, point: Point) -> (Int, Int) {
  (x, y) = @dot_of(point)
  (x.floor_div(2), y.floor_div(4))
}

pub fn Viewport.is_under_cursor(self, point: Point) -> Bool { @cell_of(point) == @cell_of(@cursor) }

// Returns the point that's this many cells from the cursor, or none if that's off the chart. Only
// the coordinate that changes is rounded, so that an exact one survives a move along the other
// axis.
pub fn Viewport.step(self, east: Int, north: Int) -> Point? {
  (width, height) = (@scale(), 2 * @scale())
  Point.of(
    if east == 0 { @cursor.east } else { (cell_number(@cursor.east, width) + east) * width },
    if north == 0 { @cursor.north } else { (cell_number(@cursor.north, height) + north) * height },
  )
}

// If the cursor comes near an edge, the screen is centred on it along that axis.
pub fn Viewport.move_to(edit self, point: Point) {
  @cursor = point
  (column, row) = @cell_of(point)
  if not margin <= column < @columns - margin { @centre.east = point.east }
  if not margin / 2 <= row < @rows - margin / 2 { @centre.north = point.north }
}

pub fn Viewport.resize(edit self, columns: Size, rows: Size) {
  if (columns, rows) == (@columns, @rows) { return }
  (@columns, @rows) = (columns, rows)
  @move_to(@cursor)
}

// A positive number of steps shows more of the seabed.
pub fn Viewport.zoom_out(edit self, steps: Int) {
  @zoom = (@zoom + steps).clamp(0, max_zoom)
  @centre = @cursor
}

// Shows all of the rectangle if any zoom can, but zooms in no further than a metre to the column.
pub fn Viewport.fit(edit self, bounds: Bounds) {
  @centre = Point {
    east: (bounds.west + bounds.east) / 2,
    north: (bounds.south + bounds.north) / 2,
  }

  @zoom = scales.find_where(scale => {
    scale >= geometry.metre
      and bounds.east - bounds.west <= scale * (@columns - 2 * margin - 2)
      and bounds.north - bounds.south <= 2 * scale * (@rows - margin - 2)
  }) else max_zoom

  (column, row) = @cell_of(@cursor)
  if not (0 <= column < @columns and 0 <= row < @rows) { @cursor = @centre }
}
