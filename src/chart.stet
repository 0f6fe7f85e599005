// Draws the seabed. Cables are Braille dots, and are drawn in laying order. Each takes the whole of
// any cell that it enters, so a cable is broken where another lies on it. A laid cable is twice as
// thick as a planned one.
import extra/tui { Color, Frame, Style }
import ./geometry { Point }
import ./plan { Year }
import ./sites { Site, SiteId }
import ./survey { Survey }
import ./viewport { Viewport }

pub const selected_style = Style { bold: true }
pub const pinning_style = Style { color: :yellow, bold: true }
pub const problem_style = Style { color: :red, bold: true }
const area_style = Style { color: :numbered(241) }
const voyage_colors: [Color; 4] = [:green, :magenta, :blue, :cyan]

pub fn voyage_style(year: Year) -> Style {
  Style { color: voyage_colors[year % voyage_colors.size] }
}

table site_mark(site: SiteId, is_laid: Bool) -> Char {
  :box(_)    | false => '■'
  :box(_)    | true  => '▣'
  :anchor(_) | false => '●'
  :anchor(_) | true  => '▼'
}

// Layers are drawn from the lowest up, and each cable has one of its own.
type Layer = blank | landing_areas | cable(Size) | marks

type Cell { layer: Layer = :blank, dots: u8 = 0, mark: Char? = none, style: Style = Style {} }
type Sheet { viewport: Viewport, cells: List<Cell> }

// The bit of a Braille character for each row and column of its dots.
const dot_bits: [[u8; 2]; 4] = [[0x01, 0x08], [0x02, 0x10], [0x04, 0x20], [0x40, 0x80]]

pub fn draw(edit frame: Frame, survey: Survey, viewport: Viewport, selected: SiteId?) {
  var sheet = Sheet { viewport, cells: List.filled(viewport.columns * viewport.rows, Cell {}) }
  all_sites = sites.all(survey.plan)
  for site in all_sites { sheet.circle(site) }

  turn = if selected is some(:anchor(id)) { survey.plan.turn_of(id) } else { none }
  styles = cable_styles(survey, turn)
  sheet.cables(survey, styles)
  if turn is some(chosen) and survey.plan.anchors[chosen].link is some(link) {
    for bend in link.cable.course.bends { sheet.mark(bend, '◇', selected_style) }
  }

  troubled = Set.of(survey.problems.map(problem => problem.site))
  site_styles = List.filled(survey.plan.boxes.size, Style {}) + styles
  for i, site in all_sites {
    style = if troubled.has(site.id) { problem_style } else { site_styles[i] }
    sheet.mark(site.at, site_mark(site.id, site.is_laid), style)
  }

  for site in all_sites.filter(site => site.id == selected) {
    sheet.label(site, selected_style, is_forced: true)
  }

  for i, site in all_sites {
    if site.id != selected { sheet.label(site, site_styles[i], is_forced: false) }
  }

  sheet.paint(edit frame)
}

// Returns a style for each turn. The selected cable and its recovery list stand out.
fn cable_styles(survey: Survey, selected: Size?) -> List<Style> {
  var styles = survey.plan.anchors.map(anchor => voyage_style(anchor.year))
  if selected is some(turn) {
    styles[turn] = selected_style
    for upper in survey.pile.recovery_list(turn) { styles[upper] = pinning_style }
  }

  styles
}

fn Sheet.cables(edit self, survey: Survey, styles: [Style]) {
  for turn, anchor in survey.plan.anchors {
    dots = (anchor.link else continue).cable.route.value.map(point => @viewport.dot_of(point))
    thickness = if survey.plan.is_laid(turn) { 2 } else { 1 }
    for i in 1..dots.size {
      @line(dots[i - 1], dots[i], thickness, :cable(turn), styles[turn])
    }
  }

  for turn, beneath in survey.pile.beneath {
    for crossing in beneath { @mark(crossing.at, '×', styles[turn]) }
  }
}

// Returns none for a cell that's off the screen.
fn Sheet.index_of(self, column: Int, row: Int) -> Size? {
  if not (0 <= column < @viewport.columns and 0 <= row < @viewport.rows) { return none }
  row * @viewport.columns + column
}

fn Sheet.dot(edit self, x: Int, y: Int, layer: Layer, style: Style) {
  edit cell = @cells[@index_of(x.floor_div(2), y.floor_div(4)) else return]
  if cell.layer != layer { cell = Cell { layer, style } }
  cell.dots |= dot_bits[y.floor_mod(4)][x.floor_mod(2)]
}

// This visits only the part that's on the screen, however long the line is.
fn Sheet.line(
  edit self,
  from: (Int, Int),
  to: (Int, Int),
  thickness: Size,
  layer: Layer,
  style: Style,
) {
  ((x0, y0), (x1, y1)) = (from, to)
  if from == to {
    @dot(x0, y0, layer, style)
  } else if (x1 - x0).abs() >= (y1 - y0).abs() {
    for x in max(min(x0, x1), 0)..=min(max(x0, x1), 2 * @viewport.columns) {
      y = interpolate(x, x0, x1, y0, y1)
      for down in 0..thickness { @dot(x, y + down, layer, style) }
    }
  } else {
    for y in max(min(y0, y1), 0)..=min(max(y0, y1), 4 * @viewport.rows) {
      x = interpolate(y, y0, y1, x0, x1)
      for across in 0..thickness { @dot(x + across, y, layer, style) }
    }
  }
}

// Returns the value that's as far from b0 to b1 as a is from a0 to a1.
fn interpolate(a: Int, a0: Int, a1: Int, b0: Int, b1: Int) -> Int {
  b0 + ((a - a0).mul_div(b1 - b0, a1 - a0, :half_up) else panic("a0 and a1 differ"))
}

// A landing area that's no larger than its site's mark is left out.
fn Sheet.circle(edit self, site: Site) {
  (x, y) = @viewport.dot_of(site.at)
  radius = 2 * site.radius / @viewport.scale()
  if radius < 3 { return }

  for across in max(-radius, -x)..=min(radius, 2 * @viewport.columns - x) {
    down = (radius * radius + radius - across * across).isqrt()
    for sign in [-1, 1] {
      @dot(x + across, y + sign * down, :landing_areas, area_style)
    }
  }

  for down in max(-radius, -y)..=min(radius, 4 * @viewport.rows - y) {
    across = (radius * radius + radius - down * down).isqrt()
    for sign in [-1, 1] {
      @dot(x + sign * across, y + down, :landing_areas, area_style)
    }
  }
}

fn Sheet.mark(edit self, at: Point, mark: Char, style: Style) {
  @write(@viewport.cell_of(at), [mark], style)
}

fn Sheet.write(edit self, start: (Int, Int), marks: [Char], style: Style) {
  for i, mark in marks {
    @cells[@index_of(start.0 + i, start.1) else continue] = Cell { layer: :marks, mark, style }
  }
}

// A name goes on a side of its site where it hides nothing. If there's none, it's left out unless
// it's forced.
fn Sheet.label(edit self, site: Site, style: Style, is_forced: Bool) {
  name = "{site.id}".char_list()
  (column, row) = @viewport.cell_of(site.at)
  if @index_of(column, row) is none { return }

  places = [(column + 1, row), (column - name.size, row), (column, row - 1), (column, row + 1)]
  if places.first_where(place => @is_clear(place, name.size)) is some(place) {
    @write(place, name, style)
  } else if is_forced {
    @write(places[0], name, style)
  }
}

fn Sheet.is_clear(self, start: (Int, Int), width: Size) -> Bool {
  for column in start.0..start.0 + width {
    index = @index_of(column, start.1) else return false
    if @cells[index].layer is :cable(_) | :marks { return false }
  }

  true
}

fn Sheet.paint(self, edit frame: Frame) {
  cursor = @viewport.cell_of(@viewport.cursor)
  for row in 0..@viewport.rows {
    for column in 0..@viewport.columns {
      cell = @cells[row * @viewport.columns + column]
      if (column, row) == cursor {
        frame.put(column, row, "{cell.glyph() else '+'}", Style { ..cell.style, reverse: true })
      } else if cell.glyph() is some(glyph) {
        frame.put(column, row, "{glyph}", cell.style)
      }
    }
  }
}

fn Cell.glyph(self) -> Char? {
  if @dots == 0 { @mark } else { Char.of(0x2800 + u32(@dots)) }
}
