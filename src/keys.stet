// What each key does on the chart. src/window.stet handles w and W, because they write files.
import extra/term_ui as ui
import extra/tui { Key }
import ./app { App, Move }
import ./edits
import ./forms
import ./geometry { Point }
import ./moving
import ./routing
import ./viewport { Viewport }

const directions: [(Key, Int, Int); 4] = [
  (:left, -1, 0),
  (:right, 1, 0),
  (:up, 0, 1),
  (:down, 0, -1),
]

const long_step = 5

pub const help = """
  arrows  move the cursor, Shift for more   c C  set or remove the cable
  g       go to a position                  b x  add or remove a bend
  + - 0   zoom in, out, or to fit           n    go to the next bend
  Tab     select the next site              l L  add or remove a loop here
  Enter   select what's at the cursor       f    flip this leg's loops
  Esc     select nothing
                                            [ ]  an earlier or later voyage
  j a     place a junction box or anchor    < >  sooner or later in a voyage
  e       edit the selected site
  m       move the site, or this bend       v    list the laying order
  d       delete the selected site          p    list the problems
  u U     undo or redo                      i    read the side panel in full
  s S     mark a voyage sailed, or unmark   r    mark an anchor recovered
  w       export waypoints and recovery
  W       export the next voyage's table    q    quit. The plan saves itself

  Planned: ■ box  ● anchor  ⠒⠒ cable        Laid: ▣ box  ▼ anchor  ⠶⠶ cable
  ◇ bend   × crossing, in the upper cable's colour
  Once all is laid, yellow cables must be lifted before the selected one.
  """

// The keys that are likeliest to be wanted next. A dialog lists its own.
pub fn hint(app: App) -> Str {
  if app.move is not none { return "arrows move  + - zoom  Enter put down  Esc put back" }
  if app.mode is not :browsing { return "" }
  turn = app.selected_turn()
    else return "? keys  j box  a anchor  Tab select  v voyages  p problems  w export  q quit"
  if app.survey.plan.is_laid(turn) {
    "? keys  r recover  i read in full  v voyages  a anchor  u undo"
  } else if app.survey.plan.anchors[turn].link is none {
    "? keys  c cable  m move  e edit  [ ] voyage  d delete  a anchor  u undo"
  } else {
    "? keys  b bend  l loops  f flip  m move  c cable  [ ] voyage  a anchor  u undo"
  }
}

pub fn handle(edit app: App) {
  claim app.follows(old app)

  navigate(edit app)
  change_sites(edit app) catch e { app.warn("{e}") }
  change_order(edit app) catch e { app.warn("{e}") }
  change_route(edit app) catch e { app.warn("{e}") }
  change_seabed(edit app) catch e { app.warn("{e}") }
  if is_typed('v') { app.mode = :listing_voyages }
  if is_typed('p') { app.mode = :listing_problems(0) }
  if is_typed('i') { app.mode = :reading_details }
  if is_typed('?') { app.mode = :reading_help }
  if is_typed('q') { ui.quit() }
}

pub fn handle_move(edit app: App, move: Move) {
  claim app.follows(old app)

  if arrow_target(app.viewport) is some(point) {
    moving.drag(edit app, move.grip, point) catch e { app.warn("{e}") }
  }

  zoom(edit app.viewport)
  if ui.is_pressed(:enter) or is_typed('m') { app.put_down() }
  if ui.is_pressed(:escape) { moving.cancel_move(edit app, move) }
}

// If an arrow key has been pressed, returns where it leads.
fn arrow_target(viewport: Viewport) -> Point? {
  for (key, east, north) in directions {
    if ui.is_pressed(key) { return viewport.step(east, north) }
    if ui.is_pressed(key, mods: :shift) {
      return viewport.step(east * long_step, north * long_step)
    }
  }

  none
}

fn zoom(edit viewport: Viewport) {
  if is_typed('+') or is_typed('=') { viewport.zoom_out(-1) }
  if is_typed('-') { viewport.zoom_out(1) }
}

fn navigate(edit app: App) {
  claim app.follows(old app)

  if arrow_target(app.viewport) is some(point) { app.viewport.move_to(point) }
  zoom(edit app.viewport)
  if is_typed('0') { app.show_all() }
  if is_typed('g') { forms.open(edit app, :go_to) }

  if ui.is_pressed(:tab) { app.select_next(1) }
  if ui.is_pressed(:tab, mods: :shift) { app.select_next(-1) }
  if ui.is_pressed(:enter) { app.select_under_cursor() }
  if ui.is_pressed(:escape) { app.selected = none }
}

fn change_sites(edit app: App) {
  claim app.follows(old app)

  if is_typed('j') { edits.add_box(edit app) }
  if is_typed('a') { edits.add_anchor(edit app) }
  if is_typed('e') { forms.open_for_site(edit app) }
  if is_typed('m') { moving.begin_move(edit app) }
  if is_typed('c') { forms.open(edit app, :cable(edits.selected_turn(app))) }
  if is_typed('C') { edits.remove_cable(edit app) }
  if is_typed('d') { edits.remove_site(edit app) }
}

pub fn change_order(edit app: App) {
  claim app.follows(old app)

  if is_typed('[') { edits.shift_year(edit app, -1) }
  if is_typed(']') { edits.shift_year(edit app, 1) }
  if is_typed('<') { edits.lay_earlier(edit app) }
  if is_typed('>') { edits.lay_later(edit app) }
  if is_typed('u') { app.undo() }
  if is_typed('U') { app.redo() }
}

fn change_route(edit app: App) {
  claim app.follows(old app)

  if is_typed('b') { routing.add_bend(edit app) }
  if is_typed('n') { routing.visit_next_bend(edit app) }
  if is_typed('x') { routing.remove_bend(edit app) }
  if is_typed('l') { routing.add_loop(edit app) }
  if is_typed('L') { routing.remove_loop(edit app) }
  if is_typed('f') { routing.flip_loops(edit app) }
}

fn change_seabed(edit app: App) {
  claim app.follows(old app)

  if is_typed('s') { edits.sail(edit app) }
  if is_typed('S') { edits.take_back_sailing(edit app) }
  if is_typed('r') { edits.recover(edit app) }
}

fn is_typed(char: Char) -> Bool { ui.is_pressed(:char(char)) }
