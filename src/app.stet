// The state of the interface, and moving around in it. This module knows nothing about keys or
// files.
import ./exports { Exported }
import ./geometry { Bounds, Point, distance }
import ./plan { BoxId, Plan, Refusal, Year }
import ./sites { Site, SiteId }
import ./survey { Survey }
import ./viewport { Viewport }

// A message that lasts until the next key. Unless it wraps, it's cut to one row.
pub data Notice { text: Text, is_warning: Bool, wraps: Bool = false }

// What a form is for. The plan can't change while one is open, so an anchor is known by its turn.
pub type Purpose = go_to | box(BoxId) | anchor(turn: Size) | cable(turn: Size)

pub table Field | label: Str {
  east          | "East (m)"
  north         | "North (m)"
  radius        | "Landing radius (m)"
  sockets       | "Sockets"
  voyage        | "Voyage"
  box           | "Box"
  socket        | "Socket"
  length        | "Length (m)"
}

// A text for each field, whether or not the form has that field.
pub type Answers { texts: [Text; Field.all.size] = [""; Field.all.size] }

pub fn Answers.new() -> Answers { Answers {} }

pub fn Answers.to(self, field: Field) -> edit Text { @texts[Int(field)] }

pub data Form { purpose: Purpose, typed: Answers = Answers() }

// What moves with the cursor.
pub type Grip = box(BoxId) | anchor(turn: Size) | bend(turn: Size, bend: Size)
pub data Move { grip: Grip, from: Point, before: Frozen<Survey> }

pub type Mode =
  | browsing
  | filling_in(Form)
  | listing_voyages
  | listing_problems(row: Size)
  | reading_details
  | reading_help

// The plan is fitted to the chart once, as soon as the window has room for a chart.
type Framing = not_drawn | waiting_for_room | fitted

// Only this module can change the plan, its history, its revision or what's being moved.
pub type App {
  pub this_year: Year,
  // The state is copied for each key, so the plan is frozen.
  pub readonly survey: Frozen<Survey>,
  pub readonly past: List<Frozen<Survey>> = [],
  pub readonly undone: List<Frozen<Survey>> = [],
  pub readonly revision: Size = 0,
  // What has been picked up, and not yet put down. `survey` shows where it has got to.
  pub readonly move: Move? = none,
  pub viewport: Viewport = Viewport.new(),
  framing: Framing = :not_drawn,
  // A site stays selected when the cursor leaves it, so that its cable can be worked on.
  pub selected: SiteId? = none,
  pub mode: Mode = :browsing,
  pub notice: Notice? = none,
  // Why the latest autosave failed. The screen shows this until a save succeeds.
  pub autosave_error: Text? = none,
  pub exported: Exported = :nothing,
}
  // The revision goes up whenever the settled plan changes, which is how saving notices an edit.
  claim every method {
    @revision > old @revision
      or (@revision == old @revision
        and identical(without(@move, @survey), without(old @move, old @survey)))
  }

  // **A move counts only once it's put down.**
  claim every method {
    if old @move is some(was) and @move is some(now) { identical(now.before, was.before) }
  }

// The plan without any move that's still being made. This is the one that's saved and exported.
pub fn App.settled(self) -> read Frozen<Survey> { without(@move, @survey) }

fn without(move: Move?, shown: Frozen<Survey>) -> read Frozen<Survey> {
  if move is some(made) { made.before } else { shown }
}

// The rule on revisions, for code that's given the whole of an App, and so could swap it for
// another.
pub spec fn App.follows(self, earlier: App) -> Bool {
  @revision > earlier.revision
    or (@revision == earlier.revision and identical(@settled(), earlier.settled()))
}

pub fn App.new(take plan: Plan, this_year: Year) -> App {
  claim identical(result.settled().plan, plan)

  App { this_year, survey: Frozen.of(Survey.of(plan)) }
}

pub fn App.tell(edit self, text: Str, wraps: Bool = false) {
  @notice = Notice { text, is_warning: false, wraps }
}

pub fn App.warn(edit self, text: Str) { @notice = Notice { text, is_warning: true } }

pub spec fn App.has_history_of(self, earlier: App) -> Bool {
  identical(@past, earlier.past) and identical(@undone, earlier.undone)
}

// Whether undo now leads to `start`, and then on through the earlier history. A change that leaves
// the plan as it was isn't a step.
pub spec fn App.is_one_step_on(self, earlier: App, start: Frozen<Survey>) -> Bool {
  if start.plan == @survey.plan { return @has_history_of(earlier) }
  identical(@past, earlier.past + [start]) and @undone.is_empty()
}

// Every version that undo and redo can reach, oldest first. The current one is at `past.size`.
spec fn App.versions(self) -> [Frozen<Survey>] { @past + [@survey] + @undone.reversed() }

// Makes one change that can be undone. It may have several parts.
pub fn App.change(edit self, change: fn(edit Plan) fails Refusal) {
  // **A refused edit changes nothing.**
  claim if fails { identical(self, old self) }
  claim if succeeds { @is_one_step_on(old self, old @survey) }

  before = copy @survey
  @preview(change)
  @record_change_from(before)
}

// Changes the plan, without yet giving undo a step to go back to.
pub fn App.preview(edit self, change: fn(edit Plan) fails Refusal) {
  claim if fails { identical(self, old self) }
  claim @has_history_of(old self)

  var plan = copy @survey.plan
  change(edit plan)
  if plan != @survey.plan { @show_version(Frozen.of(Survey.of(plan))) }
}

fn App.record_change_from(edit self, take before: Frozen<Survey>) {
  claim identical(@survey, old @survey) and @is_one_step_on(old self, before)

  if before.plan == @survey.plan { return }
  @past.push(before)
  @undone.clear()
}

pub fn App.pick_up(edit self, grip: Grip, from: Point) {
  claim @move is not none and identical(@settled(), (old self).settled())

  @move = Move { grip, from, before: @settled() }
}

// The whole move is one change.
pub fn App.put_down(edit self) {
  claim @move is none and @survey.plan == old @survey.plan
  claim @is_one_step_on(old self, (old self).settled())

  (before, moved) = (copy @settled(), copy @survey)
  @put_back()
  if moved.plan != before.plan { @show_version(moved) }
  @record_change_from(before)
}

pub fn App.put_back(edit self) {
  claim @move is none and identical(@survey, (old self).settled()) and @has_history_of(old self)

  if @move.take() is some(move) { @survey = move.before }
}

pub fn App.undo(edit self) {
  claim identical(@versions(), (old self).versions())
  claim @past.size == max(old @past.size - 1, 0)

  earlier = @past.pop() else return @warn("there's nothing to undo")
  @undone.push(@survey)
  @show_version(earlier)
}

pub fn App.redo(edit self) {
  claim identical(@versions(), (old self).versions())
  claim @undone.size == max(old @undone.size - 1, 0)

  later = @undone.pop() else return @warn("there's nothing to redo")
  @past.push(@survey)
  @show_version(later)
}

fn App.show_version(edit self, take survey: Frozen<Survey>) {
  @survey = survey
  if @move is none { @revision += 1 }
  if @selected_site() is none { @selected = none }
}

pub fn App.selected_site(self) -> Site? { sites.find(@survey.plan, try @selected) }

// Returns none unless an anchor is selected.
pub fn App.selected_turn(self) -> Size? {
  if @selected is some(:anchor(id)) { @survey.plan.turn_of(id) } else { none }
}

pub fn App.resize(edit self, columns: Size, rows: Size) {
  // **Resizing never moves the cursor,** which is placed when the chart is first drawn.
  claim @framing is not :not_drawn
  claim if old @framing is not :not_drawn { @viewport.cursor == old @viewport.cursor }
  claim if old @framing is :fitted {
    @framing is :fitted and @viewport.scale() == (old @viewport).scale()
  }

  claim if columns > 0 and rows > 0 { @framing is :fitted }
  claim identical(@survey, old @survey) and identical(@move, old @move)

  @viewport.resize(columns, rows)
  has_room = columns > 0 and rows > 0
  match @framing {
    :not_drawn => @show_all()
    :waiting_for_room if has_room => {
      cursor = @viewport.cursor
      @show_all()
      @viewport.move_to(cursor)
    }
    :waiting_for_room | :fitted => return
  }

  @framing = if has_room { :fitted } else { :waiting_for_room }
}

pub fn App.show_all(edit self) {
  routes = @survey.plan.anchors.filter_map(anchor => anchor.link?.cable.route.value)
  points = sites.all(@survey.plan).map(site => site.at) + routes.flat_map(route => route)
  if Bounds.around(points) is some(bounds) { @viewport.fit(bounds) }
}

pub fn App.select(edit self, id: SiteId) {
  @selected = id
  if @selected_site() is some(site) { @viewport.move_to(site.at) }
}

// Goes through the boxes and then the anchors in laying order, forward for 1 and back for -1.
pub fn App.select_next(edit self, direction: Int) {
  all = sites.all(@survey.plan)
  if all.is_empty() { return }
  current = all.find_where(site => site.id == @selected) else if direction > 0 { -1 } else { 0 }
  @select(all[(current + direction).floor_mod(all.size)].id)
}

// If several share the cursor's cell, this is the nearest.
pub fn App.site_under_cursor(self) -> Site? {
  sites.all(@survey.plan)
    .filter(site => @viewport.is_under_cursor(site.at))
    .min_by(site => distance(site.at, @viewport.cursor))
}

pub fn App.select_under_cursor(edit self) {
  if @site_under_cursor() is some(site) { @select(site.id) } else { @selected = none }
}
