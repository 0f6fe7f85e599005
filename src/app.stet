// The state of the interface, and moving around in it. This module knows nothing about keys or
// files.
import ./geometry { Bounds, Point, distance }
import ./plan { Plan }
import ./sites { Site, SiteId }
import ./survey { Survey }
import ./viewport { Viewport }

pub data App {
  // The state is copied for each key, so the plan is frozen.
  survey: Frozen<Survey>,
  viewport: Viewport = Viewport.new(),
  // A site stays selected when the cursor leaves it, so that its cable can be worked on.
  selected: SiteId? = none,
}

pub fn App.new(take plan: Plan) -> App { App { survey: Frozen.of(Survey.of(plan)) } }

pub fn App.selected_site(self) -> Site? { sites.find(@survey.plan, try @selected) }

// The plan is fitted to the first size that the chart is given.
pub fn App.resize(edit self, columns: Size, rows: Size) {
  is_first = @viewport.columns == 0 or @viewport.rows == 0
  @viewport.resize(columns, rows)
  if is_first { @show_all() }
}

pub fn App.show_all(edit self) {
  routes = @survey.plan.anchors.filter_map(anchor => anchor.link?.cable.route.value)
  points = sites.all(@survey.plan).map(site => site.at) + routes.flat_map(route => route)
  if Bounds.around(points) is some(bounds) { @viewport.fit(bounds) }
}

pub fn App.step(edit self, east: Int, north: Int) {
  if @viewport.step(east, north) is some(point) { @viewport.move_to(point) }
}

pub fn App.select(edit self, id: SiteId) {
  @selected = id
  if @selected_site() is some(site) { @viewport.move_to(site.at) }
}

// Goes through the boxes and then the anchors in laying order, forward for 1 and back for -1.
pub fn App.select_next(edit self, direction: Int) {
  all = sites.all(@survey.plan)
  if all.is_empty() { return }
  current = all.find_where(site => site.id == @selected) else if direction > 0 { -1 } else { 0 }
  @select(all[(current + direction).floor_mod(all.size)].id)
}

// If several share the cursor's cell, this is the nearest.
pub fn App.site_under_cursor(self) -> Site? {
  sites.all(@survey.plan)
    .filter(site => @viewport.is_under_cursor(site.at))
    .min_by(site => distance(site.at, @viewport.cursor))
}

pub fn App.select_under_cursor(edit self) {
  if @site_under_cursor() is some(site) { @select(site.id) } else { @selected = none }
}
