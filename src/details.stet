// What the screen says about the selected site, and about the place under the cursor.
import extra/term_ui as ui
import extra/tui { Style }
import ./app { App }
import ./chart { pinning_style, problem_style, voyage_style }
import ./geometry { Point }
import ./metres
import ./pile { Obstacles }
import ./plan { BoxId, Plan, Plug }
import ./sites { SiteId }
import ./survey { Survey }

const heading_style = Style { bold: true }

pub fn position(point: Point) -> Text {
  "E {metres.text(point.east)}  N {metres.text(point.north)}"
}

pub fn state(is_laid: Bool) -> Str {
  if is_laid { "laid" } else { "planned" }
}

// Says what's under the cursor.
pub fn at_cursor(app: App) -> Text {
  anchors = app.survey.plan.anchors
  var found = List<Text>()
  if app.site_under_cursor() is some(site) { found.push("{site.id}") }
  for upper, beneath in app.survey.pile.beneath {
    for crossing in beneath.filter(each => app.viewport.is_under_cursor(each.at)) {
      found.push_unique("{anchors[upper].id} lies on {anchors[crossing.lower].id}")
    }
  }

  found.join(", ")
}

pub fn title(app: App) -> Text {
  match app.selected {
    some(:box(id)) => "Junction box {id}, {state(app.survey.plan.is_box_laid(id))}"
    some(:anchor(id)) => "Anchor {id}"
    none => "Nothing selected"
  }
}

pub fn show(app: App) {
  site = app.selected_site() else return ui.text(advice(app.survey.plan))
  survey = app.survey.value
  ui.text(position(site.at))
  ui.text("Landing radius {metres.text(site.radius)} m")
  match site.id {
    :box(id) => show_box(survey, id)
    :anchor(id) => show_anchor(survey, survey.plan.turn_of(id) else panic("it was just found"))
  }
}

fn advice(plan: Plan) -> Str {
  if plan.boxes.is_empty() and plan.anchors.is_empty() {
    "Move with the arrows. Place a junction box with j and an anchor with a, and cable them with c."
  } else {
    "Press Tab, or Enter on a site, to select it."
  }
}

fn show_box(survey: Survey, id: BoxId) {
  plan = survey.plan
  show_faults(survey, :box(id))
  sockets = (plan.boxes.get(id) else panic("it was just found")).sockets
  used = plan.used_sockets(id).keys().sorted()
  heading("{used.size} of {sockets} sockets in use")
  for socket in used {
    anchor = plan.anchors[plan.holder_of(Plug { box: id, socket }) else panic("it's in use")]
    holder = "{anchor.id} ({anchor.year}) {state(plan.has_sailed(anchor.year))}"
    ui.text("{"{socket}".pad_start(3)}  {holder}", voyage_style(anchor.year))
  }
}

fn show_anchor(survey: Survey, turn: Size) {
  anchor = survey.plan.anchors[turn]
  place = "{state(survey.plan.is_laid(turn))} no. {survey.plan.place_in_voyage(turn)}"
  ui.text("Voyage {anchor.year}, {place}", voyage_style(anchor.year))
  if anchor.link is some(link) {
    ui.text("Socket {link.plug.socket} of {link.plug.box}")
    ui.text("{metres.text(link.cable.length)} m, {metres.text(link.cable.spare())} m spare")
  }

  show_faults(survey, :anchor(anchor.id))
  if anchor.link is none { return }

  show_recovery(survey, turn)
  var beneath =
    survey.pile.beneath[turn].map(crossing => "{survey.plan.anchors[crossing.lower].id}")
  beneath.dedup()
  if not beneath.is_empty() {
    ui.label("")
    ui.text("Lies on {beneath.join(", ")}")
  }
}

fn show_faults(survey: Survey, site: SiteId) {
  for fault in survey.faults_of(site) { ui.text("! {fault}", problem_style) }
}

// The headings over a pair of lists.
table Outlook | lift: Str                                 | check: Str {
  planned     | "To recover it, first lift"               | "Near misses to check first"
  today       | "To recover it now, lift"                 | "Near misses to check now"
  future      | "Once the whole plan is laid, first lift" | "Once the whole plan is laid, check these near misses"
}

fn show_recovery(survey: Survey, turn: Size) {
  whole = survey.pile.obstacles(turn)
  if not survey.plan.is_laid(turn) {
    if whole.is_empty() { heading("Can be lifted straight out") }
    return show_obstacles(survey, turn, whole, :planned)
  }

  now = whole.now(survey.plan)
  if now.is_empty() { heading("Free to lift now") }
  show_obstacles(survey, turn, now, :today)
  if whole != now { show_obstacles(survey, turn, whole, :future) }
}

fn show_obstacles(survey: Survey, turn: Size, obstacles: Obstacles, outlook: Outlook) {
  if not obstacles.lift.is_empty() { heading(outlook.lift) }
  for i, upper in obstacles.lift {
    other = survey.plan.anchors[upper]
    how = if survey.pile.lies_on(upper, turn) { "directly" } else { "indirectly" }
    ui.text("{"{i + 1}".pad_start(2)}. {other.id} ({other.year}) {how}", pinning_style)
  }

  if not obstacles.check.is_empty() {
    heading(outlook.check)
    ui.text(survey.plan.names(obstacles.check).join(", "))
  }
}

fn heading(text: Str) {
  ui.label("")
  ui.text(text, heading_style)
}
