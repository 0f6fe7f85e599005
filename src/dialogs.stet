// The boxes that open over the chart.
import extra/term_ui as ui
import extra/tui { Style }
import ./app { App, Form }
import ./chart
import ./details
import ./forms { Question }
import ./keys
import ./metres
import ./survey { Survey }

pub const hint_style = Style { dim: true }

pub fn show_form(edit app: App, take form: Form) {
  var is_submitted = false, is_canceled = false
  ui.dialog("form", forms.title(app.survey.plan, form.purpose), width: :fixed(44), () => {
    for Question { field, offer } in forms.questions(app, form) {
      ui.row(() => {
        ui.label(field.label, width: :fixed(20))
        if ui.text_input(field.label, edit form.typed.to(field), placeholder: offer) {
          is_submitted = true
        }
      })
    }

    ui.label("")
    ui.label("Tab next field  Enter accept  Esc cancel", style: hint_style)
    is_canceled = ui.is_pressed(:escape)
  })

  app.mode = if is_canceled { :browsing } else { :filling_in(form) }
  if is_submitted {
    forms.submit(edit app, form) catch e { app.warn("{e}") }
  }
}

fn is_closed() -> Bool { ui.is_pressed(:escape) or ui.is_pressed(:char('q')) }

table VoyageColumn | title: Str   | width: ui.Length {
  state            | "State"      | :fixed(7)
  voyage           | "Voyage"     | :fixed(6)
  place            | "No."        | :fixed(4)
  anchor           | "Anchor"     | :fixed(7)
  socket           | "Socket"     | :fixed(8)
  length           | "Cable"      | :fixed(9)
  check            | "Check"      | :fixed(5)
  lift_first       | "Lift first" | :fill
}

const voyage_columns =
  VoyageColumn.all.map(column => ui.TableColumn { title: column.title, width: column.width })

// The table's selection is the chart's, so the keys that reorder anchors work here too.
pub fn show_voyages(edit app: App) {
  ui.dialog("voyages", "Laying order", width: :percent(90), height: :percent(80), () => {
    count = app.survey.plan.anchors.size
    row = ui.table_list(
      "anchors",
      voyage_columns,
      count,
      app.selected_turn() else 0,
      (turn, column) => {
        style = chart.voyage_style(app.survey.plan.anchors[turn].year)
        ui.label(voyage_cell(app.survey.value, turn, VoyageColumn.all[column]), style: style)
      },
    )

    if row < count and row != app.selected_turn() {
      app.select(:anchor(app.survey.plan.anchors[row].id))
    }

    if app.survey.plan.last_sailed is not none {
      ui.label("Check and Lift first suppose that the whole plan is laid.", style: hint_style)
    }

    ui.label("[ ] voyage  < > order  u undo  Esc close", style: hint_style)
    keys.change_order(edit app) catch e { app.warn("{e}") }
    if is_closed() or ui.is_pressed(:enter) { app.mode = :browsing }
  })
}

fn voyage_cell(survey: Survey, turn: Size, column: VoyageColumn) -> Text {
  anchor = survey.plan.anchors[turn]
  match (column, anchor.link) {
    (:state, _) => details.state(survey.plan.is_laid(turn))
    (:voyage, _) => "{anchor.year}"
    (:place, _) => "{survey.plan.place_in_voyage(turn)}"
    (:anchor, _) => "{anchor.id}"
    (_, none) => ""
    (:socket, some(link)) => "{link.plug.box}/{link.plug.socket}"
    (:length, some(link)) => "{metres.text(link.cable.length)} m"
    (:check, _) => if survey.pile.check_list(turn).is_empty() { "" } else { "yes" }
    (:lift_first, _) => survey.plan.names(survey.pile.recovery_list(turn)).join(" ")
  }
}

pub fn show_problems(edit app: App, selected: Size) {
  survey = copy app.survey
  ui.dialog("problems", "Problems", width: :fixed(56), height: :percent(60), () => {
    if survey.problems.is_empty() { ui.label("There are none.") }
    row = ui.list("problems", survey.problems.size, selected, i => {
      ui.label("{survey.problems[i].site} {survey.problems[i].fault}")
    })

    app.mode = :listing_problems(row)
    ui.label("Enter go there  Esc close", style: hint_style)
    if is_closed() { app.mode = :browsing }
    if survey.problems.get(row) is some(problem) and ui.is_pressed(:enter) {
      app.selected = problem.site
      app.viewport.move_to(problem.at)
      app.mode = :browsing
    }
  })
}

// This has all that the side panel does, for when that's too short.
pub fn show_details(edit app: App) {
  ui.dialog("details", details.title(app), width: :fixed(40), height: :percent(80), () => {
    ui.scroll("details", () => details.show(app))
    ui.label("↑ ↓ scroll  Esc close", style: hint_style)
    if is_closed() { app.mode = :browsing }
  })
}

pub fn show_help(edit app: App) {
  ui.dialog("help", "Keys", width: :fixed(78), () => {
    for line in keys.help.lines() { ui.label(line) }
    if is_closed() or ui.is_pressed(:char('?')) { app.mode = :browsing }
  })
}
