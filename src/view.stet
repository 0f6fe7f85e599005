// The screen: a summary, the chart with the selected site beside it, and a status line.
import extra/term_ui as ui
import extra/tui { Run, Style }
import ./app { App }
import ./chart
import ./details
import ./dialogs
import ./keys
import ./metres
import ./survey { Survey }

const side_width = 30

// This runs again after every key or timer.
pub fn show(edit app: App) {
  claim app.follows(old app)

  ui.intercept_keys(_ => {
    app.notice = none
    false
  })

  summary(app)
  ui.row(height: :fill, () => {
    ui.panel("Seabed, {metres.text(app.viewport.scale())} m to a column", width: :fill, () => {
      ui.with_size((columns, rows) => {
        app.resize(columns, rows)
        ui.canvas(
          (edit frame) => chart.draw(edit frame, app.survey.value, app.viewport, app.selected)
        )
      })
    })

    ui.panel(details.title(app), width: :fixed(side_width), () => details.show(app))
  })

  if app.autosave_error is some(reason) {
    ui.label("Not saved: {reason}", style: chart.problem_style)
  }

  status_line(app)
  ui.label(keys.hint(app), style: dialogs.hint_style)
  match app.mode {
    :browsing => if app.move is some(move) {
      keys.handle_move(edit app, move)
    } else {
      keys.handle(edit app)
    }
    :filling_in(form) => dialogs.show_form(edit app, form)
    :listing_voyages => dialogs.show_voyages(edit app)
    :listing_problems(row) => dialogs.show_problems(edit app, row)
    :reading_details => dialogs.show_details(edit app)
    :reading_help => dialogs.show_help(edit app)
  }
}

fn status_line(app: App) {
  notice = app.notice
    else return ui.label("{details.position(app.viewport.cursor)}  {details.at_cursor(app)}")
  style = if notice.is_warning { chart.problem_style } else { Style {} }
  ui.styled_text([Run { text: sentence(notice.text), style }], wraps: notice.wraps)
}

// Messages begin with an ASCII letter.
fn sentence(message: Str) -> Text { "{message[..1].upper_ascii()}{message[1..]}." }

// The status is always shown in full. The voyages' years, which are the key to the chart's colours,
// are cut short first, and then the counts.
fn summary(app: App) {
  var status = List<Run>()
  if app.survey.plan.last_sailed is some(year) { status.push(Run { text: "  sailed to {year}" }) }
  if app.exported.is_out_of_date(app.settled().plan) {
    status.push(Run { text: "  exports out of date", style: chart.problem_style })
  }

  totals = counts(app.survey.value)
  years = app.survey.plan.anchors.chunks_by(anchor => anchor.year).map(voyage => voyage[0].year)
  voyages = years.map(year => Run { text: "  ━ {year}", style: chart.voyage_style(year) })
  ui.with_size(height: :fixed(1), (columns, _) => ui.row(() => {
    room = max(columns - width_of(status), 0)
    ui.styled_text(totals, wraps: false, width: :at_most(room))
    ui.styled_text(status, wraps: false)
    if width_of(totals) < room { ui.styled_text(voyages, wraps: false, width: :fill) }
  }))
}

// The runs have to be ASCII.
fn width_of(runs: [Run]) -> Int { runs.sum(run => run.text.size) }

fn counts(survey: Survey) -> List<Run> {
  anchors = survey.plan.anchors.size.with_noun("anchor", "anchors")
  crossings = survey.pile.beneath.sum(beneath => beneath.size).with_noun("crossing", "crossings")
  [
    Run { text: "{anchors}, {crossings}, " },
    Run {
      text: survey.problems.size.with_noun("problem", "problems"),
      style: if survey.problems.is_empty() { Style {} } else { chart.problem_style },
    },
  ]
}
