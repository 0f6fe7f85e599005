// The boxes that open over the chart.
import extra/term_ui as ui
import extra/tui { Style }
import ./app { App, Form }
import ./forms

const hint_style = Style { dim: true }

pub fn show_form(edit app: App, take form: Form) {
  var is_submitted = false, is_canceled = false
  ui.dialog("form", forms.title(app.survey.plan, form.purpose), width: :fixed(44), () => {
    for i, field in forms.fields(app, form) {
      ui.row(() => {
        ui.label(field.label, width: :fixed(20))
        if ui.text_input(field.label, edit form.typed[i], placeholder: field.offer) {
          is_submitted = true
        }
      })
    }

    ui.label("")
    ui.label("Tab next field  Enter accept  Esc cancel", style: hint_style)
    is_canceled = ui.is_pressed(:escape)
  })

  app.mode = if is_canceled { :browsing } else { :filling_in(form) }
  if is_submitted {
    forms.submit(edit app, form) catch e { app.warn("{e}") }
  }
}
