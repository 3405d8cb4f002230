// The boxes that open over the screen.
import extra/term_ui as ui
import /src/app { App }
import /src/form { Form }
import ./styles

const label_columns = 19

pub fn form(edit app: App) {
  title = app.form?.title else return
  ui.dialog("form", title, () => {
    is_submitted = edit app.form is some(shown) and fields(edit shown)
    if is_submitted and app.submit_form() is some(question) { ui.focus(question.name) }
    if ui.is_pressed(:escape) { app.form = none }
  })
}

// Returns true when Enter is pressed in one of them.
fn fields(edit shown: Form) -> Bool {
  var is_submitted = false
  for edit field in shown.fields {
    ui.row(() => {
      ui.label(field.question.title, width: :fixed(label_columns))
      if ui.text_input(field.question.name, edit field.typed, placeholder: field.current) {
        is_submitted = true
      }
    })
  }

  ui.text(shown.error, style: styles.bad)
  ui.label("Tab next field  Enter accept  Esc cancel", style: styles.faint)
  is_submitted
}
