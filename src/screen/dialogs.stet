// The boxes that open over the screen.
import extra/term_ui as ui
import /src/app { App }
import /src/form { Form }
import ./styles

const label_columns = 19

const key_guide = """
  arrows, hjkl  move (far with Shift)     i  inlet
  + -  f        zoom, fit the plan        m  manhole
  n N           step through structures   o  outlet
  [ ]           upstream, downstream      p  pipe, drawn downstream
  !             next problem              w  water main
  1 to 6        pages                     g  spot level of the ground
  u r           undo, redo                s  street
  e             export the schedule       x  remove what's here
  q             quit                      Enter changes what's here
                                          Tab picks something else here

  Each change is saved as you make it.
  """

pub fn help(edit app: App) {
  ui.dialog("help", "Keys", width: :fit, () => {
    for line in key_guide.lines() { ui.label(line) }
    ui.on_event(_ => {
      app.shows_help = false
      true
    })
  })
}

pub fn form(edit app: App) {
  title = app.form?.title else return
  ui.dialog("form", title, () => {
    is_submitted = edit app.form is some(shown) and fields(edit shown)
    if is_submitted and app.submit_form() is some(question) { ui.focus(question.name) }
    if ui.is_pressed(:escape) { app.form = none }
  })
}

// Returns true when Enter is pressed in one of them.
fn fields(edit shown: Form) -> Bool {
  var is_submitted = false
  for edit field in shown.fields {
    ui.row(() => {
      ui.label(field.question.title, width: :fixed(label_columns))
      if ui.text_input(field.question.name, edit field.typed, placeholder: field.current) {
        is_submitted = true
      }
    })
  }

  ui.text(shown.error, style: styles.bad)
  ui.label("Tab next field  Enter accept  Esc cancel", style: styles.faint)
  is_submitted
}
