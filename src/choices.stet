// A question with its choices listed under it, and the keys that select one.
import extra/term_ui as ui
import ./styles

pub fn show(prompt: Str, choices: [Text], selected: Size?) {
  ui.text(prompt, styles.strong)
  ui.column(height: :fill, () => {
    for at, choice in choices {
      style = if selected == at { styles.title } else { styles.plain }
      ui.row(gap: 1, () => {
        ui.label(if selected == at { "●" } else { "○" }, style: style)
        ui.text(choice, style, width: :fill)
      })
    }
  })
}

// Returns what's selected after Up or Down.
pub fn move_selection(selected: Size?, count: Size) -> Size? {
  last = count - 1
  if ui.is_pressed(:up) {
    return if selected is some(at) { max(at - 1, 0) } else { last }
  }

  if ui.is_pressed(:down, help: "arrow selects") {
    return if selected is some(at) { min(at + 1, last) } else { 0 }
  }

  selected
}
