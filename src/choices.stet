// A question with its choices listed under it, and the keys that select one.
import extra/term_ui as ui
import extra/tui { Run }
import ./scrolling
import ./styles

// However long the choices are, a long question keeps this many rows.
const min_prompt_rows = 4

// A bullet and a space.
const indent = 2

const scroll_bar_width = 1

// If the choices don't fit, each has one row, and the selected one has the rows that are left. Left
// and Right scroll both that one and the question.
pub fn show(prompt: Str, choices: [Text], selected: Size?) {
  ui.with_size((columns, rows) => {
    free_rows = rows - 1  // There's a gap under the question.
    prompt_rows = min(height(prompt, columns - scroll_bar_width), min_prompt_rows)
    room = max(free_rows - prompt_rows, choices.size)
    wanted = choices.sum(choice => height(choice, columns - indent))
    ui.column(gap: 1, () => {
      scrolled("prompt", prompt, styles.strong, max(free_rows - min(wanted, room), 1))
      ui.column(() => {
        for at, choice in choices {
          (bullet, style) = if selected == at { ("●", styles.title) } else { ("○", styles.plain) }
          ui.row(gap: 1, () => {
            ui.label(bullet, style: style)
            if wanted <= room {
              ui.text(choice, style, width: :fill)
            } else if selected == at {
              scrolled("choice {at}", choice, style, room - (choices.size - 1))
            } else {
              ui.label(choice, width: :fill)
            }
          })
        }
      })
    })

    if scrolling.left_or_right() is some(step) {
      ui.scroll_by("prompt", step)
      if selected is some(at) { ui.scroll_by("choice {at}", step) }
    }
  })
}

// A terminal may be too narrow to leave a text any columns.
fn height(text: Str, columns: Int) -> Size { tui.wrap([Run { text }], max(columns, 1)).size }

fn scrolled(name: Str, text: Str, style: tui.Style, max_rows: Size) {
  ui.scroll(name, takes_focus: false, height: :at_most(max_rows), () => ui.text(text, style))
}

// Returns what's selected after Up or Down.
pub fn move_selection(selected: Size?, count: Size) -> Size? {
  last = count - 1
  if ui.is_pressed(:up) {
    return if selected is some(at) { max(at - 1, 0) } else { last }
  }

  // Once there's a selection, Enter's help takes this one's place, so that the keys fit on one row.
  if ui.is_pressed(:down, help: if selected is none { "select" } else { "" }) {
    return if selected is some(at) { min(at + 1, last) } else { 0 }
  }

  selected
}
