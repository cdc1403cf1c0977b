// Parts of the screen that scroll with the arrow keys, while the focus stays where it is.
import extra/term_ui as ui

// A long text scrolls with Up and Down, and what follows it stays in sight.
pub fn with_up_and_down(name: Str, height: ui.Length = :fill, children: fn()) {
  ui.scroll(name, takes_focus: false, height: height, () => ui.column(gap: 1, children))
  if ui.is_pressed(:up) { ui.scroll_by(name, -1) }
  if ui.is_pressed(:down) { ui.scroll_by(name, 1) }
}

// This is for the details of what's selected in a list, which takes Up and Down for itself.
pub fn with_left_and_right(name: Str, children: fn()) {
  ui.scroll(name, takes_focus: false, () => ui.column(children))
  if left_or_right() is some(rows) { ui.scroll_by(name, rows) }
}

// How many rows to scroll down by, if Left or Right was pressed.
pub fn left_or_right() -> Int? {
  if ui.is_pressed(:left) { return -1 }
  if ui.is_pressed(:right, help: "arrow scrolls") { 1 } else { none }
}
