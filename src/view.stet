// What the screen shows, and what each key does.
import ./app { App }
import ./lobby
import ./play

// This runs again after every key, so the state may change only inside a handler.
pub fn show(edit app: App) {
  edit current = app.playing else return lobby.show(edit app)
  if play.show(edit current) is :leave { app.leave_game() }
}
