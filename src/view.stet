// What the screen shows, and what each key does.
import ./app { App }
import ./lobby

// This runs again after every key, so the state may change only inside a handler.
pub fn show(edit app: App) { lobby.show(edit app) }
