// Names for the keys that the tests press.
import ./family { Stage }

pub const up = "\x1b[A"
pub const down = "\x1b[B"
pub const right = "\x1b[C"
pub const left = "\x1b[D"
pub const escape = "\x1b"
pub const ctrl_c = "\x03"
pub const ctrl_n = "\x0e"

// These edit what has been typed.
pub const cut_line = "\x15"
pub const paste_cut = "\x19"
pub const undo = "\x1f"

// The lobby starts with this many rounds.
const usual_rounds = 10

pub fn choose_stage(stage: Stage) -> Text { "{Int(stage) + 1}" }

pub fn add_player(name: Str, stage: Stage) -> Text { "a{name}\r" + choose_stage(stage) }

// This works in a lobby whose rounds haven't been changed yet.
pub fn set_rounds(rounds: Size) -> Text {
  if rounds < usual_rounds {
    "-".repeat(usual_rounds - rounds)
  } else {
    "+".repeat(rounds - usual_rounds)
  }
}

pub fn start_game(rounds: Size) -> Text { set_rounds(rounds) + "\r" }

// Adds Ada, and starts a game.
pub fn ada_plays(stage: Stage, rounds: Size) -> Text {
  add_player("Ada", stage) + start_game(rounds)
}
