// quiz [--data DIR] [FILE...]
//
// Loads the questions and the family's record, and runs the quiz on the terminal until the family
// quits.
import cli
import io
import random
import screen_io { ScreenIo }
import settings
import system
import terminal
import extra/term_ui as ui
import ./app { App }
import ./collection { Collection }
import ./family { Family }
import ./pack { IgnoredColumn, Pack, Row }
import ./storage
import ./styles
import ./view

// A quiz that gives children and adults the same chance. Each FILE is a CSV file with the columns
// subject, difficulty, question and answer, and perhaps wrong, for answers to pick from. With no
// FILE, it makes up arithmetic and word questions.
data Options {
  files: List<cli.File> = [],
  folder: cli.File?,  // remember the players in DIR, and not in ~/.local/share/family-quiz
}

Options is cli.Cli { files as "FILE", folder as "--data DIR" }

// Nothing is saved until this quiz has locked its folder, and then read the record in it.
claim before storage.load(folder) { lock_folder(folder) returned _ }
claim before storage.save(_, _) { storage.load returned _ }

claim never uses files except [storage.save, io.read, io.make_private_folders, io.lock]

// How long the program has to finish after a signal such as SIGTERM.
const time_to_stop = 5s

const retry_interval = 2s

type Failure { message: LogLine }

// `saved` is the record that the disk holds, and `save_error` says why that's out of date.
type State { app: App, saved: Family, save_error: Text? = none }

fn load_pack(file: cli.File) -> Pack {
  bytes = io.read(file.path()) catch e { fail Failure { message: "can't read the questions: {e}" } }

  loaded = pack.parse(file.setting().path_text(), bytes) catch e {
    fail Failure { message: "{file}, line {e.line}: {system.unquoted_line(e.reason)}" }
  }

  if loaded.rows.is_empty() { fail Failure { message: "{file} has no questions" } }
  loaded
}

fn load_questions(files: [cli.File]) -> Collection {
  var rows = List<Row>(), ignored = List<IgnoredColumn>()
  for file in files {
    loaded = load_pack(file)
    rows += take loaded.rows
    ignored += take loaded.ignored
  }

  Collection(rows, ignored)
}

fn data_folder(options: Options) -> Path {
  if options.folder is some(folder) { return folder.path() }
  settings.path("XDG_DATA_HOME/family-quiz")
    else settings.path("LOCALAPPDATA/family-quiz")
    else settings.path("HOME/.local/share/family-quiz")
    else fail settings.invalid("HOME", "it isn't set, so name a folder with --data")
}

// Two quizzes on one record would each overwrite what the other had learned.
fn lock_folder(folder: Path) -> io.Lock {
  io.make_private_folders(folder)
  io.lock("{folder}/", 0s) catch io.Error { reason: :busy, .. } {
    fail Failure { message: "another quiz is using {folder}" }
  }
}

fn save_changes(folder: Path, edit state: State) {
  claim identical(state.app, old state.app)
  claim before storage.save(_, family) { identical(family, (old state).app.record()) }
  claim if succeeds {
    state.saved == state.app.record() and state.save_error is none
  }

  // A record counts as saved only once a save has succeeded.
  claim storage.save returned _ or identical(state, old state)

  if state.app.record() != state.saved or state.save_error is not none {
    storage.save(folder, state.app.record())
    state.saved = state.app.record()
    state.save_error = none
  }
}

// Saves each change as it happens. After a failure the game goes on, and the save is tried again.
fn autosave(folder: Path, edit state: State) {
  if state.save_error is some(reason) {
    ui.label("Not saved: {reason}", style: styles.warning)
    if not ui.every("retry", retry_interval) { return }
  }

  save_changes(folder, edit state) catch e { state.save_error = "{e}" }
}

// Takes over the terminal, runs the view until it ends, and then puts the terminal back.
fn run_on_screen(folder: Path, edit state: State) -> ui.Ending {
  (ending, received) = terminal.full_screen(time_to_stop, screen => with ScreenIo = screen.io() {
    ui.run(
      edit state,
      ui.Options { uses_mouse: false },
      (edit draft, edit provider) => with ui.View = edit provider {
        view.show(edit draft.app)
        autosave(folder, edit draft)
      },
    )
  }) catch e {
    fail Failure { message: "can't use the terminal: {e}" }
  }

  // If a signal stopped the program, it exits by that signal once main has returned.
  if received is some(signal) { Signals.exit_with_signal(signal) }
  ending
}

fn run(options: Options) -> ui.Ending {
  loaded = load_questions(options.files)

  folder = data_folder(options) catch e { fail Failure { message: "{e}" } }
  _lock = lock_folder(folder) catch io.Error(e) {
    fail Failure { message: "can't use the data folder: {e}" }
  }

  saved = storage.load(folder) catch e {
    fail Failure { message: "can't read {storage.record_path(folder)}, so it's left as it is: {e}" }
  }

  var state = State { app: App(saved, loaded, random.new(Random.below(Int.max_value()))), saved }
  ending = run_on_screen(folder, edit state)
  save_changes(folder, edit state) catch e {
    fail Failure { message: "the latest turns weren't saved: {e}" }
  }

  ending
}

fn main() -> u8 {
  options = cli.read<Options>("quiz") catch e { return cli.report(e) }
  ending = run(options) catch failure { return io.report(1, "quiz: {failure.message}") }
  match ending {
    :quit => 0
    :interrupted => 130  // as a shell reports Ctrl-C
  }
}
