// quiz [FILE...]
//
// Loads the questions, and runs the quiz on the terminal until the family quits.
import cli
import io
import random
import screen_io { ScreenIo }
import system
import terminal
import extra/term_ui as ui
import ./app { App }
import ./family { Family }
import ./pack
import ./question { Question }
import ./view

// A quiz that gives children and adults the same chance. Each FILE is a CSV file with the columns
// subject, difficulty, question and answer. With no FILE, it makes up arithmetic and word
// questions.
data Options { files: List<cli.File> = [] }

Options is cli.Cli { files as "FILE" }

// How long the program has to finish after a signal such as SIGTERM.
const time_to_stop = 5s

type Failure { message: LogLine }

fn load_questions(file: cli.File) -> List<Question> {
  text = io.read_text(file.path()) catch e {
    fail Failure { message: "can't read the questions: {e}" }
  }

  questions = pack.parse(text) catch e {
    fail Failure { message: "{file}, line {e.line}: {system.unquoted_line(e.reason)}" }
  }

  if questions.is_empty() { fail Failure { message: "{file} has no questions" } }
  questions
}

// Takes over the terminal, runs the view until it ends, and then puts the terminal back.
fn run_on_screen(edit app: App) -> ui.Ending {
  (ending, received) = terminal.full_screen(time_to_stop, screen => with ScreenIo = screen.io() {
    ui.run(edit app, (edit draft, edit provider) => with ui.View = edit provider {
      view.show(edit draft)
    })
  }) catch e {
    fail Failure { message: "can't use the terminal: {e}" }
  }

  // If a signal stopped the program, it exits by that signal once main has returned.
  if received is some(signal) { Signals.exit_with_signal(signal) }
  ending
}

fn run(options: Options) -> ui.Ending {
  var questions = List<Question>()
  for file in options.files { questions += load_questions(file) }
  var app = App(Family {}, questions, random.new(Random.below(Int.max_value())))
  run_on_screen(edit app)
}

fn main() -> u8 {
  options = cli.read<Options>("quiz") catch e { return cli.report(e) }
  ending = run(options) catch failure { return io.report(1, "quiz: {failure.message}") }
  match ending {
    :quit => 0
    :interrupted => 130  // as a shell reports Ctrl-C
  }
}
