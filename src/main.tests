// These tests run the real main on a simulated machine.
import extra/tui
import server/scenarios { CommandResult, HostProcess, becomes_true, run_command, start_command }

with scenarios

const header = "subject,difficulty,question,answer\n"

fn with_quiz(scene: fn()) {
  space = header + "Space,3,Which planet is red?,Mars\n"
  art = header + "Art,8,Who painted Guernica?,Picasso\n"
  files: [(Str, [u8]); 4] = [
    ("space.csv", space),
    ("art.csv", art),
    ("empty.csv", header),
    ("bad.csv", art + "Art,11,Q?,A\n"),
  ]
  scenarios.run(main, autostart: false, files: files, scene)
}

fn launch(arguments: Str = "") -> HostProcess {
  quiz = start_command(arguments, has_terminal: true)
  press(quiz, "", "A Fair Family Quiz")
  quiz
}

fn screen(quiz: HostProcess) -> Text {
  var pane = tui.Pane.new(80, 24, 0)
  _ = pane.push(quiz.terminal_output().bytes)
  pane.frame(0).text()
}

// Types the keys, and waits for the screen to show the text.
fn press(quiz: HostProcess, keys: Str, expected: Str) {
  quiz.type_text(keys)
  expect becomes_true(1s, () => screen(quiz).contains(expected))
}

// Leaving the alternate screen puts back what the terminal showed before.
fn has_restored_terminal(quiz: HostProcess) -> Bool {
  quiz.terminal_output().contains("\x1b[?1049l")
}

test "questions from several files are dealt by level" {
  with_quiz(() => {
    quiz = launch("space.csv art.csv")
    press(quiz, "aAda\r2aUncle\r6---------\r", "Which planet is red?")
    press(quiz, "mars\r\r", "Who painted Guernica?")
    press(quiz, "Monet\r\r", "Ada wins!")
    press(quiz, "\x1b", "A Fair Family Quiz")
    quiz.type_text("q")
    expect quiz.wait_for_exit(1s) == 0 and has_restored_terminal(quiz)
  })
}

test "a file that can't be used is named, and the quiz doesn't start" {
  with_quiz(() => {
    expect run_command("space.csv bad.csv") == CommandResult {
      exit_code: 1,
      stderr: "quiz: bad.csv, line 3: the difficulty has to be 1 to 10, easy, medium or hard\n",
    }

    expect run_command("empty.csv")
      == CommandResult { exit_code: 1, stderr: "quiz: empty.csv has no questions\n" }
    expect run_command("none.csv") == CommandResult {
      exit_code: 1,
      stderr: "quiz: can't read the questions: \"none.csv\": no such file or folder\n",
    }
  })
}

test "Ctrl-C isn't a success" {
  with_quiz(() => {
    quiz = launch()
    quiz.type_text("\x03")
    expect quiz.wait_for_exit(1s) == 130
  })
}

test "the terminal is put back after SIGTERM" {
  with_quiz(() => {
    quiz = launch()
    quiz.signal(:term)
    expect quiz.wait_for_exit(1s) == 143 and has_restored_terminal(quiz)
  })
}

test "it says so if there's no terminal" {
  with_quiz(() => {
    result = run_command("")
    expect result.exit_code == 1 and result.stderr.contains("can't use the terminal")
  })
}
