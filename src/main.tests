// Runs the real main on a simulated machine, to test how it starts and ends. The tests of loading,
// notices and saving use the helpers here too.
import extra/tui
import server/scenarios { HostProcess, becomes_true, run_command, start_command, write_file }
import ./fixtures { header }
import ./keyboard { ada_plays, add_player, ctrl_c, escape, start_game }

with scenarios

// The machine has a home folder, and a few small files of questions.
pub fn with_quiz(scene: fn()) {
  space = header + "Space,3,Which planet is red?,Mars\n"
  art = header + "Art,8,Who painted Guernica?,Picasso\n"
  files: [(Str, [u8]); 4] = [
    ("space.csv", space),
    ("art.csv", art),
    ("empty.csv", header),
    ("bad.csv", art + "Art,11,Q?,A\n"),
  ]
  scenarios.run(main, autostart: false, settings: ["HOME=/home/ada"], files: files, scene)
}

// The machine has these environment variables, and no files of questions.
pub fn with_settings(settings: [Str], scene: fn()) {
  scenarios.run(main, autostart: false, settings: settings, scene)
}

pub fn launch(arguments: Str = "") -> HostProcess {
  quiz = start_command(arguments, has_terminal: true)
  press(quiz, "", "A Fair Family Quiz")
  quiz
}

pub fn screen(quiz: HostProcess) -> Text {
  var pane = tui.Pane.new(80, 24, 0)
  _ = pane.push(quiz.terminal_output().bytes)
  pane.frame(0).text()
}

// Types the keys, and waits for the screen to show the text.
pub fn press(quiz: HostProcess, keys: Str, expected: Str) {
  quiz.type_text(keys)
  expect becomes_true(1s, () => screen(quiz).contains(expected))
}

// Leaving the alternate screen puts back what the terminal showed before.
fn has_restored_terminal(quiz: HostProcess) -> Bool {
  quiz.terminal_output().contains("\x1b[?1049l")
}

test "the README's first game goes as it says" {
  with_quiz(() => {
    write_file("tmp/first.csv", header + "Space,3,Which planet is red?,Mars\n")
    quiz = launch("--data tmp/first tmp/first.csv")
    press(quiz, ada_plays(:child, rounds: 1), "Which planet is red?")
    press(quiz, "mars\r", "✓ Right! A point to Ada.")
    for line in ["Ada said: mars", "The answer: Mars", "Ada is now level 4.2 in SPACE."] {
      expect screen(quiz).contains(line)
    }

    press(quiz, "\r", "Ada wins!")
    press(quiz, escape, "A Fair Family Quiz")
    quiz.type_text("q")
    expect quiz.wait_for_exit(1s) == 0
  })
}

test "questions from several files are dealt by level" {
  with_quiz(() => {
    quiz = launch("space.csv art.csv")
    press(
      quiz,
      add_player("Ada", :child) + add_player("Uncle", :champion) + start_game(rounds: 1),
      "Which planet is red?",
    )
    press(quiz, "mars\r\r", "Who painted Guernica?")
    press(quiz, "Monet\r\r", "Ada wins!")
    press(quiz, escape, "A Fair Family Quiz")
    quiz.type_text("q")
    expect quiz.wait_for_exit(1s) == 0 and has_restored_terminal(quiz)
  })
}

test "Ctrl-C isn't a success" {
  with_quiz(() => {
    quiz = launch()
    quiz.type_text(ctrl_c)
    expect quiz.wait_for_exit(1s) == 130
  })
}

test "the terminal is put back after SIGTERM" {
  with_quiz(() => {
    quiz = launch()
    quiz.signal(:term)
    expect quiz.wait_for_exit(1s) == 143 and has_restored_terminal(quiz)
  })
}

test "it says so if there's no terminal" {
  with_quiz(() => {
    result = run_command("")
    expect result.exit_code == 1 and result.stderr.contains("can't use the terminal")
  })
}
