// Runs the view with no terminal, for the tests of each screen.
import random
import extra/term_ui as ui
import extra/tui { Frame, Style }
import ./app { App }
import ./collection { Collection }
import ./family { Family, Stage }
import ./fixtures { header_with_wrong }
import ./keyboard { add_player, down, right, start_game }
import ./pack { Row }
import ./question { Question }
import ./view

pub data Driver { app: App, session: ui.Session }

pub fn Driver.new(loaded: [Question] = []) -> Driver {
  rows = loaded.map(question => Row { file: "own.csv", line: 2, question })
  Driver {
    app: App(Family {}, Collection(rows, []), random.new(1)),
    session: ui.Session.new((80, 24)),
  }
}

pub fn Driver.with_file(text: Str) -> Driver {
  Driver(pack.parse("own.csv", text).rows.map(row => row.question))
}

// Loads rows that have the columns subject, difficulty, question, answer and wrong.
pub fn Driver.with_rows(rows: [Str]) -> Driver {
  Driver.with_file(header_with_wrong + rows.join("\n"))
}

// Ada is new, and has started a game with these rows. If she `toggles_picks`, she has first changed
// whether she'd rather pick.
pub fn first_turn(
  stage: Stage,
  rows: [Str],
  rounds: Size = 1,
  toggles_picks: Bool = false,
) -> Driver {
  var quiz = Driver.with_rows(rows)
  _ = quiz.press(add_player("Ada", stage))
  if toggles_picks { _ = quiz.press("c") }
  expect quiz.press(start_game(rounds)).contains("Ada, your turn")
  quiz
}

fn Driver.render(edit self) -> Frame {
  edit app = @app
  @session.render((edit provider) => with ui.View = edit provider { view.show(edit app) })
}

// Types the keys, and returns the text on the screen.
pub fn Driver.press(edit self, keys: Str) -> Text {
  @session.send_keys(keys, uses_alt: false)
  @render().text()
}

// Returns each piece of text on the screen that has this style.
pub fn Driver.shown_in(edit self, style: Style) -> List<Text> {
  runs = @render().runs().flat_map(row => row)
  runs.filter(run => run.style == style).map(run => copy run.text.trim())
}

// Presses the key until the screen stops changing, and returns every screen on the way.
pub fn Driver.hold(edit self, key: Str) -> List<Text> {
  var screens: List<Text> = [@press("")]
  while screens.last() != @press(key) { screens.push(@press("")) }
  screens
}

// Scrolls down as far as Down and then Right will go, and returns all that was seen.
pub fn Driver.look_around(edit self) -> Text { (@hold(down) + @hold(right)).join("") }

// The choices that are on the screen, from the top, or the first row of a long one.
pub fn Driver.choices(edit self) -> List<Text> {
  @press("").replace("●", "○").lines().filter_map(line => {
    rest = try line.cut_text("○ ").1
    copy rest.cut_text("│").0.trim()
  })
}

// Selects this choice, when none is selected yet, and presses Enter.
pub fn Driver.pick(edit self, choice: Str) -> Text {
  at = @choices().find(choice) else panic("{choice} isn't offered")
  @press(down.repeat(at + 1) + "\r")
}

// Types or picks the right answer to the question on the screen.
pub fn Driver.answer_rightly(edit self) -> Text {
  question = @app.playing?.game.question else panic("a question is being asked")
  if not @choices().is_empty() { return @pick(question.choices[0]) }
  @press("{question.answers[0]}\r")
}
