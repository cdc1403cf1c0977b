// Runs the view with no terminal, for the tests of each screen.
import random
import extra/term_ui as ui
import extra/tui { Frame, Style }
import ./app { App }
import ./collection { Collection }
import ./family { Family }
import ./keyboard { down, right }
import ./pack { Row }
import ./question { Question }
import ./view

pub data Driver { app: App, session: ui.Session }

pub fn Driver.new(loaded: [Question] = []) -> Driver {
  rows = loaded.map(question => Row { file: "own.csv", line: 2, question })
  Driver {
    app: App(Family {}, Collection(rows, []), random.new(1)),
    session: ui.Session.new((80, 24)),
  }
}

// Loads rows that have the columns subject, difficulty, question, answer and wrong.
pub fn Driver.with_rows(rows: [Str]) -> Driver {
  text = "subject,difficulty,question,answer,wrong\n" + rows.join("\n")
  Driver(pack.parse("own.csv", text).rows.map(row => row.question))
}

fn Driver.render(edit self) -> Frame {
  edit app = @app
  @session.render((edit provider) => with ui.View = edit provider { view.show(edit app) })
}

// Types the keys, and returns the text on the screen.
pub fn Driver.press(edit self, keys: Str) -> Text {
  @session.send_keys(keys, uses_alt: false)
  @render().text()
}

// Returns each piece of text on the screen that has this style.
pub fn Driver.shown_in(edit self, style: Style) -> List<Text> {
  runs = @render().runs().flat_map(row => row)
  runs.filter(run => run.style == style).map(run => copy run.text.trim())
}

// Presses Down and then Right until the screen stops changing, and returns every screen on the way.
pub fn Driver.look_around(edit self) -> Text {
  var seen = @press("")
  for arrow in [down, right] {
    var screen = ""
    while @press("") != screen {
      screen = @press("")
      seen.add(@press(arrow))
    }
  }

  seen
}

// The choices that are on the screen, from the top, or the first row of a long one.
pub fn Driver.choices(edit self) -> List<Text> {
  @press("").replace("●", "○").lines().filter_map(line => {
    rest = try line.cut_text("○ ").1
    copy rest.cut_text("│").0.trim()
  })
}

// Selects this choice, when none is selected yet, and presses Enter.
pub fn Driver.pick(edit self, choice: Str) -> Text {
  at = @choices().find(choice) else panic("{choice} isn't offered")
  @press(down.repeat(at + 1) + "\r")
}

// Types or picks the right answer to the question on the screen.
pub fn Driver.answer_rightly(edit self) -> Text {
  question = @app.playing?.game.question else panic("a question is being asked")
  if not @choices().is_empty() { return @pick(question.choices[0]) }
  @press("{question.answers[0]}\r")
}
