// The screens of a game: a question, its mark, and the results.
import unicode
import extra/term_ui as ui
import extra/tui { Run }
import ./app { Match }
import ./choices
import ./estimate { chance, level_text }
import ./game { Game, Turn }
import ./question { Question }
import ./scrolling
import ./styles

const scoreboard_width = 26

// A scoreboard row has room for this many of a player's latest marks. The borders and the padding
// take four columns, and the list keeps one for its scroll bar.
const shown_marks = scoreboard_width - 5

// A longer question scrolls, so that the answer stays in sight.
const max_prompt_rows = 10

pub type Outcome = stay | leave

pub fn show(edit current: Match) -> Outcome {
  if current.overlay is some(:reviewing(selected)) {
    review(edit current, selected)
    return :stay
  }

  ui.label(heading(current), style: styles.title, align: :center)
  ui.row(() => {
    match current.scene {
      :asking(:typing(typed)) => ask_to_type(edit current, typed)
      :asking(:picking(offered, selected)) => ask_to_pick(edit current, offered, selected)
      :marked => show_mark(current.game)
      :results => show_results(current.game)
    }

    scoreboard(current)
  })

  outcome = handle_keys(edit current)
  ui.key_help()
  match current.overlay {
    some(:confirming_finish) => finish_dialog(edit current)
    some(:confirming_swap) => swap_dialog(edit current)
    some(:reviewing(_)) | none => {}
  }

  outcome
}

fn finish_dialog(edit current: Match) {
  ui.dialog("finish", "Make round {round_shown(current)} the last?", () => {
    ui.text("Anyone who hasn't had a turn in this round still gets one.")
    if ui.is_pressed(:char('y'), help: "yes") {
      current.game.make_this_the_last_round()
      current.overlay = none
    }

    if ui.is_pressed(:escape, help: "play on") { current.overlay = none }
    ui.key_help()
  })
}

fn swap_dialog(edit current: Match) {
  can_swap = current.game.has_a_spare_question()
  ui.dialog("swap", if can_swap { "Swap this question?" } else { "No question to spare" }, () => {
    ui.text(
      if can_swap {
        "It gets no mark, and it's still the same turn."
      } else {
        "This question can't be swapped, or there wouldn't be one for every turn."
      }
    )

    if can_swap and ui.is_pressed(:char('y'), help: "yes") {
      current.swap_question()
      current.overlay = none
    }

    if ui.is_pressed(:escape, help: "keep it") { current.overlay = none }
    ui.key_help()
  })
}

fn handle_keys(edit current: Match) -> Outcome {
  match current.scene {
    :asking(_) => {
      if ui.is_pressed(:tab, help: "pass") { current.answer("") }
      if ui.is_pressed(:char('n'), mods: :ctrl, help: "swap") { current.overlay = :confirming_swap }
    }
    :marked => {
      if ui.is_pressed(:enter, help: "next") { current.go_on() }
      if ui.is_pressed(:char('o'), help: "overrule") {
        current.game.overrule(last_turn(current.game))
      }
    }
    // This isn't Enter, so that one press too many can't skip the results.
    :results => if ui.is_pressed(:escape, help: "back to the players") { return :leave }
  }

  if current.scene is :marked | :results and ui.is_pressed(:char('r'), help: "review the marks") {
    current.overlay = :reviewing(turn: last_turn(current.game))
  }

  if round_shown(current) < current.game.rounds and ui.is_pressed(:escape, help: "finish early") {
    current.overlay = :confirming_finish
  }

  :stay
}

fn last_turn(game: Game) -> Size { game.turns.size - 1 }

// The position of the turn that's on the screen, among all of the game's turns.
fn turn_shown(current: Match) -> Int {
  if current.scene is :asking(_) { current.game.turns.size } else { last_turn(current.game) }
}

fn round_shown(current: Match) -> Int { turn_shown(current) / current.game.seats.size + 1 }

fn heading(current: Match) -> Text {
  if current.scene is :results { return "Final scores" }
  "Round {round_shown(current)} of {current.game.rounds}"
}

fn main_panel(title: Str, children: fn()) {
  ui.panel(title, width: :fill, height: :fill, gap: 1, padding: (2, 1), children)
}

// Shows whose turn it is and their chance, above and below what `children` makes of the question.
fn question_panel(game: Game, children: fn(Question)) {
  question = game.question else panic("a question is dealt before it's asked")
  name = game.seats[game.seat()]
  level = level_text(game.family.difficulty(question))
  percent = game.way.chance(chance(game.family.lead(name, question)))
  main_panel(question.subject, () => {
    ui.text("{name}, your turn", style: styles.title)

    // After a swap, the new question mustn't keep the old one's scrolling or undo.
    ui.component(question.key, () => children(question))
    ui.text("Level {level} question · your chance is about {percent}%", style: styles.muted)
  })
}

fn ask_to_type(edit current: Match, typed: Str) {
  var draft = copy typed, is_entered = false
  question_panel(current.game, question => {
    scrolling.with_up_and_down(
      "prompt",
      :at_most(max_prompt_rows),
      () => ui.text(question.prompt, styles.strong),
    )
    ui.row(gap: 1, () => {
      ui.label("›", style: styles.title)
      is_entered = ui.text_input("answer", edit draft, placeholder: "Type your answer, then Enter")
    })

    ui.spacer()
  })

  if draft != typed { current.scene = :asking(:typing(draft)) }

  // Enter with nothing typed is probably the last player's, so it doesn't cost a turn.
  if is_entered and not unicode.trim(draft).is_empty() { current.answer(draft) }
}

fn ask_to_pick(edit current: Match, offered: [Text], selected: Size?) {
  question_panel(current.game, question => choices.show(question.prompt, offered, selected))
  moved = choices.move_selection(selected, offered.size)
  if moved != selected {
    current.scene = :asking(:picking(choices: offered, selected: moved))
  }

  // Enter with nothing selected is probably the last player's too.
  if selected is some(at) and ui.is_pressed(:enter, help: "pick") { current.answer(offered[at]) }
}

fn show_mark(game: Game) {
  turn = game.turns.last() else panic("a mark follows a turn")
  name = game.seats[turn.seat]
  main_panel(turn.question.subject, () => {
    show_verdict(turn, name)
    scrolling.with_up_and_down("mark", () => turn_details(turn, name))
    strength = game.family.player(name).strength(turn.question.subject)
    ui.text(
      "{name} is now level {level_text(strength)} in {turn.question.subject}.",
      style: styles.muted,
    )
    if not game.is_over() {
      ui.text("Next up: {game.seats[game.seat()]}", style: styles.title)
    }
  })
}

fn show_verdict(turn: Turn, name: Str) {
  ui.text(
    verdict_text(turn, name),
    style: if turn.is_right() { styles.right } else { styles.wrong },
  )
}

fn verdict_text(turn: Turn, name: Str) -> Text {
  if turn.is_overruled {
    return if turn.is_right() {
      "✓ The table gives {name} the point."
    } else {
      "✗ The table takes the point back."
    }
  }

  match turn.verdict {
    :right => "✓ Right! A point to {name}."
    :close => "✗ So close! Press o if the table will take it."
    :wrong => "✗ Not this time."
    :passed => "✗ {name} passed."
  }
}

fn turn_details(turn: Turn, name: Str) {
  ui.text(turn.question.prompt)
  ui.column(() => {
    if turn.verdict is not :passed {
      verb = if turn.way is :typed { "said" } else { "picked from {turn.way.name} choices" }
      labeled("{name} {verb}", turn.given)
    }

    labeled("The answer", turn.question.answers.join(", or "))
  })
}

fn labeled(label: Str, value: Str) {
  ui.styled_text([Run { text: "{label}: " }, Run { text: value, style: styles.strong }])
}

fn show_results(game: Game) {
  main_panel("Results", () => {
    ui.text(winners_text(game.leaders()), style: styles.right)
    scrolling.with_up_and_down("results", () => ui.column(() => {
      for seat in List
          .filled_by(game.seats.size, seat => seat)
          .sorted_by(seat => -game.score(seat)) {
        ui.row(gap: 1, () => {
          ui.label(game.seats[seat], width: :fixed(14))
          ui.progress_bar(game.score(seat), game.rounds, style: styles.title)
          ui.label("{game.score(seat)} of {game.rounds}", align: :right, width: :fixed(10))
        })
      }
    }))
  })
}

fn review(edit current: Match, selected: Size) {
  ui.label("The marks so far", style: styles.title, align: :center)
  ui.panel("Turns", height: :fill, padding: (1, 0), () => {
    game = current.game
    index = ui.list("turns", game.turns.size, selected, row => turn_row(game, game.turns[row]))
    current.overlay = :reviewing(turn: index)
  })

  turn = current.game.turns[selected]
  name = current.game.seats[turn.seat]
  ui.panel(turn.question.subject, height: :fixed(9), gap: 1, padding: (1, 0), () => {
    show_verdict(turn, name)
    scrolling.with_left_and_right("turn {selected}", () => turn_details(turn, name))
  })

  if ui.is_pressed(:char('o'), help: "overrule") { current.game.overrule(selected) }
  if ui.is_pressed(:escape, help: "back") { current.overlay = none }
  ui.key_help()
}

fn turn_row(game: Game, turn: Turn) {
  ui.row(gap: 1, () => {
    ui.styled_text([mark_run(turn)], width: :fixed(1))
    ui.label(game.seats[turn.seat], width: :fixed(12))
    ui.label(turn.question.prompt, width: :fill)
    if turn.is_overruled { ui.label("overruled", style: styles.warning) }
  })
}

fn winners_text(names: [Text]) -> Text {
  last = names.last() else panic("a game has a player")
  if names.size == 1 { return "★ {last} wins!" }
  "★ {names[..names.size - 1].join(", ")} and {last} share the win!"
}

fn scoreboard(current: Match) {
  game = current.game
  active: Size? = match current.scene {
    :asking(_) => game.seat()
    :marked => game.turns.last()?.seat
    :results => none
  }

  ui.panel("Scores", width: :fixed(scoreboard_width), height: :fill, padding: (1, 0), () => {
    ui.scroll_list("scores", game.seats.size, takes_focus: false, seat => ui.column(() => {
      style = if active == seat { styles.title } else { styles.plain }
      ui.row(gap: 1, () => {
        ui.label(game.seats[seat], style: style, width: :fill)
        ui.label("{game.score(seat)}", style: style)
      })

      marks = game.turns.filter(turn => turn.seat == seat).map(turn => mark_run(turn))
      ui.styled_text(marks.last_items(shown_marks), wraps: false)
    }))

    if active is some(seat) and ui.has_changed("active", "{seat}") { ui.scroll_to("scores", seat) }
  })
}

fn mark_run(turn: Turn) -> Run {
  if turn.is_right() {
    Run { text: "✓", style: styles.right }
  } else {
    Run { text: "✗", style: styles.wrong }
  }
}
