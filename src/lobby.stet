// The screen between games, where the family says who is playing.
import unicode
import extra/term_ui as ui
import ./app { App }
import ./estimate { level_text, points_per_level }
import ./family { Stage }
import ./pack { IgnoredColumn, Row }
import ./scrolling
import ./styles

const full_bar = 10 * points_per_level

// With a line number after it, a path of this many bytes still fits on one row of 80 columns.
const max_path_size = 56

// A longer heading is cut short, so that it can't push the rest of the lobby off the screen.
const max_heading_width = 72

const player_columns = [
  ui.TableColumn { title: "Playing", width: :fixed(7) },
  ui.TableColumn { title: "Name" },
  ui.TableColumn { title: "Level", width: :fixed(5), align: :right },
  ui.TableColumn { title: "Picks", width: :fixed(5) },
]

pub fn show(edit app: App) {
  // A notice is about the last key, and the next may make it untrue.
  ui.intercept_keys(_ => {
    app.notice.clear()
    false
  })

  ui.label("A Fair Family Quiz", style: styles.title, align: :center)
  ui.row(() => {
    player_list(edit app)
    subject_levels(app)
  })

  game_settings(edit app)
  if app.dialog is none { ui.text(app.notice, style: styles.warning) }
  if ui.is_pressed(:enter, help: "play") { app.start_game() }
  if ui.is_pressed(:char('a'), help: "add") { app.dialog = :naming("") }
  if app.family.players.keys().get(app.selected_player) is some(name) {
    if ui.is_pressed(:char(' '), help: "in/out") { app.family.toggle_playing(name) }
    if ui.is_pressed(:char('c'), help: "picks") { app.family.toggle_choices(name) }
    if ui.is_pressed(:char('f'), help: "forget") { app.dialog = :forgetting(name) }
  }

  if ui.is_pressed(:char('q'), help: "quit") { ui.quit() }
  ui.key_help()

  match app.dialog {
    some(:naming(name)) => name_dialog(edit app, name)
    some(:choosing_stage(name)) => stage_dialog(edit app, name)
    some(:forgetting(name)) => forget_dialog(edit app, name)
    none => {}
  }
}

fn player_list(edit app: App) {
  players = app.family.players.entry_list()
  ui.panel("Players", width: :fill, height: :fill, padding: (1, 0), () => {
    if players.is_empty() { return ui.text("Nobody yet. Press a to add each player.") }
    app.selected_player = ui.table_list(
      "players",
      player_columns,
      players.size,
      app.selected_player,
      (row, column) => {
        player = players[row].value
        match column {
          0 => ui.label(if player.is_playing { "  [x]" } else { "  [ ]" })
          1 => ui.label(players[row].key)
          2 => ui.label(level_text(player.overall.points), align: :right)
          else => ui.label(if player.prefers_choices { "yes" } else { "no" })
        }
      },
    )
  })
}

fn subject_levels(app: App) {
  selected = app.family.players.keys().get(app.selected_player)
  title = if selected is some(name) { "{name}'s level by subject" } else { "Level by subject" }
  ui.panel(title, width: :fill, height: :fill, padding: (1, 0), () => {
    name = selected else return
    player = app.family.player(name)
    if player.subjects.is_empty() {
      return ui.text("{name} hasn't played yet.", style: styles.muted)
    }

    scrolling.with_left_and_right("subjects of {name}", () => {
      for subject in player.subjects.keys().sorted() {
        level_bar(subject, player.strength(subject))
      }
    })
  })
}

fn level_bar(subject: Str, strength: Int) {
  ui.row(gap: 1, () => {
    ui.label(subject, width: :fixed(12))
    ui.progress_bar(strength.clamp(0, full_bar), full_bar, style: styles.title)
    ui.label(level_text(strength), align: :right, width: :fixed(4))
  })
}

fn game_settings(edit app: App) {
  ui.panel("Next game", padding: (1, 0), () => {
    setting("Rounds", "{app.rounds}", "+ and - to change")
    if app.loaded.questions.is_empty() { return setting("Questions", "Arithmetic and words", "") }
    loaded = "{app.loaded.questions.size.with_commas()} of your own"
    if app.uses_generated {
      setting("Questions", "{loaded}, with arithmetic and words", "g for just yours")
    } else {
      setting("Questions", loaded, "g to add arithmetic and words")
    }

    ignored_columns_notice(app.loaded.ignored)
    left_out_rows_notice(app.loaded.left_out)
  })

  if ui.is_pressed(:char('+')) or ui.is_pressed(:char('=')) { app.rounds += 1 }
  if ui.is_pressed(:char('-')) and app.rounds > 1 { app.rounds -= 1 }
  if ui.is_pressed(:char('g')) and not app.loaded.questions.is_empty() {
    app.uses_generated = not app.uses_generated
  }
}

fn ignored_columns_notice(ignored: [IgnoredColumn]) {
  first = ignored.first() else return
  count = ignored.size.with_noun("column was", "columns were")
  heading = unicode.truncate(first.heading, max_heading_width)
  file_notice(
    "{count} ignored. Choices need the heading \"wrong\"",
    first.file,
    if heading.is_empty() { "column {first.number}" } else { "column \"{heading}\"" },
    ignored.size,
  )
}

fn left_out_rows_notice(left_out: [Row]) {
  first = left_out.first() else return
  count = left_out.size.with_noun("row was", "rows were")
  file_notice(
    "{count} left out, for repeating a question with another answer",
    first.file,
    "line {first.line}",
    left_out.size,
  )
}

// Says what happened in `count` places, and names the first of them.
fn file_notice(summary: Str, file: Str, place: Str, count: Size) {
  others = if count > 1 { ", and {(count - 1).with_commas()} more" } else { "" }
  ui.text("{summary}:", style: styles.warning)
  ui.text("{shortened(file)}, {place}{others}", style: styles.warning)
}

// Drops the outer folders of a long path. The file's own name is always kept whole.
fn shortened(path: Str) -> Text {
  var rest = path
  while rest.size > max_path_size and rest.cut('/') is (_, some(inner)) { rest = inner }
  if rest == path { path } else { "…/{rest}" }
}

fn setting(name: Str, value: Str, hint: Str) {
  ui.row(gap: 2, () => {
    ui.label(name, width: :fixed(9))
    ui.label(value, style: styles.strong, width: :fill)
    ui.label(hint, style: styles.muted)
  })
}

fn name_dialog(edit app: App, name: Str) {
  ui.dialog("name", "What's the new player's name?", () => {
    var typed = copy name
    is_entered = ui.text_input("name", edit typed)
    if typed != name { app.dialog = :naming(typed) }
    if is_entered {
      match app.family.name_problem(typed) {
        some(problem) => app.notice = problem.message
        none => app.dialog = :choosing_stage(typed)
      }
    }

    ui.label(app.notice, style: styles.warning)
    if ui.is_pressed(:escape, help: "cancel") { app.dialog = none }
    ui.key_help()
  })
}

fn stage_dialog(edit app: App, name: Str) {
  ui.dialog("stage", "Where should {name} start?", () => {
    for index, stage in Stage.all {
      ui.label(" {index + 1}  {stage.title}")
      if ui.is_pressed(:char(Char(u8('1' + index)))) {
        app.family.add(name, stage) catch _ { panic("the name was checked when it was typed") }
        app.selected_player = app.family.players.size - 1
        app.dialog = none
      }
    }

    ui.text("\nPress a number. It's only a first guess.", style: styles.muted)
    if ui.is_pressed(:escape, help: "cancel") { app.dialog = none }
    ui.key_help()
  })
}

fn forget_dialog(edit app: App, name: Str) {
  ui.dialog("forget", "Forget {name}?", () => {
    ui.text("Their levels will be lost. To have them sit out a game, press Space instead.")
    if ui.is_pressed(:char('y'), help: "forget") {
      app.family.forget(name)
      app.dialog = none
    }

    if ui.is_pressed(:escape, help: "keep") { app.dialog = none }
    ui.key_help()
  })
}
