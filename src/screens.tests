// Plays by the keys alone, beside a scorekeeper who keeps notes by name and knows nothing of seats.
// Every line of every panel has to say what those notes do.
import unicode
import ./driver { Driver }
import ./estimate { chance, level_text }
import ./family { Family, Stage }
import ./fixtures { numbered }
import ./keyboard { ada_plays, add_player, ctrl_n, escape, set_rounds, start_game, up }
import ./question { Question }
import ./way { Way }

const names = ["Ada", "Bob", "Cy", "Di"]
const results_bar_width = 21
const review_rows = 11
const card_count = 20

table Reply | keys: Str {
  right     | "maybe"
  slip      | "mabye"
  miss      | "no"
  pass      | ""
}

// The first is one slip from the answer.
const wrong_answers: List<Text> = ["mabye", "no", "never"]

data Note { name: Text, question: Question, way: Way, reply: Reply, is_overruled: Bool = false }

fn Note.is_right(self) -> Bool {
  if @reply is :right { not @is_overruled } else { @is_overruled }
}

// With two choices, the only wrong one is the slip.
fn Note.given(self) -> Str {
  if @reply is :miss and @way is :two { Reply.slip.keys } else { @reply.keys }
}

fn Note.tick(self) -> Str {
  if @is_right() { "✓" } else { "✗" }
}

fn Note.lines(self) -> List<Text> {
  verdict = match (@reply, @is_overruled) {
    (:right, true) => "✗ The table takes the point back."
    (_, true) => "✓ The table gives {@name} the point."
    (:right, false) => "✓ Right! A point to {@name}."
    (:slip, false) if @way is :typed => "✗ So close! Press o if the table will take it."
    (:slip | :miss, false) => "✗ Not this time."
    (:pass, false) => "✗ {@name} passed."
  }

  var lines: List<Text> = [verdict, @question.prompt]
  verb = match @way {
    :typed => "said"
    :four => "picked from four choices"
    :three => "picked from three choices"
    :two => "picked from two choices"
  }

  if @reply is not :pass { lines.push("{@name} {verb}: {@given()}") }
  lines + ["The answer: maybe"]
}

// `order` is the order of play in the first round, and `seen` has the wording of every question
// that has been on the screen.
type Scorekeeper {
  start: Family,
  order: List<Text>,
  rounds: Size,
  notes: List<Note> = [],
  seen: List<Text> = [],
  swaps: Size = 0,
}

fn Scorekeeper.is_done(self) -> Bool { @notes.size == @rounds * @order.size }

fn Scorekeeper.next_up(self) -> Text {
  @order[(@notes.size / @order.size + @notes.size) % @order.size]
}

fn Scorekeeper.heading(self) -> Text { "Round {@notes.size / @order.size + 1} of {@rounds}" }

fn Scorekeeper.score(self, name: Str) -> Int {
  @notes.count(note => note.name == name and note.is_right())
}

fn Scorekeeper.record(self) -> Family {
  var family = copy @start
  for note in @notes {
    family.learn(note.name, note.question, note.is_right(), note.way)
  }

  family
}

fn Scorekeeper.scoreboard(self) -> List<Text> {
  var lines = List<Text>()
  for name in @order {
    lines.push("{name} {@score(name)}")
    ticks = @notes.filter(note => note.name == name).map(note => note.tick())
    if not ticks.is_empty() { lines.push(ticks.join("")) }
  }

  lines
}

// `choices` are in the order that they're shown.
fn Scorekeeper.question_panel(self, question: Question, choices: [Text]) -> List<Text> {
  record = @record()
  difficulty = record.difficulty(question)
  var percent: Int = chance(record.player(@next_up()).strength(question.subject) - difficulty)
  var lines: List<Text> = ["{@next_up()}, your turn", question.prompt]
  if choices.is_empty() {
    lines.push("› Type your answer, then Enter")
  } else {
    expect choices.sorted() == (wrong_answers[..choices.size - 1] + ["maybe"]).sorted()
    lines += choices.map(choice => "○ {choice}")
    percent = (F64(percent) + F64(100 - percent) / F64(choices.size)).round().to_int_clamped(0, 99)
  }

  lines + ["Level {level_text(difficulty)} question · your chance is about {percent}%"]
}

fn Scorekeeper.mark_panel(self) -> List<Text> {
  note = @notes[@notes.size - 1]
  strength = @record().player(note.name).strength(note.question.subject)
  var lines = note.lines()
  lines.push("{note.name} is now level {level_text(strength)} in {note.question.subject}.")
  if not @is_done() { lines.push("Next up: {@next_up()}") }
  lines
}

fn Scorekeeper.review_panels(self, selected: Size) -> List<Text> {
  rows = @notes.map(note => {
    suffix = if note.is_overruled { " overruled" } else { "" }
    "{note.tick()} {note.name} {note.question.prompt}{suffix}"
  })

  // The list opens at its end, and scrolls up only as far as the selection takes it.
  top = min(selected, max(rows.size - review_rows, 0))
  rows[top..].first_items(review_rows) + @notes[selected].lines()
}

fn Scorekeeper.results_panel(self) -> List<Text> {
  winners = @order.filter(name => @order.all(other => @score(other) <= @score(name)))
  var lines: List<Text> = [
    match winners {
      [a] => "★ {a} wins!"
      [a, b] => "★ {a} and {b} share the win!"
      [a, b, c] => "★ {a}, {b} and {c} share the win!"
      else => "★ {winners[0]}, {winners[1]}, {winners[2]} and {winners[3]} share the win!"
    },
  ]
  for score in reverse 0..=@rounds {
    filled = results_bar_width * score / @rounds
    bar = "█".repeat(filled) + "░".repeat(results_bar_width - filled)
    for name in @order {
      if @score(name) == score { lines.push("{name} {bar} {score} of {@rounds}") }
    }
  }

  lines
}

// The lines of the panel on the left (0) or the right (1), without blank ones, extra spaces or a
// scroll bar.
fn panel(screen: Str, side: Size) -> List<Text> {
  rows = screen.lines().filter(line => line.starts_with("│"))
  rows
    .map(row => row.split_text("││").list()[side].replace("│", "").replace("┃", ""))
    .map(line => unicode.words(line).join(" "))
    .filter(line => not line.is_empty())
}

fn expect_screen(screen: Str, main: [Text], keeper: Scorekeeper) {
  expect panel(screen, 0) == main
  expect panel(screen, 1) == keeper.scoreboard()
}

// Opens the review, overrules a mark, and returns the screen that the table goes back to.
fn review(edit quiz: Driver, edit keeper: Scorekeeper, turns_ago: Size) -> Text {
  at = keeper.notes.size - 1 - turns_ago % keeper.notes.size
  screen = quiz.press("r" + up.repeat(keeper.notes.size - 1 - at))
  expect panel(screen, 0) == keeper.review_panels(at)
  keeper.notes[at].is_overruled = not keeper.notes[at].is_overruled
  expect panel(quiz.press("o"), 0) == keeper.review_panels(at)
  quiz.press(escape)
}

// What happens in one turn. `reviews` says how many turns ago the mark that's reviewed was given.
data Move { swaps: FewSwaps = 0, reply: Reply, overrules: Bool = false, reviews: u8? = none }
type FewSwaps = Int where 0 <= it <= 2

// Presses keys that bring up a new question, and returns it.
fn next_question(edit quiz: Driver, edit keeper: Scorekeeper, keys: Str) -> Question {
  asking = quiz.press(keys)
  question = quiz.app.playing?.game.question else panic("a question is being asked")
  expect asking.contains(keeper.heading()) and asking.contains("╭ {question.subject} ")
  expect_screen(asking, keeper.question_panel(question, quiz.choices()), keeper)
  expect not keeper.seen.has(question.wording)
  keeper.seen.push(question.wording)
  question
}

fn play_turn(edit quiz: Driver, edit keeper: Scorekeeper, move: Move) {
  var question = next_question(edit quiz, edit keeper, "\r")
  for _ in 0..move.swaps {
    if keeper.swaps + keeper.rounds * keeper.order.size < card_count {
      question = next_question(edit quiz, edit keeper, ctrl_n + "y")
      keeper.swaps += 1
    } else {
      expect quiz.press(ctrl_n + "y").contains("No question to spare")
      _ = quiz.press(escape)
    }
  }

  (heading, choices) = (keeper.heading(), quiz.choices())
  way = Way.all.first_where(way => way.choice_count == choices.size) else panic("it's 0, 2, 3 or 4")
  note = Note { name: keeper.next_up(), question, way, reply: move.reply }
  keeper.notes.push(note)
  marked = if move.reply is :pass {
    quiz.press("\t")
  } else if way is :typed {
    quiz.press("{note.given()}\r")
  } else {
    quiz.pick(note.given())
  }

  expect marked.contains(heading) and marked.contains("╭ {question.subject} ")
  expect_screen(marked, keeper.mark_panel(), keeper)

  if move.overrules {
    keeper.notes[keeper.notes.size - 1].is_overruled = true
    expect_screen(quiz.press("o"), keeper.mark_panel(), keeper)
  }

  if move.reviews is some(turns_ago) {
    screen = review(edit quiz, edit keeper, turns_ago)
    expect_screen(screen, keeper.mark_panel(), keeper)
  }
}

// Plays a game, going through `moves` again if they run out, and then goes back to the players.
fn play_game(edit quiz: Driver, order: [Text], moves: [Move]) {
  var keeper = Scorekeeper { start: quiz.app.family, order, rounds: quiz.app.rounds }
  while not keeper.is_done() {
    play_turn(edit quiz, edit keeper, moves[keeper.notes.size % moves.size])
  }

  expect_screen(quiz.press("\r"), keeper.results_panel(), keeper)
  screen = review(edit quiz, edit keeper, moves.size)
  expect_screen(screen, keeper.results_panel(), keeper)

  record = keeper.record()
  rows = record.players.map((name, player) => {
    picks = if player.prefers_choices { "yes" } else { "no" }
    "[x] {name} {level_text(player.overall.points)} {picks}"
  })

  expect panel(quiz.press(escape), 0)[1..=order.size] == rows
  expect quiz.app.family.players == record.players and quiz.app.family.questions == record.questions
  expect quiz.app.family.recent == keeper.start.recent + keeper.seen
}

// Of the twenty, eight are always typed, and the others have one, two or three wrong answers.
fn card(index: Size) -> Question {
  question = Question("subject {index % 3}", "Card {index}", ["maybe"], index % 10 + 1)
  if index < 8 {
    question
  } else {
    question.with_choices("maybe", wrong_answers[..index % 3 + 1])
  }
}

// The second game has another opener, so its seats aren't in the order of the list of players.
fn play_evening(stages: [Stage], rounds: Size, moves: [Move]) {
  var quiz = Driver.new(List.filled_by(card_count, index => card(index)))
  for index, stage in stages { _ = quiz.press(add_player(names[index], stage)) }
  _ = quiz.press(set_rounds(rounds))
  order: List<Text> = names[..stages.size].map(name => copy name)
  play_game(edit quiz, order, moves)
  play_game(edit quiz, order[1..] + order[..1], moves)
}

test "three players with different levels and scores each see their own" {
  play_evening([:little, :adult, :champion], 3, [
    Move { reply: :miss },
    Move { reply: :right },
    Move { reply: :slip, overrules: true },
    Move { reply: :right, reviews: 2 },
    Move { reply: :pass },
    Move { reply: :slip },
    Move { reply: :right },
  ])
}

test "a review that's too long for its panel scrolls with the selection" {
  play_evening([:little, :child, :adult, :champion], 3, [
    Move { reply: :miss, reviews: each(0, 11) },
  ])
}

test "a table that swaps until there's nothing to spare still has all of its turns" {
  play_evening([:little, :child, :adult, :champion], 3, [
    Move { swaps: 2, reply: :right },
    Move { swaps: 1, reply: :miss, reviews: 1 },
  ])
}

type Stages = List<Stage> where 1 <= it.size <= 4
type Moves = List<Move> where not it.is_empty()

type FewRounds = Int where 1 <= it <= 3

test "every screen agrees with the scorekeeper" (stages: Stages, rounds: FewRounds, moves: Moves) {
  play_evening(stages, rounds, moves)
}

fn expect_in_reach(edit quiz: Driver, words: [Text]) {
  seen = quiz.look_around()
  expect words.filter(word => not seen.contains(word)) == []
}

test "every word of a turn can be brought into sight, however long it is" {
  (prompt, typed, answer) =
    (numbered("Q", each(1, 70, 200)), numbered("T", each(1, 40)), numbered("A", each(1, 70)))
  var quiz = Driver.new([Question("Riddles", prompt.join(" "), [answer.join(" ")], 3)])
  _ = quiz.press(ada_plays(:child, rounds: 1))
  expect_in_reach(edit quiz, prompt)
  _ = quiz.press(typed.join(" ") + "\r")
  expect_in_reach(edit quiz, prompt + typed + answer)
  _ = quiz.press("r")
  expect_in_reach(edit quiz, prompt + typed + answer)
}

test "every subject and every player's result can be brought into sight, however many there are" {
  count = each(1, 16, 30)
  (players, subjects) = (numbered("P", count), numbered("S", count))
  var quiz = Driver.new(subjects.map(subject => Question(subject, subject, ["yes"], 3)))
  for name in players { _ = quiz.press(add_player(name, :child)) }
  _ = quiz.press(start_game(rounds: 1) + "\t\r".repeat(count))
  expect_in_reach(edit quiz, players.map(name => "│  {name}   "))

  for question in quiz.app.loaded.questions {
    quiz.app.family.learn(players[count - 1], question, true, :typed)
  }

  quiz.app.playing = none
  expect_in_reach(edit quiz, subjects)
}
