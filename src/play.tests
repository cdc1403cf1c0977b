import ./driver { Driver }
import ./estimate { Level }
import ./family { Stage }
import ./keyboard { ada_plays, add_player, down, escape, start_game, up }
import ./question { Question }

// Ada and Uncle have started a game of two rounds.
fn short_game() -> Driver {
  var quiz = Driver.new()
  expect quiz.press(
    add_player("Ada", :child) + add_player("Uncle", :champion) + start_game(rounds: 2)
  ).contains("Round 1 of 2")
  quiz
}

test "a game is played to its end, and the next one starts with someone else" {
  var quiz = short_game()
  expect quiz.press("").contains("Ada, your turn")
  expect quiz.answer_rightly().contains("Right! A point to Ada.")
  expect quiz.press("\rquill\r").contains("Uncle said: quill")
  expect quiz.press("\r").contains("Round 2 of 2")
  expect quiz.press("\t").contains("Uncle passed.")
  expect quiz.press("\r\t\r\r\r").contains("Ada wins!")
  expect quiz.press(escape).contains("Uncle's level by subject")
  expect quiz.app.family.player("Uncle").overall.answers == 2
  expect quiz.press("\r").contains("Uncle, your turn")
}

test "Enter with nothing typed doesn't cost a turn" {
  var quiz = short_game()
  expect quiz.press("\r \r").contains("Ada, your turn")
}

test "a spelling slip is called close, and scores only if the table takes it" {
  var quiz = Driver.new([Question("Places", "Where is Hekla?", ["Iceland"], 3)])
  expect quiz.press(ada_plays(:child, rounds: 1) + "Ireland\r").contains("✗ So close!")
  expect quiz.press("\r").contains("0 of 1")
  expect quiz.press("ro" + escape).contains("1 of 1")
}

test "a game can be cut short, and a tie is shared" {
  var quiz = short_game()
  expect quiz.press(escape).contains("Make round 1 the last?")
  expect quiz.press(escape).contains("Round 1 of 2")
  expect quiz.press(escape + "y").contains("Round 1 of 1")
  expect quiz.press("\t\r").contains("Uncle, your turn")
  expect quiz.press("\t\r").contains("Ada and Uncle share the win!")
}

test "made-up questions are of both subjects, and last a long game at a large table" {
  var quiz = Driver.new()
  for number in 1..=20 { _ = quiz.press(add_player("P{number}", :adult)) }
  first = quiz.press(start_game(rounds: 50))
  expect first.contains("Round 1 of 50")
  second = quiz.press("\t\r".repeat(20))
  expect (first + second).contains("╭ WORDS") and (first + second).contains("╭ ARITHMETIC")
}

test "a game doesn't start without a player" {
  var quiz = Driver.new()
  expect quiz.press("\r").contains("Nobody is playing yet.")
}

test "the scoreboard follows the turn around a large table" {
  var quiz = Driver.new()
  for number in 1..=30 { _ = quiz.press(add_player("P{number}", :adult)) }
  screen = quiz.press("\r" + "\t\r".repeat(29))
  expect screen.contains("P30, your turn") and screen.contains("│ P30 ")
}

test "the scoreboard lights up whoever the turn belongs to, and a verdict has its mark's color" {
  var quiz = short_game()
  _ = quiz.press("\t")
  expect quiz.shown_in(styles.title).has("Ada") and not quiz.shown_in(styles.title).has("Uncle")
  expect quiz.shown_in(styles.wrong).has("✗ Ada passed.")
  _ = quiz.press("o")
  expect quiz.shown_in(styles.right).has("✓ The table gives Ada the point.")
  _ = quiz.press("\r")
  expect quiz.shown_in(styles.title).has("Uncle") and not quiz.shown_in(styles.title).has("Ada")
}

test "in a long game the scoreboard shows the latest marks, and counts them all" {
  var quiz = Driver.new()
  expect quiz.press(ada_plays(:child, rounds: 30)).contains("Round 1 of 30")
  screen = quiz.press("\to\r" + "\t\r".repeat(22) + "\to")
  expect screen.contains("│ " + "✗".repeat(20) + "✓  │")
  expect screen.contains("│ Ada                 2  │")
}

test "the table overrules a mark, and can change its mind" {
  var quiz = short_game()
  expect quiz.press("elephant\r").contains("Ada is now level <1")
  marked = copy quiz.app.record()
  screen = quiz.press("o")
  expect screen.contains("The table gives Ada the point.")
    and screen.contains("Ada is now level 4.2")
  expect quiz.press("o").contains("Not this time.") and quiz.app.record() == marked
}

test "an earlier mark can be overruled after the end, which changes the winner" {
  var quiz = short_game()
  _ = quiz.answer_rightly()
  expect quiz.press("\rnope\r\r\t\r\t\r").contains("Ada wins!")
  expect quiz.press("r" + up + up).contains("Uncle said: nope")
  expect quiz.press("o" + up + "o").contains("The table takes the point back.")
  expect quiz.press(escape).contains("Uncle wins!")
}

test "while a question is waiting, o and r are just letters" {
  var quiz = short_game()
  expect quiz.press("\t\ror\r").contains("Uncle said: or")
}

test "whatever keys are pressed, results are shown only after equal turns" (choices: List<u8>) {
  var quiz = short_game()
  for choice in choices.first_items(100) {
    events = quiz.session.active_events()
    quiz.session.send_event(events[Int(choice) % events.size])
    if quiz.press("").contains("Final scores") {
      game = quiz.app.playing?.game else panic("the results are a game's")
      for seat in 0..game.seats.size {
        expect game.turns.count(turn => turn.seat == seat) == game.rounds
      }
    }
  }
}

test "a very long question scrolls, and can still be answered" {
  var quiz = Driver.new([Question("Riddles", "word ".repeat(300) + "END?", ["yes"], 3)])
  screen = quiz.press(ada_plays(:child, rounds: 1))
  expect screen.contains("Type your answer") and not screen.contains("END?")
  expect quiz.press(down.repeat(40)).contains("END?")
  expect quiz.press("yes\r").contains("A point to Ada.")
}

test "the review can show the answer to a long question" {
  var quiz = Driver.new([Question("Riddles", "word ".repeat(60) + "END?", ["yes"], 3)])
  expect quiz.press(ada_plays(:child, rounds: 1) + "yse\rr").contains("The marks so far")
  expect quiz.look_around().contains("The answer: yes")
}

// Returns the screen on which a new player, who starts at this stage, is first asked.
fn first_question(stage: Stage, levels: [Level]) -> Text {
  var quiz = Driver.new(levels.map(level => Question("Art", "Card {level}", ["yes"], level)))
  quiz.press(ada_plays(stage, rounds: 1))
}

test "with no fair question, a teenager gets a 96% chance and not a 32% one" {
  expect first_question(:teenager, [2, 7]).contains("Level 2.0 question · your chance is about 96%")
}

test "with no fair question, an older child gets a 51% chance and not a 92% one" {
  expect first_question(:older_child, [2, 5])
    .contains("Level 5.0 question · your chance is about 51%")
}

test "of two questions that would both show 99%, the nearer in level is dealt" {
  screen = first_question(:champion, each([1, 2], [2, 1]))
  expect screen.contains("Level 2.0 question · your chance is about 99%")
}

test "a minus sign decides the point, and the level" {
  (typed, level, score) = each(("x", "2.2", 0), (each("-x", "- x", "−x"), "6.2", 1))
  var quiz = Driver.with_rows(["Maths,5,Simplify 2x - 3x,-x,"])
  expect quiz.press(ada_plays(:teenager, rounds: 1) + "{typed}\r")
    .contains("Ada is now level {level} in MATHS")
  expect quiz.press("\r").contains("{score} of 1")
}

test "a file with tabs is played, and its last round can't be finished early" {
  text = "subject\tdifficulty\tquestion\tanswer\n"
    + "Places\tMEDIUM\tWhere is Delft, roughly?\tHolland|The Netherlands\n"
  var quiz = Driver.with_file(text)
  asking = quiz.press(ada_plays(:teenager, rounds: 1))
  expect asking.contains("Where is Delft, roughly?")
  expect asking.contains("Level 5.0 question · your chance is about 70%")
  expect not asking.contains("finish early") and quiz.press(escape) == asking

  mark = quiz.press("netherlands\r")
  expect mark.contains("A point to Ada") and mark.contains("Ada is now level 6.2 in PLACES")
  expect mark.contains("The answer: Holland, or The Netherlands")
}
