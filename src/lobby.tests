import ./driver { Driver }
import ./family { Stage }
import ./keyboard { add_player, escape, set_rounds, up }
import ./question { Question }

test "a player is added with a name and a starting level" {
  var quiz = Driver.new()
  expect quiz.press("").contains("Nobody yet")
  expect quiz.press("aQuentin q\r").contains("Where should Quentin q start?")
  expect quiz.press("2").contains("[x]   Quentin q")
  expect not quiz.session.has_quit()
}

test "a name that's taken is refused" {
  var quiz = Driver.new()
  expect quiz.press(add_player("Ada", :little) + "aada\r")
    .contains("Someone already has that name.")
  expect not quiz.press(escape).contains("Someone already")
  expect quiz.app.family.players.size == 1
}

test "a player can sit out, and is forgotten only after a yes" {
  var quiz = Driver.new()
  expect quiz.press(add_player("Ada", :little) + add_player("Bob", :adult) + " ")
    .contains("[ ]   Bob")
  expect quiz.press("f" + escape).contains("Bob")
  expect not quiz.press("fy").contains("Bob")
  expect quiz.press(" ").contains("[ ]   Ada")
}

// The last word in this player's row of the list.
fn picks(screen: Str, name: Str) -> Str? {
  row = try screen.lines().first_where(line => line.contains("]   {name} "))
  row.cut_text("││").0.words().last()
}

test "only a Little one starts as a player who'd rather pick, and c changes the selected player" {
  stage = each(Stage.all)
  (at_first, after_c) = if stage is :little { ("yes", "no") } else { ("no", "yes") }
  var quiz = Driver.new()
  expect picks(quiz.press("c" + add_player("Bob", :adult) + add_player("Cecil", stage)), "Cecil")
    == at_first
  screen = quiz.press("c")
  expect picks(screen, "Cecil") == after_c and picks(screen, "Bob") == "no"
  expect picks(quiz.press("c"), "Cecil") == at_first
}

test "the selected player's level is shown for each subject" {
  var quiz = Driver.new()
  expect quiz.press(add_player("Ada", :child)).contains("Ada hasn't played yet.")
  quiz.app.family.learn("Ada", Question("Space", "Which planet is red?", ["Mars"], 3), true, :typed)
  expect quiz.press("").lines().any(line => line.contains("SPACE") and line.contains("4.2"))
}

test "the keys fit on one row, even with levels to scroll" {
  var quiz = Driver.new()
  _ = quiz.press(add_player("Ada", :child))
  quiz.app.family.learn("Ada", Question("Space", "Which planet is red?", ["Mars"], 3), true, :typed)
  expect quiz.press("").lines().any(line => line.contains("scrolls") and line.contains("q quit"))
}

test "the keys and the levels by subject follow the selection" {
  var quiz = Driver.new()
  _ = quiz.press(add_player("Ada", :child) + add_player("Bob", :adult) + add_player("Cy", :little))
  quiz.app.family.learn("Bob", Question("Space", "Which planet is red?", ["Mars"], 6), true, :typed)
  screen = quiz.press(up)
  expect screen.contains("Bob's level by subject")
  expect screen.lines().any(line => line.contains("SPACE") and line.contains("7.2"))
  _ = quiz.press(" ")
  expect quiz.app.family.playing() == ["Ada", "Cy"]
  expect quiz.press("f").contains("Forget Bob?")
  _ = quiz.press("y")
  expect quiz.app.family.players.keys() == ["Ada", "Cy"]
}

test "too few questions are refused, until generated ones are added" {
  var quiz = Driver.new([Question("Space", "Which planet is red?", ["Mars"], 3)])
  expect quiz.press(add_player("Ada", :child) + "\r")
    .contains("That takes 10 questions, and you have 1.")
  expect quiz.press("g").contains("1 of your own, with arithmetic and words")
  expect quiz.press("\r").contains("Round 1 of 10")
}

test "a game that's refused doesn't use up a turn at going first" {
  var quiz = Driver.new([Question("Space", "Which planet is red?", ["Mars"], 3)])
  expect quiz.press(add_player("Ada", :child) + add_player("Bob", :adult) + "\r")
    .contains("That takes 20 questions")
  expect quiz.press("g\r").contains("Ada, your turn")
}

test "a refusal goes once its advice has been taken" {
  var quiz = Driver.new([Question("Space", "Which planet is red?", ["Mars"], 3)])
  expect quiz.press(add_player("Ada", :child) + "\r").contains("That takes 10 questions")
  expect not quiz.press(set_rounds(1)).contains("That takes 10 questions")
}

table LobbyKey | keys: Str {
  play         | "\r"
  in_or_out    | " "
  more_rounds  | "+"
  fewer_rounds | "-"
  generated    | "g"
  forget       | "fy"
}

test "a refusal is on the screen only while Enter would get the same one" {
  var quiz = Driver.new([Question("Space", "Which planet is red?", ["Mars"], 3)])
  _ = quiz.press(add_player("Ada", :child) + add_player("Bob", :adult) + set_rounds(2))
  for step in [LobbyKey.play, each(LobbyKey.all), each(LobbyKey.all), each(LobbyKey.all)] {
    screen = quiz.press(step.keys)
    if quiz.app.playing is not none { return }
    if step is :play or screen.contains("That takes") or screen.contains("Nobody is playing") {
      var retried = copy quiz.app
      retried.start_game()
      expect retried.playing is none and screen.contains(retried.notice)
    }
  }
}

test "= adds a round, - stops at one, and with no file g changes nothing" {
  var quiz = Driver.new()
  expect quiz.press("=").contains("Rounds     11 ")
  lobby = quiz.press("-".repeat(12))
  expect lobby.contains("Rounds     1 ") and lobby.contains("Questions  Arithmetic and words ")
  expect quiz.press("g") == lobby and quiz.app.uses_generated
}

test "nobody is added with a blank name, or without a starting level" {
  var quiz = Driver.new()
  expect quiz.press("a  \r").contains("Type a name first.")
  asking = quiz.press("Ada\r")
  expect asking.contains("Ada start?")
  expect quiz.press("7") == asking and quiz.press("0") == asking
  lobby = quiz.press(escape)
  expect lobby.contains("Nobody yet.") and not lobby.contains("start?")
}
