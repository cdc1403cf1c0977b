import ./driver { Driver }
import ./family { Stage }

const japan = "Places,medium,What is the capital of Japan?,Tokyo,Kyoto|Osaka|Seoul"
const snow = "Places,easy,What color is snow?,white,"
const up = "\x1b[A"
const down = "\x1b[B"

// One new player has started a game of one round.
fn first_turn(stage: Stage, rows: [Str]) -> Driver {
  var quiz = Driver.with_rows(rows)
  expect quiz.press("aAda\r{Int(stage) + 1}---------\r").contains("Ada, your turn")
  quiz
}

// With no choices, the question has to be typed.
fn expect_asked(take quiz: Driver, prompt: Str, choices: [Text], percent: Int) {
  screen = quiz.press("")
  expect screen.contains(prompt) and screen.contains("your chance is about {percent}%")
  expect quiz.choices().sorted() == choices.sorted() and not screen.contains("●")
  expect screen.contains("Type your answer") == choices.is_empty()
}

test "an older child gets as many choices as the wrong answers allow, if that's fair" {
  (wrong, percent) = each(("Kyoto|Osaka|Seoul", 63), ("Kyoto|Osaka", 67), ("Kyoto", 76))
  row = japan.replace("Kyoto|Osaka|Seoul", wrong)
  choices = "Tokyo|{wrong}".split('|').map(choice => copy choice)
  expect_asked(first_turn(:older_child, [row, snow]), "Japan", choices, percent)
}

test "without wrong answers, he types it" {
  bare = japan.replace("Kyoto|Osaka|Seoul", "")
  expect_asked(first_turn(:older_child, [bare, snow]), "Japan", [], 51)
}

test "a child gets two choices when more would be unfair, unless she can type another question" {
  expect_asked(first_turn(:child, [japan]), "Japan", ["Tokyo", "Kyoto"], 66)
  france = "Places,3,What is the capital of France?,Paris,Rome|Lyon|Madrid"
  expect_asked(first_turn(:child, [japan, france]), "France", [], 70)
}

test "with nothing fair, the way that's nearest to 70% is used" {
  lake = "Places,8,What is the deepest lake in the world?,Baikal,Superior|Victoria|Titicaca"
  expect_asked(first_turn(:little, [lake]), "deepest lake", ["Baikal", "Superior"], 51)
}

test "a repeated question has only its first row's wrong answers" {
  bare = japan.replace("Kyoto|Osaka|Seoul", "")
  other = japan.replace("Kyoto|Osaka|Seoul", "Nara")
  expect_asked(first_turn(:older_child, [bare, japan]), "Japan", [], 51)
  expect_asked(first_turn(:older_child, [other, japan]), "Japan", ["Tokyo", "Nara"], 76)
}

test "a pick is shown, learned from at its own chance, and can be overruled" {
  var right = first_turn(:older_child, [japan, snow])
  screen = right.pick("Tokyo")
  expect screen.contains("A point to Ada") and screen.contains("Ada is now level 5.5 in PLACES")

  var wrong = first_turn(:older_child, [japan, snow])
  mark = wrong.pick("Osaka")
  expect mark.contains("Ada is now level 1.5 in PLACES")
  for shown in [mark, wrong.press("r")] {
    expect shown.contains("Ada picked from four choices: Osaka")
  }

  overruled = wrong.press("\x1bo")
  expect overruled.contains("gives Ada the point") and overruled.contains("now level 5.5")
  expect wrong.app.record() == right.app.record() and wrong.press("\r").contains("1 of 1")
}

test "Enter with none selected and typing do nothing, and a wrong pick is never close" {
  var quiz =
    first_turn(:child, ["Places,5,Of which country is Dublin the capital?,Ireland,Iceland"])
  asking = quiz.press("")
  expect quiz.choices().size == 2
  for keys in ["\r", "ireland\r", "or q12\r"] { expect quiz.press(keys) == asking }
  mark = quiz.pick("Iceland")
  expect mark.contains("Not this time") and not mark.contains("So close")
}

test "Up and Down select, and stop at the ends" {
  (keys, at) = each((down, 0), (up, 3), (down + up, 0), (up + up, 2), (down.repeat(9), 3))
  var quiz = first_turn(:older_child, [japan])
  choices = quiz.choices()
  screen = quiz.press(keys)
  expect screen.count("●") == 1 and screen.contains("● {choices[at]}") and quiz.choices() == choices
  expect quiz.press("\r").contains("four choices: {choices[at]}")
}

test "Tab passes, even if a choice is selected" {
  var quiz = first_turn(:older_child, [japan])
  screen = quiz.press(each("", down) + "\t")
  expect screen.contains("Ada passed.") and not screen.contains("picked")
  expect screen.contains("Ada is now level 1.5")
}

test "the keys leave the choices alone while the table decides whether to finish early" {
  var quiz = Driver.with_rows([japan, snow])
  asking = quiz.press("aAda\r3--------\r" + down)
  expect quiz.press("\x1b").contains("Make round 1 the last?")
  _ = quiz.press(down + "\r\t")
  expect quiz.press("\x1b") == asking
}
