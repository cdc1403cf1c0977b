// Swapping a spoiled question, by the keys.
import ./driver { Driver, first_turn }
import ./family { Family, Stage }
import ./fixtures { moo }
import ./keyboard {
  add_player, choose_stage, ctrl_n, cut_line, down, escape, left, paste_cut, right, set_rounds,
  undo, up,
}

const france = "Places,3,What is the capital of France?,Paris,"
const boot = "Places,4,Which country is shaped like a boot?,Italy,Spain|Greece|Portugal"
const quack = "Animals,1,Which bird says quack?,duck,owl|hen|crow"

test "a swapped question leaves no trace but among the recent ones, and the turn goes on" {
  var quiz = first_turn(:child, [france, boot])
  before = copy quiz.app.record()
  asking = quiz.press("par")
  expect asking.contains("France") and asking.contains("about 70%")
  expect quiz.press(ctrl_n).contains("Swap this question?")

  swapped = quiz.press("y")
  for words in ["Round 1 of 1", "Ada, your turn", "│ Ada                 0  │", "boot", "63%"] {
    expect swapped.contains(words)
  }

  expect quiz.choices().sorted() == ["Greece", "Italy", "Portugal", "Spain"]
  expect quiz.app.record() == Family { ..before, recent: ["what is the capital of france?"] }

  (mark, results, review) = (quiz.pick("Italy"), quiz.press("\r"), quiz.press("r"))
  expect mark.contains("Ada is now level 4.5 in PLACES") and results.contains("1 of 1")
  expect review.contains("boot")
  for screen in [swapped, mark, results, review] {
    expect not ["France", "Paris", "✗"].any(words => screen.contains(words))
  }

  expect quiz.app.record().questions.keys() == ["which country is shaped like a boot?"]
}

test "Esc goes back to what was typed, with the cursor where it was" {
  (typed, rest) = each(("par", "is"), ("pis" + left + left, "ar"))
  var quiz = first_turn(:child, [france, boot])
  (asking, before) = (quiz.press(typed), copy quiz.app.record())
  expect quiz.press(ctrl_n + each("", "n\r\t" + ctrl_n)).contains("Swap this question?")
  expect quiz.press(escape) == asking and quiz.app.record() == before
  expect quiz.press(rest + "\r").contains("A point to Ada")
}

test "Esc goes back to the same choices, with the same one selected" {
  var quiz = first_turn(:little, [moo, quack])
  asking = quiz.press(down.repeat(each(0..=4)))
  expect quiz.press(ctrl_n + each("", down + "\r\t")).contains("Swap this question?")
  expect quiz.press(escape) == asking
}

test "after a swap the other question has its own choices, and none is selected" {
  var quiz = first_turn(:little, [moo, quack])
  (prompt, choices) = if quiz.press(down).contains("moo") {
    ("quack", "crow duck hen owl")
  } else {
    ("moo", "cow duck pig sheep")
  }

  swapped = quiz.press(ctrl_n + "y")
  expect swapped.contains(prompt) and swapped.contains("about 78%") and not swapped.contains("●")
  expect quiz.choices().sorted().join(" ") == choices and quiz.press("\r") == swapped
}

test "nothing that was typed carries over, even by undoing" {
  var quiz = first_turn(:child, [france, "Places,3,What is the capital of Peru?,Lima,"])
  swapped = quiz.press(each("par", "par" + cut_line) + ctrl_n + "y")
  expect swapped.contains("Type your answer") and quiz.press("\r" + undo + paste_cut) == swapped
}

test "a long question starts from its top, though the swapped one was scrolled" {
  (stage, arrow) = each((Stage.child, down), (Stage.older_child, right))
  level = if stage is :child { 3 } else { 5 }
  rows = ["A", "B"].map(name => "Art,{level},START {"word ".repeat(300)}{name}?,yes,a|b|c")
  var quiz = first_turn(stage, rows.map(row => row[..]))
  scrolled = quiz.press(arrow.repeat(3))
  expect not scrolled.contains("START") and quiz.press(ctrl_n + escape) == scrolled
  expect quiz.press(ctrl_n + "y").contains("START")
}

test "a swap is refused if there wouldn't be a question for every turn" {
  var quiz = first_turn(:child, [france, boot, moo, quack], rounds: 2)
  asking = quiz.press((ctrl_n + "y").repeat(2) + down)
  before = copy quiz.app.record()
  expect before.recent.size == 2
  refusal = quiz.press(ctrl_n)
  expect refusal.contains("No question to spare") and quiz.press("y") == refusal
  expect quiz.press(escape) == asking and quiz.app.record() == before
  expect quiz.press("\t\r" + ctrl_n).contains("No question to spare")
  expect quiz.press(escape + "\t\r").contains("0 of 2")
  expect Set.of(quiz.app.record().recent).size == 4
}

test "finishing early frees a question to swap" {
  var quiz = first_turn(:child, [france, boot], rounds: 2)
  expect quiz.press(ctrl_n).contains("No question to spare")
  expect quiz.press(escape + escape + "y" + ctrl_n + "y").contains("boot")
}

fn expect_ignored(edit quiz: Driver, keys: Str, place: Str) {
  (screen, record) = (quiz.press(keys), copy quiz.app.record())
  expect screen.contains(place) and not screen.contains("ctrl+n")
  expect quiz.press(ctrl_n) == screen and quiz.app.record() == record
}

test "Ctrl-N does nothing on any other screen" {
  var quiz = Driver.new()
  expect_ignored(edit quiz, add_player("Ada", :child) + "aBo", "new player's name")
  expect_ignored(edit quiz, "b\r" + choose_stage(:child) + up + set_rounds(2), "A Fair Family Quiz")
  expect_ignored(edit quiz, "\r" + escape, "Make round 1 the last?")
  expect_ignored(edit quiz, "y\t", "Ada passed.")
  expect_ignored(edit quiz, "\r\tr" + up, "The marks so far")
  expect_ignored(edit quiz, escape + "\r", "Final scores")
}

test "at a typed question, n and y are just letters" {
  var quiz = first_turn(:child, [france, boot])
  expect quiz.press("ny\r").contains("Ada said: ny")
}

test "the keys at a question include Ctrl-N, and fit on one row" {
  (stage, keys) = each((Stage.child, ""), (Stage.little, ""), (Stage.little, down))
  var quiz = first_turn(stage, [france, moo], rounds: 2)
  foot = quiz.press(keys).lines()[23]
  expect ["tab pass", "ctrl+n swap", "escape finish early"].all(key => foot.contains(key))
}
