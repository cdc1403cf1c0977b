import extra/term_ui as ui
import ./driver { Driver, first_turn }
import ./fixtures { moo, numbered }
import ./keyboard { down, escape, left, right, up }

const japan = "Places,medium,What is the capital of Japan?,Tokyo,Kyoto|Osaka|Seoul"
const snow = "Places,easy,What color is snow?,white,"

// With no choices, the question has to be typed.
fn expect_asked(take quiz: Driver, prompt: Str, choices: [Text], percent: Int) {
  screen = quiz.press("")
  expect screen.contains(prompt) and screen.contains("your chance is about {percent}%")
  expect quiz.choices().sorted() == choices.sorted() and not screen.contains("●")
  expect screen.contains("Type your answer") == choices.is_empty()
}

test "an older child gets as many choices as the wrong answers allow, if that's fair" {
  (wrong, percent) = each(("Kyoto|Osaka|Seoul", 63), ("Kyoto|Osaka", 67), ("Kyoto", 76))
  row = japan.replace("Kyoto|Osaka|Seoul", wrong)
  choices = "Tokyo|{wrong}".split('|').map(choice => copy choice)
  expect_asked(first_turn(:older_child, [row, snow]), "Japan", choices, percent)
}

test "without wrong answers, he types it" {
  bare = japan.replace("Kyoto|Osaka|Seoul", "")
  expect_asked(first_turn(:older_child, [bare, snow]), "Japan", [], 51)
}

test "a child gets two choices when more would be unfair, unless she can type another question" {
  expect_asked(first_turn(:child, [japan]), "Japan", ["Tokyo", "Kyoto"], 66)
  france = "Places,3,What is the capital of France?,Paris,Rome|Lyon|Madrid"
  expect_asked(first_turn(:child, [japan, france]), "France", [], 70)
}

test "with nothing fair, the way that's nearest to 70% is used" {
  lake = "Places,8,What is the deepest lake in the world?,Baikal,Superior|Victoria|Titicaca"
  expect_asked(first_turn(:little, [lake]), "deepest lake", ["Baikal", "Superior"], 51)
}

test "a Little one would rather pick, but types if that's the only fair way" {
  expect_asked(first_turn(:little, [moo]), "moo", ["cow", "pig", "duck", "sheep"], 78)
  expect_asked(first_turn(:little, [moo], toggles_picks: true), "moo", [], 70)
  expect_asked(first_turn(:little, [moo.trim_suffix("|duck|sheep")]), "moo", [], 70)
}

test "if every way is as unfair, the player's first is used" {
  expect_asked(first_turn(:champion, [moo]), "moo", [], 99)
  expect_asked(
    first_turn(:champion, [moo], toggles_picks: true),
    "moo",
    ["cow", "pig", "duck", "sheep"],
    99,
  )
}

test "a repeated question has only its first row's wrong answers" {
  bare = japan.replace("Kyoto|Osaka|Seoul", "")
  other = japan.replace("Kyoto|Osaka|Seoul", "Nara")
  expect_asked(first_turn(:older_child, [bare, japan]), "Japan", [], 51)
  expect_asked(first_turn(:older_child, [other, japan]), "Japan", ["Tokyo", "Nara"], 76)
}

test "a pick is shown, learned from at its own chance, and can be overruled" {
  var picked_right = first_turn(:older_child, [japan, snow])
  screen = picked_right.pick("Tokyo")
  expect screen.contains("A point to Ada") and screen.contains("Ada is now level 5.5 in PLACES")

  var picked_wrong = first_turn(:older_child, [japan, snow])
  mark = picked_wrong.pick("Osaka")
  expect mark.contains("Ada is now level 1.5 in PLACES")
  for shown in [mark, picked_wrong.press("r")] {
    expect shown.contains("Ada picked from four choices: Osaka")
  }

  overruled = picked_wrong.press(escape + "o")
  expect overruled.contains("gives Ada the point") and overruled.contains("now level 5.5")
  expect picked_wrong.app.record() == picked_right.app.record()
    and picked_wrong.press("\r").contains("1 of 1")
}

test "Enter with none selected and typing do nothing, and a wrong pick is never close" {
  var quiz =
    first_turn(:child, ["Places,5,Of which country is Dublin the capital?,Ireland,Iceland"])
  asking = quiz.press("")
  expect quiz.choices().size == 2
  for keys in ["\r", "ireland\r", "or q12\r"] { expect quiz.press(keys) == asking }
  mark = quiz.pick("Iceland")
  expect mark.contains("Not this time") and not mark.contains("So close")
}

test "Up and Down select, and stop at the ends" {
  (keys, at) = each((down, 0), (up, 3), (down + up, 0), (up + up, 2), (down.repeat(9), 3))
  var quiz = first_turn(:older_child, [japan])
  choices = quiz.choices()
  screen = quiz.press(keys)
  expect screen.count("●") == 1 and screen.contains("● {choices[at]}") and quiz.choices() == choices
  expect quiz.press("\r").contains("four choices: {choices[at]}")
}

test "Tab passes, even if a choice is selected" {
  var quiz = first_turn(:older_child, [japan])
  screen = quiz.press(each("", down) + "\t")
  expect screen.contains("Ada passed.") and not screen.contains("picked")
  expect screen.contains("Ada is now level 1.5")
}

test "the keys leave the choices alone while the table decides whether to finish early" {
  var quiz = first_turn(:older_child, [japan, snow], rounds: 2)
  asking = quiz.press(down)
  expect quiz.press(escape).contains("Make round 1 the last?")
  _ = quiz.press(down + "\r\t")
  expect quiz.press(escape) == asking
}

test "the choices are always in sight together, and all can be read, however long they are" {
  prompt = numbered("Q", each(1, 45, 200)).join(" ")
  sizes: [Size; 4] =
    each([1, 1, 1, 1], [24, 24, 24, 24], [1, 90, 1, 1], [37, 12, 13, 25], [150, 150, 150, 150])
  choices = List.filled_by(4, at => numbered("ABCD"[at..at + 1], sizes[at]).join(" "))
  var quiz = first_turn(:older_child, ["Art,5,{prompt},{choices[0]},{choices[1..].join("|")}"])

  // The question can be read before anything is selected.
  var screens = quiz.hold(right)
  expect prompt.words().all(word => screens.any(screen => screen.contains(word)))
  expect quiz.hold(left).last() == screens[0]
  for _ in 0..4 {
    _ = quiz.press(down)
    screens += quiz.hold(right)
  }

  expect choices.join(" ").words().all(word => screens.any(screen => screen.contains(word)))
  for screen in screens {
    expect screen.count("○") + screen.count("●") == 4 and screen.contains("about 63%")
    expect ["A0;", "B0;", "C0;", "D0;"].count(start => screen.contains(start))
      >= 4 - screen.count("●")
  }
}

test "long choices are shown whole if there's room, whichever is selected" {
  // These take three rows each, which is all that there are.
  choices = ["A", "B", "C", "D"].map(letter => numbered(letter, 29).join(" "))
  var quiz = first_turn(:older_child, ["Art,5,Which?,{choices[0]},{choices[1..].join("|")}"])
  for keys in ["", down, down, down, down] {
    screen = quiz.press(keys)
    expect choices.join(" ").words().all(word => screen.contains(word))
  }
}

test "a choice with no spaces in it can be read, even in wide characters" {
  (letter, count) = (each("z", "語"), each(46, 47, 230))
  var quiz = first_turn(:child, ["Art,5,Which?,{letter.repeat(count)},other"])
  expect quiz.press(each("", down, up)).count(letter) == count
}

test "a choice can still be picked in a terminal that's much too small" {
  var quiz = first_turn(:older_child, [japan])
  quiz.session = ui.Session.new((each(1, 33, 80), each(1, 12)))
  _ = quiz.press(down + "\r")
  expect quiz.app.record().player("Ada").overall.answers == 1
}

test "choices can differ by just a minus sign" {
  row = "Maths,5,What is the derivative of cos x?,-sin x,sin x|cos x|-cos x"
  choices: List<Text> = ["-sin x", "sin x", "cos x", "-cos x"]
  expect_asked(first_turn(:older_child, [row]), "derivative", choices, 63)
  for choice in choices {
    var quiz = first_turn(:older_child, [row])
    expect quiz.pick(choice).contains("A point to Ada") == (choice == "-sin x")
  }

  blood = Driver.with_rows(["Science,5,Which blood type is the universal donor?,O-,O|O+"])
  expect blood.app.loaded.questions[0].choices == ["O-", "O", "O+"]
}
