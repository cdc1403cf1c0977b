// Where the real main keeps the record, and that nothing in it is lost.
import json
import tasks
import unicode
import server/scenarios {
  CommandResult, becomes_true, main_host, power_loss, read_file, run_command, set_disk_fault,
  start_command, write_file,
}
import ./family { Family }
import ./fixtures { header, header_with_wrong, moo, sample }
import ./keyboard { ada_plays, add_player, ctrl_c, ctrl_n, down, start_game }
import ./main { launch, press, screen, with_quiz, with_settings }
import ./question

with scenarios

const record = "/home/ada/.local/share/family-quiz/family.json"

test "players, levels, overrulings and who went first outlast a power cut" {
  with_quiz(() => {
    first = launch()
    press(
      first,
      add_player("Ada", :child) + add_player("Uncle", :champion) + "\r",
      "Ada, your turn",
    )
    press(first, "elephant\ro", "Ada is now level 4.2")
    _ = tasks.sleep(100ms)
    power_loss()

    second = launch()
    expect screen(second).contains("3.9") and screen(second).contains("4.2")
    press(second, "\r", "Uncle, your turn")
  })
}

test "whether a player would rather pick is remembered" {
  (keys, expected) = each(("", "about 78%"), ("c", "about 70%"))
  with_quiz(() => {
    write_file("moo.csv", header_with_wrong + moo)
    first = launch("moo.csv")
    first.type_text(add_player("Ada", :little) + "{keys}q")
    expect first.wait_for_exit(1s) == 0
    press(launch("moo.csv"), start_game(rounds: 1), expected)
  })
}

test "a pick that's overruled is saved as if it had been right" {
  with_quiz(() => {
    write_file(
      "japan.csv",
      header_with_wrong + "Places,medium,What is the capital of Japan?,Tokyo,Kyoto|Osaka|Seoul",
    )
    for (city, keys) in [("Tokyo", "\r"), ("Osaka", "\ro")] {
      quiz = launch("--data {city} japan.csv")
      press(quiz, add_player("Ben", :older_child) + start_game(rounds: 1), "about 63%")
      above = screen(quiz).cut_text(city).0.count("○")
      press(quiz, down.repeat(above), "● {city}")
      press(quiz, keys, "Ben is now level 5.5 in PLACES")
      quiz.type_text(ctrl_c)
      expect quiz.wait_for_exit(1s) == 130
    }

    expect read_file("Tokyo/family.json") is some(saved) and read_file("Osaka/family.json") == saved
  })
}

test "a swapped question isn't the first to come up in the next game" {
  cards = ["Card A", "Card B", "Card C"]
  with_quiz(() => {
    write_file("cards.csv", header + cards.map(card => "Art,3,{card},yes\n").join(""))
    first = launch("cards.csv")
    press(first, ada_plays(:child, rounds: 1), "Ada, your turn")
    var seen = screen(first)
    press(first, ctrl_n + "yyes\r", "A point to Ada")
    seen.add(screen(first))
    first.type_text(ctrl_c)
    expect first.wait_for_exit(1s) == 130

    unseen = cards.filter(card => not seen.contains(card))
    second = launch("cards.csv")
    press(second, start_game(rounds: 1), "about 86%")
    expect unseen.size == 1 and screen(second).contains(unseen[0])
  })
}

fn saved_record() -> Family {
  _ = tasks.sleep(100ms)
  json.decode_saved<Family>(read_file(record) else panic("the record has been saved"))
}

test "a swap is saved at once, and changes only the recent questions" {
  is_power_cut = each(false, true)
  with_quiz(() => {
    write_file("family.csv", sample)
    quiz = launch("family.csv")
    press(
      quiz,
      add_player("Ada", :child) + add_player("Mum", :adult) + start_game(rounds: 2) + "\t\r",
      "Mum, your turn",
    )
    before = saved_record()
    asking = screen(quiz)
    quiz.type_text(ctrl_n + "y")
    if is_power_cut {
      _ = tasks.sleep(100ms)
      power_loss()
    } else {
      quiz.type_text(ctrl_c)
      expect quiz.wait_for_exit(1s) == 130
    }

    // The question may wrap, so this joins the rows of its panel.
    shown = asking.lines().map(line => line.cut_text("││").0.replace("│", "")).join(" ")
    after = saved_record()
    swapped = after.recent.last() else panic("a question has been asked")
    expect question.on_one_line(unicode.lower(shown)).contains("your turn {swapped} ")
    expect after == Family { ..before, recent: before.recent + [swapped] }
  })
}

test "--data keeps a separate family" {
  with_quiz(() => {
    press(launch("--data cousins"), add_player("Cy", :older_child), "[x]   Cy")
    expect screen(launch()).contains("Nobody yet")
    expect (read_file("cousins/family.json") else "").contains(`"Cy"`)
  })
}

test "the record is under XDG_DATA_HOME if that's set" {
  with_settings(["HOME=/home/ada", "XDG_DATA_HOME=/data"], () => {
    quiz = launch()
    quiz.type_text(add_player("Cy", :older_child) + "q")
    expect quiz.wait_for_exit(1s) == 0 and read_file(record) is none
    expect (read_file("/data/family-quiz/family.json") else "").contains(`"Cy"`)
  })
}

test "the record is under LOCALAPPDATA if that's set, and nothing is made under HOME" {
  with_settings(["HOME=/home/ada", "LOCALAPPDATA=/local"], () => {
    quiz = launch()
    quiz.type_text(add_player("Cy", :older_child) + "q")
    expect quiz.wait_for_exit(1s) == 0
    expect (read_file("/local/family-quiz/family.json") else "").contains(`"Cy"`)
    main_host().edit_disk(disk => {
      made = disk.files.keys() + disk.folders.keys()
      expect made.has("/local/family-quiz") and not made.any(path => path.starts_with("/home"))
    })
  })
}

test "with nowhere to keep the record, it asks for --data" {
  with_settings([], () => {
    expect run_command("") == CommandResult {
      exit_code: 1,
      stderr: "quiz: HOME: it isn't set, so name a folder with --data\n",
    }
  })
}

test "a second quiz can't use the record while the first has it" {
  with_quiz(() => {
    first = launch()
    second = start_command("", has_terminal: true)
    press(first, add_player("Ada", :child), "[x]   Ada")
    expect second.wait_for_exit(1s) == 1 and screen(second).contains("another quiz is using")
    first.type_text("q")
    expect first.wait_for_exit(1s) == 0 and screen(launch()).contains("Ada")
  })
}

test "a record that can't be read is left alone" {
  damaged = each(
    "",
    `{"players":{"Ada":`,
    `{"players":{"Ada":{"overall":{"points":99999}}}}`,
    `{"from_a_newer_version":1}`,
  )
  with_quiz(() => {
    write_file(record, damaged)
    quiz = start_command("", has_terminal: true)
    expect quiz.wait_for_exit(1s) == 1 and quiz.terminal_output().contains("left as it is")
    expect read_file(record) == damaged
  })
}

test "a record that can't be opened isn't taken for a missing one" {
  with_quiz(() => {
    write_file("cousins/family.json", "\{}")
    main_host().edit_disk(disk => disk.denied.push("cousins/family.json"))
    quiz = start_command("--data cousins", has_terminal: true)
    expect quiz.wait_for_exit(1s) == 1 and quiz.terminal_output().contains("left as it is")
  })
}

test "on a full disk the quiz warns, goes on, and saves when it can" {
  with_quiz(() => {
    quiz = launch()
    set_disk_fault(:full)
    press(quiz, add_player("Ada", :child), "Not saved")
    press(quiz, "\r", "Ada, your turn")
    set_disk_fault(:ok)
    expect becomes_true(3s, () => not screen(quiz).contains("Not saved"))
    expect (read_file(record) else "").contains(`"Ada"`)
  })
}

test "quitting with unsaved changes is a failure" {
  with_quiz(() => {
    quiz = launch()
    set_disk_fault(:full)
    press(quiz, add_player("Ada", :child), "Not saved")
    quiz.type_text("q")
    expect quiz.wait_for_exit(1s) == 1 and quiz.terminal_output().contains("weren't saved")
    set_disk_fault(:ok)
  })
}
