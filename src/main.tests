// These tests run the real main on a simulated machine.
import json
import tasks
import unicode
import extra/tui
import server/scenarios {
  CommandResult, HostProcess, becomes_true, main_host, power_loss, read_file, run_command,
  set_disk_fault, start_command, write_file,
}
import ./fixtures { header, header_with_wrong, moo, sample }
import ./keyboard { ada_plays, add_player, ctrl_c, ctrl_n, down, escape, set_rounds, start_game }
import ./question

with scenarios

const record = "/home/ada/.local/share/family-quiz/family.json"

fn with_quiz(scene: fn()) {
  space = header + "Space,3,Which planet is red?,Mars\n"
  art = header + "Art,8,Who painted Guernica?,Picasso\n"
  files: [(Str, [u8]); 4] = [
    ("space.csv", space),
    ("art.csv", art),
    ("empty.csv", header),
    ("bad.csv", art + "Art,11,Q?,A\n"),
  ]
  scenarios.run(main, autostart: false, settings: ["HOME=/home/ada"], files: files, scene)
}

fn launch(arguments: Str = "") -> HostProcess {
  quiz = start_command(arguments, has_terminal: true)
  press(quiz, "", "A Fair Family Quiz")
  quiz
}

fn screen(quiz: HostProcess) -> Text {
  var pane = tui.Pane.new(80, 24, 0)
  _ = pane.push(quiz.terminal_output().bytes)
  pane.frame(0).text()
}

// Types the keys, and waits for the screen to show the text.
fn press(quiz: HostProcess, keys: Str, expected: Str) {
  quiz.type_text(keys)
  expect becomes_true(1s, () => screen(quiz).contains(expected))
}

// Leaving the alternate screen puts back what the terminal showed before.
fn has_restored_terminal(quiz: HostProcess) -> Bool {
  quiz.terminal_output().contains("\x1b[?1049l")
}

test "questions from several files are dealt by level" {
  with_quiz(() => {
    quiz = launch("space.csv art.csv")
    press(
      quiz,
      add_player("Ada", :child) + add_player("Uncle", :champion) + start_game(rounds: 1),
      "Which planet is red?",
    )
    press(quiz, "mars\r\r", "Who painted Guernica?")
    press(quiz, "Monet\r\r", "Ada wins!")
    press(quiz, escape, "A Fair Family Quiz")
    quiz.type_text("q")
    expect quiz.wait_for_exit(1s) == 0 and has_restored_terminal(quiz)
  })
}

test "of two files that have the same question, the first one's is used" {
  with_quiz(() => {
    write_file("other.csv", header + "Space,3,WHICH planet  is red?,Venus\n")
    quiz = launch("space.csv other.csv")
    press(quiz, ada_plays(:child, rounds: 1), "Which planet is red?")
    press(quiz, "mars\r", "A point to Ada")
  })
}

test "a repeat with another answer isn't counted, and the lobby says where it is" {
  with_quiz(() => {
    write_file("french.csv", header + "French,3,How do you say cat?,chat\n")
    write_file(
      "spanish.csv",
      header + "Spanish,3,How do you say dog?,perro\nSpanish,3,How do you say cat?,gato\n",
    )
    quiz = launch("french.csv spanish.csv")
    press(quiz, add_player("Ada", :child) + set_rounds(2), "[x]   Ada")
    for words in [" 2 of your own", " 1 row was left out", " spanish.csv, line 3 "] {
      expect screen(quiz).contains(words)
    }

    for round in 1..=2 {
      press(quiz, "\r", "Round {round} of 2")
      press(quiz, if screen(quiz).contains("cat?") { "chat\r" } else { "perro\r" }, "A point to")
    }
  })
}

test "a repeat that loses no answer isn't counted, and needs no notice" {
  (files, count) = each(("family.csv family.csv", 115), ("nile.csv", 1))
  with_quiz(() => {
    write_file("family.csv", sample)
    write_file(
      "nile.csv",
      header
        + "Places,4,Which river runs through Cairo?,the Nile\n"
        + "Rivers,5,which river runs through cairo?,NILE\n",
    )
    lobby = screen(launch(files))
    expect lobby.contains(" {count} of your own") and not lobby.contains("left out")
  })
}

// Prompts with the same `topic` are one question, and cells with the same `meanings` mark alike.
table Prompt | text: Str          | topic: Int {
  cat        | "Say cat in 2+2"   | 1
  loud_cat   | "SAY CAT IN 2 + 2" | 1
  dog        | "Say dog"          | 2
}

table Answers | cell: Str   | meanings: Str {
  chat        | "chat"      | "c"
  the_chat    | "The CHAT!" | "c"
  slip        | "chta"      | "s"
  gato        | "gato"      | "g"
  both        | "gato|chat" | "gc"
}

data DrawnRow { prompt: Prompt, answers: Answers, follows_a_blank_line: Bool }
type DrawnFile = List<DrawnRow> where 1 <= it.size <= 5

test "the lobby counts what a game can deal, and every row whose answer is lost" (
  first: DrawnFile,
  second: DrawnFile,
) {
  with_quiz(() => {
    var in_use = Map<Int, Answers>(), lost = List<Text>()
    for (name, rows) in [("a.csv", first), ("b.csv", second)] {
      var text = copy header
      for row in rows {
        if row.follows_a_blank_line { text.add("\n") }
        text.add("Art,3,{row.prompt.text},{row.answers.cell}\n")
        used = in_use.get_or_insert(row.prompt.topic, row.answers)
        if not row.answers.meanings.bytes.all(meaning => used.meanings.bytes.has(meaning)) {
          lost.push("{name}, line {text.count("\n")}")
        }
      }

      write_file(name, text)
    }

    quiz = launch("a.csv b.csv")
    press(
      quiz,
      add_player("Ada", :child) + "\r",
      "That takes 10 questions, and you have {in_use.size}.",
    )
    lobby = screen(quiz)
    expect lobby.contains(" {in_use.size} of your own")
    expect lobby.contains("left out") == not lost.is_empty()
    if lost.first() is some(place) {
      expect lobby.contains(" {lost.size.with_noun("row was", "rows were")} left out")
      expect lobby.contains(if lost.size == 1 { " {place} " } else { " {place}, " })
    }
  })
}

test "a left-out row's file and line can be read, however deep the folder or long the name" {
  folder = "down/".repeat(each(0, 9, 10, 60)) + "spanish"
  name = "x".repeat(each(1, 50, 250)) + ".csv"
  with_quiz(() => {
    write_file("{folder}/{name}", header + "Space,3,Which planet is red?,Marte\n")
    quiz = launch("space.csv {folder}/{name}")
    press(quiz, add_player("Ada", :child) + "\r", "That takes 10 questions")
    lobby = screen(quiz)
    expect lobby.contains("[x]   Ada") and lobby.contains("q quit")
    expect lobby.replace("│", "").words().list().join("").contains("{name},line2")
    if name.size < 60 { expect lobby.contains("{name}, line 2") }

    // Its own folder tells it from another file of that name.
    if name.size < 10 { expect lobby.contains("spanish/{name}") }
  })
}

test "a family's own sum is another question when it's turned around" {
  with_quiz(() => {
    write_file("sums.csv", header + "Sums,5,What is 7 × 8?,56\nSums,5,What is 8 × 7?,56\n")
    quiz = launch("sums.csv")
    press(quiz, add_player("Ada", :teenager) + set_rounds(2), "2 of your own")
    press(quiz, "\r", "Round 1 of 2")
    first = screen(quiz)
    press(quiz, "56\r\r", "Round 2 of 2")
    both = first + screen(quiz)
    expect both.contains("What is 7 × 8?") and both.contains("What is 8 × 7?")
  })
}

test "a file that can't be used is named, and the quiz doesn't start" {
  with_quiz(() => {
    expect run_command("space.csv bad.csv") == CommandResult {
      exit_code: 1,
      stderr: "quiz: bad.csv, line 3: the difficulty has to be 1 to 10, easy, medium or hard\n",
    }

    expect run_command("empty.csv")
      == CommandResult { exit_code: 1, stderr: "quiz: empty.csv has no questions\n" }
    expect run_command("none.csv") == CommandResult {
      exit_code: 1,
      stderr: "quiz: can't read the questions: \"none.csv\": no such file or folder\n",
    }
  })
}

test "a mistake among the wrong answers is named, and the quiz doesn't start" {
  france = "Places,3,What is the capital of France?,Paris"
  (row, reason) = each(
    (
      "Places,5,Which river flows through Cairo?,the Nile|River Nile,Amazon|river nile",
      "one of the wrong answers would be marked right",
    ),
    (
      "Animals,3,How many legs does a spider have?,8,6|eight",
      "one of the wrong answers would be marked right",
    ),
    ("{france},Rome|rome", "two of the wrong answers count as the same"),
    ("{france},Rome||Lyon", "one of the wrong answers is blank"),
    ("{france},Rome|Lyon|Madrid|Oslo", "there are more than three wrong answers"),
  )
  with_quiz(() => {
    write_file("own.csv", "{header_with_wrong}{row}\n")
    expect run_command("own.csv")
      == CommandResult { exit_code: 1, stderr: "quiz: own.csv, line 2: {reason}\n" }
  })
}

fn header_ending_in(heading: Str) -> Text { "{header.trim()},{heading}\n" }

test "the lobby names a column that's ignored, and the game still starts" {
  (heading, named) = each(("wrong answers", `column "wrong answers"`), ("", "column 5"))
  with_quiz(() => {
    write_file("q.csv", header_ending_in(heading) + moo)
    quiz = launch("q.csv")
    expect screen(quiz).contains(" 1 column was ignored")
    expect screen(quiz).contains(" q.csv, {named} ")
    press(quiz, ada_plays(:little, rounds: 1), "Type your answer")
  })
}

test "a column that's read, or has nothing in it, needs no notice" {
  text = each(header_ending_in("Wrong") + moo, header_ending_in("wrong,notes") + moo + ",")
  with_quiz(() => {
    write_file("q.csv", text)
    quiz = launch("q.csv")
    expect not screen(quiz).contains("ignored")
    press(quiz, ada_plays(:little, rounds: 1), "Ada, your turn")
    expect screen(quiz).count("○") == 4
  })
}

test "an ignored column and a left-out row are both in sight, with the players and the keys" {
  with_quiz(() => {
    repeat = "Animals,1,Which animal says moo?,bull,"
    write_file("q.csv", header_ending_in("wrong answers") + "{moo}\n{repeat}")
    quiz = launch("q.csv")
    press(quiz, add_player("Ada", :little), "[x]   Ada")
    notices = ["1 column was ignored", "wrong answers", "1 row was left out", "q.csv, line 3"]
    for words in notices[..] + ["q quit"] { expect screen(quiz).contains(words) }
  })
}

table Heading | text: Str       | is_read: Bool {
  wrong       | " WRONG "       | true
  misnamed    | "Wrong Answers" | false
  notes       | "notes"         | false
  blank       | ""              | false
}

table SpareCell | text: Str {
  empty         | ""
  spaces        | " \u{a0}"
  filled        | "pig"
}

data SpareColumn { heading: Heading, cells: [SpareCell; 2], is_on_the_left: Bool }
type SpareColumns = List<SpareColumn> where it.size <= 4

test "every column that has anything in it is read, or else counted in the lobby" (
  first: SpareColumns,
  second: SpareColumns,
) {
  with_quiz(() => {
    var ignored = List<Text>()
    for (name, drawn) in [("a.csv", first), ("b.csv", second)] {
      var lines: List<Text> = [header.trim(), "Art,1,One?,A", "Art,1,Two?,B"]
      var columns: List<SpareColumn?> = [none, none, none, none]
      for column in drawn {
        // A file that has the same heading twice is refused.
        is_taken = columns.any(other => other?.heading == column.heading)
        if is_taken and column.heading is not :blank { continue }
        columns.insert(if column.is_on_the_left { 0 } else { columns.size }, column)
        for at, cell in [column.heading.text, column.cells[0].text, column.cells[1].text] {
          lines[at] = if column.is_on_the_left {
            "{cell},{lines[at]}"
          } else {
            "{lines[at]},{cell}"
          }
        }
      }

      write_file(name, lines.join("\n"))
      for at, place in columns {
        column = place else continue
        if column.heading.is_read or not column.cells.has(:filled) { continue }
        label = if column.heading is :blank { "{at + 1}" } else { "\"{column.heading.text}\"" }
        ignored.push("{name}, column {label}")
      }
    }

    lobby = screen(launch("a.csv b.csv"))
    expect lobby.contains("ignored") == not ignored.is_empty()
    if ignored.first() is some(place) {
      expect lobby.contains(" {ignored.size.with_noun("column was", "columns were")} ignored")
      expect lobby.contains(if ignored.size == 1 { " {place} " } else { " {place}, " })
    }
  })
}

test "no heading or path is so long that it hides another notice" {
  name = "x".repeat(each(1, 250)) + ".csv"
  heading = "\"Spare" + each(" notes", "\nnotes", "語", "\x1b[2J").repeat(each(1, 500)) + "\""
  with_quiz(() => {
    path = "down/".repeat(60) + name
    write_file(path, header_ending_in(heading) + moo + "\n" + moo.replace("cow", "bull"))
    quiz = launch(path)
    set_disk_fault(:full)
    press(quiz, add_player("Ada", :little) + "\r", "That takes 10 questions")
    lobby = screen(quiz).replace("│", "").words().list().join("")
    line = 3 + heading.count("\n")
    for words in ["{name},column\"Spare", "{name},line{line}", "[x]Ada", "qquit", "Notsaved"] {
      expect lobby.contains(words)
    }

    set_disk_fault(:ok)
  })
}

test "whether a player would rather pick is remembered" {
  (keys, expected) = each(("", "about 78%"), ("c", "about 70%"))
  with_quiz(() => {
    write_file("moo.csv", header_with_wrong + moo)
    first = launch("moo.csv")
    first.type_text(add_player("Ada", :little) + "{keys}q")
    expect first.wait_for_exit(1s) == 0
    press(launch("moo.csv"), start_game(rounds: 1), expected)
  })
}

test "a pick that's overruled is saved as if it had been right" {
  with_quiz(() => {
    write_file(
      "japan.csv",
      header_with_wrong + "Places,medium,What is the capital of Japan?,Tokyo,Kyoto|Osaka|Seoul",
    )
    for (city, keys) in [("Tokyo", "\r"), ("Osaka", "\ro")] {
      quiz = launch("--data {city} japan.csv")
      press(quiz, add_player("Ben", :older_child) + start_game(rounds: 1), "about 63%")
      above = screen(quiz).cut_text(city).0.count("○")
      press(quiz, down.repeat(above), "● {city}")
      press(quiz, keys, "Ben is now level 5.5 in PLACES")
      quiz.type_text(ctrl_c)
      expect quiz.wait_for_exit(1s) == 130
    }

    expect read_file("Tokyo/family.json") is some(saved) and read_file("Osaka/family.json") == saved
  })
}

test "a swapped question isn't the first to come up in the next game" {
  cards = ["Card A", "Card B", "Card C"]
  with_quiz(() => {
    write_file("cards.csv", header + cards.map(card => "Art,3,{card},yes\n").join(""))
    first = launch("cards.csv")
    press(first, ada_plays(:child, rounds: 1), "Ada, your turn")
    var seen = screen(first)
    press(first, ctrl_n + "yyes\r", "A point to Ada")
    seen.add(screen(first))
    first.type_text(ctrl_c)
    expect first.wait_for_exit(1s) == 130

    unseen = cards.filter(card => not seen.contains(card))
    second = launch("cards.csv")
    press(second, start_game(rounds: 1), "about 86%")
    expect unseen.size == 1 and screen(second).contains(unseen[0])
  })
}

fn saved_record() -> Family {
  _ = tasks.sleep(100ms)
  json.decode_saved<Family>(read_file(record) else panic("the record has been saved"))
}

test "a swap is saved at once, and changes only the recent questions" {
  is_power_cut = each(false, true)
  with_quiz(() => {
    write_file("family.csv", sample)
    quiz = launch("family.csv")
    press(
      quiz,
      add_player("Ada", :child) + add_player("Mum", :adult) + start_game(rounds: 2) + "\t\r",
      "Mum, your turn",
    )
    before = saved_record()
    asking = screen(quiz)
    quiz.type_text(ctrl_n + "y")
    if is_power_cut {
      _ = tasks.sleep(100ms)
      power_loss()
    } else {
      quiz.type_text(ctrl_c)
      expect quiz.wait_for_exit(1s) == 130
    }

    // The question may wrap, so this joins the rows of its panel.
    shown = asking.lines().map(line => line.cut_text("││").0.replace("│", "")).join(" ")
    after = saved_record()
    swapped = after.recent.last() else panic("a question has been asked")
    expect question.on_one_line(unicode.lower(shown)).contains("your turn {swapped} ")
    expect after == Family { ..before, recent: before.recent + [swapped] }
  })
}

const not_utf8 = "this isn't UTF-8 text, so save the file again as CSV in UTF-8"

test "a file in Windows-1252 is refused with its line, and with what to do" {
  with_quiz(() => {
    var food = concat([
      header,
      "Food,1,Which fruit is long and yellow?,banana\n",
      "Food,3,Where do you sit to drink coffee?,caf",
    ])
    food.extend([0xe9, '\n'])
    write_file("food.csv", food)
    expect run_command("food.csv")
      == CommandResult { exit_code: 1, stderr: "quiz: food.csv, line 3: {not_utf8}\n" }
  })
}

test "whatever comes before the first bad character, its line is named" {
  // A spreadsheet's Macintosh CSV ends its lines with CR alone.
  ending = each("\n", "\r\n", "\r")
  lines = ["\u{feff}" + header.trim(), "Art,1,Zoë?,€", "", `Art,1,"On two`, `lines?",A`]
  good = lines[..each(0..=lines.size)]

  // These are a Windows-1252 quote, UTF-16's mark, and a character that's cut off.
  bad: List<u8> = each([0x92], [0xff, 0xfe], [0xe2, 0x82])
  after: List<u8> = each([], concat([ending, bad, ending]))
  with_quiz(() => {
    before = good.map(line => line + ending).join("")
    write_file("mixed.csv", concat([before, bad, after]))
    expect run_command("space.csv mixed.csv") == CommandResult {
      exit_code: 1,
      stderr: "quiz: mixed.csv, line {good.size + 1}: {not_utf8}\n",
    }
  })
}

test "Ctrl-C isn't a success" {
  with_quiz(() => {
    quiz = launch()
    quiz.type_text(ctrl_c)
    expect quiz.wait_for_exit(1s) == 130
  })
}

test "the terminal is put back after SIGTERM" {
  with_quiz(() => {
    quiz = launch()
    quiz.signal(:term)
    expect quiz.wait_for_exit(1s) == 143 and has_restored_terminal(quiz)
  })
}

test "it says so if there's no terminal" {
  with_quiz(() => {
    result = run_command("")
    expect result.exit_code == 1 and result.stderr.contains("can't use the terminal")
  })
}

test "players, levels, overrulings and who went first outlast a power cut" {
  with_quiz(() => {
    first = launch()
    press(
      first,
      add_player("Ada", :child) + add_player("Uncle", :champion) + "\r",
      "Ada, your turn",
    )
    press(first, "elephant\ro", "Ada is now level 4.2")
    _ = tasks.sleep(100ms)
    power_loss()

    second = launch()
    expect screen(second).contains("3.9") and screen(second).contains("4.2")
    press(second, "\r", "Uncle, your turn")
  })
}

test "--data keeps a separate family" {
  with_quiz(() => {
    press(launch("--data cousins"), add_player("Cy", :older_child), "[x]   Cy")
    expect screen(launch()).contains("Nobody yet")
    expect (read_file("cousins/family.json") else "").contains(`"Cy"`)
  })
}

test "the record is under XDG_DATA_HOME if that's set" {
  scenarios.run(main, autostart: false, settings: ["HOME=/home/ada", "XDG_DATA_HOME=/data"], () => {
    quiz = launch()
    quiz.type_text(add_player("Cy", :older_child) + "q")
    expect quiz.wait_for_exit(1s) == 0 and read_file(record) is none
    expect (read_file("/data/family-quiz/family.json") else "").contains(`"Cy"`)
  })
}

test "a second quiz can't use the record while the first has it" {
  with_quiz(() => {
    first = launch()
    second = start_command("", has_terminal: true)
    press(first, add_player("Ada", :child), "[x]   Ada")
    expect second.wait_for_exit(1s) == 1 and screen(second).contains("another quiz is using")
    first.type_text("q")
    expect first.wait_for_exit(1s) == 0 and screen(launch()).contains("Ada")
  })
}

test "a record that can't be read is left alone" {
  damaged = each(
    "",
    `{"players":{"Ada":`,
    `{"players":{"Ada":{"overall":{"points":99999}}}}`,
    `{"from_a_newer_version":1}`,
  )
  with_quiz(() => {
    write_file(record, damaged)
    quiz = start_command("", has_terminal: true)
    expect quiz.wait_for_exit(1s) == 1 and quiz.terminal_output().contains("left as it is")
    expect read_file(record) == damaged
  })
}

test "a record that can't be opened isn't taken for a missing one" {
  with_quiz(() => {
    write_file("cousins/family.json", "\{}")
    main_host().edit_disk(disk => disk.denied.push("cousins/family.json"))
    quiz = start_command("--data cousins", has_terminal: true)
    expect quiz.wait_for_exit(1s) == 1 and quiz.terminal_output().contains("left as it is")
  })
}

test "on a full disk the quiz warns, goes on, and saves when it can" {
  with_quiz(() => {
    quiz = launch()
    set_disk_fault(:full)
    press(quiz, add_player("Ada", :child), "Not saved")
    press(quiz, "\r", "Ada, your turn")
    set_disk_fault(:ok)
    expect becomes_true(3s, () => not screen(quiz).contains("Not saved"))
    expect (read_file(record) else "").contains(`"Ada"`)
  })
}

test "quitting with unsaved changes is a failure" {
  with_quiz(() => {
    quiz = launch()
    set_disk_fault(:full)
    press(quiz, add_player("Ada", :child), "Not saved")
    quiz.type_text("q")
    expect quiz.wait_for_exit(1s) == 1 and quiz.terminal_output().contains("weren't saved")
    set_disk_fault(:ok)
  })
}

test "a file can't have two columns whose names differ only in case" {
  with_quiz(() => {
    write_file("q.csv", "subject,difficulty,question,answer,Answer\nArt,1,Q?,A,B\n")
    expect run_command("q.csv") == CommandResult {
      exit_code: 1,
      stderr: "quiz: q.csv, line 1: two columns have the same name\n",
    }
  })
}

test "the record is under LOCALAPPDATA if that's set, and nothing is made under HOME" {
  scenarios.run(main, autostart: false, settings: ["HOME=/home/ada", "LOCALAPPDATA=/local"], () => {
    quiz = launch()
    quiz.type_text(add_player("Cy", :older_child) + "q")
    expect quiz.wait_for_exit(1s) == 0
    expect (read_file("/local/family-quiz/family.json") else "").contains(`"Cy"`)
    main_host().edit_disk(disk => {
      made = disk.files.keys() + disk.folders.keys()
      expect made.has("/local/family-quiz") and not made.any(path => path.starts_with("/home"))
    })
  })
}

test "with nowhere to keep the record, it asks for --data" {
  scenarios.run(main, autostart: false, () => {
    expect run_command("") == CommandResult {
      exit_code: 1,
      stderr: "quiz: HOME: it isn't set, so name a folder with --data\n",
    }
  })
}
