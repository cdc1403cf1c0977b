// The lobby's notices of rows that were left out, and of columns that were ignored.
import server/scenarios { set_disk_fault, write_file }
import ./fixtures { header, moo, sample }
import ./keyboard { ada_plays, add_player, set_rounds }
import ./main { launch, press, screen, with_quiz }

with scenarios

test "a repeat with another answer isn't counted, and the lobby says where it is" {
  with_quiz(() => {
    write_file("french.csv", header + "French,3,How do you say cat?,chat\n")
    write_file(
      "spanish.csv",
      header + "Spanish,3,How do you say dog?,perro\nSpanish,3,How do you say cat?,gato\n",
    )
    quiz = launch("french.csv spanish.csv")
    press(quiz, add_player("Ada", :child) + set_rounds(2), "[x]   Ada")
    for words in [" 2 of your own", " 1 row was left out", " spanish.csv, line 3 "] {
      expect screen(quiz).contains(words)
    }

    for round in 1..=2 {
      press(quiz, "\r", "Round {round} of 2")
      press(quiz, if screen(quiz).contains("cat?") { "chat\r" } else { "perro\r" }, "A point to")
    }
  })
}

test "a repeat with no other answer isn't counted, and needs no notice" {
  (files, count) = each(("family.csv family.csv", 115), ("nile.csv", 1))
  with_quiz(() => {
    write_file("family.csv", sample)
    write_file(
      "nile.csv",
      header
        + "Places,4,Which river runs through Cairo?,the Nile\n"
        + "Rivers,5,which river runs through cairo?,NILE\n",
    )
    lobby = screen(launch(files))
    expect lobby.contains(" {count} of your own") and not lobby.contains("left out")
  })
}

// Prompts with the same `topic` are one question, and cells with the same `meanings` mark alike.
table Prompt | text: Str          | topic: Int {
  cat        | "Say cat in 2+2"   | 1
  loud_cat   | "SAY CAT IN 2 + 2" | 1
  dog        | "Say dog"          | 2
}

table Answers | cell: Str   | meanings: Str {
  chat        | "chat"      | "c"
  the_chat    | "The CHAT!" | "c"
  slip        | "chta"      | "s"
  gato        | "gato"      | "g"
  both        | "gato|chat" | "gc"
}

data DrawnRow { prompt: Prompt, answers: Answers, follows_a_blank_line: Bool }
type DrawnFile = List<DrawnRow> where 1 <= it.size <= 5

test "the lobby counts what a game can deal, and every row that's left out" (
  first: DrawnFile,
  second: DrawnFile,
) {
  with_quiz(() => {
    var in_use = Map<Int, Answers>(), left_out = List<Text>()
    for (name, rows) in [("a.csv", first), ("b.csv", second)] {
      var text = copy header
      for row in rows {
        if row.follows_a_blank_line { text.add("\n") }
        text.add("Art,3,{row.prompt.text},{row.answers.cell}\n")
        used = in_use.get_or_insert(row.prompt.topic, row.answers)
        if not row.answers.meanings.bytes.all(meaning => used.meanings.bytes.has(meaning)) {
          left_out.push("{name}, line {text.count("\n")}")
        }
      }

      write_file(name, text)
    }

    quiz = launch("a.csv b.csv")
    press(
      quiz,
      add_player("Ada", :child) + "\r",
      "That takes 10 questions, and you have {in_use.size}.",
    )
    lobby = screen(quiz)
    expect lobby.contains(" {in_use.size} of your own")
    expect lobby.contains("left out") == not left_out.is_empty()
    if left_out.first() is some(place) {
      expect lobby.contains(" {left_out.size.with_noun("row was", "rows were")} left out")
      expect lobby.contains(if left_out.size == 1 { " {place} " } else { " {place}, " })
    }
  })
}

test "a left-out row's file and line can be read, however deep the folder or long the name" {
  folder = "down/".repeat(each(0, 9, 10, 60)) + "spanish"
  name = "x".repeat(each(1, 50, 250)) + ".csv"
  with_quiz(() => {
    write_file("{folder}/{name}", header + "Space,3,Which planet is red?,Marte\n")
    quiz = launch("space.csv {folder}/{name}")
    press(quiz, add_player("Ada", :child) + "\r", "That takes 10 questions")
    lobby = screen(quiz)
    expect lobby.contains("[x]   Ada") and lobby.contains("q quit")
    expect lobby.replace("│", "").words().list().join("").contains("{name},line2")
    if name.size < 60 { expect lobby.contains("{name}, line 2") }

    // Its own folder tells it from another file of that name.
    if name.size < 10 { expect lobby.contains("spanish/{name}") }
  })
}

fn header_ending_in(heading: Str) -> Text { "{header.trim()},{heading}\n" }

test "the lobby names a column that's ignored, and the game still starts" {
  (heading, named) = each(("wrong answers", `column "wrong answers"`), ("", "column 5"))
  with_quiz(() => {
    write_file("q.csv", header_ending_in(heading) + moo)
    quiz = launch("q.csv")
    expect screen(quiz).contains(" 1 column was ignored")
    expect screen(quiz).contains(" q.csv, {named} ")
    press(quiz, ada_plays(:little, rounds: 1), "Type your answer")
  })
}

test "a column that's read, or has nothing in it, needs no notice" {
  text = each(header_ending_in("Wrong") + moo, header_ending_in("wrong,notes") + moo + ",")
  with_quiz(() => {
    write_file("q.csv", text)
    quiz = launch("q.csv")
    expect not screen(quiz).contains("ignored")
    press(quiz, ada_plays(:little, rounds: 1), "Ada, your turn")
    expect screen(quiz).count("○") == 4
  })
}

test "an ignored column and a left-out row are both in sight, with the players and the keys" {
  with_quiz(() => {
    repeat = "Animals,1,Which animal says moo?,bull,"
    write_file("q.csv", header_ending_in("wrong answers") + "{moo}\n{repeat}")
    quiz = launch("q.csv")
    press(quiz, add_player("Ada", :little), "[x]   Ada")
    notices = ["1 column was ignored", "wrong answers", "1 row was left out", "q.csv, line 3"]
    for words in notices[..] + ["q quit"] { expect screen(quiz).contains(words) }
  })
}

table Heading | text: Str       | is_read: Bool {
  wrong       | " WRONG "       | true
  misnamed    | "Wrong Answers" | false
  notes       | "notes"         | false
  blank       | ""              | false
}

table SpareCell | text: Str {
  empty         | ""
  spaces        | " \u{a0}"
  filled        | "pig"
}

data SpareColumn { heading: Heading, cells: [SpareCell; 2], is_on_the_left: Bool }
type SpareColumns = List<SpareColumn> where it.size <= 4

test "every column that has anything in it is read, or else counted in the lobby" (
  first: SpareColumns,
  second: SpareColumns,
) {
  with_quiz(() => {
    var ignored = List<Text>()
    for (name, drawn) in [("a.csv", first), ("b.csv", second)] {
      var lines: List<Text> = [header.trim(), "Art,1,One?,A", "Art,1,Two?,B"]
      var columns: List<SpareColumn?> = [none, none, none, none]
      for column in drawn {
        // A file that has the same heading twice is refused.
        is_taken = columns.any(other => other?.heading == column.heading)
        if is_taken and column.heading is not :blank { continue }
        columns.insert(if column.is_on_the_left { 0 } else { columns.size }, column)
        for at, cell in [column.heading.text, column.cells[0].text, column.cells[1].text] {
          lines[at] = if column.is_on_the_left {
            "{cell},{lines[at]}"
          } else {
            "{lines[at]},{cell}"
          }
        }
      }

      write_file(name, lines.join("\n"))
      for at, place in columns {
        column = place else continue
        if column.heading.is_read or not column.cells.has(:filled) { continue }
        label = if column.heading is :blank { "{at + 1}" } else { "\"{column.heading.text}\"" }
        ignored.push("{name}, column {label}")
      }
    }

    lobby = screen(launch("a.csv b.csv"))
    expect lobby.contains("ignored") == not ignored.is_empty()
    if ignored.first() is some(place) {
      expect lobby.contains(" {ignored.size.with_noun("column was", "columns were")} ignored")
      expect lobby.contains(if ignored.size == 1 { " {place} " } else { " {place}, " })
    }
  })
}

test "no heading or path is so long that it hides another notice" {
  name = "x".repeat(each(1, 250)) + ".csv"
  heading = "\"Spare" + each(" notes", "\nnotes", "語", "\x1b[2J").repeat(each(1, 500)) + "\""
  with_quiz(() => {
    path = "down/".repeat(60) + name
    write_file(path, header_ending_in(heading) + moo + "\n" + moo.replace("cow", "bull"))
    quiz = launch(path)
    set_disk_fault(:full)
    press(quiz, add_player("Ada", :little) + "\r", "That takes 10 questions")
    lobby = screen(quiz).replace("│", "").words().list().join("")
    line = 3 + heading.count("\n")
    for words in ["{name},column\"Spare", "{name},line{line}", "[x]Ada", "qquit", "Notsaved"] {
      expect lobby.contains(words)
    }

    set_disk_fault(:ok)
  })
}
