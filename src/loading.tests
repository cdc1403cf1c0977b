// What the real main does with files of questions, good and bad.
import server/scenarios { CommandResult, run_command, write_file }
import ./fixtures { header, header_with_wrong }
import ./keyboard { ada_plays, add_player, set_rounds }
import ./main { launch, press, screen, with_quiz }

with scenarios

test "of two files that have the same question, the first one's is used" {
  with_quiz(() => {
    write_file("other.csv", header + "Space,3,WHICH planet  is red?,Venus\n")
    quiz = launch("space.csv other.csv")
    press(quiz, ada_plays(:child, rounds: 1), "Which planet is red?")
    press(quiz, "mars\r", "A point to Ada")
  })
}

test "a family's own sum is another question when it's turned around" {
  with_quiz(() => {
    write_file("sums.csv", header + "Sums,5,What is 7 × 8?,56\nSums,5,What is 8 × 7?,56\n")
    quiz = launch("sums.csv")
    press(quiz, add_player("Ada", :teenager) + set_rounds(2), "2 of your own")
    press(quiz, "\r", "Round 1 of 2")
    first = screen(quiz)
    press(quiz, "56\r\r", "Round 2 of 2")
    both = first + screen(quiz)
    expect both.contains("What is 7 × 8?") and both.contains("What is 8 × 7?")
  })
}

test "a file that can't be used is named, and the quiz doesn't start" {
  with_quiz(() => {
    expect run_command("space.csv bad.csv") == CommandResult {
      exit_code: 1,
      stderr: "quiz: bad.csv, line 3: the difficulty has to be 1 to 10, easy, medium or hard\n",
    }

    expect run_command("empty.csv")
      == CommandResult { exit_code: 1, stderr: "quiz: empty.csv has no questions\n" }
    expect run_command("none.csv") == CommandResult {
      exit_code: 1,
      stderr: "quiz: can't read the questions: \"none.csv\": no such file or folder\n",
    }
  })
}

test "a file can't have two columns whose names differ only in case" {
  with_quiz(() => {
    write_file("q.csv", "subject,difficulty,question,answer,Answer\nArt,1,Q?,A,B\n")
    expect run_command("q.csv") == CommandResult {
      exit_code: 1,
      stderr: "quiz: q.csv, line 1: two columns have the same name\n",
    }
  })
}

test "a mistake among the wrong answers is named, and the quiz doesn't start" {
  france = "Places,3,What is the capital of France?,Paris"
  (row, reason) = each(
    (
      "Places,5,Which river flows through Cairo?,the Nile|River Nile,Amazon|river nile",
      "one of the wrong answers would be marked right",
    ),
    (
      "Animals,3,How many legs does a spider have?,8,6|eight",
      "one of the wrong answers would be marked right",
    ),
    ("{france},Rome|rome", "two of the wrong answers count as the same"),
    ("{france},Rome||Lyon", "one of the wrong answers is blank"),
    ("{france},Rome|Lyon|Madrid|Oslo", "there are more than three wrong answers"),
  )
  with_quiz(() => {
    write_file("own.csv", "{header_with_wrong}{row}\n")
    expect run_command("own.csv")
      == CommandResult { exit_code: 1, stderr: "quiz: own.csv, line 2: {reason}\n" }
  })
}

const not_utf8 = "this isn't UTF-8 text, so save the file again as CSV in UTF-8"

test "a file in Windows-1252 is refused with its line, and with what to do" {
  with_quiz(() => {
    var food = concat([
      header,
      "Food,1,Which fruit is long and yellow?,banana\n",
      "Food,3,Where do you sit to drink coffee?,caf",
    ])
    food.extend([0xe9, '\n'])
    write_file("food.csv", food)
    expect run_command("food.csv")
      == CommandResult { exit_code: 1, stderr: "quiz: food.csv, line 3: {not_utf8}\n" }
  })
}

test "whatever comes before the first bad character, its line is named" {
  // A spreadsheet's Macintosh CSV ends its lines with CR alone.
  ending = each("\n", "\r\n", "\r")
  lines = ["\u{feff}" + header.trim(), "Art,1,Zoë?,€", "", `Art,1,"On two`, `lines?",A`]
  good = lines[..each(0..=lines.size)]

  // These are a Windows-1252 quote, UTF-16's mark, and a character that's cut off.
  bad: List<u8> = each([0x92], [0xff, 0xfe], [0xe2, 0x82])
  after: List<u8> = each([], concat([ending, bad, ending]))
  with_quiz(() => {
    before = good.map(line => line + ending).join("")
    write_file("mixed.csv", concat([before, bad, after]))
    expect run_command("space.csv mixed.csv") == CommandResult {
      exit_code: 1,
      stderr: "quiz: mixed.csv, line {good.size + 1}: {not_utf8}\n",
    }
  })
}
