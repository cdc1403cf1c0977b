import ./fixtures { header, header_with_wrong, sample }
import ./marking

fn questions_in(text: Str) -> List<Question> {
  parse("art.csv", text).rows.map(row => row.question)
}

test "a row becomes a question, with each of its answers" {
  expect questions_in(
    header + "Places, 4 ,\"Where is Delft, roughly?\",Holland | The Netherlands\n"
  ) == [Question("Places", "Where is Delft, roughly?", ["Holland", "The Netherlands"], 4)]
}

test "it reads what spreadsheets save" {
  text = "\u{feff}Question;Answer;Notes;Subject;Difficulty\r\n1,5 + 1?;2,5;;Sums;Easy\r\n;;;;\r\n"
  expect questions_in(text) == [Question("Sums", "1,5 + 1?", ["2,5"], 2)]
}

test "easy, medium and hard are 2, 5 and 8" {
  questions = questions_in(header + "Art,easy,A?,A\nArt,medium,B?,B\nArt,hard,C?,C\n")
  expect questions.map(question => question.level) == [2, 5, 8]
}

test "a question may have quotes in it" {
  expect questions_in(header + `Books,hard,Who wrote "Emma"?,Austen`)[0].prompt
    == `Who wrote "Emma"?`
}

test "a mistake is reported with its line" {
  good = header + "Art,1,Q?,A\n\n"
  level = each("0", "11", "2.5", "tricky", "99999999999999999999")
  expect questions_in(good + "Art,{level},Q?,A") fails BadPack {
    line: 4,
    reason: "the difficulty has to be 1 to 10, easy, medium or hard",
  }

  expect questions_in(good + " ,1,Q?,A") fails BadPack { line: 4, reason: "the subject is blank" }
  expect questions_in(good + "Art,1,,A") fails BadPack { line: 4, reason: "the question is blank" }
  expect questions_in(good + "Art,1,Q?,A|") fails BadPack {
    line: 4,
    reason: "one of the answers is blank",
  }

  expect questions_in(good + "Art,1,Who, me?,A") fails BadPack { line: 4, .. }
  expect questions_in("subject,question,answer\n") fails BadPack {
    line: 1,
    reason: "there's no column called difficulty",
  }

  expect questions_in("") fails BadPack { line: 1, .. }
}

test "whatever is read can be answered" (prompt: Text, answer: Text) {
  var writer = csv.Writer.for_programs(',')
  writer.write_row(["Art", "1", prompt, answer])
  for question in (questions_in(header + writer.take_text()) catch _ { [] }) {
    expect marking.mark(question.answers[0], question.answers) == :right
  }
}

test "a row's choices are its first answer, and then its wrong answers in order" {
  rows = "Art,1,A?,cow|cows, pig |duck|black  sheep\nArt,1,B?,Ireland,Iceland\nArt,1,C?,x,\nArt,1,D?,x, \n"
  expect questions_in(header_with_wrong + rows).map(question => question.choices)
    == [["cow", "pig", "duck", "black sheep"], ["Ireland", "Iceland"], [], []]
}

test "rows that are full of bars don't make the bar the separator" {
  text = "Wrong;Subject;Difficulty;Question;Answer\r\n1,5|3,5|4;Sums;1;Q?;2,5|2½|5/2|10/4\r\n"
  expect questions_in(text)[0].choices == ["2,5", "1,5", "3,5", "4"]
}

test "a blank wrong answer is a mistake wherever it is" {
  wrong = each("|", "|Rome", "Rome|", "Rome|\u{a0}|Lyon")
  expect questions_in(header_with_wrong + "Art,1,Q?,Paris,{wrong}") fails BadPack {
    line: 2,
    reason: "one of the wrong answers is blank",
  }
}

// Cells with the same `meaning` mark alike.
table Cell    | text: Str  | meaning: Int {
  eight       | "8"        | 1
  spelled     | "Eight"    | 1
  nile        | "the Nile" | 2
  loud_nile   | "NILE!"    | 2
  slip        | "Nlie"     | 3
  amazon      | "Amazon"   | 4
  minus_eight | "-8"       | 5
}

type Cells = List<Cell> where 1 <= it.size <= 4

test "a row is read exactly when it has up to three wrong answers that are wrong and differ" (
  wrong: Cells,
) {
  answers: List<Cell> = each([:eight], [:amazon, :nile])
  row = [answers, wrong].map(cells => cells.map(cell => cell.text).join("|")).join(",")
  meanings = (answers + wrong).map(cell => cell.meaning)
  text = header_with_wrong + "Art,1,Q?,{row}"
  if wrong.size <= 3 and Set.of(meanings).size == meanings.size {
    expect questions_in(text)[0].choices.size == wrong.size + 1
  } else {
    expect questions_in(text) fails BadPack { line: 2, .. }
  }
}

test "the sample has each of its subjects at every level, and no question twice" {
  questions = questions_in(sample.utf8_lossy())
  expect Set.of(questions.map(question => question.key)).size == questions.size
  expect Set.of(questions.map(question => (question.subject, question.level))).size == 5 * 10
}

test "each sample question has three wrong answers, or one if it's either-or" {
  for question in questions_in(sample.utf8_lossy()) {
    expect question.choices.size == if question.prompt.contains(" or ") { 2 } else { 4 }
  }
}

test "points that could be the same decimal need a space after the comma to be choices" {
  row = `Maths,1,Which point?,"(1,1)","(1,10)"`
  expect questions_in(header_with_wrong + row) fails BadPack {
    line: 2,
    reason: "one of the wrong answers would be marked right",
  }

  expect questions_in(header_with_wrong + row.replace("(1,", "(1, "))[0].choices
    == ["(1, 1)", "(1, 10)"]
}
