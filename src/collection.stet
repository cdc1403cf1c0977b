// The family's own questions, gathered from all of their files.
import ./marking
import ./pack { IgnoredColumn, Row }
import ./question { Question, has_first_of_each, without_repeats }

pub type Collection {
  pub readonly questions: List<Question>,
  // The repeats that have an answer which the question in use wouldn't mark right.
  pub readonly left_out: List<Row>,
  pub readonly ignored: List<IgnoredColumn>,
}
  claim @questions.all_distinct(question => question.key)

pub fn Collection.new(rows: [Row], take ignored: List<IgnoredColumn>) -> Collection {
  claim has_first_of_each(result.questions, rows.map(row => row.question))
  claim result.left_out == rows.filter(
    row => result.questions.any(
      used => used.key == row.question.key and not accepts_all(used.answers, row.question.answers)
    )
  )

  questions = without_repeats(rows.map(row => row.question))
  in_use = Map.of(questions, question => (question.key, question.answers))
  left_out = rows.filter(row => not accepts_all(in_use[row.question.key], row.question.answers))
  Collection { questions, left_out, ignored }
}

// Most rows are in use themselves, and marking every one of those would slow the start.
fn accepts_all(answers: [Text], given: [Text]) -> Bool {
  claim result == every answer in given {
    answers.has(answer) or marking.mark(answer, answers) is :right
  }

  given.all(answer => answers.has(answer) or marking.mark(answer, answers) is :right)
}
