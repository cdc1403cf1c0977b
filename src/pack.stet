// Reads a file of questions, as a spreadsheet saves it.
import csv
import unicode
import ./estimate { Level }
import ./question { Question, on_one_line }

pub data Row { file: Text, line: Size, question: Question }

// A column that has something in it, but isn't read. The first column's number is 1.
pub data IgnoredColumn { file: Text, number: Size, heading: Text }

pub data Pack { rows: List<Row>, ignored: List<IgnoredColumn> }

pub data BadPack { line: Int, reason: Text }

const columns = ["subject", "difficulty", "question", "answer"]

// A file needn't have this column, and a row needn't fill it.
const wrong_column = "wrong"

table named_level(word: Str) -> Level? {
  "easy"   => 2
  "medium" => 5
  "hard"   => 8
  else     => none
}

pub fn parse(file: Str, bytes: [u8]) -> Pack {
  text = bytes.utf8() else fail not_utf8(bytes)
  read_pack(file, text) catch csv.ParseError(e) {
    fail BadPack { line: e.line, reason: "{e.kind.message()}" }
  }
}

fn not_utf8(bytes: [u8]) -> BadPack {
  at = bytes.find_invalid_utf8() else panic("the bytes aren't UTF-8")

  // A spreadsheet's Macintosh CSV ends its lines with CR alone.
  ending: u8 = if bytes.has('\n') { '\n' } else { '\r' }
  BadPack {
    line: bytes[..at].count(byte => byte == ending) + 1,
    reason: "this isn't UTF-8 text, so save the file again as CSV in UTF-8",
  }
}

fn read_pack(file: Str, text: Str) -> Pack {
  separator = csv.guess_separator(text)
  repaired = with_quotes_repaired(text, separator)
  var reader = csv.named_reader(repaired, separator)
  var spares = spare_columns(file, reader.names)
  reader.rename_columns(column_name)
  check_columns(reader.names)

  var rows = List<Row>()
  while reader.next() {
    // A spreadsheet saves an empty row as its separators.
    if reader.row.all(cell => cell.is_blank()) { continue }
    rows.push(Row { file, line: reader.line, question: read_question(reader) })
    for edit spare in spares { spare.look_at(reader.row) }
  }

  Pack { rows, ignored: spares.filter(spare => spare.is_filled).map(spare => spare.column) }
}

// A question that's typed by hand may well have quotes in the middle of it.
fn with_quotes_repaired(text: Str, separator: csv.Separator) -> Text {
  csv.repair(text, separator, csv.Leniency { quotes: :allow_bare, trim_around_quotes: true })
}

fn column_name(heading: Str) -> Text { heading.trim().lower_ascii() }

fn check_columns(names: [Text]) {
  if columns.first_where(column => not names.has(column)) is some(missing) {
    fail BadPack { line: 1, reason: "there's no column called {missing}" }
  }
}

// A column that isn't read. It counts as ignored only once a row has something in it.
type SpareColumn { column: IgnoredColumn, is_filled: Bool = false }

fn spare_columns(file: Str, headings: [Text]) -> List<SpareColumn> {
  var spares = List<SpareColumn>()
  for at, heading in headings {
    name = column_name(heading)
    if columns.has(name) or name == wrong_column { continue }
    spares.push(SpareColumn {
      column: IgnoredColumn { file, number: at + 1, heading: on_one_line(heading) },
    })
  }

  spares
}

fn SpareColumn.look_at(edit self, row: [Text]) {
  if not unicode.trim(row[@column.number - 1]).is_empty() { @is_filled = true }
}

fn read_question(row: csv.Reader) -> Question {
  difficulty = cell(row, "difficulty").lower_ascii()
  level = parse_level(difficulty) else fail BadPack {
    line: row.line,
    reason: "the difficulty has to be 1 to 10, easy, medium or hard",
  }

  answers = split_answers(cell(row, "answer"))
  if answers.any(answer => answer.is_empty()) {
    fail BadPack { line: row.line, reason: "one of the answers is blank" }
  }

  question = Question(cell(row, "subject"), cell(row, "question"), answers, level)

  wrong = unicode.trim(row.get(wrong_column) else "")
  if wrong.is_empty() { return question }
  right = copy question.answers[0]
  question.with_choices(right, split_answers(wrong)) catch problem {
    fail BadPack { line: row.line, reason: problem.message }
  }
}

fn split_answers(text: Str) -> List<Text> { text.split('|').map(answer => on_one_line(answer)) }

fn cell(row: csv.Reader, column: Str) -> Text {
  text = unicode.trim(row.get(column) else panic("the columns were checked"))
  if text.is_empty() {
    fail BadPack { line: row.line, reason: "the {column} is blank" }
  }

  text
}

fn parse_level(text: Str) -> Level? { named_level(text) else Level.of(try text.to_int()) }
