// Compares a typed answer with the right ones.
import text_search
import unicode

// A `close` answer is one slip away from a right one. It doesn't score, since Ireland is one slip
// from Iceland, but the table is invited to overrule it.
pub type Verdict = right | close | wrong | passed

// In shorter answers, one letter is most of the answer.
const min_close_letters = 4

const articles = ["a", "an", "the"]

const small_numbers = [
  "zero", "one", "two", "three", "four", "five", "six", "seven", "eight", "nine", "ten", "eleven",
  "twelve", "thirteen", "fourteen", "fifteen", "sixteen", "seventeen", "eighteen", "nineteen",
]

const tens = ["twenty", "thirty", "forty", "fifty", "sixty", "seventy", "eighty", "ninety"]

pub fn mark(typed: Str, answers: [Text]) -> Verdict {
  claim (result is :passed) == unicode.trim(typed).is_empty()
  claim if result is not :passed {
    (result is :right) == answers.any(answer => plain_form(answer) == plain_form(typed))
  }

  if unicode.trim(typed).is_empty() { return :passed }
  given = plain_form(typed)
  accepted = answers.map(answer => plain_form(answer))
  if accepted.has(given) { return :right }
  if accepted.any(answer => is_close(given.char_list(), answer.char_list())) { return :close }
  :wrong
}

// Drops what shouldn't cost a point: case, accents, spaces, punctuation and a leading article.
fn plain_form(answer: Str) -> Text {
  folded = text_search.fold(answer).replace("−", "-")
  var words = unicode.words(folded)
  if words.size > 1 and articles.has(words[0]) { _ = words.remove(0) }
  spaced = words.join(" ")
  plain = without_punctuation(spaced.char_list())

  // An answer may be nothing but punctuation, such as "?".
  if plain.is_empty() { return spaced }
  if spelled_number(plain) is some(number) { "{number}" } else { plain }
}

// Keeps the punctuation that changes a number, so that -5 isn't 5, and 3.5 isn't 35.
fn without_punctuation(chars: [Char]) -> Text {
  var plain = ""
  for at, char in chars {
    before = if at == 0 { ' ' } else { chars[at - 1] }
    digits_after = leading_digits(chars[at + 1..])
    is_in_number = before.is_digit() and digits_after > 0
    match char {
      '\'' | '‘' | '’' | '"' | '“' | '”' | '!' | '?' => {}
      ',' | ' ' if is_in_number and digits_after == 3 => {}  // as in 1,000
      ',' if is_in_number => plain.push('.')                 // as in 3,5
      ' ' if is_in_number => plain.push(' ')
      '.' | '-' if digits_after > 0 and not unicode.is_letter(before) => plain.push_char(char)
      ',' | ' ' | '.' | '-' => {}
      else => plain.push_char(char)
    }
  }

  plain
}

fn leading_digits(chars: [Char]) -> Size {
  chars.find_where(char => not char.is_digit()) else chars.size
}

// Reads "zero" to "ninetynine".
fn spelled_number(word: Str) -> Int? {
  if small_numbers.find(word) is some(number) { return number }
  for index, ten in tens {
    rest = word.strip_prefix(ten) else continue
    units = if rest.is_empty() { 0 } else { (try small_numbers[1..10].find(rest)) + 1 }
    return 20 + 10 * index + units
  }

  none
}

// True if one letter is added, dropped or changed, or two neighbors are swapped.
fn is_close(given: [Char], answer: [Char]) -> Bool {
  if answer.size < min_close_letters or answer.any(char => char.is_digit()) { return false }
  var at = 0
  while at < given.size and at < answer.size and given[at] == answer[at] { at += 1 }
  a = given[at..]
  b = answer[at..]
  if a.is_empty() or b.is_empty() { return a.size + b.size == 1 }
  is_swap = a.size >= 2 and b.size >= 2 and a[0] == b[1] and a[1] == b[0] and a[2..] == b[2..]
  is_swap or a[1..] == b[1..] or a[1..] == b or a == b[1..]
}
