// Compares a typed answer with the right ones.
import text_search
import unicode

// A `close` answer is one slip away from a right one. It doesn't score, since Ireland is one slip
// from Iceland, but the table is invited to overrule it.
pub type Verdict = right | close | wrong | passed

// In shorter answers, one letter is most of the answer.
const min_close_letters = 4

const articles = ["a", "an", "the"]

const small_numbers = [
  "zero", "one", "two", "three", "four", "five", "six", "seven", "eight", "nine", "ten", "eleven",
  "twelve", "thirteen", "fourteen", "fifteen", "sixteen", "seventeen", "eighteen", "nineteen",
]

const tens = ["twenty", "thirty", "forty", "fifty", "sixty", "seventy", "eighty", "ninety"]

// A comma between two digits can be read either way, as in "3,5" and "2,3,5".
type Comma = decimal_point | separator

pub fn mark(typed: Str, answers: [Text]) -> Verdict {
  claim (result is :passed) == unicode.trim(typed).is_empty()
  claim if result is not :passed {
    (result is :right)
      == answers.any(answer => readings(answer).any(form => readings(typed).has(form)))
  }

  if unicode.trim(typed).is_empty() { return :passed }
  if is_match(typed, answers) { return :right }
  letters = spelling(typed)
  if answers.any(answer => is_close(letters, spelling(answer))) { :close } else { :wrong }
}

pub fn is_match(typed: Str, answers: [Text]) -> Bool {
  claim if answers.has(typed) { result }

  given = readings(typed)
  answers.any(answer => readings(answer).any(form => given.has(form)))
}

// Two answers match if they have a reading in common. What looks like an article may be part of the
// answer, as in "A P P L E", so it's read both with that and without.
fn readings(answer: Str) -> List<Text> {
  claim not result.is_empty()

  whole = folded(answer)
  bare = without_article(whole)

  // Most answers have just one reading, and every choice is read several times as it's checked.
  if bare == whole and not whole.has(',') { return [plain_form(whole, :separator)] }
  [bare, whole].flat_map(text => Comma.all.map(comma => plain_form(text, comma)))
}

// The reading in which to look for a slip.
fn spelling(answer: Str) -> List<Char> {
  plain_form(without_article(folded(answer)), :separator).char_list()
}

// Drops case and accents, and leaves one space between words.
fn folded(answer: Str) -> Text {
  unicode.words(text_search.fold(answer).replace("−", "-")).join(" ")
}

fn without_article(text: Str) -> Text {
  (_, unquoted) = unicode.split_prefix_where(text, char => is_quote(char) or char == ' ')
  if unquoted.cut(' ') is (first, some(rest)) and articles.has(first) { rest } else { text }
}

// Drops spaces and punctuation, and writes a number in digits.
fn plain_form(text: Str, comma: Comma) -> Text {
  plain = without_punctuation(text.char_list(), comma)

  // An answer may be nothing but punctuation, such as "?".
  if plain.is_empty() { return text }
  if spelled_number(plain) is some(number) { "{number}" } else { plain }
}

// Drops each run of spaces and punctuation, apart from what changes the number after it.
fn without_punctuation(chars: [Char], comma: Comma) -> Text {
  var plain = "", gap = "", before = ' '
  for at, char in chars {
    if is_sign(char) or is_quote(char) or char is ' ' | ',' | '!' | '?' {
      gap.push_char(char)
      continue
    }

    if char.is_digit() and not gap.is_empty() {
      plain.add(kept_before_number(before, gap, leading_digits(chars[at..]), comma))
    }

    plain.push_char(char)
    gap.clear()
    before = char
  }

  plain
}

// What's kept of the `gap` between the character `before` and a number of so many digits, so that
// -5 isn't 5, and neither 3.5 nor "3, 5" is 35.
fn kept_before_number(before: Char, gap: Str, digits: Size, comma: Comma) -> Text {
  // After a word, a sign has to touch the number alone, as in "about -5" and not in "Apollo-11".
  if unicode.is_letter(before) {
    (rest, touching) = unicode.split_suffix_where(gap, is_sign)
    return if rest.is_empty() { "" } else { touching }
  }

  signs = unicode.split_where(gap, char => not is_sign(char)).join("")
  if not signs.is_empty() or not before.is_digit() { return signs }
  if gap == "," and comma is :decimal_point { return "." }
  if digits == 3 { "" } else { " " }  // Three digits may be the end of 1,000.
}

fn is_sign(char: Char) -> Bool { char is '-' | '.' }

fn is_quote(char: Char) -> Bool { char is '\'' | '‘' | '’' | '"' | '“' | '”' }

fn leading_digits(chars: [Char]) -> Size {
  chars.find_where(char => not char.is_digit()) else chars.size
}

// Reads "zero" to "ninetynine".
fn spelled_number(word: Str) -> Int? {
  if small_numbers.find(word) is some(number) { return number }
  for index, ten in tens {
    rest = word.strip_prefix(ten) else continue
    units = if rest.is_empty() { 0 } else { (try small_numbers[1..10].find(rest)) + 1 }
    return 20 + 10 * index + units
  }

  none
}

// True if one letter is added, dropped or changed, or two neighbors are swapped.
fn is_close(given: [Char], answer: [Char]) -> Bool {
  if answer.size < min_close_letters or answer.any(char => char.is_digit()) { return false }
  var at = 0
  while at < given.size and at < answer.size and given[at] == answer[at] { at += 1 }
  a = given[at..]
  b = answer[at..]
  if a.is_empty() or b.is_empty() { return a.size + b.size == 1 }
  is_swap = a.size >= 2 and b.size >= 2 and a[0] == b[1] and a[1] == b[0] and a[2..] == b[2..]
  is_swap or a[1..] == b[1..] or a[1..] == b or a == b[1..]
}
