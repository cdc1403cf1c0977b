// Compares a typed answer with the right ones.
import text_search
import unicode

// A `close` answer is one slip away from a right one. It doesn't score, since Ireland is one slip
// from Iceland, but the table is invited to overrule it.
pub type Verdict = right | close | wrong | passed

// In shorter answers, one letter is most of the answer.
const min_close_letters = 4

const articles = ["a", "an", "the"]

const small_numbers = [
  "zero", "one", "two", "three", "four", "five", "six", "seven", "eight", "nine", "ten", "eleven",
  "twelve", "thirteen", "fourteen", "fifteen", "sixteen", "seventeen", "eighteen", "nineteen",
]

const tens = ["twenty", "thirty", "forty", "fifty", "sixty", "seventy", "eighty", "ninety"]

// A comma between two digits can be read either way, as in "3,5" and "2,3,5".
type Comma = decimal_point | separator

// What's left of an answer once it's tidied. Another answer may have an `optional` piece or not.
type Piece = char(Char) | optional(Char)
type Reading = List<Piece>

pub fn mark(typed: Str, answers: [Text]) -> Verdict {
  claim (result is :passed) == unicode.trim(typed).is_empty()
  claim if result is not :passed {
    (result is :right) == answers.any(
      answer => readings(answer).any(form => readings(typed).any(given => agree(given, form)))
    )
  }

  if unicode.trim(typed).is_empty() { return :passed }
  if is_match(typed, answers) { return :right }
  letters = spelling(typed)
  if answers.any(answer => is_close(letters, spelling(answer))) { :close } else { :wrong }
}

pub fn is_match(typed: Str, answers: [Text]) -> Bool {
  claim if answers.has(typed) { result }

  forms = readings(typed)
  answers.any(answer => readings(answer).any(form => forms.any(given => agree(given, form))))
}

// True if the two are the same, once any of their optional pieces are left out.
fn agree(a: [Piece], b: [Piece]) -> Bool {
  claim if a == b { result }

  var i = 0, j = 0
  while i < a.size or j < b.size {
    invariant if a == b { i == j }

    if i < a.size and j < b.size and is_same(a[i], b[j]) {
      (i, j) = (i + 1, j + 1)
    } else if a.get(i) is some(:optional(_)) {
      i += 1
    } else if b.get(j) is some(:optional(_)) {
      j += 1
    } else {
      return false
    }
  }

  true
}

fn is_same(a: Piece, b: Piece) -> Bool {
  match (a, b) {
    (:char(one) | :optional(one), :char(other) | :optional(other)) => one == other
  }
}

// Two answers match if a reading of one agrees with a reading of the other. What looks like an
// article may be part of the answer, as in "A P P L E", so it's read both with that and without.
fn readings(answer: Str) -> List<Reading> {
  claim not result.is_empty()

  whole = folded(answer)
  bare = without_article(whole)
  if bare == whole { readings_of(whole) } else { readings_of(bare) + readings_of(whole) }
}

fn readings_of(text: Str) -> List<Reading> {
  claim not result.is_empty()

  first = pieces(text, :separator)
  if spelled_number(text_of(first)) is some(number) {
    return [first, pieces("{number}", :separator)]
  }

  // Most answers have just one reading, and every choice is read several times as it's checked.
  if text.has(',') { [first, pieces(text, :decimal_point)] } else { [first] }
}

// The reading in which to look for a slip. A missing minus sign isn't one.
fn spelling(answer: Str) -> List<Char> {
  text = text_of(pieces(without_article(folded(answer)), :separator)).replace("-", "")
  if spelled_number(text) is some(number) { "{number}".char_list() } else { text.char_list() }
}

// Leaves out the optional pieces.
fn text_of(reading: [Piece]) -> Text {
  var text = ""
  for piece in reading {
    if piece is :char(char) { text.push_char(char) }
  }

  text
}

// Drops case and accents, and leaves one space between words.
fn folded(answer: Str) -> Text {
  unicode.words(text_search.fold(answer).replace("−", "-")).join(" ")
}

fn without_article(text: Str) -> Text {
  (_, unquoted) = unicode.split_prefix_where(text, char => is_quote(char) or char == ' ')
  if unquoted.cut(' ') is (first, some(rest)) and articles.has(first) { rest } else { text }
}

// Drops each run of spaces and punctuation, apart from dashes and what changes the number after it.
fn pieces(text: Str, comma: Comma) -> Reading {
  chars = text.char_list()

  // An answer may be nothing but punctuation, such as "?" or Morse code.
  if chars.all(char => is_filler(char) or char == '-') {
    return chars.map(char => Piece.char(char))
  }

  var reading = List<Piece>(), gap = "", before = ' '
  for at, char in chars {
    if is_filler(char) {
      gap.push_char(char)
      continue
    }

    if char.is_digit() and not gap.is_empty() {
      for kept in kept_before_number(before, gap, leading_digits(chars[at..]), comma).chars {
        reading.push(:char(kept))
      }
    }

    reading.push(if may_be_hyphen(chars, at) { :optional(char) } else { :char(char) })
    gap.clear()
    before = char
  }

  reading
}

// Nobody can tell the hyphen of "X-ray" from the minus of "x-y". Every other dash counts.
fn may_be_hyphen(chars: [Char], at: Size) -> Bool {
  if chars[at] != '-' or at == 0 or at == chars.size - 1 { return false }
  sides = [chars[at - 1], chars[at + 1]]
  sides.any(is_letter) and sides.all(side => is_letter(side) or unicode.is_digit(side))
}

// In scripts such as Hindi's, a letter may end with a mark for its vowel.
fn is_letter(char: Char) -> Bool {
  unicode.is_letter(char) or unicode.category(char) is :nonspacing_mark | :spacing_mark
}

// What's kept of the `gap` between the character `before` and a number of so many digits, so that
// .5 isn't 5, and neither 3.5 nor "3, 5" is 35.
fn kept_before_number(before: Char, gap: Str, digits: Size, comma: Comma) -> Text {
  // After a word, a point has to touch the number alone, as in "about .5" and not in "No.5".
  if unicode.is_letter(before) {
    (rest, touching) = unicode.split_suffix_where(gap, char => char == '.')
    return if rest.is_empty() { "" } else { touching }
  }

  points = ".".repeat(gap.count("."))
  if not points.is_empty() or not before.is_digit() { return points }
  if gap == "," and comma is :decimal_point { return "." }
  if digits == 3 { "" } else { " " }  // Three digits may be the end of 1,000.
}

fn is_filler(char: Char) -> Bool { is_quote(char) or char is ' ' | ',' | '.' | '!' | '?' }

fn is_quote(char: Char) -> Bool { char is '\'' | '‘' | '’' | '"' | '“' | '”' }

fn leading_digits(chars: [Char]) -> Size {
  chars.find_where(char => not char.is_digit()) else chars.size
}

// Reads "zero" to "ninetynine".
fn spelled_number(word: Str) -> Int? {
  if small_numbers.find(word) is some(number) { return number }
  for index, ten in tens {
    rest = word.strip_prefix(ten) else continue
    units = if rest.is_empty() { 0 } else { (try small_numbers[1..10].find(rest)) + 1 }
    return 20 + 10 * index + units
  }

  none
}

// True if one letter is added, dropped or changed, or two neighbors are swapped.
fn is_close(given: [Char], answer: [Char]) -> Bool {
  if answer.size < min_close_letters or answer.any(char => char.is_digit()) { return false }
  var at = 0
  while at < given.size and at < answer.size and given[at] == answer[at] { at += 1 }
  a = given[at..]
  b = answer[at..]
  if a.is_empty() or b.is_empty() { return a.size + b.size == 1 }
  is_swap = a.size >= 2 and b.size >= 2 and a[0] == b[1] and a[1] == b[0] and a[2..] == b[2..]
  is_swap or a[1..] == b[1..] or a[1..] == b or a == b[1..]
}
