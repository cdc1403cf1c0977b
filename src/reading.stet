// Tidies an answer, and splits it into the pieces that are compared.
import text_search
import unicode
import ./numeral { Grouping, fraction_slash, read_number, style_of }
import ./piece { Piece, Reading, text_of }
import ./scanner { Scanner, is_filler, is_letter, is_quote }
import ./spelled

const articles = ["a", "an", "the"]

// Two answers match if a reading of one agrees with a reading of the other. What looks like an
// article may be part of the answer, as in "A P P L E", so it's read both with that and without.
pub fn readings(answer: Str) -> List<Reading> {
  claim not result.is_empty()

  whole = folded(answer)
  bare = without_article(whole)
  if bare == whole { readings_of(whole) } else { readings_of(bare) + readings_of(whole) }
}

fn readings_of(text: Str) -> List<Reading> {
  claim not result.is_empty()

  chars = keyboard_chars(text)
  first = pieces(chars, :list)
  numbers = first.count(piece => piece is :number(_))
  if numbers == 0 and spelled.number(text_of(first)) is some(number) {
    return [first, pieces("{number}".char_list(), :list)]
  }

  // Most answers have just one reading, and every choice is read several times as it's checked.
  if numbers < 2 { return [first] }
  [first, pieces(chars, :thousands), pieces(chars, :decimal_comma)]
}

// The tidied answer without its article, in which to look for a slip. Any grouping would do, since
// they differ only where there are several digits, and a slip can bring at most one into a word.
pub fn bare_text(answer: Str) -> Text {
  text_of(pieces(keyboard_chars(without_article(folded(answer))), :list))
}

// Drops case and accents, and leaves one space between words.
fn folded(answer: Str) -> Text { unicode.words(text_search.fold(answer)).join(" ") }

fn without_article(text: Str) -> Str {
  (_, unquoted) = unicode.split_prefix_where(text, char => is_quote(char) or char == ' ')
  if unquoted.cut(' ') is (first, some(rest)) and articles.has(first) { rest } else { text }
}

// The characters, with a keyboard's dash for a minus sign, and its slash for a fraction's.
fn keyboard_chars(text: Str) -> List<Char> {
  var chars = text.char_list()
  for edit char in chars {
    if char == '−' { char = '-' }
    if char == fraction_slash { char = '/' }
  }

  chars
}

// Drops each run of spaces and punctuation, apart from dashes and what's part of a number.
fn pieces(chars: [Char], grouping: Grouping) -> Reading {
  // An answer may be nothing but punctuation, such as "?" or Morse code.
  if chars.all(char => is_filler(char) or char == '-') {
    return chars.map(char => Piece.char(char))
  }

  var reading = List<Piece>(), scanner = Scanner(chars)
  reading.reserve(chars.size)
  while scanner.rest.first() is some(char) {
    decreases scanner.rest.size

    if read_number(edit scanner, grouping, edit reading) { continue }
    reading.push(if char == '-' and may_be_hyphen(scanner) { :optional(char) } else { :char(char) })
    scanner.skip(1)
  }

  reading
}

// Nobody can tell the hyphen of "X-ray" from the minus of "x-y". Every other dash counts.
fn may_be_hyphen(at_dash: Scanner) -> Bool {
  if not at_dash.gap().is_empty() { return false }
  after = at_dash.rest.get(1) else return false

  // Before a raised digit, as in x-², it's the sign of a power.
  if style_of(after) is some(:raised) { return false }
  sides = [at_dash.before, after]
  sides.any(is_letter) and sides.all(side => is_letter(side) or is_any_digit(side))
}

// A hyphen may stand beside a digit of any script, though only those with a style make a number.
fn is_any_digit(char: Char) -> Bool { unicode.is_digit(char) or style_of(char) is not none }
