// Tidies an answer, and splits it into the pieces that are compared.
import text_search
import unicode
import ./numeral { Grouping, Numeral, Style, style_of }
import ./piece { Piece, Reading, text_of }
import ./spelled

const articles = ["a", "an", "the"]

// Two answers match if a reading of one agrees with a reading of the other. What looks like an
// article may be part of the answer, as in "A P P L E", so it's read both with that and without.
pub fn readings(answer: Str) -> List<Reading> {
  claim not result.is_empty()

  whole = folded(answer)
  bare = without_article(whole)
  if bare == whole { readings_of(whole) } else { readings_of(bare) + readings_of(whole) }
}

fn readings_of(text: Str) -> List<Reading> {
  claim not result.is_empty()

  first = pieces(text, :list)
  numbers = first.count(piece => piece is :number(_))
  if numbers == 0 and spelled.number(text_of(first)) is some(number) {
    return [first, pieces("{number}", :list)]
  }

  // Most answers have just one reading, and every choice is read several times as it's checked.
  if numbers < 2 { return [first] }
  [first, pieces(text, :thousands), pieces(text, :decimal_comma)]
}

// The tidied answer without its article, in which to look for a slip. Any grouping would do, since
// they differ only where there are several digits, and a slip can bring at most one into a word.
pub fn bare_text(answer: Str) -> Text { text_of(pieces(without_article(folded(answer)), :list)) }

// Drops case and accents, has one kind of dash and of slash, and leaves one space between words.
fn folded(answer: Str) -> Text {
  unicode.words(text_search.fold(answer).replace("−", "-").replace("\u{2044}", "/")).join(" ")
}

fn without_article(text: Str) -> Text {
  (_, unquoted) = unicode.split_prefix_where(text, char => is_quote(char) or char == ' ')
  if unquoted.cut(' ') is (first, some(rest)) and articles.has(first) { rest } else { text }
}

// Drops each run of spaces and punctuation, apart from dashes and what's part of a number.
fn pieces(text: Str, grouping: Grouping) -> Reading {
  chars = text.char_list()

  // An answer may be nothing but punctuation, such as "?" or Morse code.
  if chars.all(char => is_filler(char) or char == '-') {
    return chars.map(char => Piece.char(char))
  }

  var reading = List<Piece>(), gap = "", before = ' ', at = 0
  reading.reserve(chars.size)
  while at < chars.size {
    char = chars[at]
    if is_filler(char) {
      gap.push_char(char)
      at += 1
      continue
    }

    var size = 1
    if style_of(char) is some(style) {
      if style is not :fraction { size = run_size(chars[at..], style) }
      add_digits(edit reading, before, gap, chars[at..at + size], style, grouping)
    } else if char == '⁻' and chars.get(at + 1) is some(next) and style_of(next) == :raised {
      reading.extend([:char('^'), :char('-')])
    } else {
      reading.push(if may_be_hyphen(chars, at) { :optional(char) } else { :char(char) })
    }

    gap.clear()
    before = char
    at += size
  }

  reading
}

fn run_size(chars: [Char], style: Style) -> Size {
  chars.find_where(char => style_of(char) != style) else chars.size
}

// Adds a run of digits, or one fraction, which follows the character `before` and then the `gap`.
fn add_digits(
  edit reading: Reading,
  before: Char,
  gap: Str,
  run: [Char],
  style: Style,
  grouping: Grouping,
) {
  var digits = ""
  for char in run { digits.push_char(char) }
  if style is not :plain { digits = unicode.nfkd(digits) }
  if style is :fraction {
    for at, part in digits.split_text("\u{2044}") {
      if at > 0 { reading.push(:char('/')) }
      reading.push(:number(Numeral(part, style)))
    }
  } else if style is :raised {
    if before != '⁻' {
      reading.push(if is_letter(before) { :optional('^') } else { :char('^') })
    }

    reading.push(:number(Numeral(digits, style)))
  } else if style is :lowered and before.is_digit() {
    // These give a base, as in 101₂, and plain digits can't stand for them.
    reading.extend(run.map(char => Piece.char(char)))
  } else {
    if edit reading.last() is some(:number(last)) and last.extend(gap, digits, style, grouping) {
      return
    }

    reading.push(:number(Numeral(digits, style, points_before_number(before, gap))))
  }
}

// After a word, a point has to touch the number alone, as in "about .5" and not in "No.5".
fn points_before_number(before: Char, gap: Str) -> Text {
  if not is_letter(before) { return numeral.points_in(gap) }
  (rest, touching) = unicode.split_suffix_where(gap, char => char == '.')
  if rest.is_empty() { "" } else { touching }
}

// Nobody can tell the hyphen of "X-ray" from the minus of "x-y". Every other dash counts.
fn may_be_hyphen(chars: [Char], at: Size) -> Bool {
  if chars[at] != '-' or at == 0 or at == chars.size - 1 { return false }

  // Before a raised digit, as in x-², it's the sign of a power.
  if style_of(chars[at + 1]) == :raised { return false }
  sides = [chars[at - 1], chars[at + 1]]
  sides.any(is_letter) and sides.all(side => is_letter(side) or is_digit(side))
}

fn is_digit(char: Char) -> Bool { unicode.is_digit(char) or style_of(char) is not none }

// In scripts such as Hindi's, a letter may end with a mark for its vowel.
fn is_letter(char: Char) -> Bool {
  unicode.is_letter(char) or unicode.category(char) is :nonspacing_mark | :spacing_mark
}

fn is_filler(char: Char) -> Bool { is_quote(char) or char is ' ' | ',' | '.' | '!' | '?' }

fn is_quote(char: Char) -> Bool { char is '\'' | '‘' | '’' | '"' | '“' | '”' }
