// Steps through an answer, and passes over the spaces and punctuation that marking ignores.
import unicode

// Once the "no" of "no. 50" has been read, `before` is 'o', the gap is ". " and `rest` is "50".
pub type Scanner {
  // The last character that was read, or a space at the start.
  pub readonly before: Char,
  skipped: [Char],
  pub readonly rest: [Char],
}

pub fn Scanner.new(chars: [Char], before: Char = ' ') -> Scanner {
  at = chars.find_where(char => not is_filler(char)) else chars.size
  Scanner { before, skipped: chars[..at], rest: chars[at..] }
}

pub fn Scanner.gap(self) -> Text { as_text(@skipped) }

// Moves past so many characters, and the gap after them.
pub fn Scanner.skip(edit self, count: Size) {
  if @rest[..count].last() is some(last) { self = Scanner(@rest[count..], last) }
}

// Does the same, and returns those characters.
pub fn Scanner.read_text(edit self, count: Size) -> Text {
  text = as_text(@rest[..count])
  @skip(count)
  text
}

fn as_text(chars: [Char]) -> Text {
  var text = ""
  for char in chars { text.push_char(char) }
  text
}

pub fn is_filler(char: Char) -> Bool { is_quote(char) or char is ' ' | ',' | '.' | '!' | '?' }

pub fn is_quote(char: Char) -> Bool { char is '\'' | '‘' | '’' | '"' | '“' | '”' }

// In scripts such as Hindi's, a letter may end with a mark for its vowel.
pub fn is_letter(char: Char) -> Bool {
  unicode.is_letter(char) or unicode.category(char) is :nonspacing_mark | :spacing_mark
}
