// Steps through an answer, and passes over the spaces and punctuation that marking ignores.
import unicode

// Once the "no" of "no. 50" has been read, `before` is 'o', `gap` is ". " and `next` is '5'.
pub type Scanner {
  // The last character that was read, or a space at the start.
  pub readonly before: Char,
  pub readonly gap: Str,
  pub readonly next: Char?,
  // This starts with `next`.
  rest: Str,
}

pub inline fn Scanner.new(text: Str, before: Char = ' ') -> Scanner {
  var at = 0
  for char in text.chars {
    if not is_filler(char) {
      return Scanner { before, gap: text[..at], next: char, rest: text[at..] }
    }

    at += char.utf8_size()
  }

  Scanner { before, gap: text, next: none, rest: "" }
}

// The character that touches the next one on its right, even if it's a space or punctuation.
pub fn Scanner.after_next(self) -> Char? { @rest.chars.get(1) }

// Moves past the next character, and the gap after it.
pub inline fn Scanner.skip_char(edit self) {
  char = @next else return
  self = Scanner(@rest[char.utf8_size()..], char)
}

// Returns the next characters for as long as they fit, and moves past them and the gap after them.
pub fn Scanner.read_while(edit self, fits: fn(Char) -> Bool) -> Str {
  (run, after) = unicode.split_prefix_where(@rest, fits)
  if run.chars.last() is some(last) { self = Scanner(after, last) }
  run
}

pub fn is_filler(char: Char) -> Bool { is_quote(char) or char is ' ' | ',' | '.' | '!' | '?' }

pub fn is_quote(char: Char) -> Bool { char is '\'' | '‘' | '’' | '"' | '“' | '”' }

// In scripts such as Hindi's, a letter may end with a mark for its vowel.
pub fn is_letter(char: Char) -> Bool {
  unicode.is_letter(char) or unicode.category(char) is :nonspacing_mark | :spacing_mark
}
