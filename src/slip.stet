// Looks for a slip in the spelling of an answer.
import ./numeral { style_of }
import ./reading
import ./spelled

// In shorter answers, one letter is most of the answer.
const min_close_letters = 4

pub fn is_one_away(typed: Str, answers: [Text]) -> Bool {
  letters = spelling(typed)
  answers.any(answer => is_close(letters, spelling(answer)))
}

// Dashes are left out, so that a missing minus sign is never taken for a slip.
fn spelling(answer: Str) -> List<Char> {
  text = reading.bare_text(answer).replace("-", "")
  if spelled.number(text) is some(number) { "{number}".char_list() } else { text.char_list() }
}

// True if one letter is added, dropped or changed, or two neighbors are swapped.
fn is_close(given: [Char], answer: [Char]) -> Bool {
  if answer.size < min_close_letters { return false }

  // A number that's one digit out is another number, and not a slip.
  if answer.any(char => style_of(char) is not none) { return false }
  var at = 0
  while at < given.size and at < answer.size and given[at] == answer[at] { at += 1 }
  a = given[at..]
  b = answer[at..]
  if a.is_empty() or b.is_empty() { return a.size + b.size == 1 }
  is_swap = a.size >= 2 and b.size >= 2 and a[0] == b[1] and a[1] == b[0] and a[2..] == b[2..]
  is_swap or a[1..] == b[1..] or a[1..] == b or a == b[1..]
}
