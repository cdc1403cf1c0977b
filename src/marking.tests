// The marking of words, articles and slips. Dashes and numbers have files of their own.

// Each is right, whichever is typed and whichever is the answer.
pub fn expect_alike(one: Str, other: Str) {
  expect mark(one, [other]) == :right and mark(other, [one]) == :right
}

// Each is wrong for the other, and isn't even close.
pub fn expect_apart(one: Str, other: Str) {
  expect mark(one, [other]) == :wrong and mark(other, [one]) == :wrong
}

test "case, accents, spaces, punctuation and a leading article don't matter" {
  expect mark(each("the Côte d’Ivoire", " COTE D'IVOIRE! ", "cote-divoire"), ["Côte d'Ivoire"])
    == :right
  expect mark("pacific", ["The Pacific"]) == :right
  expect mark(each("an owl", "a owl", "the owl"), ["Owl"]) == :right
  expect mark("apollo-11", ["Apollo 11"]) == :right
}

test "a leading article doesn't make spaces or quotes matter" {
  (typed, answer) = each(
    ("A P P L E", "APPLE"),
    ("A A Milne", "A. A. Milne"),
    ("a+b", "a + b"),
    ("the hobbit", `"The Hobbit"`),
    ("hobbit", "“The Hobbit”"),
  )
  expect mark(typed, [answer]) == :right
}

test "wherever spaces go among an answer's letters, it's still right" (
  typed_spaces: Set<u8>,
  written_spaces: Set<u8>,
) {
  word = each("ant", "anteater", "theatre", "thea", "moon", "seven")
  expect mark(with_spaces(word, typed_spaces), [with_spaces(word, written_spaces)]) == :right
}

fn with_spaces(word: Str, places: Set<u8>) -> Text {
  var spaced = ""
  for at, letter in word.char_list() {
    if places.any(place => Int(place) % word.size == at) { spaced.push(' ') }
    spaced.push_char(letter)
  }

  spaced
}

test "with any article or none, in any quotes or none, it's the same answer" {
  forms = ["owl", "a owl", "an owl", "the owl"].flat_map(title => [
    copy title,
    "\"{title}\"",
    "“{title}”",
    "'{title}'",
    "‘ {title} ’",
  ])
  for typed in forms {
    for answer in forms { expect mark(typed, [answer]) == :right }
    expect mark(typed, ["the howl"]) is not :right
  }
}

test "an initial or the start of a word isn't an article" {
  (typed, answer) = each(("Milne", "A. Milne"), ("B, C", "A, B, C"), ("eater", "anteater"))
  expect mark(typed, [answer]) is not :right
  expect mark("moral", ["amoral"]) is not :right
}

test "a leading A is always an article, and only a whole answer can be a spelled number" {
  expect mark("minor", ["A minor"]) == :right and mark("minor", ["A-minor"]) is not :right
  expect mark("Apollo eleven", ["Apollo 11"]) == :wrong and mark("minus five", ["-5"]) == :wrong
}

test "a leading a is an article even before a minus sign, if there's a space after it" {
  expect mark("-b", ["a - b"]) == :right and mark("-b", ["a-b"]) == :wrong
}

test "any of a question's answers will do" {
  expect mark(each("holland", "netherlands"), ["The Netherlands", "Holland"]) == :right
}

test "punctuation that changes the meaning counts" {
  expect mark(each("-35", "3.5", "3,5", "3 5", "3/5", ".35", "3-5"), ["35"]) == :wrong
  expect mark("C", ["C++"]) == :wrong
  expect mark("!", ["?"]) == :wrong and mark("?", ["?"]) == :right
  expect mark("the", ["A"]) == :wrong and mark("a", ["A"]) == :right
}

test "one slip in a word is close, but isn't right" {
  expect mark(each("Ireland", "Icland", "Icelands", "Icelan", "Iecland"), ["Iceland"]) == :close
  expect mark("Austria", ["Australia"]) == :wrong
  expect mark("bat", ["cat"]) == :wrong
  expect mark("1067", ["1066"]) == :wrong
}

test "a slip is close though a hyphen is missing, but a dash is never the slip" {
  expect mark("Spidrman", ["Spider-Man"]) == :close and mark("Iceland-", ["Iceland"]) == :wrong
}

test "no letter can be added, dropped or changed without losing the point" {
  answer = each("iceland", "mississippi", "theatre", "anteater", "seventeen", "moon")
  for at in 0..answer.size {
    (before, after) = (answer[..at], answer[at + 1..])
    expect mark(before + after, [answer]) is not :right
    for letter in "abcdefghijklmnopqrstuvwxyz".chars {
      expect mark("{before}{letter}{answer[at..]}", [answer]) is not :right
      expect mark("{answer}{letter}", [answer]) is not :right
      changed = "{before}{letter}{after}"
      expect (mark(changed, [answer]) is :right) == (changed == answer)
    }
  }
}

expect mark("  ", ["7"]) == :passed

test "an answer that's typed as it's written is right" (answer: Text, other: Text) {
  expected: Verdict = if unicode.trim(answer).is_empty() { :passed } else { :right }
  expect mark(answer, [other, answer]) == expected
}
