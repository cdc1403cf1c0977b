test "case, accents, spaces, punctuation and a leading article don't matter" {
  expect mark(each("the Côte d’Ivoire", " COTE D'IVOIRE! ", "cote-divoire"), ["Côte d'Ivoire"])
    == :right
  expect mark("pacific", ["The Pacific"]) == :right
  expect mark(each("an owl", "a owl", "the owl"), ["Owl"]) == :right
  expect mark("apollo-11", ["Apollo 11"]) == :right
}

test "a leading article doesn't make spaces or quotes matter" {
  (typed, answer) = each(
    ("A P P L E", "APPLE"),
    ("A A Milne", "A. A. Milne"),
    ("a+b", "a + b"),
    ("the hobbit", `"The Hobbit"`),
    ("hobbit", "“The Hobbit”"),
  )
  expect mark(typed, [answer]) == :right
}

test "wherever spaces go among an answer's letters, it's still right" (
  typed_spaces: Set<u8>,
  written_spaces: Set<u8>,
) {
  word = each("ant", "anteater", "theatre", "thea", "moon", "seven")
  expect mark(with_spaces(word, typed_spaces), [with_spaces(word, written_spaces)]) == :right
}

fn with_spaces(word: Str, places: Set<u8>) -> Text {
  var spaced = ""
  for at, letter in word.char_list() {
    if places.any(place => Int(place) % word.size == at) { spaced.push(' ') }
    spaced.push_char(letter)
  }

  spaced
}

test "with any article or none, in any quotes or none, it's the same answer" {
  forms = ["owl", "a owl", "an owl", "the owl"].flat_map(title => [
    copy title,
    "\"{title}\"",
    "“{title}”",
    "'{title}'",
    "‘ {title} ’",
  ])
  for typed in forms {
    for answer in forms { expect mark(typed, [answer]) == :right }
    expect mark(typed, ["the howl"]) is not :right
  }
}

test "an initial or the start of a word isn't an article" {
  (typed, answer) = each(("Milne", "A. Milne"), ("B, C", "A, B, C"), ("eater", "anteater"))
  expect mark(typed, [answer]) is not :right
  expect mark("moral", ["amoral"]) is not :right
}

test "a leading A is always an article, and only a whole answer can be a spelled number" {
  expect mark("minor", ["A minor"]) == :right and mark("minor", ["A-minor"]) is not :right
  expect mark("Apollo eleven", ["Apollo 11"]) == :wrong and mark("minus five", ["-5"]) == :wrong
}

test "any of a question's answers will do" {
  expect mark(each("holland", "netherlands"), ["The Netherlands", "Holland"]) == :right
}

test "a number can be spelled out, or have separators" {
  expect mark("Seven", ["7"]) == :right
  expect mark("40", ["forty"]) == :right
  expect mark("ninety-nine", ["99"]) == :right
  expect mark(each("1,250", "1 250", "1250."), ["1250"]) == :right
  expect mark("3,5", ["3.5"]) == :right
  expect mark("-5", ["−5"]) == :right
}

test "each number up to 99 can be spelled out" {
  units = "one two three four five six seven eight nine".words().list()
  var spelled = "zero".words().list() + units
  spelled += "ten eleven twelve thirteen fourteen fifteen".words().list()
  spelled += "sixteen seventeen eighteen nineteen".words().list()
  for number, word in spelled { expect mark(word, ["{number}"]) == :right }

  for index, ten in "twenty thirty forty fifty sixty seventy eighty ninety".words().list() {
    expect mark(ten, ["{index + 2}0"]) == :right
    for at, unit in units {
      expect mark("{ten} {unit}", ["{index + 2}{at + 1}"]) == :right
    }
  }
}

test "punctuation that changes the meaning counts" {
  expect mark(each("-35", "3.5", "3,5", "3 5", "3/5", ".35", "3-5"), ["35"]) == :wrong
  expect mark("C", ["C++"]) == :wrong
  expect mark("!", ["?"]) == :wrong and mark("?", ["?"]) == :right
  expect mark("the", ["A"]) == :wrong and mark("a", ["A"]) == :right
}

test "a space beside punctuation doesn't change a number" {
  (typed, answer, verdict) = each(
    ("- 5", "5", Verdict.wrong),
    ("- 5", "-5", Verdict.right),
    ("-.5", ".5", Verdict.wrong),
    ("2, 3", "23", Verdict.wrong),
    ("2,3,5", "2, 3, 5", Verdict.right),
    ("July 4 1776", "July 4, 1776", Verdict.right),
    ("1914 - 1918", "1914–1918", Verdict.right),
  )
  expect mark(typed, [answer]) == verdict
}

type Filler = Char where it is ' ' | ',' | '.' | '-' | '\'' | '"' | '!' | '?'
type Gap = List<Filler> where not it.is_empty()

// Three digits after a gap may be a number's thousands, so `second` has at most two.
test "two numbers never count as one, whatever is between them" (first: u16, gap: Gap, second: u8) {
  between = gap.map(char => "{char}").join("")
  expect mark("{first}{between}{second % 100}", ["{first}{second % 100}"]) == :wrong
}

test "a minus sign counts, however it's spaced" (number: u16) {
  digits = each("{number}", ".{number}", "{number}.5")
  negative = each("-", "−") + each("", " ", "  ") + digits
  expect mark(negative, ["-{digits}"]) == :right and mark(negative, [digits]) == :wrong
}

test "a list or a range of numbers is the same, however it's spaced" (first: u16, second: u16) {
  (typed, written) = each(
    (each(",", ", ", " , ", " "), each(",", ", ", " ")),
    (each("-", " - ", "- ", " -"), each("-", " – ")),
  )
  expect mark("{first}{typed}{second}", ["{first}{written}{second}"]) == :right
}

test "one slip in a word is close, but isn't right" {
  expect mark(each("Ireland", "Icland", "Icelands", "Icelan", "Iecland"), ["Iceland"]) == :close
  expect mark("Austria", ["Australia"]) == :wrong
  expect mark("bat", ["cat"]) == :wrong
  expect mark("1067", ["1066"]) == :wrong
}

test "no letter can be added, dropped or changed without losing the point" {
  answer = each("iceland", "mississippi", "theatre", "anteater", "seventeen", "moon")
  for at in 0..answer.size {
    (before, after) = (answer[..at], answer[at + 1..])
    expect mark(before + after, [answer]) is not :right
    for letter in "abcdefghijklmnopqrstuvwxyz".chars {
      expect mark("{before}{letter}{answer[at..]}", [answer]) is not :right
      expect mark("{answer}{letter}", [answer]) is not :right
      changed = "{before}{letter}{after}"
      expect (mark(changed, [answer]) is :right) == (changed == answer)
    }
  }
}

expect mark("  ", ["7"]) == :passed

test "an answer that's typed as it's written is right" (answer: Text, other: Text) {
  expected: Verdict = if unicode.trim(answer).is_empty() { :passed } else { :right }
  expect mark(answer, [other, answer]) == expected
}

test "a whole number is right only if it's the answer" (typed: Int, answer: Int) {
  expect (mark("{typed}", ["{answer}"]) == :right) == (typed == answer)
}

test "an answer that lacks its minus sign, or has one too many, is wrong" {
  (one, other) = each(
    ("x", "-x"),
    ("£3", "-£3"),
    ("sin x", "-sin x"),
    ("3x", "3 - x"),
    ("2x3", "2x - 3"),
    ("O", "O-"),
    ("B-", "B"),
    ("-five", "5"),
    ("53", "5-3"),
    ("about 5", "about -5"),
  )
  expect mark(one, [other]) == :wrong and mark(other, [one]) == :wrong
}

test "a dash that may be a hyphen is read as a minus or as nothing" {
  (one, other) = each(
    ("Spiderman", "Spider-Man"),
    ("spider man", "Spider-Man"),
    ("x ray", "X-ray"),
    ("R2D2", "R2-D2"),
    ("C3PO", "C-3PO"),
    ("3D", "3-D"),
    ("Apollo-11", "Apollo 11"),
    ("twenty-one", "21"),
    ("twenty-one", "twenty - one"),
    ("3-x", "3 - x"),
    ("3x", "3-x"),
    ("माता पिता", "माता-पिता"),
  )
  expect mark(one, [other]) == :right and mark(other, [one]) == :right
}

test "in an answer that's all dots and dashes, each of them counts" {
  codes = ["-", ".-", "-.", "--", "-..", "...", "...---..."]
  for typed in codes {
    for answer in codes {
      expect (mark(typed, [answer]) is :right) == (typed == answer)
    }
  }
}

test "a space beside a minus sign doesn't cost the point" {
  spacings = ["2x - 3", "2x -3", "2x- 3", "2x-3", "2 x - 3"]
  for typed in spacings {
    for answer in spacings { expect mark(typed, [answer]) == :right }
  }

  expect mark("O -", ["O-"]) == :right
}

test "a decimal's spare zeros don't matter" {
  (one, other) = each(
    (".5", "0.5"),
    ("-.5", "-0.5"),
    ("3.5", "3.50"),
    ("3,5", "3.50"),
    ("3", "3.0"),
    ("£2.5", "£2.50"),
    ("2500", "2,500"),
    ("2.500", "2,500"),
    ("1000.5", "1,000.50"),
    ("1.000,5", "1.000,50"),
    (".25, .5", "0.25, 0.50"),
    ("3, 100", "3.0, 100"),
    ("2.500 or 3.5", "2,500 or 3,50"),
  )
  expect mark(one, [other]) == :right and mark(other, [one]) == :right
}

test "other zeros count" {
  (one, other) = each(
    ("5", ".5"),
    ("3.5", "3.05"),
    ("10", "100"),
    ("7", "007"),
    ("1", "1,000"),
    ("2.5", "2,500"),
    ("1.1.2", "1.1.2000"),
    ("1,2,3", "1,2,30"),
    ("No.5", "No.50"),
  )
  expect mark(one, [other]) == :wrong and mark(other, [one]) == :wrong
}

test "small digits and fractions can be typed on a keyboard" {
  (one, other) = each(
    ("H2O", "H₂O"),
    ("1/2", "½"),
    ("1 1/2", "1½"),
    ("x^2", "x²"),
    ("E=mc2", "E=mc²"),
    ("10^12", "10¹²"),
    ("10^-3", "10⁻³"),
    ("x^2 + y2", "x² + y²"),
    ("PM2.5", "PM₂.₅"),
    ("CuSO4.5H2O", "CuSO₄.5H₂O"),
    ("B-12", "B₁₂"),
    ("log2 8", "log₂8"),
  )
  expect mark(one, [other]) == :right and mark(other, [one]) == :right
}

test "small digits and fractions aren't run into the number beside them, or taken for each other" {
  (one, other) = each(
    ("102", "10²"),
    ("11/2", "1½"),
    ("12", "½"),
    ("1012", "101₂"),
    ("101 2", "101₂"),
    ("log28", "log₂8"),
    ("x^2", "x2"),
    ("x₂", "x²"),
    ("x²/3", "x^⅔"),
    ("x²", "x⁻²"),
    ("x²", "x-²"),
    ("x - 2", "x⁻²"),
  )
  expect mark(one, [other]) == :wrong and mark(other, [one]) == :wrong
}

test "a leading a is an article even before a minus sign, if there's a space after it" {
  expect mark("-b", ["a - b"]) == :right and mark("-b", ["a-b"]) == :wrong
}

test "a dash that may be a hyphen can be lost before a power" {
  expect mark("x-2", ["x²"]) == :right and mark("x - 2", ["x²"]) == :wrong
}

test "a dash beside an apostrophe counts" {
  expect mark("jack-o-lantern", ["jack-o'-lantern"]) == :right
  expect mark("jack o lantern", ["jack-o'-lantern"]) == :wrong
}

test "a slip is close though a hyphen is missing, but a dash is never the slip" {
  expect mark("Spidrman", ["Spider-Man"]) == :close and mark("Iceland-", ["Iceland"]) == :wrong
}

test "a decimal isn't a fraction, but a spelled number can be a decimal" {
  expect mark("0.5", ["½"]) == :wrong and mark("three", ["3.0"]) == :right
}
