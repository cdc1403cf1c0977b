// The marking of minus signs and hyphens.
import ./marking { expect_alike, expect_apart, mark }

test "an answer that lacks its minus sign, or has one too many, is wrong" {
  (one, other) = each(
    ("x", "-x"),
    ("£3", "-£3"),
    ("sin x", "-sin x"),
    ("3x", "3 - x"),
    ("2x3", "2x - 3"),
    ("O", "O-"),
    ("B-", "B"),
    ("-five", "5"),
    ("53", "5-3"),
    ("about 5", "about -5"),
  )
  expect_apart(one, other)
}

test "a dash that may be a hyphen is read as a minus or as nothing" {
  (one, other) = each(
    ("Spiderman", "Spider-Man"),
    ("spider man", "Spider-Man"),
    ("x ray", "X-ray"),
    ("R2D2", "R2-D2"),
    ("C3PO", "C-3PO"),
    ("3D", "3-D"),
    ("Apollo-11", "Apollo 11"),
    ("twenty-one", "21"),
    ("twenty-one", "twenty - one"),
    ("3-x", "3 - x"),
    ("3x", "3-x"),
    ("माता पिता", "माता-पिता"),
  )
  expect_alike(one, other)
}

test "a dash that may be a hyphen can be lost before a power" {
  expect mark("x-2", ["x²"]) == :right and mark("x - 2", ["x²"]) == :wrong
}

test "a dash beside an apostrophe counts" {
  expect mark("jack-o-lantern", ["jack-o'-lantern"]) == :right
  expect mark("jack o lantern", ["jack-o'-lantern"]) == :wrong
}

test "in an answer that's all dots and dashes, each of them counts" {
  codes = ["-", ".-", "-.", "--", "-..", "...", "...---..."]
  for typed in codes {
    for answer in codes {
      expect (mark(typed, [answer]) is :right) == (typed == answer)
    }
  }
}

test "a space beside a minus sign doesn't cost the point" {
  spacings = ["2x - 3", "2x -3", "2x- 3", "2x-3", "2 x - 3"]
  for typed in spacings {
    for answer in spacings { expect mark(typed, [answer]) == :right }
  }

  expect mark("O -", ["O-"]) == :right
}

test "a minus sign counts, however it's spaced" (number: u16) {
  digits = each("{number}", ".{number}", "{number}.5")
  negative = each("-", "−") + each("", " ", "  ") + digits
  expect mark(negative, ["-{digits}"]) == :right and mark(negative, [digits]) == :wrong
}

// The tests below write the same terms twice, with drawn dashes and spaces around them, and mark
// one by the other.
table Term | text: Str | is_letter: Bool | is_digit: Bool {
  x        | "x"       | true            | false
  sin      | "sin"     | true            | false
  accented | "É"       | true            | false
  three    | "3"       | false           | true
  forty    | "40"      | false           | true
  pound    | "£"       | false           | false
  bracket  | ")"       | false           | false
}

table Joint | text: Str | dashes: Size {
  nothing   | ""        | 0
  space     | " "       | 0
  hyphen    | "-"       | 1
  minus     | "−"       | 1
  before    | " -"      | 1
  after     | "- "      | 1
  spaced    | " – "     | 1
  quoted    | "-'"      | 1
  double    | "--"      | 2
  apart     | " - -"    | 2
}

type Terms = List<Term> where 1 <= it.size <= 4

// There's a joint before each term, and one after the last.
type Joints = [Joint; 5]

fn written(terms: [Term], joints: Joints) -> Text {
  var text = copy joints[0].text
  for at, term in terms {
    // With nothing between them, two numbers would be one.
    is_run_on = at > 0 and terms[at - 1].is_digit and term.is_digit and joints[at] is :nothing
    text.add("{if is_run_on { " " } else { "" }}{term.text}{joints[at + 1].text}")
  }

  text
}

// How many minus signs the joint at this place can be read as.
fn minus_counts(terms: [Term], at: Size, joint: Joint) -> List<Size> {
  if 0 < at < terms.size and joint is :hyphen | :minus {
    pair = terms[at - 1..at + 1]
    if pair.any(term => term.is_letter) and pair.all(term => term.is_letter or term.is_digit) {
      return [0, 1]
    }
  }

  [joint.dashes]
}

fn can_agree(terms: [Term], at: Size, one: Joint, other: Joint) -> Bool {
  minus_counts(terms, at, one).any(count => minus_counts(terms, at, other).has(count))
}

test "leaving out or adding a minus sign that counts is wrong, wherever it is" (
  terms: Terms,
  joints: Joints,
) {
  for at in 0..=terms.size {
    for joint in Joint.all.filter(joint => not can_agree(terms, at, joint, joints[at])) {
      var changed = copy joints
      changed[at] = joint
      expect mark(written(terms, changed), [written(terms, joints)]) == :wrong
    }
  }
}

test "the same minus signs are right, however each is spaced or read" (
  terms: Terms,
  joints: Joints,
  others: Joints,
) {
  var respaced = copy joints
  for at in 0..=terms.size {
    if can_agree(terms, at, others[at], joints[at]) { respaced[at] = others[at] }
  }

  expect mark(written(terms, respaced), [written(terms, joints)]) == :right
}
