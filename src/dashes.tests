// Writes the same terms twice, with drawn dashes and spaces around them, and marks one by the
// other.
import ./marking { mark }

table Term | text: Str | is_letter: Bool | is_digit: Bool {
  x        | "x"       | true            | false
  sin      | "sin"     | true            | false
  accented | "É"       | true            | false
  three    | "3"       | false           | true
  forty    | "40"      | false           | true
  pound    | "£"       | false           | false
  bracket  | ")"       | false           | false
}

table Joint | text: Str | dashes: Size {
  nothing   | ""        | 0
  space     | " "       | 0
  hyphen    | "-"       | 1
  minus     | "−"       | 1
  before    | " -"      | 1
  after     | "- "      | 1
  spaced    | " – "     | 1
  quoted    | "-'"      | 1
  double    | "--"      | 2
  apart     | " - -"    | 2
}

type Terms = List<Term> where 1 <= it.size <= 4

// There's a joint before each term, and one after the last.
type Joints = [Joint; 5]

fn written(terms: [Term], joints: Joints) -> Text {
  var text = copy joints[0].text
  for at, term in terms {
    // With nothing between them, two numbers would be one.
    is_run_on = at > 0 and terms[at - 1].is_digit and term.is_digit and joints[at] is :nothing
    text.add("{if is_run_on { " " } else { "" }}{term.text}{joints[at + 1].text}")
  }

  text
}

// How many minus signs the joint at this place can be read as.
fn minus_counts(terms: [Term], at: Size, joint: Joint) -> List<Size> {
  if 0 < at < terms.size and joint is :hyphen | :minus {
    pair = terms[at - 1..at + 1]
    if pair.any(term => term.is_letter) and pair.all(term => term.is_letter or term.is_digit) {
      return [0, 1]
    }
  }

  [joint.dashes]
}

fn can_agree(terms: [Term], at: Size, one: Joint, other: Joint) -> Bool {
  minus_counts(terms, at, one).any(count => minus_counts(terms, at, other).has(count))
}

test "leaving out or adding a minus sign that counts is wrong, wherever it is" (
  terms: Terms,
  joints: Joints,
) {
  for at in 0..=terms.size {
    for joint in Joint.all.filter(joint => not can_agree(terms, at, joint, joints[at])) {
      var changed = copy joints
      changed[at] = joint
      expect mark(written(terms, changed), [written(terms, joints)]) == :wrong
    }
  }
}

test "the same minus signs are right, however each is spaced or read" (
  terms: Terms,
  joints: Joints,
  others: Joints,
) {
  var respaced = copy joints
  for at in 0..=terms.size {
    if can_agree(terms, at, others[at], joints[at]) { respaced[at] = others[at] }
  }

  expect mark(written(terms, respaced), [written(terms, joints)]) == :right
}
