// The marking of numbers, in each way that a file or a player might write them.
import ./marking { Verdict, expect_alike, expect_apart, mark }

test "a number can be spelled out, or have separators" {
  expect mark("Seven", ["7"]) == :right
  expect mark("40", ["forty"]) == :right
  expect mark("ninety-nine", ["99"]) == :right
  expect mark(each("1,250", "1 250", "1250."), ["1250"]) == :right
  expect mark("3,5", ["3.5"]) == :right
  expect mark("-5", ["−5"]) == :right
}

test "each number up to 99 can be spelled out" {
  units = "one two three four five six seven eight nine".words().list()
  var spelled = "zero".words().list() + units
  spelled += "ten eleven twelve thirteen fourteen fifteen".words().list()
  spelled += "sixteen seventeen eighteen nineteen".words().list()
  for number, word in spelled { expect mark(word, ["{number}"]) == :right }

  for index, ten in "twenty thirty forty fifty sixty seventy eighty ninety".words().list() {
    expect mark(ten, ["{index + 2}0"]) == :right
    for at, unit in units {
      expect mark("{ten} {unit}", ["{index + 2}{at + 1}"]) == :right
    }
  }
}

test "a decimal isn't a fraction, but a spelled number can be a decimal" {
  expect mark("0.5", ["½"]) == :wrong and mark("three", ["3.0"]) == :right
}

test "a whole number is right only if it's the answer" (typed: Int, answer: Int) {
  expect (mark("{typed}", ["{answer}"]) == :right) == (typed == answer)
}

test "a space beside punctuation doesn't change a number" {
  (typed, answer, verdict) = each(
    ("- 5", "5", Verdict.wrong),
    ("- 5", "-5", Verdict.right),
    ("-.5", ".5", Verdict.wrong),
    ("2, 3", "23", Verdict.wrong),
    ("2,3,5", "2, 3, 5", Verdict.right),
    ("July 4 1776", "July 4, 1776", Verdict.right),
    ("1914 - 1918", "1914–1918", Verdict.right),
  )
  expect mark(typed, [answer]) == verdict
}

test "a decimal's spare zeros don't matter" {
  (one, other) = each(
    (".5", "0.5"),
    ("-.5", "-0.5"),
    ("3.5", "3.50"),
    ("3,5", "3.50"),
    ("3", "3.0"),
    ("£2.5", "£2.50"),
    ("2500", "2,500"),
    ("2.500", "2,500"),
    ("1000.5", "1,000.50"),
    ("1.000,5", "1.000,50"),
    (".25, .5", "0.25, 0.50"),
    ("3, 100", "3.0, 100"),
    ("2.500 or 3.5", "2,500 or 3,50"),
  )
  expect_alike(one, other)
}

test "other zeros count" {
  (one, other) = each(
    ("5", ".5"),
    ("3.5", "3.05"),
    ("10", "100"),
    ("7", "007"),
    ("1", "1,000"),
    ("2.5", "2,500"),
    ("1.1.2", "1.1.2000"),
    ("1,2,3", "1,2,30"),
    ("No.5", "No.50"),
  )
  expect_apart(one, other)
}

test "small digits and fractions can be typed on a keyboard" {
  (one, other) = each(
    ("H2O", "H₂O"),
    ("1/2", "½"),
    ("1 1/2", "1½"),
    ("x^2", "x²"),
    ("E=mc2", "E=mc²"),
    ("10^12", "10¹²"),
    ("10^-3", "10⁻³"),
    ("x^2 + y2", "x² + y²"),
    ("PM2.5", "PM₂.₅"),
    ("CuSO4.5H2O", "CuSO₄.5H₂O"),
    ("B-12", "B₁₂"),
    ("log2 8", "log₂8"),
  )
  expect_alike(one, other)
}

test "small digits and fractions aren't run into the number beside them, or taken for each other" {
  (one, other) = each(
    ("102", "10²"),
    ("11/2", "1½"),
    ("12", "½"),
    ("1012", "101₂"),
    ("101 2", "101₂"),
    ("log28", "log₂8"),
    ("x^2", "x2"),
    ("x₂", "x²"),
    ("x²/3", "x^⅔"),
    ("x²", "x⁻²"),
    ("x²", "x-²"),
    ("x - 2", "x⁻²"),
  )
  expect_apart(one, other)
}

type Filler = Char where it is ' ' | ',' | '.' | '-' | '\'' | '"' | '!' | '?'
type Gap = List<Filler> where not it.is_empty()

// Three digits after a gap may be a number's thousands, so `second` has at most two.
test "two numbers never count as one, whatever is between them" (first: u16, gap: Gap, second: u8) {
  between = gap.map(char => "{char}").join("")
  expect mark("{first}{between}{second % 100}", ["{first}{second % 100}"]) == :wrong
}

test "a list or a range of numbers is the same, however it's spaced" (first: u16, second: u16) {
  (typed, written) = each(
    (each(",", ", ", " , ", " "), each(",", ", ", " ")),
    (each("-", " - ", "- ", " -"), each("-", " – ")),
  )
  expect mark("{first}{typed}{second}", ["{first}{written}{second}"]) == :right
}

fn in_digits(digits: Str, number: Int) -> Text {
  "{number}".bytes.map(byte => "{digits.char_list()[byte - '0']}").join("")
}

fn raised(number: Int) -> Text { in_digits("⁰¹²³⁴⁵⁶⁷⁸⁹", number) }

fn lowered(number: Int) -> Text { in_digits("₀₁₂₃₄₅₆₇₈₉", number) }

test "a decimal is right with or without its spare zeros, wherever it is" (whole: u8, part: u8) {
  (before, after) = each(("", ""), ("-", ""), ("£", ""), ("about ", " kg"), ("7.5, ", ", 100"))
  shortest = if part == 0 { "{whole}" } else { "{whole}.{part}".trim_end_chars("0") }
  for zeros in 0..4 {
    decimals = "{part}" + "0".repeat(zeros)
    var forms: List<Text> = ["{whole}.{decimals}"]
    if decimals.size != 3 { forms.push("{whole},{decimals}") }
    if whole == 0 { forms.push(".{decimals}") }
    for form in forms {
      expect_alike("{before}{form}{after}", "{before}{shortest}{after}")
    }
  }
}

test "any raised or lowered digits can be typed" (base: u8, number: u16) {
  expect_alike("{base}{raised(number)}", "{base}^{number}")
  expect_alike("(x + 1){raised(number)}", "(x + 1)^{number}")
  expect_alike("cm{raised(number)}", "cm{each("^", "")}{number}")
  expect_alike("C{lowered(base)}H{lowered(number)}", "C{base}H{number}")
}

test "every fraction can be typed" (whole: u16) {
  typed = "1/4 1/2 3/4 1/7 1/9 1/10 1/3 2/3 1/5 2/5 3/5 4/5 1/6 5/6 1/8 3/8 5/8 7/8".words().list()
  for at, fraction in "¼½¾⅐⅑⅒⅓⅔⅕⅖⅗⅘⅙⅚⅛⅜⅝⅞".char_list() {
    expect_alike("{fraction}", typed[at])
    expect_alike("{whole}{fraction} cups", "{whole} {typed[at]} cups")
  }
}

// `meanings` has each value that a person could take the text for. A list has several numbers.
data Written { text: Text, meanings: List<List<F64>> }

fn value(text: Str) -> F64 { text.to_float() else panic("it's a number") }

// These have few different digits, so that many would match if a zero or a sign were lost.
fn ways_to_write(whole: Int) -> List<Written> {
  size = F64(whole)
  var ways: List<Written> = [
    Written { text: "{whole}", meanings: [[size]] },
    Written { text: "{whole}/2", meanings: [[size / 2.0]] },
    Written { text: "{whole}½", meanings: [[size + 0.5]] },
    Written { text: "{whole} 1/2", meanings: [[size + 0.5]] },
    Written { text: "1/{whole}", meanings: [[1.0 / size]] },
    Written { text: "½{whole}", meanings: [[0.5, size]] },
    Written { text: "{whole}²", meanings: [[size * size]] },
    Written { text: "2^{whole}", meanings: [[2.0.pow(size)]] },
    Written { text: "2{raised(whole)}", meanings: [[2.0.pow(size)]] },
    Written { text: "2²{whole}", meanings: [[4.0, size]] },
    Written { text: "{whole}₂", meanings: [] },
    Written { text: "₂{whole}", meanings: [[2.0, size]] },
  ]
  for digits in ["0", "2", "00", "02", "20", "000", "002", "200", "2000"] {
    decimal = value("{whole}.{digits}")
    var with_comma: List<List<F64>> = [[decimal], [size, value(digits)]]
    if digits.size == 3 { with_comma.push([value("{whole}{digits}")]) }
    ways.push(Written { text: "{whole}.{digits}", meanings: [[decimal]] })
    ways.push(Written { text: "{whole},{digits}", meanings: with_comma })
    if whole == 0 {
      ways.push(Written { text: ".{digits}", meanings: [[decimal]] })
    }
  }

  grouped = value("{whole}000.2")
  ways.push(Written { text: "{whole},000.20", meanings: [[grouped]] })
  ways.push(Written { text: "{whole}.000,20", meanings: [[grouped]] })
  ways.push(Written { text: "{whole}.0, 200", meanings: [[size, 200.0]] })
  ways.push(Written { text: "{whole}, .20", meanings: [[size, 0.2]] })
  ways
}

test "no way of writing a number matches one of another value" {
  ways = [0, 1, 2, 10, 11, 12, 20, 22, 102, 200, 1000, 1200].flat_map(ways_to_write)
  for one in ways {
    others =
      ways.filter(way => way != one and not way.meanings.any(meant => one.meanings.has(meant)))
    matches = others.filter(way => mark(one.text, [way.text]) is :right)
    expect matches.map(way => "{one.text} for {way.text}") == []
  }
}
