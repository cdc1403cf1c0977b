// Writes numbers in each way that a file or a player might, and marks them by each other.
import ./marking { mark }

fn in_digits(digits: Str, number: Int) -> Text {
  "{number}".bytes.map(byte => "{digits.char_list()[byte - '0']}").join("")
}

fn raised(number: Int) -> Text { in_digits("⁰¹²³⁴⁵⁶⁷⁸⁹", number) }

fn lowered(number: Int) -> Text { in_digits("₀₁₂₃₄₅₆₇₈₉", number) }

fn expect_alike(one: Text, other: Text) {
  expect mark(one, [other]) == :right and mark(other, [one]) == :right
}

test "a decimal is right with or without its spare zeros, wherever it is" (whole: u8, part: u8) {
  (before, after) = each(("", ""), ("-", ""), ("£", ""), ("about ", " kg"), ("7.5, ", ", 100"))
  shortest = if part == 0 { "{whole}" } else { "{whole}.{part}".trim_end_chars("0") }
  for zeros in 0..4 {
    decimals = "{part}" + "0".repeat(zeros)
    var forms: List<Text> = ["{whole}.{decimals}"]
    if decimals.size != 3 { forms.push("{whole},{decimals}") }
    if whole == 0 { forms.push(".{decimals}") }
    for form in forms {
      expect_alike("{before}{form}{after}", "{before}{shortest}{after}")
    }
  }
}

test "any raised or lowered digits can be typed" (base: u8, number: u16) {
  expect_alike("{base}{raised(number)}", "{base}^{number}")
  expect_alike("(x + 1){raised(number)}", "(x + 1)^{number}")
  expect_alike("cm{raised(number)}", "cm{each("^", "")}{number}")
  expect_alike("C{lowered(base)}H{lowered(number)}", "C{base}H{number}")
}

test "every fraction can be typed" (whole: u16) {
  typed = "1/4 1/2 3/4 1/7 1/9 1/10 1/3 2/3 1/5 2/5 3/5 4/5 1/6 5/6 1/8 3/8 5/8 7/8".words().list()
  for at, fraction in "¼½¾⅐⅑⅒⅓⅔⅕⅖⅗⅘⅙⅚⅛⅜⅝⅞".char_list() {
    expect_alike("{fraction}", typed[at])
    expect_alike("{whole}{fraction} cups", "{whole} {typed[at]} cups")
  }
}

// `meanings` has each value that a person could take the text for. A list has several numbers.
data Written { text: Text, meanings: List<List<F64>> }

fn value(text: Str) -> F64 { text.to_float() else panic("it's a number") }

// These have few different digits, so that many would match if a zero or a sign were lost.
fn ways_to_write(whole: Int) -> List<Written> {
  size = F64(whole)
  var ways = [
    Written { text: "{whole}", meanings: [[size]] },
    Written { text: "{whole}/2", meanings: [[size / 2.0]] },
    Written { text: "{whole}½", meanings: [[size + 0.5]] },
    Written { text: "{whole} 1/2", meanings: [[size + 0.5]] },
    Written { text: "1/{whole}", meanings: [[1.0 / size]] },
    Written { text: "½{whole}", meanings: [[0.5, size]] },
    Written { text: "{whole}²", meanings: [[size * size]] },
    Written { text: "2^{whole}", meanings: [[2.0.pow(size)]] },
    Written { text: "2{raised(whole)}", meanings: [[2.0.pow(size)]] },
    Written { text: "2²{whole}", meanings: [[4.0, size]] },
    Written { text: "{whole}₂", meanings: [] },
    Written { text: "₂{whole}", meanings: [[2.0, size]] },
  ].map(way => way)
  for digits in ["0", "2", "00", "02", "20", "000", "002", "200", "2000"] {
    decimal = value("{whole}.{digits}")
    var with_comma: List<List<F64>> = [[decimal], [size, value(digits)]]
    if digits.size == 3 { with_comma.push([value("{whole}{digits}")]) }
    ways.push(Written { text: "{whole}.{digits}", meanings: [[decimal]] })
    ways.push(Written { text: "{whole},{digits}", meanings: with_comma })
    if whole == 0 {
      ways.push(Written { text: ".{digits}", meanings: [[decimal]] })
    }
  }

  grouped = value("{whole}000.2")
  ways.push(Written { text: "{whole},000.20", meanings: [[grouped]] })
  ways.push(Written { text: "{whole}.000,20", meanings: [[grouped]] })
  ways.push(Written { text: "{whole}.0, 200", meanings: [[size, 200.0]] })
  ways.push(Written { text: "{whole}, .20", meanings: [[size, 0.2]] })
  ways
}

test "no way of writing a number matches one of another value" {
  ways = [0, 1, 2, 10, 11, 12, 20, 22, 102, 200, 1000, 1200].flat_map(ways_to_write)
  for one in ways {
    others =
      ways.filter(way => way != one and not way.meanings.any(meant => one.meanings.has(meant)))
    matches = others.filter(way => mark(one.text, [way.text]) is :right)
    expect matches.map(way => "{one.text} for {way.text}") == []
  }
}
