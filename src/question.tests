fn key(prompt: Str) -> Text { Question("Art", prompt, ["yes"], 3).key }

test "case and spacing don't make a new question or a new subject" {
  first = Question("Science", "What is  H2O?", ["water"], 3)
  second = Question(" science", "what is\nh2o? ", ["ice"], 4)
  expect first.key == second.key and first.kind == second.kind and first.subject == second.subject
}

test "an accent is the same however it's encoded" {
  expect key_of("Who was Zo\u{eb}?") == key_of("WHO WAS ZOE\u{308}?")
}

test "an accent, a sign or a space in a number makes a new question" {
  prompts = ["Say schon", "Say schön", "Say 1 1/2", "Say 11/2", "Say -11/2"]
  expect Set.of(prompts.map(prompt => Question("Art", prompt, ["yes"], 3).key)).size == 5
}

test "a letter in capitals doesn't make a new question" {
  for code in 0..0x20000 {
    letter = Char.of(u32(code)) else continue

    // Turkish's dotless i has the same capital as i, which is another letter.
    if not unicode.is_lower(letter) or letter == 'ı' { continue }
    expect key(unicode.upper("{letter}")) == key("{letter}")
  }
}

test "the spaces beside a sign, or between a number and a word, don't make a new question" (
  spaces: [Bool; 14],
) {
  parts = ["Add", "(", "2", "+", "2", ")", "×", "10", "km", ",", "“", "Zoë", "”", "?"]
  var spaced = ""
  for at, part in parts {
    spaced.add(if spaces[at] { "{part} " } else { part })
  }

  expect key(spaced) == key(parts.join(""))
}

test "a space between two words or two numbers makes a new question" {
  (first, second) = each(("a", "lot"), ("1", "1/2"), ("é", "ß"), ("का", "म"))
  expect key("Say {first} {second}") != key("Say {first}{second}")
}

test "the name that a question is saved under keeps its spaces and its letters" {
  question = Question("Art", "Is 2 + 2 a  Straße?", ["no"], 3)
  expect question.wording == "is 2 + 2 a straße?" and question.kind == question.wording
}
