fn number(word: Str) -> Int {
  word.trim_chars(ascii_set("?%,")).to_int() else panic("{word} isn't a number")
}

// Reads the question as a player would, and checks the answer against it.
fn solves(prompt: Str, answer: Int) -> Bool {
  match prompt.words().list() {
    ["What", "number", "comes", "after", a] => answer == number(a) + 1
    ["What", "is", a, "+", b] => answer == number(a) + number(b)
    ["What", "is", a, "−", b] => answer == number(a) - number(b)
    ["What", "is", a, "×", b] => answer == number(a) * number(b)
    ["What", "is", a, "÷", b] => answer * number(b) == number(a)
    ["What", "is", share, "of", whole] => match share.cut('/') {
      (top, some(bottom)) => answer * number(bottom) == number(top) * number(whole)
      (percent, none) => answer * 100 == number(percent) * number(whole)
    }
    ["If", a, "×", "n", "+", b, "=", c, "what", "is", "n?"] =>
      number(a) * answer + number(b) == number(c)
    else => false
  }
}

test "every answer is right, and is a whole number above zero" (seed: u64) {
  var rng = random.new(seed)
  for question in questions(2, edit rng) {
    answer = number(question.answers[0])
    expect solves(question.prompt, answer) and answer > 0
  }
}

test "of each question's four choices, only the first solves it" (seed: u64) {
  var rng = random.new(seed)
  for question in questions(2, edit rng) {
    choices = question.choices.map(choice => number(choice))
    expect choices.map(choice => solves(question.prompt, choice)) == [true, false, false, false]
    if question.prompt.contains("×") and question.level >= 8 {
      expect choices.all(choice => choice % 10 == choices[0] % 10)
    }
  }
}

test "every level has enough questions for two players to stay on it for ten rounds" {
  var rng = random.new(1)
  made = questions(200, edit rng)
  for level in 1..=10 {
    expect Set.of(
      made.filter(question => question.level == level).map(question => question.key)
    ).size >= 20
  }
}

// The prompts of the additions and multiplications, by their sign and numbers in any order.
fn ways_of_asking(made: [Question]) -> List<Set<Text>> {
  var ways = Map<(Text, Int, Int), Set<Text>>()
  for question in made {
    ["What", "is", left, sign, right] = question.prompt.words().list() else continue
    if sign is not "+" | "×" { continue }
    (a, b) = (number(left), number(right))
    ways.get_or_insert((copy sign, min(a, b), max(a, b)), Set()).add(question.prompt)
  }

  ways.values()
}

test "two numbers are added or multiplied only one way around, whatever their kind" (
  seed: u64,
  count: u8,
) {
  var rng = random.new(seed)
  expect ways_of_asking(questions(count, edit rng)).filter(prompts => prompts.size > 1) == []
}

test "either way around may be the one that's asked" {
  var prompts = Set<Text>()
  for seed in 0..20 {
    var rng = random.new(seed)
    prompts.extend(questions(40, edit rng).map(question => question.prompt))
  }

  for problem in ["1 + 2", "2 + 1", "6 × 9", "9 × 6"] { expect prompts.has("What is {problem}?") }
}
