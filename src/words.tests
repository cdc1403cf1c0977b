import ./marking

// Reads the question as a player would, and checks the answer against it.
fn solves(prompt: Str, answer: Str) -> Bool {
  if prompt.strip_prefix("How many letters are in ") is some(word) {
    return answer == "{word.size - 1}"
  }

  shown = (prompt.cut(':').1 else "").replace(" ", "")
  if prompt.starts_with("Unscramble") {
    return answer != shown and answer.bytes.sorted() == shown.bytes.sorted()
  }

  if prompt.starts_with("Put back") {
    return answer.bytes.filter(byte => not "AEIOU".has(byte)) == shown.bytes
  }

  if answer.size == 1 {
    return vocabulary.any(word => word.letters == shown.replace("_", answer))
  }

  answer == shown.replace("_", answer[(shown.find('_') else 0)..][..1])
}

test "every answer solves its puzzle, and every level has questions" {
  var rng = random.new(each(0..10))
  made = questions(edit rng)
  for question in made {
    expect not question.answers.is_empty()
    for answer in question.answers { expect solves(question.prompt, answer) }
  }

  for level in 1..=10 { expect made.count(question => question.level == level) >= 5 }
}

test "counting has numbers to pick from, a gap has letters, and other puzzles are typed" {
  var rng = random.new(each(0..20))
  for question in questions(edit rng) {
    if question.prompt.starts_with("How many") {
      expect question.choices.map(choice => solves(question.prompt, choice))
        == [true, false, false, false]
      expect question.choices.all(choice => choice.to_int() is some(count) and 0 <= count <= 7)
    } else if question.prompt.starts_with("Fill the gap") {
      (clue, some(shown)) = question.prompt.cut(':') else panic("a puzzle follows its clue")
      filled = question.choices.map(choice => shown.replace(" ", "").replace("_", choice))
      expect filled.map(
        letters => vocabulary.any(word => word.letters == letters and clue.ends_with(word.clue))
      ) == [true, false, false, false]
      expect question.choices.all(choice => choice.size == 1 and choice[0].is_letter())
    } else {
      expect question.choices == []
    }
  }
}

test "a letter that makes another word for the clue isn't offered, even if that isn't listed" {
  expect not misfits("MOOSE", 2).has(each("O", "U"))
  expect not misfits("RAT", 2).has("M") and misfits("RAT", 2).has("B")
}

test "LEMON and MELON aren't both asked as the same five letters" {
  var rng = random.new(each(0..20))
  scrambles = questions(edit rng).filter(question => question.prompt.starts_with("Unscramble"))
  expect scrambles.count(question => question.answers.has("LEMON")) <= 1
}

test "no word answers two puzzles, and hardly any is left out" {
  var rng = random.new(each(0..20))
  var puzzles = Map.of(vocabulary, word => (word.letters, 0))
  for question in questions(edit rng) {
    counted = question.prompt.strip_prefix("How many letters are in ")
    words = if counted is some(word) { [copy word.trim_suffix("?")] } else { question.answers }
    for word in words {
      if puzzles.has(word) { puzzles.increment(word) }
    }
  }

  expect puzzles.keys().filter(word => puzzles[word] > 1) == []

  // Three pairs can fit one puzzle: LEMON and MELON, MOOSE and MOUSE, and SHIRT and SKIRT.
  expect puzzles.count((_, count) => count == 0) <= 3
}

test "no word is listed twice" {
  expect Set.of(vocabulary.map(word => word.letters)).size == vocabulary.size
}

test "either word is right when two fit" {
  var rng = random.new(1)
  answers = puzzle(:unscramble, Word { clue: "food", letters: "LEMON" }, edit rng).answers
  expect marking.mark(each("lemon", "melon"), answers) == :right
}

// Each gap that's made for this word, as it's shown, with its wrong letters.
fn gaps_in(letters: Str, edit rng: Rng) -> List<(Text, List<Text>)> {
  word = vocabulary.first_where(word => word.letters == letters) else panic("the word is listed")
  List.filled_by(200, _ => {
    made = puzzle(:fill_gap, word, edit rng)
    (_, wrong) = made.choices else panic("a gap has choices")
    ((made.prompt.cut(':').1 else panic("a puzzle follows its clue")).replace(" ", ""), wrong)
  })
}

test "a gap has four choices, but not a letter that makes another word" {
  (letters, shown, letter) = each(
    ("WRIST", "W_IST", "A"),
    ("LION", "L_ON", "O"),
    ("CLOCK", "C_OCK", "R"),
    ("TRAM", "TRA_", "P"),
    ("BAKER", "B_KER", "I"),
    ("CAT", "C_T", "U"),
  )
  var rng = random.new(1)
  offers = gaps_in(letters, edit rng).filter(gap => gap.0 == shown).map(gap => gap.1)
  expect not offers.is_empty()
  for wrong in offers { expect wrong.size == 3 and not wrong.has(letter) }
}

// A sample of everyday English, which is kept apart from the quiz's own lists to check them.
const everyday = """
  act age aim air ant apply are art ask bad bag ball band bar bark base beach beam beat bee beer
  bell bend best bet big bill bird bit bite black blow board body boil bone born both bowl boy brake
  brave break breed brown bug bull burn but buy cage call came camp can care case cash cave chain
  cheap check cheer chess chief child chill chip chop class click cloak coal coin cold come cook
  cool cost crew cry cube cut dare dark day dead deal dear deep did die dig dip dive done dot drama
  dry dug dusk eat end even fall fan far fast fat feet fell few find fit fix flag fly fog food fool
  for fork form four from full fun game gap get give glad goal gold good grade grain graph grass
  grave great had half hall halt hang hard harm has hate have hear heat heel held help her hid hill
  him his hit hold hole home hop hope hot house how hug hut ice jar job joy jug kid knew knock lady
  lake lap last lay leaf left let lid lie life like limp line lock log long look lot love low lump
  mad make male man many map mile milk mix moon more most mouth move much mud must name near net
  new nice nine none not note now off old one open other out over own pain pair park part paste peace
  peak pen pet pin place plain plan plant play plug plus pot pull put race rag rain ran raw read
  red rest rich ride ring rise road rob rock rope rose row rub run sack sad said sail salt sand sat
  saw say sea seat see sell shake shape share sheet shell shift shop short shot show sick side silk
  sing sip sit skin skip sleep slip slow smoke snack snow soak soap soft soul sour spin spoil stock
  stop store storm story sweep take tap team tear ten the thump tidy time tin tip told ton too top
  touch tower toy track trail trap tray tree trick trip trunk try tube turn vast very waist wall
  want warm wash wax went wet what when where while white whole wind wish word work write yet
  """

test "no gap in any word offers a letter that makes an everyday word, or a listed one" {
  known =
    Set.of(everyday.words().map(word => word.upper_ascii()) + vocabulary.map(word => word.letters))
  var rng = random.new(1)
  for word in vocabulary.filter(word => word.letters.size <= Kind.gap_in_5.longest) {
    for (shown, wrong) in gaps_in(word.letters, edit rng) {
      expect wrong.size == 3
      expect wrong.map(letter => shown.replace("_", letter)).filter(made => known.has(made)) == []
    }
  }
}

// A word that's added to words.txt fails this until it has its line in neighbors.txt.
test "each word that can have a gap has its neighbors, and three letters to offer in any gap" {
  short = vocabulary.map(word => word.letters).filter(word => word.size <= Kind.gap_in_5.longest)
  expect neighbors.keys() == short.sorted()
  for word in short {
    for gap in 1..word.size {
      offered = misfits(word, gap).map(letter => "{word[..gap]}{letter}{word[gap + 1..]}")
      expect offered.size >= 3 and not offered.any(made => short.has(made))
    }
  }
}
