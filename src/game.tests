import ./estimate { Estimate }
import ./family { Stage }

fn family_of(stages: [Stage]) -> Family {
  var family = Family {}
  for index, stage in stages {
    family.add("P{index}", stage) catch _ { panic("the names differ") }
  }

  family
}

// The answer to each of these is "yes".
fn cards(count: Size) -> List<Question> {
  List.filled_by(
    count,
    index => Question("subject {index % 3}", "Card {index}", ["yes"], index % 10 + 1),
  )
}

fn start(stages: [Stage], questions: [Question], rounds: Rounds) -> Game {
  var rng = random.new(1)
  Game(family_of(stages), questions, rounds, edit rng)
}

fn Game.play(edit self, answers: [Str]) {
  for typed in answers {
    @deal()
    @answer(typed)
  }
}

test "each round starts with the next player" {
  var game = start([:child, :adult, :adult], cards(40), 4)
  while not game.is_over() { game.play(["yes"]) }
  expect game.turns.map(turn => turn.seat) == [0, 1, 2, 1, 2, 0, 2, 0, 1, 0, 1, 2]
}

test "someone who sits out gets no turn, and the opener has the first" {
  var family = family_of([:child, :adult, :adult, :adult]), rng = random.new(1)
  family.openers = ["P0", "P3"]
  family.toggle_playing("P1")
  var game = Game(family, cards(40), 2, edit rng)
  while not game.is_over() { game.play(["yes"]) }
  expect game.turns.map(turn => game.seats[turn.seat]) == ["P2", "P3", "P0", "P3", "P0", "P2"]
  expect game.family.openers == ["P0", "P3", "P2"]
  expect game.family.player("P1") == family.player("P1")
}

test "a right answer scores a point, and a tie is shared" {
  var game = start([:child, :adult, :adult], cards(40), 2)
  game.play(["yes", "no", "YES"])
  expect game.leaders() == ["P0", "P2"]
  game.play(["", "yes", "no"])
  expect [game.score(0), game.score(1), game.score(2)] == [1, 0, 2] and game.leaders() == ["P2"]
}

test "a slip, a miss or a pass scores only if the table overrules it" {
  (typed, verdict, points) = each(
    ("iceland", Verdict.right, 1),
    ("Ireland", Verdict.close, 0),
    ("Peru", Verdict.wrong, 0),
    ("", Verdict.passed, 0),
  )
  var game = start([:child], [Question("Places", "Where is Hekla?", ["Iceland"], 3)], 1)
  game.play([typed])
  expect game.turns[0].verdict == verdict and game.score(0) == points
  expect (game.family.player("P0").overall.points > 300) == (points == 1)
  game.overrule(0)
  expect game.turns[0].verdict == verdict and game.score(0) == 1 - points
  expect (game.family.player("P0").overall.points > 300) == (points == 0)
}

test "a game needs a player, and a different question for every turn" {
  expect start([], cards(40), 1) fails :nobody_playing
  expect start([:child, :adult], cards(5) + cards(5), 3) fails :too_few_questions(5, 6)
}

test "of questions that differ only in case or spacing, the first that's loaded is used" {
  first = Question("Space", "Which planet is red?", ["Mars"], 9)
  others = [
    Question("Art", "WHICH PLANET IS RED?", ["Venus"], 3),
    Question("Space", " Which  planet is\nred?", ["Pluto"], 3),
  ]
  var game = start([:child], [first, others[0], others[1]], 1)
  game.deal()
  expect game.question == first
}

test "a question isn't asked again with other spacing, or in capitals" {
  (first, second) = each(
    ("What is 2 + 2?", "What is 2+2?"),
    ("Who wrote Emma?", "Who wrote Emma ?"),
    ("What is a Straße?", "WHAT IS A STRASSE?"),
  )
  deck = [first, second, "Card"].map(prompt => Question("Art", prompt, ["yes"], 3))
  expect start([:child], deck, 3) fails :too_few_questions(2, 3)
}

test "a game that's cut short still finishes its round" {
  var game = start([:child, :adult], cards(40), 10)
  game.play(["yes", "yes", "yes"])
  game.make_this_the_last_round()
  expect not game.is_over()
  game.play(["yes"])
  expect game.is_over()
}

test "a game that's cut short between rounds ends at once" {
  var game = start([:child, :adult], cards(40), 10)
  game.play(["yes", "yes"])
  game.make_this_the_last_round()
  expect game.is_over()
}

test "a player who keeps getting it right is dealt harder questions" {
  var game = start([:child], cards(300), 12)
  while not game.is_over() { game.play(["yes"]) }
  expect game.turns[0].question.level == 3 and game.turns[11].question.level >= 6
}

test "a round has one subject, and each has its round before any comes back" {
  // The cards are all of one level, and the players are settled just below it, so every card stays
  // fair.
  deck = List.filled_by(36, index => Question("subject {index % 3}", "Card {index}", ["yes"], 3))
  var family = family_of([:child, :child]), rng = random.new(each(0..5))
  for _, edit player in family.players { player.overall = Estimate { points: 260, answers: 100 } }
  var game = Game(family, deck, 6, edit rng)
  while not game.is_over() { game.play(["yes", "yes"]) }
  rounds = game.turns.map(turn => turn.question.subject).chunks(2).map(round => copy round)
  expect rounds.all(round => round[0] == round[1])
  expect rounds[..3].map(round => round[0]).sorted() == ["SUBJECT 0", "SUBJECT 1", "SUBJECT 2"]
  expect rounds[3..] == rounds[..3]
}

test "the order of a file doesn't decide which of its equal questions comes first" {
  deck = List.filled_by(20, index => Question("Art", "Card {index}", ["yes"], 3))
  var first_prompts = Set<Text>()
  for seed in 0..20 {
    var rng = random.new(seed)
    var game = Game(family_of([:child]), deck, 1, edit rng)
    game.play(["yes"])
    first_prompts.add(game.turns[0].question.prompt)
  }

  expect first_prompts.size >= 8
}

type FewRounds = Int where 1 <= it <= 6
type Table = List<Stage> where 1 <= it.size <= 6

test "a deck with no card to spare lasts the game" (
  stages: Table,
  rounds: FewRounds,
  misses: Set<u8>,
) {
  deck = cards(stages.size * rounds)
  var game = start(stages, deck + deck, rounds)
  while not game.is_over() {
    game.play([if misses.has(u8(game.turns.size)) { "no" } else { "yes" }])
  }

  expect game.turns.map(turn => turn.question.key).sorted() == deck.map(card => card.key).sorted()
}

test "overruling the last mark is the same as having answered the other way" {
  var overruled = start([:child, :adult], cards(40), 3)
  var direct = copy overruled
  overruled.play(["yes", "yse"])
  overruled.overrule(1)
  direct.play(["yes", "yes"])
  for _ in 0..4 {
    expect overruled.family == direct.family and overruled.score(1) == direct.score(1)
    overruled.play(["no"])
    direct.play(["no"])
    expect overruled.turns.last() == direct.turns.last()
  }
}

test "overruling my mark moves your estimates only if your later question was of the same kind" {
  is_shared = each(false, true)
  kind: Str? = if is_shared { "ADDING" } else { none }
  deck = ["1 + 2", "2 + 1"].map(prompt => Question("Sums", prompt, ["3"], 3, kind))
  var game = start([:child, :child], deck, 1)
  game.play(["thre", "3"])
  before = game.family.player("P1").strength("SUMS")
  game.overrule(0)
  expect (game.family.player("P1").strength("SUMS") != before) == is_shared

  var direct = start([:child, :child], deck, 1)
  direct.play(["3", "3"])
  expect game.family == direct.family
}

test "a swap changes only the question and what's recent" {
  var game = start([:child, :adult], cards(40), 2)
  game.play(["yes"])
  game.deal()
  before = copy game
  spoiled = game.question else panic("a question was dealt")
  game.swap_question()
  expect game.question is some(dealt) and dealt != spoiled
  expect game.seat() == 1 and game.turns == before.turns
  expect game.family == Family { ..before.family, recent: before.family.recent + [spoiled.wording] }
}

test "a swapped question stays among the last hundred when a mark is overruled" {
  var overruled = start([:child], cards(200), 2), shown = List<Text>()
  overruled.deal()
  for count in 0..=120 {
    if count > 0 { overruled.swap_question() }
    shown.push(overruled.question?.wording else panic("a question was dealt"))
  }

  var direct = copy overruled
  direct.answer("yes")
  overruled.answer("no")
  overruled.overrule(0)
  expect overruled.family == direct.family and overruled.family.recent == shown[21..]
}

type FewSpares = Int where 0 <= it <= 6

test "exactly the spare cards can be swapped, and every turn still has its own" (
  stages: Table,
  rounds: FewRounds,
  spares: FewSpares,
  turns_to_swap: List<u8>,
) {
  deck = cards(stages.size * rounds + spares)
  var game = start(stages, deck + deck, rounds), swapped = List<Text>()
  while not game.is_over() {
    game.deal()
    for _ in 0..turns_to_swap.count(turn => turn % (stages.size * rounds) == game.turns.size) {
      expect game.has_a_spare_question() == (swapped.size < spares)
      if swapped.size == spares { break }
      swapped.push(game.question?.key else panic("a question was dealt"))
      game.swap_question()
    }

    game.answer("yes")
  }

  shown = Set.of(game.turns.map(turn => turn.question.key) + swapped)
  expect shown.size == stages.size * rounds + min(spares, turns_to_swap.size)
  for seat in 0..stages.size { expect game.score(seat) == rounds }
}

type Move = right | wrong | overrule(u8)

test "the record and the scores match a tally of the final marks" (
  stages: Table,
  moves: List<Move>,
) {
  var game = start(stages, cards(60), 6), marks = List<Bool>()
  var expected = copy game.family
  for move in moves {
    match move {
      :right | :wrong => if not game.is_over() {
        game.play([if move is :right { "yes" } else { "no" }])
        marks.push(move is :right)
      }
      :overrule(number) => if not marks.is_empty() {
        index = Int(number) % marks.size
        game.overrule(index)
        marks[index] = not marks[index]
      }
    }
  }

  var scores = List.filled(stages.size, 0)
  for index, turn in game.turns {
    expected.learn("P{turn.seat}", turn.question, marks[index], :typed)
    expected.add_recent(turn.question)
    if marks[index] { scores[turn.seat] += 1 }
  }

  expect game.family == expected
  expect List.filled_by(stages.size, seat => Int(game.score(seat))) == scores
  for seat, score in scores {
    expect game.leaders().has("P{seat}") == scores.all(other => other <= score)
  }
}
