import ./family { Stage }

fn family_of(stages: [Stage]) -> Family {
  var family = Family {}
  for index, stage in stages {
    family.add("P{index}", stage) catch _ { panic("the names differ") }
  }

  family
}

// The answer to each of these is "yes".
fn cards(count: Size) -> List<Question> {
  List.filled_by(
    count,
    index => Question("subject {index % 3}", "Card {index}", ["yes"], index % 10 + 1),
  )
}

fn start(stages: [Stage], questions: [Question], rounds: Rounds) -> Game {
  var rng = random.new(1)
  Game(family_of(stages), questions, rounds, edit rng)
}

fn Game.play(edit self, answers: [Str]) {
  for typed in answers {
    @deal()
    @answer(typed)
  }
}

test "each round starts with the next player" {
  var game = start([:child, :adult, :adult], cards(40), 4)
  while not game.is_over() { game.play(["yes"]) }
  expect game.turns.map(turn => turn.seat) == [0, 1, 2, 1, 2, 0, 2, 0, 1, 0, 1, 2]
}

test "a right answer scores a point, and a tie is shared" {
  var game = start([:child, :adult, :adult], cards(40), 2)
  game.play(["yes", "no", "YES"])
  expect game.leaders() == ["P0", "P2"]
  game.play(["", "yes", "no"])
  expect [game.score(0), game.score(1), game.score(2)] == [1, 0, 2] and game.leaders() == ["P2"]
}

test "a game needs a player, and a different question for every turn" {
  expect start([], cards(40), 1) fails :nobody_playing
  expect start([:child, :adult], cards(5) + cards(5), 3) fails :too_few_questions(5, 6)
}

test "a game that's cut short still finishes its round" {
  var game = start([:child, :adult], cards(40), 10)
  game.play(["yes", "yes", "yes"])
  game.make_this_the_last_round()
  expect not game.is_over()
  game.play(["yes"])
  expect game.is_over()
}

test "a game that's cut short between rounds ends at once" {
  var game = start([:child, :adult], cards(40), 10)
  game.play(["yes", "yes"])
  game.make_this_the_last_round()
  expect game.is_over()
}

test "a player who keeps getting it right is dealt harder questions" {
  var game = start([:child], cards(300), 12)
  while not game.is_over() { game.play(["yes"]) }
  expect game.turns[0].question.level == 3 and game.turns[11].question.level >= 6
}

type FewRounds = Int where 1 <= it <= 6
type Table = List<Stage> where 1 <= it.size <= 6

test "a deck with no card to spare lasts the game" (
  stages: Table,
  rounds: FewRounds,
  misses: Set<u8>,
) {
  deck = cards(stages.size * rounds)
  var game = start(stages, deck + deck, rounds)
  while not game.is_over() {
    game.play([if misses.has(u8(game.turns.size)) { "no" } else { "yes" }])
  }

  expect game.turns.map(turn => turn.question.key).sorted() == deck.map(card => card.key).sorted()
}
