// Has a made-up family play many games, to see whether the quiz is fair to them. Their true levels,
// and those of the questions, differ from what the quiz is told.
import random { Rng }
import ./family { Family, Stage }
import ./game { Game }
import ./question { Question }

const subjects = ["SPACE", "MUSIC", "SPORT", "HISTORY"]
const rounds = 10

// `levels` has one for each subject.
data Person { name: Str, stage: Stage, levels: [F64; 4] }

// Uncle has modestly said that he's an ordinary adult.
const people = [
  Person { name: "Ada", stage: :child, levels: [3.5, 2.0, 1.5, 1.5] },
  Person { name: "Ben", stage: :teenager, levels: [4.0, 6.0, 7.0, 3.0] },
  Person { name: "Gran", stage: :adult, levels: [4.0, 7.5, 3.0, 8.5] },
  Person { name: "Uncle", stage: :adult, levels: [9.0, 8.0, 9.5, 9.0] },
]

type World { family: Family, questions: List<Question>, true_levels: Map<Text, F64>, rng: Rng }

fn World.new(seed: Int) -> World {
  var world = World { family: Family {}, questions: [], true_levels: Map(), rng: random.new(seed) }
  for person in people { world.family.add(person.name, person.stage) }
  for index in 0..400 {
    question = Question(subjects[index / 10 % 4], "Card {index}", ["yes"], index % 10 + 1)
    world.true_levels[question.key] = F64(question.level) + world.rng.normal()
    world.questions.push(question)
  }

  world
}

// This curve is steeper than the one that the quiz assumes, and has its middle elsewhere.
fn World.is_right(edit self, name: Str, question: Question) -> Bool {
  person = people.first_where(person => person.name == name) else panic("they're listed")
  level = person.levels[subjects.find(question.subject) else panic("it's listed")]
  @rng.chance(1.0 / (1.0 + (@true_levels[question.key] - level - 0.5).exp()))
}

// Makes every question easy, medium or hard, and gives it three wrong answers.
fn World.grade_coarsely(edit self) {
  for edit question in @questions {
    level = [2, 2, 2, 5, 5, 5, 8, 8, 8, 8][question.level - 1]
    question = Question(question.subject, question.prompt, question.answers, level)
      .with_choices("yes", ["no", "maybe", "never"])
  }
}

// Whoever doesn't know the answer guesses, if there are choices.
fn World.play(edit self) -> Game {
  var game = Game(@family, @questions, rounds, edit @rng)
  while not game.is_over() {
    game.deal()
    question = game.question else panic("it was dealt")
    is_right = @is_right(game.seats[game.seat()], question)
      or (game.way is not :typed and @rng.below(game.way.choice_count) == 0)
    game.answer(if is_right { "yes" } else { "no" })
  }

  @family = game.family
  game
}

// Each player's points and wins. A shared win is divided.
type Tally { games: Int = 0, points: Map<Text, Int> = Map(), wins: Map<Text, F64> = Map() }

fn Tally.add(edit self, game: Game) {
  @games += 1
  for seat, name in game.seats { @points.get_or_insert(name, 0) += game.score(seat) }
  for name in game.leaders() {
    @wins.get_or_insert(name, 0.0) += 1.0 / F64(game.leaders().size)
  }
}

fn Tally.percent_right(self, name: Str) -> Int { 100 * @points[name] / (@games * rounds) }

fn Tally.share_of_wins(self, name: Str) -> F64 { (@wins.get(name) else 0.0) / F64(@games) }

test "if questions were dealt at random, Uncle would get over three times as many as Ada" {
  var world = World(1)
  questions = copy world.questions
  ada = questions.count(question => world.is_right("Ada", question))
  uncle = questions.count(question => world.is_right("Uncle", question))
  expect uncle > 3 * ada
}

test "after two games, everyone gets about 70% right and wins about as often" {
  var tally = Tally {}
  for seed in 0..25 {
    var world = World(seed)
    for number in 0..10 {
      game = world.play()
      if number >= 2 { tally.add(game) }
    }
  }

  for person in people {
    expect 65 <= tally.percent_right(person.name) <= 75
    expect 0.15 <= tally.share_of_wins(person.name) <= 0.35
  }
}

test "with coarse grades, and two players who'd rather pick, it's still as fair" {
  set_time_limit(120s)
  var tally = Tally {}
  for seed in 0..25 {
    var world = World(seed)
    world.grade_coarsely()
    for name in ["Ada", "Uncle"] { world.family.toggle_choices(name) }
    for number in 0..10 {
      game = world.play()
      if number >= 2 { tally.add(game) }
    }
  }

  for person in people {
    expect 65 <= tally.percent_right(person.name) <= 75
    expect 0.15 <= tally.share_of_wins(person.name) <= 0.35
  }
}

// A first game tends to go to whoever was underestimated most, which here is Uncle.
test "even in the first game, everyone gets between 55% and 80% right" {
  var tally = Tally {}
  for seed in 0..100 {
    var world = World(seed)
    tally.add(world.play())
  }

  for person in people { expect 55 <= tally.percent_right(person.name) <= 80 }
}

test "the quiz finds out who is good at what" {
  var world = World(1)
  for _ in 0..15 { _ = world.play() }
  ben = world.family.player("Ben")
  gran = world.family.player("Gran")
  expect ben.strength("SPORT") > ben.strength("HISTORY") + 200
  expect gran.strength("HISTORY") > gran.strength("SPORT") + 200
}
