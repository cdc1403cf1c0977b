import random
import ./family { Stage }
import ./marking

// Plays ten rounds of made-up questions, with about seven in ten answered rightly.
fn prompts_of_a_game(stages: [Stage], seed: Int) -> List<Text> {
  var app = App(Family {}, Collection([], []), random.new(seed))
  for stage in stages { app.family.add(stage.name, stage) }
  app.start_game()
  edit current = app.playing else panic("there are enough made-up questions")
  while current.game.question is some(question) {
    right = question.choices.first() else question.answers[0]
    current.answer(if app.rng.chance(0.7) { copy right } else { "" })
    current.go_on()
  }

  current.game.turns.map(turn => turn.question.prompt)
}

test "no game asks a made-up sum, and then asks it turned around" {
  for seed in 0..100 {
    prompts = prompts_of_a_game([:little, :child, :older_child, :adult], seed)
    expect prompts.size == 40
    for prompt in prompts {
      ["What", "is", a, sign, b] = prompt.trim_suffix("?").words().list() else continue
      if sign is "+" | "×" and a != b { expect not prompts.has("What is {b} {sign} {a}?") }
    }
  }
}

// Says that each of the four was counted about a quarter of the time.
fn is_even(counts: [Int; 4]) -> Bool {
  counts.sum() >= 500 and counts.all(count => 20 <= 100 * count / counts.sum() < 30)
}

test "in many games of made-up questions, one choice is right, and nothing gives it away" {
  set_time_limit(120s)
  var app = App(Family {}, Collection([], []), random.new(1)), rng = random.new(2)
  app.family.add("Ada", :little)
  app.family.add("Mum", :adult)
  app.family.toggle_choices("Mum")
  var places = [0; 4], ranks = [0; 4]
  for _ in 0..150 {
    app.start_game()
    edit current = app.playing else panic("there are enough made-up questions")
    while current.game.question is some(question) {
      var given = copy question.answers[0]
      if current.scene is :asking(:picking(choices, _)) {
        right = choices.filter(choice => marking.mark(choice, question.answers) is :right)
        expect right.size == 1 and Set.of(choices).size == choices.size
        given = right[0]
        numbers = choices.filter_map(choice => choice.to_int())
        expect numbers.all(other => other >= 0)
        if choices.size == 4 {
          places[choices.find(given) else panic("it's one of them")] += 1
          if given.to_int() is some(answer) and answer >= 10 {
            ranks[numbers.count(other => other < answer)] += 1
          }
        }
      }

      current.answer(if rng.chance(0.7) { given } else { "" })
      current.go_on()
    }

    expect Set.of(current.game.turns.map(turn => turn.question.prompt)).size == 20
    app.leave_game()
  }

  expect is_even(places) and is_even(ranks)
}
