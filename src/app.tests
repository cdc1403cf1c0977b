import random
import ./family { Stage }

// Plays ten rounds of made-up questions, with about seven in ten answered rightly.
fn prompts_of_a_game(stages: [Stage], seed: Int) -> List<Text> {
  var app = App(Family {}, Collection([]), random.new(seed))
  for stage in stages { app.family.add(stage.name, stage) }
  app.start_game()
  edit current = app.playing else panic("there are enough made-up questions")
  while current.game.question is some(question) {
    current.answer(if app.rng.chance(0.7) { copy question.answers[0] } else { "" })
    current.go_on()
  }

  current.game.turns.map(turn => turn.question.prompt)
}

test "no game asks a made-up sum, and then asks it turned around" {
  for seed in 0..100 {
    prompts = prompts_of_a_game([:little, :child, :older_child, :adult], seed)
    expect prompts.size == 40
    for prompt in prompts {
      ["What", "is", a, sign, b] = prompt.trim_suffix("?").words().list() else continue
      if sign is "+" | "×" and a != b { expect not prompts.has("What is {b} {sign} {a}?") }
    }
  }
}
