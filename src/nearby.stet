// Makes up wrong answers for a question whose answer is a number.
import random { Rng }

// Returns the rest of a run of four numbers, `step` apart. The answer is as likely to be anywhere
// in the run that keeps it from going below zero. They're shuffled, since a shorter list of choices
// has just the first ones.
pub fn wrong_numbers(answer: Size, step: Size, edit rng: Rng) -> List<Text> {
  require step >= 1

  below = rng.between(0, min(answer / step, 3))
  var wrong = List<Text>()
  for place in 0..4 {
    if place != below { wrong.push("{answer + (place - below) * step}") }
  }

  rng.shuffle(edit wrong)
  wrong
}
