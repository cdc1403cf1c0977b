// Makes up arithmetic questions, which are meant to be done in the head.
import random { Rng }
import ./estimate { Level }
import ./nearby
import ./question { Question }

// A kind's name is saved with its estimate, so renaming one forgets what was learned about it.
table Kind            | level: Level {
  next_number         | 1
  add_to_5            | 1
  add_to_10           | 2
  subtract_from_10    | 2
  add_to_20           | 3
  subtract_from_20    | 3
  easy_tables         | 4
  add_two_digits      | 4
  hard_tables         | 5
  subtract_from_100   | 5
  two_digits_by_one   | 6
  fraction            | 6
  subtract_from_1000  | 7
  equation            | 7
  two_digits_by_teen  | 8
  percentage          | 8
  two_digits_by_two   | 9
  long_division       | 9
  three_digits_by_two | 10
}

// `turned_around` is the prompt with its numbers in the other order, if that has the same answer.
data Problem { prompt: Text, answer: Int, turned_around: Text? = none }

// Returns up to `count` questions of each kind. Some of them may be the same, but none is another
// one turned around.
pub fn questions(count: Size, edit rng: Rng) -> List<Question> {
  var made = List<Question>(), ruled_out = Set<Text>()
  for kind in Kind.all {
    for _ in 0..count {
      Problem { prompt, answer, turned_around } = problem(kind, edit rng)
      if ruled_out.has(prompt) { continue }
      if turned_around is some(other) { ruled_out.add(other) }
      question = Question("Arithmetic", prompt, ["{answer}"], kind.level, "ARITHMETIC/{kind.name}")
      wrong = nearby.wrong_numbers(answer, step_between_choices(kind), edit rng)
      made.push(question.with_choices("{answer}", wrong) catch _ { panic("the numbers differ") })
    }
  }

  made
}

// A long multiplication's choices all end in the same digit, or that alone would settle it.
fn step_between_choices(kind: Kind) -> Size {
  if kind is :two_digits_by_teen | :two_digits_by_two | :three_digits_by_two { 10 } else { 1 }
}

fn problem(kind: Kind, edit rng: Rng) -> Problem {
  match kind {
    :next_number => {
      number = rng.between(1, 14)
      Problem { prompt: "What number comes after {number}?", answer: number + 1 }
    }
    :add_to_5 => sum(rng.between(2, 5), 1, edit rng)
    :add_to_10 => sum(rng.between(6, 10), 1, edit rng)
    :subtract_from_10 => difference(rng.between(3, 10), 1, edit rng)
    :add_to_20 => sum(rng.between(11, 20), 3, edit rng)
    :subtract_from_20 => difference(rng.between(11, 20), 3, edit rng)
    :easy_tables => product(rng.between(3, 10), rng.between(2, 5))
    :add_two_digits => sum(rng.between(35, 99), 11, edit rng)
    :hard_tables => product(rng.between(6, 12), rng.between(6, 9))
    :subtract_from_100 => difference(rng.between(41, 99), 13, edit rng)
    :two_digits_by_one => product(awkward(1, 6, edit rng), rng.between(4, 9))
    :fraction => {
      parts = [3, 5, 7][rng.below(3)]
      taken = rng.between(2, parts - 1)
      part = rng.between(6, 19)
      Problem { prompt: "What is {taken}/{parts} of {parts * part}?", answer: taken * part }
    }
    :subtract_from_1000 => difference(rng.between(411, 989), 126, edit rng)
    :equation => {
      factor = rng.between(6, 9)
      unknown = awkward(1, 2, edit rng)
      extra = awkward(1, 5, edit rng)
      Problem {
        prompt: "If {factor} × n + {extra} = {factor * unknown + extra}, what is n?",
        answer: unknown,
      }
    }
    :two_digits_by_teen => product(awkward(2, 6, edit rng), awkward(1, 1, edit rng))
    :percentage => {
      percent = 10 * rng.between(3, 8) + 5
      twentieth = awkward(1, 3, edit rng)
      Problem { prompt: "What is {percent}% of {20 * twentieth}?", answer: percent / 5 * twentieth }
    }
    :two_digits_by_two => product(awkward(4, 9, edit rng), awkward(3, 8, edit rng))
    :long_division => {
      divisor = awkward(2, 7, edit rng)
      quotient = awkward(3, 9, edit rng)
      Problem { prompt: "What is {divisor * quotient} ÷ {divisor}?", answer: quotient }
    }
    :three_digits_by_two => product(awkward(32, 98, edit rng), awkward(4, 9, edit rng))
  }
}

// A number with this many tens, whose last digit offers no shortcut.
fn awkward(min_tens: Int, max_tens: Int, edit rng: Rng) -> Int {
  10 * rng.between(min_tens, max_tens) + [3, 4, 6, 7, 8][rng.below(5)]
}

fn sum(total: Int, min_part: Int, edit rng: Rng) -> Problem {
  part = rng.between(min_part, total - min_part)
  either_way_around(part, "+", total - part, total)
}

fn difference(total: Int, min_part: Int, edit rng: Rng) -> Problem {
  part = rng.between(min_part, total - min_part)
  Problem { prompt: "What is {total} − {part}?", answer: total - part }
}

fn product(a: Int, b: Int) -> Problem { either_way_around(a, "×", b, a * b) }

fn either_way_around(a: Int, sign: Str, b: Int, answer: Int) -> Problem {
  Problem { prompt: "What is {a} {sign} {b}?", answer, turned_around: "What is {b} {sign} {a}?" }
}
