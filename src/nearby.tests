fn numbers(answer: Size, step: Size, edit rng: Rng) -> List<Int> {
  wrong_numbers(answer, step, edit rng).map(text => text.to_int() else panic("it's a number"))
}

test "three different numbers are near the answer, and none is negative" (answer: u16, seed: u64) {
  step = each(1, 10)
  var rng = random.new(seed)
  wrong = numbers(answer, step, edit rng)
  expect wrong.size == 3 and Set.of(wrong + [Int(answer)]).size == 4
  expect wrong.all(number => number >= 0 and (number - answer).abs() <= 3 * step)
}

test "of two, three or four choices, the answer is as often the smallest, the largest or between" {
  (count, answer) = (each(2, 3, 4), each(3, 10, 500))
  var rng = random.new(1), ranks = List.filled(count, 0)
  for _ in 0..1000 * count {
    ranks[numbers(answer, 1, edit rng)[..count - 1].count(number => number < answer)] += 1
  }

  expect ranks.all(times => 900 <= times <= 1100)
}
