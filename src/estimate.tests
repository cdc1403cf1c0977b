expect [-100, 0, 100].map(lead => chance(lead)) == [51, 70, 84]

test "a stronger player never has a worse chance" {
  for lead in -8000..8000 { expect chance(lead) <= chance(lead + 1) }
}

test "an estimate moves less as it settles, but never stops" {
  expect Estimate {}.moved(-70, :overall) == Estimate { points: -210, answers: 1 }
  expect Estimate { answers: 8 }.moved(-70, :overall) == Estimate { points: -42, answers: 9 }
  expect Estimate { answers: 100 }.moved(-70, :overall) == Estimate { points: -17, answers: 100 }
}

expect [349, 995, 95, 94, -560].map(points => level_text(points))
  == ["3.5", "10.0", "1.0", "<1", "<1"]
