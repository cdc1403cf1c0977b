// The ways of asking a question, and the chance that each one gives.
import ./estimate { Percent }

// They're in the order that the dealer tries them, unless a player would rather pick.
pub table Way | choice_count: Size {
  typed       | 0
  four        | 4
  three       | 3
  two         | 2
}

// Someone who doesn't know the answer may still guess it.
pub fn Way.chance(self, if_typed: Percent) -> Percent {
  // Choices never make a question harder.
  claim result >= if_typed

  // It's p + (100 − p) / n, to the nearest whole number with halves up, and at most 99.
  claim match self {
    :typed => result == if_typed
    :four => result == min((3 * if_typed + 102) / 4, 99)
    :three => result == min((2 * if_typed + 101) / 3, 99)
    :two => result == min((if_typed + 101) / 2, 99)
  }

  if self is :typed { return if_typed }
  min(if_typed + (100 - if_typed + @choice_count / 2) / @choice_count, 99)
}
