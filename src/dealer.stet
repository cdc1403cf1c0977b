// Chooses the question for a turn.
import ./family { Family }
import ./question { Question }

// A question is fair if it's within this many points of the player's strength in its subject. That
// gives a chance of 59% to 79%.
const fair_gap = 60

fn gap(family: Family, name: Str, question: Question) -> Int { family.lead(name, question).abs() }

// Says that `dealt` is a fair question from the deck that hasn't been asked, or if there's none,
// the nearest one to the player's level.
pub spec fn is_fairest(
  dealt: Question,
  deck: [Question],
  asked: Set<Text>,
  family: Family,
  name: Str,
) -> Bool {
  deck.has(dealt) and not asked.has(dealt.key) and every other in deck {
    asked.has(other.key) or distance(family, name, dealt) <= max(distance(family, name, other), 60)
  }
}

// Says that no fair question that's left comes before `dealt` in a round on `subject`.
pub spec fn is_preferred(
  dealt: Question,
  deck: [Question],
  asked: Set<Text>,
  family: Family,
  name: Str,
  subject: Str,
) -> Bool {
  every other in deck {
    asked.has(other.key)
      or distance(family, name, other) > 60
      or not comes_before(other, dealt, family, subject)
  }
}

spec fn comes_before(first: Question, second: Question, family: Family, subject: Str) -> Bool {
  if family.recent.has(first.wording) != family.recent.has(second.wording) {
    family.recent.has(second.wording)
  } else if (first.subject == subject) != (second.subject == subject) {
    first.subject == subject
  } else {
    times_used(family, first) < times_used(family, second)
  }
}

spec fn times_used(family: Family, question: Question) -> Int {
  family.questions.get(question.kind)?.answers else 0
}

spec fn distance(family: Family, name: Str, question: Question) -> Int {
  player = family.players.get(name) else return 0
  strength = player.overall.points + (player.subjects.get(question.subject)?.points else 0)
  difficulty = 100 * question.level + (family.questions.get(question.kind)?.points else 0)
  max(strength - difficulty, difficulty - strength)
}

// Fairness comes first. Among the fair questions it prefers one that hasn't come up lately, then
// one on the round's subject, then the least used, and then the nearest. `asked` holds keys.
pub fn deal(
  deck: [Question],
  asked: Set<Text>,
  family: Family,
  name: Str,
  subject: Str,
) -> Question? {
  require family.players.has(name)
  claim (result is none) == deck.all(question => asked.has(question.key))
  claim if result is some(dealt) { is_fairest(dealt, deck, asked, family, name) }
  claim if result is some(dealt) { is_preferred(dealt, deck, asked, family, name, subject) }

  recent = Set.of(family.recent)
  best = try deck.min_by(
    question => (
      asked.has(question.key),
      max(gap(family, name, question), fair_gap),
      recent.has(question.wording),
      question.subject != subject,
      family.question_estimate(question).answers,
      gap(family, name, question),
    )
  )

  if asked.has(best.key) { none } else { best }
}
