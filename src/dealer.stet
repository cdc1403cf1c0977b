// Chooses the question for a turn.
import ./estimate { chance, target_chance }
import ./family { Family }
import ./question { Question }

// A question is fair if it's within this many points of the player's strength in its subject. That
// gives a chance of 59% to 79%.
const fair_gap = 60

// How far a question's chance is from the target. All fair questions count as on it.
fn miss(lead: Int) -> Int {
  if lead.abs() <= fair_gap { 0 } else { (chance(lead) - target_chance).abs() }
}

// Says that `dealt` is a fair question from the deck that hasn't been asked, or if there's none,
// the one whose chance is nearest to 70%, and of those the nearest to the player's level.
pub spec fn is_fairest(
  dealt: Question,
  deck: [Question],
  asked: Set<Text>,
  family: Family,
  name: Str,
) -> Bool {
  deck.has(dealt) and not asked.has(dealt.key) and every other in deck {
    asked.has(other.key)
      or distance(family, name, dealt) <= 60
      or (distance(family, name, other) > 60 and not is_nearer(other, dealt, family, name))
  }
}

spec fn is_nearer(first: Question, second: Question, family: Family, name: Str) -> Bool {
  if percent_from_70(family, name, first) != percent_from_70(family, name, second) {
    percent_from_70(family, name, first) < percent_from_70(family, name, second)
  } else {
    distance(family, name, first) < distance(family, name, second)
  }
}

// Says that no question that's left, and is fair or as near as `dealt`, comes before it in a round
// on `subject`.
pub spec fn is_preferred(
  dealt: Question,
  deck: [Question],
  asked: Set<Text>,
  family: Family,
  name: Str,
  subject: Str,
) -> Bool {
  every other in deck {
    asked.has(other.key)
      or (distance(family, name, other) > 60
        and (distance(family, name, dealt) <= 60 or is_nearer(dealt, other, family, name)))
      or not comes_before(other, dealt, family, subject)
  }
}

spec fn comes_before(first: Question, second: Question, family: Family, subject: Str) -> Bool {
  if family.recent.has(first.wording) != family.recent.has(second.wording) {
    family.recent.has(second.wording)
  } else if (first.subject == subject) != (second.subject == subject) {
    first.subject == subject
  } else {
    times_used(family, first) < times_used(family, second)
  }
}

spec fn times_used(family: Family, question: Question) -> Int {
  family.questions.get(question.kind)?.answers else 0
}

spec fn percent_from_70(family: Family, name: Str, question: Question) -> Int {
  percent = chance(points_ahead(family, name, question))
  max(percent - 70, 70 - percent)
}

spec fn distance(family: Family, name: Str, question: Question) -> Int {
  max(points_ahead(family, name, question), -points_ahead(family, name, question))
}

spec fn points_ahead(family: Family, name: Str, question: Question) -> Int {
  player = family.players.get(name) else return 0
  strength = player.overall.points + (player.subjects.get(question.subject)?.points else 0)
  difficulty = 100 * question.level + (family.questions.get(question.kind)?.points else 0)
  strength - difficulty
}

// Fairness comes first, or failing that the nearest chance and then the nearest level. After that
// it prefers a question that hasn't come up lately, then one on the round's subject, then the least
// used, and then the nearest. `asked` holds keys.
pub fn deal(
  deck: [Question],
  asked: Set<Text>,
  family: Family,
  name: Str,
  subject: Str,
) -> Question? {
  require family.players.has(name)
  claim (result is none) == deck.all(question => asked.has(question.key))
  claim if result is some(dealt) { is_fairest(dealt, deck, asked, family, name) }
  claim if result is some(dealt) { is_preferred(dealt, deck, asked, family, name, subject) }

  recent = Set.of(family.recent)
  best = try deck.min_by(question => {
    lead = family.lead(name, question)
    (
      asked.has(question.key),
      (miss(lead), max(lead.abs(), fair_gap)),
      recent.has(question.wording),
      question.subject != subject,
      family.question_estimate(question).answers,
      lead.abs(),
    )
  })

  if asked.has(best.key) { none } else { best }
}
